import ../rules/helpers { firm_with_lookalikes, padded_firm, small_firm }
import ../rules/person { Key }
import ../rules/settings { Settings }
import ../rules/sheet { Sheet }
import ../rules/ticks { Ticks }
import ./fixes { suggest_fixes }
import ./preview { Preview }
import ./reasons { reason }

fn without(
  leavers: [Place],
  text: Str,
  before: Directory = small_firm(),
  key: Key = :id,
  gone: List<Leaver> = [],
) -> Preview {
  var ticks = Ticks()
  ticks.set(before, leavers, true)
  sheet = Sheet.read(text, true)
  settings = Settings { ..Settings.guess(sheet), key, scope: :everyone }
  Preview(before, sheet, settings, ticks: ticks, gone: gone)
}

// A reject's reason, and then each suggestion.
fn card(preview: Preview, row: Size) -> List<Text> {
  :rejected(problem) = preview.outcomes[row] else return []
  [reason(preview, row, problem)] + suggest_fixes(preview, row).map(fix => copy fix.label)
}

test "a leaver is known by their ID, their email, their name or a former one" {
  cell = each("1", "ADA@x.org", "ada  byron", "Ada King")
  expect card(without([0], "ID,Name,Manager\n9,Zed,{cell}"), 0)
    == ["Reports to Ada Byron (1), who is a leaver."]
}

test "a manager who's unknown or on the way isn't taken for a leaver" {
  expect without([1], "ID,Name,Manager\n9,Zed,Nobody").outcomes == [:rejected(:unknown_manager)]
  expect without([1], "ID,Name,Manager\n9,Zed,Bo Diaz\n8,Bo Diaz,").outcomes
    == [:added(4), :added(3)]
}

test "a name that only leavers share names them all, and offers their manager once" {
  expect card(without([2, 3], "ID,Name,Manager\n9,Zed,Sam Lee\n8,Yan,Sam Lee"), 0)
    == ["Everyone who goes by “Sam Lee” is a leaver: Sam Lee (3), Sam Lee (4).", "Use Bo Diaz (2)"]
}

test "the offer mends each row with the same cell, but never makes someone their own manager" {
  preview = without([1], "ID,Name,Manager\n9,Zed,2\n1,,2\n8,Yan,2\n7,Xi,Bo Diaz")
  expect card(preview, 0)[1..] == ["Use Ada Byron (1), in 2 rows"] and card(preview, 1).size == 1
  expect suggest_fixes(preview, 0)[0].edits.map(it => it.row) == [0, 2]
}

test "giving up a bad manager never offers to keep one who's leaving" {
  text = "ID,Manager\n3,Nobody"
  expect card(without([], text), 0)[1..] == ["Keep Bo Diaz (2)"]
  expect card(without([1], text), 0)[1..] == ["Use Ada Byron (1)"]
  expect card(without([0, 1], text), 0)[1..] == ["Leave it blank"]
}

test "after the import, the offer still finds a manager whose place and ID have changed" {
  text = "Email,ID,Name,Manager\nbo@x.org,20,,\nz@x.org,9,Zed,3"
  first = without([0, 2], text, key: :email)
  second = without([], text, before: first.after, key: :email, gone: first.all_leavers)
  expected: List<Text> = ["Reports to Sam Lee (3), who is a leaver.", "Use Bo Diaz (bo@x.org)"]
  expect card(first, 1) == expected and card(second, 1) == expected
}

test "a leaver's ID is known with any zeros, and the offer mends every spelling but the heir's own" {
  preview = without([1], "ID,Name,Manager\n9,Zed,42\n7,,42\n8,Yan,0042", before: padded_firm())
  expect card(preview, 0)
    == ["Reports to Bo Diaz (00042), who is a leaver.", "Use Ann Roe (00007), in 2 rows"]
  expect suggest_fixes(preview, 0)[0].edits.map(it => it.row) == [0, 2]
}

test "a leaver's former ID is known without its zeros, in a later pass too" {
  renumbered = without([], "Email,ID\nbo@x.org,43", before: padded_firm(), key: :email).after
  text = "ID,Name,Manager\n9,Zed,42"
  first = without([1], text, before: renumbered)
  second = without([], text, before: first.after, gone: first.all_leavers)
  expect card(each(first, second), 0)[0] == "Reports to Bo Diaz (43), who is a leaver."
}

test "once a lookalike leaves, their ID means the one who stays" {
  preview = without([1], "ID,Manager\n007,\n8,7", before: firm_with_lookalikes())
  expect preview.after.people.map(it => (copy it.id, it.manager)) == [("007", none), ("8", 0)]
}
