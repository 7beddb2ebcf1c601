import ../rules/helpers { firm_with_lookalikes, padded_firm }
import ./fixtures { card, preview_of }

test "a leaver is known by their ID, their email, their name or a former one" {
  cell = each("1", "ADA@x.org", "ada  byron", "Ada King")
  expect card(preview_of("ID,Name,Manager\n9,Zed,{cell}", leavers: [0]), 0)
    == ["Reports to Ada Byron (1), who is a leaver."]
}

test "a manager who's unknown or on the way isn't taken for a leaver" {
  expect preview_of("ID,Name,Manager\n9,Zed,Nobody", leavers: [1]).outcomes
    == [:rejected(:unknown_manager)]
  expect preview_of("ID,Name,Manager\n9,Zed,Bo Diaz\n8,Bo Diaz,", leavers: [1]).outcomes
    == [:added(4), :added(3)]
}

test "a name that only leavers share names them all, and offers their manager once" {
  expect card(preview_of("ID,Name,Manager\n9,Zed,Sam Lee\n8,Yan,Sam Lee", leavers: [2, 3]), 0) == [
    "Everyone who goes by “Sam Lee” is a leaver: Sam Lee (3), Sam Lee (4).",
    "Use Bo Diaz (2): 0",
  ]
}

test "the offer mends each row with the same cell, but never makes someone their own manager" {
  preview = preview_of("ID,Name,Manager\n9,Zed,2\n1,,2\n8,Yan,2\n7,Xi,Bo Diaz", leavers: [1])
  expect card(preview, 0)[1..] == ["Use Ada Byron (1), in 2 rows: 0 2"]
    and card(preview, 1).size == 1
}

test "giving up a bad manager never offers to keep one who's leaving" {
  text = "ID,Manager\n3,Nobody"
  expect card(preview_of(text, leavers: []), 0)[1..] == ["Keep Bo Diaz (2): 0"]
  expect card(preview_of(text, leavers: [1]), 0)[1..] == ["Use Ada Byron (1): 0"]
  expect card(preview_of(text, leavers: [0, 1]), 0)[1..] == ["Leave it blank: 0"]
}

test "after the import, the offer still finds a manager whose place and ID have changed" {
  text = "Email,ID,Name,Manager\nbo@x.org,20,,\nz@x.org,9,Zed,3"
  first = preview_of(text, key: :email, leavers: [0, 2])
  second = preview_of(text, before: first.after, key: :email, leavers: [], gone: first.all_leavers)
  expected: List<Text> = ["Reports to Sam Lee (3), who is a leaver.", "Use Bo Diaz (bo@x.org): 1"]
  expect card(first, 1) == expected and card(second, 1) == expected
}

test "a leaver's ID is known with any zeros, and the offer mends every spelling but the heir's own" {
  preview =
    preview_of("ID,Name,Manager\n9,Zed,42\n7,,42\n8,Yan,0042", before: padded_firm(), leavers: [1])
  expect card(preview, 0)
    == ["Reports to Bo Diaz (00042), who is a leaver.", "Use Ann Roe (00007), in 2 rows: 0 2"]
}

test "a leaver's former ID is known without its zeros, in a later pass too" {
  renumbered =
    preview_of("Email,ID\nbo@x.org,43", before: padded_firm(), key: :email, leavers: []).after
  text = "ID,Name,Manager\n9,Zed,42"
  first = preview_of(text, before: renumbered, leavers: [1])
  second = preview_of(text, before: first.after, leavers: [], gone: first.all_leavers)
  expect card(each(first, second), 0)[0] == "Reports to Bo Diaz (43), who is a leaver."
}

test "once a lookalike leaves, their ID means the one who stays" {
  preview = preview_of("ID,Manager\n007,\n8,7", before: firm_with_lookalikes(), leavers: [1])
  expect preview.after.people.map(it => (copy it.id, it.manager)) == [("007", none), ("8", 0)]
}
