import ./helpers { firm_with_lookalikes, padded_firm, small_firm }
import ./settings { Blanks }

fn plan_of(
  text: Str,
  key: Key = :id,
  blanks: Blanks = :leave_alone,
  before: Directory = small_firm(),
) -> Plan {
  sheet = Sheet.read(text, true)
  Plan(before, sheet, Settings { ..Settings.guess(sheet), key, blanks })
}

test "rows are sorted into additions, updates, unchanged rows and rejects" {
  plan = plan_of("ID,Name,Title\n9,Zed,Cook\n2,,Head Chef\n1,Ada Byron,\n8,,Cook")
  expect plan.outcomes == [:added(4), :updated(1), :unchanged(0), :rejected(:missing(:name))]
  expect plan.after.people.map(it => it.title) == ["Head", "Head Chef", "Cook", "Porter", "Cook"]
}

test "a new manager can come after their reports" {
  plan = plan_of("ID,Name,Manager\n3,,Zed\n9,Zed,Yan\n8,Yan,1")
  expect plan.outcomes == [:updated(2), :added(5), :added(4)]
  expect plan.after.people.map(it => it.manager) == [none, 0, 5, 1, 0, 4]
}

test "a rejected new manager takes everyone under them along" {
  plan = plan_of("ID,Name,Manager\n3,Sammy,Zed\n9,Zed,Yan\n8,Yan,Nobody")
  expect plan.outcomes == [
    :rejected(:manager_rejected(1)), :rejected(:manager_rejected(2)), :rejected(:unknown_manager),
  ]
  expect plan.after.people == small_firm().people
}

test "a manager who's already listed will do, even if their own row is rejected" {
  expect plan_of("ID,Name,Manager\n9,Zed,2\n2,,Nobody").outcomes
    == [:added(4), :rejected(:unknown_manager)]
}

test "the row that would close a loop is rejected, but a boss and a report can trade places" {
  expect plan_of("ID,Manager\n1,3").outcomes == [:rejected(:manager_loop)]
  expect plan_of("ID,Manager\n3,4\n4,3").outcomes == [:updated(2), :rejected(:manager_loop)]
  expect plan_of("ID,Name,Manager\n9,Zed,8\n8,Yan,9").outcomes
    .all(it => it == :rejected(:manager_loop))
  expect plan_of("ID,Manager\n2,3\n3,1").outcomes == [:updated(1), :updated(2)]
}

test "a changed email is an update by ID, and by email is refused as a second copy" {
  text = "ID,Name,Email\n2,Bo Diaz,diaz@x.org"
  expect plan_of(text).outcomes == [:updated(1)]
  expect plan_of(text, key: :email).outcomes == [:rejected(:taken(:id, 1))]
}

test "a row can take an email that a later row gives up" {
  expect plan_of("ID,Email\n3,bo@x.org\n2,diaz@x.org").outcomes == [:updated(2), :updated(1)]
}

test "a blank manager is erased only when asked, and a name never is" {
  text = "ID,Name,Manager\n2,Bo Diaz,\n3,,2"
  expect plan_of(text).outcomes == [:unchanged(1), :unchanged(2)]
  erased = plan_of(text, blanks: :erase)
  expect erased.outcomes == [:updated(1), :rejected(:missing(:name))]
  expect erased.after.people[1].manager is none
}

test "a manager whom the sheet renames can be given by either name" {
  plan = plan_of("ID,Name,Manager\n9,Zed,Bo Park\n8,Yan,Bo Diaz\n2,Bo Park,")
  expect plan.after.people[4..].map(it => it.manager) == [1, 1]
}

test "a new manager who was given someone else's ID doesn't hand their reports to that person" {
  plan = plan_of("ID,Name,Manager\n2,Bo Diaz,1\n2,Yan,1\n9,Zed,Yan")
  expect plan.outcomes[2] == :rejected(:manager_rejected(1))
}

fn after_rounds(rounds: Int, before: Directory, sheet: Sheet) -> List<Outcome> {
  entries = read_entries(before, sheet, Settings.guess(sheet))
  var plan = Plan {
    after: before,
    outcomes: List.filled(entries.size, Outcome.rejected(:unknown_manager)),
  }

  for _ in 0..rounds {
    was = copy plan.after.people
    has_changed = plan.try_rows(entries, :id, proof_only(before))
    expect has_changed == (plan.after.people != was)
  }

  plan.outcomes
}

fn first_round(text: Str) -> List<Outcome> { after_rounds(1, small_firm(), Sheet.read(text, true)) }

test "a chain of new managers goes in with one round" {
  expect first_round("ID,Name,Manager\n9,Zed,Yan\n8,Yan,Xi\n7,Xi,1")
    == [:added(6), :added(5), :added(4)]
}

test "a chain of emails that are handed on goes in with one round" {
  expect first_round("ID,Email\n1,bo@x.org\n2,sam@x.org\n3,new@x.org")
    == [:updated(0), :updated(1), :updated(2)]
}

test "half a name is unchanged only if the directory has that half" {
  header = "ID,First name,Last name\n"
  expect plan_of(header + each("1,Ada,", "1,,Byron", "1,Ada Byron,", "1,,")).outcomes
    == [:unchanged(0)]
  expect plan_of(header + each("1,,Byron-King", "1,Ad,", "1,,ron", "1,Byron,", "1,,Ada")).outcomes
    == [:rejected(:half_name)]
  expect plan_of(header + "1,,Lovelace", blanks: :erase).after.people[0].name == "Lovelace"
}

test "an ID that the sheet hands on means its new holder, even if their row is rejected" {
  rows = "ID,Name,Email,Manager\n20,,bo@x.org,\n9,Zed,z@x.org,2\n2,Yan,y@x.org,"
  plan = plan_of(rows, key: :email)
  expect plan.outcomes == [:updated(1), :added(5), :added(4)] and plan.after.people[5].manager == 4
  expect plan_of(rows + "Nobody", key: :email).outcomes[1] == :rejected(:manager_rejected(2))
  expect plan_of(rows + "2", key: :email).outcomes[2] == :rejected(:manager_loop)
}

test "a name is shared with a newcomer who has to wait for an email" {
  plan = plan_of("ID,Name,Email,Manager\n9,Zed,,Bo Diaz\n8,Bo Diaz,sam@x.org,\n3,,s@x.org,")
  expect plan.outcomes[0] == :rejected(:ambiguous_manager([:listed(1), :listed(4)]))
}

test "a row that went in is unchanged on a second try, though its manager's name has passed on" {
  // The manager's name ends as one that two people used to have, or that a row with no key has.
  rows = each("9,Zed,Ada King\n8,Ada Park,", "9,Zed,Bo Diaz\n2,Bo Park,\n,Bo Diaz,")
  sheet = Sheet.read("ID,Name,Manager\n{rows}", true)
  first = Plan(plan_of("ID,Name\n8,Ada King").after, sheet, Settings.guess(sheet))
  expect first.outcomes[0] == :added(5)
  expect Plan(first.after, sheet, Settings.guess(sheet)).outcomes[0] == :unchanged(5)
}

test "a name that two people share is rejected, even if one of them is already the manager" {
  sheet = Sheet.read("ID,Manager\n9,Sam Lee", true)
  expect Plan(plan_of("ID,Name,Manager\n9,Zed,3").after, sheet, Settings.guess(sheet)).outcomes
    == [:rejected(:ambiguous_manager([:listed(2), :listed(3)]))]
}

test "half of a listed person's name isn't a manager who's on the way" {
  expect plan_of("ID,First name,Last name,Manager\n1,Ada,,\n9,Zed,,Ada").outcomes
    == [:unchanged(0), :rejected(:unknown_manager)]
}

test "a column of last names doesn't erase the first names that have no column" {
  sheet = Sheet.read("ID,Surname\n1,Byron\n2,Park\n9,Zed", true)
  blanks = each(Blanks.leave_alone, Blanks.erase)
  expect Plan(small_firm(), sheet, Settings { roles: [:id, :last_name], blanks }).outcomes
    == [:unchanged(0), :rejected(:half_name), :added(4)]
}

test "a row that's rejected for having a manager's email doesn't hold up that manager's reports" {
  expect plan_of("ID,Name,Email,Manager\n3,,bo@x.org,\n9,Zed,,bo@x.org").outcomes
    == [:rejected(:taken(:email, 1)), :added(4)]
}

// Gives each of 16 people a manager, who's one of the two just above them in a ranking.
fn reporting_lines(seats: [(u8, Bool); 16]) -> Sheet {
  ranking = List.filled_by(16, who => who).sorted_by(who => seats[who].0)
  var lines: List<Text> = List.filled(16, "")
  for rank, who in ranking {
    above = ranking.get(rank - 1 - Int(seats[who].1))
    lines[who] = "P{who},Person {who},{above.map(it => "P{it}") else "1"}"
  }

  Sheet.read("ID,Name,Manager\n{lines.join("\n")}", true)
}

test "any reshuffle of the reporting lines goes in with two rounds" (
  was: [(u8, Bool); 16],
  now: [(u8, Bool); 16],
) {
  sheet = reporting_lines(now)
  settings = Settings.guess(sheet)
  before = Plan(small_firm(), reporting_lines(was), settings).after
  expect Tally(after_rounds(2, before, sheet)).rejected == 0
}

test "a chain of rows that wait for an email and for a new manager by turns goes in with one round" {
  rows = "9,Zed,sam@x.org,\n3,,s@x.org,8\n8,Yan,lee@x.org,\n4,,l@x.org,7\n7,Xi,,"
  expect first_round("ID,Name,Email,Manager\n{rows}").all(outcome => outcome.is_change())
}

test "any chain of rows that each wait for the next goes in with one round" (
  links: [(Bool, u8); 12],
) {
  // A row reports to the next person if they're new, and otherwise takes their email.
  var listed = "ID,Name,Email,Manager", lines = List<(u8, Text)>()
  for who, (is_new, position) in links {
    if not is_new { listed.add("\n{who},Ann,old{who}@x.org,") }
    cells: Text = match links.get(who + 1) {
      some((true, _)) => "new{who}@x.org,{who + 1}"
      else => "old{who + 1}@x.org,"
    }

    lines.push((position, "\n{who},Ann,{cells}"))
  }

  sheet = Sheet.read("ID,Name,Email,Manager" + lines.sorted().map(it => copy it.1).join(""), true)
  settings = Settings.guess(sheet)
  before = Plan(Directory(), Sheet.read(listed, true), settings).after
  expect after_rounds(1, before, sheet).all(outcome => outcome.is_change())
}

fn by_email(rows: Str, before: Directory = padded_firm()) -> Plan {
  plan_of("Email,ID,Name,Manager\n{rows}", key: :email, before: before)
}

test "by email, zeros alone never change an ID, even in a row that changes something else" {
  plan = by_email("bo@x.org,42\nbo@x.org,042\ncy@x.org,00315,Cy Woo\ndi@x.org,E-7")
  expect plan.outcomes == [:unchanged(1), :unchanged(1), :updated(2), :updated(3)]
  expect plan.after.people.map(it => it.id) == ["00007", "00042", "315", "E-7"]
}

test "by email, an ID that's someone else's but for its zeros is taken until they give it up" {
  expect by_email("rob@x.org,42,Rob\ndi@x.org,0315").outcomes
    == [:rejected(:taken(:id, 1)), :rejected(:taken(:id, 2))]
  expect by_email("ed@x.org,050,Ed\nflo@x.org,50,Flo").outcomes
    == [:added(4), :rejected(:taken(:id, 4))]
  expect by_email("rob@x.org,42,Rob\nbo@x.org,43").after.people.map(it => it.id)
    == ["00007", "43", "315", "E-007", "42"]
}

test "a row that wants someone's ID without its zeros doesn't make their name ambiguous" {
  expect by_email("new@x.org,42,Bo Diaz\ned@x.org,,Ed,Bo Diaz").outcomes
    == [:rejected(:taken(:id, 1)), :added(4)]
}

test "by email, lookalikes keep their own IDs, and one can be given another" {
  before = firm_with_lookalikes()
  expect by_email("ann@x.org,7\nbo@x.org,07", before).outcomes == [:unchanged(0), :unchanged(1)]
  expect by_email("bo@x.org,9", before).after.people.map(it => it.id) == ["007", "9", "8"]
}

fn by_id(rows: Str, before: Directory = padded_firm()) -> Plan {
  plan_of("ID,Name,Manager\n{rows}", before: before)
}

test "by ID, a row finds its person with any leading zeros, and leaves their ID alone" {
  plan = by_id("{each("42", "042", "000042")},Bo Park\n00315,Cy Wu")
  expect plan.outcomes == [:updated(1), :unchanged(2)]
  expect plan.after.people.map(it => it.id) == ["00007", "00042", "315", "E-007"]
}

test "rows whose IDs differ only in zeros are about one person, who's stored as the first writes it" {
  repeated = by_id("050,Ed\n50,Ed\n0050,Ed")
  expect repeated.outcomes == [:added(4), :unchanged(4), :unchanged(4)]
  expect repeated.after.people[4].id == "050"
  expect by_id("050,Ed,,extra\n50,Ed").after.people[4].id == "50"
  expect by_id(each("050,Ed\n50,Flo", "42,Ed\n00042,Flo")).outcomes
    == [:rejected(:duplicate(1)), :rejected(:duplicate(0))]
}

test "each lookalike is found by their exact ID, and any other spelling is rejected" {
  plan = by_id("7,Bo Park\n007,Ann Roe\n07,Ed", firm_with_lookalikes())
  expect plan.outcomes == [:updated(1), :unchanged(0), :rejected(:ambiguous_id)]
}

// The ID of the last person's manager.
fn last_manager(plan: Plan) -> Text? {
  people = plan.after.people
  people[try people[people.size - 1].manager].id
}

test "a manager's ID is found with any zeros, whether they're listed or arriving" {
  cell = each("42", "042", "00042", "000042")
  expect last_manager(by_id("9,Ed,{cell}")) == "00042"
  expect last_manager(by_id("9,Ed,{cell}\n0042,Flo", Directory())) == "0042"
  expect by_id("9,Ed,{cell}\n0042,Flo,Nobody", Directory()).outcomes[0]
    == :rejected(:manager_rejected(1))
  expect by_id("9,Ed,E-7").outcomes == [:rejected(:unknown_manager)]
}

test "a former ID is found with any zeros, unless it has been handed on" {
  cell = each("42", "042", "00042")
  renumbered = by_email("bo@x.org,43,{each("Bo Diaz", "00042")}").after
  expect last_manager(by_id("9,Ed,{cell}", renumbered)) == "43"
  expect last_manager(by_email("ed@x.org,,Ed,{cell}\nbo@x.org,43\ncy@x.org,042")) == "042"
}

test "a name's zeros count, even if it's only digits" {
  before = by_id("E-1,007\nE-2,7", Directory()).after
  expect last_manager(by_id("E-3,Ed,007", before)) == "E-1"
  expect last_manager(by_id("E-3,Ed,7", before)) == "E-2"
  expect by_id("E-3,Ed,07", before).outcomes == [:rejected(:unknown_manager)]
}

test "a manager's exact ID means that lookalike, and any other spelling could be either" {
  (before, id) = (firm_with_lookalikes(), each("7", "007"))
  expect last_manager(by_id("9,Ed,{id}", before)) == id
  expect last_manager(by_email("ed@x.org,9,Ed,{id}", before)) == id
  expect by_id("9,Ed,07", before).outcomes
    == [:rejected(:ambiguous_manager([:listed(0), :listed(1)]))]
}

test "an ID that a lookalike gives up means the other, on the first try as on the second" {
  rows = "ed@x.org,5,Ed,7\nbo@x.org,9"
  plan = by_email(rows, firm_with_lookalikes())
  expect last_manager(plan) == "007"
  expect by_email(rows, plan.after).outcomes == [:unchanged(3), :unchanged(1)]
}

test "a row is a repeat even if it writes its manager's ID with other zeros" {
  expect by_id("050,Ed,00042\n50,Ed,42").outcomes == [:added(4), :unchanged(4)]
  expect by_id("050,Ed,061\n50,Ed,61\n0061,Flo").outcomes == [:added(5), :unchanged(5), :added(4)]
  expect by_id("050,Ed,061\n50,Ed,61").outcomes.all(it => it == :rejected(:unknown_manager))
}

test "rows disagree if those zeros make it another manager" {
  disagree: List<Outcome> = [:rejected(:duplicate(1)), :rejected(:duplicate(0))]
  expect by_id("8,,007\n8,,7", firm_with_lookalikes()).outcomes == disagree
  expect by_id("E-3,Ed,007\nE-3,Ed,7", by_id("E-1,007", Directory()).after).outcomes == disagree
}
