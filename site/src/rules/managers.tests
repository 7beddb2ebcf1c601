import ./entry { read_entries }
import ./helpers { small_firm }
import ./settings { Settings }
import ./sheet { Sheet }

fn managers_of(rows: Str) -> Managers {
  sheet = Sheet.read("ID,Name,Manager\n{rows}", true)
  Managers(small_firm(), read_entries(small_firm(), sheet, Settings.guess(sheet)), :id)
}

test "a manager is found by ID, email, name or former name" {
  handle = each("1", "ADA@x.org", "ada  byron", "Ada King")
  expect managers_of("9,Zed,{handle}").candidates(0) == [:listed(0)]
}

test "a manager can be further down the sheet, however often their row is repeated" {
  expect managers_of("9,Zed,Yan\n8,Yan,\n8,Yan,").candidates(0) == [:incoming(1)]
}

test "a manager answers to their old name at once, and to a new one when its row is in" {
  expect managers_of("9,Zed,Bo Diaz\n2,Bo Park,").candidates(0) == [:listed(1)]
  expect managers_of("9,Zed,Bo Park\n2,Bo Park,").candidates(0) == [:incoming(1)]
}

test "a shared name has several candidates, even if one is only just arriving" {
  expect managers_of("9,Zed,Sam Lee").candidates(0) == [:listed(2), :listed(3)]
  expect managers_of("9,Zed,Bo Diaz\n8,Bo Diaz,").candidates(0) == [:listed(1), :incoming(1)]
}

test "a row with no key, or a former name, counts only if nobody else answers" {
  expect managers_of("9,Zed,Bo Diaz\n,Bo Diaz,").candidates(0) == [:listed(1)]
  expect managers_of("9,Zed,Yan\n,Yan,").candidates(0) == [:incoming(1)]
  expect managers_of("9,Zed,Ada King\n8,Ada King,").candidates(0) == [:incoming(1)]
}

test "a row waits only for a manager who's new" {
  managers = managers_of("9,Zed,8\n8,Yan,7\n7,Xi,2")
  expect [managers.awaited(0), managers.awaited(1), managers.awaited(2)] == [1, 2, none]
}

test "a row under a loop isn't part of it" {
  managers = managers_of("9,Zed,8\n8,Yan,7\n7,Xi,8\n6,Wu,6")
  expect not managers.is_in_loop(0) and managers.is_in_loop(each(1, 2, 3))
}
