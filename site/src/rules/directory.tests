import ./helpers { firm_with_lookalikes, padded_firm, small_firm }

const ada = Person { id: "E-1", name: "Ada", email: "ada@x.org" }
const bo = Person { id: "E-2", name: "Bo", manager: 0 }
const cy = Person { name: "Cy", email: "cy@x.org", manager: 1 }

fn three() -> Directory {
  Directory.restore([ada, bo, cy]) else panic("they break no rule")
}

test "a person is found by either key, and nobody by a blank" {
  expect three().find_exact(:id, "e-2") == 1
  expect three().find_exact(:email, "cy@x.org") == 2
  expect three().find_exact(:email, "e-2") is none
  expect three().find_exact(:id, "") is none
}

test "an ID or an email that someone else has is a conflict, whatever its case" {
  expect three().conflict(3, Person { id: "e-1" }) == :taken(:id, 0)
  expect three().conflict(1, Person { ..bo, email: "cy@x.org" }) == :taken(:email, 2)
  expect three().conflict(0, ada) is none
}

test "a manager has to exist, and can't be the person or someone under them" {
  expect three().conflict(1, Person { ..bo, manager: 3 }) == :no_such_manager
  expect three().conflict(1, Person { ..bo, manager: 1 }) == :manager_loop
  expect three().conflict(0, Person { ..ada, manager: 2 }) == :manager_loop
  expect three().conflict(2, Person { ..cy, manager: 0 }) is none
}

test "an email that's given up is free for someone else" {
  var directory = three()
  expect directory.try_put(0, Person { ..ada, email: "boss@x.org" })
  expect directory.try_put(1, Person { ..bo, email: "ada@x.org" })
  expect directory.find_exact(:email, "ada@x.org") == 1
}

test "saved people are restored only if they keep the rules" {
  later_manager = [Person { ..bo, manager: 1 }, ada]
  expect Directory.restore(later_manager) is some(restored) and restored.people == later_manager
  expect Directory.restore([ada, ada]) is none
  expect Directory.restore([cy]) is none
  expect Directory.restore([Person { ..ada, manager: 1 }, bo]) is none
}

test "when people leave, their keys are free and their reports move up past them all" {
  left = small_firm().without(Stayers(4, [1, 2]))
  expect left.people.map(it => (copy it.id, it.manager)) == [("1", none), ("4", 0)]
  expect left.find_exact(:id, "2") is none and left.find_exact(:email, "sam@x.org") is none
  expect left.find_exact(:id, "4") == 1 and left.find_exact(:email, "lee@x.org") == 1
  expect small_firm().without(Stayers(4, [0, 1])).people.map(it => it.manager) == [none, none]
  expect small_firm().without(Stayers(4, [])).people == small_firm().people
  expect small_firm().without(Stayers(4, [0, 1, 2, 3])).people == []
}

test "saved lookalikes are restored, and may change, but nobody new may join them" {
  firm = firm_with_lookalikes()
  expect firm.find_with_any_zeros(:id, each("7", "07", "007")) == [0, 1]
  expect firm.conflict(1, Person { ..firm.people[1], title: "Cook" }) is none
  expect firm.conflict(each(2, 3), Person { id: "07" }) == :taken(:id, 0)
}

test "a number follows its holder when an ID changes, and when people leave" {
  var firm = padded_firm()
  expect firm.try_put(1, Person { ..firm.people[1], id: "043" })
  expect firm.find_with_any_zeros(:id, "42") == [] and firm.find_with_any_zeros(:id, "43") == [1]
  left = firm.without(Stayers(4, [0]))
  expect left.find_with_any_zeros(:id, "7") == [] and left.find_with_any_zeros(:id, "0315") == [1]
}
