import ./helpers { small_firm }
import ./person { Person }
import ./stayers { Stayers }

fn ticked_in(directory: Directory, ticks: Ticks) -> List<Bool> {
  List.filled_by(directory.people.size, place => ticks.has(directory, place))
}

test "a tick follows its person to another place, and not a stranger with their ID" {
  var ticks = Ticks()
  ticks.set(small_firm(), [2], true)
  saved = json.decode<Ticks>(json.encode(ticks))
  expect ticked_in(small_firm().without(Stayers(4, [0])), saved) == [false, true, false]

  other_firm = Directory.restore([Person { id: "3", name: "Zed" }]) else panic("it breaks no rule")
  expect ticked_in(other_firm, saved) == [false]
}

test "namesakes who have no key are ticked one at a time" {
  twins = Directory.restore(List.filled(2, Person { name: "Al" })) else panic("they break no rule")
  var ticks = Ticks()
  ticks.set(twins, [1], true)
  expect ticked_in(twins, ticks) == [false, true]
}
