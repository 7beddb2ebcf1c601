import ../rules/person { Key, Person }

type Word = Int where 0 <= it <= 4
type Spelling = Int where 0 <= it <= 2

// Each word has three spellings, and some begin as another word does.
const words: List<List<Text>> = [
  ["Lucía", "LUCIA", "luci\u{301}a"], ["Luc", "LUC", "Lüc"], ["Søren", "soren", "SØREN"],
  ["Ёлка", "елка", "ЁЛКА"], ["Lee", "lee", "Lée"],
]

data Name { first: (Word, Spelling), last: (Word, Spelling)?, has_hyphen: Bool }

fn Name.parts(self) -> List<(Word, Spelling)> {
  if @last is some(last) { [@first, last] } else { [@first] }
}

fn Name.text(self) -> Text {
  @parts().map(part => words[part.0][part.1]).join(if @has_hyphen { "-" } else { " " })
}

test "by either key, just the updates that keep no word of the name are marked" (
  renamings: List<(Name, Name?)>,
  key: Key,
) {
  var people = List<Person>(), text = "ID,Email,Title,Name", expected = List<Size>()
  for at, (was, now) in renamings {
    people.push(Person { id: "{at}", email: "p{at}@x.org", name: was.text() })
    text.add("\n{at},p{at}@x.org,Cook,{now?.text() else ""}")
    if now is some(name) and name.parts().all(part => was.parts().all(it => it.0 != part.0)) {
      expected.push(at)
    }
  }

  sheet = Sheet.read(text, true)
  before = Directory.restore(people) else panic("they break no rule")
  updates = Preview(before, sheet, Settings { ..Settings.guess(sheet), key }).accepted(:updated)
  expect updates.size == renamings.size
  expect updates.filter(it => it.note == "Different person?").map(it => it.row) == expected
}
