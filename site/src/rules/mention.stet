// What a cell that refers to someone is compared with.
import unicode
import ./ids { number_in }

// `handle` is the cell's `unicode.name_key`, and finds an ID, an email or a name. `number` is there
// if the cell is only digits, and finds just an ID.
pub data Mention { handle: Text, number: Text? }

// People are indexed under these, so that a name's zeros still count.
pub type Term = handle(Text) | number(Text)

pub fn Mention.new(cell: Str) -> Mention {
  Mention { handle: unicode.name_key(cell), number: number_in(cell) }
}

pub fn Mention.is_number_of(self, id: Str) -> Bool {
  @number is not none and @number == number_in(id)
}

// The terms that find someone who has these handles, of which these may be IDs.
pub fn terms_of(handles: [Text], ids: [Text]) -> List<Term> {
  handles.map(handle => Term.handle(unicode.name_key(handle)))
    + ids.filter_map(number_in).map(number => Term.number(number))
}
