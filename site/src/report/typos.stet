// Guesses what a mistyped cell was meant to say.
import text_search
import unicode
import ../rules/entry { is_email }

const max_slips = 2

// Whether two names differ only by a slip or two, by accents, or by the order of their words.
pub fn is_near(typed: Str, name: Str) -> Bool {
  (one, other) = (words_of(typed), words_of(name))
  if one.is_empty() { return false }
  if one.sorted() == other.sorted() { return true }
  (first, second) = (one.join(" "), other.join(" "))
  allowed = min(max_slips, first.size / 4)
  (first.size - second.size).abs() <= allowed and edit_distance(first, second) <= allowed
}

pub fn share_a_word(one: Str, other: Str) -> Bool {
  words = words_of(other)
  words_of(one).any(word => words.has(word))
}

pub fn mended_email(typed: Str) -> Text? {
  inside = typed.cut('<').1 else typed
  var text = inside.lower_ascii()
  for at_sign in [" at ", "(at)", "[at]", "@@"] { text = text.replace(at_sign, "@") }
  for clutter in ["mailto:", ">", ";", " "] { text = text.replace(clutter, "") }
  text = text.replace(",", ".").replace("..", ".")
  address = text.strip_suffix(".") else text
  if is_email(address) { address } else { none }
}

fn words_of(name: Str) -> List<Text> {
  folded = text_search.fold(name)
  unicode
    .split_where(folded, c => not unicode.is_word_char(c))
    .filter(word => word != "")
    .map(word => "{word}")
}

// The fewest bytes to add, remove or replace, to turn one into the other.
fn edit_distance(one: [u8], other: [u8]) -> Int {
  var above: List<Int> = List.filled_by(other.size + 1, size => size)
  for byte in one {
    var line: List<Int> = [above[0] + 1]
    for at, other_byte in other {
      replacing = above[at] + (if byte == other_byte { 0 } else { 1 })
      line.push(min(replacing, min(above[at + 1], line[at]) + 1))
    }

    above = line
  }

  above[other.size]
}
