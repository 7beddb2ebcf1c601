// The administrator's edits, which are kept apart from the pasted rows so that each can be undone.
import json { Json }
import ./sheet { Row, Sheet }

pub data Edit { row: Size, cells: List<Text> }

// A repair knows its row by the cells that were pasted, so it still finds that row after other
// lines of the paste are added or removed, or the header gains a column.
type Book = Map<Text, List<Text>>

// Rows that were pasted alike, but that she says are different people. Each has a book of its own,
// in order from the top.
data Apart { pasted: List<Text>, books: List<Book> = [] }

// Where such a row's book is.
data Seat { group: Size, nth: Size }

// All other rows share `by_pasted`, so those that were pasted alike are repaired together.
pub type Repairs { by_pasted: Book, apart: List<Apart> = [] }

// The rows of one sheet that she has told apart, each with the group that it was pasted like.
pub type ToldApart { groups: Map<Size, Size> }

Apart is Json
pub Repairs is Json

pub fn Repairs.new() -> Repairs { Repairs { by_pasted: Map() } }

// To undo a repair, set the row back to what was pasted.
pub fn Repairs.set(edit self, sheet: Sheet, edits: [Edit]) {
  claim @groups() == (old self).groups()

  // A row that she has told apart changes only by an edit of its own.
  claim every row, _ in (old self).rows_told_apart(sheet).groups {
    edits.any(it => it.row == row)
      or @applied_to(sheet).rows[row] == (old self).applied_to(sheet).rows[row]
  }

  seats = @seats(sheet)
  for done, change in edits {
    invariant @groups() == (old self).groups()
    invariant every row, found in seats {
      if found is some(seat) and not edits[..done].any(it => it.row == row) {
        identical(@book_at(seat), (old self).book_at(seat))
      }
    }

    key = key_of(sheet.rows[change.row].cells)
    if seats[change.row] is some(seat) {
      @write_at(seat, key, change.cells)
    } else {
      @by_pasted[key] = change.cells
    }
  }
}

fn Repairs.write_at(edit self, seat: Seat, key: Str, cells: List<Text>) {
  require seat.group < @apart.size
  claim @groups() == (old self).groups()
  claim every other: Seat {
    if other != seat and other.group < @apart.size {
      identical(@book_at(other), (old self).book_at(other))
    }
  }

  edit books = @apart[seat.group].books
  books.grow_by(max(0, seat.nth + 1 - books.size), Map())
  books[seat.nth][key] = cells
}

fn key_of(cells: List<Text>) -> Text { json.encode(cells) }

// A repair that has been undone doesn't count, and telling rows apart does.
pub fn Repairs.is_empty(self) -> Bool {
  @apart.is_empty() and @by_pasted.all((key, cells) => key_of(cells) == key)
}

// Whether she has repaired or told apart any row but these.
pub fn Repairs.has_any_outside(self, rows: [Row]) -> Bool {
  var copies = Map<Text, Int>()
  for row in rows { copies.get_or_insert(key_of(row.cells), 0) += 1 }

  @by_pasted.any((key, cells) => not copies.has(key) and key_of(cells) != key)
    or @apart.any(group => (copies.get(key_of(group.pasted)) else 0) < max(group.books.size, 1))
}

// The numbers of the rows that she has repaired or told apart.
pub fn Repairs.numbers_in(self, sheet: Sheet) -> Set<Int> {
  (repaired, told_apart) = (@applied_to(sheet), @rows_told_apart(sheet))
  var numbers = Set<Int>()
  for at, row in sheet.rows {
    if repaired.rows[at] != row or told_apart.has(at) { numbers.add(row.number) }
  }

  numbers
}

pub fn Repairs.applied_to(self, sheet: Sheet) -> Sheet {
  // Repairs never add, drop or reorder a row.
  claim result.rows.size == sheet.rows.size
  claim every at, row in sheet.rows { result.rows[at].number == row.number }

  (seats, width, shared_widths) = (@seats(sheet), sheet.headers.size, widths_in(@by_pasted))
  rows = List.filled_by(sheet.rows.size, at => Row {
    number: sheet.rows[at].number,
    cells: match seats[at] {
      some(seat) => @own_cells(seat, sheet.rows[at], width)
      none => cells_in(@by_pasted, sheet.rows[at], width, shared_widths)
    },
  })

  Sheet { headers: sheet.headers, rows, empty_lines: sheet.empty_lines, run_ons: sheet.run_ons }
}

fn Repairs.own_cells(self, seat: Seat, pasted: Row, width: Size) -> List<Text> {
  book = @book_at(seat)
  cells_in(book, pasted, width, widths_in(book))
}

fn Repairs.book_at(self, seat: Seat) -> Book { @apart[seat.group].books.get(seat.nth) else Map() }

fn widths_in(book: Book) -> Set<Int> { Set.of(book.map((_, cells) => cells.size)) }

// Only `repaired_widths` are worth looking up, in a row that may end in hundreds of blanks.
fn cells_in(book: Book, pasted: Row, width: Size, repaired_widths: Set<Int>) -> List<Text> {
  // The blanks that end a row may be for columns that the sheet has gained since its repair.
  for size in reverse 1..=pasted.cells.size {
    may_have_one = size == pasted.cells.size or repaired_widths.has(size)
    if may_have_one and book.get(key_of(copy pasted.cells[..size])) is some(repaired) {
      cells = repaired + pasted.cells[size..]

      // A repair that dropped an extra cell lapses if there's now a column for it.
      return if cells.size >= width { cells } else { pasted.cells }
    }

    if size > width or pasted.cells[size - 1] != "" { break }
  }

  pasted.cells
}

// From now on, this row and those that were pasted like it are each repaired alone. They start with
// the repair that they shared.
pub fn Repairs.tell_apart(edit self, sheet: Sheet, row: Size) {
  require row < sheet.rows.size
  claim every at, other in sheet.rows {
    if other.cells == sheet.rows[row].cells { @rows_told_apart(sheet).has(at) }
  }

  if @seats(sheet)[row] is not none { return }

  (pasted, shared) = (sheet.rows[row].cells, @applied_to(sheet).rows[row].cells)
  @apart.push(Apart { pasted })
  if shared != pasted {
    @set(sheet, sheet.rows_like(row).map(at => Edit { row: at, cells: shared }))
  }
}

// Takes that back, along with the repairs that were made to those rows since.
pub fn Repairs.rejoin(edit self, sheet: Sheet, row: Size) {
  @apart.retain(group => not is_pasted_as(sheet.rows[row], group.pasted, sheet.headers.size))
}

pub fn Repairs.rows_told_apart(self, sheet: Sheet) -> ToldApart {
  claim every row: Size {
    result.has(row) == (row < sheet.rows.size and @seats(sheet)[row] is not none)
  }

  var groups = Map<Size, Size>()
  for row, found in @seats(sheet) {
    if found is some(seat) { groups[row] = seat.group }
  }

  ToldApart { groups }
}

pub fn ToldApart.new() -> ToldApart { ToldApart { groups: Map() } }

pub fn ToldApart.has(self, row: Size) -> Bool { @groups.has(row) }

// Whether this is true of any row that she has told `row` apart from.
pub fn ToldApart.any_twin(self, row: Size, is_match: fn(Size) -> Bool) -> Bool {
  group = @groups.get(row) else return false
  @groups.any((other, its_group) => other != row and its_group == group and is_match(other))
}

fn Repairs.groups(self) -> List<List<Text>> { @apart.map(it => copy it.pasted) }

fn Repairs.seats(self, sheet: Sheet) -> List<Seat?> { seats_in(@groups(), sheet) }

fn seats_in(groups: [List<Text>], sheet: Sheet) -> List<Seat?> {
  claim result.size == sheet.rows.size
  claim every found in result {
    if found is some(seat) { seat.group < groups.size }
  }

  claim every at, row in sheet.rows {
    (result[at] is not none) == groups.any(cells => is_pasted_as(row, cells, sheet.headers.size))
  }

  // No two rows have the same seat.
  claim every later in 0..result.size {
    every earlier in 0..later { result[earlier] is none or result[earlier] != result[later] }
  }

  var seats = List<Seat?>(), counts = List.filled(groups.size, Size(0))
  for row in sheet.rows {
    invariant every found in seats {
      if found is some(seat) { seat.group < groups.size and seat.nth < counts[seat.group] }
    }

    if groups.find_where(cells => is_pasted_as(row, cells, sheet.headers.size)) is some(group) {
      seats.push(Seat { group, nth: counts[group] })
      counts[group] += 1
    } else {
      seats.push(none)
    }
  }

  seats
}

// As for a repair, the row may have gained blanks for new columns.
fn is_pasted_as(row: Row, cells: [Text], width: Size) -> Bool {
  row.cells.starts_with(cells)
    and row.cells.size <= max(cells.size, width)
    and row.cells[cells.size..].all(cell => cell == "")
}

// Keeps each book with its row when the paste is edited. Otherwise, deleting or changing one of the
// rows that she told apart would hand its repair to the next.
pub fn Repairs.follow(edit self, was: Sheet, now: Sheet) {
  if @apart.is_empty() { return }

  (before, after, origins) = (@seats(was), @seats(now), now.rows_in(was))
  for group in 0..@apart.size {
    count = before.count(seat => seat?.group == group)
    var earlier_seats = List<Size?>()
    for row, seat in after {
      if seat?.group != group { continue }
      earlier = if origins[row] is some(origin) { before[origin] } else { none }
      earlier_seats.push(if earlier?.group == group { earlier?.nth } else { none })
    }

    if earlier_seats.size != count { @apart[group].reseat(count, earlier_seats) }
  }
}

// The books of rows that have gone are kept at the end, so a row that comes back has its repair.
fn Apart.reseat(edit self, count: Size, earlier_seats: [Size?]) {
  var order = Set<Size>(), spare = count
  for seat in earlier_seats {
    order.add(seat else spare)
    if seat is none { spare += 1 }
  }

  for nth in 0..@books.size { order.add(nth) }
  var books = List<Book>()
  for nth in order { books.push(@books.get(nth) else Map()) }
  @books = books
}
