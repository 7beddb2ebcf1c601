// Rows that run over several lines. The text can't say whether their quotation marks are meant or
// have swallowed other people, so the administrator is asked.
import json { Json }
import ./records { Layout, Record }

part proofs/run_ons

// It may be the header. `first_line` counts from 1, and `text` is its lines as they were pasted.
pub data RunOn { key first_line: Int, last_line: Int, text: Text, may_be_several: Bool }

pub fn RunOn.extra_lines(self) -> Int { @last_line - @first_line }

// Those that may be several people come first.
pub fn find_run_ons(layout: Layout, lines: [Str], records: [Record]) -> List<RunOn> {
  require records.sum(record => record.line_count) == lines.size
  require records.all(record => record.line_count >= 1)
  claim records.size + result.sum(it => it.extra_lines()) == lines.size
  claim every run_on in result { run_on.is_true_to(layout, lines) }
  claim every nth in 0..records.size { is_listed(records, nth, result) }

  var found = List<RunOn>(), at: Size = 0
  for done, record in records {
    invariant done + found.sum(it => it.extra_lines()) == at
    invariant at == records[..done].sum(it => it.line_count)

    own = lines[at..at + record.line_count]
    if own.size > 1 {
      found.push(RunOn {
        first_line: at + 1,
        last_line: at + own.size,
        text: own.join("\n"),
        may_be_several: layout.joins_whole_rows(own),
      })
    }

    at += own.size
  }

  found.sort_by(it => not it.may_be_several)
  found
}

// Whether a record has only one line, or else is in the list with just its own lines.
spec fn is_listed(records: [Record], nth: Size, run_ons: [RunOn]) -> Bool {
  (above, count) = (records[..nth].sum(it => it.line_count), records[nth].line_count)
  count == 1 or run_ons.any(it => it.first_line == above + 1 and it.last_line == above + count)
}

pub spec fn RunOn.is_true_to(self, layout: Layout, lines: [Str]) -> Bool {
  1 <= @first_line < @last_line <= lines.size
    and @text == lines[@first_line - 1..@last_line].join("\n")
    and @may_be_several
      == (lines[@first_line - 1..@last_line].count(line => layout.is_whole_row(line)) >= 2)
}

// The list that she last confirmed. It knows a row by its text, which stays the same when other
// lines are edited, and counts them, since a second copy is a new row.
pub type Confirmed { copies: Map<Text, Int> }

pub Confirmed is Json

pub fn Confirmed.new(run_ons: [RunOn]) -> Confirmed {
  claim every text: Text {
    result.copies_of(text) == run_ons.count(it => it.text == text)
  }

  var copies = Map<Text, Int>()
  for run_on in run_ons { copies.get_or_insert(run_on.text, 0) += 1 }
  Confirmed { copies }
}

fn Confirmed.copies_of(self, text: Str) -> Int { @copies.get(text) else 0 }

// The rows that she still has to be asked about.
pub fn Confirmed.leaves_out(self, run_ons: [RunOn]) -> List<RunOn> {
  pasted = Confirmed(run_ons)
  run_ons.filter(it => pasted.copies_of(it.text) > @copies_of(it.text))
}
