// Groups rejected rows by cause, and traces those that only wait on another row.
import ../rules/outcome { Outcome }
import ../rules/problem { Problem }

pub table Cause     | title: Str                  | advice: Str {
  misaligned        | "Too many cells"            | "A stray separator has pushed values into the wrong columns."
  formula           | "Spreadsheet error"         | "A formula failed, and left its error in place of a value."
  ditto             | "Ditto mark"                | "A cell has to spell out its value, even if the row above has the same one."
  missing           | "Missing key or name"       | "A row needs its matching key, and a person needs a name. Rows that have only the other key can follow in a second import, matched by that."
  ambiguous_id      | "Which person?"             | "Their IDs differ only in leading zeros, so write one exactly as the directory has it."
  half_name         | "Half a name"               | "To change a name, give both the first name and the last."
  email             | "Email isn’t valid"         | "An address looks like name@example.com."
  date              | "Date isn’t clear"          | "2026-03-14 and 14 March 2026 are always understood."
  duplicate         | "Rows disagree"             | "They have the same key, so none goes in until they agree."
  taken             | "Belongs to someone else"   | "No two people can share an ID or an email. If it’s the same person with a new key, match by the other one."
  unknown_manager   | "Manager not found"         | "Give the ID, email or name of someone in the directory or this sheet."
  manager_leaving   | "Manager is leaving"        | "Nobody can report to a leaver. Give a manager who stays."
  ambiguous_manager | "Which manager?"            | "An ID or an email says which one you mean."
  manager_loop      | "Reporting loop"            | "Nobody can end up as their own manager."
  manager_rejected  | "Manager was also rejected" | "Repair the manager’s row, and these get their chance with it."
}

pub table cause_of(problem: Problem) -> Cause {
  :extra_cells                 => :misaligned
  :formula_error(_)            => :formula
  :ditto_mark(_)               => :ditto
  :missing(_)                  => :missing
  :ambiguous_id                => :ambiguous_id
  :half_name                   => :half_name
  :bad_email                   => :email
  :bad_date or :ambiguous_date => :date
  :duplicate(_)                => :duplicate
  :taken(_, _)                 => :taken
  :unknown_manager             => :unknown_manager
  :manager_leaving(_)          => :manager_leaving
  :ambiguous_manager(_)        => :ambiguous_manager
  :manager_loop                => :manager_loop
  :manager_rejected(_)         => :manager_rejected
}

// `root` is the row at the top of its chain of rejected managers, which may be the row itself.
// `held_up` counts the other rows whose root this is.
pub data Reject { key row: Size, problem: Problem, root: Size, held_up: Size }

pub data Group { key cause: Cause, rejects: List<Reject> }

// The cause that keeps the most rows out comes first.
pub fn group_rejects(outcomes: [Outcome]) -> List<Group> {
  rejects = list_rejects(outcomes)
  groups = Cause.all.map(cause => Group {
    cause,
    rejects: rejects.filter(it => cause_of(it.problem) == cause),
  })

  groups
    .filter(group => not group.rejects.is_empty())
    .sorted_by(group => -group.rejects.sum(it => 1 + it.held_up))
}

fn list_rejects(outcomes: [Outcome]) -> List<Reject> {
  roots = List.filled_by(outcomes.size, row => root_of(outcomes, row))
  var held_up = List.filled(outcomes.size, 0), rejects = List<Reject>()
  for row, root in roots {
    if root != row { held_up[root] += 1 }
  }

  for row, outcome in outcomes {
    if outcome is :rejected(problem) {
      rejects.push(Reject { row, problem, root: roots[row], held_up: held_up[row] })
    }
  }

  rejects
}

fn root_of(outcomes: [Outcome], start: Size) -> Size {
  var row = start
  for _ in outcomes {
    :rejected(:manager_rejected(above)) = outcomes[row] else return row
    row = above
  }

  panic("rows that wait for each other are rejected as a loop")
}
