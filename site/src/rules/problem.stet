// The reasons for which a row is rejected. Here a `row` is a position in the sheet's list of rows.
import ./person { Field, Key, Place }

// Someone whom a manager cell could mean: a person in the directory, or one whom a row would add or
// rename.
pub type Candidate = listed(Place) | incoming(row: Size)

pub type Problem =
  | extra_cells
  | formula_error(column: Size)
  | ditto_mark(column: Size)
  | missing(Field)
  | ambiguous_id
  | half_name
  | bad_email
  | bad_date
  | ambiguous_date
  | duplicate(row: Size)
  | taken(key: Key, holder: Place)
  | unknown_manager
  // A plan only knows that this manager isn't there. These are positions in a preview's leavers.
  | manager_leaving(List<Size>)
  | ambiguous_manager(List<Candidate>)
  | manager_loop
  | manager_rejected(row: Size)
