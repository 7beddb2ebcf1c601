// The directory as the browser stores it.
import json { Json }
import ./directory { Directory, the_people_decide_everything }
import ./entry { Entry, read_entries, rows_read_the_same_afterward }
import ./managers { Managers, the_people_decide_the_managers }
import ./person { Key, Person }
import ./plan { Plan, changes_nothing, has_nothing_to_do, is_settled }
import ./settings { Settings }
import ./sheet { Sheet }

part proofs/saved

pub data Saved { people: List<Person> }

pub Saved is Json

pub fn write_saved(saved: Saved) -> Text { json.encode(saved) }

// Saved text can be edited by hand, so it's held to the directory's rules like anything else.
pub fn read_saved(text: Str) -> Saved? {
  found = try json.try_decode<Saved>(text)
  _ = try Directory.restore(found.people)
  found
}
