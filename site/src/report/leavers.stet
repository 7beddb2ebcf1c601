// What's remembered of the people who leave, once they're no longer in the directory.
import json { Json }
import ../rules/departure { Departure }
import ../rules/directory { Directory }
import ../rules/person { Place }
import ./listing { Listing }

// `person` is as they were just before they left, and has the place that they had then.
pub data Leaver { person: Listing }

pub Leaver is Json

pub fn list_leavers(before: Directory, departure: Departure) -> List<Leaver> {
  departure.leavers.map(place => Leaver { person: Listing(before, place) })
}

// Where someone is once one pass's leavers have gone. It's none if they're among them.
pub fn place_after(leavers: [Leaver], place: Place) -> Place? {
  ahead = leavers.partition_point(it => it.person.place < place)
  if leavers.get(ahead)?.person.place == place { none } else { place - ahead }
}
