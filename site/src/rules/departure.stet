// The first half of an import, in which the leavers go. The rows are then planned against whoever
// stays, so every rule about a plan holds as if the leavers had never been there.
import ./directory { Directory }
import ./missing { find_missing, is_missing }
import ./outcome { Outcome }
import ./person { Person, Place }
import ./settings { Settings }
import ./sheet { Sheet }
import ./stayers { Stayers }
import ./ticks { Ticks }

// `leavers` are places before the import, in order. `lost_managers` has one for each person in
// `staying`, and is the leaver whom they reported to, if any.
pub type Departure {
  pub readonly leavers: List<Place>,
  pub readonly stayers: Stayers,
  pub readonly staying: Directory,
  pub readonly lost_managers: List<Place?>,
}

pub fn Departure.new(
  before: Directory,
  sheet: Sheet,
  settings: Settings,
  ticks: Ticks,
) -> Departure {
  claim result.is_from(before)
  claim every place: Place {
    result.leavers.has(place)
      == (ticks.has(before, place) and is_missing(before, sheet, settings, place))
  }

  claim if result.leavers.is_empty() { identical(result.staying, before) }

  leavers = find_leavers(before, sheet, settings, ticks)
  stayers = Stayers(before.people.size, leavers)
  staying = if leavers.is_empty() { copy before } else { before.without(stayers) }
  lost_managers = stayers.origins.map(origin => {
    manager = try before.people[origin].manager
    if stayers.places[manager] is none { manager } else { none }
  })

  Departure { leavers, stayers, staying, lost_managers }
}

fn find_leavers(before: Directory, sheet: Sheet, settings: Settings, ticks: Ticks) -> List<Place> {
  if ticks.is_empty() { return [] }
  find_missing(before, sheet, settings).filter(place => ticks.has(before, place))
}

// Whether the person at this place, after the import, reported to a leaver.
pub fn Departure.moves(self, place: Place) -> Bool { @lost_managers.get(place) is some(some(_)) }

// A move makes an update of its person's first row, unless one of their rows is an update already.
pub fn Departure.count_moves_in(self, edit outcomes: [Outcome]) {
  claim @has_an_update_for_each_move(outcomes)
  claim every row, was in old outcomes {
    outcomes[row] == was or @is_only_update(was, outcomes, row)
  }

  var updated = Set<Place>()
  for done, outcome in outcomes {
    invariant every place: Place { updated.has(place) == outcomes[..done].has(:updated(place)) }

    if outcome is :updated(place) { updated.add(place) }
  }

  for row in 0..outcomes.size {
    invariant every place: Place { updated.has(place) == outcomes.has(:updated(place)) }

    :unchanged(place) = outcomes[row] else continue
    if @moves(place) and not updated.has(place) {
      updated.add(place)
      outcomes[row] = :updated(place)
    }
  }
}

pub spec fn Departure.has_an_update_for_each_move(self, outcomes: [Outcome]) -> Bool {
  every outcome in outcomes {
    if outcome is :unchanged(place) and @moves(place) { outcomes.has(:updated(place)) }
  }
}

// Whether a row that was unchanged has become the one update of someone who moves.
pub spec fn Departure.is_only_update(self, was: Outcome, counted: [Outcome], row: Int) -> Bool {
  was is :unchanged(place)
    and @moves(place)
    and every other, outcome in counted { (outcome == :updated(place)) == (other == row) }
}

// The places after the import of each leaver's reports who stay.
pub fn Departure.reports_by_leaver(self) -> Map<Place, List<Place>> {
  claim every place, lost in @lost_managers {
    if lost is some(leaver) { result.get(leaver) is some(reports) and reports.has(place) }
  }

  var found = Map<Place, List<Place>>()
  for place, lost in @lost_managers {
    if lost is some(leaver) { found.get_or_insert(leaver, []).push(place) }
  }

  found
}

// Whether just the leavers have gone, and all that's different about the rest is who has moved up.
pub spec fn Departure.is_from(self, before: Directory) -> Bool {
  @stayers.places.size == before.people.size
    and @staying.people.size == @stayers.origins.size
    and @lost_managers.size == @stayers.origins.size
    and (every origin, place in @stayers.places { (place is none) == @leavers.has(origin) })
    and every place, origin in @stayers.origins {
      was = before.people[origin]
      @staying.people[place] == Person { ..was, manager: before.stayer_above(origin, @stayers) }
        and @lost_managers[place]
          == (if was.manager is some(manager) and @leavers.has(manager) {
            was.manager
          } else {
            none
          })
    }
}
