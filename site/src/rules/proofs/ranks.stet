// Shows that reporting lines never form a loop. Only proofs use it, so none of it runs.
import ../person { Person, Place }

// A level for each person. If each manager has a lower level than their reports, then no chain of
// managers can come back to where it began.
pub spec data Ranks { levels: List<Int> }

pub spec fn Ranks.fit(self, people: [Person]) -> Bool {
  @levels.size == people.size and every place in 0..people.size {
    @levels[place] >= 0
      and if people[place].manager is some(manager) {
        manager < people.size and @levels[manager] < @levels[place]
      }
  }
}

// Whether `place` is `boss`, or is somewhere under them.
pub spec fn Ranks.leads_to(self, people: [Person], place: Int, boss: Int) -> Bool {
  require @fit(people) and 0 <= place < people.size
  decreases @levels[place]

  place == boss or (people[place].manager is some(manager) and @leads_to(people, manager, boss))
}

// Whoever moves, and all who are under them, gain enough levels to pass the new manager.
pub spec fn Ranks.after_move(self, people: [Person], moved: Int, manager: Place?) -> Ranks {
  require @fit(people)
  require if manager is some(place) { place < people.size }

  gain = if manager is some(place) { @levels[place] + 1 } else { 0 }
  if moved == people.size { return Ranks { levels: @levels + [gain] } }
  Ranks {
    levels: range_list(0, people.size)
      .map(place => @levels[place] + (if @leads_to(people, place, moved) { gain } else { 0 })),
  }
}

// Those who stay keep their levels when others leave.
pub spec fn Ranks.among(self, origins: [Place]) -> Ranks {
  require every origin in origins { origin < @levels.size }

  Ranks { levels: origins.map(origin => @levels[origin]) }
}

// `some_lines` is `people` with some of their managers left out.
pub proof fn a_boss_has_no_greater_level(
  ranks: Ranks,
  people: [Person],
  partial: Ranks,
  some_lines: [Person],
  place: Int,
  boss: Int,
) {
  require ranks.fit(people) and partial.fit(some_lines) and some_lines.size == people.size
  require every at, person in some_lines {
    person.manager is none or person.manager == people[at].manager
  }

  require 0 <= place < people.size and 0 <= boss < people.size
  decreases partial.levels[place]
  claim if partial.leads_to(some_lines, place, boss) { ranks.levels[boss] <= ranks.levels[place] }

  if some_lines[place].manager is some(manager) {
    a_boss_has_no_greater_level(ranks, people, partial, some_lines, manager, boss)
  }
}

pub proof fn any_ranks_lead_alike(
  one: Ranks,
  other: Ranks,
  people: [Person],
  place: Int,
  boss: Int,
) {
  require one.fit(people) and other.fit(people) and 0 <= place < people.size
  decreases one.levels[place]
  claim one.leads_to(people, place, boss) == other.leads_to(people, place, boss)

  if people[place].manager is some(manager) {
    any_ranks_lead_alike(one, other, people, manager, boss)
  }
}
