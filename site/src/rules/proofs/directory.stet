// What the proofs need to know about the directory. None of it runs.
part of directory

spec fn are_numbers_of(numbers: Numbers, people: [Person]) -> Bool {
  every number: Text {
    every place: Place {
      (numbers.get(number) is some(places) and places.has(place))
        == (place < people.size and number_in(people[place].id) == number)
    }
  }
}

pub spec fn Directory.holds(self, place: Place, key: Key, text: Str) -> Bool {
  place < @people.size and text != "" and key.plain(@people[place].tag(key)) == key.plain(text)
}

pub spec fn Directory.refuses(self, place: Place, person: Person) -> Bool {
  @is_broken_by(place, person) or @gains_a_lookalike(place, person.id)
}

// Whether this ID would be new to whoever is at `place`, and is someone else's, zeros aside.
pub spec fn Directory.gains_a_lookalike(self, place: Place, id: Str) -> Bool {
  not @holds(place, :id, id) and any other in 0..@people.size { @holds(other, :id, id) }
}

// Whether someone else has this person's ID or email, or their manager is missing or under them.
pub spec fn Directory.is_broken_by(self, place: Place, person: Person) -> Bool {
  is_taken = any other, holder in @people {
    other != place
      and ((person.id != "" and holder.tag(:id) == person.tag(:id))
        or (person.email != "" and holder.tag(:email) == person.tag(:email)))
  }

  is_taken
    or (person.manager is some(manager)
      and (manager >= @people.size or @ranks.leads_to(@people, manager, place)))
}

pub proof fn nobody_is_listed_twice(directory: Directory, key: Key, first: Place, second: Place) {
  require first < second < directory.people.size
  require directory.people[first].tag(key) != ""
  claim directory.people[first].tag(key) != directory.people[second].tag(key)
}

// A restored directory isn't the very same value, but nothing can tell it from the one that was
// saved.
pub proof fn the_people_decide_everything(one: Directory, other: Directory) {
  require one.people == other.people
  claim one.answers_like(other)

  prove every place in 0..one.people.size {
    every boss: Place {
      one.ranks.leads_to(one.people, place, boss) == other.ranks.leads_to(one.people, place, boss)
    }
  } by {
    any_ranks_lead_alike(one.ranks, other.ranks, one.people, place, boss)
  }
}

pub spec fn Directory.answers_like(self, other: Directory) -> Bool {
  finds_alike = every key: Key {
    every tag: Text { @find_exact(key, tag) == other.find_exact(key, tag) }
  }

  @people == other.people and finds_alike and every place: Place {
    every person: Person { @refuses(place, person) == other.refuses(place, person) }
  }
}
