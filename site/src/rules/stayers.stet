// Who stays in the directory when others leave. They keep their order, and close up the gaps.
import ./person { Place }

// `places` has everyone's new place, which is none for a leaver, and `origins` leads back again.
pub type Stayers { pub readonly places: List<Place?>, pub readonly origins: List<Place> }
  claim every origin, found in @places {
    if found is some(place) { place < @origins.size and @origins[place] == origin }
  }
  claim every place, origin in @origins { origin < @places.size and @places[origin] == place }

pub fn Stayers.new(headcount: Size, leavers: [Place]) -> Stayers {
  claim result.places.size == headcount
  claim every origin, place in result.places { (place is none) == leavers.has(origin) }
  claim if leavers.is_empty() { result.are_everyone() }

  leaving = Set.of(leavers)
  var places = List<Place?>(), origins = List<Place>()
  for origin in 0..headcount {
    if leaving.has(origin) {
      places.push(none)
    } else {
      places.push(origins.size)
      origins.push(origin)
    }
  }

  Stayers { places, origins }
}

pub spec fn Stayers.are_everyone(self) -> Bool {
  @origins.size == @places.size and every origin, place in @places { place == origin }
}
