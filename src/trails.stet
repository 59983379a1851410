// Where a dealer may have walked on the day of their visit. A quarantine has to rewrite the visit,
// so this keeps a bit for each pair of ponds, and not the routes, whose number has no limit.
import bitset { BitSet }

// The ponds are in the order that they first came on a route.
pub data Trail { stops: List<Stop> = [] }

// `onward` has the places in `stops` of this pond, and of each that has come after it on a route.
pub data Stop { pond: Text, onward: BitSet }

// Whether boots that were at `from` may have gone on to `to`. A pond on the trail leads to itself.
pub spec fn Trail.leads(self, from: Str, to: Str) -> Bool {
  opaque
  any i in 0..@stops.size {
    any j in 0..@stops.size {
      @stops[i].pond == from and @stops[j].pond == to and @stops[i].onward.has(j)
    }
  }
}

pub spec fn Trail.has_route(self, route: [Text]) -> Bool {
  every later in 0..route.size {
    every sooner in 0..=later { @leads(route[sooner], route[later]) }
  }
}

pub spec fn Trail.has_trail(self, other: Trail) -> Bool {
  every from: Text {
    every to: Text {
      if other.leads(from, to) { @leads(from, to) }
    }
  }
}

pub fn Trail.add(edit self, route: [Text]) {
  claim @has_trail(old self) and @has_route(route)

  var places = List<Size>()
  for done, pond in route {
    invariant places.size == done and @extends(old self)
    invariant every i in 0..done {
      places[i] < @stops.size and @stops[places[i]].pond == route[i]
    }

    place = @stops.find_where(stop => stop.pond == pond) else @stops.size
    if place == @stops.size { @stops.push(Stop { pond, onward: BitSet.new() }) }
    places.push(place)
  }

  var ahead = BitSet.new()
  for at, place in reverse places {
    invariant @extends(old self)
    invariant every i in 0..route.size {
      places[i] < @stops.size and @stops[places[i]].pond == route[i]
    }

    invariant every later in at + 1..route.size { ahead.has(places[later]) }
    invariant every later in 0..route.size {
      every sooner in at + 1..=later { @stops[places[sooner]].onward.has(places[later]) }
    }

    ahead.add(place)
    @stops[place].onward.add_all(ahead)
  }
}

// Whether this has every stop of `other` in the same place, and every bit.
spec fn Trail.extends(self, other: Trail) -> Bool {
  other.stops.size <= @stops.size and every i in 0..other.stops.size {
    @stops[i].pond == other.stops[i].pond and every j: Int {
      if other.stops[i].onward.has(j) { @stops[i].onward.has(j) }
    }
  }
}

// The chosen ponds, and those that they lead to.
pub fn Trail.onward_from(self, is_chosen: fn(Str) -> Bool) -> List<Text> {
  claim every stop in @stops {
    if is_chosen(stop.pond) { result.has(stop.pond) }
  }

  var places = BitSet.new()
  for place, stop in @stops {
    invariant every i in 0..place {
      if is_chosen(@stops[i].pond) { places.has(i) }
    }

    if not is_chosen(stop.pond) { continue }
    places.add(place)
    places.add_all(stop.onward)
  }

  places.list().map(place => copy @stops[place].pond)
}
