// A slow model of the whole app. It's written from NOTES.md, and shares no code with the server.
import time { Date }
import ../farm { march, pond_names }
import ../releases { ReleaseStanding }

pub type Ponds = [Bool; 5]
pub type Person = ann | bo | hand | keeper

// Days are counted from March 1, and ponds by their places in `pond_names`.
pub data ModelMove { id: Text, from: Int, to: Int, day: Int }

pub data ModelTest { id: Text, pond: Int, day: Int, is_sick: Bool }

pub data ModelCleared { id: Text, pond: Int, since: Int, samples: List<ModelTest> }

// `days_routes` has its route after each event on its own day.
pub data ModelVisit {
  id: Text,
  dealer: Person,
  day: Int,
  wanted: Ponds,
  is_booked: Bool = true,
  route: List<Int> = [],
  days_routes: List<List<Int>> = [],
}

pub fn ModelVisit.walked(self) -> Set<Int> { Set.of(@days_routes.flat_map(route => copy route)) }

// Whether the dealer could have been at `first`, and then at `second`, which they hadn't passed.
pub fn ModelVisit.could_walk(self, first: Int, second: Int) -> Bool {
  for at, route in @days_routes {
    passed = route[..route.find(first) else continue]
    if not passed.has(second) and @days_routes[at..].any(it => it.has(second)) { return true }
  }

  false
}

pub data Model {
  today: Int = 0,
  ranking: List<Int> = [0, 1, 2, 3, 4],
  is_on_tour: Ponds = [true; 5],
  moves: List<ModelMove> = [],
  since: Map<Int, Int> = Map(),
  tests: List<ModelTest> = [],
  releases: List<(Int, ModelTest)> = [],  // with the quarantined pond that each is from
  cleared: List<ModelCleared> = [],       // the latest first
  visits: List<ModelVisit> = [],
}

// A pond, and the day on which some exposed fish came to it.
pub type Arrival = (Int, Int)

// Lives through the days, letting one quarantine's fish spread as far as they can on each. Returns
// all their arrivals, and those that no release has covered.
pub fn Model.spread(self, source: Int, last_day: Int) -> (Set<Arrival>, Set<Arrival>) {
  var all = Set<Arrival>(), held = Set<Arrival>()
  for today in @since[source]..=last_day {
    for (from, sample) in @releases {
      if from == source and sample.day == today {
        for day in @since[source]..=today - 21 { _ = held.swap_remove((sample.pond, day)) }
      }
    }

    if today == @since[source] { held.add((source, today)) }
    todays = @moves.filter(it => it.day == today)
    for _ in todays {
      for move in todays {
        if held.any(it => it.0 == move.from) { held.add((move.to, today)) }
      }
    }

    for arrival in held { all.add(arrival) }
  }

  (all, held)
}

pub fn Model.sick_on(self, day: Int, sources: [Int]) -> Set<Int> {
  Set.of(sources.flat_map(source => @spread(source, day).1.map(it => it.0)))
}

pub fn Model.closed(self) -> List<Int> {
  sick = @sick_on(@today, @since.keys())
  @ranking.filter(pond => sick.has(pond))
}

// The test that a release would rest on, if the keeper may release this pond after these tests.
pub fn Model.release_by(self, tests: [ModelTest], source: Int, pond: Int) -> ModelTest? {
  (all, held) = @spread(source, @today)
  if pond == source or not held.any(it => it.0 == pond) { return none }
  last_day = try tests.filter(it => it.pond == pond).map(it => it.day).max()
  latest = tests.filter(it => it.pond == pond and it.day == last_day)
  is_too_soon = all.any(it => it.0 == pond and last_day - it.1 < 21)
  if is_too_soon or latest.any(it => it.is_sick) { none } else { latest.last() }
}

// Tries a clean sample on each day in turn.
pub fn Model.standing(self, source: Int, pond: Int) -> ReleaseStanding {
  if not @sick_on(@today, [source]).has(pond) { return :released }
  if @release_by(@tests, source, pond) is not none { return :ready }
  for day in @since[source]..=@today + 21 {
    sample = ModelTest { id: "", pond, day, is_sick: false }
    if @release_by(@tests + [sample], source, pond) is not none { return :waiting(date(day)) }
  }

  panic("no sample would count")
}

pub fn Model.route(self, wanted: Ponds, day: Int) -> List<Int> {
  sick = @sick_on(day, @since.keys())
  @ranking.filter(pond => wanted[pond] and @is_on_tour[pond] and not sick.has(pond))
}

pub fn Model.replan(edit self) {
  for i in 0..@visits.size {
    var visit = copy @visits[i]
    if visit.day < @today { continue }
    visit.route = if visit.is_booked { @route(visit.wanted, visit.day) } else { [] }
    if visit.day == @today {
      visit.route.retain(pond => visit.days_routes.all(earlier => earlier.has(pond)))
      visit.days_routes.push(visit.route)
    }

    @visits[i] = visit
  }
}

pub fn Model.may_book(self, dealer: Person, visit_id: Str, day: Int, wanted: Ponds) -> Bool {
  others = @visits.filter(it => it.dealer == dealer and it.day == day and it.id != visit_id)
  is_taken = others.any(it => it.is_booked or not it.walked().is_empty())
  dealer is :ann | :bo and day >= @today and not is_taken and not @route(wanted, day).is_empty()
}

pub fn Model.may_change(self, person: Person, visit: ModelVisit) -> Bool {
  visit.is_booked and person == visit.dealer and visit.day > @today
}

pub fn Model.may_put_back(self, cleared: ModelCleared) -> Bool {
  not @since.has(cleared.pond)
    and @cleared.first_where(it => it.pond == cleared.pond)?.id == cleared.id
}

pub fn date(day: Int) -> Date { march(1).plus_days(day) else never }

pub fn names(ponds: [Int]) -> List<Text> { ponds.map(pond => pond_names[pond]) }

pub fn sorted_names(ponds: [Int]) -> List<Text> { names(ponds).sorted() }
