// Plays random histories on the real server, and compares it with a slow model that's written from
// NOTES.md and shares no code with it. They have to agree on what's refused, and on every pass.
import calls { Edit, Seen }
import server/scenarios { TestClient, kill, start, wait }
import ./account { invited, joined }
import ./farm { Farm, canceling, march, open_farm, pond_named, pond_names }
import ./main { play }
import ./ponds { Details }
import ./quarantines { Terms }
import ./releases { Standing }
import ./traces { Report }
import ./moves
import ./passes
import ./pond_tests
import ./visits

type Pond = Int where 0 <= it <= 4
type Ponds = [Bool; 5]
type DaysAgo = Int where -1 <= it <= 4
type LongAgo = Int where 179 <= it <= 182
type DaysAhead = Int where -1 <= it <= 3
type WeeksAgo = Int where 20 <= it <= 25  // in days, on both sides of 21 before a sample
type Pick = Int where 0 <= it <= 5        // This chooses among the rows that there are.
type Person = ann | bo | hand | keeper

type Event =
  | moved(Pond, Pond, DaysAgo)
  | moved_long_ago(Pond, Pond, LongAgo)
  | move_removed(Pick)
  | quarantined(Pond, DaysAgo)
  | quarantined_ahead(Pond, DaysAhead)
  | redated(Pick, DaysAhead)
  | cleared(Pick)
  | put_back(Pick)
  | ranked(Pond, above: Pond?)
  | tour_switched(Pond)
  | requested(Person, DaysAhead, Ponds)
  | changed(Pick, Person?, DaysAhead, Ponds)
  | canceled(Pick, Person?)
  | midnight
  | restarted
  | lab(LabEvent)

// The events that bear most on a release. `cured` is a clean sample, and then a try at a release.
type LabEvent =
  | tested(Pond, DaysAgo, is_sick: Bool)
  | released(Pick, Pond)
  | cured(Pick, Pond, DaysAgo)
  | test_removed(Pick)
  | moved_weeks_ago(Pond, Pond, WeeksAgo)
  | quarantined_weeks_ago(Pond, WeeksAgo)

// Days are counted from March 1, and ponds by their places in `pond_names`.
data ModelMove { id: Text, from: Int, to: Int, day: Int }

data ModelTest { id: Text, pond: Int, day: Int, is_sick: Bool }

data ModelCleared { id: Text, pond: Int, since: Int, samples: List<ModelTest> }

// `days_routes` has its route after each event on its own day.
data ModelVisit {
  id: Text,
  dealer: Person,
  day: Int,
  wanted: Ponds,
  is_booked: Bool = true,
  route: List<Int> = [],
  days_routes: List<List<Int>> = [],
}

fn ModelVisit.walked(self) -> Set<Int> { Set.of(@days_routes.flat_map(route => copy route)) }

// Whether the dealer could have been at `first`, and then at `second`, which they hadn't passed.
fn ModelVisit.could_walk(self, first: Int, second: Int) -> Bool {
  for at, route in @days_routes {
    passed = route[..route.find(first) else continue]
    if not passed.has(second) and @days_routes[at..].any(it => it.has(second)) { return true }
  }

  false
}

data Model {
  today: Int = 0,
  ranking: List<Int> = [0, 1, 2, 3, 4],
  is_on_tour: Ponds = [true; 5],
  moves: List<ModelMove> = [],
  since: Map<Int, Int> = Map(),
  tests: List<ModelTest> = [],
  releases: List<(Int, ModelTest)> = [],  // with the quarantined pond that each is from
  cleared: List<ModelCleared> = [],       // the latest first
  visits: List<ModelVisit> = [],
}

// A pond, and the day on which some exposed fish came to it.
type Arrival = (Int, Int)

// Lives through the days, letting one quarantine's fish spread as far as they can on each. Returns
// all their arrivals, and those that no release has covered.
fn Model.spread(self, source: Int, last_day: Int) -> (Set<Arrival>, Set<Arrival>) {
  var all = Set<Arrival>(), held = Set<Arrival>()
  for today in @since[source]..=last_day {
    for (from, sample) in @releases {
      if from == source and sample.day == today {
        for day in @since[source]..=today - 21 { _ = held.swap_remove((sample.pond, day)) }
      }
    }

    if today == @since[source] { held.add((source, today)) }
    todays = @moves.filter(it => it.day == today)
    for _ in todays {
      for move in todays {
        if held.any(it => it.0 == move.from) { held.add((move.to, today)) }
      }
    }

    for arrival in held { all.add(arrival) }
  }

  (all, held)
}

fn Model.sick_on(self, day: Int, sources: [Int]) -> Set<Int> {
  Set.of(sources.flat_map(source => @spread(source, day).1.map(it => it.0)))
}

fn Model.closed(self) -> List<Int> {
  sick = @sick_on(@today, @since.keys())
  @ranking.filter(pond => sick.has(pond))
}

// The test that a release would rest on, if the keeper may release this pond after these tests.
fn Model.release_by(self, tests: [ModelTest], source: Int, pond: Int) -> ModelTest? {
  (all, held) = @spread(source, @today)
  if pond == source or not held.any(it => it.0 == pond) { return none }
  last_day = try tests.filter(it => it.pond == pond).map(it => it.day).max()
  latest = tests.filter(it => it.pond == pond and it.day == last_day)
  is_too_soon = all.any(it => it.0 == pond and last_day - it.1 < 21)
  if is_too_soon or latest.any(it => it.is_sick) { none } else { latest.last() }
}

// Tries a clean sample on each day in turn.
fn Model.standing(self, source: Int, pond: Int) -> Standing {
  if not @sick_on(@today, [source]).has(pond) { return :released }
  if @release_by(@tests, source, pond) is not none { return :ready }
  for day in @since[source]..=@today + 21 {
    sample = ModelTest { id: "", pond, day, is_sick: false }
    if @release_by(@tests + [sample], source, pond) is not none { return :waiting(date(day)) }
  }

  panic("no sample would count")
}

fn Model.route(self, wanted: Ponds, day: Int) -> List<Int> {
  sick = @sick_on(day, @since.keys())
  @ranking.filter(pond => wanted[pond] and @is_on_tour[pond] and not sick.has(pond))
}

fn Model.replan(edit self) {
  for i in 0..@visits.size {
    var visit = copy @visits[i]
    if visit.day < @today { continue }
    visit.route = if visit.is_booked { @route(visit.wanted, visit.day) } else { [] }
    if visit.day == @today {
      visit.route.retain(pond => visit.days_routes.all(earlier => earlier.has(pond)))
      visit.days_routes.push(visit.route)
    }

    @visits[i] = visit
  }
}

fn Model.may_book(self, dealer: Person, visit_id: Str, day: Int, wanted: Ponds) -> Bool {
  others = @visits.filter(it => it.dealer == dealer and it.day == day and it.id != visit_id)
  is_taken = others.any(it => it.is_booked or not it.walked().is_empty())
  dealer is :ann | :bo and day >= @today and not is_taken and not @route(wanted, day).is_empty()
}

fn Model.may_change(self, person: Person, visit: ModelVisit) -> Bool {
  visit.is_booked and person == visit.dealer and visit.day > @today
}

fn Model.may_put_back(self, cleared: ModelCleared) -> Bool {
  not @since.has(cleared.pond)
    and @cleared.first_where(it => it.pond == cleared.pond)?.id == cleared.id
}

// `clients` is in the order of Person's cases.
data Scene { farm: Farm, clients: List<TestClient> }

fn Scene.client(self, person: Person) -> read TestClient { @clients[Int(person)] }

fn Scene.pond_id(self, pond: Int) -> Text { @farm.id(pond_names[pond]) }

fn Scene.request(self, day: Int, wanted: Ponds) -> visits.Request {
  @farm.request(date(day), [4, 2, 0, 1, 3].filter(it => wanted[it]).map(it => pond_names[it]))
}

fn date(day: Int) -> Date { march(1).plus_days(day) else never }

// Whether the server accepts a call. A panic or a broken rule doesn't count as a refusal.
fn accepts(call: fn() fails calls.CallError) -> Bool {
  call() catch e {
    expect e.kind is :invalid | :forbidden | :not_found
    return false
  }

  true
}

fn apply(scene: Scene, edit model: Model, event: Event) {
  (farm, keeper, today) = (scene.farm, scene.farm.keeper, copy model.today)
  match event {
    :moved(from, to, days_ago) => record(scene, edit model, from, to, days_ago)
    :moved_long_ago(from, to, days_ago) => record(scene, edit model, from, to, days_ago)
    :move_removed(pick) => if not model.moves.is_empty() {
      move = model.moves.remove(pick % model.moves.size)
      keeper.send(Server.moves.remove(Seen.of(keeper.send(Server.moves.removal(move.id)))))
    }
    :quarantined(pond, days_ago) => quarantine(farm, edit model, pond, today - days_ago)
    :quarantined_ahead(pond, days_ahead) => quarantine(farm, edit model, pond, today + days_ahead)
    :redated(pick, days_ahead) => if not model.since.is_empty() {
      pond = model.since.keys()[pick % model.since.size]
      farm.redate(pond_names[pond], date(today + days_ahead))
      model.since[pond] = today + days_ahead
    }
    :cleared(pick) => if not model.since.is_empty() {
      pond = model.since.keys()[pick % model.since.size]
      farm.clear(pond_names[pond])
      since = model.since.swap_remove(pond) else never
      samples = model.releases.filter(it => it.0 == pond).map(it => it.1)
      model.cleared.insert(0, ModelCleared { id: farm.cleared()[0], pond, since, samples })
      model.releases.retain(it => it.0 != pond)
    }
    :put_back(pick) => if not model.cleared.is_empty() { put_back(farm, edit model, pick) }
    :ranked(pond, above) => {
      ranking = Server.ponds.rank(scene.pond_id(pond), above.map(it => scene.pond_id(it)))
      expect accepts(() => keeper.send(ranking)) == (above != pond)
      if above == pond { return }
      model.ranking.retain(other => other != pond)
      place = model.ranking.find_where(other => above == other) else 4
      model.ranking.insert(place, pond)
    }
    :tour_switched(pond) => {
      shown = Details {
        ..pond_named(state.PondName.of(pond_names[pond]) else never),
        is_on_tour: model.is_on_tour[pond],
      }

      change = Edit.of(shown, Details { ..shown, is_on_tour: not shown.is_on_tour })
      _ = keeper.send(Server.ponds.update(scene.pond_id(pond), change))
      model.is_on_tour[pond] = not shown.is_on_tour
    }
    :requested(dealer, days_ahead, wanted) => {
      day = today + days_ahead
      var id = ""
      requesting = Server.visits.request(scene.request(day, wanted))
      is_accepted = accepts(() => { id = scene.client(dealer).send(requesting) })
      expect is_accepted == model.may_book(dealer, "", day, wanted)
      if is_accepted { model.visits.push(ModelVisit { id, dealer, day, wanted }) }
    }
    :changed(pick, someone, days_ahead, wanted) => {
      (at, day) = (pick % model.visits.size, today + days_ahead)
      visit = copy model.visits[at]
      person = someone else visit.dealer
      shown = scene.client(visit.dealer).send(Server.visits.to_change(visit.id)) catch _ {
        scene.request(visit.day, visit.wanted)
      }

      changing = Server.visits.change(visit.id, Edit.of(shown, scene.request(day, wanted)))
      is_valid = model.may_change(person, visit) and model.may_book(person, visit.id, day, wanted)
      expect accepts(() => { _ = scene.client(person).send(changing) }) == is_valid
      if is_valid { model.visits[at] = ModelVisit { ..visit, day, wanted } }
    }
    :canceled(pick, someone) => {
      at = pick % model.visits.size
      visit = copy model.visits[at]
      person = someone else visit.dealer
      is_valid = model.may_change(person, visit)
        or (person is :keeper and visit.is_booked and visit.day >= today)
      expect accepts(() => scene.client(person).send(canceling(visit.id, date(visit.day))))
        == is_valid
      if is_valid { model.visits[at].is_booked = false }
    }
    :midnight => {
      wait(if today == 0 { 6h } else { 24h })  // A scene starts at 18:00.
      model.today += 1
    }
    :restarted => {
      kill()
      start([])
    }
    :lab(lab_event) => apply_in_lab(scene, edit model, lab_event)
  }
}

fn apply_in_lab(scene: Scene, edit model: Model, event: LabEvent) {
  match event {
    :tested(pond, days_ago, is_sick) => take_sample(scene.farm, edit model, pond, days_ago, is_sick)
    :released(pick, pond) => release(scene.farm, edit model, pick, pond)
    :cured(pick, pond, days_ago) => {
      take_sample(scene.farm, edit model, pond, days_ago, false)
      release(scene.farm, edit model, pick, pond)
    }
    :test_removed(pick) => if not model.tests.is_empty() {
      were_closed = model.closed()
      removed = model.tests.remove(pick % model.tests.size)
      in_force = model.releases.filter(it => it.1.id == removed.id).map(it => it.0)
      to_put_back = model.cleared.filter(it => {
        model.may_put_back(it) and it.samples.any(sample => sample.id == removed.id)
      })

      model.releases.retain(it => it.1.id != removed.id)
      for edit cleared in model.cleared { cleared.samples.retain(it => it.id != removed.id) }
      shown = scene.farm.keeper.send(Server.pond_tests.removal(removed.id))
      expect shown.closed == names(model.closed().filter(it => not were_closed.has(it)))
      expect shown.undone.sorted() == sorted_names(in_force)
      expect shown.undone_cleared.sorted() == sorted_names(to_put_back.map(it => it.pond))
      scene.farm.keeper.send(Server.pond_tests.remove(Seen.of(shown)))
    }
    :moved_weeks_ago(from, to, days_ago) => record(scene, edit model, from, to, days_ago)
    :quarantined_weeks_ago(pond, days_ago) => {
      since = model.today - days_ago
      quarantine(scene.farm, edit model, pond, since)
    }
  }
}

fn take_sample(farm: Farm, edit model: Model, pond: Int, days_ago: Int, is_sick: Bool) {
  day = model.today - days_ago
  expect accepts(
    () => farm.sample(pond_names[pond], date(day), if is_sick { :sick } else { :clean })
  ) == (days_ago >= 0)
  if days_ago < 0 { return }
  ids = farm.keeper.send(Server.pond_tests.list()).map(it => it.id)
  id = ids.first_where(id => not model.tests.any(it => it.id == id)) else panic("not listed")
  model.tests.push(ModelTest { id, pond, day, is_sick })
  if not is_sick { return }
  arrivals = model.since.keys().flat_map(source => model.spread(source, day).0.map(it => it))
  model.since[pond] = arrivals.filter(it => it.0 == pond).map(it => it.1).min() else day
}

fn release(farm: Farm, edit model: Model, pick: Int, pond: Int) {
  if model.since.is_empty() { return }
  source = model.since.keys()[pick % model.since.size]
  sample = model.release_by(model.tests, source, pond)
  expect accepts(() => { _ = farm.release(pond_names[pond], from: pond_names[source]) })
    == (sample is not none)
  if sample is some(clean) { model.releases.push((source, clean)) }
}

fn record(scene: Scene, edit model: Model, from: Int, to: Int, days_ago: Int) {
  day = model.today - days_ago
  entry = scene.farm.new_move(pond_names[from], pond_names[to], date(day))
  is_valid = from != to and 0 <= days_ago <= 180
  expect accepts(() => { _ = scene.client(:hand).send(Server.moves.record(entry)) }) == is_valid
  if not is_valid { return }
  ids = scene.farm.keeper.send(Server.moves.list()).map(it => it.id)
  id = ids.first_where(id => not model.moves.any(it => it.id == id)) else panic("not listed")
  model.moves.push(ModelMove { id, from, to, day })
}

fn quarantine(farm: Farm, edit model: Model, pond: Int, since: Int) {
  is_valid = not model.since.has(pond)
  expect accepts(() => farm.quarantine(pond_names[pond], date(since))) == is_valid
  if is_valid { model.since[pond] = since }
}

fn put_back(farm: Farm, edit model: Model, pick: Int) {
  at = pick % model.cleared.size
  ModelCleared { id, pond, since, samples } = copy model.cleared[at]
  is_valid = model.may_put_back(model.cleared[at])
  var shown = List<Text>(), closed = List<Text>()
  asking = Server.quarantines.putting_back(id)
  expect accepts(() => { shown = farm.keeper.send(asking).closed }) == is_valid
  expect accepts(() => { closed = farm.put_back(id) }) == is_valid
  if not is_valid { return }
  were_closed = model.closed()
  _ = model.cleared.remove(at)
  model.since[pond] = since
  for sample in samples { model.releases.push((pond, sample)) }
  expect shown == closed and closed == names(model.closed().filter(it => not were_closed.has(it)))
}

fn compare(scene: Scene, model: Model) {
  expect scene.farm.cleared() == model.cleared.map(it => it.id)
  for dealer in [Person.ann, :bo] {
    passes = scene.client(dealer).send(Server.passes.mine())
    expect passes.size == model.visits.count(it => it.dealer == dealer)
    for visit in model.visits.filter(it => it.dealer == dealer) {
      pass = passes.first_where(it => it.id == visit.id) else panic("a pass is missing")
      expect pass.day == date(visit.day) and (pass.status is :booked) == visit.is_booked
      expect pass.route.map(stop => stop.name) == visit.route.map(pond => pond_names[pond])
      left_out = [0, 1, 2, 3, 4].filter(it => visit.wanted[it] and not visit.route.has(it))
      if visit.is_booked { expect pass.left_out.sorted() == sorted_names(left_out) }
    }
  }

  for pond in model.ranking { compare_visits_at(scene.farm, model, pond) }
  for pond, since in model.since {
    report = scene.farm.report(pond_names[pond])
    expect report.terms.since == date(since)
    compare_boots(report, model, pond)
    compare_standings(report, model, pond)
    compare_other_closures(report, model, pond)
  }
}

// A pond's visits had it on some route on their own day, or are later and have it now.
fn compare_visits_at(farm: Farm, model: Model, pond: Int) {
  expected = model.visits.filter(
    it => it.walked().has(pond) or (it.day > model.today and it.route.has(pond))
  )
  rows = farm.visits_at(pond_names[pond])
  expect rows.map(it => it.id).sorted() == expected.map(it => it.id).sorted()
  for visit in expected {
    lost = model.ranking.filter(it => visit.walked().has(it) and not visit.route.has(it))
    row = rows.first_where(it => it.id == visit.id) else never
    expect row.lost.replace(",", "").words().list().map(it => Text(it)).sorted()
      == sorted_names(lost)
  }
}

fn compare_standings(report: Report, model: Model, source: Int) {
  arrivals = model.spread(source, model.today).0
  traced = model.ranking.filter(pond => pond != source and arrivals.any(it => it.0 == pond))
  expect report.reach.contacts.size == 1 + traced.size
  for pond in traced {
    contact = report.reach.contacts.first_where(it => it.name == pond_names[pond])
    expect contact?.standing == model.standing(source, pond)
  }

  left = model.sick_on(model.today, model.since.keys().filter(it => it != source))
  not_ready = traced.filter(it => not left.has(it) and model.standing(source, it) is :waiting(_))
  expect report.clearing.not_ready == names(not_ready)
}

// A pond is said to be closed by just the other quarantines that close it today.
fn compare_other_closures(report: Report, model: Model, source: Int) {
  for contact in report.reach.contacts {
    pond = pond_names.find(contact.name) else never
    others = model.since.keys().filter(it => it != source)
    closing = others.filter(it => model.sick_on(model.today, [it]).has(pond))
    expect contact.also_from.sorted() == sorted_names(closing)
    begins_later = others.has(pond) and model.since[pond] > model.today
    expect contact.own_begins == if begins_later { some(date(model.since[pond])) } else { none }
  }
}

// A quarantine lists the dealers who may have stood at a pond that it had reached, and every other
// pond that their boots could have gone on to.
fn compare_boots(report: Report, model: Model, source: Int) {
  visitors = report.reach.visitors
  for visit in model.visits {
    sick = model.sick_on(visit.day, [source])
    exposed = model.ranking.filter(it => sick.has(it) and visit.walked().has(it))
    next = model.ranking.filter(pond => {
      not sick.has(pond) and exposed.any(it => visit.could_walk(it, pond))
    })

    listed = visitors.filter(it => it.visit_id == visit.id)
    expect listed.size == min(1, exposed.size)
    expect listed.all(it => it.exposed.sorted() == sorted_names(exposed))
    for visitor in listed { expect visitor.went_on_to.sorted() == sorted_names(next) }
  }
}

fn names(ponds: [Int]) -> List<Text> { ponds.map(pond => pond_names[pond]) }

fn sorted_names(ponds: [Int]) -> List<Text> { names(ponds).sorted() }

// Every history begins with these, so that it has visits to spoil and fish to trace.
const opening: List<Event> = [
  :requested(:ann, 0, [true; 5]),
  :requested(:bo, 1, [true; 5]),
  :requested(:ann, 3, [true; 5]),
  :moved(0, 1, 2),
  :moved(1, 2, 1),
]

fn play_history(events: [Event]) {
  play(() => {
    farm = open_farm()
    clients: List<TestClient> = [joined("ann"), joined("bo"), invited("hana", :hand).0, farm.keeper]
    scene = Scene { farm, clients }
    var model = Model {}
    for event in opening + events {
      apply(scene, edit model, event)
      model.replan()
      compare(scene, model)
    }
  })
}

test "after any history, every pass is what the model says" (events: [Event; 24]) with scenarios {
  set_time_limit(5m)
  play_history(events)
}

// Spring's and Valley's fish have been in Cedar for weeks, and Cedar is released from Spring's.
const outbreak: List<Event> = [
  :move_removed(0),
  :lab(:quarantined_weeks_ago(0, 25)),
  :lab(:quarantined_weeks_ago(4, 25)),
  :lab(:moved_weeks_ago(0, 1, 25)),
  :lab(:moved_weeks_ago(4, 1, 23)),
  :lab(:moved_weeks_ago(1, 3, 22)),
  :lab(:cured(0, 1, 2)),
]

test "after an outbreak, tests and releases do what the model says" (
  rounds: [(LabEvent, LabEvent, Event); 6],
) with scenarios {
  set_time_limit(5m)
  play_history(
    outbreak + rounds.flat_map(((first, second, other)) => [Event.lab(first), :lab(second), other])
  )
}

test "whatever happens while a quarantine is cleared, it's put back as the model says" (
  rounds: [(Pick, LabEvent, Event, Pick); 4],
) with scenarios {
  set_time_limit(5m)
  play_history(
    outbreak + rounds.flat_map(((cleared, first, second, chosen)) => {
      [Event.cleared(cleared), :lab(first), second, :put_back(chosen)]
    })
  )
}

// Random histories seldom bring all of these together.
test "a route is trimmed, restored and frozen as the model says" with scenarios {
  set_time_limit(2m)
  play_history([
    :quarantined_ahead(4, 2),
    :quarantined(0, 2),
    :quarantined(1, 0),
    :move_removed(1),
    :changed(1, none, 0, [false, true, true, true, false]),
    :ranked(3, above: 0),
    :midnight,
    :tour_switched(3),
    :redated(0, -1),
    :cleared(1),
    :restarted,
    :midnight,
    :midnight,
    :canceled(2, none),
    :canceled(2, :keeper),
    :requested(:ann, 0, [true; 5]),
    :quarantined(2, 4),
  ])
}

test "a day's ponds come and go, and the boots are where the model says" with scenarios {
  set_time_limit(2m)
  play_history([
    :tour_switched(2),
    :requested(:bo, 0, [false, false, true, false, true]),
    :tour_switched(4),
    :tour_switched(2),
    :quarantined(2, 0),
    :tour_switched(4),
    :tour_switched(4),
    :quarantined(0, 0),
    :ranked(3, above: 0),
  ])
}

// Boots go from one pond to another only by an order that the route had while both were on it.
test "a day's ranking changes, and the boots are where the model says" with scenarios {
  set_time_limit(2m)
  play_history([
    :quarantined(2, 0),
    :ranked(0, above: none),
    :requested(:bo, 0, [true; 5]),
    :ranked(4, above: 1),
    :quarantined(3, 0),
    :ranked(1, above: none),
    :quarantined(4, 0),
    :canceled(0, :keeper),
    :midnight,
    :quarantined(1, 1),
  ])
}

test "a traced pond's own quarantine begins, and it's closed by what the model says"
    with scenarios {
  set_time_limit(2m)
  play_history(
    outbreak + [:quarantined_ahead(1, 2), :quarantined_ahead(3, 1), :midnight, :midnight]
  )
}

// Cedar's test releases it from Spring's quarantine and from Valley's.
test "removing a test names the quarantines that the model says, whatever became of them"
    with scenarios {
  set_time_limit(3m)
  fate: List<Event> = each(
    [],
    [:cleared(0)],
    [:cleared(0), :cleared(0)],
    [:cleared(0), :put_back(0)],
    [:cleared(0), :quarantined(0, 0)],
    [:cleared(0), :quarantined(0, 0), :cleared(1)],
  )
  play_history(outbreak + [:lab(:released(1, 1))] + fate + [:lab(:test_removed(0))])
}
