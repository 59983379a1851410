// What can happen in a history. Each event is done on the real server and on the model.
import calls
import calls { Edit, Seen }
import server/scenarios { TestClient, kill, start, wait }
import ../farm { Farm, canceling, pond_names }
import ../state { PondName }
import ./farm_model {
  Model, ModelCleared, ModelMove, ModelTest, ModelVisit, Person, Ponds, date, names, sorted_names,
}
import ../moves
import ../pond_tests
import ../ponds
import ../quarantines
import ../visits

pub type Pond = Int where 0 <= it <= 4
pub type DaysAgo = Int where -1 <= it <= 4
pub type LongAgo = Int where 179 <= it <= 182
pub type DaysAhead = Int where -1 <= it <= 3
pub type WeeksAgo = Int where 20 <= it <= 25  // in days, on both sides of 21 before a sample
pub type Pick = Int where 0 <= it <= 5        // This chooses among the rows that there are.

pub type Event =
  | moved(Pond, Pond, DaysAgo)
  | moved_long_ago(Pond, Pond, LongAgo)
  | move_removed(Pick)
  | quarantined(Pond, DaysAgo)
  | quarantined_ahead(Pond, DaysAhead)
  | redated(Pick, DaysAhead)
  | cleared(Pick)
  | put_back(Pick)
  | ranked(Pond, above: Pond?)
  | tour_switched(Pond)
  | requested(Person, DaysAhead, Ponds)
  | changed(Pick, Person?, DaysAhead, Ponds)
  | canceled(Pick, Person?)
  | midnight
  | restarted
  | in_outbreak(OutbreakEvent)

// What it takes to bring about a release, or undo one. These are apart so that a history can draw
// them more often. `cured` is a clean sample, and then a try at a release.
pub type OutbreakEvent =
  | tested(Pond, DaysAgo, is_sick: Bool)
  | released(Pick, Pond)
  | cured(Pick, Pond, DaysAgo)
  | test_removed(Pick)
  | moved_weeks_ago(Pond, Pond, WeeksAgo)
  | quarantined_weeks_ago(Pond, WeeksAgo)

// `clients` is in the order of Person's cases.
pub data Scene { farm: Farm, clients: List<TestClient> }

pub fn Scene.client(self, person: Person) -> read TestClient { @clients[Int(person)] }

fn Scene.pond_id(self, pond: Int) -> Text { @farm.id(pond_names[pond]) }

fn Scene.request(self, day: Int, wanted: Ponds) -> visits.Request {
  @farm.request(date(day), [4, 2, 0, 1, 3].filter(it => wanted[it]).map(it => pond_names[it]))
}

// Whether the server accepts a call. A panic or a broken rule doesn't count as a refusal.
fn accepts(call: fn() fails calls.CallError) -> Bool {
  call() catch e {
    expect e.kind is :invalid | :forbidden | :not_found
    return false
  }

  true
}

// An event that picks a row does nothing if there are none.
pub fn apply(scene: Scene, edit model: Model, event: Event) {
  (farm, today) = (scene.farm, copy model.today)
  match event {
    :moved(from, to, days_ago) => record_move(scene, edit model, from, to, days_ago)
    :moved_long_ago(from, to, days_ago) => record_move(scene, edit model, from, to, days_ago)
    :move_removed(pick) => remove_move(farm, edit model, pick)
    :quarantined(pond, days_ago) => quarantine(farm, edit model, pond, today - days_ago)
    :quarantined_ahead(pond, days_ahead) => quarantine(farm, edit model, pond, today + days_ahead)
    :redated(pick, days_ahead) => redate(farm, edit model, pick, today + days_ahead)
    :cleared(pick) => clear(farm, edit model, pick)
    :put_back(pick) => put_back(farm, edit model, pick)
    :ranked(pond, above) => rank(scene, edit model, pond, above)
    :tour_switched(pond) => switch_tour(farm, edit model, pond)
    :requested(dealer, days_ahead, wanted) =>
      request_visit(scene, edit model, dealer, today + days_ahead, wanted)
    :changed(pick, someone, days_ahead, wanted) =>
      change_visit(scene, edit model, pick, someone, today + days_ahead, wanted)
    :canceled(pick, someone) => cancel_visit(scene, edit model, pick, someone)
    :midnight => {
      wait(if today == 0 { 6h } else { 24h })  // A scene starts at 18:00.
      model.today += 1
    }
    :restarted => {
      kill()
      start([])
    }
    :in_outbreak(outbreak_event) => apply_in_outbreak(scene, edit model, outbreak_event)
  }
}

fn apply_in_outbreak(scene: Scene, edit model: Model, event: OutbreakEvent) {
  (farm, today) = (scene.farm, copy model.today)
  match event {
    :tested(pond, days_ago, is_sick) => take_sample(farm, edit model, pond, days_ago, is_sick)
    :released(pick, pond) => release(farm, edit model, pick, pond)
    :cured(pick, pond, days_ago) => {
      take_sample(farm, edit model, pond, days_ago, false)
      release(farm, edit model, pick, pond)
    }
    :test_removed(pick) => remove_test(farm, edit model, pick)
    :moved_weeks_ago(from, to, days_ago) => record_move(scene, edit model, from, to, days_ago)
    :quarantined_weeks_ago(pond, days_ago) => quarantine(farm, edit model, pond, today - days_ago)
  }
}

fn record_move(scene: Scene, edit model: Model, from: Int, to: Int, days_ago: Int) {
  day = model.today - days_ago
  entry = scene.farm.new_move(pond_names[from], pond_names[to], date(day))
  is_valid = from != to and 0 <= days_ago <= 180
  expect accepts(() => { _ = scene.client(:hand).send(Server.moves.record(entry)) }) == is_valid
  if not is_valid { return }
  ids = scene.farm.keeper.send(Server.moves.list()).map(it => it.id)
  id = ids.first_where(id => not model.moves.any(it => it.id == id)) else panic("not listed")
  model.moves.push(ModelMove { id, from, to, day })
}

fn remove_move(farm: Farm, edit model: Model, pick: Int) {
  if model.moves.is_empty() { return }
  move = model.moves.remove(pick % model.moves.size)
  farm.keeper.send(Server.moves.remove(Seen.of(farm.keeper.send(Server.moves.removal(move.id)))))
}

fn quarantine(farm: Farm, edit model: Model, pond: Int, since: Int) {
  is_valid = not model.since.has(pond)
  expect accepts(() => farm.quarantine(pond_names[pond], date(since))) == is_valid
  if is_valid { model.since[pond] = since }
}

fn redate(farm: Farm, edit model: Model, pick: Int, since: Int) {
  if model.since.is_empty() { return }
  pond = model.since.keys()[pick % model.since.size]
  farm.redate(pond_names[pond], date(since))
  model.since[pond] = since
}

fn clear(farm: Farm, edit model: Model, pick: Int) {
  if model.since.is_empty() { return }
  pond = model.since.keys()[pick % model.since.size]
  farm.clear(pond_names[pond])
  since = model.since.swap_remove(pond) else never
  samples = model.releases.filter(it => it.0 == pond).map(it => it.1)
  model.cleared.insert(0, ModelCleared { id: farm.cleared()[0], pond, since, samples })
  model.releases.retain(it => it.0 != pond)
}

fn put_back(farm: Farm, edit model: Model, pick: Int) {
  if model.cleared.is_empty() { return }
  at = pick % model.cleared.size
  ModelCleared { id, pond, since, samples } = copy model.cleared[at]
  is_valid = model.may_put_back(model.cleared[at])
  var shown = List<Text>(), closed = List<Text>()
  asking = Server.quarantines.putting_back(id)
  expect accepts(() => { shown = farm.keeper.send(asking).closed }) == is_valid
  expect accepts(() => { closed = farm.put_back(id) }) == is_valid
  if not is_valid { return }
  were_closed = model.closed()
  _ = model.cleared.remove(at)
  model.since[pond] = since
  for sample in samples { model.releases.push((pond, sample)) }
  expect shown == closed and closed == names(model.closed().filter(it => not were_closed.has(it)))
}

fn take_sample(farm: Farm, edit model: Model, pond: Int, days_ago: Int, is_sick: Bool) {
  day = model.today - days_ago
  expect accepts(
    () => farm.sample(pond_names[pond], date(day), if is_sick { :sick } else { :clean })
  ) == (days_ago >= 0)
  if days_ago < 0 { return }
  ids = farm.keeper.send(Server.pond_tests.list()).map(it => it.id)
  id = ids.first_where(id => not model.tests.any(it => it.id == id)) else panic("not listed")
  model.tests.push(ModelTest { id, pond, day, is_sick })
  if not is_sick { return }
  arrivals = model.since.keys().flat_map(source => model.spread(source, day).0.map(it => it))
  model.since[pond] = arrivals.filter(it => it.0 == pond).map(it => it.1).min() else day
}

fn remove_test(farm: Farm, edit model: Model, pick: Int) {
  if model.tests.is_empty() { return }
  were_closed = model.closed()
  removed = model.tests.remove(pick % model.tests.size)
  in_force = model.releases.filter(it => it.1.id == removed.id).map(it => it.0)
  to_put_back = model.cleared.filter(it => {
    model.may_put_back(it) and it.samples.any(sample => sample.id == removed.id)
  })

  model.releases.retain(it => it.1.id != removed.id)
  for edit cleared in model.cleared { cleared.samples.retain(it => it.id != removed.id) }
  shown = farm.keeper.send(Server.pond_tests.removal(removed.id))
  expect shown.closed == names(model.closed().filter(it => not were_closed.has(it)))
  expect shown.undone.sorted() == sorted_names(in_force)
  expect shown.undone_cleared.sorted() == sorted_names(to_put_back.map(it => it.pond))
  farm.keeper.send(Server.pond_tests.remove(Seen.of(shown)))
}

fn release(farm: Farm, edit model: Model, pick: Int, pond: Int) {
  if model.since.is_empty() { return }
  source = model.since.keys()[pick % model.since.size]
  sample = model.release_by(model.tests, source, pond)
  expect accepts(() => { _ = farm.release(pond_names[pond], from: pond_names[source]) })
    == (sample is not none)
  if sample is some(clean) { model.releases.push((source, clean)) }
}

fn rank(scene: Scene, edit model: Model, pond: Int, above: Pond?) {
  ranking = Server.ponds.rank(scene.pond_id(pond), above.map(it => scene.pond_id(it)))
  expect accepts(() => scene.farm.keeper.send(ranking)) == (above != pond)
  if above == pond { return }
  model.ranking.retain(other => other != pond)
  place = model.ranking.find_where(other => above == other) else 4
  model.ranking.insert(place, pond)
}

fn switch_tour(farm: Farm, edit model: Model, pond: Int) {
  model.is_on_tour[pond] = not model.is_on_tour[pond]
  farm.set_on_tour(PondName.of(pond_names[pond]) else never, model.is_on_tour[pond])
}

fn request_visit(scene: Scene, edit model: Model, dealer: Person, day: Int, wanted: Ponds) {
  var id = ""
  requesting = Server.visits.request(scene.request(day, wanted))
  is_accepted = accepts(() => { id = scene.client(dealer).send(requesting) })
  expect is_accepted == model.may_book(dealer, "", day, wanted)
  if is_accepted { model.visits.push(ModelVisit { id, dealer, day, wanted }) }
}

// Here and in `cancel_visit`, the visit's dealer asks, unless `someone` else does.
fn change_visit(
  scene: Scene,
  edit model: Model,
  pick: Int,
  someone: Person?,
  day: Int,
  wanted: Ponds,
) {
  at = pick % model.visits.size
  visit = copy model.visits[at]
  person = someone else visit.dealer
  shown = scene.client(visit.dealer).send(Server.visits.to_change(visit.id)) catch _ {
    scene.request(visit.day, visit.wanted)
  }

  changing = Server.visits.change(visit.id, Edit.of(shown, scene.request(day, wanted)))
  is_valid = model.may_change(person, visit) and model.may_book(person, visit.id, day, wanted)
  expect accepts(() => { _ = scene.client(person).send(changing) }) == is_valid
  if is_valid { model.visits[at] = ModelVisit { ..visit, day, wanted } }
}

fn cancel_visit(scene: Scene, edit model: Model, pick: Int, someone: Person?) {
  at = pick % model.visits.size
  visit = copy model.visits[at]
  person = someone else visit.dealer
  is_valid = model.may_change(person, visit)
    or (person is :keeper and visit.is_booked and visit.day >= model.today)
  expect accepts(() => scene.client(person).send(canceling(visit.id, date(visit.day)))) == is_valid
  if is_valid { model.visits[at].is_booked = false }
}
