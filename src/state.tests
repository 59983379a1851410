// These tests break each rule in `State.rules` on purpose. The mutations never do, so nothing else
// would notice if a rule were weakened or removed.
import server/private_rows
import ./farm { march }

fn pond_at(rank: Int) -> Pond {
  Pond { name: "Pond", variety: :kohaku, about: "", is_on_tour: true, rank }
}

fn logged(from: Str, to: Str) -> LoggedMove {
  LoggedMove { move: Move { from, to, day: march(2) }, fish_count: 1, note: "", recorder_id: "ann" }
}

fn quarantine_from(day: Int) -> Quarantine {
  Quarantine { since: march(day), reason: Private("farm", ""), decided_at: Moment.epoch() }
}

fn visit_by(dealer: Str, day: Int, route: List<Text>) -> Private<Visit> {
  Private(dealer, Visit { day: march(day), wanted: ["a", "c", "d"], note: "", route })
}

fn amend(edit db: State, id: Str, make_edit: fn(edit Visit)) {
  stored = db.visits.get(id) else panic("the sample has no such visit")
  var visit = copy stored.read(private_rows.read_as(stored.owner)) else never
  make_edit(edit visit)
  db.visits.put(id, Private(stored.owner, visit))
}

fn cancel(edit db: State, id: Str, status: VisitStatus) {
  amend(edit db, id, it => { it = Visit { ..it.rerouted([], march(5)), status } })
}

// It's March 5. A is in quarantine, and its fish have gone to B.
fn sample_state() -> State {
  var sample = State {}
  for rank, id in ["a", "b", "c", "d"] { sample.ponds.insert(id, pond_at(rank)) }
  sample.moves.insert("a to b", logged("a", "b"))
  sample.quarantines.insert("a", quarantine_from(1))
  sample.visits.insert("past", visit_by("ann", 2, ["a", "c"]))
  sample.visits.insert("soon", visit_by("bo", 9, ["c", "d"]))
  sample.visits.insert("hers", visit_by("ann", 10, ["c", "d"]))
  sample.visits.insert("today", visit_by("ann", 5, ["c", "d"]))
  sample.visits.insert("canceled", visit_by("ann", 11, []))
  amend(edit sample, "canceled", it => { it.status = :canceled_by_farm("Snow") })
  amend(edit sample, "today", it => it.trail.add(["a", "d", "c"]))
  sample
}

// Returns the rule that stops Ann from making this edit to the sample, or "" if she may.
fn broken_rule(role: Role, make_edit: fn(edit State)) -> Text {
  broken_rule_from(sample_state(), role, make_edit)
}

fn broken_rule_from(before: State, role: Role, make_edit: fn(edit State)) -> Text {
  var after = copy before, tx = saved_state.fake_tx("ann", march(5).start_of_day(), role.rank())
  make_edit(edit after)
  saved_state.run_rules(before, after, edit tx)
  if tx.broken_rule is some(rule) { "{rule.text()}" } else { "" }
}

test "only staff can set someone else's name" {
  expect broken_rule(:dealer, db => db.names.put("ann", "Ann")) == ""
  expect broken_rule(:hand, db => db.names.put("bo", "Bo")) == ""
  expect broken_rule(:dealer, db => db.names.put("bo", "Bo")).contains("someone else's name")
}

test "only the keeper adds, edits or ranks a pond" {
  id = each("a", "new")
  expect broken_rule(:keeper, db => db.ponds.put(id, pond_at(9))) == ""
  expect broken_rule(each(:dealer, :hand), db => db.ponds.put(id, pond_at(9))).contains("a pond")
}

test "no pond is ever removed" {
  expect broken_rule(:keeper, db => db.ponds.remove(each("a", "b"))).contains("ever removed")
}

test "no two ponds have the same rank" {
  expect broken_rule(:keeper, db => db.ponds.put(each("b", "new"), pond_at(3)))
    .contains("same rank")
  expect broken_rule(:keeper, db => {
    db.ponds.put("a", pond_at(1))
    db.ponds.put("b", pond_at(0))
  }) == ""
}

test "moves and quarantines are of saved ponds" {
  stray = each(logged("c", "nowhere"), logged("nowhere", "c"))
  expect broken_rule(:hand, db => db.moves.put("new", stray)).contains("saved ponds")
  expect broken_rule(:keeper, db => db.quarantines.put("nowhere", quarantine_from(1)))
    .contains("saved ponds")
}

test "staff record moves, and only the keeper removes one" {
  expect broken_rule(:hand, db => db.moves.put("new", logged("c", "a"))) == ""
  expect broken_rule(:dealer, db => db.moves.put("new", logged("c", "a"))).contains("record moves")
  expect broken_rule(:keeper, db => db.moves.remove("a to b")) == ""
  expect broken_rule(:hand, db => db.moves.remove("a to b")).contains("record moves")
  expect broken_rule(:hand, db => db.moves.put("a to b", logged("c", "a"))).contains("record moves")
}

fn logged_ago(days: Int) -> LoggedMove {
  var row = logged("c", "a")
  row.move.day = march(5).plus_days(-days) else never
  row
}

test "a new move was made in the last 180 days, and an older one can stay or be removed" {
  expect broken_rule(:hand, db => db.moves.put("new", logged_ago(each(0, 180)))) == ""
  expect broken_rule(:hand, db => db.moves.put("new", logged_ago(each(-1, 181))))
    .contains("180 days")

  var before = sample_state()
  before.moves.put("old", logged_ago(400))
  expect broken_rule_from(before, :hand, db => db.moves.put("new", logged_ago(0))) == ""
  expect broken_rule_from(before, :keeper, db => db.moves.remove("old")) == ""
}

test "only the keeper sets or lifts a quarantine" {
  other = each(Role.dealer, Role.hand)
  expect broken_rule(:keeper, db => db.quarantines.put("a", quarantine_from(3))) == ""
  expect broken_rule(other, db => db.quarantines.remove("a")).contains("a quarantine")
  expect broken_rule(other, db => db.quarantines.put(each("a", "b"), quarantine_from(9)))
    .contains("a quarantine")
}

fn tested(pond_id: Str, days_ago: Int, finding: Finding) -> PondTest {
  day = march(5).plus_days(-days_ago) else never
  PondTest { pond_id, day, finding, note: Private("farm", "") }
}

test "only the keeper records or removes a test" {
  (role, clean) = (each(Role.dealer, Role.hand, Role.keeper), tested("c", 0, :clean))
  var before = sample_state()
  before.tests.put("old", tested("c", 400, :sick))
  rule = if role is :keeper { "" } else { "only the keeper records or removes a test" }
  expect broken_rule_from(before, role, db => db.tests.put("new", clean)) == rule
  expect broken_rule_from(before, role, db => db.tests.remove("old")) == rule
}

test "a new test is of a saved pond, from the last 180 days" {
  expect broken_rule(:keeper, db => db.tests.put("new", tested("c", each(0, 180), :clean))) == ""
  expect broken_rule(:keeper, db => db.tests.put("new", tested("c", each(-1, 181), :clean)))
    .contains("180 days")
  expect broken_rule(:keeper, db => db.tests.put("new", tested("nowhere", 0, :clean)))
    .contains("saved ponds")
}

fn add_counted(edit db: State, sick: PondTest) {
  db.tests.put("new", sick)
  db.sick_counts.put(sick.pond_id, db.sick_count(sick.pond_id) + 1)
}

test "a sick result is saved with a quarantine that has begun by its day" {
  expect broken_rule(:keeper, db => add_counted(edit db, tested("a", 4, :sick))) == ""
  sick = each(tested("a", 5, :sick), tested("b", 0, :sick), tested("c", 0, :sick))
  expect broken_rule(:keeper, db => add_counted(edit db, sick)).contains("with a quarantine")
}

test "every sick result is counted for good" {
  var before = sample_state()
  before.sick_counts.put("a", 2)
  sick = tested("a", 0, :sick)
  expect broken_rule_from(before, :keeper, db => add_counted(edit db, sick)) == ""
  expect broken_rule_from(before, :keeper, db => db.tests.put("new", sick)).contains("counted")
  expect broken_rule_from(before, :keeper, db => db.sick_counts.put("a", 1)).contains("counted")
  expect broken_rule_from(before, :keeper, db => db.sick_counts.remove("a")).contains("counted")
}

fn release_from_a(edit db: State, release: Release) {
  db.quarantines.put("a", Quarantine { ..quarantine_from(1), releases: [release] })
}

test "a release is of another pond, and rests on its clean test of that day" {
  var before = sample_state()
  for pond in ["a", "b"] { before.tests.put(pond, tested(pond, 0, :clean)) }
  before.tests.put("sick", tested("b", 0, :sick))
  valid = Release { pond: "b", day: march(5), test_id: "b" }
  expect broken_rule_from(before, :keeper, db => release_from_a(edit db, valid)) == ""
  expect broken_rule_from(before, :hand, db => release_from_a(edit db, valid))
    .contains("a quarantine")
  invalid = each(
    Release { ..valid, pond: "a", test_id: "a" },
    Release { ..valid, day: march(4) },
    Release { ..valid, test_id: "a" },
    Release { ..valid, test_id: "sick" },
    Release { ..valid, test_id: "none" },
  )
  expect broken_rule_from(before, :keeper, db => release_from_a(edit db, invalid))
    .contains("clean test")

  release_from_a(edit before, valid)
  expect broken_rule_from(before, :keeper, db => db.tests.remove("a")) == ""
  expect broken_rule_from(before, :keeper, db => db.tests.remove("b")).contains("outlasts its test")
}

test "a dealer books and changes only their own visits" {
  (anns, bos) = (visit_by("ann", 8, ["c", "d"]), visit_by("bo", 8, ["c", "d"]))
  expect broken_rule(:dealer, db => db.visits.put("new", anns)) == ""
  expect broken_rule(:dealer, db => db.visits.put(each("new", "soon"), bos)).contains("their own")
  expect broken_rule(:dealer, db => db.visits.put("soon", anns)).contains("their own")
}

test "the staff can't book a visit, or take one over" {
  anns = visit_by("ann", 9, ["c", "d"])
  expect broken_rule(each(:hand, :keeper), db => db.visits.put(each("new", "soon"), anns))
    .contains("only its dealer")
}

fn ask_for_something_else(edit visit: Visit) {
  match each(0..3) {
    0 => visit.day = march(20)
    1 => visit.wanted = ["c", "d"]
    else => visit.note = "By bus"
  }
}

test "only its dealer changes a request, and only until the day before" {
  expect broken_rule(:dealer, db => amend(edit db, "hers", it => ask_for_something_else(edit it)))
    == ""
  (role, id) =
    each((Role.dealer, "today"), (Role.hand, "hers"), (Role.hand, "soon"), (Role.keeper, "soon"))
  expect broken_rule(role, db => amend(edit db, id, it => ask_for_something_else(edit it)))
    .contains("only its dealer")
}

test "a request is for saved ponds" {
  expect broken_rule(:dealer, db => amend(edit db, "hers", it => it.wanted.push("nowhere")))
    .contains("saved ponds")
}

test "only the keeper cancels a visit on its day or for another" {
  by_farm = VisitStatus.canceled_by_farm("")
  expect broken_rule(:keeper, db => cancel(edit db, each("soon", "today"), by_farm)) == ""
  expect broken_rule(:dealer, db => cancel(edit db, "hers", :canceled_by_dealer)) == ""
  (role, id, status) = each(
    (Role.hand, "soon", by_farm),
    (Role.hand, "soon", VisitStatus.canceled_by_dealer),
    (Role.hand, "hers", VisitStatus.canceled_by_dealer),
    (Role.keeper, "soon", VisitStatus.canceled_by_dealer),
    (Role.dealer, "today", VisitStatus.canceled_by_dealer),
    (Role.dealer, "hers", by_farm),
  )
  expect broken_rule(role, db => cancel(edit db, id, status)).contains("keeper cancels")
}

test "a canceled visit has no route, and stays canceled" {
  booked = visit_by("ann", 11, ["c", "d"])
  expect broken_rule(each(:dealer, :keeper), db => db.visits.put("canceled", booked))
    .contains("stays canceled")
  expect broken_rule(:dealer, db => amend(edit db, "hers", it => {
    it.status = :canceled_by_dealer
  })).contains("stays canceled")
}

test "a route that may have been walked is remembered" {
  expect broken_rule(:hand, db => amend(edit db, "today", it => { it.trail = Trail {} }))
    .contains("walked")
  expect broken_rule(:hand, db => amend(edit db, "today", it => it.trail.stops[0].onward.remove(2)))
    .contains("walked")
  expect broken_rule(:keeper, db => amend(edit db, "today", it => {
    it.route = []
    it.status = :canceled_by_farm("")
  })).contains("walked")
}

fn clear_a(edit db: State, todays_route: List<Text>) {
  db.quarantines.remove("a")
  for id in ["soon", "hers"] { amend(edit db, id, it => it.route.insert(0, "a")) }
  amend(edit db, "today", it => { it = it.rerouted(todays_route, march(5)) })
}

test "on its own day, a route gains no pond, and keeps those that stay open" {
  expect broken_rule(:keeper, db => clear_a(edit db, ["c", "d"])) == ""
  expect broken_rule(:keeper, db => clear_a(edit db, ["a", "c", "d"])).contains("gains no pond")
  expect broken_rule(:keeper, db => clear_a(edit db, ["c"])).contains("upcoming route")
}

test "a visit that's booked for today starts with every open pond" {
  var before = sample_state()
  before.visits.remove("today")
  id = each("new", "hers")
  expect broken_rule_from(before, :dealer, db => db.visits.put(id, visit_by("ann", 5, ["c", "d"])))
    == ""
  expect broken_rule_from(before, :dealer, db => db.visits.put(id, visit_by("ann", 5, ["c"])))
    .contains("upcoming route")
}

// Adds visits from April on, with a day for each.
fn add_visits(edit db: State, dealer: Str, count: Int, status: VisitStatus) {
  for i in 0..count {
    id = "{dealer} {db.visits.size()}"
    day = march(31).plus_days(1 + i) else never
    db.visits.insert(id, Private(dealer, Visit { day, wanted: [], note: "", route: [], status }))
  }
}

// From today on, the sample has three booked visits. Two are Ann's, and she has a canceled one.
test "a new visit is within the farm's limits, which don't count the past" {
  (dealer, room, status) = each(
    ("ann", 40 - 2, VisitStatus.booked),
    ("ann", 200 - 3, VisitStatus.canceled_by_dealer),
    ("bo", 2_000 - 3, VisitStatus.booked),
  )
  places_left = each(1, 0)
  var before = sample_state()
  add_visits(edit before, dealer, room - places_left, status)
  rule =
    broken_rule_from(before, :dealer, db => db.visits.put("new", visit_by("ann", 8, ["c", "d"])))
  expect rule == if places_left == 0 { "a new visit is within the farm's limits" } else { "" }
}

// Adds other dealers' visits on March 10, which has Ann's already.
fn sample_with_busy_day(count: Int) -> State {
  var sample = sample_state()
  for i in 1..count {
    sample.visits.insert("{i}", visit_by("dealer {i}", 10, ["c", "d"]))
  }

  sample
}

test "no visit is booked for a day that has 100, or moved to it" {
  (count, id) = (each(99, 100), each("new", "hers"))
  var before = sample_with_busy_day(count + 1)
  amend(edit before, "hers", it => { it.day = march(20) })
  rule = broken_rule_from(before, :dealer, db => db.visits.put(id, visit_by("ann", 10, ["c", "d"])))
  expect rule == if count == 100 { "no visit is added to a full day" } else { "" }
}

test "a visit on a day that's over its limit can still be changed or canceled" {
  before = sample_with_busy_day(280)
  expect broken_rule_from(
    before,
    :dealer,
    db => amend(edit db, "hers", it => ask_for_something_else(edit it)),
  ) == ""
  expect broken_rule_from(before, :dealer, db => cancel(edit db, "hers", :canceled_by_dealer)) == ""
}

test "a farm that's over its limits can still cancel a visit" {
  var before = sample_state()
  add_visits(edit before, "ann", 2_001, :booked)
  expect broken_rule_from(before, :dealer, db => cancel(edit db, "hers", :canceled_by_dealer)) == ""
}

test "a past visit never changes" {
  expect broken_rule(:keeper, db => db.visits.remove("past")).contains("past visit")
  expect broken_rule(:dealer, db => db.visits.put("past", visit_by("ann", 8, ["c", "d"])))
    .contains("past visit")
  expect broken_rule(:dealer, db => db.visits.put("new", visit_by("ann", 4, ["c", "d"])))
    .contains("past visit")
}

test "a route can't be saved with a restricted pond, a missing one, or in the wrong order" {
  route = each("a c d", "c", "d c", "c c d").words().list().map(id => Text(id))
  expect broken_rule(:dealer, db => db.visits.put("new", visit_by("ann", 8, route)))
    .contains("upcoming route")
}

test "the farm can't change and leave a route behind" {
  expect broken_rule(:keeper, db => db.quarantines.put("c", quarantine_from(9)))
    .contains("upcoming route")
  expect broken_rule(:keeper, db => db.quarantines.remove("a")).contains("upcoming route")
  expect broken_rule(:hand, db => db.moves.put("new", logged("b", "d"))).contains("upcoming route")
  expect broken_rule(:keeper, db => db.ponds.put("c", pond_at(each(3, 9))))
    .contains("upcoming route")
}
