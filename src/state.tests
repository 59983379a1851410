// These tests break each rule in `State.rules` on purpose. The mutations never do, so nothing else
// would notice if a rule were weakened or removed.
import ./tracing { march }

fn pond_at(rank: Int) -> Pond {
  Pond { name: "Pond", variety: :kohaku, about: "", is_on_tour: true, rank }
}

fn logged(from: Str, to: Str) -> LoggedMove {
  LoggedMove { move: Move { from, to, day: march(2) }, fish_count: 1, note: "", recorder_id: "ann" }
}

fn quarantine_from(day: Int) -> Quarantine {
  Quarantine { since: march(day), reason: Private("farm", ""), set_at: Moment.epoch() }
}

fn visit_by(dealer: Str, day: Int, route: List<Text>) -> Private<Visit> {
  Private(dealer, Visit { day: march(day), wanted: ["a", "c", "d"], note: "", route })
}

// It's March 5. A is in quarantine, and its fish have gone to B.
fn sample_state() -> State {
  var sample = State {}
  for rank, id in ["a", "b", "c", "d"] { sample.ponds.insert(id, pond_at(rank)) }
  sample.moves.insert("a to b", logged("a", "b"))
  sample.quarantines.insert("a", quarantine_from(1))
  sample.visits.insert("past", visit_by("ann", 2, ["a", "c"]))
  sample.visits.insert("soon", visit_by("bo", 9, ["c", "d"]))
  sample
}

// Returns the rule that stops Ann from making this edit to the sample, or "" if she may.
fn broken_rule(role: Role, make_edit: fn(edit State)) -> Text {
  before = sample_state()
  var after = copy before, tx = saved_state.fake_tx("ann", march(5).start_of_day(), role.rank())
  make_edit(edit after)
  saved_state.run_rules(before, after, edit tx)
  if tx.broken_rule is some(rule) { "{rule.text()}" } else { "" }
}

test "only staff can set someone else's name" {
  expect broken_rule(:dealer, db => db.names.put("ann", "Ann")) == ""
  expect broken_rule(:hand, db => db.names.put("bo", "Bo")) == ""
  expect broken_rule(:dealer, db => db.names.put("bo", "Bo")).contains("someone else's name")
}

test "only the keeper adds, edits or ranks a pond" {
  id = each("a", "new")
  expect broken_rule(:keeper, db => db.ponds.put(id, pond_at(9))) == ""
  expect broken_rule(each(:dealer, :hand), db => db.ponds.put(id, pond_at(9))).contains("a pond")
}

test "no pond is ever removed" {
  expect broken_rule(:keeper, db => db.ponds.remove(each("a", "b"))).contains("ever removed")
}

test "no two ponds have the same rank" {
  expect broken_rule(:keeper, db => db.ponds.put(each("b", "new"), pond_at(3)))
    .contains("same rank")
  expect broken_rule(:keeper, db => {
    db.ponds.put("a", pond_at(1))
    db.ponds.put("b", pond_at(0))
  }) == ""
}

test "moves and quarantines are of saved ponds" {
  stray = each(logged("c", "nowhere"), logged("nowhere", "c"))
  expect broken_rule(:hand, db => db.moves.put("new", stray)).contains("saved ponds")
  expect broken_rule(:keeper, db => db.quarantines.put("nowhere", quarantine_from(1)))
    .contains("saved ponds")
}

test "staff record moves, and only the keeper removes one" {
  expect broken_rule(:hand, db => db.moves.put("new", logged("c", "a"))) == ""
  expect broken_rule(:dealer, db => db.moves.put("new", logged("c", "a"))).contains("record moves")
  expect broken_rule(:keeper, db => db.moves.remove("a to b")) == ""
  expect broken_rule(:hand, db => db.moves.remove("a to b")).contains("record moves")
  expect broken_rule(:hand, db => db.moves.put("a to b", logged("c", "a"))).contains("record moves")
}

test "only the keeper sets or lifts a quarantine" {
  other = each(Role.dealer, Role.hand)
  expect broken_rule(:keeper, db => db.quarantines.put("a", quarantine_from(3))) == ""
  expect broken_rule(other, db => db.quarantines.remove("a")).contains("a quarantine")
  expect broken_rule(other, db => db.quarantines.put(each("a", "b"), quarantine_from(9)))
    .contains("a quarantine")
}

test "a dealer books and changes only their own visits" {
  (anns, bos) = (visit_by("ann", 8, ["c", "d"]), visit_by("bo", 8, ["c", "d"]))
  expect broken_rule(:dealer, db => db.visits.put("new", anns)) == ""
  expect broken_rule(:dealer, db => db.visits.put(each("new", "soon"), bos)).contains("their own")
  expect broken_rule(:dealer, db => db.visits.put("soon", anns)).contains("their own")
}

test "a past visit never changes" {
  expect broken_rule(:keeper, db => db.visits.remove("past")).contains("past visit")
  expect broken_rule(:dealer, db => db.visits.put("past", visit_by("ann", 8, ["c", "d"])))
    .contains("past visit")
  expect broken_rule(:dealer, db => db.visits.put("new", visit_by("ann", 4, ["c", "d"])))
    .contains("past visit")
}

test "a route can't be saved with a restricted pond, a missing one, or in the wrong order" {
  route = each("a c d", "c", "d c", "c c d").words().list().map(id => Text(id))
  expect broken_rule(:dealer, db => db.visits.put("new", visit_by("ann", 8, route)))
    .contains("upcoming route")
}

test "the farm can't change and leave a route behind" {
  expect broken_rule(:keeper, db => db.quarantines.put("c", quarantine_from(9)))
    .contains("upcoming route")
  expect broken_rule(:keeper, db => db.quarantines.remove("a")).contains("upcoming route")
  expect broken_rule(:hand, db => db.moves.put("new", logged("b", "d"))).contains("upcoming route")
  expect broken_rule(:keeper, db => db.ponds.put("c", pond_at(9))).contains("upcoming route")
}
