// What the server saves, and the rules that it follows. Rows are held in memory, and each change is
// synced to a log on disk before the reply is sent.
import system
import time { Date }
import server/members
import server/private_rows { Private }
import server/saved_state
import server/store
import ../share/varieties { Variety }
import ./farm_rules
import ./old_visits { VisitV1 }
import ./right_routes { inside, is_rerouting, is_upcoming }
import ./roles { Role }
import ./tracing { Move, Origin, Release }
import ./trails { Trail }
import ./visit_rules

// A form shows the message that follows each `where`.
pub type UserName = Text
  where not it.is_blank() and it.char_count() <= 100, "Enter a name of up to 100 characters."

pub type PondName = Text
  where not it.is_blank() and it.char_count() <= 40, "Enter a name of up to 40 characters."

pub type Note = Text where it.char_count() <= 300, "Keep this to 300 characters."

// The pond with the lowest rank needs the most protection.
pub data Pond { name: PondName, variety: Variety, about: Note, is_on_tour: Bool, rank: Int }

pub type FishCount = Int where it >= 1, "Enter how many fish were moved."

pub data LoggedMove { move: Move, fish_count: FishCount, note: Note, recorder_id: Text }

// An index that a proof walks from some day on has the day's number, since the prover doesn't know
// the order of Date keys.
pub data MoveIndexes { day: store.Index<Int> }

pub MoveIndexes is store.Indexes<Text, LoggedMove> {
  fn add_keys(edit self, _id: Text, logged: LoggedMove) { @day.add(logged.move.day.day_number()) }
}

// Word of a disease could ruin the farm, so only `access.reason` can read why a pond is closed.
// `decided_at` is when it was last set, changed or put back. quarantines.stet says what that's for.
pub data Quarantine {
  since: Date,
  reason: Private<Note>,
  decided_at: Moment,
  releases: List<Release> = [],
}

pub Quarantine is store.Row { decided_at as "set_at" }  // the name that saved rows have

pub fn Quarantine.origin(self, pond: Str) -> Origin {
  Origin { pond, since: @since, releases: @releases }
}

pub fn Quarantine.rests_on(self, test_id: Str) -> Bool {
  @releases.any(it => it.test_id == test_id)
}

// This is as it was when it was cleared, so a release's test may have been removed since.
pub data ClearedQuarantine { pond_id: Text, quarantine: Quarantine, cleared_on: Date }

pub type Finding = clean | sick

// `day` is the sample's. Only `access.test_note` can read the note, which may name a disease.
pub data PondTest { pond_id: Text, day: Date, finding: Finding, note: Private<Note> }

pub data TestIndexes { pond: store.Index<Text> }

pub TestIndexes is store.Indexes<Text, PondTest> {
  fn add_keys(edit self, _id: Text, saved: PondTest) { @pond.add(saved.pond_id) }
}

pub type VisitStatus = booked | canceled_by_dealer | canceled_by_farm(Note)

// `wanted` and `route` have ponds' ids. The route is saved so that it's still known once it has
// been walked, and replanning.stet keeps it up to date until then.
pub data Visit {
  day: Date,
  wanted: List<Text>,
  note: Note,
  route: List<Text>,
  status: VisitStatus = :booked,
  trail: Trail = Trail {},
}

pub Visit is store.Row {
  version = 2

  fn upgrade(take old: VisitV1) -> Visit {
    trail = old.trail()
    Visit {
      day: old.day,
      wanted: old.wanted,
      note: old.note,
      route: old.route,
      status: old.status,
      trail,
    }
  }
}

// A route that's replaced on its own day goes on the trail, since the dealer may have walked it
// already.
pub fn Visit.rerouted(self, route: List<Text>, today: Date) -> Visit {
  claim result.route == route and result.status == @status and is_rerouting(self, result, today)

  var visit = Visit { ..self, route }
  if @day == today { visit.trail.add(@route) }
  visit
}

// The chosen ponds on any route that this has had on its own day, and those that came after one.
pub fn Visit.walked_from(self, today: Date, is_chosen: fn(Str) -> Bool) -> List<Text> {
  earlier = @trail.onward_from(is_chosen)
  if @day > today { return earlier }
  first = @route.find_where(pond => is_chosen(pond)) else return earlier
  known = Set.of(earlier)
  earlier + @route[first..].filter(pond => not known.has(pond))
}

// A visit that was canceled on its day counts, since the dealer may have set out already.
fn Visit.is_tour(self) -> Bool { @status is :booked or not @trail.stops.is_empty() }

pub data VisitIndexes {
  dealer_day: store.Index<(Text, Date)>,
  day: store.Index<Date>,
  booked_day: store.Index<Int>,
  booking: store.Index<(Text, Date)>,
  tour: store.Index<(Text, Date)>,
}

pub VisitIndexes is store.Indexes<Text, Private<Visit>> {
  fn add_keys(edit self, _id: Text, stored: Private<Visit>) {
    claim every day: Int {
      @booked_day.has(day)
        == ((old self).booked_day.has(day)
          or (inside(stored) is some(it) and it.status is :booked and day == it.day.day_number()))
    }

    claim every key: (Text, Date) {
      @booking.has(key)
        == ((old self).booking.has(key)
          or (inside(stored) is some(it)
            and it.status is :booked
            and key == (stored.owner, it.day)))
    }

    claim every key: (Text, Date) {
      @tour.has(key)
        == ((old self).tour.has(key)
          or (inside(stored) is some(it) and it.is_tour() and key == (stored.owner, it.day)))
    }

    visit = stored.read_for_index(@day)
    @dealer_day.add((stored.owner, visit.day))
    @day.add(visit.day)
    if visit.is_tour() { @tour.add((stored.owner, visit.day)) }
    if visit.status is not :booked { return }
    @booked_day.add(visit.day.day_number())
    @booking.add_unique((stored.owner, visit.day))  // A dealer has one visit on a day at most.
  }
}

pub type State {
  // By user id. These are shown to others, and email addresses aren't.
  pub names: store.Table<Text, UserName> = store.Table(),
  pub ponds: store.Table<Text, Pond> = store.Table(),  // by id
  pub moves: store.Table<Text, LoggedMove, store.InMemory, MoveIndexes> = store.Table(),
  pub quarantines: store.Table<Text, Quarantine> = store.Table(),  // by pond id, while in force
  pub cleared: store.Table<Text, ClearedQuarantine> = store.Table(),
  pub tests: store.Table<Text, PondTest, store.InMemory, TestIndexes> = store.Table(),

  // How many sick results each pond has had, by its id. quarantines.stet says what that's for.
  pub sick_counts: store.Table<Text, Int> = store.Table(),

  // Dealers compete, so each visit is private to its own.
  pub visits: store.Table<Text, Private<Visit>, store.InMemory, VisitIndexes> = store.Table(),
}

pub State is store.Tables

pub const database = saved_state.Database<State>.new()

// Users sign in with an email address that they've shown is theirs. Their session is in a cookie.
pub const store_options: saved_state.Options = saved_state.Options {
  members: members.Options {
    token_transport: :cookie,
    names: :confirmed_emails,
    top_role: Role.keeper.rank(),  // so that a keeper who leaves can be removed by another
  },
  max_change_bytes: system.no_limit,  // so that no quarantine is too large to save
}

pub State is saved_state.Stored {
  keeps_members = true
  keeps_jobs = true
  staff_role = Role.hand.rank()  // The lowest rank for an export that takes `Staff`.

  // This runs after every change, and if a rule is broken, nothing is saved. A rule that's given to
  // `keeps_rule` is also proved of every mutation, and one that's given to `guard_rule` is only
  // checked, unless a `proved require` follows it.
  fn rules(before: State, after: State, edit tx: saved_state.Tx) {
    // A new table won't compile until it's listed here, as a reminder to give it rules.
    State {
      names: _,
      ponds: _,
      moves: _,
      quarantines: _,
      cleared: _,
      tests: _,
      sick_counts: _,
      visits: _,
    } = after

    farm_rules.for_names(before, after, edit tx)  // only checked
    farm_rules.for_ponds(before, after, edit tx)
    farm_rules.for_moves(before, after, edit tx)
    farm_rules.for_quarantines(before, after, edit tx)
    farm_rules.for_tests(before, after, edit tx)
    farm_rules.for_sick_results(before, after, edit tx)
    visit_rules.for_requests(before, after, edit tx)
    visit_rules.for_room(before, after, edit tx)  // proved of a day, and checked of the whole farm
    visit_rules.for_routes(before, after, edit tx)

    // No mutation gives two ponds one rank. This line stays here, since a function passes its
    // helpers' `proved require` lines on to the mutations only if it has one of its own.
    if not tx.skips_proof {
      proved require if before.has_distinct_ranks() { after.has_distinct_ranks() }
    }
  }

  // These run after every change too, and on all the rows when a new release starts.
  fn invariants(before: State, after: State, edit checks: saved_state.Checks) {
    State { ponds, moves, quarantines, tests, .. } = after

    // Of two ponds with one rank, a route could take either first. At a start, `before` is empty.
    is_same_ponds = before.ponds.size() > 0 and ponds.all_changes(before.ponds, (_, _, _) => false)
    ranks_differ = is_same_ponds or after.ranks_differ()
    checks.guard_rule("no two ponds have the same rank", ranks_differ)
    prove if ranks_differ and not is_same_ponds { after.has_distinct_ranks() }
    proved require if before.has_distinct_ranks() and checks.have_passed() {
      after.has_distinct_ranks()
    }

    moves_have_ponds = moves.all_new_values(
      before.moves,
      it => it.move,
      move => ponds.has(move.from) and ponds.has(move.to),
    )

    ponds_exist = moves_have_ponds and quarantines.all_changes(before.quarantines, (id, was, _) => {
      was is not none or ponds.has(id)
    })

    kept_ponds_exist = checks.keeps_rule("moves and quarantines are of saved ponds", ponds_exist)
    proved require kept_ponds_exist

    tests_have_ponds = tests.all_new_values(before.tests, it => it.pond_id, id => ponds.has(id))
    kept_tested_ponds = checks.keeps_rule("tests are of saved ponds", tests_have_ponds)
    proved require kept_tested_ponds

    releases_have_tests = quarantines.all_changes(before.quarantines, (id, was, now) => {
      releases = now?.releases else return true
      releases.all(it => {
        (was is some(earlier) and earlier.releases.has(it)) or (it.pond != id and after.backs(it))
      })
    })

    kept_releases =
      checks.keeps_rule("a release is of another pond, on its clean test", releases_have_tests)
    proved require kept_releases

    needed_tests_stay = tests.all_changes(before.tests, (id, was, _) => {
      was is none or after.released_by(id).is_empty()
    })

    kept_needed_tests = checks.keeps_rule("no release outlasts its test", needed_tests_stay)
    proved require kept_needed_tests
  }
}

pub fn State.sick_count(self, pond_id: Str) -> Int { @sick_counts.get(pond_id) else 0 }

pub fn State.backs(self, release: Release) -> Bool {
  @tests.get(release.test_id) is some(saved)
    and saved.finding is :clean
    and saved.pond_id == release.pond
    and saved.day == release.day
}

// The ids of the ponds whose quarantines have a release that rests on this test.
pub fn State.released_by(self, test_id: Str) -> List<Text> {
  claim result.is_empty() or (@quarantines.row(result[0]) is some(it) and it.rests_on(test_id))
  claim every id: Text {
    if @quarantines.row(id) is some(it) and it.rests_on(test_id) { result.has(id) }
  }

  @quarantines.all().to_list().filter(((_, it)) => it.rests_on(test_id)).map(((id, _)) => copy id)
}

fn State.ranks_differ(self) -> Bool {
  claim result == @has_distinct_ranks()

  rows = @ponds.all().to_list()
  rows.all(
    ((id, pond)) => rows.all(((other_id, other)) => other.rank != pond.rank or other_id == id)
  )
}

pub spec fn State.has_distinct_ranks(self) -> Bool {
  every id: Text {
    every other: Text {
      if id != other and @ponds.row(id) is some(pond) { @ponds.row(other)?.rank != pond.rank }
    }
  }
}

pub proof fn a_new_farm_has_distinct_ranks() { claim State {}.has_distinct_ranks() }

// The ponds' ids, from the most protected to the least.
pub fn State.ranking(self) -> List<Text> {
  claim every id: Text { result.has(id) == @ponds.has(id) }
  claim every later in 0..result.size {
    every sooner in 0..later { result[sooner] != result[later] }
  }

  @ponds.all().keys().sorted_by(id => @pond(id).rank)
}

// The ids of the booked visits from `today` on, the soonest first.
pub fn State.upcoming(self, today: Date) -> List<Text> {
  claim every id in result {
    inside(@visits.row(id)) is some(visit) and is_upcoming(visit, today)
  }

  claim every id: Text {
    if inside(@visits.row(id)) is some(visit) and is_upcoming(visit, today) { result.has(id) }
  } by {
    if inside(@visits.row(id)) is some(visit) and is_upcoming(visit, today) {
      prove @visits.rows_with(it => it.booked_day, visit.day.day_number()).has(id)
      prove visit.day.day_number() >= today.day_number()
    }
  }

  @visits.all_by(it => it.booked_day).from(today.day_number()).keys()
}

// For an id that's saved in another row. No pond is ever removed.
pub fn State.pond(self, id: Str) -> Pond { @ponds.get(id) else panic("a saved id has no pond") }

pub fn State.pond_names(self, ids: [Text]) -> List<Text> { ids.map(id => Text(@pond(id).name)) }
