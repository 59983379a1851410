// The results of testing a pond's fish.
import calls
import calls { Seen }
import fields
import time
import time { Date }
import server/backend { Now, Staff, Tx }
import server/private_rows { Private }
import ./access
import ./calendar
import ./closures
import ./exposure { is_closed }
import ./ponds
import ./quarantines
import ./replanning { replan }
import ./restrictions { first_closed }
import ./right_routes { inside, is_upcoming, keeps_routes_out }
import ./roles { Role }
import ./state { Note, PondTest, Quarantine, State }
import ./tracing { Release }

pub type Finding = state.Finding

pub data ListedTest { key id: Text, day: Date, pond: Text, finding: Finding, note: Text }

pub ListedTest is fields.Fields

// The latest sample comes first.
export query list(staff: Staff, db: State) -> List<ListedTest> {
  rows = db.tests.all().to_list().sorted_by(((id, saved)) => recency(id, saved))
  rows.reversed().map(((id, saved)) => ListedTest {
    id,
    day: saved.day,
    pond: db.pond(saved.pond_id).name,
    finding: saved.finding,
    note: access.test_note(staff, saved),
  })
}

// On one day, a sick sample outranks a clean one. Ids are in the order that tests were recorded.
fn recency(id: Text, saved: PondTest) -> (Date, Bool, Text) {
  (saved.day, saved.finding is :sick, id)
}

// A pond's tests and their ids.
pub fn of_pond(db: State, pond_id: Text) -> List<(Text, PondTest)> {
  db.tests.all_with_key(it => it.pond, pond_id).to_list()
}

pub fn latest(db: State, pond_id: Text) -> (Text, PondTest)? {
  claim if result is some((id, saved)) {
    identical(db.tests.row(id), some(saved)) and is_latest(db, id, pond_id)
  }

  claim every id: Text {
    if db.tests.row(id)?.pond_id == pond_id { result is not none }
  }

  of_pond(db, pond_id).max_by(((id, saved)) => recency(id, saved))
}

// Whether this is a test of the pond that no other outranks.
pub spec fn is_latest(db: State, id: Str, pond_id: Str) -> Bool {
  db.tests.row(id) is some(saved) and saved.pond_id == pond_id and every other_id: Text {
    if db.tests.row(other_id) is some(other) and other.pond_id == pond_id {
      other.day < saved.day
        or (other.day == saved.day and (other.finding is :clean or saved.finding is :sick))
    }
  }
}

// The day from which a sick sample would quarantine a pond.
export query quarantine_day(staff: Staff, db: State, pond_id: Text, day: Date) -> Date {
  access.permit(staff.role, :keep_tests)
  _ = ponds.find(db, pond_id)
  first_sick_day(db, pond_id, day)
}

// The pond's own quarantine is among those that reach it, so that never moves to a later day.
fn first_sick_day(db: State, pond_id: Str, sample_day: Date) -> Date {
  claim result <= sample_day
  claim result == sample_day or is_closed(db.quarantines, db.moves, pond_id, result)
  claim every day: Date {
    if is_closed(db.quarantines, db.moves, pond_id, day) { result <= day }
  }

  min(sample_day, first_closed(closures.restrictions(db), pond_id) else sample_day)
}

pub data NewTest { pond_id: Text, day: Date, finding: Finding, note: Note }

// Returns the first day of the pond's quarantine, if the result is sick.
export mutation record(staff: Staff, edit db: State, edit tx: Tx, entry: NewTest) -> Date? {
  spec today = calendar.today(old tx.now)
  claim succeeds
    == (old tx.role >= Role.keeper.rank()
      and (old db).ponds.has(entry.pond_id)
      and 0 <= time.days_between(entry.day, today) <= 180)
  claim if succeeds {
    any id: Text {
      not (old db).tests.has(id)
        and db.tests.differs_only_at((old db).tests, id)
        and db.tests.row(id) is some(saved)
        and (saved.pond_id, saved.day, saved.finding) == (entry.pond_id, entry.day, entry.finding)
    }
  }

  // A clean result opens nothing by itself.
  claim if succeeds and entry.finding is :clean {
    identical(db, State { ..old db, tests: db.tests })
  }

  claim if succeeds and entry.finding is :sick {
    quarantines.changes_only_quarantine(old db, db, entry.pond_id)
      and db.quarantines.row(entry.pond_id)?.since
        == first_sick_day(old db, entry.pond_id, entry.day)
  }

  claim if succeeds and db.quarantines.row(entry.pond_id) is some(now) {
    now.releases == ((old db).quarantines.row(entry.pond_id)?.releases else [])
  }

  // No dealer is still on their way to a sick pond.
  claim if succeeds and entry.finding is :sick {
    every id: Text {
      if inside(db.visits.row(id)) is some(visit) and is_upcoming(visit, today) {
        not visit.route.has(entry.pond_id)
      }
    }
  }

  NewTest { pond_id, day, finding, note } = entry
  access.permit(tx.role, :keep_tests)
  _ = ponds.find(db, pond_id)
  calendar.check_is_recent(day, tx.now, "Record a test once it's done.")
  private_note = Private(access.farm_id, note)
  db.tests.insert(tx.new_id(), PondTest { pond_id, day, finding, note: private_note })
  if finding is :clean { return none }

  db.sick_counts.put(pond_id, db.sick_count(pond_id) + 1)
  since = first_sick_day(db, pond_id, day)
  before = closures.grounds(db)
  db.quarantines.put(pond_id, match db.quarantines.get(pond_id) {
    some(saved) => Quarantine { ..saved, since }
    none => Quarantine { since, reason: private_note, decided_at: tx.now }
  })

  replan(staff, edit db, edit tx, before)
  proof keeps_routes_out(db, pond_id, calendar.today(tx.now))
  since
}

// By ponds' names, `undone` has the quarantines in force that lose a release, `undone_cleared`
// those that would be put back without it, and `closed` what closes now.
pub data Removal { id: Text, undone: List<Text>, undone_cleared: List<Text>, closed: List<Text> }

export query removal(staff: Staff, now: Now, db: State, id: Text) -> Removal {
  access.permit(staff.role, :keep_tests)
  removal_of(db, id, calendar.today(now))
}

fn removal_of(db: State, id: Str, today: Date) -> Removal {
  if not db.tests.has(id) { fail calls.not_found("That test has already been removed.") }
  var without = copy db

  // allow(lost-edit): This is a dry run.
  undo_releases(edit without, id)
  (before, after) = (closures.restrictions(db), closures.restrictions(without))
  Removal {
    id,
    undone: db.pond_names(db.released_by(id)),
    undone_cleared: db.pond_names(quarantines.restorable_with(db, id)),
    closed: closures.ponds_closed(db, before, after, today),
  }
}

// For a test that was recorded by mistake. A quarantine that it set stays.
export mutation remove(staff: Staff, edit db: State, edit tx: Tx, seen: Seen<Removal>) {
  spec removed = seen.value.id
  claim if succeeds {
    not db.tests.has(removed)
      and db.tests.differs_only_at((old db).tests, removed)
      and identical(db.moves, (old db).moves)
      and identical(db.ponds, (old db).ponds)
      and every pond: Text {
        has_undone((old db).quarantines.row(pond), db.quarantines.row(pond), removed)
      }
  }

  access.permit(tx.role, :keep_tests)
  id = seen.value.id
  seen.check_unchanged(removal_of(db, id, calendar.today(tx.now)))
  before = closures.grounds(db)
  undo_releases(edit db, id)
  db.tests.remove(id)
  replan(staff, edit db, edit tx, before)
  prove every pond: Text {
    db.quarantines.row(pond) is not some(it) or not it.rests_on(id)
  }
}

fn undo_releases(edit db: State, test_id: Str) {
  claim identical(db, State { ..old db, quarantines: db.quarantines })
  claim every id: Text {
    has_undone((old db).quarantines.row(id), db.quarantines.row(id), test_id)
  }

  ids = db.released_by(test_id)
  for done, pond_id in ids {
    invariant identical(db, State { ..old db, quarantines: db.quarantines })
    invariant every id: Text {
      (was, now) = ((old db).quarantines.row(id), db.quarantines.row(id))
      has_undone(was, now, test_id) or (identical(now, was) and ids[done..].has(id))
    }

    _ = db.quarantines.update(
      pond_id,
      it => it.releases.retain(release => release.test_id != test_id),
    )
  }
}

// Whether a quarantine, if there is one, has lost just the releases that rest on this test.
spec fn has_undone(before: Quarantine?, after: Quarantine?, test_id: Str) -> Bool {
  was = before else return after is none
  after is some(now) and now.since == was.since and every release: Release {
    now.releases.has(release) == (was.releases.has(release) and release.test_id != test_id)
  }
}
