// Putting back a quarantine that was cleared too soon.
part of quarantines

// Whether this is the last quarantine that its pond had, and the pond has none now.
spec fn can_put_back(db: State, id: Str) -> Bool {
  saved = db.cleared.row(id) else return false
  db.ponds.has(saved.pond_id) and not db.quarantines.has(saved.pond_id) and every other: Text {
    if db.cleared.row(other)?.pond_id == saved.pond_id { other <= id }
  }
}

type Obstacle = another_in_force | another_cleared_since

// Returns what stops the cleared quarantine with this id from being put back, if anything does.
fn obstacle(db: State, id: Str, pond_id: Str) -> Obstacle? {
  if db.quarantines.has(pond_id) { return :another_in_force }

  // Ids are in the order that quarantines were cleared.
  has_later = db.cleared.all().to_list().any(((other, it)) => it.pond_id == pond_id and other > id)
  if has_later { :another_cleared_since } else { none }
}

// Returns a cleared quarantine, if it can be put back.
fn find_to_put_back(db: State, id: Str) -> ClearedQuarantine {
  saved = db.cleared.get(id) else fail calls.not_found("That quarantine has already been put back.")
  name = ponds.find(db, saved.pond_id).name
  match obstacle(db, id, saved.pond_id) {
    none => saved
    some(:another_in_force) =>
      fail calls.invalid("That can't be put back, since {name} has another quarantine now.")
    some(:another_cleared_since) =>
      fail calls.invalid("{name} has had another quarantine since. Only its last can be put back.")
  }
}

// The ids of the ponds whose cleared quarantines could still be put back with a release that rests
// on this test.
pub fn restorable_with(db: State, test_id: Str) -> List<Text> {
  claim every id: Text {
    if can_put_back(db, id) and db.cleared.row(id) is some(it) and it.quarantine.rests_on(test_id) {
      result.has(it.pond_id)
    }
  }

  db.cleared.all().to_list().filter_map(((id, it)) => {
    is_wanted = it.quarantine.rests_on(test_id) and obstacle(db, id, it.pond_id) is none
    if is_wanted { some(copy it.pond_id) } else { none }
  })
}

// A release doesn't come back if its test has been removed. None is ever of the quarantine's own
// pond, but `State.invariants` says so only of those in force, so its proof needs that test here.
fn restored(db: State, saved: ClearedQuarantine, now: Moment) -> Quarantine {
  was = saved.quarantine
  Quarantine {
    ..was,
    releases: was.releases.filter(it => it.pond != saved.pond_id and db.backs(it)),

    // Whatever the clock says, this changes, so that a screen from before can't clear the pond.
    decided_at: max(now, was.decided_at + 1ms),
  }
}

// What putting a quarantine back would do, by ponds' names. `closed` has those that would close
// today, and `unreleased` those that lose a release.
pub data PuttingBack { closed: List<Text>, unreleased: List<Text> }

export query putting_back(staff: Staff, now: Now, db: State, id: Text) -> PuttingBack {
  access.permit(staff.role, :quarantine)
  saved = find_to_put_back(db, id)
  quarantine = restored(db, saved, now)

  // The other quarantines stay as they are, so only this one can close a pond that's open.
  added = combined([closures.source(db, quarantine.origin(saved.pond_id))])
  lost = saved.quarantine.releases.filter(it => not quarantine.releases.has(it))
  PuttingBack {
    closed: closures.ponds_closed(db, closures.restrictions(db), added, calendar.today(now)),
    unreleased: db.pond_names(db.ranking().filter(pond => lost.any(it => it.pond == pond))),
  }
}

// This takes no `Seen`, since it goes by what's saved now, however old the keeper's screen is.
// Returns the names of the ponds that it closes.
export mutation put_back(staff: Staff, edit db: State, edit tx: Tx, id: Text) -> List<Text> {
  claim succeeds == (old tx.role >= Role.keeper.rank() and can_put_back(old db, id))
  claim if succeeds {
    not db.cleared.has(id) and db.cleared.differs_only_at((old db).cleared, id)
  }

  // It comes back as it was, with every release that still has its test, and no other changes.
  claim if succeeds {
    (old db).cleared.row(id) is some(was)
      and changes_only_quarantine(old db, db, was.pond_id)
      and db.quarantines.row(was.pond_id) is some(now)
      and now.since == was.quarantine.since
      and identical(now.reason, was.quarantine.reason)
      and now.releases
        == was.quarantine.releases.filter(it => it.pond != was.pond_id and (old db).backs(it))
  }

  // It opens no pond.
  claim if succeeds {
    every pond: Text {
      every day: Date {
        if is_closed(old db.quarantines, old db.moves, pond, day) {
          is_closed(db.quarantines, db.moves, pond, day)
        }
      }
    }
  }

  access.permit(tx.role, :quarantine)
  saved = find_to_put_back(db, id)
  before = closures.grounds(db)
  db.quarantines.insert(saved.pond_id, restored(db, saved, tx.now))
  db.cleared.remove(id)
  replan(staff, edit db, edit tx, before)
  closures.ponds_closed(db, before.restrictions, closures.restrictions(db), calendar.today(tx.now))
}

// Clearing a quarantine and putting it straight back leaves the same ponds closed, on the same
// days. `id` is the one that the clearing gives it. Nothing calls this code.
pub fn put_straight_back(
  staff: Staff,
  edit db: State,
  edit tx: Tx,
  seen: Seen<Clearing>,
  id: Text,
) -> ProofOnly<Bool> {
  spec source = seen.value.pond_id

  // `State.invariants` keeps this true of every quarantine that's in force.
  spec has_its_tests = (old db).quarantines.row(source) is some(was)
    and every it in was.releases { it.pond != source and (old db).backs(it) }
  claim if succeeds and has_its_tests and not (old db).cleared.has(id) {
    every pond: Text {
      every day: Date {
        is_closed(db.quarantines, db.moves, pond, day)
          == is_closed(old db.quarantines, old db.moves, pond, day)
      }
    }
  }

  clear(staff, edit db, edit tx, seen)
  _ = put_back(staff, edit db, edit tx, id)
  proof_only(true)
}
