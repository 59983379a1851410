// Listing, setting, changing, clearing and putting back a quarantine.
import calls
import calls { Edit, Seen }
import fields
import time
import time { Date }
import server/backend { Now, Staff, Tx }
import server/private_rows { Private }
import ../share/varieties { Variety }
import ./access
import ./calendar
import ./closures
import ./closures { closed_only_by }
import ./exposure { closes, is_closed }
import ./ponds
import ./ponds { RankedPond }
import ./releases
import ./replanning { replan }
import ./restrictions { Source, after_clearing, combined, is_restricted }
import ./roles { Role }
import ./state { ClearedQuarantine, Note, Quarantine, State }
import ./tracing { keeps_closed }

// A slip in the month or the year mustn't leave a sick pond open.
const most_days_ahead = 21

pub data Terms { since: Date, reason: Note }

pub fn terms_of(staff: Staff, quarantine: Quarantine) -> Terms {
  Terms { since: quarantine.since, reason: access.reason(staff, quarantine) }
}

fn Terms.saved(self, now: Moment) -> Quarantine {
  if time.days_between(calendar.today(now), @since) > most_days_ahead {
    fail calls.invalid("A quarantine has to begin within {most_days_ahead} days.", field: "since")
  }

  Quarantine { since: @since, reason: Private(access.farm_id, @reason), set_at: now }
}

pub fn find(db: State, pond_id: Str) -> Quarantine {
  db.quarantines.get(pond_id) else fail calls.not_found("That pond isn't in quarantine now.")
}

// `traced` names the other ponds that it closes.
pub data InForce {
  key pond_id: Text,
  name: Text,
  variety: Variety,
  terms: Terms,
  traced: List<Text>,
}

export query in_force(staff: Staff, now: Now, db: State) -> List<InForce> {
  listed(staff, db, closures.sources(db), calendar.today(now))
}

pub fn listed(staff: Staff, db: State, sources: [Source], today: Date) -> List<InForce> {
  found = sources.map(source => InForce {
    pond_id: source.pond,
    name: db.pond(source.pond).name,
    variety: db.pond(source.pond).variety,
    terms: terms_of(staff, find(db, source.pond)),
    traced: db.pond_names(
      db.ranking().filter(id => id != source.pond and keeps_closed(source.traced, id, today))
    ),
  })

  found.sorted_by(it => it.terms.since)
}

pub data Cleared { id: Text, name: Text, since: Date, cleared_on: Date, reason: Text }

pub Cleared is fields.Fields

// The latest to be cleared come first.
export query history(staff: Staff, db: State) -> List<Cleared> {
  db.cleared.all().reversed().map(row => Cleared {
    id: row.key(),
    name: db.pond(row.value().pond_id).name,
    since: row.value().quarantine.since,
    cleared_on: row.value().cleared_on,
    reason: access.reason(staff, row.value().quarantine),
  })
}

// The ponds for the keeper's form, which nobody else can open.
export query candidates(staff: Staff, now: Now, db: State) -> List<RankedPond> {
  access.permit(staff.role, :quarantine)
  ponds.ranked(db, calendar.today(now))
}

pub spec fn changes_only_quarantine(before: State, after: State, pond_id: Str) -> Bool {
  after.quarantines.differs_only_at(before.quarantines, pond_id)
    and identical(after.moves, before.moves)
    and identical(after.ponds, before.ponds)
}

export mutation set(staff: Staff, edit db: State, edit tx: Tx, pond_id: Text, terms: Terms) {
  claim succeeds
    == (old tx.role >= Role.keeper.rank()
      and (old db).ponds.has(pond_id)
      and not (old db).quarantines.has(pond_id)
      and time.days_between(calendar.today(old tx.now), terms.since) <= 21)
  claim if succeeds {
    db.quarantines.row(pond_id) is some(it) and it.since == terms.since and it.releases.is_empty()
  }

  claim if succeeds { changes_only_quarantine(old db, db, pond_id) }

  access.permit(tx.role, :quarantine)
  pond = ponds.find(db, pond_id)
  if db.quarantines.get(pond_id) is some(saved) {
    fail calls.invalid(
      "Nothing was saved. {pond.name} has a quarantine from {saved.since}, so change that one.",
      field: "pond_id",
    )
  }

  before = closures.grounds(db)
  db.quarantines.insert(pond_id, terms.saved(tx.now))
  replan(staff, edit db, edit tx, before)
}

// To correct the date by clearing the pond and starting again would open it for a moment.
// `sick_count` is the pond's as the form was opened. It isn't among the terms, since a form that's
// open follows those.
export mutation change(
  staff: Staff,
  edit db: State,
  edit tx: Tx,
  pond_id: Text,
  sick_count: Int,
  change: Edit<Terms>,
) -> Terms {
  // A form that's older than a sick result opens its pond on no day.
  claim if succeeds and sick_count != (old db).sick_count(pond_id) {
    (old db).quarantines.row(pond_id) is some(was) and every day: Date {
      if day >= was.since { is_closed(db.quarantines, db.moves, pond_id, day) }
    }
  }

  claim if succeeds and sick_count != (old db).sick_count(pond_id) {
    (old db).quarantines.row(pond_id) is some(was) and result.since <= was.since
  }

  claim if succeeds { db.quarantines.row(pond_id)?.since == result.since }
  claim if succeeds {
    db.quarantines.row(pond_id)?.releases == (old db).quarantines.row(pond_id)?.releases
  }

  claim if succeeds { changes_only_quarantine(old db, db, pond_id) }

  access.permit(tx.role, :quarantine)
  saved = find(db, pond_id)
  terms = change.over(terms_of(staff, saved))
  if terms.since > saved.since and sick_count != db.sick_count(pond_id) {
    fail calls.invalid(
      "Nothing was saved. A sick result has come in for {db.pond(pond_id).name} since you opened this form.",
      field: "since",
    )
  }

  before = closures.grounds(db)
  db.quarantines.put(pond_id, Quarantine { ..terms.saved(tx.now), releases: saved.releases })
  replan(staff, edit db, edit tx, before)
  terms
}

// What clearing a pond would do, by ponds' names. The keeper sends back what she was shown, so she
// can't clear a newer quarantine, or free a pond that has been traced or has tested sick since.
// `not_ready` has those of the traced ponds in `freed` that she couldn't release.
pub data Clearing {
  pond_id: Text,
  set_at: Moment,
  sick_count: Int,
  freed: List<Text>,
  not_ready: List<Text>,
  still_closed: List<Text>,
}

pub fn clearing(db: State, pond_id: Str, now: Moment) -> Clearing {
  quarantine = find(db, pond_id)
  source = closures.source(db, quarantine.origin(pond_id))
  left = after_clearing(closures.sources(db), pond_id)
  day = max(calendar.today(now), quarantine.since)
  reached = db.ranking().filter(id => keeps_closed(source.traced, id, day))
  freed = reached.filter(id => not is_restricted(left, id, day))
  standings = releases.standings(db, source, day)
  Clearing {
    pond_id,
    set_at: quarantine.set_at,
    sick_count: db.sick_count(pond_id),
    freed: db.pond_names(freed),
    not_ready: db.pond_names(freed.filter(id => standings.get(id) is some(:waiting(_)))),
    still_closed: db.pond_names(reached.filter(id => is_restricted(left, id, day))),
  }
}

export mutation clear(staff: Staff, edit db: State, edit tx: Tx, seen: Seen<Clearing>) {
  spec cleared = seen.value.pond_id
  claim if succeeds {
    not db.quarantines.has(cleared) and changes_only_quarantine(old db, db, cleared)
  }

  // No question that's older than a sick result clears its pond.
  claim if succeeds { seen.value.sick_count == (old db).sick_count(cleared) }

  // The quarantine joins the cleared ones just as it was.
  claim if succeeds {
    identical(db.tests, (old db).tests) and any id: Text {
      db.cleared.differs_only_at((old db).cleared, id)
        and db.cleared.row(id) is some(it)
        and it.pond_id == cleared
        and identical((old db).quarantines.row(cleared), some(it.quarantine))
    }
  }

  // A pond stays closed exactly if another quarantine had reached it.
  claim if succeeds {
    every pond: Text {
      every day: Date {
        is_closed(db.quarantines, db.moves, pond, day) == any other: Text {
          other != cleared and closes(old db.quarantines, old db.moves, other, pond, day)
        }
      }
    }
  }

  access.permit(tx.role, :quarantine)
  pond_id = seen.value.pond_id
  seen.check_unchanged(clearing(db, pond_id, tx.now))
  quarantine = find(db, pond_id)
  before = closures.grounds(db)
  db.quarantines.remove(pond_id)
  db.cleared.insert(tx.new_id(), ClearedQuarantine {
    pond_id,
    quarantine,
    cleared_on: calendar.today(tx.now),
  })

  replan(staff, edit db, edit tx, before)
}

// Returns a cleared quarantine, if it can be put back.
fn find_to_put_back(db: State, id: Str) -> ClearedQuarantine {
  saved = db.cleared.get(id) else fail calls.not_found("That quarantine has already been put back.")
  name = ponds.find(db, saved.pond_id).name
  if db.quarantines.has(saved.pond_id) {
    fail calls.invalid("That can't be put back, since {name} has another quarantine now.")
  }

  // Ids are in the order that quarantines were cleared.
  if db.cleared.all().to_list().any(((other, it)) => it.pond_id == saved.pond_id and other > id) {
    fail calls.invalid("{name} has had another quarantine since. Only its last can be put back.")
  }

  saved
}

// The ids of the ponds whose cleared quarantines could still be put back with a release that rests
// on this test.
pub fn restorable_with(db: State, test_id: Str) -> List<Text> {
  claim every id: Text {
    if can_put_back(db, id) and db.cleared.row(id) is some(it) and it.quarantine.rests_on(test_id) {
      result.has(it.pond_id)
    }
  }

  db.cleared.all().to_list().filter_map(((id, it)) => {
    if not it.quarantine.rests_on(test_id) { return none }
    _ = find_to_put_back(db, id) catch _ { return none }
    some(copy it.pond_id)
  })
}

// A release doesn't come back if its test has been removed.
fn restored(db: State, saved: ClearedQuarantine, now: Moment) -> Quarantine {
  was = saved.quarantine
  Quarantine {
    ..was,
    releases: was.releases.filter(it => it.pond != saved.pond_id and db.backs(it)),

    // Whatever the clock says, this changes, so that a screen from before can't clear the pond.
    set_at: max(now, was.set_at + 1ms),
  }
}

// What putting a quarantine back would do, by ponds' names. `closed` has those that would close
// today, and `unreleased` those that lose a release.
pub data PuttingBack { closed: List<Text>, unreleased: List<Text> }

export query putting_back(staff: Staff, now: Now, db: State, id: Text) -> PuttingBack {
  access.permit(staff.role, :quarantine)
  saved = find_to_put_back(db, id)
  quarantine = restored(db, saved, now)
  added = combined([closures.source(db, quarantine.origin(saved.pond_id))])
  lost = saved.quarantine.releases.filter(it => not quarantine.releases.has(it))
  PuttingBack {
    closed: closed_only_by(added, closures.restrictions(db), db, calendar.today(now)),
    unreleased: db.pond_names(db.ranking().filter(pond => lost.any(it => it.pond == pond))),
  }
}

// Whether this is the last quarantine that its pond had, and the pond has none now.
spec fn can_put_back(db: State, id: Str) -> Bool {
  saved = db.cleared.row(id) else return false
  db.ponds.has(saved.pond_id) and not db.quarantines.has(saved.pond_id) and every other: Text {
    if db.cleared.row(other)?.pond_id == saved.pond_id { other <= id }
  }
}

// This takes no `Seen`, since it goes by what's saved now, however old the keeper's screen is.
// Returns the names of the ponds that it closes.
export mutation put_back(staff: Staff, edit db: State, edit tx: Tx, id: Text) -> List<Text> {
  claim succeeds == (old tx.role >= Role.keeper.rank() and can_put_back(old db, id))
  claim if succeeds {
    not db.cleared.has(id) and db.cleared.differs_only_at((old db).cleared, id)
  }

  // It comes back as it was, with every release that still has its test, and no other changes.
  claim if succeeds {
    (old db).cleared.row(id) is some(was)
      and changes_only_quarantine(old db, db, was.pond_id)
      and db.quarantines.row(was.pond_id) is some(now)
      and now.since == was.quarantine.since
      and identical(now.reason, was.quarantine.reason)
      and now.releases
        == was.quarantine.releases.filter(it => it.pond != was.pond_id and (old db).backs(it))
  }

  // It opens no pond.
  claim if succeeds {
    every pond: Text {
      every day: Date {
        if is_closed(old db.quarantines, old db.moves, pond, day) {
          is_closed(db.quarantines, db.moves, pond, day)
        }
      }
    }
  }

  access.permit(tx.role, :quarantine)
  saved = find_to_put_back(db, id)
  before = closures.grounds(db)
  db.quarantines.insert(saved.pond_id, restored(db, saved, tx.now))
  db.cleared.remove(id)
  replan(staff, edit db, edit tx, before)
  closed_only_by(closures.restrictions(db), before.restrictions, db, calendar.today(tx.now))
}

// Clearing a quarantine and putting it straight back leaves the same ponds closed, on the same
// days. `id` is the one that the clearing gives it. Nothing calls this code.
pub fn put_straight_back(
  staff: Staff,
  edit db: State,
  edit tx: Tx,
  seen: Seen<Clearing>,
  id: Text,
) -> ProofOnly<Bool> {
  spec source = seen.value.pond_id

  // `State.invariants` keeps this true of every quarantine that's in force.
  spec has_its_tests = (old db).quarantines.row(source) is some(was)
    and every it in was.releases { it.pond != source and (old db).backs(it) }
  claim if succeeds and has_its_tests and not (old db).cleared.has(id) {
    every pond: Text {
      every day: Date {
        is_closed(db.quarantines, db.moves, pond, day)
          == is_closed(old db.quarantines, old db.moves, pond, day)
      }
    }
  }

  clear(staff, edit db, edit tx, seen)
  _ = put_back(staff, edit db, edit tx, id)
  proof_only(true)
}
