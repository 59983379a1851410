// Releasing a traced pond from one quarantine, once it has tested clean.
import calls
import time
import time { Date }
import zone
import server/backend { Staff, Tx }
import ./access
import ./calendar
import ./closures
import ./exposure { closes, logged }
import ./pond_tests
import ./pond_tests { is_latest }
import ./ponds
import ./quarantines
import ./quarantines { changes_only_quarantine }
import ./replanning { replan }
import ./restrictions { Source }
import ./roles { Role }
import ./state { State }
import ./tracing { Move, Release, days_to_show, is_exposed, is_or_will_be_exposed }

// `waiting` has the first day on which a clean sample would count.
pub type ReleaseStanding = released | ready | waiting(Date)

// Where each pond that a quarantine has traced stands, by its id. Its own pond is left out.
pub fn standings(db: State, source: Source, today: Date) -> Map<Text, ReleaseStanding> {
  var found = Map<Text, ReleaseStanding>()
  for id, arrived in last_arrivals(db, source) {
    if id == source.pond { continue }
    found[id] = if not is_or_will_be_exposed(source.traced, id, today) {
      :released
    } else if earned(db, id, arrived) is not none {
      :ready
    } else {
      :waiting(counts_from(db, id, arrived))
    }
  }

  found
}

pub data NamedPond { key id: Text, name: Text }

// A traced pond, and the quarantines that it could be released from.
pub data Prospect { key name: Text, sources: List<NamedPond> }

// The ponds that are ready to release, and those where a sample taken today would count. The most
// protected come first.
pub data Prospects { ready: List<Prospect>, to_test: List<Prospect> }

pub fn prospects(db: State, sources: [Source], today: Date) -> Prospects {
  var ready = Map<Text, List<NamedPond>>(), to_test = Map<Text, List<NamedPond>>()
  for source in sources.sorted_by(it => it.since) {
    named = NamedPond { id: source.pond, name: db.pond(source.pond).name }
    for id, standing in standings(db, source, today) {
      match standing {
        :ready => ready.get_or_insert(id, []).push(named)
        :waiting(day) if day <= today => to_test.get_or_insert(id, []).push(named)
        :waiting(_) | :released => {}
      }
    }
  }

  Prospects { ready: by_rank(db, ready), to_test: by_rank(db, to_test) }
}

fn by_rank(db: State, sources: Map<Text, List<NamedPond>>) -> List<Prospect> {
  ids = sources.keys().sorted_by(id => db.pond(id).rank)
  ids.map(id => Prospect { name: db.pond(id).name, sources: sources[id] })
}

// The last day on which a quarantine's exposed fish arrived at each pond, by its id.
fn last_arrivals(db: State, source: Source) -> Map<Text, Date> {
  claim every id, day in result {
    any move in logged(db.moves) { brings(source, move, id) and move.day == day }
  }

  claim every move in logged(db.moves) {
    if brings(source, move, move.to) { result.get(move.to) is some(day) and move.day <= day }
  }

  var last = Map<Text, Date>()
  moves = closures.moves_since(db, source.since)
  for done, move in moves {
    invariant every id, day in last {
      any i in 0..done { brings(source, moves[i], id) and moves[i].day == day }
    }

    invariant every i in 0..done {
      if brings(source, moves[i], moves[i].to) {
        last.get(moves[i].to) is some(day) and moves[i].day <= day
      }
    }

    if is_exposed(source.traced, move.from, move.day) {
      last[move.to] = max(move.day, last.get(move.to) else move.day)
    }
  }

  last
}

spec fn brings(source: Source, move: Move, pond: Str) -> Bool {
  move.to == pond and move.day >= source.since and is_exposed(source.traced, move.from, move.day)
}

// The release that a pond's latest sample allows, if exposed fish last `arrived` on that day.
fn earned(db: State, pond_id: Text, arrived: Date) -> Release? {
  claim if result is some(it) {
    it.pond == pond_id
      and db.tests.row(it.test_id)?.day == it.day
      and is_good(db, it.test_id, pond_id, arrived)
  }

  claim every id: Text {
    if is_good(db, id, pond_id, arrived) { result is not none }
  }

  (test_id, saved) = try pond_tests.latest(db, pond_id)
  if saved.finding is :sick or time.days_between(arrived, saved.day) < days_to_show { return none }
  Release { pond: pond_id, day: saved.day, test_id }
}

spec fn is_good(db: State, test_id: Str, pond: Str, arrived: Date) -> Bool {
  saved = db.tests.row(test_id) else return false
  saved.finding is :clean
    and is_latest(db, test_id, pond)
    and time.days_between(arrived, saved.day) >= 21
}

// The first day on which a clean sample would allow one. It has to outrank the sick samples too.
fn counts_from(db: State, pond_id: Text, arrived: Date) -> Date {
  first = days_after(arrived, days_to_show)
  sick = pond_tests.of_pond(db, pond_id).filter(((_, saved)) => saved.finding is :sick)
  max(first, sick.map(((_, saved)) => days_after(saved.day, 1)).max() else first)
}

fn days_after(day: Date, count: Int) -> Date {
  day.plus_days(count) else panic("no move or sample is from the year 9999")
}

// Whether a test allows releasing a pond from the quarantine on `source`.
spec fn allows(db: State, test_id: Str, source: Str, pond: Str) -> Bool {
  saved = db.tests.row(test_id) else return false
  saved.finding is :clean and is_latest(db, test_id, pond) and every move in logged(db.moves) {
    if move.to == pond and closes(db.quarantines, db.moves, source, move.from, move.day) {
      time.days_between(move.day, saved.day) >= 21
    }
  }
}

// This takes no `Seen`, since it goes by what's saved now, however old the keeper's screen is.
// Returns the names of the ponds that it reopens.
export mutation release(
  staff: Staff,
  edit db: State,
  edit tx: Tx,
  source_id: Text,
  pond_id: Text,
) -> List<Text> {
  spec is_kept_closed = any day: Date {
    day >= calendar.today(old tx.now)
      and closes(old db.quarantines, old db.moves, source_id, pond_id, day)
  }

  claim succeeds
    == (old tx.role >= Role.keeper.rank()
      and (old db).ponds.has(pond_id)
      and pond_id != source_id
      and is_kept_closed
      and any test_id: Text { allows(old db, test_id, source_id, pond_id) })

  // The quarantine gains that one release, and keeps its first day.
  claim if succeeds {
    (old db).quarantines.row(source_id) is some(was)
      and db.quarantines.row(source_id) is some(now)
      and now.since == was.since
      and now.releases.last() is some(added)
      and now.releases == was.releases + [added]
      and added.pond == pond_id
      and (old db).tests.row(added.test_id)?.day == added.day
      and allows(old db, added.test_id, source_id, pond_id)
  }

  // It lifts nothing that came from another quarantine.
  claim if succeeds { changes_only_quarantine(old db, db, source_id) }
  claim if succeeds {
    every other: Text {
      every pond: Text {
        every day: Date {
          if other != source_id and closes(old db.quarantines, old db.moves, other, pond, day) {
            closes(db.quarantines, db.moves, other, pond, day)
          }
        }
      }
    }
  }

  access.permit(tx.role, :release)
  var quarantine = quarantines.find(db, source_id)
  name = ponds.find(db, pond_id).name
  if pond_id == source_id {
    fail calls.invalid("{name} can't be released from its own quarantine, which has to be cleared.")
  }

  today = calendar.today(tx.now)
  source = closures.source(db, quarantine.origin(source_id))
  if not is_or_will_be_exposed(source.traced, pond_id, today) {
    fail calls.invalid("This quarantine isn't keeping {name} closed.")
  }

  arrived = last_arrivals(db, source)[pond_id]
  prove every id: Text {
    allows(db, id, source_id, pond_id) == is_good(db, id, pond_id, arrived)
  }

  quarantine.releases.push(
    earned(db, pond_id, arrived) else fail calls.invalid(refusal(db, pond_id, arrived))
  )
  before = closures.grounds(db)
  db.quarantines.put(source_id, quarantine)
  replan(staff, edit db, edit tx, before)
  closures.ponds_reopened(db, before.restrictions, closures.restrictions(db), today)
}

fn refusal(db: State, pond_id: Text, arrived: Date) -> Text {
  name = db.pond(pond_id).name
  why = match pond_tests.latest(db, pond_id) {
    none => "{name} hasn't been tested."
    some((_, saved)) if saved.finding is :sick => "{name}'s latest sample was sick."
    some(_) => "{name}'s latest sample was taken too soon, since exposed fish last arrived on {written(arrived)}."
  }

  "{why} A sample would count from {written(counts_from(db, pond_id, arrived))}."
}

fn written(day: Date) -> Text { zone.format("%B %-d, %Y", day.start_of_day()) }
