// What the staff are shown of a quarantine's reach.
import time
import time { Date }
import server/backend { Now, Staff }
import ../share/first_day { has_begun }
import ../share/varieties { Variety }
import ./boots
import ./boots { Visitor }
import ./calendar
import ./closures
import ./ponds
import ./quarantines
import ./quarantines { Clearing, Terms }
import ./releases
import ./releases { ReleaseStanding }
import ./restrictions { Source }
import ./state { State }
import ./tracing { Exposure, Move, Origin, is_exposed }

// A pond that a quarantine reaches. Its exposures don't overlap, and have ponds' names in place of
// their ids. `also_from` names the other quarantines that close it today, and `own_begins` is the
// first day of one of its own that's still to come. The quarantined pond has neither that nor a
// `standing`.
pub data Contact {
  key pond_id: Text,
  name: Text,
  variety: Variety,
  exposures: List<Exposure>,
  also_from: List<Text>,
  own_begins: Date?,
  standing: ReleaseStanding?,
}

// The quarantined pond is the first contact, and each other comes after the one that exposed it.
pub data Reach {
  contacts: List<Contact>,
  near_misses: List<Move>,
  trimmed: List<Visitor>,
  visitors: List<Visitor>,
}

pub data Report { name: Text, terms: Terms, reach: Reach, clearing: Clearing }

export query report(staff: Staff, now: Now, db: State, pond_id: Text) -> Report {
  quarantine = quarantines.find(db, pond_id)
  Report {
    name: db.pond(pond_id).name,
    terms: quarantines.terms_of(staff, quarantine),
    reach: reach(staff, now, db, closures.source(db, quarantine.origin(pond_id))),
    clearing: quarantines.clearing(db, pond_id, now),
  }
}

// What a quarantine would do, if it were set or had this first day.
export query preview(staff: Staff, now: Now, db: State, pond_id: Text, since: Date) -> Reach {
  _ = ponds.find(db, pond_id)
  origin = Origin { pond: pond_id, since, releases: db.quarantines.get(pond_id)?.releases else [] }
  reach(staff, now, db, closures.source(db, origin))
}

fn reach(staff: Staff, now: Moment, db: State, source: Source) -> Reach {
  today = calendar.today(now)
  Reach {
    contacts: contacts(db, source, today),
    near_misses: near_misses(db, source),
    trimmed: boots.trimmed(staff, db, source.traced, today),
    visitors: boots.visitors(staff, db, source.traced, today),
  }
}

fn contacts(db: State, source: Source, today: Date) -> List<Contact> {
  others = closures.sources(db).filter(other => other.pond != source.pond)
  standings = releases.standings(db, source, today)
  found = source.traced.map((id, exposures) => Contact {
    pond_id: id,
    name: db.pond(id).name,
    variety: db.pond(id).variety,
    exposures: merged(exposures)
      .map(it => Exposure { ..it, via: it.via.map(move => by_names(db, move)) }),
    standing: standings.get(id),
    also_from: db.pond_names(
      others.filter(it => is_exposed(it.traced, id, today)).map(it => it.pond)
    ),
    own_begins: others.first_where(it => it.pond == id and not has_begun(it.since, today))?.since,
  })

  found.sorted_by(contact => (contact.exposures[0].period.from, contact.exposures[0].via.size))
}

// A release ends no exposure if other fish, which it doesn't cover, have arrived by then.
fn merged(exposures: [Exposure]) -> List<Exposure> {
  var apart = List<Exposure>()
  for exposure in exposures {
    if apart.last() is some(last) and not last.period.is_over(exposure.period.from) {
      apart[apart.size - 1].period.until = exposure.period.until
    } else {
      apart.push(exposure)
    }
  }

  apart
}

const near_miss_days = 14

// The moves that would close another pond if the fish had been exposed a little sooner.
fn near_misses(db: State, source: Source) -> List<Move> {
  recent = closures.moves_since(db, source.since.plus_days(-near_miss_days) else source.since)
  missed = recent.filter(move => {
    exposures = source.traced.get(move.from) else return false
    not source.traced.has(move.to)
      and exposures.any(it => 0 < time.days_between(move.day, it.period.from) <= near_miss_days)
  })

  missed.map(move => by_names(db, move))
}

fn by_names(db: State, move: Move) -> Move {
  Move { from: db.pond(move.from).name, to: db.pond(move.to).name, day: move.day }
}
