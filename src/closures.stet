// Gives the saved quarantines and moves to the tracing, to find which ponds are closed.
import time { Date }
import ./exposure { closes, is_closed, logged }
import ./restrictions { Restrictions, Source, combined, is_restricted }
import ./routing { Grounds }
import ./state { State }
import ./tracing { Move, Origin, could_reach, is_exposed, needs_only_recent_moves, trace }

// The earliest come first.
pub fn moves_since(db: State, day: Date) -> List<Move> {
  claim every move: Move {
    result.has(move) == (logged(db.moves).has(move) and move.day >= day)
  }

  rows = db.moves.all_by(it => it.day).from(day.day_number()).to_list()
  prove every (id, row) in rows { db.moves.entries().has((id, row)) and row.move.day >= day }
  prove every (id, row) in db.moves.entries() {
    if row.move.day >= day { rows.has((id, row)) }
  }

  rows.map(it => it.1.move)
}

spec fn lets_none_escape(db: State, it: Source) -> Bool {
  (every day: Date {
    if day >= it.since { is_exposed(it.traced, it.pond, day) }
  })
    and every move in logged(db.moves) {
      if is_exposed(it.traced, move.from, move.day) { is_exposed(it.traced, move.to, move.day) }
    }
}

pub fn source(db: State, origin: Origin) -> Source {
  claim result.pond == origin.pond and result.since == origin.since and lets_none_escape(db, result)
  claim every other: Text {
    every day: Date {
      is_exposed(result.traced, other, day) == could_reach(origin, logged(db.moves), other, day)
    }
  }

  claim every other: Text {
    every day: Date {
      if is_exposed(result.traced, other, day) { day >= origin.since }
    }
  }

  recent = moves_since(db, origin.since)
  proof needs_only_recent_moves(origin, logged(db.moves), recent)
  traced = trace(origin, recent)
  prove every move in logged(db.moves) {
    if is_exposed(traced, move.from, move.day) { recent.has(move) }
  }

  Source { pond: origin.pond, since: origin.since, traced }
}

// One for each quarantine that's in force.
pub fn sources(db: State) -> List<Source> {
  claim every pond: Text {
    db.quarantines.has(pond) == any it in result { it.pond == pond }
  }

  claim every it in result {
    db.quarantines.row(it.pond)?.since == it.since and lets_none_escape(db, it)
  }

  claim every it in result {
    every pond: Text {
      every day: Date {
        is_exposed(it.traced, pond, day) == closes(db.quarantines, db.moves, it.pond, pond, day)
      }
    }
  }

  db.quarantines.all().map(row => source(db, row.value().origin(row.key())))
}

pub fn restrictions(db: State) -> Restrictions {
  claim every pond: Text {
    every day: Date {
      is_restricted(result, pond, day) == is_closed(db.quarantines, db.moves, pond, day)
    }
  }

  // Sick fish are never in an open pond, whether they were found there or taken there.
  claim every pond: Text {
    if db.quarantines.row(pond) is some(quarantine) {
      every day: Date {
        if day >= quarantine.since { is_restricted(result, pond, day) }
      }
    }
  }

  claim every move in logged(db.moves) {
    if is_restricted(result, move.from, move.day) { is_restricted(result, move.to, move.day) }
  }

  combined(sources(db))
}

pub spec fn are_grounds_of(it: Grounds, db: State) -> Bool {
  (every id: Text {
    it.ranks.get(id)
      == if db.ponds.row(id) is some(pond) and pond.is_on_tour { some(pond.rank) } else { none }
  })
    and every pond: Text {
      every day: Date {
        is_restricted(it.restrictions, pond, day) == is_closed(db.quarantines, db.moves, pond, day)
      }
    }
}

pub fn grounds(db: State) -> Grounds {
  claim are_grounds_of(result, db)

  on_tour = db.ponds.all().to_list().filter(((_, pond)) => pond.is_on_tour)
  Grounds {
    ranks: Map.of(on_tour, ((id, pond)) => (id, pond.rank)),
    restrictions: restrictions(db),
  }
}

// The names of the ponds that a change closes on that day, the most protected first.
pub fn ponds_closed(db: State, before: Restrictions, after: Restrictions, day: Date) -> List<Text> {
  db.pond_names(
    db.ranking().filter(id => is_restricted(after, id, day) and not is_restricted(before, id, day))
  )
}

// The names of those that it reopens, which are those that undoing it would close.
pub fn ponds_reopened(
  db: State,
  before: Restrictions,
  after: Restrictions,
  day: Date,
) -> List<Text> {
  ponds_closed(db, after, before, day)
}
