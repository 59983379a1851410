// Gives the saved quarantines and moves to the tracing, to find which ponds are closed.
import time { Date }
import ./restrictions { Restrictions, Source, combined }
import ./routing { Grounds }
import ./state { State }
import ./tracing { Move, trace }

// The earliest come first.
pub fn moves_since(db: State, day: Date) -> List<Move> {
  db.moves.all_by(it => it.day).from(day).map(row => row.value().move)
}

pub fn source(db: State, pond: Str, since: Date) -> Source {
  Source { pond, traced: trace(pond, since, moves_since(db, since)) }
}

// One for each quarantine that's in force.
pub fn sources(db: State) -> List<Source> {
  db.quarantines.all().map(row => source(db, row.key(), row.value().since))
}

pub fn restrictions(db: State) -> Restrictions { combined(sources(db)) }

pub fn grounds(db: State) -> Grounds {
  on_tour = db.ponds.all().to_list().filter(((_, pond)) => pond.is_on_tour)
  Grounds {
    ranks: Map.of(on_tour, ((id, pond)) => (id, pond.rank)),
    restrictions: restrictions(db),
  }
}
