// The farm's ponds, in the order of how much protection they need.
import calls
import calls { Edit }
import time { Date }
import unicode
import server/backend { Now, Staff, Tx }
import ../share/varieties { Variety }
import ./access
import ./calendar
import ./closures
import ./replanning { replan }
import ./restrictions { closed_from, combined }
import ./state { Note, Pond, PondName, State }
import ./tracing { is_exposed }

pub data Details { name: PondName, variety: Variety, about: Note, is_on_tour: Bool }

// `own_since` is the first day of its own quarantine, which may be still to come. `traced_from`
// names the other ponds whose quarantines close it today.
pub data RankedPond {
  key id: Text,
  details: Details,
  closed_from: Date?,
  own_since: Date?,
  traced_from: List<Text>,
}

fn Details.new(pond: Pond) -> Details {
  Details { name: pond.name, variety: pond.variety, about: pond.about, is_on_tour: pond.is_on_tour }
}

fn Details.at_rank(self, rank: Int) -> Pond {
  Pond { name: @name, variety: @variety, about: @about, is_on_tour: @is_on_tour, rank }
}

export query list(_: Staff, now: Now, db: State) -> List<RankedPond> {
  ranked(db, calendar.today(now))
}

pub fn ranked(db: State, today: Date) -> List<RankedPond> {
  sources = closures.sources(db)
  restrictions = combined(sources)
  db.ranking().map(id => RankedPond {
    id,
    details: Details(db.pond(id)),
    closed_from: closed_from(restrictions, id, today),
    own_since: db.quarantines.get(id)?.since,
    traced_from: db.pond_names(
      sources.filter(it => it.pond != id and is_exposed(it.traced, id, today)).map(it => it.pond)
    ),
  })
}

// A new pond starts as the least protected.
export mutation add(staff: Staff, edit db: State, edit tx: Tx, details: Details) -> Text {
  claim if succeeds {
    db.ponds.row(result) is some(added) and every id: Text {
      if (old db).ponds.row(id) is some(pond) { pond.rank < added.rank }
    }
  }

  access.permit(tx.role, :keep_ponds)
  id = tx.new_id()
  check_name_is_free(db, id, details.name)
  last_rank = db.ponds.all().values().map(pond => pond.rank).max() else -1
  before = closures.grounds(db)
  db.ponds.insert(id, details.at_rank(last_rank + 1))
  replan(staff, edit db, edit tx, before)
  id
}

export mutation update(
  staff: Staff,
  edit db: State,
  edit tx: Tx,
  id: Text,
  change: Edit<Details>,
) -> Details {
  access.permit(tx.role, :keep_ponds)
  saved = find(db, id)
  details = change.over(Details(saved))
  check_name_is_free(db, id, details.name)
  before = closures.grounds(db)
  db.ponds.put(id, details.at_rank(saved.rank))
  replan(staff, edit db, edit tx, before)
  details
}

// Ranks a pond just above another, or last. It doesn't take the whole order, which a screen that's
// out of date would get wrong.
export mutation rank(staff: Staff, edit db: State, edit tx: Tx, id: Text, above: Text?) {
  access.permit(tx.role, :keep_ponds)
  _ = find(db, id)
  var ranking = db.ranking().filter(other => other != id)
  place = match above {
    some(other) => ranking.find(other) else fail calls.not_found("There's no such pond.")
    none => ranking.size
  }

  before = closures.grounds(db)
  ranking.insert(place, id)
  for rank, pond_id in ranking {
    invariant every i in 0..rank { db.ponds.row(ranking[i])?.rank == i }
    invariant every other: Text { db.ponds.has(other) == ranking.has(other) }

    _ = db.ponds.update(pond_id, pond => { pond.rank = rank })
  }

  replan(staff, edit db, edit tx, before)
}

// For an id that came from a caller.
pub fn find(db: State, id: Str) -> Pond {
  db.ponds.get(id) else fail calls.not_found("There's no such pond.")
}

// Two ponds with one name could get the wrong one quarantined.
fn check_name_is_free(db: State, id: Str, name: Str) {
  for row in db.ponds.all() {
    if row.key() != id and unicode.name_key(row.value().name) == unicode.name_key(name) {
      fail calls.invalid("Another pond has that name.", field: "name")
    }
  }
}
