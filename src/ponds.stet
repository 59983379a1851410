// The farm's ponds, in the order of how much protection they need.
import calls
import unicode
import server/backend { Staff, Tx }
import ../share/varieties { Variety }
import ./access
import ./state { Note, Pond, PondName, State }

pub data Details { name: PondName, variety: Variety, about: Note, is_on_tour: Bool }
pub data RankedPond { key id: Text, details: Details }

fn Details.new(pond: Pond) -> Details {
  Details { name: pond.name, variety: pond.variety, about: pond.about, is_on_tour: pond.is_on_tour }
}

fn Details.at_rank(self, rank: Int) -> Pond {
  Pond { name: @name, variety: @variety, about: @about, is_on_tour: @is_on_tour, rank }
}

export query list(_: Staff, db: State) -> List<RankedPond> {
  db.ranking().map(id => RankedPond { id, details: Details(db.pond(id)) })
}

// A new pond starts as the least protected.
export mutation add(_: Staff, edit db: State, edit tx: Tx, details: Details) -> Text {
  access.permit(tx.role, :keep_ponds)
  id = tx.new_id()
  check_name_is_free(db, id, details.name)
  db.ponds.insert(id, details.at_rank(db.ponds.size()))
  id
}

// Two ponds with one name could get the wrong one quarantined.
fn check_name_is_free(db: State, id: Str, name: Str) {
  for row in db.ponds.all() {
    if row.key() != id and unicode.name_key(row.value().name) == unicode.name_key(name) {
      fail calls.invalid("Another pond has that name.", field: "name")
    }
  }
}
