// The log of fish moves between ponds.
import calls
import fields
import time { Date }
import server/backend { Staff, Tx }
import ./account
import ./calendar
import ./ponds
import ./replanning { replan }
import ./state { FishCount, LoggedMove, Note, State }
import ./tracing { Move }

// `from` and `to` are ponds' names.
pub data ListedMove {
  key id: Text,
  day: Date,
  from: Text,
  to: Text,
  fish_count: Int,
  note: Text,
  recorder: Text,
}

pub ListedMove is fields.Fields

// The newest come first.
export query list(_: Staff, db: State) -> List<ListedMove> {
  db.moves.all_by(it => it.day).reversed().map(row => listed(db, row.key(), row.value()))
}

fn listed(db: State, id: Str, logged: LoggedMove) -> ListedMove {
  ListedMove {
    id,
    day: logged.move.day,
    from: db.pond(logged.move.from).name,
    to: db.pond(logged.move.to).name,
    fish_count: logged.fish_count,
    note: logged.note,
    recorder: account.name_of(db, logged.recorder_id),
  }
}

// `from` and `to` are ponds' ids.
pub data NewMove { from: Text, to: Text, day: Date, fish_count: FishCount, note: Note }

export mutation record(staff: Staff, edit db: State, edit tx: Tx, entry: NewMove) {
  NewMove { from, to, day, fish_count, note } = entry
  _ = (ponds.find(db, from), ponds.find(db, to))
  if from == to {
    fail calls.invalid("Choose a different pond from the one they left.", field: "to")
  }

  if day > calendar.today(tx.now) {
    fail calls.invalid("That day hasn't come yet. Record a move once it's made.", field: "day")
  }

  move = Move { from, to, day }
  db.moves.insert(tx.new_id(), LoggedMove { move, fish_count, note, recorder_id: tx.user_id })
  replan(staff, edit db, edit tx)
}
