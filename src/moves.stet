// The log of fish moves between ponds.
import calls
import calls { Seen }
import fields
import time
import time { Date }
import server/backend { Now, Staff, Tx }
import ./access
import ./account
import ./calendar
import ./closures
import ./ponds
import ./replanning { replan }
import ./state { FishCount, LoggedMove, Note, State }
import ./tracing { Move }

// `from` and `to` are ponds' names.
pub data ListedMove {
  key id: Text,
  day: Date,
  from: Text,
  to: Text,
  fish_count: Int,
  note: Text,
  recorder: Text,
}

pub ListedMove is fields.Fields

// The newest come first.
export query list(_: Staff, db: State) -> List<ListedMove> {
  db.moves.all_by(it => it.day).reversed().map(row => listed(db, row.key(), row.value()))
}

fn listed(db: State, id: Str, logged: LoggedMove) -> ListedMove {
  ListedMove {
    id,
    day: logged.move.day,
    from: db.pond(logged.move.from).name,
    to: db.pond(logged.move.to).name,
    fish_count: logged.fish_count,
    note: logged.note,
    recorder: account.name_of(db, logged.recorder_id),
  }
}

// `from` and `to` are ponds' ids.
pub data NewMove { from: Text, to: Text, day: Date, fish_count: FishCount, note: Note }

spec fn changes_only_move(before: State, after: State, id: Str) -> Bool {
  after.moves.differs_only_at(before.moves, id)
    and identical(after.quarantines, before.quarantines)
    and identical(after.ponds, before.ponds)
}

// Returns the names of the ponds that this closes.
export mutation record(staff: Staff, edit db: State, edit tx: Tx, entry: NewMove) -> List<Text> {
  claim succeeds
    == ((old db).ponds.has(entry.from)
      and (old db).ponds.has(entry.to)
      and entry.from != entry.to
      and 0 <= time.days_between(entry.day, calendar.today(old tx.now)) <= 180)
  claim if succeeds {
    any id: Text {
      not (old db).moves.has(id)
        and changes_only_move(old db, db, id)
        and db.moves.row(id)?.move == Move { from: entry.from, to: entry.to, day: entry.day }
    }
  }

  NewMove { from, to, day, fish_count, note } = entry
  _ = (ponds.find(db, from), ponds.find(db, to))
  if from == to {
    fail calls.invalid("Choose a different pond from the one they left.", field: "to")
  }

  calendar.check_is_recent(day, tx.now, "Record a move once it's made.")
  before = closures.grounds(db)
  move = Move { from, to, day }
  db.moves.insert(tx.new_id(), LoggedMove { move, fish_count, note, recorder_id: tx.user_id })
  replan(staff, edit db, edit tx, before)
  closures.ponds_closed(db, before.restrictions, closures.restrictions(db), calendar.today(tx.now))
}

// `freed` names the ponds that are closed only because of this move.
pub data Removal { id: Text, freed: List<Text> }

export query removal(staff: Staff, now: Now, db: State, id: Text) -> Removal {
  access.permit(staff.role, :remove_moves)
  removal_of(db, id, calendar.today(now))
}

fn removal_of(db: State, id: Str, today: Date) -> Removal {
  if not db.moves.has(id) { fail calls.not_found("That move has already been removed.") }
  var without = copy db

  // allow(lost-edit): This is a dry run.
  without.moves.remove(id)
  (before, after) = (closures.restrictions(db), closures.restrictions(without))
  Removal { id, freed: closures.ponds_reopened(db, before, after, today) }
}

// For a move that was recorded by mistake.
export mutation remove(staff: Staff, edit db: State, edit tx: Tx, seen: Seen<Removal>) {
  claim if succeeds {
    not db.moves.has(seen.value.id) and changes_only_move(old db, db, seen.value.id)
  }

  access.permit(tx.role, :remove_moves)
  seen.check_unchanged(removal_of(db, seen.value.id, calendar.today(tx.now)))
  before = closures.grounds(db)
  db.moves.remove(seen.value.id)
  replan(staff, edit db, edit tx, before)
}
