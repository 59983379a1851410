// Keeps the upcoming routes in step with the farm.
import time { Date }
import server/backend { Staff, Tx }
import server/private_rows { Private }
import ./access
import ./calendar
import ./closures
import ./right_routes { farm_of, inside, is_astray, is_rerouting, is_upcoming }
import ./state { State, Visit }
import ./visit_mail

// Call this after any change to the ponds, the moves or the quarantines. `State.rules` refuses a
// change that needed it and didn't.
pub fn replan(staff: Staff, edit db: State, edit tx: Tx) {
  claim identical(db, State { ..old db, visits: db.visits })
  claim every id: Text { not is_astray(db, id, calendar.today(old tx.now)) }
  claim every id: Text {
    is_only_rerouted((old db).visits.row(id), db.visits.row(id), calendar.today(old tx.now))
  }

  grounds = closures.grounds(db)
  today = calendar.today(tx.now)
  ids = db.upcoming(today)
  for done, id in ids {
    invariant identical(db, State { ..old db, visits: db.visits })
    invariant every other: Text {
      is_only_rerouted((old db).visits.row(other), db.visits.row(other), today)
    }

    invariant every i in 0..done { not is_astray(db, ids[i], today) }

    stored = db.visits.get(id) else panic("the index has just listed it")
    visit = access.any_visit(staff, stored)
    route = grounds.route(visit.wanted, visit.day)
    prove farm_of(old db).is_right_route(visit.wanted, visit.day, route)
    if route == visit.route { continue }
    db.visits.put(id, Private(stored.owner, visit.rerouted(route, today)))
    visit_mail.notify(edit tx, stored.owner, id, visit.day)
  }
}

// Whether nothing has changed but an upcoming visit's route.
spec fn is_only_rerouted(before: Private<Visit>?, after: Private<Visit>?, today: Date) -> Bool {
  identical(after, before)
    or (inside(before) is some(was)
      and inside(after) is some(now)
      and is_upcoming(was, today)
      and after?.owner == before?.owner
      and now.status is :booked
      and is_rerouting(was, now, today))
}
