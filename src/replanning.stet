// Keeps the upcoming routes in step with the farm.
import server/backend { Staff, Tx }
import server/private_rows { Private }
import ./access
import ./calendar
import ./closures
import ./state { State }
import ./visit_mail

// Call this after any change to the ponds, the moves or the quarantines. `State.rules` refuses a
// change that needed it and didn't.
pub fn replan(staff: Staff, edit db: State, edit tx: Tx) {
  claim identical(db, State { ..old db, visits: db.visits })

  grounds = closures.grounds(db)
  today = calendar.today(tx.now)
  for (id, stored) in db.visits.all_by(it => it.booked_day).from(today).to_list() {
    visit = access.any_visit(staff, stored)
    route = grounds.route(visit.wanted, visit.day)
    if route == visit.route { continue }
    db.visits.put(id, Private(stored.owner, visit.rerouted(route, today)))
    visit_mail.notify(edit tx, stored.owner, id, visit.day)
  }
}
