// Keeps the upcoming routes in step with the farm.
import time { Date }
import server/backend { Staff, Tx }
import server/private_rows { Private }
import ./access
import ./calendar
import ./closures
import ./restrictions { is_restricted }
import ./right_routes { Farm, farm_of, inside, is_astray, is_rerouting, is_upcoming }
import ./routing { Grounds }
import ./state { State, Visit }
import ./visit_mail

// Call this after any change to the ponds, the moves or the quarantines, with the grounds as they
// were `before` it. `State.rules` refuses a change that needed it and didn't.
pub fn replan(staff: Staff, edit db: State, edit tx: Tx, before: Grounds) {
  spec farm = farm_of(old db)
  spec change_day = calendar.today(old tx.now)
  claim identical(db, State { ..old db, visits: db.visits })
  claim every id: Text { not is_astray(db, id, change_day) }
  claim every id: Text {
    is_only_rerouted((old db).visits.row(id), db.visits.row(id), change_day)
  }

  claim every id: Text {
    is_only_trimmed((old db).visits.row(id), db.visits.row(id), before, farm, change_day)
  }

  grounds = closures.grounds(db)
  today = calendar.today(tx.now)
  ids = db.upcoming(today)
  for done, id in ids {
    invariant identical(db, State { ..old db, visits: db.visits })
    invariant every other: Text {
      is_only_rerouted((old db).visits.row(other), db.visits.row(other), today)
    }

    invariant every other: Text {
      identical(db.visits.row(other), (old db).visits.row(other))
        or is_only_trimmed((old db).visits.row(other), db.visits.row(other), before, farm, today)
    }

    invariant every i in 0..done { not is_astray(db, ids[i], today) }
    invariant every i in 0..done {
      is_only_trimmed((old db).visits.row(ids[i]), db.visits.row(ids[i]), before, farm, today)
    }

    stored = db.visits.get(id) else panic("the index has just listed it")
    visit = access.any_visit(staff, stored)

    // Today's dealers may have set out, so they keep only what their passes showed. That's less
    // than the saved route if a pond closed while a wrong clock made the visit look past.
    choices = if visit.day == today { before.route(visit.route, today) } else { copy visit.wanted }
    route = grounds.route(choices, visit.day)
    prove farm.is_right_route(choices, visit.day, route)
    prove farm.is_right_route(route, visit.day, route)
    prove if inside((old db).visits.row(id)) is some(was) and was.day == today {
      keeps_open_ponds(was.route, route, before, farm, today)
    }

    if route == visit.route { continue }
    db.visits.put(id, Private(stored.owner, visit.rerouted(route, today)))
    prove is_only_rerouted((old db).visits.row(id), db.visits.row(id), today)
    prove is_only_trimmed((old db).visits.row(id), db.visits.row(id), before, farm, today)
    visit_mail.notify(edit tx, stored.owner, id)
  }
}

// Whether nothing has changed but an upcoming visit's route, which gains nothing on its own day.
spec fn is_only_rerouted(before: Private<Visit>?, after: Private<Visit>?, today: Date) -> Bool {
  identical(after, before)
    or (inside(before) is some(was)
      and inside(after) is some(now)
      and is_upcoming(was, today)
      and after?.owner == before?.owner
      and now.status is :booked
      and is_rerouting(was, now, today)
      and (was.day != today or every pond in now.route { was.route.has(pond) }))
}

// Whether a booked visit for today has lost just the ponds that are closed, or were.
spec fn is_only_trimmed(
  was: Private<Visit>?,
  now: Private<Visit>?,
  before: Grounds,
  farm: Farm,
  today: Date,
) -> Bool {
  (some(visit), some(trimmed)) = (inside(was), inside(now)) else return true
  visit.status is not :booked
    or visit.day != today
    or keeps_open_ponds(visit.route, trimmed.route, before, farm, today)
}

// Whether a route has kept just the ponds that were open before the change, and still are.
spec fn keeps_open_ponds(was: [Text], now: [Text], before: Grounds, farm: Farm, day: Date) -> Bool {
  opaque
  every pond: Text {
    was_open = before.ranks.has(pond) and not is_restricted(before.restrictions, pond, day)
    now.has(pond) == (was.has(pond) and was_open and farm.is_open(pond, day))
  }
}
