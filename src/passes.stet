// A visit as it's shown, to its dealer or to the staff.
import time { Date }
import server/backend { Now, User }
import ../share/varieties { Variety }
import ./access
import ./account
import ./calendar
import ./closures
import ./right_routes { farm_of, inside }
import ./routing { Grounds }
import ./state { State, Visit }

pub type Status = state.VisitStatus

pub data Stop { key id: Text, name: Text, variety: Variety, about: Text }

// `left_out` names the ponds that were asked for and aren't on the route. It never says why.
pub data Pass {
  key id: Text,
  dealer: Text,
  day: Date,
  note: Text,
  status: Status,
  is_past: Bool,
  route: List<Stop>,
  left_out: List<Text>,
  may_change: Bool,
  may_cancel: Bool,
}

export query one(user: User, now: Now, db: State, id: Text) -> Pass {
  claim if succeeds {
    result.id == id and has_safe_route(result, db, calendar.today(now))
  }

  shown(db, closures.grounds(db), user, now, id)
}

// The soonest come first.
export query mine(user: User, now: Now, db: State) -> List<Pass> {
  claim if succeeds {
    every pass in result { has_safe_route(pass, db, calendar.today(now)) }
  }

  grounds = closures.grounds(db)
  ids = db.visits.all_by(it => it.dealer_day).under(user.id).keys()
  ids.map(id => shown(db, grounds, user, now, id))
}

// Whatever was saved, a pass that can still be used has just the open ponds of its route, from the
// most protected to the least. One that's over has the route that was walked.
spec fn has_safe_route(pass: Pass, db: State, today: Date) -> Bool {
  visit = inside(db.visits.row(pass.id)) else return false
  route = pass.route.map(it => it.id)
  pass.day == visit.day
    and pass.is_past == (visit.day < today)
    and if pass.is_past {
      route == visit.route
    } else {
      farm_of(db).is_right_route(visit.route, visit.day, route)
    }
}

// The caller passes `grounds`, so that a list of passes traces the fish just once.
pub fn shown(db: State, grounds: Grounds, user: User, now: Moment, id: Str) -> Pass {
  proved require closures.are_grounds_of(grounds, db)
  claim if succeeds {
    result.id == id and has_safe_route(result, db, calendar.today(now))
  }

  (dealer_id, visit) = access.visit(db, user, id)
  pass_for(db, grounds, user, now, id, dealer_id, visit)
}

// The same, for a caller who has the visit from `access.visit` already.
pub fn pass_for(
  db: State,
  grounds: Grounds,
  user: User,
  now: Moment,
  id: Str,
  dealer_id: Str,
  visit: Visit,
) -> Pass {
  proved require closures.are_grounds_of(grounds, db)
  proved require identical(inside(db.visits.row(id)), some(visit))
  claim result.id == id and has_safe_route(result, db, calendar.today(now))

  today = calendar.today(now)

  // The saved route is out of date if the farm changed while a wrong clock made this visit look
  // past. No pond is added here, since a route gains none on its own day.
  route = if visit.day < today { copy visit.route } else { grounds.route(visit.route, visit.day) }
  left_out = visit.wanted.filter(pond_id => not route.has(pond_id))
  Pass {
    id,
    dealer: account.name_of(db, dealer_id),
    day: visit.day,
    note: visit.note,
    status: visit.status,
    is_past: visit.day < today,
    route: route.map(pond_id => stop(db, pond_id)),
    left_out: if visit.status is :booked { db.pond_names(left_out) } else { [] },
    may_change: access.visit_refusal(user, dealer_id, visit, today, :change) is none,
    may_cancel: access.visit_refusal(user, dealer_id, visit, today, :cancel) is none,
  }
}

pub fn stop(db: State, id: Str) -> Stop {
  pond = db.pond(id)
  Stop { id, name: pond.name, variety: pond.variety, about: pond.about }
}
