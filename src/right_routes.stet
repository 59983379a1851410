// What NOTES.md asks of a saved route, for claims. It mustn't use the code that plans one.
import time { Date }
import server/private_rows
import server/private_rows { Private }
import server/store
import ./exposure { MoveTable, QuarantineTable, closes, is_closed, logged }
import ./state { Pond, State, Visit }
import ./tracing { reaches_own_pond }

// The tables that a route depends on.
pub spec data Farm {
  ponds: store.Table<Text, Pond>,
  moves: MoveTable,
  quarantines: QuarantineTable,
}

pub spec fn farm_of(db: State) -> Farm {
  Farm { ponds: db.ponds, moves: db.moves, quarantines: db.quarantines }
}

// Whether dealers may go to this pond on this day.
pub spec fn Farm.is_open(self, pond: Str, day: Date) -> Bool {
  @ponds.row(pond)?.is_on_tour == true and not is_closed(@quarantines, @moves, pond, day)
}

// Just the open ponds that were asked for, each once, from the most protected to the least.
pub spec fn Farm.is_right_route(self, wanted: [Text], day: Date, route: [Text]) -> Bool {
  opaque
  (every pond: Text {
    route.has(pond) == (wanted.has(pond) and @is_open(pond, day))
  })
    and every later in 0..route.size {
      every sooner in 0..later {
        route[sooner] != route[later] and @rank(route[sooner]) <= @rank(route[later])
      }
    }
}

spec fn Farm.rank(self, pond: Str) -> Int { @ponds.row(pond)?.rank else 0 }

pub spec fn inside(row: Private<Visit>?) -> Visit? {
  stored = try row
  stored.read(private_rows.read_as(stored.owner))
}

pub spec fn is_upcoming(visit: Visit, today: Date) -> Bool {
  visit.status is :booked and visit.day >= today
}

// Whether this is an upcoming visit whose route is wrong. Which ponds one should have on its own
// day depends on what it had before, so that's left to `has_todays_ponds`.
pub spec fn is_astray(db: State, id: Str, today: Date) -> Bool {
  visit = inside(db.visits.row(id)) else return false
  choices = if visit.day == today { visit.route } else { visit.wanted }
  is_upcoming(visit, today) and not farm_of(db).is_right_route(choices, visit.day, visit.route)
}

// Whatever has been released, no right route has a pond whose own quarantine has begun.
pub proof fn keeps_routes_out(db: State, pond: Str, today: Date) {
  require db.quarantines.row(pond) is some(quarantine) and quarantine.since <= today
  claim every id: Text {
    if inside(db.visits.row(id)) is some(visit)
        and is_upcoming(visit, today)
        and not is_astray(db, id, today) {
      not visit.route.has(pond)
    }
  }

  prove every day: Date {
    if day >= today { closes(db.quarantines, db.moves, pond, pond, day) }
  } by {
    if db.quarantines.row(pond) is some(it) and day >= today {
      reaches_own_pond(it.origin(pond), logged(db.moves), day)
    }
  }
}

// A saved route can have a pond that's closed, after a wrong clock, but its pass doesn't show that.
pub spec fn is_on_pass(db: State, id: Str, pond: Str) -> Bool {
  inside(db.visits.row(id)) is some(visit)
    and visit.route.has(pond)
    and farm_of(db).is_open(pond, visit.day)
}

// Whether a change leaves a visit for today with just the open ponds that its pass had before, or
// if it has only now been booked for today, those that it asks for.
pub spec fn has_todays_ponds(before: State, after: State, id: Str, today: Date) -> Bool {
  visit = inside(after.visits.row(id)) else return true
  has_begun = inside(before.visits.row(id))?.day == today
  visit.status is not :booked or visit.day != today or every pond: Text {
    is_choice = if has_begun { is_on_pass(before, id, pond) } else { visit.wanted.has(pond) }
    is_on_pass(after, id, pond) == (is_choice and farm_of(after).is_open(pond, today))
  }
}

// Whether this visit will take the dealer to some ponds on this day, or may have done already.
pub spec fn is_tour(db: State, id: Str, dealer_id: Str, day: Date) -> Bool {
  db.visits.row(id)?.owner == dealer_id
    and inside(db.visits.row(id)) is some(visit)
    and visit.day == day
    and (visit.status is :booked or not visit.trail.stops.is_empty())
}

// Whether these are two tours by one dealer on one day, which would take their boots back up the
// ranking.
pub spec fn are_on_one_day(db: State, id: Str, other: Str) -> Bool {
  id != other
    and db.visits.row(id) is some(stored)
    and inside(stored) is some(visit)
    and is_tour(db, id, stored.owner, visit.day)
    and is_tour(db, other, stored.owner, visit.day)
}

// Whether the request is the same, and no route that the dealer may have walked is forgotten.
pub spec fn is_rerouting(was: Visit, now: Visit, today: Date) -> Bool {
  now.day == was.day
    and now.wanted == was.wanted
    and now.note == was.note
    and now.trail.has_trail(was.trail)
    and (was.day != today or now.route == was.route or now.trail.has_route(was.route))
}
