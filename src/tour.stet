// The ponds as a dealer sees them.
import time { Date }
import server/backend { Now, User }
import ./access
import ./calendar
import ./closures
import ./exposure { has_no_release_after, stays_closed }
import ./passes
import ./passes { Stop }
import ./restrictions { closed_from }
import ./right_routes { farm_of, inside }
import ./roles { Role }
import ./state { State }

pub data TourPond { stop: Stop, closed_from: Date? }

export query ponds(user: User, now: Now, db: State) -> List<TourPond> {
  claim succeeds == (user.role < Role.hand.rank())
  claim if succeeds { is_offer(result, db, [], calendar.today(now)) }

  access.permit(user.role, :visit)
  offered(db, [], calendar.today(now))
}

// These include any that the visit asks for and that have left the tour, so that its dealer can
// drop them.
export query ponds_to_change(user: User, now: Now, db: State, id: Text) -> List<TourPond> {
  claim if succeeds {
    db.visits.row(id)?.owner == user.id
      and inside(db.visits.row(id)) is some(visit)
      and is_offer(result, db, visit.wanted, calendar.today(now))
  }

  today = calendar.today(now)
  (_, visit) = access.visit_to(:change, db, user, id, today)
  offered(db, visit.wanted, today)
}

// The most protected come first. A pond that's closed already says today, since the real day would
// tell a dealer when fish were moved.
fn offered(db: State, wanted: [Text], today: Date) -> List<TourPond> {
  claim is_offer(result, db, wanted, today)

  restrictions = closures.restrictions(db)
  ids = db.ranking().filter(id => db.ponds.get(id)?.is_on_tour == true or wanted.has(id))
  prove every id: Text { ids.has(id) == is_offered(db, wanted, id) }
  proof stays_closed(db.quarantines, db.moves, today)
  ids.map(id => TourPond {
    stop: passes.stop(db, id),
    closed_from: if db.pond(id).is_on_tour {
      closed_from(restrictions, id, today).map(day => max(day, today))
    } else {
      some(today)
    },
  })
}

spec fn is_offered(db: State, wanted: [Text], id: Str) -> Bool {
  db.ponds.row(id) is some(pond) and (pond.is_on_tour or wanted.has(id))
}

// Each day is the first on which the pond is closed from today on, and so says nothing about the
// past. The pond stays closed after it, unless a clock that was ahead dated a release in the
// future.
spec fn is_offer(listed: [TourPond], db: State, wanted: [Text], today: Date) -> Bool {
  (every id: Text {
    (any pond in listed { pond.stop.id == id }) == is_offered(db, wanted, id)
  })
    and every pond in listed {
      (pond.closed_from is not some(first) or first >= today) and every day: Date {
        is_shown_closed = pond.closed_from is some(first) and first <= day
        if day >= today
            and (not is_shown_closed
              or pond.closed_from == day
              or has_no_release_after(db.quarantines, today)) {
          is_shown_closed == (not farm_of(db).is_open(pond.stop.id, day))
        }
      }
    }
}
