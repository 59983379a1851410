// The ponds as a dealer sees them.
import time { Date }
import server/backend { Now, User }
import ./access
import ./calendar
import ./closures
import ./exposure { is_closed }
import ./passes
import ./passes { Stop }
import ./roles { Role }
import ./state { State }

pub data TourPond { stop: Stop, closed_from: Date? }

// The most protected come first. A pond that's closed already says today, since the real day would
// tell a dealer when fish were moved.
export query ponds(user: User, now: Now, db: State) -> List<TourPond> {
  claim succeeds == (user.role < Role.hand.rank())
  claim if succeeds {
    every id: Text {
      (any pond in result { pond.stop.id == id }) == (db.ponds.row(id)?.is_on_tour == true)
    }
  }

  // Each day says just when the pond is closed from today on, and so nothing about the past.
  claim if succeeds {
    every pond in result {
      (pond.closed_from is not some(first) or first >= calendar.today(now)) and every day: Date {
        if day >= calendar.today(now) {
          (pond.closed_from is some(first) and first <= day)
            == is_closed(db.quarantines, db.moves, pond.stop.id, day)
        }
      }
    }
  }

  access.permit(user.role, :visit)
  restrictions = closures.restrictions(db)
  on_tour = db.ranking().filter(id => db.pond(id).is_on_tour)
  prove every id: Text { on_tour.has(id) == (db.ponds.row(id)?.is_on_tour == true) }
  on_tour.map(id => TourPond {
    stop: passes.stop(db, id),
    closed_from: restrictions.get(id).map(day => max(day, calendar.today(now))),
  })
}
