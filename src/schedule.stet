// Every dealer's visits, for the staff.
import fields
import time { Date }
import server/backend { Now, Staff, User }
import ./calendar
import ./capacity
import ./closures
import ./passes
import ./passes { Pass }
import ./quarantines
import ./quarantines { InForce }
import ./releases
import ./releases { Prospects }
import ./state { State }

const most_later_visits = 6

// `open_count` is how many ponds a dealer could see today. `next` has the soonest of the later
// visits.
pub data Overview {
  pond_count: Int,
  open_count: Int,
  later_count: Int,
  trimmed_count: Int,
  todays: List<Pass>,
  next: List<Pass>,
  in_force: List<InForce>,
  prospects: Prospects,
}

export query overview(staff: Staff, now: Now, db: State) -> Overview {
  (user, today) = (User.of_staff(staff), calendar.today(now))
  (ids, grounds) = (db.upcoming(today), closures.grounds(db))
  todays_count = capacity.booked_on(db, today)
  (todays, later) = (ids[..todays_count], ids[todays_count..])
  sources = closures.sources(db)
  Overview {
    pond_count: db.ponds.size(),
    open_count: grounds.route(db.ranking(), today).size,
    later_count: later.size,
    trimmed_count: ids.count(
      id => not passes.shown(db, grounds, user, now, id).left_out.is_empty()
    ),
    todays: todays.map(id => passes.shown(db, grounds, user, now, id)),
    next: later[..min(most_later_visits, later.size)].map(
      id => passes.shown(db, grounds, user, now, id)
    ),
    in_force: quarantines.listed(staff, db, sources, today),
    prospects: releases.prospects(db, sources, today),
  }
}

pub type Standing = booked | trimmed | over | canceled

pub data ListedVisit {
  id: Text,
  day: Date,
  dealer: Text,
  standing: Standing,
  route: Text,
  note: Text,
}

pub ListedVisit is fields.Fields

export query all(staff: Staff, now: Now, db: State) -> List<ListedVisit> {
  (user, grounds) = (User.of_staff(staff), closures.grounds(db))
  db.visits.all().keys().map(id => listed(passes.shown(db, grounds, user, now, id)))
}

fn listed(pass: Pass) -> ListedVisit {
  ListedVisit {
    id: pass.id,
    day: pass.day,
    dealer: pass.dealer,
    standing: standing(pass.status is :booked, pass.is_past, pass.left_out.is_empty()),
    route: pass.route.map(stop => stop.name).join(" → "),
    note: pass.note,
  }
}

table standing(is_booked: Bool, is_past: Bool, is_whole: Bool) -> Standing {
  false | _     | _     => :canceled
  true  | true  | _     => :over
  true  | false | true  => :booked
  true  | false | false => :trimmed
}
