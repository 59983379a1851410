// Every dealer's visits, for the staff.
import fields
import time { Date }
import server/backend { Now, Staff, User }
import ./access
import ./calendar
import ./capacity
import ./closures
import ./passes
import ./passes { Pass }
import ./ponds
import ./quarantines
import ./quarantines { InForce }
import ./releases
import ./releases { Prospects }
import ./right_routes { inside }
import ./routing { Grounds }
import ./state { State }

const most_later_visits = 6

// `open_count` is how many ponds a dealer could see today. `next` has the soonest of the later
// visits.
pub data Overview {
  pond_count: Int,
  open_count: Int,
  later_count: Int,
  trimmed_count: Int,
  todays: List<Pass>,
  next: List<Pass>,
  in_force: List<InForce>,
  prospects: Prospects,
}

export query overview(staff: Staff, now: Now, db: State) -> Overview {
  (user, today) = (User.of_staff(staff), calendar.today(now))
  (ids, grounds) = (db.upcoming(today), closures.grounds(db))
  todays_count = capacity.booked_on(db, today)
  (todays, later) = (ids[..todays_count], ids[todays_count..])
  sources = closures.sources(db)
  Overview {
    pond_count: db.ponds.size(),
    open_count: grounds.route(db.ranking(), today).size,
    later_count: later.size,
    trimmed_count: ids.count(
      id => not passes.shown(db, grounds, user, now, id).left_out.is_empty()
    ),
    todays: todays.map(id => passes.shown(db, grounds, user, now, id)),
    next: later[..min(most_later_visits, later.size)].map(
      id => passes.shown(db, grounds, user, now, id)
    ),
    in_force: quarantines.listed(staff, db, sources, today),
    prospects: releases.prospects(db, sources, today),
  }
}

pub type VisitStanding = booked | trimmed | over | canceled

// `lost` names the ponds that left its route on its own day.
pub data ListedVisit {
  id: Text,
  day: Date,
  dealer: Text,
  standing: VisitStanding,
  route: Text,
  lost: Text,
  note: Text,
}

pub ListedVisit is fields.Fields

// Given a pond, this has just the visits that had it on their own day, or are later and have it
// now.
export query all(staff: Staff, now: Now, db: State, pond_id: Text? = none) -> List<ListedVisit> {
  // Nobody who may have stood at the pond is missed.
  claim if succeeds and pond_id is some(pond) {
    every id: Text {
      if had_on_its_day(db, id, pond, calendar.today(now)) {
        any row in result { row.id == id }
      }
    }
  }

  if pond_id is some(id) { _ = ponds.find(db, id) }
  (user, grounds) = (User.of_staff(staff), closures.grounds(db))
  db.visits.all().keys().filter_map(id => {
    outing = outing_of(db, grounds, user, now, id)
    if pond_id is some(pond) and not outing.has(pond) { none } else { some(listed(db, outing)) }
  })
}

spec fn had_on_its_day(db: State, id: Str, pond: Str, today: Date) -> Bool {
  visit = inside(db.visits.row(id)) else return false
  (visit.day <= today and visit.route.has(pond))
    or any stop in visit.trail.stops { stop.pond == pond }
}

// A visit's pass, and the ids of the ponds that left its route on its own day.
data Outing { pass: Pass, lost: List<Text> }

fn Outing.has(self, pond: Text) -> Bool { @pass.route.any(it => it.id == pond) or @lost.has(pond) }

fn outing_of(db: State, grounds: Grounds, user: User, now: Moment, id: Str) -> Outing {
  proved require closures.are_grounds_of(grounds, db)
  claim if succeeds {
    result.pass.id == id and every pond: Text {
      if had_on_its_day(db, id, pond, calendar.today(now)) { result.has(pond) }
    }
  }

  (dealer_id, visit) = access.visit(db, user, id)
  pass = passes.pass_for(db, grounds, user, now, id, dealer_id, visit)
  kept = Set.of(pass.route.map(it => it.id))
  lost = visit.walked_from(calendar.today(now), _ => true).filter(pond => not kept.has(pond))
  Outing { pass, lost }
}

fn listed(db: State, outing: Outing) -> ListedVisit {
  Outing { pass, lost } = outing
  ListedVisit {
    id: pass.id,
    day: pass.day,
    dealer: pass.dealer,
    standing: standing(pass.status is :booked, pass.is_past, pass.left_out.is_empty()),
    route: pass.route.map(stop => stop.name).join(" → "),
    lost: db.pond_names(lost).join(", "),
    note: pass.note,
  }
}

table standing(is_booked: Bool, is_past: Bool, is_whole: Bool) -> VisitStanding {
  false | _     | _     => :canceled
  true  | true  | _     => :over
  true  | false | true  => :booked
  true  | false | false => :trimmed
}
