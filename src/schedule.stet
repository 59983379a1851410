// Every dealer's visits, for the staff.
import fields
import time { Date }
import server/backend { Now, Staff, User }
import ./calendar
import ./closures
import ./passes
import ./passes { Pass }
import ./quarantines
import ./quarantines { InForce }
import ./state { State }

// `open_count` is how many ponds a dealer could see today. The soonest visits come first.
pub data Overview {
  pond_count: Int,
  open_count: Int,
  upcoming: List<Pass>,
  in_force: List<InForce>,
}

export query overview(staff: Staff, now: Now, db: State) -> Overview {
  today = calendar.today(now)
  ids = db.upcoming(today)
  Overview {
    pond_count: db.ponds.size(),
    open_count: closures.grounds(db).route(db.ranking(), today).size,
    upcoming: ids.map(id => passes.one(User.of_staff(staff), now, db, id)),
    in_force: quarantines.in_force(staff, db),
  }
}

pub type Standing = booked | trimmed | over | canceled

pub data ListedVisit {
  id: Text,
  day: Date,
  dealer: Text,
  standing: Standing,
  route: Text,
  note: Text,
}

pub ListedVisit is fields.Fields

export query all(staff: Staff, now: Now, db: State) -> List<ListedVisit> {
  db.visits.all().keys().map(id => listed(passes.one(User.of_staff(staff), now, db, id)))
}

fn listed(pass: Pass) -> ListedVisit {
  ListedVisit {
    id: pass.id,
    day: pass.day,
    dealer: pass.dealer,
    standing: standing(pass.status is :booked, pass.is_past, pass.left_out.is_empty()),
    route: pass.route.map(stop => stop.name).join(" → "),
    note: pass.note,
  }
}

table standing(is_booked: Bool, is_past: Bool, is_whole: Bool) -> Standing {
  false | _     | _     => :canceled
  true  | true  | _     => :over
  true  | false | true  => :booked
  true  | false | false => :trimmed
}
