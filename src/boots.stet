// The visits that a quarantine bears on: those that it trims, and those that came before it was
// set.
import time { Date }
import server/backend { Staff }
import ./access
import ./account
import ./state { State }
import ./tracing { Trace, is_exposed }

// `exposed` names the traced ponds, and `went_on_to` the others that may have come after one.
pub data Visitor {
  key visit_id: Text,
  dealer: Text,
  day: Date,
  exposed: List<Text>,
  went_on_to: List<Text> = [],
}

// The upcoming visits that lose a pond, the soonest first.
pub fn trimmed(staff: Staff, db: State, traced: Trace, today: Date) -> List<Visitor> {
  db.visits
    .all_by(it => it.booked_day)
    .from(today.day_number())
    .to_list()
    .filter_map(((visit_id, stored)) => {
      visit = access.any_visit(staff, stored)
      lost = visit.wanted.filter(id => is_exposed(traced, id, visit.day))
      if lost.is_empty() { return none }
      dealer = account.name_of(db, stored.owner)
      some(Visitor { visit_id, dealer, day: visit.day, exposed: db.pond_names(lost) })
    })
}

// The dealers who may have stood at a pond while it was exposed, the earliest first.
pub fn visitors(staff: Staff, db: State, traced: Trace, today: Date) -> List<Visitor> {
  since = traced.map((_, exposures) => exposures[0].period.from).min() else return []
  db.visits
    .all_by(it => it.day)
    .from(since)
    .through(today)
    .to_list()
    .filter_map(((visit_id, stored)) => {
      visit = access.any_visit(staff, stored)
      walked = visit.walked_from(today, id => is_exposed(traced, id, visit.day))
      if walked.is_empty() { return none }
      some(Visitor {
        visit_id,
        dealer: account.name_of(db, stored.owner),
        day: visit.day,
        exposed: db.pond_names(walked.filter(id => is_exposed(traced, id, visit.day))),
        went_on_to: db.pond_names(walked.filter(id => not is_exposed(traced, id, visit.day))),
      })
    })
}
