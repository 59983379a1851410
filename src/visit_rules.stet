// The part of `State.rules` that looks inside visits. It judges the saved routes without asking
// routing.stet, so it would catch a mistake there, or a mutation that forgot to replan.
import time { Date }
import server/private_rows
import server/private_rows { Private }
import ./closures
import ./restrictions { Restrictions, is_restricted }
import ./state { State, Visit }

pub fn past_is_untouched(before: State, after: State, today: Date) -> Bool {
  after.visits.all_changes(before.visits, (_, old_visit, new_visit) => {
    (old_visit is not some(was) or opened(was).day >= today)
      and new_visit is some(now)
      and opened(now).day >= today
  })
}

pub fn routes_are_safe(before: State, after: State, today: Date) -> Bool {
  is_same_farm = after.ponds.all_changes(before.ponds, (_, _, _) => false)
    and after.moves.all_changes(before.moves, (_, _, _) => false)
    and after.quarantines.all_changes(before.quarantines, (_, _, _) => false)
  if is_same_farm {
    return after.visits.all_changes(before.visits, (_, _, visit) => {
      visit is not some(stored) or is_safe(after, closures.restrictions(after), opened(stored))
    })
  }

  restrictions = closures.restrictions(after)
  upcoming = after.visits.all_by(it => it.booked_day).from(today.day_number()).values()
  upcoming.all(stored => is_safe(after, restrictions, opened(stored)))
}

fn is_safe(db: State, restrictions: Restrictions, visit: Visit) -> Bool {
  if visit.status is not :booked { return visit.route.is_empty() }
  open = visit.wanted.filter(id => {
    db.ponds.get(id)?.is_on_tour == true and not is_restricted(restrictions, id, visit.day)
  })

  if visit.route.sorted() != open.sorted() { return false }
  ranks = visit.route.map(id => db.pond(id).rank)
  ranks == ranks.sorted()
}

fn opened(stored: Private<Visit>) -> Visit {
  stored.read(private_rows.read_as(stored.owner)) else panic("its owner can read it")
}
