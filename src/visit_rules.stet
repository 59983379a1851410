// The part of `State.rules` that's about visits. It judges the saved routes without asking
// routing.stet, so it would catch a mistake there, or a mutation that forgot to replan.
import time { Date }
import server/private_rows
import server/private_rows { Private }
import server/saved_state { Tx }
import ./calendar
import ./capacity
import ./closures
import ./restrictions { Restrictions, is_restricted }
import ./right_routes { are_on_one_day, has_todays_ponds, inside, is_astray, is_rerouting }
import ./roles { Role }
import ./state { State, Visit }
import ./trails { Trail }

// Who may book, change or cancel a visit, and when.
pub fn for_requests(before: State, after: State, edit tx: Tx) {
  today = calendar.today(tx.now)
  kept_visits = tx.keeps_rule(
    "a dealer books and changes only their own visits",
    are_own_visits(before, after, tx),
  )
  proved require kept_visits

  kept_past = tx.keeps_rule("a past visit never changes", past_is_untouched(before, after, today))
  proved require kept_past

  kept_requests = tx.keeps_rule(
    "only its dealer changes a request, and only until the day before",
    requests_are_the_dealers(before, after, tx, today),
  )
  proved require kept_requests

  kept_wanted = tx.keeps_rule("a request is for saved ponds", wanted_ponds_exist(before, after))
  proved require kept_wanted

  kept_cancelings = tx.keeps_rule(
    "only the keeper cancels a visit on its day or for another, and it stays canceled",
    cancelings_are_allowed(before, after, tx, today),
  )
  proved require kept_cancelings
}

fn are_own_visits(before: State, after: State, tx: Tx) -> Bool {
  is_staff = tx.role >= Role.hand.rank()
  after.visits.all_new_values(before.visits, it => it.owner, id => id == tx.user_id)
    and after.visits.all_old_rows(before.visits, it => it.owner == tx.user_id or is_staff)
}

fn past_is_untouched(before: State, after: State, today: Date) -> Bool {
  after.visits.all_changes(before.visits, (_, old_visit, new_visit) => {
    (old_visit is not some(was) or opened(was).day >= today)
      and new_visit is some(now)
      and opened(now).day >= today
  })
}

// A request is its day, its ponds and its note. The staff's changes only ever replan it.
fn requests_are_the_dealers(before: State, after: State, tx: Tx, today: Date) -> Bool {
  after.visits.all_changes(before.visits, (_, old_visit, new_visit) => {
    stored = new_visit else return false
    is_its_dealer = stored.owner == tx.user_id and tx.role < Role.hand.rank()
    earlier = old_visit else return is_its_dealer and opened(stored).status is :booked
    (was, now) = (opened(earlier), opened(stored))
    is_same_request = now.day == was.day and now.wanted == was.wanted and now.note == was.note
    stored.owner == earlier.owner and (is_same_request or (is_its_dealer and was.day > today))
  })
}

fn wanted_ponds_exist(before: State, after: State) -> Bool {
  after.visits.all_changes(before.visits, (_, old_visit, new_visit) => {
    wanted = opened(new_visit else return true).wanted
    (old_visit is some(was) and opened(was).wanted == wanted)
      or wanted.all(id => after.ponds.has(id))
  })
}

fn cancelings_are_allowed(before: State, after: State, tx: Tx, today: Date) -> Bool {
  after.visits.all_changes(before.visits, (_, old_visit, new_visit) => {
    (some(earlier), some(stored)) = (old_visit, new_visit) else return true
    (was, now) = (opened(earlier), opened(stored))
    is_keeper = tx.role >= Role.keeper.rank()
    may_still_change = tx.role < Role.hand.rank() and was.day > today
    was.status is :booked and match now.status {
      :booked => true
      :canceled_by_dealer =>
        earlier.owner == tx.user_id and (may_still_change or is_keeper) and now.route.is_empty()
      :canceled_by_farm(_) => is_keeper and now.route.is_empty()
    }
  })
}

// How many visits the farm, a day and a dealer can have.
pub fn for_room(before: State, after: State, edit tx: Tx) {
  today = calendar.today(tx.now)
  tx.guard_rule(
    "a new visit is within the farm's limits",
    new_visits_have_room(before, after, today),
  )

  kept_days = tx.keeps_rule("no visit is added to a full day", days_have_room(before, after))
  proved require kept_days

  // No mutation gives a dealer two tours on one day.
  if not tx.skips_proof {
    proved require every id: Text {
      every other: Text {
        if are_on_one_day(after, id, other) { are_on_one_day(before, id, other) }
      }
    }
  }
}

// Only a new visit is tested, so a farm that's over a limit can still replan and cancel.
fn new_visits_have_room(before: State, after: State, today: Date) -> Bool {
  after.visits.all_changes(before.visits, (_, old_visit, new_visit) => {
    (none, some(stored)) = (old_visit, new_visit) else return true
    load = capacity.load(after, stored.owner, today)
    load.farm <= capacity.most_for_the_farm
      and load.dealer <= capacity.most_for_a_dealer
      and load.with_canceled <= capacity.most_with_canceled
  })
}

// Only a visit that comes to a day is tested, so those on a day that's over the limit can stay.
fn days_have_room(before: State, after: State) -> Bool {
  after.visits.all_new_values(
    before.visits,
    it => opened(it).day,
    day => capacity.booked_on(after, day) <= capacity.most_for_a_day,
  )
}

// Which ponds a route has, and in what order.
pub fn for_routes(before: State, after: State, edit tx: Tx) {
  today = calendar.today(tx.now)
  tx.guard_rule(
    "a route that may have been walked is remembered",
    walked_routes_are_kept(before, after, today),
  )

  kept_losses = tx.keeps_rule(
    "on its own day, a route gains no pond",
    todays_routes_gain_nothing(before, after, today),
  )
  proved require kept_losses

  tx.guard_rule(
    "an upcoming route has just its open ponds, the most protected first",
    routes_are_safe(before, after, today),
  )

  // These prove the two guards above: no mutation puts a route wrong, or forgets one that may have
  // been walked. They go by what NOTES.md says, and not by the code that the guards run.
  if not tx.skips_proof {
    proved require every id: Text {
      if not is_astray(before, id, today) { not is_astray(after, id, today) }
    }

    proved require every id: Text { has_todays_ponds(before, after, id, today) }

    proved require every id: Text {
      if inside(before.visits.row(id)) is some(was) and was.day == today {
        inside(after.visits.row(id)) is some(now) and is_rerouting(was, now, today)
      }
    }
  }
}

// The keeper's list of whose boots were at a pond rests on this.
fn walked_routes_are_kept(before: State, after: State, today: Date) -> Bool {
  after.visits.all_changes(before.visits, (_, old_visit, new_visit) => {
    (some(earlier), some(stored)) = (old_visit, new_visit) else return true
    (was, now) = (opened(earlier), opened(stored))
    was.day != today
      or (keeps_trail(now.trail, was.trail)
        and (now.route == was.route or has_route(now.trail, was.route)))
  })
}

fn keeps_trail(now: Trail, was: Trail) -> Bool {
  for place, stop in was.stops {
    kept = now.stops.get(place) else return false
    if kept.pond != stop.pond or not kept.onward.has_all(stop.onward) { return false }
  }

  true
}

fn has_route(trail: Trail, route: [Text]) -> Bool {
  var places = List<Int>()
  for pond in route {
    place = trail.stops.find_where(stop => stop.pond == pond) else return false
    places.push(place)
    if not places.all(sooner => trail.stops[sooner].onward.has(place)) { return false }
  }

  true
}

// The dealer may have set out, and would bring their boots from any pond to the one that joined.
fn todays_routes_gain_nothing(before: State, after: State, today: Date) -> Bool {
  after.visits.all_changes(before.visits, (_, old_visit, new_visit) => {
    (some(earlier), some(stored)) = (old_visit, new_visit) else return true
    (was, now) = (opened(earlier), opened(stored))
    was.day != today or now.route.all(id => was.route.has(id))
  })
}

fn routes_are_safe(before: State, after: State, today: Date) -> Bool {
  is_same_farm = after.ponds.all_changes(before.ponds, (_, _, _) => false)
    and after.moves.all_changes(before.moves, (_, _, _) => false)
    and after.quarantines.all_changes(before.quarantines, (_, _, _) => false)
  if is_same_farm {
    return after.visits.all_changes(before.visits, (id, _, row) => {
      visit = opened(row else return true)
      restrictions = closures.restrictions(after)
      is_safe(after, restrictions, visit, choices(before, restrictions, id, visit, today))
    })
  }

  (were_closed, restrictions) = (closures.restrictions(before), closures.restrictions(after))
  upcoming = after.visits.all_by(it => it.booked_day).from(today.day_number()).to_list()
  upcoming.all(((id, stored)) => {
    visit = opened(stored)
    is_safe(after, restrictions, visit, choices(before, were_closed, id, visit, today))
  })
}

// The ponds that a visit's route should have after a change, if they're open then.
fn choices(
  before: State,
  were_closed: Restrictions,
  id: Str,
  visit: Visit,
  today: Date,
) -> List<Text> {
  if visit.day == today and before.visits.get(id) is some(earlier) {
    was = opened(earlier)
    if was.day == today { return open_among(was.route, before, were_closed, today) }
  }

  visit.wanted
}

fn open_among(ids: [Text], db: State, restrictions: Restrictions, day: Date) -> List<Text> {
  ids.filter(
    id => db.ponds.get(id)?.is_on_tour == true and not is_restricted(restrictions, id, day)
  )
}

fn is_safe(db: State, restrictions: Restrictions, visit: Visit, choices: [Text]) -> Bool {
  if visit.status is not :booked { return visit.route.is_empty() }
  open = open_among(choices, db, restrictions, visit.day)
  if visit.route.sorted() != open.sorted() { return false }
  ranks = visit.route.map(id => db.pond(id).rank)
  ranks == ranks.sorted() and Set.of(ranks).size == ranks.size
}

fn opened(stored: Private<Visit>) -> Visit {
  stored.read(private_rows.read_as(stored.owner)) else panic("its owner can read it")
}
