// A dealer's requests for visits.
import calls
import calls { Edit, Seen }
import time
import time { Date }
import server/backend { Now, Tx, User }
import server/private_rows { Private }
import ./access
import ./calendar
import ./capacity
import ./closures
import ./right_routes { farm_of, inside, is_rerouting, is_tour, is_upcoming }
import ./roles { Role }
import ./state { Note, State, Visit, VisitStatus }
import ./visit_mail

// `wanted` has ponds' ids.
pub data Request { day: Date, wanted: List<Text>, note: Note }

export mutation request(_: User, edit db: State, edit tx: Tx, request: Request) -> Text {
  // A dealer is refused only for the day, for lack of room, or if none of the ponds is open.
  spec has_room = capacity.load(old db, old tx.user_id, calendar.today(old tx.now)).has_room()
    and capacity.booked_on(old db, request.day) < 100
  claim if succeeds { has_room }
  claim if old tx.role < Role.hand.rank()
      and has_room
      and is_within_a_year(request.day, calendar.today(old tx.now))
      and (every id: Text { not is_tour(old db, id, old tx.user_id, request.day) })
      and (any pond in request.wanted { farm_of(old db).is_open(pond, request.day) }) {
    succeeds
  }

  claim if succeeds {
    old tx.role < Role.hand.rank() and is_booked_as_asked(db, old tx, result, request)
  }

  claim if succeeds {
    not (old db).visits.has(result) and changes_only_visit(old db, db, result)
  }

  access.permit(tx.role, :visit)
  id = tx.new_id()
  check_day(db, tx, id, request.day)
  capacity.load(db, tx.user_id, calendar.today(tx.now)).check_room()
  capacity.check_room_on(db, request.day)
  visit = planned(db, request)
  spec saved = visit
  db.visits.insert(id, Private(tx.user_id, visit))
  prove identical(inside(db.visits.row(id)), some(saved))
    and identical(farm_of(db), farm_of(old db))
  prove is_as_asked(db, saved, request)
  id
}

fn Request.new(visit: Visit) -> Request {
  Request { day: visit.day, wanted: visit.wanted, note: visit.note }
}

// What the form for changing a visit starts from.
export query to_change(user: User, now: Now, db: State, id: Text) -> Request {
  Request(access.visit_to(:change, db, user, id, calendar.today(now)).1)
}

export mutation change(
  user: User,
  edit db: State,
  edit tx: Tx,
  id: Text,
  change: Edit<Request>,
) -> Request {
  claim if succeeds { is_booked_as_asked(db, old tx, id, result) }
  claim if succeeds { changes_only_visit(old db, db, id) }
  claim if succeeds {
    user.role < Role.hand.rank()
      and (old db).visits.row(id)?.owner == user.id
      and inside((old db).visits.row(id)) is some(was)
      and was.status is :booked
      and was.day > calendar.today(old tx.now)
  }

  (_, saved) = access.visit_to(:change, db, user, id, calendar.today(tx.now))
  wish = change.over(Request(saved))
  check_day(db, tx, id, wish.day)
  if wish.day != saved.day { capacity.check_room_on(db, wish.day) }
  visit = planned(db, wish)
  db.visits.put(id, Private(tx.user_id, visit))
  prove identical(inside(db.visits.row(id)), some(visit))
    and identical(farm_of(db), farm_of(old db))
  prove every pond in visit.wanted { db.ponds.has(pond) }
  Request(visit)
}

// A visit as it was shown. If it has moved to another day since, it isn't canceled.
pub data Booking { id: Text, day: Date }

export mutation cancel(
  user: User,
  edit db: State,
  edit tx: Tx,
  seen: Seen<Booking>,
  reason: Note = "",
) {
  spec was = (old db).visits.row(seen.value.id)
  claim if succeeds {
    is_canceling(user, calendar.today(old tx.now), was, db.visits.row(seen.value.id))
  }

  claim if succeeds { changes_only_visit(old db, db, seen.value.id) }

  id = seen.value.id
  today = calendar.today(tx.now)
  (dealer_id, saved) = access.visit_to(:cancel, db, user, id, today)
  seen.check_unchanged(Booking { id, day: saved.day })
  status: VisitStatus = if dealer_id == user.id {
    :canceled_by_dealer
  } else {
    :canceled_by_farm(reason)
  }

  db.visits.put(id, Private(dealer_id, Visit { ..saved.rerouted([], today), status }))
  if dealer_id != user.id { visit_mail.notify(edit tx, dealer_id, id) }
}

fn check_day(db: State, tx: Tx, visit_id: Str, day: Date) {
  claim succeeds
    == (is_within_a_year(day, calendar.today(tx.now))
      and every id: Text { id == visit_id or not is_tour(db, id, tx.user_id, day) })

  days_ahead = time.days_between(calendar.today(tx.now), day)
  if days_ahead < 0 {
    fail calls.invalid("That day has already passed in Japan.", field: "day")
  }

  if days_ahead > 365 {
    fail calls.invalid("Choose a day within the next year.", field: "day")
  }

  if db.visits.find(it => it.booking, (tx.user_id, day)) is some((id, _)) and id != visit_id {
    fail calls.invalid("You already have a visit on that day.", field: "day")
  }

  if db.visits.all_with_key(it => it.tour, (tx.user_id, day)).keys().any(id => id != visit_id) {
    fail calls.invalid("The farm canceled your tour for today. Choose another day.", field: "day")
  }
}

// The page never sends a route. It's planned from the farm as it is now, whatever the dealer's
// screen showed, and a pond that's closed stays in `wanted` in case it reopens before the day.
fn planned(db: State, request: Request) -> Visit {
  claim succeeds == any pond in request.wanted { farm_of(db).is_open(pond, request.day) }
  claim if succeeds { is_as_asked(db, result, request) }
  claim if succeeds {
    farm_of(db).is_right_route(result.wanted, result.day, result.route)
  }

  if request.wanted.is_empty() {
    fail calls.invalid("Choose at least one pond.", field: "wanted")
  }

  wanted = db.ranking().filter(id => request.wanted.has(id))
  route = closures.grounds(db).route(wanted, request.day)
  if route.is_empty() {
    fail calls.invalid("None of those ponds is open on that day.", field: "wanted")
  }

  prove request.wanted.has(route[0]) and farm_of(db).is_open(route[0], request.day)
  Visit { day: request.day, wanted, note: request.note, route }
}

spec fn is_booked_as_asked(db: State, tx: Tx, id: Str, request: Request) -> Bool {
  db.visits.row(id)?.owner == tx.user_id
    and inside(db.visits.row(id)) is some(visit)
    and is_as_asked(db, visit, request)
    and visit.day >= calendar.today(tx.now)
    and farm_of(db).is_right_route(visit.wanted, visit.day, visit.route)
}

// Whether an upcoming visit has only lost its route and been marked with who canceled it, by
// someone who may.
spec fn is_canceling(
  user: User,
  today: Date,
  before: Private<Visit>?,
  after: Private<Visit>?,
) -> Bool {
  was = inside(before) else return false
  now = inside(after) else return false
  is_own = before?.owner == user.id
  may_cancel =
    user.role >= Role.keeper.rank() or (is_own and user.role < Role.hand.rank() and was.day > today)
  is_marked = if is_own {
    now.status is :canceled_by_dealer
  } else {
    now.status is :canceled_by_farm(_)
  }

  is_upcoming(was, today)
    and may_cancel
    and is_marked
    and after?.owner == before?.owner
    and now.route.is_empty()
    and is_rerouting(was, now, today)
}

// An id that no pond has is dropped.
spec fn is_as_asked(db: State, visit: Visit, request: Request) -> Bool {
  visit.status is :booked
    and visit.day == request.day
    and visit.note == request.note
    and visit.trail.stops.is_empty()
    and every pond: Text {
      visit.wanted.has(pond) == (request.wanted.has(pond) and db.ponds.has(pond))
    }
}

spec fn changes_only_visit(before: State, after: State, id: Str) -> Bool {
  identical(after, State { ..before, visits: after.visits })
    and after.visits.differs_only_at(before.visits, id)
}

spec fn is_within_a_year(day: Date, today: Date) -> Bool {
  day >= today and time.days_between(today, day) <= 365
}
