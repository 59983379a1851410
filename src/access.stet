// Who may do what. Exports ask here, and don't test the user themselves, except that one which
// takes `Staff` is closed to dealers.
import calls
import time { Date }
import server/backend { Staff, User }
import server/private_rows
import server/private_rows { Private }
import ./right_routes { inside }
import ./roles
import ./roles { Role }
import ./state { Note, PondTest, Quarantine, State, Visit }

pub table Action   | refusal: Str {
  keep_ponds       | "Only the keeper can add, edit or rank ponds."
  quarantine       | "Only the keeper can set or lift a quarantine."
  visit            | "Only dealers can request a visit."
  remove_moves     | "Only the keeper can remove a move."
  keep_tests       | "Only the keeper can record or remove a test."
  release          | "Only the keeper can release a pond."
  cancel_any_visit | "Only the keeper can cancel a dealer's visit."
  give_roles       | "Only the keeper can give someone a role."
  readmit          | "Only the keeper can let a disabled account back in."
}

table may(role: Role, action: Action) -> Bool {
  :dealer | :visit => true
  _       | :visit => false
  :keeper | _      => true
  _       | _      => false
}

// The page asks this too, so it offers only what the server would allow.
pub fn allowed(rank: Int) -> List<Action> {
  Action.all.filter(action => may(roles.with_rank(rank), action))
}

pub fn permit(rank: Int, action: Action) {
  if not may(roles.with_rank(rank), action) { fail calls.forbidden(action.refusal) }
}

// The owner of what's private to the staff.
pub const farm_id = "farm"

pub fn reason(_: Staff, quarantine: Quarantine) -> Note {
  quarantine.reason.read(private_rows.read_as(farm_id)) else panic("the farm owns every reason")
}

pub fn test_note(_: Staff, saved: PondTest) -> Note {
  saved.note.read(private_rows.read_as(farm_id)) else panic("the farm owns every test's note")
}

// Returns a visit and its dealer's id. To another dealer, it's as if it didn't exist.
pub fn visit(db: State, user: User, id: Str) -> (Text, Visit) {
  claim succeeds
    == (db.visits.row(id) is some(row) and (row.owner == user.id or user.role >= Role.hand.rank()))
  claim if succeeds {
    db.visits.row(id)?.owner == result.0 and identical(inside(db.visits.row(id)), some(result.1))
  }

  stored = db.visits.get(id) else fail calls.not_found("There's no such visit.")
  reader = private_rows.read_as(if user.role >= Role.hand.rank() { stored.owner } else { user.id })
  (stored.owner, stored.read(reader) else fail calls.not_found("There's no such visit."))
}

pub fn any_visit(_: Staff, stored: Private<Visit>) -> Visit {
  stored.read(private_rows.read_as(stored.owner)) else panic("its owner can read it")
}

// For its dealer's mail, which no user sends. The indexes give any code a visit's day too.
pub fn day_of(stored: Private<Visit>) -> Date {
  (stored.read(private_rows.read_as(stored.owner)) else panic("its owner can read it")).day
}

pub type VisitAction = change | cancel

// Returns why `user` may not do this to a dealer's visit, or none if they may.
pub fn visit_refusal(
  user: User,
  dealer_id: Str,
  saved: Visit,
  today: Date,
  action: VisitAction,
) -> Str? {
  spec is_its_dealer = dealer_id == user.id and user.role < Role.hand.rank()
  spec keeper_cancels = action is :cancel and user.role >= Role.keeper.rank()
  claim (result is none)
    == (saved.status is :booked
      and (is_its_dealer and saved.day > today or keeper_cancels and saved.day >= today))

  if saved.status is not :booked { return "That visit has been canceled." }
  if saved.day < today { return "That visit is over." }
  if action is :cancel and may(roles.with_rank(user.role), :cancel_any_visit) { return none }
  if dealer_id != user.id { return "That isn't your visit." }
  if not may(roles.with_rank(user.role), :visit) {
    return "Only the keeper can cancel it now that you work here."
  }

  // They may have begun the tour, and a new route could take them back to a protected pond.
  if saved.day == today {
    "On the day of a visit, please speak to the keeper instead."
  } else {
    none
  }
}

// Returns a visit and its dealer's id, if `user` may do this to it.
pub fn visit_to(action: VisitAction, db: State, user: User, id: Str, today: Date) -> (Text, Visit) {
  (dealer_id, saved) = visit(db, user, id)
  if visit_refusal(user, dealer_id, saved, today, action) is some(why) { fail calls.forbidden(why) }
  (dealer_id, saved)
}
