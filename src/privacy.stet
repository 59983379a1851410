// Proves that a dealer's pass gives nothing away. Nothing calls this code. The queries that walk an
// index, and the mutations, are left to the `two_worlds` tests in access.tests.
import calls { CallError }
import error
import server/backend { Now, User }
import server/private_rows { Private }
import ./closures
import ./exposure { is_closed }
import ./passes
import ./passes { Pass }
import ./right_routes { inside }
import ./routing { ignores_other_ponds }
import ./roles { Role }
import ./state { State, Visit }
import ./visits
import ./visits { Request }

// A refusal can tell as much as a reply, so it's compared too.
type Outcome<T> = replied(T) | refused(CallError) | failed(error.Error)

fn outcome<T>(ask: fn() -> T fails CallError | error.Error) -> Outcome<T> {
  :replied(ask() catch failure {
    return match failure {
      CallError(refusal) => :refused(refusal)
      error.Error(fault) => :failed(fault)
    }
  })
}

fn replies(user: User, now: Now, db: State, id: Text) -> (Outcome<Pass>, Outcome<Request>) {
  (outcome(() => passes.one(user, now, db, id)), outcome(() => visits.to_change(user, now, db, id)))
}

// Adding, changing or removing another dealer's visit makes no difference, whichever id is asked
// for.
pub fn hides_other_visits(
  edit db: State,
  user: User,
  now: Now,
  asked_id: Text,
  id: Text,
  other: Private<Visit>?,
) -> ProofOnly<Bool> fails nothing {
  claim result

  is_their_own = db.visits.get(id)?.owner == user.id or other?.owner == user.id
  if is_their_own or user.role >= Role.hand.rank() { return proof_only(true) }
  before = replies(user, now, db, asked_id)
  match other {
    some(visit) => db.visits.put(id, visit)
    none => db.visits.remove(id)
  }

  after = replies(user, now, db, asked_id)
  proof_only(identical(before, after))
}

// It makes no difference which quarantines, releases, tests and moves there are, if they close the
// same ponds of the saved route.
pub fn hides_why_ponds_are_closed(
  edit db: State,
  user: User,
  now: Now,
  asked_id: Text,
  other: State,
) -> ProofOnly<Bool> fails nothing {
  claim if closes_alike(old db, other, asked_id) { result }

  if user.role >= Role.hand.rank() { return proof_only(true) }
  before = replies(user, now, db, asked_id)
  spec grounds = closures.grounds(db)
  db.moves = copy other.moves
  db.quarantines = copy other.quarantines
  db.cleared = copy other.cleared
  db.tests = copy other.tests
  db.sick_counts = copy other.sick_counts
  proof {
    if inside(db.visits.row(asked_id)) is some(visit) and closes_alike(old db, other, asked_id) {
      ignores_other_ponds(grounds, closures.grounds(db), visit.route, visit.day)
    }
  }

  after = replies(user, now, db, asked_id)

  // Without this step, the proof takes a long search.
  prove if closes_alike(old db, other, asked_id)
      and before.0 is :replied(was)
      and after.0 is :replied(still) {
    was.route == still.route and was.left_out == still.left_out
  }

  proof_only(identical(before, after))
}

spec fn closes_alike(db: State, other: State, visit_id: Str) -> Bool {
  visit = inside(db.visits.row(visit_id)) else return true
  every pond in visit.route {
    is_closed(db.quarantines, db.moves, pond, visit.day)
      == is_closed(other.quarantines, other.moves, pond, visit.day)
  }
}
