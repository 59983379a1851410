// The part of `State.rules` that's about the farm's own rows, by subject. All but the one on names
// are proved. `State.invariants` has those that a start checks too, such as that ranks differ.
import time
import time { Date }
import server/saved_state { Tx }
import ./calendar
import ./roles { Role }
import ./state { State }

pub fn for_names(before: State, after: State, edit tx: Tx) {
  only_own_name =
    after.names.all_changes(before.names, (id, _, _) => id == tx.user_id or is_staff(tx))
  tx.guard_rule("only staff can set someone else's name", only_own_name)
}

pub fn for_ponds(before: State, after: State, edit tx: Tx) {
  keeper_has_ponds = after.ponds.all_changes(before.ponds, (_, _, _) => is_keeper(tx))
  kept_ponds = tx.keeps_rule("only the keeper adds, edits or ranks a pond", keeper_has_ponds)
  proved require kept_ponds

  // Most other rows refer to ponds, and `State.pond` panics without one.
  ponds_stay = after.ponds.all_changes(before.ponds, (_, _, new_pond) => new_pond is not none)
  kept_ponds_stay = tx.keeps_rule("no pond is ever removed", ponds_stay)
  proved require kept_ponds_stay
}

pub fn for_moves(before: State, after: State, edit tx: Tx) {
  // Taking a move away can reopen a pond, just as clearing a quarantine does.
  staff_log_moves = after.moves.all_changes(before.moves, (_, old_move, _) => {
    if old_move is none { is_staff(tx) } else { is_keeper(tx) }
  })

  kept_moves = tx.keeps_rule("staff record moves, and only the keeper removes one", staff_log_moves)
  proved require kept_moves

  // Only a new move is tested, so those that are saved may be any age.
  moves_are_recent =
    after.moves.all_new_values(before.moves, it => it.move.day, day => is_recent(day, tx))
  kept_recent = tx.keeps_rule("a new move was made in the last 180 days", moves_are_recent)
  proved require kept_recent
}

pub fn for_quarantines(before: State, after: State, edit tx: Tx) {
  keeper_quarantines = after.quarantines.all_changes(before.quarantines, (_, _, _) => is_keeper(tx))
    and after.cleared.all_changes(before.cleared, (_, _, _) => is_keeper(tx))
  kept_quarantines = tx.keeps_rule("only the keeper sets or lifts a quarantine", keeper_quarantines)
  proved require kept_quarantines
}

pub fn for_tests(before: State, after: State, edit tx: Tx) {
  keeper_has_tests = after.tests.all_changes(before.tests, (_, _, _) => is_keeper(tx))
  kept_tests = tx.keeps_rule("only the keeper records or removes a test", keeper_has_tests)
  proved require kept_tests

  samples_are_recent =
    after.tests.all_new_values(before.tests, it => it.day, day => is_recent(day, tx))
  kept_samples = tx.keeps_rule("a new sample was taken in the last 180 days", samples_are_recent)
  proved require kept_samples
}

pub fn for_sick_results(before: State, after: State, edit tx: Tx) {
  sick_ponds_close = after.tests.all_changes(before.tests, (_, _, new_test) => {
    saved = new_test else return true
    saved.finding is :clean
      or (after.quarantines.get(saved.pond_id) is some(it) and it.since <= saved.day)
  })

  kept_sick = tx.keeps_rule("a sick result is saved with a quarantine", sick_ponds_close)
  proved require kept_sick

  counts_only_rise = after.sick_counts.all_changes(before.sick_counts, (id, _, _) => {
    after.sick_count(id) >= before.sick_count(id)
  })

  sick_results_count = counts_only_rise
    and after.tests.all_changes(before.tests, (_, _, new_test) => {
      saved = new_test else return true
      saved.finding is :clean or after.sick_count(saved.pond_id) > before.sick_count(saved.pond_id)
    })

  kept_counts = tx.keeps_rule("every sick result is counted for good", sick_results_count)
  proved require kept_counts
}

fn is_staff(tx: Tx) -> Bool { tx.role >= Role.hand.rank() }

fn is_keeper(tx: Tx) -> Bool { tx.role >= Role.keeper.rank() }

fn is_recent(day: Date, tx: Tx) -> Bool {
  0 <= time.days_between(day, calendar.today(tx.now)) <= 180
}
