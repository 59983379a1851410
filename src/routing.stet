// Puts the ponds that a dealer wants in the order that protects the fish.
import time { Date }
import ./restrictions { Restrictions, is_restricted }

// All that a route depends on. `ranks` has just the ponds that are on the tour, by id.
pub data Grounds { ranks: Map<Text, Int>, restrictions: Restrictions }

pub fn Grounds.route(self, wanted: [Text], day: Date) -> List<Text> {
  // Nobody is sent to a restricted pond.
  claim every pond in result { not is_restricted(@restrictions, pond, day) }

  // Boots never go from a pond to one that needs more protection, or back to one that they've left.
  claim every later in 0..result.size {
    every sooner in 0..later {
      @ranks[result[sooner]] <= @ranks[result[later]] and result[sooner] != result[later]
    }
  }

  // While no two ponds have one rank, which `State.invariants` sees to, there's only one such
  // order.
  claim if has_no_ties(@ranks) {
    every later in 0..result.size {
      every sooner in 0..later { @ranks[result[sooner]] < @ranks[result[later]] }
    }
  }

  // The dealer gets every open pond that they asked for, and no others.
  claim every pond: Text {
    result.has(pond)
      == (wanted.has(pond) and @ranks.has(pond) and not is_restricted(@restrictions, pond, day))
  }

  stops =
    @ranks.keys().filter(pond => wanted.has(pond) and not is_restricted(@restrictions, pond, day))
  stops.sorted_by(pond => @ranks[pond])
}

spec fn has_no_ties(ranks: Map<Text, Int>) -> Bool {
  every pond, rank in ranks {
    every other, other_rank in ranks { other == pond or other_rank != rank }
  }
}

// A route depends only on which of its own ponds are restricted on its own day.
pub proof fn ignores_other_ponds(first: Grounds, second: Grounds, wanted: [Text], day: Date) {
  require identical(first.ranks, second.ranks)
  require every pond in wanted {
    is_restricted(first.restrictions, pond, day) == is_restricted(second.restrictions, pond, day)
  }

  claim first.route(wanted, day) == second.route(wanted, day)

  proof filter_same(
    first.ranks.keys(),
    pond => wanted.has(pond) and not is_restricted(first.restrictions, pond, day),
    pond => wanted.has(pond) and not is_restricted(second.restrictions, pond, day),
  )
}
