// Follows fish from a quarantined pond, forward in time.
import time { Date }

// `from` and `to` are ponds' ids.
pub data Move { from: Text, to: Text, day: Date }

// The first day on which a pond may have held exposed fish, and the moves that brought them. The
// quarantined pond itself has no moves.
pub data Exposure { day: Date, via: List<Move> }

// By pond id.
pub type Trace = Map<Text, Exposure>

// Whether fish that were in `source` on the day `since` could have made these moves, one after
// another. Moves have no time of day, so two on the same day count in either order.
pub spec fn is_journey(source: Str, since: Date, moves: [Move], via: [Move]) -> Bool {
  every i in 0..via.size {
    moves.has(via[i])
      and via[i].from == pond_after(source, via, i)
      and via[i].day >= day_after(since, via, i)
  }
}

// Where those fish are after `count` of the moves, and when they got there.
spec fn pond_after(source: Str, via: [Move], count: Int) -> Str {
  if 0 < count <= via.size { via[count - 1].to } else { source }
}

spec fn day_after(since: Date, via: [Move], count: Int) -> Date {
  if 0 < count <= via.size { via[count - 1].day } else { since }
}

// Whether such a journey ends at `pond`, on the exposure's day.
pub spec fn explains(
  source: Str,
  since: Date,
  moves: [Move],
  pond: Str,
  exposure: Exposure,
) -> Bool {
  is_journey(source, since, moves, exposure.via)
    and pond == pond_after(source, exposure.via, exposure.via.size)
    and exposure.day == day_after(since, exposure.via, exposure.via.size)
}

// Whether fish that were in `source` on the day `since` could have got to `pond` by `day`.
pub spec fn could_reach(source: Str, since: Date, moves: [Move], pond: Str, day: Date) -> Bool {
  any via: List<Move> {
    is_journey(source, since, moves, via)
      and pond_after(source, via, via.size) == pond
      and day_after(since, via, via.size) <= day
  }
}

pub fn is_exposed(traced: Trace, pond: Str, day: Date) -> Bool {
  claim result == (traced.get(pond) is some(exposure) and exposure.day <= day)

  (traced.get(pond) else return false).day <= day
}

pub fn trace(source: Str, since: Date, moves: [Move]) -> Trace {
  // A pond is traced from the first day that the fish could have got there, and not otherwise.
  claim every pond: Text {
    every day: Date {
      is_exposed(result, pond, day) == could_reach(source, since, moves, pond, day)
    }
  }

  // No pond is traced without a journey that leads there, forward in time.
  claim every pond, exposure in result { explains(source, since, moves, pond, exposure) }
  claim every _, exposure in result { exposure.day >= since }

  // No exposed fish get away.
  claim is_exposed(result, source, since)
  claim every move in moves {
    if is_exposed(result, move.from, move.day) { is_exposed(result, move.to, move.day) }
  }

  // Fish that go round in a circle can't keep it going.
  claim terminates

  var traced = Trace()
  traced[source] = Exposure { day: since, via: [] }

  // Taking the earliest move first settles one more pond each time round.
  loop {
    decreases moves.count(it => not is_exposed(traced, it.to, it.day))
    invariant is_exposed(traced, source, since)
    invariant every pond, exposure in traced {
      explains(source, since, moves, pond, exposure) and exposure.day >= since
    }

    move = moves.filter(it => spreads(traced, it)).min_by(it => it.day) else break
    traced[move.to] = Exposure { day: move.day, via: traced[move.from].via + [move] }
  }

  prove every via: List<Move> {
    if is_journey(source, since, moves, via) {
      is_exposed(traced, pond_after(source, via, via.size), day_after(since, via, via.size))
    }
  } by {
    if is_journey(source, since, moves, via) {
      misses_no_journey(traced, source, since, moves, via, via.size)
    }
  }

  traced
}

fn spreads(traced: Trace, move: Move) -> Bool {
  is_exposed(traced, move.from, move.day) and not is_exposed(traced, move.to, move.day)
}

// If every move of exposed fish exposes the pond that they went to, then so does every journey.
proof fn misses_no_journey(
  traced: Trace,
  source: Str,
  since: Date,
  moves: [Move],
  via: [Move],
  count: Int,
) {
  require is_exposed(traced, source, since) and every move in moves { not spreads(traced, move) }
  require is_journey(source, since, moves, via) and 0 <= count <= via.size
  claim is_exposed(traced, pond_after(source, via, count), day_after(since, via, count))

  if count > 0 {
    misses_no_journey(traced, source, since, moves, via, count - 1)
  }
}

// Leaving out the moves from before `since` changes nothing.
pub proof fn needs_only_recent_moves(source: Str, since: Date, all: [Move], recent: [Move]) {
  require every move: Move { recent.has(move) == (all.has(move) and move.day >= since) }
  claim every pond: Text {
    every day: Date {
      could_reach(source, since, recent, pond, day) == could_reach(source, since, all, pond, day)
    }
  }

  prove every via: List<Move> {
    is_journey(source, since, recent, via) == is_journey(source, since, all, via)
  } by {
    if is_journey(source, since, all, via) {
      prove every i in 0..via.size { via[i].day >= since }
    }
  }
}
