// Follows fish from a quarantined pond, forward in time.
import time
import time { Date }

// `from` and `to` are ponds' ids.
pub data Move { from: Text, to: Text, day: Date }

// `day` is that of the clean sample that it rests on.
pub data Release { pond: Text, day: Date, test_id: Text }

// A clean sample says nothing of fish that have been in the pond for fewer days than this.
pub const days_to_show = 21

// A quarantined pond, its first day, and the other ponds that have been released from it.
pub data Origin { pond: Text, since: Date, releases: List<Release> = [] }

// `until` is the day after its last, or none while there's no end to it.
pub data Period { from: Date, until: Date? } where until is not some(end) or from < end

pub fn Period.is_over(self, day: Date) -> Bool { @until is some(end) and end <= day }

pub fn Period.has(self, day: Date) -> Bool {
  claim result == (@from <= day and (@until is not some(end) or day < end))

  @from <= day and not @is_over(day)
}

// When a pond may have held some exposed fish, and the moves that brought them. The quarantined
// pond itself has no moves.
pub data Exposure { period: Period, via: List<Move> }

// By pond id, the earliest first. A pond has another for fish that its release doesn't cover.
pub type Trace = Map<Text, List<Exposure>>

// Whether, by `day`, a release covers the fish that `arrived` in a pond.
pub spec fn is_covered(origin: Origin, pond: Str, arrived: Date, day: Date) -> Bool {
  pond != origin.pond and any release in origin.releases {
    release.pond == pond and release.day <= day and time.days_between(arrived, release.day) >= 21
  }
}

// Whether the origin's fish could have made these moves, one after another, leaving each pond
// before a release covered them. Moves have no time of day, so two on the same day count in either
// order.
pub spec fn is_journey(origin: Origin, moves: [Move], via: [Move]) -> Bool {
  every i in 0..via.size {
    moves.has(via[i]) and is_still_in(origin, via, i, via[i].from, via[i].day)
  }
}

// Whether `count` of the moves leave those fish in `pond` on `day`, with no release to cover them.
spec fn is_still_in(origin: Origin, via: [Move], count: Int, pond: Str, day: Date) -> Bool {
  pond == pond_after(origin, via, count)
    and day >= day_after(origin, via, count)
    and not is_covered(origin, pond, day_after(origin, via, count), day)
}

// Where those fish are after `count` of the moves, and when they got there.
spec fn pond_after(origin: Origin, via: [Move], count: Int) -> Str {
  if 0 < count <= via.size { via[count - 1].to } else { origin.pond }
}

spec fn day_after(origin: Origin, via: [Move], count: Int) -> Date {
  if 0 < count <= via.size { via[count - 1].day } else { origin.since }
}

// Whether such a journey ends at `pond` as the exposure begins, which lasts until it's covered.
pub spec fn explains(origin: Origin, moves: [Move], pond: Str, exposure: Exposure) -> Bool {
  is_journey(origin, moves, exposure.via)
    and pond == pond_after(origin, exposure.via, exposure.via.size)
    and exposure.period.from == day_after(origin, exposure.via, exposure.via.size)
    and is_first_cover(origin, pond, exposure.period.from, exposure.period.until)
}

spec fn is_first_cover(origin: Origin, pond: Str, arrived: Date, until: Date?) -> Bool {
  (until is not some(last) or any it in origin.releases { it.pond == pond and it.day == last })
    and every day: Date {
      is_covered(origin, pond, arrived, day) == (until is some(end) and end <= day)
    }
}

// Whether the origin's fish could be in `pond` on `day`, with no release to cover them.
pub spec fn could_reach(origin: Origin, moves: [Move], pond: Str, day: Date) -> Bool {
  any via: List<Move> {
    is_journey(origin, moves, via) and is_still_in(origin, via, via.size, pond, day)
  }
}

pub fn is_exposed(traced: Trace, pond: Str, day: Date) -> Bool {
  claim result == (traced.get(pond) is some(all) and any it in all { it.period.has(day) })

  (traced.get(pond) else return false).any(it => it.period.has(day))
}

pub fn is_or_will_be_exposed(traced: Trace, pond: Str, today: Date) -> Bool {
  claim result == any day: Date { day >= today and is_exposed(traced, pond, day) }

  exposures = traced.get(pond) else return false
  prove every it in exposures {
    if not it.period.is_over(today) { is_exposed(traced, pond, max(it.period.from, today)) }
  }

  exposures.any(it => not it.period.is_over(today))
}

pub fn trace(origin: Origin, moves: [Move]) -> Trace {
  // A pond is traced on the days that the fish could be there unreleased, and not otherwise.
  claim every pond: Text {
    every day: Date {
      is_exposed(result, pond, day) == could_reach(origin, moves, pond, day)
    }
  }

  // No pond is traced without a journey that leads there, forward in time.
  claim is_explained(origin, moves, result)

  // No exposed fish get away.
  claim every day: Date {
    if day >= origin.since { is_exposed(result, origin.pond, day) }
  }

  claim every move in moves {
    if is_exposed(result, move.from, move.day) { is_exposed(result, move.to, move.day) }
  }

  // No release covers fish that arrived after its sample, or under 21 days before it.
  claim every move in moves {
    every day: Date {
      if is_exposed(result, move.from, move.day)
          and day >= move.day
          and not is_exposed(result, move.to, day) {
        any it in origin.releases {
          it.pond == move.to and it.day <= day and time.days_between(move.day, it.day) >= 21
        }
      }
    }
  }

  // Fish that go round in a circle can't keep it going.
  claim terminates

  var traced = Trace(), reached = origin.since
  traced[origin.pond] = [Exposure { period: Period { from: origin.since, until: none }, via: [] }]

  // Taking the earliest move first settles one more exposure each time round.
  loop {
    decreases moves.count(it => not accounts_for(traced, it.to, it.day))
    invariant accounts_for(traced, origin.pond, origin.since)
    invariant is_explained(origin, moves, traced)
    invariant every it in moves { it.day >= reached or not spreads(traced, it) }

    move =
      moves.filter(it => it.day >= reached and spreads(traced, it)).min_by(it => it.day) else break
    reached = move.day
    left = traced[move.from].first_where(it => it.period.has(move.day)) else never
    period = Period { from: move.day, until: origin.first_cover(move.to, move.day) }
    exposure = Exposure { period, via: left.via + [move] }
    prove explains(origin, moves, move.from, left)
    prove explains(origin, moves, move.to, exposure)
    spec before = traced
    traced.get_or_insert(move.to, []).push(exposure)
    prove accounts_for(traced, move.to, move.day)
    prove every it in moves {
      if accounts_for(before, it.to, it.day) { accounts_for(traced, it.to, it.day) }
    }
  }

  prove every via: List<Move> {
    every day: Date {
      pond = pond_after(origin, via, via.size)
      if is_journey(origin, moves, via) and is_still_in(origin, via, via.size, pond, day) {
        is_exposed(traced, pond, day)
      }
    }
  } by {
    if is_journey(origin, moves, via) { misses_no_journey(traced, origin, moves, via, via.size) }
  }

  proof lasts_until_covered(traced, origin, moves, origin.pond, origin.since)
  prove every move in moves {
    every day: Date {
      if is_exposed(traced, move.from, move.day) and day >= move.day {
        is_exposed(traced, move.to, day) or is_covered(origin, move.to, move.day, day)
      }
    }
  } by {
    if is_exposed(traced, move.from, move.day) {
      lasts_until_covered(traced, origin, moves, move.to, move.day)
    }
  }

  traced
}

spec fn is_explained(origin: Origin, moves: [Move], traced: Trace) -> Bool {
  every pond, exposures in traced {
    not exposures.is_empty() and every exposure in exposures {
      explains(origin, moves, pond, exposure) and exposure.period.from >= origin.since
    }
  }
}

// The day of the earliest release that covers the fish that `arrived` in a pond.
fn Origin.first_cover(self, pond: Str, arrived: Date) -> Date? {
  claim is_first_cover(self, pond, arrived, result)

  if pond == @pond { return none }
  @releases
    .filter(it => it.pond == pond and is_late_enough(it.day, arrived))
    .map(it => it.day)
    .min()
}

fn is_late_enough(sample_day: Date, arrived: Date) -> Bool {
  time.days_between(arrived, sample_day) >= days_to_show
}

fn spreads(traced: Trace, move: Move) -> Bool {
  is_exposed(traced, move.from, move.day) and not accounts_for(traced, move.to, move.day)
}

// Whether the pond is exposed already, for as long as the fish that `arrived` would expose it.
fn accounts_for(traced: Trace, pond: Str, arrived: Date) -> Bool {
  (traced.get(pond) else return false).any(it => {
    it.period.from <= arrived and (it.period.until is not some(end) or is_late_enough(end, arrived))
  })
}

// If every move of exposed fish is accounted for, then so is every journey.
proof fn misses_no_journey(traced: Trace, origin: Origin, moves: [Move], via: [Move], count: Int) {
  require is_explained(origin, moves, traced) and accounts_for(traced, origin.pond, origin.since)
  require every move in moves { not spreads(traced, move) }
  require is_journey(origin, moves, via) and 0 <= count <= via.size
  claim every day: Date {
    pond = pond_after(origin, via, count)
    if is_still_in(origin, via, count, pond, day) { is_exposed(traced, pond, day) }
  }

  if count > 0 {
    misses_no_journey(traced, origin, moves, via, count - 1)
    move = via[count - 1]
    prove is_still_in(origin, via, count - 1, move.from, move.day)
    prove accounts_for(traced, move.to, move.day)
  }

  lasts_until_covered(
    traced,
    origin,
    moves,
    pond_after(origin, via, count),
    day_after(origin, via, count),
  )
}

// Fish that are accounted for expose their pond until a release covers them.
proof fn lasts_until_covered(
  traced: Trace,
  origin: Origin,
  moves: [Move],
  pond: Str,
  arrived: Date,
) {
  require is_explained(origin, moves, traced) and accounts_for(traced, pond, arrived)
  claim every day: Date {
    if day >= arrived and not is_covered(origin, pond, arrived, day) {
      is_exposed(traced, pond, day)
    }
  }
}

// Leaving out the moves from before the quarantine changes nothing.
pub proof fn needs_only_recent_moves(origin: Origin, all: [Move], recent: [Move]) {
  require every move: Move {
    recent.has(move) == (all.has(move) and move.day >= origin.since)
  }

  claim every pond: Text {
    every day: Date {
      could_reach(origin, recent, pond, day) == could_reach(origin, all, pond, day)
    }
  }

  prove every via: List<Move> {
    is_journey(origin, recent, via) == is_journey(origin, all, via)
  } by {
    if is_journey(origin, all, via) {
      prove every i in 0..via.size { via[i].day >= origin.since }
    }
  }
}

// No release opens the quarantined pond itself.
pub proof fn reaches_own_pond(origin: Origin, moves: [Move], day: Date) {
  require day >= origin.since
  claim could_reach(origin, moves, origin.pond, day)

  via = List<Move>()
  prove is_journey(origin, moves, via) and is_still_in(origin, via, via.size, origin.pond, day)
}
