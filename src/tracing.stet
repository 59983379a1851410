// Follows fish from a quarantined pond, forward in time.
import time
import time { Date }

// `from` and `to` are ponds' ids.
pub data Move { from: Text, to: Text, day: Date }

// `day` is that of the clean sample that it rests on.
pub data Release { pond: Text, day: Date, test_id: Text }

// A clean sample says nothing of fish that have been in the pond for fewer days than this.
pub const days_to_show = 21

// A quarantined pond, its first day, and the other ponds that have been released from it.
pub data Origin { pond: Text, since: Date, releases: List<Release> = [] }

// `until` is the day after its last, or none while there's no end to it.
pub data Period { from: Date, until: Date? } where until is not some(end) or from < end

pub fn Period.is_over(self, day: Date) -> Bool { @until is some(end) and end <= day }

pub fn Period.has(self, day: Date) -> Bool { @from <= day and not @is_over(day) }

// When a pond may have held some exposed fish, and the moves that brought them. The quarantined
// pond itself has no moves.
pub data Exposure { period: Period, via: List<Move> }

// By pond id, the earliest first. A pond has another for fish that its release doesn't cover.
pub type Trace = Map<Text, List<Exposure>>

// Whether, by `day`, a release covers the fish that `arrived` in a pond.
pub spec fn is_covered(origin: Origin, pond: Str, arrived: Date, day: Date) -> Bool {
  pond != origin.pond and any release in origin.releases {
    release.pond == pond and release.day <= day and time.days_between(arrived, release.day) >= 21
  }
}

// Whether the origin's fish could have made these moves, one after another, leaving each pond
// before a release covered them. Moves have no time of day, so two on the same day count in either
// order.
pub spec fn is_journey(origin: Origin, moves: [Move], via: [Move]) -> Bool {
  every i in 0..via.size {
    moves.has(via[i]) and is_still_in(origin, via, i, via[i].from, via[i].day)
  }
}

// Whether `count` of the moves leave those fish in `pond` on `day`, with no release to cover them.
spec fn is_still_in(origin: Origin, via: [Move], count: Int, pond: Str, day: Date) -> Bool {
  pond == pond_after(origin, via, count)
    and day >= day_after(origin, via, count)
    and not is_covered(origin, pond, day_after(origin, via, count), day)
}

// Where those fish are after `count` of the moves, and when they got there.
spec fn pond_after(origin: Origin, via: [Move], count: Int) -> Str {
  if 0 < count <= via.size { via[count - 1].to } else { origin.pond }
}

spec fn day_after(origin: Origin, via: [Move], count: Int) -> Date {
  if 0 < count <= via.size { via[count - 1].day } else { origin.since }
}

// Whether such a journey ends at `pond` as the exposure begins, which lasts until it's covered.
pub spec fn explains(origin: Origin, moves: [Move], pond: Str, exposure: Exposure) -> Bool {
  is_journey(origin, moves, exposure.via)
    and pond == pond_after(origin, exposure.via, exposure.via.size)
    and exposure.period.from == day_after(origin, exposure.via, exposure.via.size)
    and is_first_cover(origin, pond, exposure.period.from, exposure.period.until)
}

spec fn is_first_cover(origin: Origin, pond: Str, arrived: Date, until: Date?) -> Bool {
  every day: Date {
    is_covered(origin, pond, arrived, day) == (until is some(end) and end <= day)
  }
}

// Whether the origin's fish could be in `pond` on `day`, with no release to cover them.
pub spec fn could_reach(origin: Origin, moves: [Move], pond: Str, day: Date) -> Bool {
  any via: List<Move> {
    is_journey(origin, moves, via) and is_still_in(origin, via, via.size, pond, day)
  }
}

pub fn is_exposed(traced: Trace, pond: Str, day: Date) -> Bool {
  (traced.get(pond) else return false).any(it => it.period.has(day))
}

// Whether a pond is exposed today, or will be.
pub fn keeps_closed(traced: Trace, pond: Str, today: Date) -> Bool {
  (traced.get(pond) else return false).any(it => not it.period.is_over(today))
}

pub fn trace(origin: Origin, moves: [Move]) -> Trace {
  // A pond is traced on the days that the fish could be there unreleased, and not otherwise.
  claim every pond: Text {
    every day: Date {
      is_exposed(result, pond, day) == could_reach(origin, moves, pond, day)
    }
  }

  // No pond is traced without a journey that leads there, forward in time.
  claim is_explained(origin, moves, result)

  // No exposed fish get away.
  claim is_exposed(result, origin.pond, origin.since)
  claim every move in moves {
    if is_exposed(result, move.from, move.day) { is_exposed(result, move.to, move.day) }
  }

  // Fish that go round in a circle can't keep it going.
  claim terminates

  var traced = Trace()
  traced[origin.pond] = [Exposure { period: Period { from: origin.since, until: none }, via: [] }]

  // Taking the earliest move first settles one more exposure each time round.
  loop {
    decreases moves.count(it => not accounts_for(traced, it.to, it.day))
    invariant accounts_for(traced, origin.pond, origin.since)
    invariant is_explained(origin, moves, traced)

    move = moves.filter(it => spreads(traced, it)).min_by(it => it.day) else break
    left = traced[move.from].first_where(it => it.period.has(move.day)) else never
    period = Period { from: move.day, until: origin.first_cover(move.to, move.day) }
    exposure = Exposure { period, via: left.via + [move] }
    traced.get_or_insert(move.to, []).push(exposure)
  }

  prove every via: List<Move> {
    if is_journey(origin, moves, via) {
      accounts_for(traced, pond_after(origin, via, via.size), day_after(origin, via, via.size))
    }
  } by {
    if is_journey(origin, moves, via) { misses_no_journey(traced, origin, moves, via, via.size) }
  }

  traced
}

spec fn is_explained(origin: Origin, moves: [Move], traced: Trace) -> Bool {
  every pond, exposures in traced {
    not exposures.is_empty() and every exposure in exposures {
      explains(origin, moves, pond, exposure) and exposure.period.from >= origin.since
    }
  }
}

// The day of the earliest release that covers the fish that `arrived` in a pond.
fn Origin.first_cover(self, pond: Str, arrived: Date) -> Date? {
  claim is_first_cover(self, pond, arrived, result)

  if pond == @pond { return none }
  @releases
    .filter(it => it.pond == pond and is_late_enough(it.day, arrived))
    .map(it => it.day)
    .min()
}

fn is_late_enough(sample_day: Date, arrived: Date) -> Bool {
  time.days_between(arrived, sample_day) >= days_to_show
}

fn spreads(traced: Trace, move: Move) -> Bool {
  is_exposed(traced, move.from, move.day) and not accounts_for(traced, move.to, move.day)
}

// Whether the pond is exposed already, for as long as the fish that `arrived` would expose it.
fn accounts_for(traced: Trace, pond: Str, arrived: Date) -> Bool {
  (traced.get(pond) else return false).any(it => {
    it.period.from <= arrived and (it.period.until is not some(end) or is_late_enough(end, arrived))
  })
}

// If every move of exposed fish is accounted for, then so is every journey.
proof fn misses_no_journey(traced: Trace, origin: Origin, moves: [Move], via: [Move], count: Int) {
  require is_explained(origin, moves, traced) and accounts_for(traced, origin.pond, origin.since)
  require every move in moves { not spreads(traced, move) }
  require is_journey(origin, moves, via) and 0 <= count <= via.size
  claim accounts_for(traced, pond_after(origin, via, count), day_after(origin, via, count))

  if count > 0 { misses_no_journey(traced, origin, moves, via, count - 1) }
}

// Leaving out the moves from before the quarantine changes nothing.
pub proof fn needs_only_recent_moves(origin: Origin, all: [Move], recent: [Move]) {
  require every move: Move {
    recent.has(move) == (all.has(move) and move.day >= origin.since)
  }

  claim every pond: Text {
    every day: Date {
      could_reach(origin, recent, pond, day) == could_reach(origin, all, pond, day)
    }
  }

  prove every via: List<Move> {
    is_journey(origin, recent, via) == is_journey(origin, all, via)
  } by {
    if is_journey(origin, all, via) {
      prove every i in 0..via.size { via[i].day >= origin.since }
    }
  }
}
