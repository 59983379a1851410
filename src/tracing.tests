import ./farm { march }

pub fn moved(from: Str, to: Str, day: Int) -> Move { Move { from, to, day: march(day) } }

// Lists each pond that's traced from A, with its days in March.
fn traced_from_a(since: Int, moves: [Move], releases: List<Release> = []) -> Text {
  traced = trace(Origin { pond: "A", since: march(since), releases }, moves)
  traced.map((pond, all) => pond + all.map(it => days(it.period)).join(",")).sorted().join(" ")
}

fn days(period: Period) -> Text {
  if period.until is some(end) { "{period.from.day}-{end.day}" } else { "{period.from.day}" }
}

expect traced_from_a(5, []) == "A5"

test "fish are followed through several ponds, in whatever order the moves were recorded" {
  expect traced_from_a(5, [moved("C", "D", 9), moved("A", "B", 6), moved("B", "C", 8)])
    == "A5 B6 C8 D9"
}

test "fish that left before a pond was exposed aren't followed" {
  expect traced_from_a(5, [moved("A", "B", 4)]) == "A5"
  expect traced_from_a(5, [moved("A", "B", 8), moved("B", "C", 7)]) == "A5 B8"
}

test "a pond that only sent fish isn't traced" {
  expect traced_from_a(5, [moved("B", "A", 6)]) == "A5"
}

test "moves on one day are followed in either order" {
  expect traced_from_a(5, [moved("B", "C", 5), moved("A", "B", 5)]) == "A5 B5 C5"
}

test "the earliest arrival counts, even by a longer way" {
  moves = [moved("A", "C", 9), moved("A", "B", 6), moved("B", "C", 7), moved("C", "D", 8)]
  expect traced_from_a(5, moves) == "A5 B6 C7 D8"
}

test "fish that go round in a circle don't change when it began" {
  expect traced_from_a(5, [moved("A", "B", 6), moved("B", "A", 6)]) == "A5 B6"
}

fn released(pond: Str, day: Int) -> Release { Release { pond, day: march(day), test_id: "" } }

test "fish that leave a released pond are traced until the day of its sample" {
  moves = [moved("A", "B", 1), moved("B", "C", 21), moved("B", "D", 22)]
  expect traced_from_a(1, moves, releases: [released("B", 22)]) == "A1 B1-22 C21"
}

test "a release doesn't cover fish that arrived under 21 days before its sample, or after it" {
  day = each(3, 22, 23, 26)
  moves = [moved("A", "B", day), moved("A", "B", 2), moved("A", "B", 1)]
  expect traced_from_a(1, moves, releases: [released("B", 23)]) == "A1 B1-23,{day}"
}

test "an earlier release still counts after a later one" {
  moves = [moved("A", "B", 1), moved("A", "B", 9)]
  releases = [released("B", 30), released("B", 22)]
  expect traced_from_a(1, moves, releases: releases) == "A1 B1-22,9-30"
}

test "a quarantine's own pond is never released" {
  expect traced_from_a(1, [moved("A", "B", 30)], releases: [released("A", 25)]) == "A1 B30"
}

type SmallPond = Int where 0 <= it <= 4
type SmallDay = Int where 1 <= it <= 6

test "it agrees with living through the days one at a time" (
  since: SmallDay,
  drawn: List<(SmallPond, SmallPond, SmallDay)>,
) {
  moves = drawn.map(((from, to, day)) => moved("{from}", "{to}", day))
  traced = trace(Origin { pond: "0", since: march(since) }, moves)
  var is_sick = [false; 5]
  for today in 1..=6 {
    if today == since { is_sick[0] = true }
    for _ in 0..5 {
      for (from, to, day) in drawn {
        if day == today and is_sick[from] { is_sick[to] = true }
      }
    }

    for pond in 0..5 {
      expect is_exposed(traced, "{pond}", march(today)) == is_sick[pond]
    }
  }
}

// These fall on both sides of the 21 days between an arrival and a sample, twice over.
const telling_days = [0, 1, 2, 20, 21, 22, 23, 42, 43, 44]

type TellingDay = Int where 0 <= it <= 9

fn day_at(offset: Int) -> Date { march(1).plus_days(offset) else never }

test "with releases, it agrees with keeping each pond's arrivals from day to day" (
  drawn: [(SmallPond, SmallPond, TellingDay); 16],
  samples: [(SmallPond, TellingDay); 8],
) {
  moves = drawn.map(((from, to, at)) => Move {
    from: "{from}",
    to: "{to}",
    day: day_at(telling_days[at]),
  })

  releases = samples.map(((pond, at)) => Release {
    pond: "{pond}",
    day: day_at(telling_days[at]),
    test_id: "",
  })

  traced = trace(Origin { pond: "0", since: day_at(0), releases }, moves)
  var arrivals = Set<(Int, Int)>()
  arrivals.add((0, 0))
  for today in 0..=45 {
    for (pond, at) in samples {
      if pond != 0 and telling_days[at] == today {
        for day in 0..=today - 21 { _ = arrivals.swap_remove((pond, day)) }
      }
    }

    for _ in 0..5 {
      for (from, to, at) in drawn {
        if telling_days[at] == today and arrivals.any(it => it.0 == from) {
          arrivals.add((to, today))
        }
      }
    }

    for pond in 0..5 {
      expect is_exposed(traced, "{pond}", day_at(today)) == arrivals.any(it => it.0 == pond)
    }
  }
}
