pub fn march(day: Int) -> Date { Date.of(2027, 3, day) else panic("March has no such day") }

pub fn moved(from: Str, to: Str, day: Int) -> Move { Move { from, to, day: march(day) } }

// Lists each pond that's traced from A, with its day in March.
fn traced_from_a(since: Int, moves: [Move]) -> Text {
  trace("A", march(since), moves).map((pond, it) => "{pond}{it.day.day}").sorted().join(" ")
}

expect traced_from_a(5, []) == "A5"

test "fish are followed through several ponds, in whatever order the moves were recorded" {
  expect traced_from_a(5, [moved("C", "D", 9), moved("A", "B", 6), moved("B", "C", 8)])
    == "A5 B6 C8 D9"
}

test "fish that left before a pond was exposed aren't followed" {
  expect traced_from_a(5, [moved("A", "B", 4)]) == "A5"
  expect traced_from_a(5, [moved("A", "B", 8), moved("B", "C", 7)]) == "A5 B8"
}

test "a pond that only sent fish isn't traced" {
  expect traced_from_a(5, [moved("B", "A", 6)]) == "A5"
}

test "moves on one day are followed in either order" {
  expect traced_from_a(5, [moved("B", "C", 5), moved("A", "B", 5)]) == "A5 B5 C5"
}

test "the earliest arrival counts, even by a longer way" {
  moves = [moved("A", "C", 9), moved("A", "B", 6), moved("B", "C", 7), moved("C", "D", 8)]
  expect traced_from_a(5, moves) == "A5 B6 C7 D8"
}

test "fish that go round in a circle don't change when it began" {
  expect traced_from_a(5, [moved("A", "B", 6), moved("B", "A", 6)]) == "A5 B6"
}

type SmallPond = Int where 0 <= it <= 4
type SmallDay = Int where 1 <= it <= 6

test "it agrees with living through the days one at a time" (
  since: SmallDay,
  drawn: List<(SmallPond, SmallPond, SmallDay)>,
) {
  moves = drawn.map(((from, to, day)) => moved("{from}", "{to}", day))
  traced = trace("0", march(since), moves)
  var is_sick = [false; 5]
  for today in 1..=6 {
    if today == since { is_sick[0] = true }
    for _ in 0..5 {
      for (from, to, day) in drawn {
        if day == today and is_sick[from] { is_sick[to] = true }
      }
    }

    for pond in 0..5 {
      expect is_exposed(traced, "{pond}", march(today)) == is_sick[pond]
    }
  }
}
