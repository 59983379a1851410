import ./farm { march }
import ./tracing { Period }

// B closes on March 5, and D is off the tour.
fn route_for(wanted: [Text], day: Int) -> List<Text> {
  grounds = Grounds {
    ranks: Map.of([("A", 2), ("B", 1), ("C", 0)], it => it),
    restrictions: Map.of(
      ["B"],
      pond => (pond, List.filled(1, Period { from: march(5), until: none })),
    ),
  }

  grounds.route(wanted, march(day))
}

test "a route goes by rank, and visits each pond once" {
  expect route_for(["A", "C", "B", "A"], 4) == ["C", "B", "A"]
}

test "a pond is left out from the day that it closes, or if it's off the tour" {
  expect route_for(["A", "B", "D"], 5) == ["A"]
}
