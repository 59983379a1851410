import ./farm { march }

type Pond = Int where 0 <= it <= 4

fn route_of(ponds: [Pond]) -> List<Text> { Set.of(ponds).map(pond => "{pond}") }

// What the list of boots named when the routes were saved.
fn named_before(routes: [List<Text>], exposed: Str) -> List<Text> {
  var walked = Set<Text>()
  for at, route in routes {
    passed = route[..route.find(exposed) else continue]
    for pond in routes[at..].flat_map(it => copy it) {
      if not passed.has(pond) { walked.add(pond) }
    }
  }

  walked.map(pond => copy pond).sorted()
}

test "whatever routes an old visit had, its boots are followed to the same ponds" (
  earlier: List<List<Pond>>,
  last: List<Pond>,
  exposed: Pond,
) {
  (earlier_routes, route) = (earlier.map(it => route_of(it)), route_of(last))
  var trail = VisitV1 { day: march(1), wanted: [], note: "", route, earlier_routes }.trail()
  trail.add(route)
  expect trail.onward_from(pond => pond == "{exposed}").sorted()
    == named_before(earlier_routes + [route], "{exposed}")
}

test "a canceled visit that never had a pond on its day has no trail, so its day stays free" {
  visit = VisitV1 { day: march(1), wanted: ["a"], note: "", route: [], earlier_routes: [[], []] }
  expect visit.trail().stops.is_empty()
}
