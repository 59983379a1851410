import ./farm { march }
import ./tracing { Origin, moved, trace }

// A's fish went to B and on to C. D's went to C as well, a day later.
fn quarantined(ponds: [Str]) -> List<Source> {
  moves = [moved("A", "B", 6), moved("B", "C", 7), moved("D", "C", 8)]
  ponds.map(pond => Source {
    pond,
    since: march(5),
    traced: trace(Origin { pond, since: march(5) }, moves),
  })
}

fn listed(restrictions: Restrictions) -> Text {
  restrictions
    .map((pond, _) => "{pond}{first_closed(restrictions, pond)?.day else 0}")
    .sorted()
    .join(" ")
}

test "a pond that two quarantines reach closes on the earlier day" {
  expect listed(combined(quarantined(each(["A", "D"], ["D", "A"])))) == "A5 B6 C7 D5"
}

test "clearing a pond leaves what another quarantine reaches" {
  expect listed(after_clearing(quarantined(["A", "D"]), "A")) == "C8 D5"
  expect listed(after_clearing(quarantined(["A", "D"]), "D")) == "A5 B6 C7"
}

test "a cleared pond stays closed if another's fish went there" {
  expect listed(after_clearing(quarantined(["A", "B"]), "B")) == "A5 B6 C7"
}

test "a pond that was released is closed only from its next period" {
  var periods = Restrictions()
  periods["B"] = [
    Period { from: march(1), until: march(22) },
    Period { from: march(26), until: none },
  ]
  expect [21, 22, 25, 26].map(day => is_restricted(periods, "B", march(day)))
    == [true, false, false, true]
  expect closed_from(periods, "B", march(21)) == march(1)
  expect closed_from(periods, "B", march(22)) == march(26)
  expect first_closed(periods, "B") == march(1)
}
