import ./tracing { march, moved, trace }

// A's fish went to B and on to C. D's went to C as well, a day later.
fn quarantined(ponds: [Str]) -> List<Source> {
  moves = [moved("A", "B", 6), moved("B", "C", 7), moved("D", "C", 8)]
  ponds.map(pond => Source { pond, traced: trace(pond, march(5), moves) })
}

fn listed(restrictions: Restrictions) -> Text {
  restrictions.map((pond, day) => "{pond}{day.day}").sorted().join(" ")
}

test "a pond that two quarantines reach closes on the earlier day" {
  expect listed(combined(quarantined(each(["A", "D"], ["D", "A"])))) == "A5 B6 C7 D5"
}

test "clearing a pond leaves what another quarantine reaches" {
  expect listed(after_clearing(quarantined(["A", "D"]), "A")) == "C8 D5"
  expect listed(after_clearing(quarantined(["A", "D"]), "D")) == "A5 B6 C7"
}

test "a cleared pond stays closed if another's fish went there" {
  expect listed(after_clearing(quarantined(["A", "B"]), "B")) == "A5 B6 C7"
}
