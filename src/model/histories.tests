// Plays histories on the real server and on the slow model. They have to agree on what's refused,
// and on every pass.
import server/scenarios { TestClient }
import ../account { invited, joined }
import ../farm { open_farm }
import ../main { play }
import ./comparisons { compare }
import ./events { Event, OutbreakEvent, Pick, Scene, apply }
import ./farm_model { Model }

// Every history begins with these, so that it has visits to spoil and fish to trace.
const opening: List<Event> = [
  :requested(:ann, 0, [true; 5]),
  :requested(:bo, 1, [true; 5]),
  :requested(:ann, 3, [true; 5]),
  :moved(0, 1, 2),
  :moved(1, 2, 1),
]

fn play_history(events: [Event]) {
  play(() => {
    farm = open_farm()
    clients: List<TestClient> = [joined("ann"), joined("bo"), invited("hana", :hand).0, farm.keeper]
    scene = Scene { farm, clients }
    var model = Model {}
    for event in opening + events {
      apply(scene, edit model, event)
      model.replan()
      compare(scene, model)
    }
  })
}

test "after any history, every pass is what the model says" (events: [Event; 24]) with scenarios {
  set_time_limit(5m)
  play_history(events)
}

// Spring's and Valley's fish have been in Cedar for weeks, and Cedar is released from Spring's.
const outbreak: List<Event> = [
  :move_removed(0),
  :in_outbreak(:quarantined_weeks_ago(0, 25)),
  :in_outbreak(:quarantined_weeks_ago(4, 25)),
  :in_outbreak(:moved_weeks_ago(0, 1, 25)),
  :in_outbreak(:moved_weeks_ago(4, 1, 23)),
  :in_outbreak(:moved_weeks_ago(1, 3, 22)),
  :in_outbreak(:cured(0, 1, 2)),
]

test "after an outbreak, tests and releases do what the model says" (
  rounds: [(OutbreakEvent, OutbreakEvent, Event); 6],
) with scenarios {
  set_time_limit(5m)
  play_history(
    outbreak + rounds.flat_map(((first, second, other)) => [
      Event.in_outbreak(first),
      :in_outbreak(second),
      other,
    ])
  )
}

test "whatever happens while a quarantine is cleared, it's put back as the model says" (
  rounds: [(Pick, OutbreakEvent, Event, Pick); 4],
) with scenarios {
  set_time_limit(5m)
  play_history(
    outbreak + rounds.flat_map(((cleared, first, second, chosen)) => {
      [Event.cleared(cleared), :in_outbreak(first), second, :put_back(chosen)]
    })
  )
}

// Random histories seldom bring all of these together.
test "a route is trimmed, restored and frozen as the model says" with scenarios {
  set_time_limit(2m)
  play_history([
    :quarantined_ahead(4, 2),
    :quarantined(0, 2),
    :quarantined(1, 0),
    :move_removed(1),
    :changed(1, none, 0, [false, true, true, true, false]),
    :ranked(3, above: 0),
    :midnight,
    :tour_switched(3),
    :redated(0, -1),
    :cleared(1),
    :restarted,
    :midnight,
    :midnight,
    :canceled(2, none),
    :canceled(2, :keeper),
    :requested(:ann, 0, [true; 5]),
    :quarantined(2, 4),
  ])
}

test "a day's ponds come and go, and the boots are where the model says" with scenarios {
  set_time_limit(2m)
  play_history([
    :tour_switched(2),
    :requested(:bo, 0, [false, false, true, false, true]),
    :tour_switched(4),
    :tour_switched(2),
    :quarantined(2, 0),
    :tour_switched(4),
    :tour_switched(4),
    :quarantined(0, 0),
    :ranked(3, above: 0),
  ])
}

// Boots go from one pond to another only by an order that the route had while both were on it.
test "a day's ranking changes, and the boots are where the model says" with scenarios {
  set_time_limit(2m)
  play_history([
    :quarantined(2, 0),
    :ranked(0, above: none),
    :requested(:bo, 0, [true; 5]),
    :ranked(4, above: 1),
    :quarantined(3, 0),
    :ranked(1, above: none),
    :quarantined(4, 0),
    :canceled(0, :keeper),
    :midnight,
    :quarantined(1, 1),
  ])
}

test "a traced pond's own quarantine begins, and it's closed by what the model says"
    with scenarios {
  set_time_limit(2m)
  play_history(
    outbreak + [:quarantined_ahead(1, 2), :quarantined_ahead(3, 1), :midnight, :midnight]
  )
}

// Cedar's test releases it from Spring's quarantine and from Valley's.
test "removing a test names the quarantines that the model says, whatever became of them"
    with scenarios {
  set_time_limit(3m)
  fate: List<Event> = each(
    [],
    [:cleared(0)],
    [:cleared(0), :cleared(0)],
    [:cleared(0), :put_back(0)],
    [:cleared(0), :quarantined(0, 0)],
    [:cleared(0), :quarantined(0, 0), :cleared(1)],
  )
  play_history(outbreak + [:in_outbreak(:released(1, 1))] + fate + [:in_outbreak(:test_removed(0))])
}
