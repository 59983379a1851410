// Plays random histories on the real server, and compares its routes with a slow model that shares
// no code with it.
import server/scenarios
import ./account { joined }
import ./farm { Farm, february, open_farm, pond_names }
import ./main { play }
import ./tracing { march }
import ./ponds

type Pond = Int where 0 <= it <= 4
type Day = Int where 1 <= it <= 5  // in February

type Event = moved(Pond, Pond, Day) | quarantined(Pond, Day) | cleared(Pond) | ranked_last(Pond)

data Model {
  ranking: List<Int> = [0, 1, 2, 3, 4],
  moves: List<(Int, Int, Int)> = [],
  since: Map<Int, Int> = Map(),
}

// Lives through the days, letting the sickness spread as far as it can on each.
fn Model.route(self) -> List<Text> {
  var sick = Set<Int>()
  for today in 1..=5 {
    for pond, day in @since {
      if day == today { sick.add(pond) }
    }

    for _ in 0..5 {
      for (from, to, day) in @moves {
        if day == today and sick.has(from) { sick.add(to) }
      }
    }
  }

  @ranking.filter(pond => not sick.has(pond)).map(pond => pond_names[pond])
}

// Skips an event that the server would refuse.
fn apply(farm: Farm, edit model: Model, event: Event) {
  match event {
    :moved(from, to, day) if from != to => {
      farm.move(pond_names[from], pond_names[to], february(day))
      model.moves.push((from, to, day))
    }
    :quarantined(pond, day) if not model.since.has(pond) => {
      farm.quarantine(pond_names[pond], february(day))
      model.since[pond] = day
    }
    :cleared(pond) if model.since.has(pond) => {
      farm.clear(pond_names[pond])
      _ = model.since.swap_remove(pond)
    }
    :ranked_last(pond) => {
      farm.keeper.send(Server.ponds.rank(farm.id(pond_names[pond]), none))
      model.ranking.retain(other => other != pond)
      model.ranking.push(pond)
    }
    else => {}
  }
}

test "after any history, a route is what the model says" (events: [Event; 16]) with scenarios {
  set_time_limit(5m)
  play(() => {
    farm = open_farm()
    visit_id = farm.book(joined("ann"), march(4), pond_names)
    var model = Model {}
    for event in events {
      apply(farm, edit model, event)
      expect farm.route(visit_id) == model.route()
    }
  })
}
