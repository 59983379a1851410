import calls { Edit, Seen }
import tasks
import server/scenarios { checkpoint, kill, move_clock, start, stored_rows, wait }
import ./account { invited, joined }
import ./farm { farm_with_moves, february, march, open_farm, pond_names }
import ./main { play }
import ./ponds
import ./quarantines { Terms }
import ./visit_mail { mail_count }
import ./moves
import ./passes
import ./schedule

with scenarios

test "a quarantine trims upcoming routes, and clearing it gives back only its own ponds" {
  play(() => {
    farm = farm_with_moves()
    day = each(1, 20)
    id = farm.book(joined("ann"), march(day), pond_names)
    farm.quarantine("Spring", february(20))
    expect farm.route(id) == ["Lantern", "Valley"]
    farm.quarantine("Lantern", february(20))
    expect farm.route(id) == ["Valley"]
    farm.clear("Spring")
    expect farm.route(id).join(" ") == if day == 1 { "Valley" } else { "Spring Cedar Valley" }
  })
}

test "a quarantine that begins later trims only the visits from that day on" {
  play(() => {
    (farm, ann) = (open_farm(), joined("ann"))
    ids = [4, 5].map(day => farm.book(ann, march(day), ["Mill"]))
    farm.quarantine("Mill", march(5))
    expect farm.route(ids[0]) == ["Mill"] and farm.route(ids[1]).is_empty()

    farm.redate("Mill", march(4))
    expect farm.route(ids[0]).is_empty()
  })
}

test "a farm hand's move out of a quarantined pond trims routes too" {
  play(() => {
    farm = open_farm()
    id = farm.book(joined("ann"), march(4), ["Cedar", "Mill"])
    farm.quarantine("Spring", february(20))
    _ = invited("hana", :hand).0
      .send(Server.moves.record(farm.new_move("Spring", "Mill", march(1))))
    expect farm.route(id) == ["Cedar"]
  })
}

test "routes follow the ranking, and lose a pond that's taken off the tour" {
  play(() => {
    farm = open_farm()
    id = farm.book(joined("ann"), march(4), ["Spring", "Mill", "Valley"])
    farm.keeper.send(Server.ponds.rank(farm.id("Valley"), farm.id("Spring")))
    expect farm.route(id) == ["Valley", "Spring", "Mill"]
    farm.set_on_tour("Mill", false)
    expect farm.route(id) == ["Valley", "Spring"]
  })
}

test "no kind of reopening adds to today's route or sends mail, and it still follows the ranking" {
  play(() => {
    (farm, ann, (hand, _)) = (open_farm(), joined("ann"), invited("hana", :hand))
    (id, since) = (farm.book(ann, march(1), pond_names), checkpoint())
    farm.quarantine("Spring", february(20))
    _ = hand.send(Server.moves.record(farm.new_move("Spring", "Cedar", february(25))))
    farm.set_on_tour("Lantern", false)
    expect farm.route(id) == ["Mill", "Valley"] and mail_count("ann", since) == 1

    removal = farm.keeper.send(Server.moves.removal(hand.send(Server.moves.list())[0].id))
    farm.keeper.send(Server.moves.remove(Seen.of(removal)))
    farm.redate("Spring", march(5))
    farm.set_on_tour("Lantern", true)
    expect farm.route(id) == ["Mill", "Valley"] and mail_count("ann", since) == 1

    farm.keeper.send(Server.ponds.rank(farm.id("Valley"), farm.id("Spring")))
    expect farm.route(id) == ["Valley", "Mill"]
  })
}

test "a route gains ponds until the midnight that begins its day" {
  play(() => {
    farm = open_farm()
    for name in ["Spring", "Cedar"] { farm.quarantine(name, march(1)) }
    id = farm.book(joined("ann"), march(2), ["Spring", "Cedar", "Mill"])
    wait(5h + 59m)
    expect farm.keeper.send(Server.account.me()).today == march(1)
    farm.clear("Spring")
    expect farm.route(id) == ["Spring", "Mill"]
    wait(2m)
    farm.clear("Cedar")
    expect farm.route(id) == ["Spring", "Mill"]
    kill()
    start([])
    expect farm.route(id) == ["Spring", "Mill"]
  })
}

test "a pond that left today's pass while the clock was ahead doesn't come back" {
  play(() => {
    farm = open_farm()
    id = farm.book(joined("ann"), march(1), ["Spring", "Mill"])
    move_clock(9h)
    farm.quarantine("Spring", february(20))
    move_clock(-9h)
    expect farm.route(id) == ["Mill"]
    farm.clear("Spring")
    expect farm.route(id) == ["Mill"]
  })
}

test "a visit that's over keeps the route that was walked" {
  play(() => {
    farm = open_farm()
    id = farm.book(joined("ann"), march(1), ["Spring", "Mill"])
    wait(6h)
    farm.quarantine("Spring", february(20))
    expect farm.route(id) == ["Spring", "Mill"]
  })
}

test "a pass follows what changed while the server's clock was a day ahead" {
  play(() => {
    (farm, ann) = (open_farm(), joined("ann"))
    id = farm.book(ann, march(1), ["Spring", "Mill", "Valley"])
    move_clock(9h)
    farm.quarantine("Mill", february(20))
    farm.keeper.send(Server.ponds.rank(farm.id("Valley"), farm.id("Spring")))
    move_clock(-9h)

    pass = match each(0..3) {
      0 => ann.send(Server.passes.one(id))
      1 => ann.send(Server.passes.mine())[0]
      else => farm.keeper.send(Server.schedule.overview()).todays[0]
    }

    expect not pass.is_past and pass.route.map(stop => stop.name) == ["Valley", "Spring"]
    expect pass.left_out == ["Mill"]
    expect farm.keeper.send(Server.schedule.all())[0].route == "Valley → Spring"
  })
}

type Place = Int where 0 <= it <= 4
type FarmChange = ranked(Place, above: Place?) | closed_and_reopened(Place)

// A quarantine writes every visit that it trims, so only a limit on each keeps it from being
// refused. That leaves room for the route as booked, and for where the dealer may have walked.
test "however often today's route changes, the saved visit stays under three times its first size" (
  changes: [FarmChange; 6],
) {
  set_time_limit(2m)
  play(() => {
    farm = open_farm()
    _ = farm.book(joined("ann"), march(1), pond_names)
    first_size = stored_rows("visits")[0].value.size
    ids = pond_names.map(name => farm.id(name))
    for change in changes {
      match change {
        :ranked(place, above) => if above != place {
          farm.keeper.send(Server.ponds.rank(ids[place], above.map(it => copy ids[it])))
        }
        :closed_and_reopened(place) => {
          farm.quarantine(pond_names[place], march(1))
          farm.clear(pond_names[place])
        }
      }

      for id in ids { farm.keeper.send(Server.ponds.rank(id, none)) }
      expect stored_rows("visits")[0].value.size < 3 * first_size
    }
  })
}

test "requests that race a quarantine never keep its pond" {
  play(() => {
    farm = open_farm()
    dealers = ["ann", "bo", "cy"].map(name => joined(name))
    simulate(only: [], () => {
      ids = tasks.map_index(4, i => {
        if i < 3 { return farm.book(dealers[i], march(4), ["Spring", "Mill"]) }
        farm.quarantine("Spring", february(20))
        ""
      })

      expect ids[..3].all(id => farm.route(id) == ["Mill"])
    })
  })
}

test "a dealer's two requests for one day race a move and a clearing, and one gets the right route" {
  play(() => {
    (farm, ann) = (open_farm(), joined("ann"))
    for name in ["Spring", "Lantern"] { farm.quarantine(name, february(20)) }
    clearing = Server.quarantines.clear(Seen.of(farm.report("Lantern").clearing))
    simulate(only: [], () => {
      ids = tasks.map_index(4, i => {
        match i {
          0 => farm.move("Spring", "Mill", march(1))
          1 => farm.keeper.send(clearing)
          else => return farm.book(ann, march(4), pond_names) catch e {
            expect e.message == "You already have a visit on that day."
            ""
          }
        }

        ""
      })

      expect ids.filter(id => id != "").map(id => farm.route(id).join(" "))
        == ["Cedar Lantern Valley"]
    })
  })
}

test "a crash never saves a quarantine without trimming the routes" {
  play(() => {
    farm = open_farm()
    id = farm.book(joined("ann"), march(4), ["Spring", "Mill"])
    setting = Server.quarantines.set(farm.id("Spring"), Terms { since: march(1), reason: "" })
    _ = simulate(() => farm.keeper.post_call(setting))
    expect farm.route(id).has("Spring") == farm.closed().is_empty()
  })
}
