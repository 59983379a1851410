import calls { Edit, Seen }
import tasks
import server/scenarios { checkpoint, kill, move_clock, start, wait }
import ./account { invited, joined }
import ./farm { Farm, farm_released_twice, farm_with_outbreak, february, january, march }
import ./main { play }
import ./visit_mail { mail_count }
import ./moves

with scenarios

test "a pond is released on a clean sample from 21 days after the fish arrived, and not 20" {
  play(() => {
    farm = farm_with_outbreak()
    expect farm.release("Lantern") fails e
      and e.message == "Lantern hasn't been tested. A sample would count from March 3, 2027."
    farm.sample("Cedar", february(21), :clean)
    expect farm.release("Cedar") fails e
      and e.message
        == "Cedar's latest sample was taken too soon, since exposed fish last arrived on February 1, 2027. A sample would count from February 22, 2027."
    farm.sample("Cedar", february(22), :clean)
    expect farm.closed() == ["Spring", "Cedar", "Lantern"]
    expect farm.release("Cedar") == ["Cedar"]
    expect farm.closed() == ["Spring", "Lantern"]
  })
}

test "only a pond that the quarantine keeps closed is released, and never its own" {
  play(() => {
    farm = farm_with_outbreak()
    farm.release_cedar()
    for name in ["Spring", "Cedar", "Mill"] { farm.sample(name, march(1), :clean) }
    expect farm.release("Spring") fails e and e.message.contains("its own quarantine")
    for name in ["Cedar", "Mill"] {
      expect farm.release(name) fails e
        and e.message == "This quarantine isn't keeping {name} closed."
    }

    expect farm.release("Lantern", from: "Cedar") fails e and e.kind is :not_found
    expect farm.closed() == ["Spring", "Lantern"]
  })
}

test "a sick sample stops a release until a clean one from a later day" {
  play(() => {
    farm = farm_with_outbreak()
    for finding in each([pond_tests.Finding.clean, :sick], [:sick, :clean]) {
      farm.sample("Cedar", february(25), finding)
    }

    farm.sample("Cedar", february(23), :clean)
    expect farm.release("Cedar") fails e
      and e.message
        == "Cedar's latest sample was sick. A sample would count from February 26, 2027."
    farm.sample("Cedar", february(26), :clean)
    expect farm.release("Cedar").is_empty()
    expect farm.closed() == ["Spring", "Cedar", "Lantern"]
    farm.clear("Cedar")
    expect farm.closed() == ["Spring", "Lantern"]
  })
}

test "moves that are recorded after a release expose the pond again, unless it covers them" {
  play(() => {
    (farm, (hand, _)) = (farm_with_outbreak(), invited("hana", :hand))
    farm.release_cedar()
    for entry in [
      farm.new_move("Cedar", "Valley", february(24)),
      farm.new_move("Spring", "Cedar", january(25)),
    ] {
      expect hand.send(Server.moves.record(entry)).is_empty()
    }

    expect farm.closed() == ["Spring", "Lantern"]
    expect hand.send(Server.moves.record(farm.new_move("Lantern", "Cedar", february(26))))
      == ["Cedar"]
    expect hand.send(Server.ponds.list()).map(it => it.closed_from)
      == [some(january(20)), some(february(26)), none, some(february(10)), none]
    expect farm.release("Cedar") fails e and e.message.ends_with("from March 19, 2027.")
    expect hand.send(Server.moves.record(farm.new_move("Spring", "Cedar", february(2))))
      == ["Valley"]
  })
}

test "a release belongs to one quarantine, outlasts a change of its day, and ends with it" {
  play(() => {
    farm = farm_with_outbreak()
    farm.add_outbreak_at_mill()
    farm.release_cedar()
    expect farm.keeper.send(Server.ponds.list())[1].traced_from == ["Mill"]
    expect farm.release("Cedar", from: "Mill") == ["Cedar"]

    farm.redate("Spring", january(10))
    farm.sample("Spring", january(5), :sick)
    expect farm.closed() == ["Spring", "Mill", "Lantern"]

    farm.clear("Spring")
    farm.quarantine("Spring", january(20))
    expect farm.closed() == ["Spring", "Cedar", "Mill", "Lantern"]
  })
}

test "routes, mail and boots follow a release, and the fish that arrive after it" {
  play(() => {
    farm = farm_with_outbreak()
    anns = farm.book(joined("ann"), march(1), ["Cedar", "Mill"])
    bos = farm.book(joined("bo"), march(4), ["Cedar", "Mill"])
    since = checkpoint()
    farm.release_cedar()
    expect farm.route(anns) == ["Mill"] and mail_count("ann", since) == 0
    expect farm.route(bos) == ["Cedar", "Mill"] and mail_count("bo", since) == 1

    cys = farm.book(joined("cy"), march(1), ["Cedar", "Mill"])
    reach = farm.report("Spring").reach
    expect farm.route(cys) == ["Cedar", "Mill"]
      and reach.visitors.is_empty()
      and reach.trimmed.is_empty()

    farm.move("Spring", "Cedar", march(1))
    expect farm.route(bos) == ["Mill"] and farm.route(cys) == ["Mill"]
    expect farm.report("Spring").reach.visitors.map(it => it.dealer) == ["cy"]
  })
}

test "only the keeper releases a pond" {
  play(() => {
    farm = farm_with_outbreak()
    farm.sample("Cedar", february(22), :clean)
    (other, _) = invited("hana", each(:hand, :dealer))
    expect other.send(Server.releases.release(farm.id("Spring"), farm.id("Cedar"))) fails e
      and e.kind is :forbidden
    expect farm.closed().has("Cedar")
  })
}

test "an earlier release still counts after a later one, and both last through a restart" {
  play(() => {
    farm = farm_released_twice()
    expect farm.closed() == ["Spring", "Lantern"]
    kill()
    start([])
    expect farm.closed() == ["Spring", "Lantern"]
  })
}

test "a release that races a late move and a request leaves the pond off the route" {
  play(() => {
    (farm, bo) = (farm_with_outbreak(), joined("bo"))
    farm.sample("Cedar", february(22), :clean)
    simulate(only: [], () => {
      ids = tasks.map_index(3, i => {
        if i == 0 { return farm.book(bo, march(4), ["Cedar", "Mill"]) }
        if i == 1 { farm.move("Spring", "Cedar", february(15)) }
        if i == 2 {
          _ = farm.release("Cedar") catch e { expect e.message.ends_with("from March 8, 2027.") }
        }

        ""
      })

      expect farm.route(ids[0]) == ["Mill"]
    })
  })
}

test "of a release and its test's removal that race, just one is saved" {
  play(() => {
    farm = farm_with_outbreak()
    farm.sample("Cedar", february(22), :clean)
    removing = Server.pond_tests.remove(Seen.of(farm.removal_of_latest()))
    releasing = Server.releases.release(farm.id("Spring"), farm.id("Cedar"))
    simulate(only: [], () => {
      are_saved = tasks.map_index(2, i => {
        reply = if i == 0 {
          farm.keeper.post_call(releasing)
        } else {
          farm.keeper.post_call(removing)
        }

        expect reply.status() < 500
        reply.status() < 300
      })

      expect are_saved[0] != are_saved[1] and farm.closed().has("Cedar") == are_saved[1]
    })
  })
}

test "if the clock is set back to before a release's sample, the pond is closed until that day" {
  play(() => {
    (farm, bo) = (farm_with_outbreak(), joined("bo"))
    move_clock(72h)
    farm.sample("Cedar", march(4), :clean)
    _ = farm.release("Cedar")
    move_clock(-72h)
    ids = [3, 4].map(day => farm.book(bo, march(day), ["Cedar", "Mill"]))
    expect farm.route(ids[0]) == ["Mill"] and farm.route(ids[1]) == ["Cedar", "Mill"]
    expect farm.closed().has("Cedar")
  })
}
