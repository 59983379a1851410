import test_tabs { css }
import server/scenarios { wait }
import ./account { joined }
import ./farm { canceling, february, march, open_farm }
import ./main { play }

with scenarios, test_tabs

test "a preview lists the routes that would be trimmed, and what each would lose" {
  play(() => {
    (farm, ann, bo) = (open_farm(), joined("ann"), joined("bo"))
    farm.move("Cedar", "Valley", march(1))
    _ = farm.book(ann, march(9), ["Spring", "Cedar", "Valley"])
    _ = farm.book(ann, march(3), ["Mill"])
    _ = farm.book(bo, march(4), ["Valley"])
    bo.send(canceling(farm.book(bo, march(5), ["Cedar"]), march(5)))
    tab = farm.keeper.open_tab("/quarantines/new")
    tab.type("Pond", "Cedar")
    expect tab.texts(css(".trimmed li a")) == ["bo, Mar 4", "ann, Mar 9"]
    expect tab.texts(css(".trimmed li small")) == ["Loses Valley.", "Loses Cedar and Valley."]
  })
}

test "the keeper sees who was at a pond after it was exposed, and where they went next" {
  play(() => {
    (farm, ann) = (open_farm(), joined("ann"))
    for day in [1, 2] { _ = farm.book(ann, march(day), ["Spring", "Mill", "Valley"]) }
    _ = farm.book(joined("bo"), march(2), ["Spring", "Lantern"])
    wait(48h)
    farm.move("Cedar", "Mill", march(2))
    farm.quarantine("Cedar", february(20))
    tab = farm.open_quarantine("Cedar")
    expect tab.texts(css(".visitors li a")) == ["ann, Mar 2"]
    expect tab.texts(css(".visitors li small")) == ["Their route had Mill, and went on to Valley."]
  })
}

test "a dealer who came this morning is listed, though their visit is trimmed or canceled" {
  play(() => {
    farm = open_farm()
    id = farm.book(joined("ann"), march(1), ["Mill", "Valley"])
    if each(true, false) { farm.keeper.send(canceling(id, march(1))) }
    farm.quarantine("Mill", february(20))
    expect not farm.route(id).has("Mill")
    expect farm.report("Mill").reach.visitors.map(it => (it.exposed[0], it.went_on_to[0]))
      == [("Mill", "Valley")]
  })
}

test "a pond that reopens after the exposed one left the route isn't where they went next" {
  play(() => {
    farm = open_farm()
    farm.quarantine("Valley", february(20))
    _ = farm.book(joined("ann"), march(1), ["Spring", "Mill", "Valley"])
    farm.quarantine("Mill", february(20))
    farm.clear("Valley")
    tab = farm.open_quarantine("Mill")
    expect tab.texts(css(".visitors li small")) == ["Their route had Mill."]
  })
}

test "a pond that was dropped before the day doesn't count as visited" {
  play(() => {
    farm = open_farm()
    _ = farm.book(joined("ann"), march(2), ["Mill", "Valley"])
    farm.quarantine("Mill", february(20))
    wait(48h)
    expect farm.report("Mill").reach.visitors.is_empty()
  })
}

test "a quarantine that hasn't begun has no visitors" {
  play(() => {
    farm = open_farm()
    _ = farm.book(joined("ann"), march(1), ["Mill"])
    farm.quarantine("Mill", march(5))
    expect farm.report("Mill").reach.visitors.is_empty()
  })
}

test "boots from before a release's sample stay listed, and those from its day on don't" {
  play(() => {
    (farm, ann) = (open_farm(), joined("ann"))
    for day in [1, 2, 3] { _ = farm.book(ann, march(day), ["Cedar"]) }
    wait(72h)
    farm.move("Spring", "Cedar", february(1))
    farm.quarantine("Spring", february(1))
    farm.sample("Cedar", march(2), :clean)
    expect farm.report("Spring").reach.visitors.size == 3
    _ = farm.release("Cedar")
    expect farm.report("Spring").reach.visitors.map(it => it.day) == [march(1)]
  })
}
