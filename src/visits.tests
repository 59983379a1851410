import server/scenarios
import ./account { joined }
import ./farm { february, open_farm }
import ./main { play }
import ./people { invited }
import ./tracing { march }
import ./passes

with scenarios

test "a route has each pond once, from the most protected to the least" {
  play(() => {
    farm = open_farm()
    id = farm.book(joined("ann"), march(4), ["Valley", "Spring", "Mill", "Valley"])
    expect farm.route(id) == ["Spring", "Mill", "Valley"]
  })
}

test "a request never puts a restricted pond on a route" {
  play(() => {
    (farm, ann) = (open_farm(), joined("ann"))
    farm.move("Spring", "Mill", february(22))
    farm.quarantine("Spring", february(20))
    id = farm.book(ann, march(4), ["Spring", "Mill", "Valley"])
    expect farm.route(id) == ["Valley"]
    expect ann.send(Server.passes.one(id)).left_out == ["Spring", "Mill"]
    expect farm.book(ann, march(5), ["Spring", "Mill"]) fails e
      and e.message == "None of those ponds is open on that day."
  })
}

test "a visit is for a day from today to a year ahead, and for some pond" {
  play(() => {
    (farm, ann) = (open_farm(), joined("ann"))
    in_a_year = march(1).plus_days(365) else never
    expect farm.book(ann, february(28), ["Mill"]) fails e and e.message.contains("already passed")
    expect farm.book(ann, in_a_year.plus_days(1) else never, ["Mill"]) fails e
      and e.message.contains("within the next year")
    expect farm.book(ann, march(1), []) fails e and e.message == "Choose at least one pond."
    expect farm.book(ann, march(1), ["Mill"]) succeeds
    expect farm.book(ann, in_a_year, ["Mill"]) succeeds
  })
}

test "a dealer has one visit a day, which doesn't stop another dealer" {
  play(() => {
    (farm, ann) = (open_farm(), joined("ann"))
    _ = farm.book(ann, march(4), ["Valley"])
    expect farm.book(ann, march(4), ["Spring"]) fails e
      and e.message == "You already have a visit on that day."
    expect farm.book(joined("bo"), march(4), ["Spring"]) succeeds
  })
}

test "only dealers request visits, and none can open another's pass" {
  play(() => {
    (farm, (hand, _)) = (open_farm(), invited("hana", :hand))
    expect farm.book(hand, march(4), ["Mill"]) fails e and e.kind is :forbidden
    id = farm.book(joined("ann"), march(4), ["Mill"])
    expect hand.send(Server.passes.one(id)).dealer == "ann"
    expect joined("bo").send(Server.passes.one(id)) fails e and e.kind is :not_found
  })
}
