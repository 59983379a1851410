import tasks
import test_tabs { css }
import server/scenarios { wait }
import ./account { invited, joined }
import ./farm { canceling, february, march, open_farm }
import ./main { play }
import ./passes
import ./people

with scenarios

test "a route has each pond once, from the most protected to the least" {
  play(() => {
    farm = open_farm()
    id = farm.book(joined("ann"), march(4), ["Valley", "Spring", "Mill", "Valley"])
    expect farm.route(id) == ["Spring", "Mill", "Valley"]
  })
}

test "a request never puts a restricted pond on a route" {
  play(() => {
    (farm, ann) = (open_farm(), joined("ann"))
    farm.move("Spring", "Mill", february(22))
    farm.quarantine("Spring", february(20))
    id = farm.book(ann, march(4), ["Spring", "Mill", "Valley"])
    expect farm.route(id) == ["Valley"]
    expect ann.send(Server.passes.one(id)).left_out == ["Spring", "Mill"]
    expect farm.book(ann, march(5), ["Spring", "Mill"]) fails e
      and e.message == "None of those ponds is open on that day."
  })
}

test "a visit is for a day from today to a year ahead, and for some pond" {
  play(() => {
    (farm, ann) = (open_farm(), joined("ann"))
    in_a_year = march(1).plus_days(365) else never
    expect farm.book(ann, february(28), ["Mill"]) fails e and e.message.contains("already passed")
    expect farm.book(ann, in_a_year.plus_days(1) else never, ["Mill"]) fails e
      and e.message.contains("within the next year")
    expect farm.book(ann, march(1), []) fails e and e.message == "Choose at least one pond."
    expect farm.book(ann, march(1), ["Mill"]) succeeds
    expect farm.book(ann, in_a_year, ["Mill"]) succeeds
  })
}

test "a dealer has one visit a day, which doesn't stop another dealer" {
  play(() => {
    (farm, ann) = (open_farm(), joined("ann"))
    _ = farm.book(ann, march(4), ["Valley"])
    expect farm.book(ann, march(4), ["Spring"]) fails e
      and e.message == "You already have a visit on that day."
    expect farm.book(joined("bo"), march(4), ["Spring"]) succeeds
  })
}

test "a dealer can have 40 visits coming up, and still change them" {
  set_time_limit(2m)
  play(() => {
    (farm, ann) = (open_farm(), joined("ann"))
    days = List.filled_by(42, i => march(1).plus_days(i) else never)
    ids = days[..40].map(day => farm.book(ann, day, ["Mill"]))
    expect farm.book(ann, days[40], ["Mill"]) fails e and e.message.contains("You have 40 visits")
    expect farm.book(joined("bo"), days[40], ["Mill"]) succeeds

    shown = ann.send(Server.visits.to_change(ids[1]))
    _ = ann.send(Server.visits.change(ids[1], Edit.of(shown, farm.request(days[41], ["Cedar"]))))
    ann.send(canceling(ids[2], days[2]))
    expect farm.book(ann, days[1], ["Mill"]) succeeds
    expect farm.book(ann, days[2], ["Mill"]) fails e and e.kind is :invalid
    wait(6h)
    expect farm.book(ann, days[2], ["Mill"]) succeeds
  })
}

test "a day takes 100 visits, and one of those who race for the last place gets it" with test_tabs {
  set_time_limit(5m)
  play(() => {
    farm = open_farm()
    dealers = List.filled_by(102, i => joined("dealer{i}"))
    ids = dealers[..99].map(dealer => farm.book(dealer, march(4), ["Mill"]))
    (mover, request) = (dealers[99], farm.request(march(4), ["Mill"]))
    moved_id = farm.book(mover, march(5), ["Mill"])
    moving = Edit.of(mover.send(Server.visits.to_change(moved_id)), request)
    replies = tasks.map_index(3, i => {
      if i == 0 {
        return mover.post_call(Server.visits.change(moved_id, moving))
      }

      dealers[99 + i].post_call(Server.visits.request(request))
    })

    expect replies.count(it => it.status() == 200) == 1
    expect replies.count(it => it.contains("That day is full.")) == 2

    // A visit that has its place can still change its ponds.
    shown = dealers[0].send(Server.visits.to_change(ids[0]))
    _ = dealers[0].send(Server.visits.change(ids[0], Edit.of(shown, farm.request(march(4), [
      "Cedar",
    ]))))

    tab = joined("ann").open_tab("/plan")
    tab.type("Day of your visit", "2027-03-04")
    tab.click("Mill")
    tab.click("Get my pass")
    expect tab.texts(css(".day")) == ["Day of your visit That day is full. Please choose another."]
    dealers[1].send(canceling(ids[1], march(4)))
    tab.click("Get my pass")
    expect tab.texts(css("h1")) == ["Thursday, March 4, 2027"]
  })
}

test "only dealers request visits, and none can open another's pass" {
  play(() => {
    (farm, (hand, _)) = (open_farm(), invited("hana", :hand))
    expect farm.book(hand, march(4), ["Mill"]) fails e and e.kind is :forbidden
    id = farm.book(joined("ann"), march(4), ["Mill"])
    expect hand.send(Server.passes.one(id)).dealer == "ann"
    expect joined("bo").send(Server.passes.one(id)) fails e and e.kind is :not_found
  })
}

test "a change from an old screen gets no restricted pond, and no day that's taken" {
  play(() => {
    (farm, ann) = (open_farm(), joined("ann"))
    (id, _) = (farm.book(ann, march(4), ["Mill"]), farm.book(ann, march(5), ["Mill"]))
    shown = ann.send(Server.visits.to_change(id))
    farm.quarantine("Spring", march(1))
    expect ann.send(Server.visits.change(id, Edit.of(shown, farm.request(march(5), [
      "Mill",
    ])))) fails e and e.message == "You already have a visit on that day."
    _ = ann.send(Server.visits.change(id, Edit.of(shown, farm.request(march(4), [
      "Spring", "Mill",
    ]))))
    expect farm.route(id) == ["Mill"]
  })
}

test "a canceled visit frees its day, and an old screen can't bring it back" {
  play(() => {
    (farm, ann) = (open_farm(), joined("ann"))
    id = farm.book(ann, march(4), ["Mill"])
    moving = Edit.of(ann.send(Server.visits.to_change(id)), farm.request(march(5), ["Mill"]))
    expect farm.keeper.send(canceling(id, march(3))) fails e and e.code == "changed_elsewhere"
    farm.keeper.send(canceling(id, march(4)))
    expect ann.send(Server.visits.change(id, moving)) fails e
      and e.message == "That visit has been canceled."
    expect farm.book(ann, march(4), ["Spring"]) succeeds
  })
}

test "only its dealer changes a visit, and only they or the keeper cancel it" {
  play(() => {
    (farm, bo, (hand, _)) = (open_farm(), joined("bo"), invited("hana", :hand))
    id = farm.book(joined("ann"), march(4), ["Mill"])
    moving = Edit.of(farm.request(march(4), ["Mill"]), farm.request(march(5), ["Mill"]))
    for other in [copy bo, copy hand, copy farm.keeper] {
      expect other.send(Server.visits.change(id, moving)) fails e
        and e.kind is :not_found | :forbidden
    }

    expect bo.send(canceling(id, march(4))) fails e and e.kind is :not_found
    expect hand.send(canceling(id, march(4))) fails e and e.kind is :forbidden
    expect not hand.send(Server.passes.one(id)).may_cancel
  })
}

test "on the day only the keeper can cancel a visit, and afterward nobody can" {
  play(() => {
    (farm, ann, bo) = (open_farm(), joined("ann"), joined("bo"))
    (id, other_id) = (farm.book(ann, march(1), ["Valley"]), farm.book(bo, march(1), ["Valley"]))
    pass = ann.send(Server.passes.one(id))
    expect not pass.may_change and not pass.may_cancel
    going_back = Edit.of(farm.request(march(1), ["Valley"]), farm.request(march(1), ["Spring"]))
    expect ann.send(Server.visits.change(id, going_back)) fails e
      and e.message.contains("On the day")
    expect ann.send(canceling(id, march(1))) fails e and e.message.contains("On the day")

    expect farm.keeper.send(canceling(other_id, march(1))) succeeds
    wait(6h)
    expect farm.keeper.send(canceling(id, march(1))) fails e and e.message == "That visit is over."
  })
}

test "a dealer whose tour is canceled on its day can't start another that day" {
  play(() => {
    (farm, ann) = (open_farm(), joined("ann"))
    (id, later_id) = (farm.book(ann, march(1), ["Valley"]), farm.book(ann, march(4), ["Spring"]))
    farm.quarantine("Valley", february(20))
    farm.keeper.send(canceling(id, march(1)))

    again = farm.request(march(1), ["Spring"])
    expect ann.send(Server.visits.request(again)) fails e and e.message.contains("another day")
    sooner = Edit.of(ann.send(Server.visits.to_change(later_id)), again)
    expect ann.send(Server.visits.change(later_id, sooner)) fails e
      and e.message.contains("another day")
    expect farm.book(ann, march(2), ["Spring"]) succeeds
  })
}

test "a visit that had no open pond on its day frees the day when it's canceled" {
  play(() => {
    (farm, ann) = (open_farm(), joined("ann"))
    id = farm.book(ann, march(2), ["Valley"])
    farm.quarantine("Valley", february(20))
    wait(6h)
    farm.keeper.send(canceling(id, march(2)))
    expect farm.route(farm.book(ann, march(2), ["Spring"])) == ["Spring"]
  })
}

test "a dealer who becomes a farm hand leaves their visit to the keeper" {
  play(() => {
    (farm, (ann, ann_id)) = (open_farm(), invited("ann"))
    id = farm.book(ann, march(4), ["Mill"])
    _ = farm.keeper.send(Server.people.set_role(ann_id, :hand))
    expect not ann.send(Server.passes.one(id)).may_change
    expect ann.send(canceling(id, march(4))) fails e and e.message.contains("you work here")
  })
}
