import test_tabs { BrowserTab, css }
import server/scenarios { becomes_true, wait }
import ./account { invited, joined, sign_in_by_form }
import ./farm { canceling, february, march, open_farm, pond_named, pond_names }
import ./main { play }
import ./ponds { Details }
import ./state { PondName }
import ./tour
import ./visits
import ./people

with scenarios, test_tabs

pub fn shown_route(tab: BrowserTab) -> List<Text> { tab.texts(css(".route strong")) }

fn choose(tab: BrowserTab, day: Str, names: [Str]) {
  tab.type("Day of your visit", day)
  for name in names { tab.click(name) }
}

test "a dealer chooses ponds in any order, and their pass has the safe one" {
  play(() => {
    _ = open_farm()
    tab = joined("ann").open_tab("/")
    expect tab.is_visible("You have no visits coming up.")
    tab.click(css("main a", text: "Plan a visit"))
    choose(tab, "2027-03-04", ["Valley", "Spring", "Lantern"])
    expect shown_route(tab) == ["Spring", "Lantern", "Valley"]
    tab.type("Note for the farm (optional)", "Two of us")
    tab.click("Get my pass")
    expect tab.texts(css("h1")) == ["Thursday, March 4, 2027"] and tab.is_visible("Note: Two of us")
    expect shown_route(tab) == ["Spring", "Lantern", "Valley"]
  })
}

test "the planner marks what's closed on the chosen day, and explains a mistake" {
  play(() => {
    open_farm().quarantine("Mill", march(5))
    tab = joined("ann").open_tab("/plan")
    choose(tab, "2027-03-04", ["Mill"])
    expect shown_route(tab) == ["Mill"] and tab.count(css(".closed")) == 0
    choose(tab, "2027-03-05", [])
    expect shown_route(tab).is_empty() and tab.texts(css(".closed strong")) == ["Mill"]
    tab.click("Get my pass")
    expect tab.is_visible("None of those ponds is open on that day.")
    choose(tab, "2027-02-28", [])
    tab.click("Get my pass")
    expect tab.is_visible("That day has already passed in Japan.")
  })
}

test "a request that was on its way when a pond closed gets a pass without it" {
  play(() => {
    farm = open_farm()
    tab = joined("ann").open_tab("/plan")
    choose(tab, "2027-03-04", ["Spring", "Mill"])
    tab.set_network(:late_request(2s))
    tab.click("Get my pass")
    farm.quarantine("Spring", february(20))
    expect becomes_true(20s, () => tab.is_visible("Print"))
    expect shown_route(tab) == ["Mill"]
    expect tab.texts(css(".left-out"))
      == ["Left out while closed: Spring. Any that reopens in time will join the route."]
  })
}

test "a pass that's open follows a quarantine, and its clearing" {
  play(() => {
    (farm, ann) = (open_farm(), joined("ann"))
    tab = ann.open_tab("/visits/{farm.book(ann, march(4), ["Mill"])}")
    farm.quarantine("Mill", february(20))
    expect becomes_true(15s, () => tab.is_visible("Every pond on this visit is closed for now."))
    farm.clear("Mill")
    expect becomes_true(15s, () => shown_route(tab) == ["Mill"])
  })
}

test "a disabled dealer's pass is hidden, and she signs in there once she's enabled" {
  play(() => {
    (farm, (ann, ann_id)) = (open_farm(), invited("ann"))
    address: Text = "/visits/{farm.book(ann, march(4), ["Mill"])}"
    tab = ann.open_tab(address)
    expect tab.is_visible("Mill")
    _ = farm.keeper.send(Server.people.set_disabled(ann_id, true))
    wait(1m)
    expect tab.is_visible("Your session has ended.") and not tab.screen().contains("Mill")
    expect tab.texts(css(".sign-in button, .sign-in a")) == ["Sign in", "Forgot your password?"]

    _ = farm.keeper.send(Server.people.set_disabled(ann_id, false))
    sign_in_by_form(tab, "ann", "a-password")
    expect tab.address() == address and tab.is_visible("Mill") and shown_route(tab) == ["Mill"]
    expect not tab.is_visible("Your session has ended.")
  })
}

test "a pond that reopens stays off today's route, and joins later and new ones" {
  play(() => {
    (farm, ann) = (open_farm(), joined("ann"))
    wanted: List<Text> = ["Spring", "Mill", "Valley"]
    farm.quarantine("Spring", february(28))
    (anns, bos) = (farm.book(ann, march(1), wanted), farm.book(joined("bo"), march(2), wanted))
    expect farm.route(anns) == ["Mill", "Valley"] and farm.route(bos) == ["Mill", "Valley"]
    farm.quarantine("Valley", march(1))
    farm.clear("Spring")

    tab = ann.open_tab("/visits/{anns}")
    expect shown_route(tab) == ["Mill"]
    expect tab.texts(css(".left-out"))
      == ["Left out: Spring and Valley. A route gains no ponds on its own day."]
    expect farm.route(bos) == ["Spring", "Mill"]
    expect farm.open_quarantine("Valley").texts(css(".visitors li"))
      == ["ann, Mar 1 Their route had Valley."]
    expect farm.route(farm.book(joined("cy"), march(1), wanted)) == ["Spring", "Mill"]
  })
}

test "neither the planner nor a pass promises a pond for today" {
  play(() => {
    (farm, ann) = (open_farm(), joined("ann"))
    farm.quarantine("Spring", march(1))
    tab = ann.open_tab("/plan")
    choose(tab, "2027-03-02", ["Spring", "Mill"])
    expect tab.texts(css(".left-out"))
      == ["Left out while closed: Spring. Any that reopens in time will join the route."]
    choose(tab, "2027-03-01", [])
    expect tab.texts(css(".left-out"))
      == ["Left out: Spring. A route gains no ponds on its own day."]

    tab.click("Get my pass")
    farm.quarantine("Mill", march(1))
    farm.clear("Mill")
    tab.reload()
    expect tab.is_visible("No pond is left on today's route.") and shown_route(tab).is_empty()
    expect not tab.screen().contains("join")
  })
}

type PondPlace = Int where 0 <= it <= 4

test "whatever closes and reopens on the day, the pass has just the ponds that were never closed" (
  switched: [PondPlace; 8],
) {
  set_time_limit(2m)
  play(() => {
    (farm, ann) = (open_farm(), joined("ann"))
    farm.quarantine("Spring", march(1))
    tab = ann.open_tab("/visits/{farm.book(ann, march(1), pond_names)}")
    var lost: List<Text> = ["Spring"]
    for name in switched.map(place => pond_names[place]) {
      if farm.closed().has(name) { farm.clear(name) } else { farm.quarantine(name, march(1)) }
      lost.push(name)
      tab.reload()
      expect shown_route(tab) == pond_names.filter(it => not lost.has(it))
      left_out = tab.texts(css(".left-out"))[0]
      expect pond_names.all(it => left_out.contains(it) == lost.has(it))
    }
  })
}

test "a dealer's first screen has their own visits, the soonest first, and then the past ones" {
  play(() => {
    (farm, ann) = (open_farm(), joined("ann"))
    _ = farm.book(ann, march(9), ["Valley", "Cedar", "Mill"])
    _ = farm.book(ann, march(1), ["Cedar"])
    _ = farm.book(ann, march(2), ["Spring"])
    _ = farm.book(joined("bo"), march(3), ["Lantern"])
    ann.send(canceling(farm.book(ann, march(5), ["Mill"]), march(5)))
    wait(6h)
    farm.quarantine("Cedar", march(2))
    tab = ann.open_tab("/")
    expect tab.texts(css(".upcoming h3")) == ["Tuesday, March 2, 2027", "Tuesday, March 9, 2027"]
    expect tab.texts(css(".upcoming .stops")) == ["Spring", "Mill → Valley"]
    expect tab.texts(css(".visit .warning")) == ["Left out: Cedar"]
    expect tab.texts(css(".earlier .stops")) == ["Canceled", "Cedar"]
  })
}

test "a dealer's first screen says when a visit has no open pond, or the farm has canceled it" {
  play(() => {
    (farm, ann) = (open_farm(), joined("ann"))
    _ = farm.book(ann, march(4), ["Mill"])
    farm.keeper.send(canceling(farm.book(ann, march(5), ["Cedar"]), march(5)))
    farm.quarantine("Mill", march(1))
    tab = ann.open_tab("/")
    expect tab.texts(css(".upcoming .words"))
      == ["Thursday, March 4, 2027 No open ponds Left out: Mill"]
    expect tab.texts(css(".earlier h2, .earlier .words"))
      == ["Past and canceled", "Friday, March 5, 2027 Canceled by the farm"]
  })
}

test "a dealer changes a visit, and then cancels it" {
  play(() => {
    (farm, ann) = (open_farm(), joined("ann"))
    tab = ann.open_tab("/visits/{farm.book(ann, march(4), ["Cedar", "Mill"])}")
    tab.click("Change day or ponds")
    choose(tab, "2027-03-06", ["Cedar", "Valley", "Spring"])
    tab.click("Save")
    expect tab.texts(css("h1")) == ["Saturday, March 6, 2027"]
    expect shown_route(tab) == ["Spring", "Mill", "Valley"]

    tab.click("Cancel visit")
    tab.click("Cancel it")
    expect tab.is_visible("ann canceled this visit.") and shown_route(tab).is_empty()
    tab.click("Your visits")
    expect tab.texts(css(".earlier .stops")) == ["Canceled"]
  })
}

test "the keeper cancels a visit, and its dealer is told why" {
  play(() => {
    (farm, ann) = (open_farm(), joined("ann"))
    id = farm.book(ann, march(4), ["Mill"])
    tab = farm.keeper.open_tab("/visits/{id}")
    expect not tab.is_visible("Change day or ponds")
    tab.click("Cancel visit")
    tab.type("What to tell ann", "The road is snowed in.")
    tab.click("Cancel it")
    expect ann.open_tab("/visits/{id}")
      .is_visible("The farm canceled this visit. The road is snowed in.")
  })
}

test "the planner doesn't offer a pond that's off the tour, and isn't for the staff" {
  play(() => {
    farm = open_farm()
    hidden = Details { ..pond_named("Hospital"), is_on_tour: false }
    _ = farm.keeper.send(Server.ponds.add(hidden))
    expect joined("ann").open_tab("/plan").texts(css(".choice strong")) == pond_names
    expect farm.keeper.open_tab("/plan").is_visible("Only dealers can request a visit.")
  })
}

test "a dealer drops a pond that has left the tour" {
  play(() => {
    (farm, ann) = (open_farm(), joined("ann"))
    id = farm.book(ann, march(4), ["Spring", "Mill"])
    for name in ["Mill", "Lantern"] { farm.set_on_tour(name, false) }
    tab = ann.open_tab("/visits/{id}/change")
    expect tab.texts(css(".choice strong")) == ["Spring", "Cedar", "Mill", "Valley"]
    expect tab.is_checked("Mill") and tab.texts(css(".closed strong")) == ["Mill"]
    expect tab.is_visible("Closed that day") and not tab.received_text().contains("Lantern")
    expect joined("bo").send(Server.tour.ponds_to_change(id)) fails e and e.kind is :not_found

    tab.click("Mill")
    tab.click("Save")
    expect shown_route(tab) == ["Spring"] and tab.count(css(".left-out")) == 0
    farm.set_on_tour("Mill", true)
    expect farm.route(id) == ["Spring"] and ann.send(Server.passes.one(id)).left_out.is_empty()
  })
}

type PondUse = open | quarantined | off_tour

// Spring is always open and asked for, so that there's a visit to save.
test "the form for a visit has a tick for each of its ponds, and hides the others off the tour" (
  others: [(Bool, PondUse); 4],
) {
  set_time_limit(2m)
  play(() => {
    (farm, ann) = (open_farm(), joined("ann"))
    ponds = List.filled_by(5, i => if i == 0 { (true, PondUse.open) } else { others[i - 1] })
    wanted = [0, 1, 2, 3, 4].filter(i => ponds[i].0).map(i => pond_names[i])
    id = farm.book(ann, march(4), wanted)
    _ = farm.book(ann, march(5), pond_names)
    var shown = List<Text>(), closed = List<Text>()
    for i, (is_wanted, use) in ponds {
      name = PondName.of(pond_names[i]) else never
      if use is :quarantined { farm.quarantine(name, march(1)) }
      if use is :off_tour { farm.set_on_tour(name, false) }
      if use is :off_tour and not is_wanted { continue }
      shown.push(name)
      if use is not :open { closed.push(name) }
    }

    tab = ann.open_tab("/visits/{id}/change")
    expect tab.texts(css(".choice strong")) == shown and tab.texts(css(".closed strong")) == closed
    expect shown.filter(name => tab.is_checked(name)) == wanted
    for name in wanted[1..] { tab.click(name) }
    tab.click("Save")
    expect ann.send(Server.visits.to_change(id)).wanted == [farm.id("Spring")]
  })
}
