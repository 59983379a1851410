import test_tabs { BrowserTab, css }
import server/scenarios { TestClient, move_clock, wait }
import ./account { invited, joined, signed_in }
import ./farm {
  Farm, canceling, farm_with_moves, farm_with_outbreak, february, january, march, open_farm,
  pond_named, pond_names,
}
import ./main { play }
import ./visits { Request }

with scenarios, test_tabs

// It's March 2. Lantern and Mill are closed, and Valley closes in a week.
fn busy_farm() -> Farm {
  (farm, ann, bo) = (farm_with_moves(), joined("ann"), joined("bo"))
  _ = farm.book(ann, march(1), ["Mill"])
  _ = farm.book(bo, march(6), ["Spring", "Valley"])
  _ = farm.book(ann, march(2), ["Lantern", "Cedar", "Spring"])
  _ = farm.book(ann, march(4), ["Cedar"])
  bo.send(canceling(farm.book(bo, march(3), ["Mill"]), march(3)))
  wait(6h)
  farm.quarantine("Lantern", february(20))
  farm.quarantine("Valley", march(9))
  farm
}

test "the staff's first screen counts only what's booked, from today on" {
  play(() => {
    _ = busy_farm()
    tab = invited("hana", :hand).0.open_tab("/")
    expect tab.texts(css(".stats dd")) == ["1", "2", "1", "3 of 5"]
    expect tab.texts(css(".quarantine h3")) == ["Lantern", "Valley"]
    expect tab.texts(css(".today .stops")) == ["Spring → Cedar"]
    expect tab.texts(css(".later h3")) == ["ann", "bo"]
  })
}

test "the staff's first screen shows the next six visits, and counts them all" {
  play(() => {
    (farm, ann) = (open_farm(), joined("ann"))
    count = each(6, 7)
    for day in reverse 2..2 + count { _ = farm.book(ann, march(day), ["Mill", "Valley"]) }
    farm.quarantine("Mill", march(7))
    tab = farm.keeper.open_tab("/")
    expect tab.texts(css(".stats dd")) == ["0", "{count}", "{count - 5}", "5 of 5"]
    expect tab.texts(css(".later .leaf b")) == ["2", "3", "4", "5", "6", "7"]
    expect tab.is_visible("See every visit") == (count == 7)
  })
}

test "the first screen lists the ponds to release, and those where today's sample would count" {
  play(() => {
    farm = farm_with_outbreak()
    tab = invited("hana", :hand).0.open_tab("/")
    expect tab.texts(css(".to-test strong")) == ["Cedar"] and not tab.is_visible("Ready to release")

    farm.sample("Cedar", february(22), :clean)
    wait(24h)
    tab.reload()
    expect tab.texts(css(".ready strong")) == ["Cedar"] and not tab.is_visible("Ready for a test")

    _ = farm.release("Cedar")
    wait(24h)
    tab.reload()
    expect tab.texts(css(".to-test strong")) == ["Lantern"]
      and not tab.is_visible("Ready to release")
    tab.click(css(".to-test a"))
    expect tab.is_visible("Spring in quarantine")
  })
}

test "a pond is listed for each quarantine as it stands there, and not for a test on a sick day" {
  play(() => {
    farm = farm_with_outbreak()
    farm.quarantine("Mill", january(25))
    farm.move("Mill", "Cedar", february(5))
    for name in ["Mill", "Spring"] { farm.move(name, "Valley", february(2)) }
    farm.sample("Cedar", february(22), :clean)
    tab = farm.keeper.open_tab("/")
    expect tab.texts(css(".ready li")) == ["Cedar Traced from Spring"]
    expect tab.texts(css(".to-test li"))
      == ["Cedar Traced from Mill", "Valley Traced from Spring, Mill"]
    farm.sample("Valley", march(1), :sick)
    tab.reload()
    expect tab.texts(css(".to-test strong")) == ["Cedar"]
  })
}

test "a new farm points the keeper to the ponds" {
  play(() => {
    tab = signed_in("keeper").open_tab("/")
    tab.click("Go to the ponds")
    expect tab.is_visible("Add a pond")
  })
}

test "the table has every visit, the latest first, and leads to its pass" {
  play(() => {
    tab = busy_farm().keeper.open_tab("/visits")
    expect tab.texts(css("tbody td:nth-child(2)")) == ["bo", "ann", "bo", "ann", "ann"]
    expect tab.texts(css(".standing")) == ["booked", "booked", "canceled", "trimmed", "over"]
    expect tab.texts(css("tbody td:nth-child(4)"))
      == ["Spring → Valley", "Cedar", "", "Spring → Cedar", "Mill"]
    tab.click("Mar 1, 2027")
    expect tab.is_visible("This visit is over.")
  })
}

// Returns the dealers who are listed for a pond.
fn look_up(tab: BrowserTab, pond: Str) -> List<Text> {
  tab.type("Pond", pond)
  tab.texts(css("tbody td:nth-child(2)")).sorted()
}

test "a pond's visits include those that lost it on their day, and the later ones that have it" {
  play(() => {
    farm = open_farm()
    _ = farm.book(joined("ann"), march(1), ["Spring", "Mill"])
    bos = farm.book(joined("bo"), march(1), ["Spring", "Cedar"])
    _ = farm.book(joined("cy"), march(4), ["Spring", "Mill"])
    farm.keeper.send(canceling(bos, march(1)))
    farm.quarantine("Spring", february(25))
    wait(24h)
    tab = farm.keeper.open_tab("/visits")
    expect look_up(tab, "Spring") == ["ann", "bo"]
    expect tab.texts(css("tbody td:nth-child(4)")) == ["Mill", ""]
    expect tab.texts(css(".lost")) == ["Lost Spring", "Lost Spring, Cedar"]
    expect look_up(tab, "Mill") == ["ann", "cy"]
    expect tab.texts(css(".lost")) == ["Lost Spring"]
    farm.clear("Spring")
    expect look_up(tab, "Spring") == ["ann", "bo", "cy"]
  })
}

test "a pond's visits don't include those that only have its name in a note or another pond's" {
  play(() => {
    var farm = open_farm()
    for name in ["Pond 1", "Pond 2", "Pond 7", "Pond 17"] {
      farm.pond_ids[name] = farm.keeper.send(Server.ponds.add(pond_named(name)))
    }

    noted = Request { ..farm.request(march(1), ["Pond 7"]), note: "Pond 2 next time" }
    _ = joined("ann").send(Server.visits.request(noted))
    _ = farm.book(joined("bo"), march(4), ["Pond 17"])
    cy = joined("cy")
    cy.send(canceling(farm.book(cy, march(5), ["Pond 7"]), march(5)))
    tab = each(copy farm.keeper, invited("hana", :hand).0).open_tab("/visits")
    expect look_up(tab, "Pond 7") == ["ann"] and look_up(tab, "Pond 17") == ["bo"]
    expect look_up(tab, "Pond 1").is_empty() and look_up(tab, "Pond 2").is_empty()
    expect tab.is_visible("No visit has had this pond on its day, and none is to come.")
    expect look_up(tab, "Any pond") == ["ann", "bo", "cy"]
  })
}

test "a pond that has left the tour can still be looked up, and the choice outlasts a reload" {
  play(() => {
    farm = open_farm()
    _ = farm.book(joined("ann"), march(1), ["Cedar", "Mill"])
    _ = farm.book(joined("bo"), march(2), ["Cedar", "Mill"])
    farm.set_on_tour("Cedar", false)
    tab = farm.keeper.open_tab("/visits")
    expect look_up(tab, "Cedar") == ["ann"]
    tab.reload()
    expect tab.texts(css("tbody td:nth-child(2)")) == ["ann"]
    expect farm.keeper.send(Server.schedule.all("nowhere")) fails e and e.kind is :not_found
  })
}

test "after the clock is set back, a pond's visits still have everyone in its list of boots" {
  play(() => {
    farm = open_farm()
    for day in [1, 2] {
      _ = farm.book(joined("dealer{day}"), march(day), ["Spring", "Mill"])
    }

    move_clock(72h)
    farm.quarantine("Spring", february(25))
    move_clock(-72h)
    expect farm.report("Spring").reach.visitors.map(it => it.dealer) == ["dealer1"]
    expect farm.visits_at("Spring").map(it => "{it.dealer}: {it.route}, lost {it.lost}")
      == ["dealer1: Mill, lost Spring"]
  })
}

test "every screen fits a phone" {
  set_time_limit(3m)
  play(() => {
    farm = busy_farm()
    farm.sample("Mill", march(1), :clean)
    staff_paths: List<Text> = [
      "/", "/visits", "/ponds", "/moves", "/tests", "/people", "/quarantines", "/quarantines/new",
    ]
    expect_fit(farm.keeper, staff_paths + [farm.quarantine_address("Lantern")])
    ann = signed_in("ann")
    expect_fit(ann, ["/", "/plan", "/visits/{farm.book(ann, march(20), pond_names)}"])
  })
}

fn expect_fit(person: TestClient, paths: [Text]) {
  tab = person.open_tab("/")
  tab.resize(360, 800)
  for path in paths {
    tab.visit(path)
    expect not tab.overflows_horizontally(css("html"))
  }
}
