import test_tabs { BrowserTab, css }
import server/scenarios { wait }
import ./account { invited, joined }
import ./farm {
  farm_released_twice, farm_with_moves, farm_with_outbreak, february, january, march, open_farm,
}
import ./main { play }
import ./moves

with scenarios, test_tabs

test "the keeper sees what a quarantine would close, and then sets it" {
  play(() => {
    farm = farm_with_moves()
    tab = farm.keeper.open_tab("/quarantines")
    expect tab.is_visible("No pond is in quarantine.")
    tab.click("Quarantine a pond")
    tab.type("Pond", "Spring")
    expect tab.texts(css(".contact strong")) == ["Spring"]
    tab.type("From", "2027-02-20")
    expect tab.texts(css(".contact strong")) == ["Spring", "Cedar", "Mill"]
    expect farm.closed().is_empty()

    tab.type("Reason, which dealers never see", "White spot")
    tab.click("Set quarantine")
    expect tab.is_visible("From Saturday, February 20, 2027 · White spot")
    expect tab.texts(css(".contact small")) == [
      "Quarantined from Feb 20, 2027",
      "From Spring to Cedar on Feb 22",
      "From Spring to Cedar on Feb 22, then Mill on Feb 24",
    ]

    tab.click("Quarantines")
    expect tab.texts(css(".traced")) == ["Traced to Cedar and Mill."]
  })
}

test "the keeper corrects a quarantine's day" {
  play(() => {
    farm = farm_with_moves()
    farm.quarantine("Cedar", february(22))
    tab = farm.open_quarantine("Cedar")
    tab.click("Change")
    tab.type("From", "2027-02-21")
    tab.click("Save")
    expect tab.texts(css(".contact strong")) == ["Cedar", "Valley", "Mill"]
  })
}

test "the keeper is told what will stay closed, and a cleared pond goes into the history" {
  play(() => {
    farm = farm_with_moves()
    for name in ["Spring", "Lantern"] { farm.quarantine(name, february(20)) }
    tab = farm.open_quarantine("Spring")
    expect tab.texts(css(".also")) == ["Also closed by Lantern"]
    tab.click("Clear this pond")
    expect tab.is_visible(
      "This lifts the restriction on Spring and Cedar. Cedar would reopen without being ready to release. Another quarantine keeps Mill closed."
    )
    tab.click("Clear it")
    expect tab.texts(css(".quarantine h3")) == ["Lantern"]
    expect tab.texts(css("tbody td"))
      == ["Spring", "Feb 20, 2027", "Mar 1, 2027", "Gill sores", "Put back"]
  })
}

test "before a clearing, the ponds that aren't ready to release are marked, and she can go ahead" {
  play(() => {
    farm = farm_with_outbreak()
    farm.sample("Cedar", february(22), :clean)
    tab = farm.open_quarantine("Spring")
    tab.click("Clear this pond")
    expect tab.is_visible(
      "This lifts the restriction on Spring, Cedar, and Lantern. Lantern would reopen without being ready to release."
    )
    goes_ahead = each(true, false)
    tab.click(if goes_ahead { "Clear it" } else { "Cancel" })
    expect farm.closed().size == if goes_ahead { 0 } else { 3 }
  })
}

test "a farm hand sees why each pond is closed, but has none of the keeper's buttons" {
  play(() => {
    farm = farm_with_moves()
    for name in ["Spring", "Lantern"] { farm.quarantine(name, february(23)) }
    farm.quarantine("Valley", march(9))
    tab = invited("hana", :hand).0.open_tab("/ponds")
    expect tab.texts(css(".pond-status"))
      == ["Quarantined", "Open", "Traced from Lantern", "Quarantined", "Closes Mar 9"]
    tab.click("Quarantines")
    expect not tab.is_visible("Quarantine a pond")
    tab.click("Spring's quarantine")
    expect not tab.is_visible("Change") and not tab.is_visible("Clear this pond")
    tab.visit("/quarantines/new")
    expect tab.is_visible("Only the keeper can set or lift a quarantine.")
  })
}

test "the chart has a lane for each pond, and an arrow from the one that exposed it" {
  play(() => {
    farm = farm_with_moves()
    farm.move("Spring", "Lantern", february(27))
    farm.quarantine("Spring", february(20))
    tab = farm.open_quarantine("Spring")
    expect tab.texts(css("figure span")) == ["Spring", "Cedar", "Mill", "Lantern"]
    expect tab.texts(css(".lane text")) == ["Feb 20", "Feb 22", "Feb 24", "Feb 27"]

    // The lanes' middles are at 26, 78, 130 and 182, and an arrow's shaft stops 14 short of one.
    shafts = [5, 6, 7].map(place => css("figure > svg > :nth-child({place}) line"))
    expect shafts.map(
      shaft => (tab.attribute(shaft, "y1") else "", tab.attribute(shaft, "y2") else "")
    ) == [("26", "64"), ("78", "116"), ("26", "168")]
  })
}

test "fish that left within two weeks before their pond was exposed are pointed out" {
  play(() => {
    farm = farm_with_moves()
    farm.move("Spring", "Lantern", february(6))
    farm.move("Cedar", "Lantern", february(7))
    farm.move("Spring", "Mill", february(19))
    farm.quarantine("Spring", february(20))
    tab = farm.open_quarantine("Spring")
    expect tab.texts(css(".near-misses li"))
      == ["From Spring to Lantern on Feb 6", "From Cedar to Valley on Feb 21"]
  })
}

test "a pond shows as quarantined on the very day that it closes" {
  play(() => {
    farm = farm_with_moves()
    farm.quarantine("Spring", march(1))
    farm.quarantine("Cedar", march(2))
    expect farm.keeper.open_tab("/ponds").texts(css(".pond-status"))[..2]
      == ["Quarantined", "Closes Mar 2"]
  })
}

test "a quarantine's screen says where each traced pond stands, and releases one that's ready" {
  play(() => {
    farm = farm_with_outbreak()
    farm.sample("Cedar", february(21), :clean)
    tab = farm.open_quarantine("Spring")
    expect tab.texts(css(".release .badge"))
      == ["A sample counts from Feb 22", "A sample counts from Mar 3"]
    tab.click("Release Cedar")
    expect tab.screen().contains("A sample would count from February 22, 2027.")

    farm.sample("Cedar", february(22), :clean)
    hands_tab = invited("hana", :hand).0.open_tab(farm.quarantine_address("Spring"))
    expect hands_tab.texts(css(".release")) == ["Ready to release", "A sample counts from Mar 3"]
    tab.click("Release Cedar")
    expect tab.is_visible("Cedar is released. This lifts the restriction on Cedar.")
    expect tab.texts(css(".release")) == ["Released", "A sample counts from Mar 3 Release"]
    expect tab.is_visible("From Spring to Cedar on Feb 1, and released from Feb 22")
  })
}

test "a screen that still shows a pond as ready can't release it once more fish have come" {
  play(() => {
    (farm, (hand, _)) = (farm_with_outbreak(), invited("hana", :hand))
    farm.sample("Cedar", february(22), :clean)
    tab = farm.open_quarantine("Spring")
    tab.set_network(:late_request(5s))
    _ = hand.send(Server.moves.record(farm.new_move("Spring", "Cedar", february(15))))
    expect tab.is_visible("Ready to release")
    tab.click("Release Cedar")
    wait(7s)
    expect tab.screen().contains("A sample would count from March 8, 2027.")
    expect farm.closed().has("Cedar")
    expect farm.report("Spring").reach.contacts[1].standing == some(:waiting(march(8)))
  })
}

test "no screen lists a released pond as closed by that quarantine" {
  play(() => {
    farm = farm_with_outbreak()
    farm.add_outbreak_at_mill()
    _ = farm.book(joined("bo"), march(4), ["Cedar", "Valley"])
    farm.release_cedar()
    tab = farm.keeper.open_tab("/ponds")
    expect tab.texts(css(".pond-status"))[1] == "Traced from Mill"
    tab.click("Quarantines")
    expect tab.texts(css(".traced")) == ["Traced to Lantern.", "Traced to Cedar and Lantern."]
    tab.click("Spring's quarantine")
    expect tab.texts(css(".also")) == ["Still closed by Mill", "Also closed by Mill"]
    expect tab.is_visible("No upcoming visit is affected.")
    shown = farm.report("Spring").clearing
    expect shown.freed == ["Spring"] and shown.still_closed == ["Lantern"]

    tab.visit(farm.quarantine_address("Mill"))
    expect tab.texts(css(".also")) == ["Also closed by Spring"]
    expect farm.report("Mill").clearing.freed == ["Cedar", "Mill"]
    expect farm.keeper.send(Server.traces.preview(farm.id("Spring"), january(10))).trimmed
      .is_empty()
  })
}

test "fish that leave a released pond are a near miss only if it's exposed again within two weeks" {
  play(() => {
    farm = farm_with_outbreak()
    farm.release_cedar()
    farm.move("Cedar", "Valley", february(24))
    expect farm.report("Spring").reach.near_misses.is_empty()
    farm.move("Spring", "Cedar", february(26))
    expect farm.report("Spring").reach.near_misses
      == [Move { from: "Cedar", to: "Valley", day: february(24) }]
  })
}

// Where each of a lane's bars begins and ends.
fn bars(tab: BrowserTab, lane: Int) -> List<Text> {
  List.filled_by(tab.count(css(".lane:nth-child({lane}) .exposed")), i => {
    bar = css(".lane:nth-child({lane}) .exposed:nth-child({2 * i + 2})")
    "{tab.attribute(bar, "x1") else ""} to {tab.attribute(bar, "x2") else ""}"
  })
}

test "the chart shows where an exposure ended, and where another began" {
  play(() => {
    farm = farm_released_twice()
    tab = farm.open_quarantine("Spring")
    expect tab.texts(css("figure span")) == ["Spring", "Cedar", "Lantern"]
    expect tab.texts(css(".lane:nth-child(2) text"))
      == ["Feb 1", "until Feb 22", "Feb 26", "until Mar 19"]

    // Its six marks are at 24, 37, 50, 63, 76 and 90 percent.
    expect [1, 2, 3].map(lane => bars(tab, lane).join(", "))
      == ["24% to 99%", "37% to 63%, 76% to 90%", "50% to 99%"]
    expect tab.count(css(".arrow")) == 3
    tab.resize(360, 800)
    expect not tab.overflows_horizontally(css("html"))
  })
}

test "the chart shows no end to an exposure if uncovered fish had come by then" {
  play(() => {
    farm = farm_with_outbreak()
    farm.release_cedar()
    (day, labels) = each((21, "Feb 1"), (22, "Feb 1, until Feb 22, Feb 22"))
    farm.move("Lantern", "Cedar", february(day))
    tab = farm.open_quarantine("Spring")
    expect tab.texts(css(".lane:nth-child(2) text")).join(", ") == labels
    expect bars(tab, 2).last()?.ends_with("99%") == true

    // The arrow from Lantern's lane points up to Cedar's.
    if day == 22 {
      expect tab.attribute(css("figure > svg > :nth-child(5) line"), "y2") == "92"
    }
  })
}

test "a pond's own quarantine doesn't close it on any screen until it begins" {
  play(() => {
    farm = farm_with_outbreak()
    farm.sample("Cedar", february(22), :clean)
    farm.quarantine("Cedar", march(10))
    tab = farm.open_quarantine("Spring")
    expect tab.texts(css(".also")) == ["Its own quarantine begins on Mar 10"]
    ponds_tab = farm.keeper.open_tab("/ponds")
    expect ponds_tab.texts(css(".pond-status"))[1] == "Traced from Spring"
    expect ponds_tab.is_visible("Own quarantine from Mar 10")

    tab.click("Release Cedar")
    expect tab.texts(css(".release .badge"))[0] == "Released"
    expect tab.texts(css(".also")) == ["Closes on Mar 10, when its own quarantine begins"]
    expect farm.route(farm.book(joined("ann"), march(1), ["Cedar", "Mill"])) == ["Cedar", "Mill"]

    // The simulator takes a week of any open tab's polling for a loop.
    tab.close()
    ponds_tab.close()
    wait(8 * 24h)
    later_tab = farm.open_quarantine("Spring")
    expect later_tab.texts(css(".also")) == ["Closes on Mar 10, when its own quarantine begins"]
    wait(24h)
    later_tab.reload()
    expect later_tab.texts(css(".also")) == ["Still closed by Cedar"]
  })
}

// Cedar has a quarantine of its own, which begins on the day that's chosen.
test "every screen says that a quarantine closes its pond if it has begun, and else gives its day" {
  set_time_limit(3m)
  play(() => {
    farm = farm_with_outbreak()
    (since, standing) = (each(february(28), march(1), march(2)), each("traced", "released", "open"))
    if standing == "released" { farm.release_cedar() }
    if standing == "open" { farm.clear("Spring") }
    farm.quarantine("Cedar", since)
    has_begun = since <= march(1)

    tab = invited("hana", :hand).0.open_tab("/ponds")
    row = tab.texts(css(".pond-row"))[1]
    expect row.contains("Quarantined") == has_begun and row.contains("Mar 2") != has_begun
    expect row.contains("Traced from Spring") == (standing == "traced" and not has_begun)

    if standing != "open" {
      tab.visit(farm.quarantine_address("Spring"))
      words = tab.texts(css(".also")).join(" ")
      expect words.contains("closed by Cedar") == has_begun and words.contains("Mar 2") != has_begun
    }

    tab.visit("/")
    section = tab.texts(css("section")).first_where(it => it.contains("Cedar From")) else never
    expect section.starts_with("In quarantine") == has_begun
      and section.contains("Mar 2") != has_begun

    office = farm.open_quarantine("Cedar")
    office.click("Clear this pond")
    expect office.screen().contains("This quarantine doesn't begin until Mar 2, 2027.") != has_begun
  })
}

test "a released pond that another quarantine closes is said to stay closed, with or without its test" {
  play(() => {
    farm = open_farm()
    farm.quarantine("Spring", january(20))
    farm.add_outbreak_at_mill()
    farm.move("Spring", "Cedar", february(1))
    farm.sample("Cedar", february(22), :clean)
    farm.quarantine("Cedar", march(10))
    tab = farm.open_quarantine("Spring")
    tab.click("Release Cedar")
    expect tab.is_visible("Cedar is released. Another quarantine keeps it closed.")
    expect tab.texts(css(".also"))
      == ["Still closed by Mill", "Its own quarantine begins on Mar 10"]

    tab.click("Tests")
    tab.click("Remove Cedar's clean test of Feb 22, 2027")
    expect tab.is_visible(
      "This undoes its release from Spring's quarantine. No open pond would close."
    )
  })
}

test "Today tells a quarantine that has begun from one to come, which can't be put off for long" {
  play(() => {
    farm = open_farm()
    farm.quarantine("Valley", march(1))
    farm.quarantine("Mill", march(10))
    tab = farm.keeper.open_tab("/")
    expect tab.texts(css("section"))[..2] == [
      "In quarantine Valley From Mar 1, 2027 · Gill sores No other pond is traced.",
      "Quarantines to come Mill From Mar 10, 2027 · Gill sores No other pond is traced.",
    ]

    expect tab.texts(css(".stats dd"))[3] == "4 of 5"

    tab.click("Mill's quarantine")
    tab.click("Change")
    tab.type("From", "2027-03-23")
    tab.click("Save")
    expect tab.is_visible("A quarantine has to begin within 21 days.")
    expect farm.report("Mill").terms.since == march(10)
    tab.type("From", "2027-03-22")
    tab.click("Save")
    expect farm.report("Mill").terms.since == march(22)
  })
}
