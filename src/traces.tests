import test_tabs { css }
import server/scenarios
import ./farm { february }
import ./main { play }
import ./people { invited }
import ./quarantines { farm_with_moves }
import ./tracing { march }

with scenarios, test_tabs

test "the keeper sees what a quarantine would close, and then sets it" {
  play(() => {
    farm = farm_with_moves()
    tab = farm.keeper.open_tab("/quarantines")
    expect tab.is_visible("No pond is in quarantine.")
    tab.click("Quarantine a pond")
    tab.type("Pond", "Spring")
    expect tab.texts(css(".contact strong")) == ["Spring"]
    tab.type("From", "2027-02-20")
    expect tab.texts(css(".contact strong")) == ["Spring", "Cedar", "Mill"]
    expect farm.closed().is_empty()

    tab.type("Reason, which dealers never see", "White spot")
    tab.click("Set quarantine")
    expect tab.is_visible("From Saturday, February 20, 2027 · White spot")
    expect tab.texts(css(".contact small")) == [
      "Quarantined from Feb 20, 2027",
      "From Spring to Cedar on Feb 22",
      "From Spring to Cedar on Feb 22, then Mill on Feb 24",
    ]

    tab.click("Quarantines")
    expect tab.texts(css(".traced")) == ["Traced to Cedar and Mill."]
  })
}

test "the keeper corrects a quarantine's day" {
  play(() => {
    farm = farm_with_moves()
    farm.quarantine("Cedar", february(22))
    tab = farm.keeper.open_tab("/quarantines/{farm.id("Cedar")}")
    tab.click("Change")
    tab.type("From", "2027-02-21")
    tab.click("Save")
    expect tab.texts(css(".contact strong")) == ["Cedar", "Valley", "Mill"]
  })
}

test "the keeper is told what will stay closed, and a cleared pond goes into the history" {
  play(() => {
    farm = farm_with_moves()
    for name in ["Spring", "Lantern"] { farm.quarantine(name, february(20)) }
    tab = farm.keeper.open_tab("/quarantines/{farm.id("Spring")}")
    expect tab.texts(css(".also")) == ["Also closed by Lantern"]
    tab.click("Clear this pond")
    expect tab.is_visible(
      "This lifts the restriction on Spring and Cedar. Another quarantine keeps Mill closed."
    )
    tab.click("Clear it")
    expect tab.texts(css(".quarantine h3")) == ["Lantern"]
    expect tab.texts(css("tbody td")) == ["Spring", "Feb 20, 2027", "Mar 1, 2027", "Gill sores"]
  })
}

test "a farm hand sees why each pond is closed, but has none of the keeper's buttons" {
  play(() => {
    farm = farm_with_moves()
    for name in ["Spring", "Lantern"] { farm.quarantine(name, february(23)) }
    farm.quarantine("Valley", march(9))
    tab = invited("hana", :hand).0.open_tab("/ponds")
    expect tab.texts(css(".pond-status"))
      == ["Quarantined", "Open", "Traced from Lantern", "Quarantined", "Closes Mar 9"]
    tab.click("Quarantines")
    expect not tab.is_visible("Quarantine a pond")
    tab.click("Spring's quarantine")
    expect not tab.is_visible("Change") and not tab.is_visible("Clear this pond")
    tab.visit("/quarantines/new")
    expect tab.is_visible("Only the keeper can set or lift a quarantine.")
  })
}

test "the chart has a lane for each pond, and an arrow from the one that exposed it" {
  play(() => {
    farm = farm_with_moves()
    farm.move("Spring", "Lantern", february(27))
    farm.quarantine("Spring", february(20))
    tab = farm.keeper.open_tab("/quarantines/{farm.id("Spring")}")
    expect tab.texts(css("figure span")) == ["Spring", "Cedar", "Mill", "Lantern"]
    expect tab.texts(css(".lane text")) == ["Feb 20", "Feb 22", "Feb 24", "Feb 27"]

    // The lanes' middles are at 26, 78, 130 and 182, and an arrow's shaft stops 14 short of one.
    shafts = [5, 6, 7].map(place => css("figure > svg > :nth-child({place}) line"))
    expect shafts.map(
      shaft => (tab.attribute(shaft, "y1") else "", tab.attribute(shaft, "y2") else "")
    ) == [("26", "64"), ("78", "116"), ("26", "168")]
  })
}

test "fish that left within two weeks before their pond was exposed are pointed out" {
  play(() => {
    farm = farm_with_moves()
    farm.move("Spring", "Lantern", february(6))
    farm.move("Cedar", "Lantern", february(7))
    farm.move("Spring", "Mill", february(19))
    farm.quarantine("Spring", february(20))
    tab = farm.keeper.open_tab("/quarantines/{farm.id("Spring")}")
    expect tab.texts(css(".near-misses li"))
      == ["From Spring to Lantern on Feb 6", "From Cedar to Valley on Feb 21"]
  })
}

test "a pond shows as quarantined on the very day that it closes" {
  play(() => {
    farm = farm_with_moves()
    farm.quarantine("Spring", march(1))
    farm.quarantine("Cedar", march(2))
    expect farm.keeper.open_tab("/ponds").texts(css(".pond-status"))[..2]
      == ["Quarantined", "Closes Mar 2"]
  })
}
