import calls { Seen }
import test_tabs { BrowserTab, css }
import server/scenarios { kill, start, wait }
import ./account { invited, joined }
import ./farm {
  Farm, farm_cleared_too_soon, farm_with_outbreak, february, january, march, open_farm, pond_names,
}
import ./main { play }
import ./visit_mail { mail_count }

with scenarios, test_tabs

test "the staff see the latest sample first, and on one day a sick one before a clean one" {
  play(() => {
    farm = open_farm()
    farm.sample("Mill", february(25), :clean)
    farm.sample("Mill", february(25), :sick)
    farm.sample("Cedar", february(27), :clean)
    farm.sample("Valley", february(25), :clean)
    farm.sample("Mill", february(3), :sick)
    listed = invited("hana", :hand).0.send(Server.pond_tests.list())
    expect listed.map(it => "{it.pond} {it.day.day} {it.finding.name}")
      == ["Cedar 27 clean", "Mill 25 sick", "Valley 25 clean", "Mill 25 clean", "Mill 3 sick"]
    expect listed.all(it => it.note == "Gill swab")
  })
}

test "a clean result opens nothing" {
  play(() => {
    farm = farm_with_outbreak()
    for name in ["Spring", "Cedar", "Mill"] { farm.sample(name, march(1), :clean) }
    expect farm.closed() == ["Spring", "Cedar", "Lantern"]
  })
}

test "a sick result quarantines its pond from the sample's day, and traces its fish" {
  play(() => {
    farm = open_farm()
    id = farm.book(joined("bo"), march(4), ["Cedar", "Mill", "Lantern", "Valley"])
    farm.move("Mill", "Cedar", february(26))
    farm.move("Mill", "Valley", february(27))
    since = scenarios.checkpoint()
    farm.sample("Mill", february(27), :sick)
    terms = farm.report("Mill").terms
    expect terms.since == february(27) and terms.reason == "Gill swab"
    expect farm.route(id) == ["Cedar", "Lantern"] and mail_count("bo", since) == 1
  })
}

test "a sick pond's quarantine begins when another first reached it, if that's earlier" {
  play(() => {
    farm = farm_with_outbreak()
    (day, since) = each((february(25), february(1)), (january(30), january(30)))
    expect farm.keeper.send(Server.pond_tests.quarantine_day(farm.id("Cedar"), day)) == since
    farm.sample("Cedar", day, :sick)
    expect farm.report("Cedar").terms.since == since
  })
}

test "a sick result moves a pond's own quarantine back, never forward, and keeps its reason" {
  play(() => {
    farm = open_farm()
    (saved, since) = each((march(10), march(1)), (february(5), february(5)))
    farm.quarantine("Mill", saved)
    old_screen = Seen.of(farm.report("Mill").clearing)
    wait(1m)
    farm.sample("Mill", march(1), :sick)
    terms = farm.report("Mill").terms
    expect terms.since == since and terms.reason == "Gill sores"
    expect farm.keeper.send(Server.quarantines.clear(old_screen)) fails e
      and e.code == "changed_elsewhere"
  })
}

test "a test is of a saved pond, from the last 180 days, and only the keeper records one" {
  play(() => {
    farm = open_farm()
    entry = farm.new_test("Mill", Date.of(2026, 9, 2) else never, each(:clean, :sick))
    for day in [march(2), Date.of(2026, 9, 1) else never] {
      expect farm.sample("Mill", day, entry.finding) fails e and e.kind is :invalid
    }

    expect farm.keeper.send(Server.pond_tests.record(NewTest { ..entry, pond_id: "none" })) fails e
      and e.kind is :not_found
    for other in [invited("hana", :hand).0, joined("ann")] {
      expect other.send(Server.pond_tests.record(entry)) fails e and e.kind is :forbidden
    }

    expect farm.keeper.send(Server.pond_tests.list()).is_empty() and farm.closed().is_empty()
    expect farm.keeper.send(Server.pond_tests.record(entry)) succeeds
  })
}

fn fill_in(tab: BrowserTab, pond: Str, day: Str, finding: Str) {
  tab.click("Record a test")
  tab.type("Pond tested", pond)
  tab.type("Day of the sample", day)
  tab.type("Clean or sick", finding)
}

test "the keeper records tests by the form, and a farm hand reads them" {
  play(() => {
    farm = open_farm()
    tab = farm.keeper.open_tab("/tests")
    expect tab.is_visible("No tests have been recorded yet.")
    farm.sample("Cedar", february(22), :sick)
    farm.sample("Mill", february(23), :clean)
    fill_in(tab, "Cedar", "2027-02-22", "Clean")
    expect tab.count(css("dialog .alert")) == 0
    tab.type("Note (optional)", "Second lab")
    tab.click("Record test")

    hands_tab = invited("hana", :hand).0.open_tab("/")
    hands_tab.click("Tests")
    expect hands_tab.texts(css("tbody td:nth-child(-n+4)")).chunks(4).map(row => row.join(" | "))
      == [
        "Feb 23, 2027 | Mill | clean | Gill swab",
        "Feb 22, 2027 | Cedar | sick | Gill swab",
        "Feb 22, 2027 | Cedar | clean | Second lab",
      ]

    expect not hands_tab.is_visible("Record a test") and hands_tab.count(css("tbody button")) == 0
  })
}

test "the form gives the day of a sick pond's quarantine before it's saved" {
  play(() => {
    farm = farm_with_outbreak()
    tab = farm.keeper.open_tab("/tests")
    fill_in(tab, "Spring", "2027-02-25", "Sick")
    expect tab.is_visible("Spring's quarantine will run from Jan 20, 2027, and keep its reason.")
    tab.type("Pond tested", "Mill")
    expect tab.is_visible("This quarantines Mill from Feb 25, 2027, with the note as its reason.")
    tab.type("Pond tested", "Cedar")
    expect tab.is_visible("This quarantines Cedar from Feb 1, 2027, with the note as its reason.")
    expect farm.keeper.send(Server.quarantines.in_force()).size == 1
    tab.click("Record test")
    expect tab.is_visible("The pond is in quarantine from Feb 1, 2027.")
  })
}

test "a sample from tomorrow, or from over 180 days ago, is refused beside the date" {
  play(() => {
    tab = open_farm().keeper.open_tab("/tests")
    (day, message) = each(
      ("2027-03-02", "That day hasn't come yet. Record a test once it's done."),
      ("2026-09-01", "That's more than 180 days ago. Please check the month and year."),
    )
    fill_in(tab, "Cedar", day, each("Clean", "Sick"))
    tab.click("Record test")
    expect tab.texts(css(".field-pair > :first-child")) == ["Day of the sample {message}"]
  })
}

test "removing a test undoes its release, once the keeper is told what would close" {
  play(() => {
    farm = farm_with_outbreak()
    farm.move("Cedar", "Mill", february(21))
    farm.move("Cedar", "Valley", february(22))
    expect farm.closed() == pond_names
    farm.release_cedar()
    expect farm.closed() == ["Spring", "Mill", "Lantern"]

    id = farm.book(joined("bo"), march(4), ["Valley"])
    (tab, since) = (farm.keeper.open_tab("/tests"), scenarios.checkpoint())
    tab.click("Remove Cedar's clean test of Feb 22, 2027")
    expect tab.is_visible(
      "This undoes its release from Spring's quarantine. Cedar and Valley would close."
    )
    expect farm.route(id) == ["Valley"]
    tab.click("Remove it")
    expect tab.is_visible("No tests have been recorded yet.")
    expect farm.closed() == pond_names
      and farm.route(id).is_empty()
      and mail_count("bo", since) == 1
  })
}

test "removing a test undoes its releases from every quarantine, and no other test's" {
  play(() => {
    farm = farm_with_outbreak()
    farm.add_outbreak_at_mill()
    farm.move("Mill", "Valley", january(28))
    farm.sample("Valley", february(20), :clean)
    _ = farm.release("Valley", from: "Mill")
    farm.release_cedar()
    _ = farm.release("Cedar", from: "Mill")
    shown = farm.removal_of_latest()
    expect shown.undone.sorted() == ["Mill", "Spring"] and shown.closed == ["Cedar"]
    farm.keeper.send(Server.pond_tests.remove(Seen.of(shown)))
    expect farm.keeper.send(Server.ponds.list()).map(it => it.traced_from.sorted().join(" "))
      == ["", "Mill Spring", "", "Mill Spring", ""]
  })
}

test "a test isn't removed by a farm hand, or if more would close than was shown" {
  play(() => {
    (farm, (hand, _)) = (farm_with_outbreak(), invited("hana", :hand))
    farm.release_cedar()
    shown = farm.removal_of_latest()
    expect hand.send(Server.pond_tests.remove(Seen.of(shown))) fails e and e.kind is :forbidden
    farm.move("Cedar", "Valley", february(24))
    expect farm.keeper.send(Server.pond_tests.remove(Seen.of(shown))) fails e
      and e.code == "changed_elsewhere"
    expect farm.closed() == ["Spring", "Lantern"]
  })
}

fn ask_to_remove_cedars(farm: Farm) -> BrowserTab {
  tab = farm.keeper.open_tab("/tests")
  tab.click("Remove Cedar's clean test of Feb 22, 2027")
  tab
}

test "with no quarantine, the keeper is told that nothing rests on a test, or on a move" {
  play(() => {
    farm = open_farm()
    farm.move("Cedar", "Mill", february(20))
    farm.sample("Mill", february(22), :clean)
    tab = farm.keeper.open_tab("/tests")
    tab.click("Remove Mill's clean test of Feb 22, 2027")
    expect tab.is_visible("No release rests on it, so no pond would close.")
    tab.click("Cancel")
    tab.click("Moves")
    tab.click("Remove the move from Cedar to Mill on Feb 20, 2027")
    expect tab.is_visible("No pond's restriction depends on it.")
  })
}

test "before a test is removed, the keeper is told of its release from a cleared quarantine" {
  play(() => {
    (farm, id) = farm_cleared_too_soon()
    tab = ask_to_remove_cedars(farm)
    expect tab.is_visible(
      "This undoes its release from Spring's cleared quarantine. No pond would close now."
    )
    agrees = each(true, false)
    tab.click(if agrees { "Remove it" } else { "Cancel" })
    expect farm.put_back(id)
      == if agrees { ["Spring", "Cedar", "Lantern"] } else { ["Spring", "Lantern"] }
  })
}

test "the question names a quarantine that's in force beside one that's cleared" {
  play(() => {
    farm = farm_with_outbreak()
    farm.add_outbreak_at_mill()
    farm.release_cedar()
    _ = farm.release("Cedar", from: "Mill")
    farm.clear("Spring")
    expect ask_to_remove_cedars(farm).is_visible(
      "This undoes its release from Mill's quarantine and Spring's cleared quarantine. Cedar would close."
    )
  })
}

test "a test isn't removed if its quarantine has been put back since the question" {
  play(() => {
    (farm, id) = farm_cleared_too_soon()
    tab = ask_to_remove_cedars(farm)
    _ = farm.put_back(id)
    tab.click("Remove it")
    expect tab.screen().contains("this has changed since you saw it")
    expect tab.count(css("tbody tr")) == 1 and farm.closed() == ["Spring", "Lantern"]
  })
}

test "a test isn't removed if a release has come to rest on it, and been cleared, since the question" {
  play(() => {
    farm = farm_with_outbreak()
    farm.sample("Cedar", february(22), :clean)
    tab = ask_to_remove_cedars(farm)
    _ = farm.release("Cedar")
    farm.clear("Spring")
    tab.click("Remove it")
    expect farm.put_back(farm.cleared()[0]) == ["Spring", "Lantern"]
  })
}

test "sick ponds keep their quarantines when a test is removed, or the source is cleared" {
  play(() => {
    farm = farm_with_outbreak()
    farm.quarantine("Mill", march(10))
    id = farm.book(joined("bo"), march(4), ["Mill", "Valley"])
    for finding in [Finding.clean, :sick] { farm.sample("Cedar", february(25), finding) }
    expect farm.release("Cedar") fails e and e.message.contains("was sick")
    farm.sample("Mill", march(1), :sick)
    farm.sample("Valley", february(27), :sick)
    expect ["Cedar", "Mill", "Valley"].map(name => farm.report(name).terms.since)
      == [february(1), march(1), february(27)]
    expect farm.route(id).is_empty()

    tab = farm.keeper.open_tab("/tests")
    tab.click("Remove Valley's sick test of Feb 27, 2027")
    expect tab.is_visible("This doesn't lift or change any quarantine.")
    tab.click("Remove it")
    expect tab.count(css("tbody tr")) == 3 and farm.report("Valley").terms.since == february(27)
    farm.clear("Spring")
    expect farm.closed() == ["Cedar", "Mill", "Lantern", "Valley"]
  })
}

test "a crash never saves a sick result without its quarantine, or that without the routes" {
  play(() => {
    farm = open_farm()
    id = farm.book(joined("ann"), march(4), ["Spring", "Mill"])
    recording = Server.pond_tests.record(farm.new_test("Spring", march(1), :sick))
    _ = simulate(() => farm.keeper.post_call(recording))
    is_saved = not farm.keeper.send(Server.pond_tests.list()).is_empty()
    expect farm.closed().has("Spring") == is_saved and farm.route(id).has("Spring") != is_saved
  })
}

// What the keeper can have begun, that could take a restriction off Cedar.
type Begun = change | clear | change_source | clear_source | remove_move | new_quarantine

// What else can happen between the result and her answer.
type Meanwhile = test_removed | restarted | put_back | set_afresh

// Returns the label of the button that finishes it.
fn begin(farm: Farm, tab: BrowserTab, begun: Begun) -> Text {
  name = if begun is :change_source | :clear_source { "Spring" } else { "Cedar" }
  match begun {
    :change | :change_source => {
      tab.visit(farm.quarantine_address(name))
      tab.click("Change")
      tab.type("From", "2027-03-10")
      "Save"
    }
    :clear | :clear_source => {
      tab.visit(farm.quarantine_address(name))
      tab.click("Clear this pond")
      "Clear it"
    }
    :remove_move => {
      tab.visit("/moves")
      tab.click("Remove the move from Spring to Cedar on Feb 1, 2027")
      "Remove it"
    }
    :new_quarantine => {
      tab.visit("/quarantines/new")
      tab.type("Pond", "Cedar")
      tab.type("From", "2027-03-10")
      "Set quarantine"
    }
  }
}

fn let_happen(farm: Farm, meanwhile: Meanwhile) {
  match meanwhile {
    :test_removed => farm.keeper.send(Server.pond_tests.remove(Seen.of(farm.removal_of_latest())))
    :restarted => {
      kill()
      start([])
    }
    :put_back => {
      farm.clear("Cedar")
      _ = farm.put_back(farm.cleared()[0])
    }
    :set_afresh => {
      since = farm.report("Cedar").terms.since
      farm.clear("Cedar")
      farm.quarantine("Cedar", since)
    }
  }
}

// Cedar has a quarantine from `since`, and then tests sick. She presses through whatever is asked.
fn expect_cedar_stays_closed(begun: Begun, since: Date, meanwhile: Meanwhile?) {
  farm = farm_with_outbreak()
  farm.quarantine("Cedar", since)
  id = farm.book(joined("ann"), march(4), ["Cedar", "Mill"])
  tab = farm.keeper.open_tab("/")
  button = begin(farm, tab, begun)

  tab.set_network(each(:ok, :offline))
  farm.sample("Cedar", march(1), :sick)
  if meanwhile is some(event) { let_happen(farm, event) }
  sick_from = farm.report("Cedar").terms.since
  tab.set_network(:ok)
  for label in [button, "Keep mine", button, button] {
    wait(5s)
    if tab.is_visible(label) { tab.click(label) }
  }

  wait(1m)
  expect farm.report("Cedar").terms.since == sick_from and farm.route(id) == ["Mill"]
}

// The result leaves the first of these days as it is, and moves the second back.
test "no form or question from before a sick result reopens its pond" {
  set_time_limit(5m)
  play(() => expect_cedar_stays_closed(each(Begun.all), each(january(25), march(8)), none))
}

test "nothing that follows a sick result lets an older form or question reopen its pond" {
  set_time_limit(5m)
  play(() => expect_cedar_stays_closed(each(:change, :clear), january(25), each(Meanwhile.all)))
}

test "once a sick pond's own quarantine is lifted, an older form reopens it like any traced pond" {
  play(() => {
    farm = farm_with_outbreak()
    id = farm.book(joined("ann"), march(4), ["Cedar", "Mill"])
    tab = farm.keeper.open_tab("/")
    button = begin(farm, tab, :change_source)
    farm.sample("Cedar", march(1), :sick)
    farm.clear("Cedar")
    expect farm.route(id) == ["Mill"]
    tab.click(button)
    expect farm.route(id) == ["Cedar", "Mill"]
  })
}
