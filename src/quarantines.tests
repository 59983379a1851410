import tasks
import test_tabs { BrowserTab, css }
import server/scenarios { checkpoint, kill, move_clock, start, wait }
import ./account { invited, joined }
import ./farm {
  Farm, farm_cleared_too_soon, farm_with_moves, farm_with_outbreak, february, january, march,
  open_farm,
}
import ./main { play }
import ./pond_tests { Finding }
import ./visit_mail { mail_count }
import ./moves
import ./visits
import ./passes

with scenarios, test_tabs

test "a quarantine closes the ponds that its fish went on to, and lasts through a restart" {
  play(() => {
    farm = farm_with_moves()
    farm.quarantine("Spring", february(20))
    kill()
    start([])
    expect farm.closed() == ["Spring", "Cedar", "Mill"]
  })
}

test "fish that left on a quarantine's first day are traced, and not those of the day before" {
  play(() => {
    farm = farm_with_moves()
    farm.quarantine("Spring", february(23))
    expect farm.closed() == ["Spring"]
    farm.redate("Spring", february(22))
    expect farm.closed() == ["Spring", "Cedar", "Mill"]
  })
}

test "a move that's recorded afterward is traced too" {
  play(() => {
    farm = farm_with_moves()
    farm.quarantine("Lantern", february(20))
    farm.move("Mill", "Valley", february(27))
    expect farm.closed() == ["Mill", "Lantern", "Valley"]
  })
}

test "clearing a pond leaves closed what another quarantine reaches" {
  play(() => {
    farm = farm_with_moves()
    for name in ["Spring", "Lantern"] { farm.quarantine(name, february(20)) }
    shown = farm.report("Spring").clearing
    expect shown.freed == ["Spring", "Cedar"] and shown.still_closed == ["Mill"]
    farm.clear("Spring")
    expect farm.closed() == ["Mill", "Lantern"]
    farm.clear("Lantern")
    expect farm.closed().is_empty()
  })
}

test "an old screen can't clear a newer quarantine, or one that has spread" {
  play(() => {
    farm = farm_with_moves()
    farm.quarantine("Lantern", february(20))
    old_screen = Seen.of(farm.report("Lantern").clearing)
    if each(true, false) {
      farm.clear("Lantern")
      farm.quarantine("Lantern", february(20))
    } else {
      farm.move("Mill", "Valley", february(27))
    }

    expect farm.keeper.send(Server.quarantines.clear(old_screen)) fails e
      and e.code == "changed_elsewhere"
    expect farm.closed().has("Lantern")
  })
}

test "a pond has one quarantine at a time, which begins within three weeks" {
  play(() => {
    farm = open_farm()
    expect farm.quarantine("Mill", march(23)) fails e
      and e.message == "A quarantine has to begin within 21 days."
    farm.quarantine("Mill", march(22))
    expect farm.quarantine("Mill", march(1)) fails e
      and e.message
        == "Nothing was saved. Mill has a quarantine from 2027-03-22, so change that one."
  })
}

test "whether the saved quarantine begins sooner or later, a refusal gives its day" {
  play(() => {
    farm = open_farm()
    saved = each(february(20), march(1), march(9))
    farm.quarantine("Mill", saved)
    expect farm.quarantine("Mill", each(february(10), march(1), march(20))) fails e
      and e.message.contains("from {saved}")
    expect farm.report("Mill").terms.since == saved
  })
}

test "only the keeper sets, changes or clears a quarantine" {
  play(() => {
    farm = open_farm()
    farm.quarantine("Mill", february(20))
    (other, _) = invited("hana", each(:hand, :dealer))
    shown = farm.report("Mill")
    later = Edit.of(shown.terms, Terms { ..shown.terms, since: march(20) })
    expect other.send(Server.quarantines.set(farm.id("Cedar"), shown.terms)) fails e
      and e.kind is :forbidden
    expect other.send(Server.quarantines.change(farm.id("Mill"), 0, later)) fails e
      and e.kind is :forbidden
    expect other.send(Server.quarantines.clear(Seen.of(shown.clearing))) fails e
      and e.kind is :forbidden
    expect farm.closed() == ["Mill"]
  })
}

test "a quarantine is put back with its day, its reason and its release, and lasts a restart" {
  play(() => {
    (farm, id) = farm_cleared_too_soon()
    expect farm.closed().is_empty()
    expect farm.put_back(id) == ["Spring", "Lantern"]
    kill()
    start([])
    report = farm.report("Spring")
    expect report.terms == Terms { since: january(20), reason: "Gill sores" }
    expect report.reach.contacts[1].name == "Cedar"
      and report.reach.contacts[1].exposures.map(it => it.period.until) == [some(february(22))]
    expect farm.closed() == ["Spring", "Lantern"] and farm.cleared().is_empty()
  })
}

test "routes, mail and boots follow a quarantine that's put back" {
  play(() => {
    (farm, id) = farm_cleared_too_soon()
    anns = farm.book(joined("ann"), march(1), ["Spring", "Mill"])
    bos = farm.book(joined("bo"), march(4), ["Cedar", "Lantern"])
    since = checkpoint()
    _ = farm.put_back(id)
    expect farm.route(anns) == ["Mill"] and mail_count("ann", since) == 1
    expect farm.route(bos) == ["Cedar"] and mail_count("bo", since) == 1
    [ann] = farm.report("Spring").reach.visitors else panic("only Ann has come")
    expect ann.dealer == "ann" and ann.exposed == ["Spring"] and ann.went_on_to == ["Mill"]
  })
}

test "only a pond's last quarantine is put back, and only while it has none" {
  play(() => {
    (farm, first) = farm_cleared_too_soon()
    farm.quarantine("Spring", february(25))
    expect farm.put_back(first) fails e
      and e.message == "That can't be put back, since Spring has another quarantine now."
    expect farm.report("Spring").terms.since == february(25)

    // A wrong clock doesn't change which was last.
    move_clock(each(0h, -72h))
    farm.clear("Spring")
    expect farm.put_back(first) fails e
      and e.message == "Spring has had another quarantine since. Only its last can be put back."
    expect farm.put_back(farm.cleared()[0]) == ["Spring"]
    expect farm.closed() == ["Spring"] and farm.cleared() == [first]
    expect farm.put_back(first) fails e and e.message.contains("another quarantine now")
  })
}

test "only the keeper puts a quarantine back, only once, and no earlier screen then clears it" {
  play(() => {
    farm = farm_with_outbreak()
    old_screen = Seen.of(farm.report("Spring").clearing)
    farm.clear("Spring")
    id = farm.cleared()[0]
    (other, _) = invited("hana", each(:hand, :dealer))
    expect other.send(Server.quarantines.put_back(id)) fails e and e.kind is :forbidden
    expect other.send(Server.quarantines.putting_back(id)) fails e and e.kind is :forbidden
    expect farm.closed().is_empty()

    _ = farm.put_back(id)
    expect farm.put_back(id) fails e and e.message == "That quarantine has already been put back."
    expect farm.keeper.send(Server.quarantines.clear(old_screen)) fails e
      and e.code == "changed_elsewhere"
    expect farm.closed() == ["Spring", "Cedar", "Lantern"]

    farm.clear("Spring")
    expect farm.put_back(id) fails e and e.kind is :not_found
    expect farm.cleared().size == 1 and farm.closed().is_empty()
  })
}

test "a quarantine's time changes as it's put back, even if the clock hasn't moved or went back" {
  decided_at = march(1).start_of_day()
  quarantine = Quarantine { since: march(1), reason: Private(access.farm_id, ""), decided_at }
  saved = ClearedQuarantine { pond_id: "a", quarantine, cleared_on: march(1) }
  expect restored(State {}, saved, decided_at + each(-1h, 0h, 1h)).decided_at > decided_at
}

test "a release doesn't come back if its test was removed while the quarantine was cleared" {
  play(() => {
    farm = farm_with_outbreak()
    farm.move("Spring", "Mill", january(25))
    farm.sample("Mill", february(20), :clean)
    _ = farm.release("Mill")
    farm.release_cedar()
    farm.clear("Spring")
    farm.keeper.send(Server.pond_tests.remove(Seen.of(farm.removal_of_latest())))
    tab = ask_to_put_back(farm)
    expect tab.is_visible(
      "Spring, Cedar, and Lantern would close today. A release of Cedar won't come back, since its test was removed."
    )
    tab.click("Put it back")
    expect farm.closed() == ["Spring", "Cedar", "Lantern"]
  })
}

test "a sick pond's first day stays as saved, whatever shows an earlier arrival afterward" {
  play(() => {
    (farm, id) = farm_cleared_too_soon()
    farm.sample("Lantern", february(27), :sick)
    expect farm.put_back(id) == ["Spring"]
    farm.move("Spring", "Lantern", january(25))
    expect farm.report("Lantern").terms.since == february(27)
  })
}

test "of two tries to put one back and a new quarantine that race, just one is saved" {
  play(() => {
    ((farm, id), bo) = (farm_cleared_too_soon(), joined("bo"))
    putting_back = Server.quarantines.put_back(id)
    setting = Server.quarantines.set(farm.id("Spring"), Terms { since: february(25), reason: "" })
    requesting = Server.visits.request(farm.request(march(4), ["Spring", "Mill"]))
    simulate(only: [], () => {
      are_saved = tasks.map_index(4, i => {
        reply = match i {
          0 => bo.post_call(requesting)
          1 => farm.keeper.post_call(setting)
          else => farm.keeper.post_call(putting_back)
        }

        expect reply.status() < 500
        reply.status() < 300
      })

      expect are_saved[1..].count(it => it) == 1
      expect farm.report("Spring").terms.since
        == if are_saved[1] { february(25) } else { january(20) }
      expect farm.cleared().has(id) == are_saved[1]
      expect farm.route(bo.send(Server.passes.mine())[0].id) == ["Mill"]
    })
  })
}

test "a crash leaves a quarantine either cleared, or put back with its routes trimmed" {
  play(() => {
    (farm, id) = farm_cleared_too_soon()
    visit_id = farm.book(joined("ann"), march(4), ["Cedar", "Lantern"])
    _ = simulate(() => farm.keeper.post_call(Server.quarantines.put_back(id)))
    is_back = farm.cleared().is_empty()
    expect farm.closed().has("Spring") == is_back and farm.route(visit_id).has("Lantern") != is_back
  })
}

const put_back_spring = "Put back Spring's quarantine from Jan 20, 2027"

fn ask_to_put_back(farm: Farm) -> BrowserTab {
  tab = farm.keeper.open_tab("/quarantines")
  tab.click(put_back_spring)
  tab
}

test "the keeper is told which ponds would close, and then puts a quarantine back or leaves it" {
  play(() => {
    (farm, _) = farm_cleared_too_soon()
    tab = ask_to_put_back(farm)
    expect tab.is_visible("Spring and Lantern would close today.")
    tab.click("Cancel")
    expect farm.closed().is_empty()

    tab.click(put_back_spring)
    tab.click("Put it back")
    expect tab.texts(css(".quarantine p"))
      == ["From Jan 20, 2027 · Gill sores", "Traced to Lantern."]
    expect not tab.is_visible("Cleared") and farm.closed() == ["Spring", "Lantern"]
  })
}

test "putting back goes by the moves that are saved when she agrees" {
  play(() => {
    ((farm, _), (hand, _)) = (farm_cleared_too_soon(), invited("hana", :hand))
    _ = hand.send(Server.moves.record(farm.new_move("Cedar", "Valley", february(24))))
    tab = ask_to_put_back(farm)
    expect tab.is_visible("Spring and Lantern would close today.")
    _ = hand.send(Server.moves.record(farm.new_move("Spring", "Mill", february(27))))
    wait(5s)
    tab.click("Put it back")
    expect tab.is_visible("Spring's quarantine is back. This closes Spring, Mill, and Lantern.")
    expect farm.closed() == ["Spring", "Mill", "Lantern"]
  })
}

test "the question leaves out what another quarantine has closed, and that one stays as it was" {
  play(() => {
    (farm, _) = farm_cleared_too_soon()
    farm.add_outbreak_at_mill()
    expect farm.closed() == ["Cedar", "Mill", "Lantern"]
    tab = ask_to_put_back(farm)
    expect tab.is_visible("Spring would close today.")
    tab.click("Put it back")
    expect farm.closed() == ["Spring", "Cedar", "Mill", "Lantern"]
    farm.clear("Mill")
    expect farm.closed() == ["Spring", "Lantern"]
  })
}

test "a quarantine that hasn't begun closes nothing today, and comes back with its day" {
  play(() => {
    farm = open_farm()
    farm.quarantine("Mill", march(2))
    farm.clear("Mill")
    tab = farm.keeper.open_tab("/quarantines")
    tab.click("Put back Mill's quarantine from Mar 2, 2027")
    expect tab.is_visible("No open pond would close today.")
    tab.click("Put it back")
    expect tab.is_visible("Mill's quarantine is back.")
    expect farm.report("Mill").terms.since == march(2)
  })
}

test "the keeper is told why one can't be put back, even if her question was open already" {
  play(() => {
    (farm, id) = farm_cleared_too_soon()
    tab = ask_to_put_back(farm)
    (change, why) = each(
      (0, "That quarantine has already been put back."),
      (1, "That can't be put back, since Spring has another quarantine now."),
      (2, "Spring has had another quarantine since. Only its last can be put back."),
    )
    if change == 0 { _ = farm.put_back(id) } else { farm.quarantine("Spring", february(25)) }
    if change == 2 { farm.clear("Spring") }
    closed = farm.closed()
    wait(5s)
    tab.click("Put it back")
    expect tab.is_visible(why) and farm.closed() == closed
    if change > 0 { expect ask_to_put_back(farm).is_visible(why) }
  })
}

test "a question about clearing from before it was put back can't clear it, and a fresh one can" {
  play(() => {
    farm = farm_with_outbreak()
    farm.release_cedar()
    old_tab = farm.open_quarantine("Spring")
    old_tab.click("Clear this pond")
    old_tab.set_network(:offline)
    farm.clear("Spring")
    _ = farm.put_back(farm.cleared()[0])
    old_tab.set_network(:ok)
    wait(1m)
    old_tab.click("Clear it")
    expect old_tab.screen().contains("That wasn't saved")
    expect farm.closed() == ["Spring", "Lantern"]

    tab = farm.open_quarantine("Spring")
    tab.click("Clear this pond")
    tab.click("Clear it")
    expect tab.count(css("tbody tr")) == 1 and farm.closed().is_empty()
  })
}

test "a screen that hears of the clearing withdraws its question, which doesn't come back" {
  play(() => {
    farm = farm_with_outbreak()
    tab = farm.open_quarantine("Spring")
    tab.click("Clear this pond")
    farm.clear("Spring")
    wait(5s)
    _ = farm.put_back(farm.cleared()[0])
    wait(5s)
    expect tab.is_visible("Clear this pond") and not tab.is_visible("Clear it")
    expect farm.closed() == ["Spring", "Cedar", "Lantern"]
  })
}

test "a farm hand sees the cleared quarantines, with no button to put one back" {
  play(() => {
    _ = farm_cleared_too_soon()
    tab = invited("hana", :hand).0.open_tab("/quarantines")
    expect tab.texts(css("tbody td")) == ["Spring", "Jan 20, 2027", "Mar 1, 2027", "Gill sores"]
    expect not tab.screen().contains("Put back")
  })
}

// Spring is in quarantine, Ann has booked it for March 4, and the keeper has opened "Change". Also
// returns Ann's visit's id.
fn farm_with_open_form() -> (Farm, BrowserTab, Text) {
  farm = open_farm()
  farm.quarantine("Spring", february(25))
  id = farm.book(joined("ann"), march(4), ["Spring", "Mill"])
  tab = farm.open_quarantine("Spring")
  tab.click("Change")
  (farm, tab, id)
}

test "a form that's older than a sick result can't make the first day later, and a new one can" {
  play(() => {
    (farm, tab, id) = farm_with_open_form()
    tab.type("From", "2027-03-10")
    farm.sample("Spring", march(1), :sick)
    wait(each(0s, 1m))
    tab.click("Save")
    expect farm.report("Spring").terms.since == february(25) and farm.route(id) == ["Mill"]
    expect tab.screen().contains("Nothing was saved. A sick result has come in for Spring")

    tab.click("Cancel")
    tab.click("Change")
    tab.type("From", "2027-03-10")
    tab.click("Save")
    expect farm.report("Spring").terms.since == march(10) and farm.route(id) == ["Spring", "Mill"]
  })
}

test "a form that's older than a sick result saves an earlier day, or a new reason" {
  play(() => {
    (farm, tab, id) = farm_with_open_form()
    (since, reason) = each((february(20), "Gill sores"), (february(25), "Flukes"))
    tab.type("From", "{since}")
    tab.type("Reason, which dealers never see", reason)
    farm.sample("Spring", march(1), :sick)
    tab.click("Save")
    terms = farm.report("Spring").terms
    expect terms.since == since and terms.reason == reason and farm.route(id) == ["Mill"]
  })
}

test "a clean result, or another pond's sick one, doesn't stop a form from saving a later day" {
  play(() => {
    (farm, tab, id) = farm_with_open_form()
    tab.type("From", "2027-03-10")
    (name, finding) = each(("Spring", Finding.clean), ("Valley", Finding.sick))
    farm.sample(name, march(1), finding)
    tab.click("Save")
    expect farm.report("Spring").terms.since == march(10) and farm.route(id) == ["Spring", "Mill"]
  })
}

test "an open form tells of a sick result, even one that has moved its day back" {
  play(() => {
    farm = open_farm()
    farm.quarantine("Spring", march(8))
    tab = farm.open_quarantine("Spring")
    tab.click("Change")
    tab.type("From", "2027-03-05")
    expect not tab.screen().contains("sick result")
    farm.sample("Spring", march(1), :sick)
    tab.click("Save")
    expect tab.screen().contains("A sick result has come in.")
    tab.click("Keep mine")
    tab.click("Save")
    expect tab.screen().contains("Nothing was saved. A sick result has come in for Spring")
    expect farm.report("Spring").terms.since == march(1)
  })
}

test "a later day that races a sick result leaves the pond off the route" {
  play(() => {
    farm = open_farm()
    farm.quarantine("Spring", february(25))
    id = farm.book(joined("ann"), march(4), ["Spring", "Mill"])
    shown = farm.report("Spring")
    later = Edit.of(shown.terms, Terms { ..shown.terms, since: march(10) })
    changing = Server.quarantines.change(farm.id("Spring"), shown.clearing.sick_count, later)
    simulate(only: [], () => {
      _ = tasks.map_index(2, i => {
        if i == 0 { farm.sample("Spring", march(1), :sick) }
        if i == 1 { expect farm.keeper.post_call(changing).status() < 500 }
        i
      })

      expect farm.route(id) == ["Mill"]
    })
  })
}
