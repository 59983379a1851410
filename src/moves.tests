import test_tabs { BrowserTab, css }
import server/scenarios { wait }
import ./account { invited, joined }
import ./farm { february, march, open_farm }
import ./main { play }

with scenarios, test_tabs

fn record_by_form(tab: BrowserTab, from: Str, to: Str, day: Str) {
  tab.click("Record a move")
  tab.type("From pond", from)
  tab.type("To pond", to)
  tab.type("Day of the move", day)
  tab.type("How many fish", "12")
  tab.click("Record move")
}

test "a farm hand records a move late, and the log is in the order of the days" {
  play(() => {
    farm = open_farm()
    farm.move("Spring", "Cedar", february(25))
    tab = invited("hana", :hand).0.open_tab("/moves")
    record_by_form(tab, "Mill", "Valley", "2027-02-20")
    expect tab.texts(css("tbody tr:nth-child(1) td"))[..6]
      == ["Feb 25, 2027", "Spring", "Cedar", "5", "", "Keeper"]
    expect tab.texts(css("tbody tr:nth-child(2) td"))[..6]
      == ["Feb 20, 2027", "Mill", "Valley", "12", "", "hana"]
  })
}

test "a move needs two ponds, and a day that has come" {
  play(() => {
    farm = open_farm()
    tab = farm.keeper.open_tab("/moves")
    record_by_form(tab, "Mill", "Mill", "2027-03-02")
    expect tab.is_visible("Choose a different pond from the one they left.")
    tab.type("To pond", "Valley")
    tab.click("Record move")
    expect tab.is_visible("That day hasn't come yet. Record a move once it's made.")

    nowhere = NewMove { ..farm.new_move("Mill", "Valley", march(1)), to: "nowhere" }
    expect farm.keeper.send(Server.moves.record(nowhere)) fails e and e.kind is :not_found
    expect farm.keeper.send(Server.moves.list()).is_empty()
  })
}

test "a move has at least one fish, and a note of up to 300 characters" {
  play(() => {
    farm = open_farm()
    tab = farm.keeper.open_tab("/moves")
    tab.click("Record a move")
    tab.type("From pond", "Cedar")
    tab.type("To pond", "Mill")
    for (fish_count, note_length, message) in [
      (0, 0, "Enter how many fish were moved."),
      (1, 301, "Keep this to 300 characters."),
      (1, 300, "The move is recorded."),
    ] {
      expect farm.keeper.send(Server.moves.list()).is_empty()
      tab.type("How many fish", "{fish_count}")
      tab.type("Note (optional)", "鯉".repeat(note_length))
      tab.click("Record move")
      expect tab.is_visible(message)
    }

    [saved] = farm.keeper.send(Server.moves.list()) else panic("just the last is saved")
    expect saved.fish_count == 1 and saved.note == "鯉".repeat(300)
  })
}

test "a move with last year's date is refused beside the date" {
  play(() => {
    farm = open_farm()
    farm.quarantine("Spring", february(28))
    tab = invited("hana", :hand).0.open_tab("/moves")
    record_by_form(tab, "Spring", "Mill", each("2026-03-01", "2026-09-01"))
    expect tab.texts(css(".field-pair > :nth-child(3)"))
      == ["Day of the move That's more than 180 days ago. Please check the month and year."]
    expect farm.keeper.send(Server.moves.list()).is_empty()
    tab.type("Day of the move", "2027-03-01")
    tab.click("Record move")
    expect farm.closed() == ["Spring", "Mill"]
  })
}

test "a move can be recorded 180 days late, and is still traced once it's older" {
  play(() => {
    farm = open_farm()
    farm.move("Spring", "Mill", Date.of(2026, 9, 2) else never)
    wait(6h)
    farm.quarantine("Spring", Date.of(2026, 8, 1) else never)
    expect farm.closed() == ["Spring", "Mill"]
  })
}

test "the day turns at midnight in Japan" {
  play(() => {
    farm = open_farm()
    wait(5h)
    expect farm.move("Mill", "Valley", march(2)) fails _
    wait(1h)
    expect farm.move("Mill", "Valley", march(2)) succeeds
  })
}

test "a move is recorded once, whatever the network does" {
  play(() => {
    farm = open_farm()
    tab = farm.keeper.open_tab("/moves")
    tab.set_network(each(:lost_request(1), :lost_reply(1), :repeat(5s)))
    record_by_form(tab, "Mill", "Valley", "2027-02-20")
    wait(45s)
    expect farm.keeper.send(Server.moves.list()).size == 1
  })
}

test "whoever records a move is warned of the ponds that it closes" {
  play(() => {
    farm = open_farm()
    farm.move("Mill", "Valley", february(25))
    farm.quarantine("Spring", february(20))
    tab = farm.keeper.open_tab("/moves")
    record_by_form(tab, "Spring", "Mill", "2027-02-21")
    expect tab.is_visible("Those fish were exposed, so this closes Mill and Valley.")
  })
}

test "the keeper removes a mistaken move, which puts its pond back on the routes" {
  play(() => {
    farm = open_farm()
    visit_id = farm.book(joined("ann"), march(4), ["Mill", "Valley"])
    farm.move("Spring", "Mill", february(25))
    farm.quarantine("Spring", february(20))
    tab = farm.keeper.open_tab("/moves")
    tab.click("Remove the move from Spring to Mill on Feb 25, 2027")
    expect tab.is_visible("This lifts the restriction on Mill.")
    expect farm.route(visit_id) == ["Valley"]
    tab.click("Remove it")
    expect tab.is_visible("No moves have been recorded yet.")
    expect farm.route(visit_id) == ["Mill", "Valley"]
  })
}

test "a move isn't removed by a farm hand, or if it has closed a pond since it was shown" {
  play(() => {
    (farm, (hand, _)) = (open_farm(), invited("hana", :hand))
    farm.move("Spring", "Mill", february(25))
    shown = farm.keeper.send(Server.moves.removal(farm.keeper.send(Server.moves.list())[0].id))
    expect hand.open_tab("/moves").count(css("tbody button")) == 0
    expect hand.send(Server.moves.remove(Seen.of(shown))) fails e and e.kind is :forbidden
    farm.quarantine("Spring", february(20))
    expect farm.keeper.send(Server.moves.remove(Seen.of(shown))) fails e
      and e.code == "changed_elsewhere"
  })
}
