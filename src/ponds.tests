import test_tabs { css }
import server/scenarios { TestClient }
import ./account { invited, joined, signed_in }
import ./farm { pond_named }
import ./main { play }

with scenarios, test_tabs

test "the keeper adds ponds, and each starts as the least protected" {
  play(() => {
    tab = signed_in("keeper").open_tab("/ponds")
    expect tab.is_visible("The keeper hasn't added any ponds yet.")
    for name in ["Spring", "Cedar"] {
      tab.click("Add a pond")
      tab.type("Name", name)
      tab.click("Add pond")
    }

    expect tab.texts(css(".pond-name")) == ["Spring", "Cedar"]
  })
}

test "two ponds can't share a name" {
  play(() => {
    keeper = signed_in("keeper")
    _ = keeper.send(Server.ponds.add(pond_named("Spring")))
    tab = keeper.open_tab("/ponds")
    tab.click("Add a pond")
    tab.type("Name", " SPRING")
    tab.click("Add pond")
    expect tab.is_visible("Another pond has that name.")
  })
}

test "a pond's name can have 40 characters, however many bytes they take, and not 41" {
  play(() => {
    keeper = signed_in("keeper")
    tab = keeper.open_tab("/ponds")
    for count in [40, 41] {
      tab.click("Add a pond")
      tab.type("Name", "鯉".repeat(count))
      tab.click("Add pond")
      expect tab.is_visible("Enter a name of up to 40 characters.") == (count == 41)
      expect ranked_names(keeper) == ["鯉".repeat(40)]
    }
  })
}

test "a farm needs one pond for the planner, and two for a move" {
  play(() => {
    expect joined("ann").open_tab("/plan").is_visible("The farm has no ponds to show yet.")
    keeper = signed_in("keeper")
    _ = keeper.send(Server.ponds.add(pond_named("Spring")))
    expect keeper.open_tab("/moves")
      .is_visible("Moves can be recorded once the farm has two ponds.")
  })
}

test "a farm hand can't add, edit or rank a pond" {
  play(() => {
    (hand, _) = invited("hana", :hand)
    id = signed_in("keeper").send(Server.ponds.add(pond_named("Cedar")))
    tab = hand.open_tab("/ponds")
    expect tab.is_visible("Cedar") and not tab.is_visible("Add a pond")
    expect not tab.is_visible("Edit Cedar") and not tab.is_visible("Move Cedar")

    renaming = Edit.of(pond_named("Cedar"), pond_named("Pine"))
    expect hand.send(Server.ponds.update(id, renaming)) fails e and e.kind is :forbidden
    expect hand.send(Server.ponds.rank(id, none)) fails e and e.kind is :forbidden
    expect hand.send(Server.ponds.add(pond_named("Spring"))) fails e
      and e.message == "Only the keeper can add, edit or rank ponds."
  })
}

fn ranked_names(staff: TestClient) -> List<Text> {
  staff.send(Server.ponds.list()).map(pond => Text(pond.details.name))
}

test "ranking a pond moves it alone" {
  play(() => {
    keeper = signed_in("keeper")
    ids = ["A", "B", "C"].map(name => keeper.send(Server.ponds.add(pond_named(name))))
    keeper.send(Server.ponds.rank(ids[2], ids[0]))
    expect ranked_names(keeper) == ["C", "A", "B"]
    keeper.send(Server.ponds.rank(ids[0], none))
    expect ranked_names(keeper) == ["C", "B", "A"]
    expect keeper.send(Server.ponds.rank(ids[0], "nowhere")) fails e and e.kind is :not_found
  })
}

test "the keeper ranks a pond with the keys, and renames it without losing its place" {
  set_time_limit(2m)
  play(() => {
    keeper = signed_in("keeper")
    for name in ["Spring", "Cedar", "Mill"] { _ = keeper.send(Server.ponds.add(pond_named(name))) }
    tab = keeper.open_tab("/ponds")
    tab.press_in("Move Mill", "enter")
    tab.press("up")
    tab.press("enter")
    tab.click("Edit Mill")
    tab.type("Name", "Old Mill")
    tab.click("Dealers can ask to see it")
    tab.click("Save")
    expect tab.texts(css(".pond-name")) == ["Spring", "Old Mill", "Cedar"]
    expect tab.texts(css(".pond-status")) == ["Open", "Off the tour", "Open"]
    expect ranked_names(keeper) == ["Spring", "Old Mill", "Cedar"]
  })
}
