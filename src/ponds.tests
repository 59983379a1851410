import test_tabs { css }
import server/scenarios
import ./account { signed_in }
import ./main { play }
import ./people { invited }

with scenarios, test_tabs

pub fn pond_named(name: PondName) -> Details {
  Details { name, variety: :kohaku, about: "", is_on_tour: true }
}

test "the keeper adds ponds, and each starts as the least protected" {
  play(() => {
    tab = signed_in("keeper").open_tab("/ponds")
    expect tab.is_visible("The keeper hasn't added any ponds yet.")
    for name in ["Spring", "Cedar"] {
      tab.click("Add a pond")
      tab.type("Name", name)
      tab.click("Add pond")
    }

    expect tab.texts(css(".pond-name")) == ["Spring", "Cedar"]
  })
}

test "two ponds can't share a name" {
  play(() => {
    keeper = signed_in("keeper")
    _ = keeper.send(Server.ponds.add(pond_named("Spring")))
    tab = keeper.open_tab("/ponds")
    tab.click("Add a pond")
    tab.type("Name", " SPRING")
    tab.click("Add pond")
    expect tab.is_visible("Another pond has that name.")
  })
}

test "a farm hand can't add a pond" {
  play(() => {
    (hand, _) = invited("hana", :hand)
    expect not hand.open_tab("/ponds").is_visible("Add a pond")
    expect hand.send(Server.ponds.add(pond_named("Spring"))) fails e
      and e.message == "Only the keeper can add, edit or rank ponds."
  })
}
