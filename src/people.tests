import tasks
import test_tabs { css, open_tab }
import server/scenarios { TestClient, anonymous, checkpoint, kill, start, wait }
import ./account { id_of, invite_as, invited, mailed_code, signed_in }
import ./farm { march, open_farm }
import ./main { play }
import ./people
import ./reset
import ./roles { Role }
import ./passes

test "the keeper invites a farm hand, demotes them, and disables them" with scenarios, test_tabs {
  play(() => {
    (office, since) = (signed_in("keeper").open_tab("/account"), checkpoint())
    office.click("People")
    office.click("Invite someone")
    office.type("Their name", "ann")
    office.type("Their email", "ann@example.com")
    office.type("Their role", "hand")
    office.click("Invite")
    anonymous().send(Server.reset.set_password(mailed_code("ann", since), "a-password"))

    ann = signed_in("ann")
    expect ann.send(Server.people.list()).size == 2
    office.click("Manage ann@example.com")
    office.click("Make a dealer")
    office.click("Change role")
    expect ann.send(Server.people.list()) fails e and e.kind is :forbidden
    office.click("Manage ann@example.com")
    office.click("Disable")
    expect ann.send(Server.people.list()) fails e and e.kind is :signed_out
  })
}

test "a farm hand can't give a role, or change their equals or a keeper" with scenarios {
  play(() => {
    ((ann, _), _) = (invited("ann", :hand), invited("bo", :hand))
    inviting = Server.people.invite("cy", "cy@example.com", :hand)
    expect ann.send(inviting) fails e and e.kind is :forbidden
    for person in ann.send(Server.people.list()) {
      expect ann.send(Server.people.set_disabled(person.id, true)) fails e and e.kind is :forbidden
    }
  })
}

test "a keeper can disable another, even the first, but not themselves" with scenarios {
  play(() => {
    ((ann, ann_id), first) = (invited("ann", :keeper), signed_in("keeper"))
    _ = ann.send(Server.people.set_disabled(id_of(ann, "keeper"), true))
    expect first.send(Server.people.list()) fails e and e.kind is :signed_out
    expect ann.send(Server.people.set_disabled(ann_id, true)) fails e and e.kind is :forbidden
  })
}

test "a farm hand invites a dealer, and only the keeper enables them again"
    with scenarios, test_tabs {
  play(() => {
    (farm, (hand, _)) = (open_farm(), invited("hana", :hand))
    anonymous().send(Server.reset.set_password(invite_as(hand, "ann", :dealer), "a-password"))
    (ann_id, visit_id) = (id_of(hand, "ann"), farm.book(signed_in("ann"), march(4), ["Mill"]))
    shed = hand.open_tab("/people")
    expect shed.is_visible("Manage ann@example.com")

    disabler = if each(true, false) { copy farm.keeper } else { copy hand }
    _ = disabler.send(Server.people.set_disabled(ann_id, true))
    expect farm.route(visit_id) == ["Mill"]
    shed.reload()
    expect shed.is_visible("Disabled") and shed.count(css("tbody button")) == 0
    expect hand.send(Server.people.set_disabled(ann_id, false)) fails e and e.kind is :forbidden
    expect anonymous().send(Server.account.sign_in("ann@example.com", "a-password")) fails _

    office = farm.keeper.open_tab("/people")
    office.click("Manage ann@example.com")
    office.click("Enable")
    expect signed_in("ann").send(Server.passes.one(visit_id)).status is :booked
  })
}

test "no new invitation or password gets round a disabled account" with scenarios {
  play(() => {
    (keeper, (hand, _), since) = (signed_in("keeper"), invited("hana", :hand), checkpoint())
    inviting = Server.people.invite("ann", "ann@example.com", :dealer)
    hand.send(inviting)
    (code, id) = (mailed_code("ann", since), id_of(hand, "ann"))
    if each(true, false) {
      anonymous().send(Server.reset.set_password(code, "a-password"))
    }

    _ = keeper.send(Server.people.set_disabled(id, true))

    disabled = checkpoint()
    expect hand.send(Server.people.withdraw(id)) fails e and e.kind is :forbidden
    expect hand.send(inviting) fails _
    expect anonymous().send(Server.reset.set_password(code, "another-password")) fails _
    wait(10m)
    anonymous().send(Server.reset.send_link("ann@example.com"))
    wait(1m)
    expect disabled.outgoing_calls("MAIL").is_empty()
    expect keeper.send(Server.people.list()).any(it => it.id == id and it.is_disabled)
  })
}

test "a farm hand withdraws an invitation, and the keeper one that's disabled" with scenarios {
  play(() => {
    (keeper, (hand, _)) = (signed_in("keeper"), invited("hana", :hand))
    for name in ["ann", "bo"] {
      hand.send(Server.people.invite(name, "{name}@example.com", :dealer))
    }

    hand.send(Server.people.withdraw(id_of(hand, "ann")))
    _ = hand.send(Server.people.set_disabled(id_of(hand, "bo"), true))
    keeper.send(Server.people.withdraw(id_of(hand, "bo")))
    expect keeper.send(Server.people.list()).size == 2
  })
}

fn link_works(code: Str) -> Bool {
  anonymous().post_call(Server.reset.set_password(code, "a-password")).status() < 300
}

test "disabling or demoting a keeper withdraws the staff's invitations, and says whose"
    with scenarios, test_tabs {
  play(() => {
    (keeper, (second, _)) = (signed_in("keeper"), invited("kei", :keeper))
    xins = invite_as(second, "xin", :keeper)
    yuis = invite_as(second, "yui", :hand)
    zens = invite_as(second, "zen", :dealer)
    wess = invite_as(keeper, "wes", :hand)
    office = keeper.open_tab("/people")
    office.click("Manage kei@example.com")
    for step in each(["Disable"][..], ["Make a farm hand", "Change role"]) { office.click(step) }
    told = office.screen()

    if each(false, true) {
      kill()
      start([])
    }

    expect [xins, yuis, wess].all(code => not link_works(code))
    wait(10m)
    since = checkpoint()
    for name in ["xin", "yui", "wes"] {
      anonymous().send(Server.reset.send_link("{name}@example.com"))
    }

    wait(1m)
    expect since.outgoing_calls("MAIL").is_empty()
    expect link_works(zens) and link_works(invite_as(keeper, "wes", :hand))
    expect signed_in("wes").send(Server.account.me()).role is :hand
    expect told.contains(
      "These invitations are withdrawn: xin (xin@example.com) as a keeper, yui (yui@example.com) as a farm hand, and wes (wes@example.com) as a farm hand."
    )
  })
}

type Someone = ann | bo | cy | di

// `by` picks one of the staff, and `who` one of those who are listed.
type StaffEvent =
  | invites(by: u8, Someone, Role)
  | accepts(Someone)
  | gives_role(by: u8, who: u8, Role)
  | disables(by: u8, who: u8)
  | enables(by: u8, who: u8)

data Account { name: Text, role: Role, is_invited: Bool, is_disabled: Bool }

// `clients` has everyone who has joined and isn't disabled, and `codes` each newest link's code.
data Office { clients: Map<Text, TestClient>, codes: Map<Text, Text> = Map() }

// Nobody changes the first keeper here, so she can always look.
fn Office.everyone(self) -> List<Person> { @clients["keeper"].send(Server.people.list()) }

fn Office.accounts(self) -> List<Account> {
  @everyone().map(it => Account {
    name: it.name,
    role: it.role,
    is_invited: it.is_invited,
    is_disabled: it.is_disabled,
  })
}

fn Office.staff(self, pick: u8) -> TestClient {
  staff =
    @everyone().filter(it => it.role is not :dealer and not it.is_invited and not it.is_disabled)
  @clients[staff[pick % staff.size].name.lower_ascii()]
}

fn Office.other(self, pick: u8) -> Person {
  others = @everyone()[1..]
  others[pick % others.size]
}

fn Office.apply(edit self, event: StaffEvent) {
  match event {
    :invites(by, who, role) => @codes[who.name] = invite_as(@staff(by), who.name, role)
    :accepts(who) => if @codes.get(who.name) is some(code) and link_works(code) {
      @clients[who.name] = signed_in(who.name)
    }
    :gives_role(by, who, role) => {
      _ = @staff(by).send(Server.people.set_role(@other(who).id, role))
    }
    :disables(by, who) => {
      _ = @staff(by).send(Server.people.set_disabled(@other(who).id, true))
    }
    :enables(by, who) => {
      person = @other(who)
      _ = @staff(by).send(Server.people.set_disabled(person.id, false))
      if not person.is_invited { @clients[person.name] = signed_in(person.name) }
    }
  }
}

// This goes by what became of the accounts, and not by which call did it.
test "the staff's invitations all go when a keeper loses her place, and no others ever do" (
  events: [StaffEvent; 12],
) with scenarios {
  set_time_limit(5m)
  play(() => {
    var office = Office { clients: Map.of(["keeper"], name => (Text(name), signed_in(name))) }
    for name in ["kei", "kou"] { office.clients[name] = invited(name, :keeper).0 }
    for event in events {
      before = office.accounts()
      _ = office.apply(event) catch e { expect e.kind is :invalid | :forbidden }
      after = office.accounts()
      keepers = before.filter(it => it.role is :keeper and not it.is_invited)
      is_removal = keepers.any(was => {
        now = after.first_where(it => it.name == was.name) else return true
        now.role is not :keeper or (now.is_disabled and not was.is_disabled)
      })

      waiting = before.filter(it => it.is_invited and not it.is_disabled and it.role is not :dealer)
      gone = before.filter(was => not after.any(it => it.name == was.name))
      expect gone == if is_removal { waiting } else { [] }
      expect before.count(it => not after.has(it)) <= gone.size + 1
    }
  })
}

test "no other change withdraws an invitation, and a disabled one stays" with scenarios {
  play(() => {
    (keeper, (_, second)) = (signed_in("keeper"), invited("kei", :keeper))
    ((_, hand), (_, dealer)) = (invited("hana", :hand), invited("ann"))
    for name in ["xin", "yui", "wes"] { _ = invite_as(keeper, name, :keeper) }
    for harmless in [
      Server.people.set_role(second, :keeper),
      Server.people.set_disabled(hand, true),
      Server.people.set_role(hand, :dealer),
      Server.people.set_disabled(dealer, true),
      Server.people.set_disabled(id_of(keeper, "xin"), true),
      Server.people.set_role(id_of(keeper, "yui"), :hand),
    ] {
      expect keeper.send(harmless).is_empty()
    }

    disabling = Server.people.set_disabled(second, true)
    expect keeper.send(disabling).map(it => it.email) == ["yui@example.com", "wes@example.com"]
    expect keeper.send(Server.people.list()).filter(it => it.is_invited).map(it => it.name)
      == ["xin"]
    code = invite_as(keeper, "wes", :hand)
    expect keeper.send(disabling).is_empty() and link_works(code)
  })
}

test "she's told whose invitations ended, even if the reply is lost or the row leaves her table"
    with scenarios, test_tabs {
  play(() => {
    (keeper, (second, _)) = (signed_in("keeper"), invited("kei", :keeper))
    _ = invite_as(second, "xin", :keeper)
    office = keeper.open_tab("/people")
    office.type(css("input[type=search]"), each("", "keeper"))
    wait(1s)
    office.click("Manage kei@example.com")
    office.set_network(each(:ok, :lost_reply(1)))
    for step in each(["Disable"][..], ["Make a dealer", "Change role"]) { office.click(step) }
    wait(1m)
    expect office.is_visible("These invitations are withdrawn: xin (xin@example.com) as a keeper.")
  })
}

test "an invitation that races its sender's removal is refused or withdrawn" with scenarios {
  play(() => {
    (keeper, (second, id)) = (signed_in("keeper"), invited("kei", :keeper))
    inviting = Server.people.invite("xin", "xin@example.com", each(:keeper, :hand))
    removing = each(Server.people.set_disabled(id, true), Server.people.set_role(id, :hand))
    simulate(only: [], () => {
      counts = tasks.map_index(2, i => {
        if i == 0 { return keeper.send(removing).size }
        if second.post_call(inviting).status() < 300 { 1 } else { 0 }
      })

      expect counts[0] == counts[1] and keeper.send(Server.people.list()).size == 2
    })
  })
}

test "a crash never saves a keeper's removal without ending the invitations" with scenarios {
  play(() => {
    (keeper, (second, id)) = (signed_in("keeper"), invited("kei", :keeper))
    code = invite_as(second, "xin", :keeper)
    _ = simulate(() => keeper.post_call(Server.people.set_disabled(id, true)))
    is_removed = keeper.send(Server.people.list()).any(it => it.is_disabled)
    expect link_works(code) != is_removed
  })
}
