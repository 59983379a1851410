import server/scenarios { kill, start }
import ./farm { Farm, february, open_farm }
import ./main { play }
import ./people { invited }
import ./tracing { march }

with scenarios

// Spring's fish reach Mill through Cedar, and Lantern's go there too. Valley's left Cedar in time.
pub fn farm_with_moves() -> Farm {
  farm = open_farm()
  farm.move("Cedar", "Mill", february(24))
  farm.move("Spring", "Cedar", february(22))
  farm.move("Cedar", "Valley", february(21))
  farm.move("Lantern", "Mill", february(26))
  farm
}

test "a quarantine closes the ponds that its fish went on to, and lasts through a restart" {
  play(() => {
    farm = farm_with_moves()
    farm.quarantine("Spring", february(20))
    kill()
    start([])
    expect farm.closed() == ["Spring", "Cedar", "Mill"]
  })
}

test "fish that left on a quarantine's first day are traced, and not those of the day before" {
  play(() => {
    farm = farm_with_moves()
    farm.quarantine("Spring", february(23))
    expect farm.closed() == ["Spring"]
    terms = farm.report("Spring").terms
    earlier = Edit.of(terms, Terms { ..terms, since: february(22) })
    _ = farm.keeper.send(Server.quarantines.change(farm.id("Spring"), earlier))
    expect farm.closed() == ["Spring", "Cedar", "Mill"]
  })
}

test "a move that's recorded afterward is traced too" {
  play(() => {
    farm = farm_with_moves()
    farm.quarantine("Lantern", february(20))
    farm.move("Mill", "Valley", february(27))
    expect farm.closed() == ["Mill", "Lantern", "Valley"]
  })
}

test "clearing a pond leaves closed what another quarantine reaches" {
  play(() => {
    farm = farm_with_moves()
    for name in ["Spring", "Lantern"] { farm.quarantine(name, february(20)) }
    shown = farm.report("Spring").clearing
    expect shown.freed == ["Spring", "Cedar"] and shown.still_closed == ["Mill"]
    farm.clear("Spring")
    expect farm.closed() == ["Mill", "Lantern"]
    farm.clear("Lantern")
    expect farm.closed().is_empty()
  })
}

test "an old screen can't clear a newer quarantine, or one that has spread" {
  play(() => {
    farm = farm_with_moves()
    farm.quarantine("Lantern", february(20))
    old_screen = Seen.of(farm.report("Lantern").clearing)
    if each(true, false) {
      farm.clear("Lantern")
      farm.quarantine("Lantern", february(20))
    } else {
      farm.move("Mill", "Valley", february(27))
    }

    expect farm.keeper.send(Server.quarantines.clear(old_screen)) fails e
      and e.code == "changed_elsewhere"
    expect farm.closed().has("Lantern")
  })
}

test "a pond has one quarantine at a time, which begins within three weeks" {
  play(() => {
    farm = open_farm()
    expect farm.quarantine("Mill", march(23)) fails e
      and e.message == "A quarantine has to begin within 21 days."
    farm.quarantine("Mill", march(22))
    expect farm.quarantine("Mill", march(1)) fails e
      and e.message
        == "Nothing was saved. Mill has a quarantine from 2027-03-22, so change that one."
  })
}

test "whether the saved quarantine begins sooner or later, a refusal gives its day" {
  play(() => {
    farm = open_farm()
    saved = each(february(20), march(1), march(9))
    farm.quarantine("Mill", saved)
    expect farm.quarantine("Mill", each(february(10), march(1), march(20))) fails e
      and e.message.contains("from {saved}")
    expect farm.report("Mill").terms.since == saved
  })
}

test "only the keeper sets, changes or clears a quarantine" {
  play(() => {
    farm = open_farm()
    farm.quarantine("Mill", february(20))
    (other, _) = invited("hana", each(:hand, :dealer))
    shown = farm.report("Mill")
    later = Edit.of(shown.terms, Terms { ..shown.terms, since: march(20) })
    expect other.send(Server.quarantines.set(farm.id("Cedar"), shown.terms)) fails e
      and e.kind is :forbidden
    expect other.send(Server.quarantines.change(farm.id("Mill"), later)) fails e
      and e.kind is :forbidden
    expect other.send(Server.quarantines.clear(Seen.of(shown.clearing))) fails e
      and e.kind is :forbidden
    expect farm.closed() == ["Mill"]
  })
}
