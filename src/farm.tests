// The farms that scenes start from, and then what a scene can do on one. Scenes start on March 1,
// 2027, at 18:00 in Japan.
import calls { Edit, ExportCall, Seen }
import test_tabs { BrowserTab }
import time { Date }
import server/scenarios { TestClient, wait }
import ./account { signed_in }
import ./moves { NewMove }
import ./passes
import ./pond_tests { Finding, NewTest, Removal }
import ./ponds { Details }
import ./quarantines { Terms }
import ./schedule { ListedVisit }
import ./state { PondName }
import ./traces { Report }
import ./visits { Booking, Request }
import ./releases

pub fn january(day: Int) -> Date { Date.of(2027, 1, day) else panic("January has no such day") }

pub fn february(day: Int) -> Date { Date.of(2027, 2, day) else panic("February has no such day") }

pub fn march(day: Int) -> Date { Date.of(2027, 3, day) else panic("March has no such day") }

pub fn pond_named(name: PondName) -> Details {
  Details { name, variety: :kohaku, about: "", is_on_tour: true }
}

// `pond_ids` is by name.
pub data Farm { keeper: TestClient, pond_ids: Map<Text, Text> }

// From the most protected to the least, which isn't the order of their names or their ids.
pub const pond_names: List<Text> = ["Spring", "Cedar", "Mill", "Lantern", "Valley"]

pub fn open_farm() -> Farm {
  var farm = Farm { keeper: signed_in("keeper"), pond_ids: Map() }
  var next: Text? = none
  for name in pond_names.reversed() {
    id = farm.keeper.send(Server.ponds.add(pond_named(name)))
    farm.keeper.send(Server.ponds.rank(id, next))
    farm.pond_ids[name] = id
    next = id
  }

  farm
}

// Spring's fish reach Mill through Cedar, and Lantern's go there too. Valley's left Cedar in time.
pub fn farm_with_moves() -> Farm {
  farm = open_farm()
  farm.move("Cedar", "Mill", february(24))
  farm.move("Spring", "Cedar", february(22))
  farm.move("Cedar", "Valley", february(21))
  farm.move("Lantern", "Mill", february(26))
  farm
}

// Spring is in quarantine, and its fish went to Cedar and on to Lantern, so those three are closed.
pub fn farm_with_outbreak() -> Farm {
  farm = open_farm()
  farm.quarantine("Spring", january(20))
  farm.move("Spring", "Cedar", february(1))
  farm.move("Cedar", "Lantern", february(10))
  farm
}

// After the outbreak, this gives Cedar a clean sample and releases it, which leaves Lantern closed.
pub fn Farm.release_cedar(self) {
  @sample("Cedar", february(22), :clean)
  _ = @release("Cedar")
}

// A second quarantine, whose fish also went to Cedar, before Spring's did.
pub fn Farm.add_outbreak_at_mill(self) {
  @quarantine("Mill", january(25))
  @move("Mill", "Cedar", january(28))
}

// It's March 19. Cedar was released, exposed again on February 26, and has been released again.
pub fn farm_released_twice() -> Farm {
  farm = farm_with_outbreak()
  farm.release_cedar()
  farm.move("Cedar", "Valley", february(24))
  farm.move("Spring", "Cedar", february(26))
  wait(18 * 24h)
  farm.sample("Cedar", march(19), :clean)
  _ = farm.release("Cedar")
  farm
}

// Spring's quarantine kept Lantern closed and had released Cedar. It has just been cleared, so
// every pond is open. Also returns its id among the cleared ones.
pub fn farm_cleared_too_soon() -> (Farm, Text) {
  farm = farm_with_outbreak()
  farm.release_cedar()
  farm.clear("Spring")
  id = farm.cleared()[0]
  (farm, id)
}

pub fn Farm.id(self, name: Str) -> Text { @pond_ids[name] }

pub fn Farm.new_move(self, from: Str, to: Str, day: Date) -> NewMove {
  NewMove { from: @id(from), to: @id(to), day, fish_count: 5, note: "" }
}

pub fn Farm.move(self, from: Str, to: Str, day: Date) {
  _ = @keeper.send(Server.moves.record(@new_move(from, to, day)))
}

pub fn Farm.quarantine(self, name: Str, since: Date) {
  @keeper.send(Server.quarantines.set(@id(name), Terms { since, reason: "Gill sores" }))
}

pub fn Farm.new_test(self, name: Str, day: Date, finding: Finding) -> NewTest {
  NewTest { pond_id: @id(name), day, finding, note: "Gill swab" }
}

pub fn Farm.sample(self, name: Str, day: Date, finding: Finding) {
  _ = @keeper.send(Server.pond_tests.record(@new_test(name, day, finding)))
}

// What removing the test that's listed first would do.
pub fn Farm.removal_of_latest(self) -> Removal {
  @keeper.send(Server.pond_tests.removal(@keeper.send(Server.pond_tests.list())[0].id))
}

// Returns the names of the ponds that reopen.
pub fn Farm.release(self, name: Str, from: Str = "Spring") -> List<Text> {
  @keeper.send(Server.releases.release(@id(from), @id(name)))
}

pub fn Farm.report(self, name: Str) -> Report { @keeper.send(Server.traces.report(@id(name))) }

pub fn Farm.quarantine_address(self, name: Str) -> Text { "/quarantines/{@id(name)}" }

// The keeper's screen for a pond's quarantine.
pub fn Farm.open_quarantine(self, name: Str) -> BrowserTab {
  @keeper.open_tab(@quarantine_address(name))
}

// As a form that's opened now would.
pub fn Farm.redate(self, name: Str, since: Date) {
  shown = @report(name)
  change = Edit.of(shown.terms, Terms { ..shown.terms, since })
  _ = @keeper.send(Server.quarantines.change(@id(name), shown.clearing.sick_count, change))
}

pub fn Farm.clear(self, name: Str) {
  @keeper.send(Server.quarantines.clear(Seen.of(@report(name).clearing)))
}

// The ids of the cleared quarantines, the latest first.
pub fn Farm.cleared(self) -> List<Text> {
  @keeper.send(Server.quarantines.history()).map(it => it.id)
}

// Returns the names of the ponds that close.
pub fn Farm.put_back(self, id: Str) -> List<Text> { @keeper.send(Server.quarantines.put_back(id)) }

pub fn Farm.set_on_tour(self, name: PondName, is_on_tour: Bool) {
  shown = Details { ..pond_named(name), is_on_tour: not is_on_tour }
  _ = @keeper.send(Server.ponds.update(@id(name), Edit.of(shown, Details { ..shown, is_on_tour })))
}

// The names of the restricted ponds, in the order of their ranks.
pub fn Farm.closed(self) -> List<Text> {
  ranked = @keeper.send(Server.ponds.list())
  ranked.filter(pond => pond.closed_from is not none).map(pond => Text(pond.details.name))
}

pub fn Farm.request(self, day: Date, names: [Text]) -> Request {
  Request { day, wanted: names.map(name => @id(name)), note: "" }
}

// Returns the visit's id.
pub fn Farm.book(self, dealer: TestClient, day: Date, names: [Text]) -> Text {
  dealer.send(Server.visits.request(@request(day, names)))
}

pub fn canceling(id: Str, day: Date) -> ExportCall<()> {
  Server.visits.cancel(Seen.of(Booking { id, day }), "")
}

pub fn Farm.route(self, visit_id: Str) -> List<Text> {
  @keeper.send(Server.passes.one(visit_id)).route.map(stop => stop.name)
}

// The rows that Visits has for a pond.
pub fn Farm.visits_at(self, name: Str) -> List<ListedVisit> {
  @keeper.send(Server.schedule.all(@id(name)))
}
