import calls { Edit }
import server/access_test { Customer }
import server/scenarios { Reply, TestClient, anonymous, checkpoint }
import server/two_worlds
import ./account { invited, joined, mailed_code, signed_in }
import ./farm { Farm, farm_with_outbreak, february, march, open_farm, pond_named }
import ./main { play }
import ./quarantines { Terms }
import ./visits { Request }
import ./passes
import ./reset
import ./traces
import ./moves
import ./pond_tests
import ./ponds
import ./people

// This fails if a user can see or change what's another's, or use what's only for staff. It finds
// each export by itself, so only what's meant to be shared is listed.
test "each route keeps users apart" with scenarios {
  set_time_limit(5m)
  access_test.run(play, set_up_users, [
    :shared("/_calls/account/join"),
    :shared("/_calls/reset/*"),
    :shared_reply("/_calls/tour/ponds"),
    :shared_reply("/_calls/tour/ponds_to_change"),
    :shared_input("/_calls/visits/request", "wanted"),  // Any dealer may ask for any pond.
    :shared_input("/_calls/visits/request", "note"),    // This is free text, and finds nothing.
  ])
}

// The test above lets a `:shared` route send anything. This one plays a scene twice, changing only
// a secret, and fails if any route then sends an outsider something different.
test "only staff can tell what a member's email address is" with scenarios {
  set_time_limit(5m)
  two_worlds.run(play, worlds => {
    (keeper, (bo, _)) = (signed_in("keeper"), invited("bo"))
    _ = worlds.secretly_either(
      owner: keeper,
      outsiders: [bo, anonymous()],
      () => keeper.post_call(Server.people.invite("Ann", "ann@example.com", :dealer)),
      () => keeper.post_call(Server.people.invite("Ann", "amy@example.com", :dealer)),
    )
  })
}

test "a dealer can't tell that another has a visit" with scenarios {
  set_time_limit(5m)
  two_worlds.run(play, worlds => {
    (farm, ann, bo) = (open_farm(), joined("ann"), joined("bo"))
    requesting = Server.visits.request(farm.request(march(4), ["Spring", "Mill"]))
    _ = worlds.secretly(owner: ann, outsiders: [bo, anonymous()], () => ann.post_call(requesting))
    expect farm.book(bo, march(4), ["Mill"]) succeeds
    reset_a_password_as(bo)
  })
}

// Spring and Mill are closed either way, but for different reasons and from different days.
test "a dealer can't tell why a pond is closed, or where its fish went" with scenarios {
  set_time_limit(5m)
  two_worlds.run(play, worlds => {
    (farm, ann) = (open_farm(), joined("ann"))
    id = farm.book(ann, march(4), ["Spring", "Mill", "Valley"])
    shown = ann.send(Server.visits.to_change(id))
    _ = worlds.secretly_either(
      owner: farm.keeper,
      outsiders: [ann, anonymous()],
      () => close_both(farm, "Spring", "Mill", Terms {
        since: february(10),
        reason: "Herpesvirus",
      }),
      () => close_both(farm, "Mill", "Spring", Terms { since: february(20), reason: "Flukes" }),
    )

    // The calls that two_worlds makes up never ask for closed ponds alone.
    for closed in ["Spring", "Mill"] {
      request = farm.request(march(5), [closed])
      expect ann.send(Server.visits.request(request)) fails e and e.kind is :invalid
      expect ann.send(Server.visits.change(id, Edit.of(shown, request))) fails e
        and e.kind is :invalid
    }

    reset_a_password_as(ann)
  })
}

// Cedar closes again in one, and was never released in the other.
test "a dealer can't tell that a pond has been tested or released" with scenarios {
  set_time_limit(5m)
  two_worlds.run(play, worlds => {
    (farm, ann) = (farm_with_outbreak(), joined("ann"))
    _ = worlds.secretly_either(
      owner: farm.keeper,
      outsiders: [ann, anonymous()],
      () => {
        farm.release_cedar()
        farm.keeper.post_call(Server.moves.record(farm.new_move("Spring", "Cedar", february(26))))
      },
      () => farm.keeper.post_call(
        Server.pond_tests.record(farm.new_test("Cedar", march(1), :sick))
      ),
    )

    _ = farm.book(ann, march(4), ["Cedar", "Mill"])
    cedar = farm.id("Cedar")
    expect ann.send(Server.pond_tests.list()) fails e and e.kind is :forbidden
    expect ann.send(Server.pond_tests.quarantine_day(cedar, march(1))) fails e
      and e.kind is :forbidden
    expect ann.send(Server.traces.preview(cedar, february(1))) fails e and e.kind is :forbidden
    reset_a_password_as(ann)
  })
}

// two_worlds can't make up a mailed code. The account is a spare one, since this signs it out.
fn reset_a_password_as(outsider: TestClient) {
  _ = joined("spare")
  since = checkpoint()
  outsider.send(Server.reset.send_link("spare@example.com"))
  outsider.send(Server.reset.set_password(mailed_code("spare", since), "another-password"))
}

fn close_both(farm: Farm, source: Str, contact: Str, terms: Terms) -> Reply {
  farm.move(source, contact, terms.since)
  farm.keeper.post_call(Server.quarantines.set(farm.id(source), terms))
}

// List what a lower role may use after `except`, so that a route that's added later is refused too.
const only_for_keepers = """
  /_calls/moves/* /_calls/people/* /_calls/pond_tests/* /_calls/ponds/* /_calls/quarantines/*
  /_calls/releases/*
  except /_calls/people/list /_calls/people/invite /_calls/people/withdraw
  /_calls/people/set_disabled /_calls/pond_tests/list /_calls/ponds/list
  /_calls/quarantines/in_force /_calls/quarantines/history /_calls/moves/list /_calls/moves/record
  """

// This is called for each of two users, on one server. If the test can't make an export work, it
// prints a line to add here, and a release waits for that.
fn set_up_users(name: Str) -> Customer {
  (user, signed_out, keeper) = (joined(name), joined("old-{name}"), signed_in("keeper"))
  expect signed_out.post("/_calls/sign_out", "").status() == 204
  ((hand, _), (leaver, leaver_id)) = (invited("hand-{name}", :hand), invited("left-{name}", :hand))
  pond_id = keeper.send(Server.ponds.add(pond_named("Pond {name.size}")))
  visit_id =
    user.send(Server.visits.request(Request { day: march(9), wanted: [pond_id], note: name }))
  _ = user.send(Server.passes.one(visit_id))
  Customer {
    people: [user],
    staff: [copy keeper, copy hand],  // They may see every user's data.
    staff_only: [
      "moves", "people", "pond_tests", "ponds", "quarantines", "releases", "schedule", "traces",
    ].map(file => "/_calls/{file}/*"),
    refused: [(signed_out, "/_calls/account/me"), (hand, only_for_keepers)],
    leavers: [(leaver, keeper.new_call(Server.people.set_disabled(leaver_id, true)))],
  }
}
