import calls { Edit }
import time { Date }
import server/scenarios {
  Checkpoint, TestClient, checkpoint, kill, last_as_reply, set_peer, start, wait,
}
import ./account { joined }
import ./farm { canceling, february, march, open_farm }
import ./main { play }
import ./visits { Request }

with scenarios

pub fn mail_count(name: Str, since: Checkpoint) -> Int {
  wait(10m)
  since.outgoing_calls("MAIL {name}@example.com").size
}

test "a run of changes sends one mail to each dealer that it affects, even after a restart" {
  play(() => {
    farm = open_farm()
    id = farm.book(joined("ann"), march(4), ["Spring", "Mill", "Valley"])
    _ = farm.book(joined("bo"), march(4), ["Valley"])
    since = checkpoint()
    farm.quarantine("Spring", february(20))
    wait(1m)
    farm.quarantine("Mill", february(20))
    kill()
    start([])
    expect mail_count("ann", since) == 1 and mail_count("bo", since) == 0
    sent = last_as_reply(since.outgoing_calls("MAIL ann@example.com"))
    expect sent.body.contains("https://app.example/visits/{id}") and not sent.body.contains("Mill")

    farm.clear("Mill")
    expect mail_count("ann", since) == 2
  })
}

test "a dealer is mailed if the farm cancels, and not if they do" {
  play(() => {
    (farm, ann) = (open_farm(), joined("ann"))
    since = checkpoint()
    ann.send(canceling(farm.book(ann, march(4), ["Mill"]), march(4)))
    expect mail_count("ann", since) == 0
    farm.keeper.send(canceling(farm.book(ann, march(4), ["Mill"]), march(4)))
    expect mail_count("ann", since) == 1
  })
}

fn move_visit(dealer: TestClient, id: Str, day: Date) {
  shown = dealer.send(Server.visits.to_change(id))
  _ = dealer.send(Server.visits.change(id, Edit.of(shown, Request { ..shown, day })))
}

fn last_header(name: Str, since: Checkpoint) -> Text {
  last_as_reply(since.outgoing_calls("MAIL bo@example.com")).header(name)
}

test "a mail gives the day that the dealer has moved the visit to since" {
  play(() => {
    (farm, bo) = (open_farm(), joined("bo"))
    (id, since) = (farm.book(bo, march(6), ["Spring", "Mill"]), checkpoint())
    farm.quarantine("Spring", march(1))
    wait(1m)
    move_visit(bo, id, march(10))
    expect mail_count("bo", since) == 1
    expect last_header("subject", since) == "Your visit on 2027-03-10 has changed"
  })
}

type Day = Int where 2 <= it <= 9
type Minutes = Int where 1 <= it <= 3
type Step = rerouted | moved(Day) | waited(Minutes) | relay_set(is_up: Bool) | restarted

// Each history begins with a mail that's held up and a visit that moves, and ends when it has gone.
test "however long a mail is held up, it gives the visit's day as it's sent" (steps: [Step; 8]) {
  set_time_limit(2m)
  play(() => {
    (farm, bo) = (open_farm(), joined("bo"))
    (id, first) = (farm.book(bo, march(20), ["Spring", "Mill"]), checkpoint())
    var day = march(20), is_on_tour = true
    opening: List<Step> = [:rerouted, :relay_set(is_up: false), :waited(3), :moved(2)]
    ending: List<Step> = [:relay_set(is_up: true)] + List.filled(5, Step.waited(3))
    for step in opening + steps + ending {
      since = checkpoint()
      match step {
        :rerouted => {
          is_on_tour = not is_on_tour
          farm.set_on_tour("Spring", is_on_tour)
        }
        :moved(to) => {
          day = march(to)
          move_visit(bo, id, day)
        }
        :waited(minutes) => wait(1m * minutes + 7s)
        :relay_set(is_up) => set_peer("smtp", if is_up { :ok } else { :drop })
        :restarted => {
          kill()
          start([])
        }
      }

      if step is :moved(_) or since.outgoing_calls("MAIL").is_empty() { continue }
      expect last_header("subject", since) == "Your visit on {day} has changed"
    }

    expect not first.outgoing_calls("MAIL").is_empty()
  })
}

// A mailbox hides a mail whose id it has seen.
test "a mail that's sent again keeps its id, unless it now gives another day" {
  play(() => {
    (farm, bo) = (open_farm(), joined("bo"))
    (id, since) = (farm.book(bo, march(6), ["Spring", "Mill"]), checkpoint())
    set_peer("smtp", :drop)
    farm.quarantine("Spring", march(1))
    wait(3m)
    first_id = last_header("message-id", since)
    day = march(each(6, 10))
    move_visit(bo, id, day)

    retried = checkpoint()
    set_peer("smtp", :ok)
    wait(15m)
    expect last_header("subject", retried) == "Your visit on {day} has changed"
    expect (last_header("message-id", retried) == first_id) == (day == march(6))
  })
}
