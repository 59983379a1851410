// How many visits the farm takes. A quarantine has to rewrite every upcoming route in one change,
// so with no limit, dealers could make it outgrow the server. test/flood.mjs tries a full farm.
import calls
import time { Date }
import ./state { State }

pub const most_for_the_farm = 2_000

pub const most_for_a_day = 100

// These keep one dealer from taking all the room, and from filling the store with canceled visits.
pub const most_for_a_dealer = 40
pub const most_with_canceled = 200

// Counts of the visits from some day on.
pub data Load { farm: Int, dealer: Int, with_canceled: Int }

pub fn load(db: State, dealer_id: Text, today: Date) -> Load {
  Load {
    farm: db.visits.all_by(it => it.booked_day).from(today.day_number()).count(),
    dealer: db.visits.all_by(it => it.booking).under(dealer_id).from((dealer_id, today)).count(),
    with_canceled: db.visits
      .all_by(it => it.dealer_day)
      .under(dealer_id)
      .from((dealer_id, today))
      .count(),
  }
}

pub fn Load.check_room(self) {
  claim succeeds == @has_room()

  if @dealer >= most_for_a_dealer {
    fail calls.invalid(
      "You have {most_for_a_dealer} visits coming up. Cancel one, or speak to the keeper."
    )
  }

  if @with_canceled >= most_with_canceled {
    fail calls.invalid("You've canceled too many visits. Please speak to the keeper.")
  }

  if @farm >= most_for_the_farm {
    fail calls.invalid("The farm is fully booked. Please speak to the keeper.")
  }
}

pub spec fn Load.has_room(self) -> Bool { @farm < 2_000 and @dealer < 40 and @with_canceled < 200 }

pub fn booked_on(db: State, day: Date) -> Int {
  db.visits.count_by(it => it.booked_day, day.day_number())
}

// For a visit that isn't booked for that day yet.
pub fn check_room_on(db: State, day: Date) {
  claim succeeds == (booked_on(db, day) < 100)

  if booked_on(db, day) >= most_for_a_day {
    fail calls.invalid("That day is full. Please choose another.", field: "day")
  }
}
