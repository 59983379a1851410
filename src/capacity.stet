// How many visits the farm takes. Anyone can join, and a quarantine has to rewrite every upcoming
// route in one change, so with no limit, strangers could make it too large to save.
// test/flood.mjs tries a farm that's full.
import time { Date }
import ./state { State }

pub const most_for_the_farm = 2_000

// These keep one dealer from taking all the room, and from filling the store with canceled visits.
pub const most_for_a_dealer = 40
pub const most_with_canceled = 200

// Counts of the visits from some day on.
pub data Load { farm: Int, dealer: Int, with_canceled: Int }

pub fn load(db: State, dealer_id: Text, today: Date) -> Load {
  Load {
    farm: db.visits.all_by(it => it.booked_day).from(today.day_number()).count(),
    dealer: db.visits.all_by(it => it.booking).under(dealer_id).from((dealer_id, today)).count(),
    with_canceled: db.visits
      .all_by(it => it.dealer_day)
      .under(dealer_id)
      .from((dealer_id, today))
      .count(),
  }
}
