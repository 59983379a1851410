// Days are the farm's, wherever the server or the reader is.
import calls
import time
import time { Date }

// Japan is nine hours ahead of UTC all year.
pub fn today(now: Moment) -> Date { time.date(now + 9h) }

expect "{today(time.parse("2027-03-01T14:59:59Z") else never)}" == "2027-03-01"
expect "{today(time.parse("2027-03-01T15:00:00Z") else never)}" == "2027-03-02"

// A slip in the year mustn't hide a move from tracing, or a sick sample behind a clean one.
const most_days_ago = 180

// For the day of a move or a sample. `advice` is for one that's still to come.
pub fn check_is_recent(day: Date, now: Moment, advice: Str) {
  days_ago = time.days_between(day, today(now))
  if days_ago < 0 {
    fail calls.invalid("That day hasn't come yet. {advice}", field: "day")
  }

  if days_ago > most_days_ago {
    fail calls.invalid(
      "That's more than {most_days_ago} days ago. Please check the month and year.",
      field: "day",
    )
  }
}
