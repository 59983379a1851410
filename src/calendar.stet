// Days are the farm's, wherever the server or the reader is.
import time
import time { Date }

// Japan is nine hours ahead of UTC all year.
pub fn today(now: Moment) -> Date { time.date(now + 9h) }

expect "{today(time.parse("2027-03-01T14:59:59Z") else never)}" == "2027-03-01"
expect "{today(time.parse("2027-03-01T15:00:00Z") else never)}" == "2027-03-02"
