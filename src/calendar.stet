// Every date in the program is a day in Japan.
import time { Date }

const japan_offset = 9h  // Japan has no summer time.

pub fn day_of(moment: Moment) -> Date { time.date(moment + japan_offset) }

test "a day begins at midnight in Japan" {
  midnight = time.parse("2027-03-01T15:00:00Z") else panic("that's a time")
  expect "{day_of(midnight - 1ms)}" == "2027-03-01"
  expect "{day_of(midnight)}" == "2027-03-02"
}
