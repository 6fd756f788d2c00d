// Every date in the program is a day in Japan.
import time { Date }

const japan_offset = 9h  // Japan has no summer time.

pub fn day_of(moment: Moment) -> Date {
  // From 1970 to 9000, days are 24 hours long and begin at 15:00 UTC.
  claim if 0 <= moment.ms() < 220_000_000_000_000 {
    result.day_number() == (moment.ms() + 9 * 3_600_000) / 86_400_000
  }

  time.date(moment + japan_offset)
}

pub spec fn days_between(earlier: Date, later: Date) -> Int {
  later.day_number() - earlier.day_number()
}

test "a day begins at midnight in Japan" {
  midnight = time.parse("2027-03-01T15:00:00Z") else panic("that's a time")
  expect "{day_of(midnight - 1ms)}" == "2027-03-01"
  expect "{day_of(midnight)}" == "2027-03-02"
}
