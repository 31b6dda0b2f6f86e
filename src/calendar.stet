import time

// Australian Central Standard Time, which has no daylight saving in the Territory.
const utc_offset = 9h + 30m

// The date at the roadhouse, which is the same for everyone, wherever their device thinks it is.
pub fn today(now: Moment) -> time.Date { time.date(now + utc_offset) }

test "the day turns over at the roadhouse's midnight" {
  midnight = time.parse("2027-03-01T14:30:00Z") else never
  expect "{today(midnight - 1s)}" == "2027-03-01"
  expect "{today(midnight)}" == "2027-03-02"
}
