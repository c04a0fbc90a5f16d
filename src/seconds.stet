// The relay plans in whole seconds of the wall clock.
import time

pub const end_of_time = 7_258_118_400  // the start of the year 2200

// A time, in seconds since the start of 1970.
pub type Second = Int where 0 <= it <= end_of_time

// Bytes that are granted at the start of a second have this many seconds to be asked for, sent,
// passed on and confirmed. So the last grant comes this long before a session or a deadline.
pub const turnaround = 2

pub fn now() -> Second { Second(Clock.now().seconds()) }

pub fn time_until(second: Int) -> Duration { Moment.from_seconds(second) - Clock.now() }

// Reads an RFC 3339 time that has no fraction of a second.
pub fn parse(text: Str) -> Second? {
  moment = try time.parse(text)
  if moment.micros() % 1_000_000 != 0 { return none }
  Second.of(moment.seconds())
}

pub fn format(second: Second) -> Text { "{time.format(Moment.from_seconds(second))[..19]}Z" }

expect parse("1970-01-01T01:01:00+01:00") == 60 and parse("2200-01-01T00:00:00Z") == end_of_time
expect parse("1969-12-31T23:59:59Z") is none and parse("2200-01-01T00:00:01Z") is none
expect parse("2027-01-09T10:00:00.5Z") is none and parse("2027-01-09T10:00:00") is none

test "a time reads back as it was written" (second: Second) {
  expect parse(format(second)) == second
}
