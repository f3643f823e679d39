// Times as controllers write them.
import time

// RFC 3339 can write the years 0 to 9999.
pub const first_second = -62_167_219_200
pub const last_second = 253_402_300_799

// Seconds since the start of 1970 in UTC.
pub type Seconds = Int where first_second <= it <= last_second

// A whole second, with the offset from UTC that it was written in.
pub data Instant { seconds: Seconds, offset: time.Offset = 0 }

// Departures are planned to the minute.
pub type Minute = Instant where it.seconds % 60 == 0, "must be a whole minute"

pub Instant is Shown {
  fn text(self) -> Text {
    time.Timestamp.of(Moment.from_seconds(@seconds)).format_with_offset(@offset)
  }
}

pub Instant is FromText {
  misfit = "must be a time in whole seconds, such as 2027-01-08T14:30:00+01:00"

  fn read(text: Str) -> Instant? {
    (timestamp, offset) = time.Timestamp.parse_zoned(text) catch _ { return none }
    (seconds, nanoseconds) = timestamp.to_parts()
    if nanoseconds != 0 { return none }
    Instant { seconds: try Seconds.of(seconds), offset }
  }
}

test "a time keeps the offset that it was written in" {
  instant = Instant { seconds: 1800, offset: 60 }
  expect Instant.read("1970-01-01T01:30:00+01:00") == instant
  expect "{instant}" == "1970-01-01T01:30:00+01:00"
}

test "a time with no offset, or with part of a second, is refused" {
  expect Instant.read(each("2027-01-08T14:30:00", "2027-01-08T14:30:00.5Z", "")) is none
}
