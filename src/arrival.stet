// The arrival and its deadlines, on the hotel's clock.
import time
import zone { LocalTime }
import ./schedule { Days, is_reached }

pub data Arrival { local: LocalTime, offset: time.Offset }

// Reads an offset from UTC, such as +09:00, -0330 or Z.
pub fn parse_offset(text: Str) -> time.Offset? {
  seconds = try (try zone.parse("%z", text)).offset
  if seconds % 60 != 0 { return none }
  time.Offset.of(seconds / 60)
}

// Reads a date and a time to the minute, such as 2027-03-10T15:00. That's the hotel's time, unless
// the text has an offset of its own.
pub fn parse(text: Str, offset: time.Offset) -> Arrival? {
  // The library would read a date alone as midnight, which would be a guess at every deadline.
  if text.get("2027-03-10T15".size) != ':' { return none }

  written = try zone.parse_iso8601(text)
  shift = if written.offset is some(seconds) { offset * 1m - seconds * 1s } else { 0s }
  local = try written.local_time().plus(shift)
  if local.time.second != 0 or local.time.ms != 0 or written.extra_nanos != 0 { return none }
  Arrival { local, offset }
}

// The moment at which the hotel's clock shows `local`.
spec fn Arrival.moment_of(self, local: LocalTime) -> Moment {
  local.date.at(local.time) - @offset * 1m
}

// Returns none if the deadline would be before the year 0.
pub fn Arrival.deadline(self, days: Days) -> LocalTime? {
  claim (result is none) == (time.DayNumber.of(@local.date.day_number() - days) is none)

  // A term begins at the very moment when the hotel's clock shows its deadline.
  claim if result is some(deadline) {
    every now: Moment {
      is_reached(days, @moment_of(@local) - now) == (now >= @moment_of(deadline))
    }
  }

  LocalTime { date: try @local.date.plus_days(-days), time: @local.time }
}
