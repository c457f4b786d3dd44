// The arrival and its deadlines, on the hotel's clock.
import time
import zone { LocalTime }
import ./schedule { Days, is_reached }

pub type Arrival { pub readonly local: LocalTime, pub readonly offset: time.Offset }
  // Times are printed to the minute, so anything finer would be hidden from the traveler.
  claim @local.time.second == 0 and @local.time.ms == 0

// Reads an offset from UTC, such as +09:00, -0330 or Z.
pub fn parse_offset(text: Str) -> time.Offset? {
  claim every minutes: time.Offset {
    (result == minutes) == (zone.parse("%z", text)?.offset == minutes * 60)
  }

  seconds = try (try zone.parse("%z", text)).offset
  if seconds % 60 != 0 { return none }
  time.Offset.of(seconds / 60)
}

// The moment at which a clock that's this far ahead of UTC shows `local`.
spec fn moment_of(local: LocalTime, ahead: Duration) -> Moment { local.date.at(local.time) - ahead }

// It's laid out like 2027-03-10T15:00, and doesn't go on to a 60th second.
spec fn is_in_usual_form(text: [u8]) -> Bool {
  text.size >= 16
    and text[10] is 'T' | 't' | ' '
    and text[13] == ':'
    and not text[16..].starts_with(":60")
}

// Why an arrival can't be used.
pub type Refusal = unreadable | not_one_time

// Reads a date and a time to the minute on the hotel's clock, such as 2027-03-10T15:00.
pub fn parse(text: Str, offset: time.Offset) -> Arrival {
  // The arrival is the date and time that were typed, and no offset was typed with them.
  claim if succeeds {
    zone.parse_iso8601(text) is some(written)
      and result.local == written.local_time()
      and written.offset is none
      and result.offset == offset
  }

  // In the usual form, it's accepted whenever that's a whole minute.
  claim if is_in_usual_form(text) and zone.parse_iso8601(text) is some(written) {
    local = written.local_time()
    succeeds
      == (written.offset is none
        and local.time.second == 0
        and local.time.ms == 0
        and written.extra_nanos == 0)
  }

  written = zone.parse_iso8601(text)
    else fail if goes_on_after_the_time(text) { Refusal.not_one_time } else { Refusal.unreadable }

  // An offset can't be told from the end of a check-in window, as in 15:00-18:00.
  if written.offset is not none { fail Refusal.not_one_time }

  // The library would fill in a missing hour or minute, and carry a 60th second into the next
  // minute. Either would be a guess at every deadline.
  if text.get("2027-03-10".size) is not some('T' | 't' | ' ')
      or text.get("2027-03-10T15".size) != ':'
      or text.slice("2027-03-10T15:00".size, "2027-03-10T15:00:60".size) == ":60" {
    fail Refusal.unreadable
  }

  local = written.local_time()
  if local.time.second != 0 or local.time.ms != 0 or written.extra_nanos != 0 {
    fail Refusal.unreadable
  }

  Arrival { local, offset }
}

// Whether something follows the time of day, as in 15:00 JST or 15:00 to 18:00.
fn goes_on_after_the_time(text: Str) -> Bool {
  (_, some(after_the_hour)) = text.cut(':') else return false
  after_the_hour.bytes.any(byte => byte is not '0'..='9' | ':' | '.' | ',')
}

// The moment at which the hotel's clock shows `local`.
pub spec fn Arrival.moment_of(self, local: LocalTime) -> Moment { moment_of(local, @offset * 1m) }

// How long before the arrival `now` is.
pub spec fn Arrival.notice(self, now: Moment) -> Duration { @moment_of(@local) - now }

// Returns none if the deadline would be before the year 0.
pub fn Arrival.deadline(self, days: Days) -> LocalTime? {
  claim (result is none) == (time.DayNumber.of(@local.date.day_number() - days) is none)

  // A term begins at the very moment when the hotel's clock shows its deadline.
  claim if result is some(deadline) {
    every now: Moment {
      is_reached(days, @notice(now)) == (now >= @moment_of(deadline))
    }
  }

  LocalTime { date: try @local.date.plus_days(-days), time: @local.time }
}
