// The arrival and its deadlines, on the hotel's clock.
import time
import zone { LocalTime, ParsedTime }
import ./schedule { Days, is_reached }

pub type Arrival { pub readonly local: LocalTime, pub readonly offset: time.Offset }
  // Times are printed to the minute, so anything finer would be hidden from the traveler.
  claim @local.time.second == 0 and @local.time.ms == 0

// Reads an offset from UTC, such as +09:00, -0330 or Z.
pub fn parse_offset(text: Str) -> time.Offset? {
  claim every minutes: time.Offset {
    (result == minutes) == (zone.parse("%z", text)?.offset == minutes * 60)
  }

  seconds = try (try zone.parse("%z", text)).offset
  if seconds % 60 != 0 { return none }
  time.Offset.of(seconds / 60)
}

// The moment at which a clock that's this far ahead of UTC shows `local`.
spec fn moment_of(local: LocalTime, ahead: Duration) -> Moment { local.date.at(local.time) - ahead }

// The moment that the traveler means. The hotel's offset only counts if they didn't write one.
spec fn moment_meant(written: ParsedTime, hotel: time.Offset) -> Moment {
  ahead = if written.offset is some(seconds) { seconds * 1s } else { hotel * 1m }
  moment_of(written.local_time(), ahead)
}

// It's laid out like 2027-03-10T15:00, and doesn't go on to a 60th second.
spec fn is_in_usual_form(text: [u8]) -> Bool {
  text.size >= 16
    and text[10] is 'T' | 't' | ' '
    and text[13] == ':'
    and not text[16..].starts_with(":60")
}

// Reads a date and a time to the minute, such as 2027-03-10T15:00. That's the hotel's time, unless
// the text has an offset of its own.
pub fn parse(text: Str, offset: time.Offset) -> Arrival? {
  // The arrival is the date and time that were typed, and no offset was typed with them.
  claim if result is some(arrival) {
    zone.parse_iso8601(text) is some(written)
      and arrival.local == written.local_time()
      and written.offset is none
  }

  // The arrival is what the hotel's clock shows at the moment that was meant.
  claim if result is some(arrival) {
    arrival.offset == offset
      and zone.parse_iso8601(text) is some(written)
      and moment_of(arrival.local, offset * 1m) == moment_meant(written, offset)
  }

  // In the usual form, it's accepted whenever that's a whole minute in the years 0 to 9999.
  claim if is_in_usual_form(text) and zone.parse_iso8601(text) is some(written) {
    every local: LocalTime {
      if moment_of(local, offset * 1m) == moment_meant(written, offset) {
        (result is not none)
          == (local.time.second == 0 and local.time.ms == 0 and written.extra_nanos == 0)
      }
    }
  }

  // The library would fill in a missing hour or minute, and carry a 60th second into the next
  // minute. Either would be a guess at every deadline.
  if text.get("2027-03-10".size) is not some('T' | 't' | ' ') { return none }
  if text.get("2027-03-10T15".size) != ':' { return none }
  if text.slice("2027-03-10T15:00".size, "2027-03-10T15:00:60".size) == ":60" { return none }

  written = try zone.parse_iso8601(text)
  shift = if written.offset is some(seconds) { offset * 1m - seconds * 1s } else { 0s }
  proof plus_moves_the_clock(written.local_time(), shift.seconds())
  local = try written.local_time().plus(shift)
  if local.time.second != 0 or local.time.ms != 0 or written.extra_nanos != 0 { return none }
  Arrival { local, offset }
}

// The moment at which the hotel's clock shows `local`.
pub spec fn Arrival.moment_of(self, local: LocalTime) -> Moment { moment_of(local, @offset * 1m) }

// How long before the arrival `now` is.
pub spec fn Arrival.notice(self, now: Moment) -> Duration { @moment_of(@local) - now }

// Returns none if the deadline would be before the year 0.
pub fn Arrival.deadline(self, days: Days) -> LocalTime? {
  claim (result is none) == (time.DayNumber.of(@local.date.day_number() - days) is none)

  // A term begins at the very moment when the hotel's clock shows its deadline.
  claim if result is some(deadline) {
    every now: Moment {
      is_reached(days, @notice(now)) == (now >= @moment_of(deadline))
    }
  }

  LocalTime { date: try @local.date.plus_days(-days), time: @local.time }
}

// The claim on `deadline` would hold for any offset. This one starts from the arrival as it was
// written, so if that has an offset of its own, it only holds for a deadline in the hotel's time.
pub proof fn deadlines_are_on_the_hotels_clock(text: Str, hotel: time.Offset, days: Days) {
  claim if parse(text, hotel)?.deadline(days) is some(deadline) {
    zone.parse_iso8601(text) is some(written) and every now: Moment {
      is_reached(days, moment_meant(written, hotel) - now)
        == (now >= moment_of(deadline, hotel * 1m))
    }
  }
}

// What `LocalTime.plus` does, which the library has no claim for.
proof fn plus_moves_the_clock(local: LocalTime, seconds: Int) {
  spec moved = moment_of(local, 0s) + seconds * 1s
  claim if local.plus(seconds * 1s) is some(later) { moment_of(later, 0s) == moved }
  claim if local.plus(seconds * 1s) is none { not time.min_millis <= moved.ms() <= time.max_millis }
}
