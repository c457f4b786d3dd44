// The arrival and its deadlines, on the hotel's clock.
import time
import zone { LocalTime }
import ./schedule { Days, is_reached, max_days }
import ./wall_clock { WallClock, Reading }

pub type Arrival { pub readonly local: LocalTime, pub readonly clock: WallClock }
  // An arrival is typed to the minute.
  claim @local.time.second == 0 and @local.time.ms == 0
  // The hotel's clock shows it, and doesn't jump over it.
  claim @clock.first_reading(as_in_utc(@local)).shown == as_in_utc(@local)

// It's laid out like 2027-03-10T15:00, and doesn't go on to a 60th second.
spec fn is_in_usual_form(text: [u8]) -> Bool {
  text.size >= 16
    and text[10] is 'T' | 't' | ' '
    and text[13] == ':'
    and not text[16..].starts_with(":60")
}

// Why an arrival can't be used.
pub type Refusal = unreadable | not_one_time | skipped

// Reads a date and a time to the minute on the hotel's clock, such as 2027-03-10T15:00.
pub fn parse(text: Str, take clock: WallClock) -> Arrival {
  // The arrival is shown with the date and time that were typed, on the clock that was given.
  claim if succeeds {
    zone.parse_iso8601(text) is some(written)
      and result.reading().shown == as_in_utc(written.local_time())
      and identical(result.clock, clock)
  }

  // It's accepted whenever it's written properly, unless the clock jumps over it.
  claim if parse_local(text) returns local {
    succeeds == (clock.first_reading(as_in_utc(local)).shown == as_in_utc(local))
  }

  local = parse_local(text)
  if clock.first_reading(as_in_utc(local)).shown != as_in_utc(local) { fail Refusal.skipped }
  Arrival { local, clock }
}

pub fn parse_local(text: Str) -> LocalTime {
  // It's the date and time that were typed, and no offset was typed with them.
  claim if succeeds {
    zone.parse_iso8601(text) is some(written)
      and result == written.local_time()
      and written.offset is none
  }

  // In the usual form, it's accepted whenever that's a whole minute.
  claim if is_in_usual_form(text) and zone.parse_iso8601(text) is some(written) {
    local = written.local_time()
    succeeds
      == (written.offset is none
        and local.time.second == 0
        and local.time.ms == 0
        and written.extra_nanos == 0)
  }

  written = zone.parse_iso8601(text)
    else fail if goes_on_after_the_time(text) { Refusal.not_one_time } else { Refusal.unreadable }

  // An offset can't be told from the end of a check-in window, as in 15:00-18:00.
  if written.offset is not none { fail Refusal.not_one_time }

  // The library would fill in a missing hour or minute, and carry a 60th second into the next
  // minute. Either would be a guess at every deadline.
  if text.get("2027-03-10".size) is not some('T' | 't' | ' ')
      or text.get("2027-03-10T15".size) != ':'
      or text.slice("2027-03-10T15:00".size, "2027-03-10T15:00:60".size) == ":60" {
    fail Refusal.unreadable
  }

  local = written.local_time()
  if local.time.second != 0 or local.time.ms != 0 or written.extra_nanos != 0 {
    fail Refusal.unreadable
  }

  local
}

// Whether something follows the time of day, as in 15:00 JST or 15:00 to 18:00.
fn goes_on_after_the_time(text: Str) -> Bool {
  (_, some(after_the_hour)) = text.cut(':') else return false
  after_the_hour.bytes.any(byte => byte is not '0'..='9' | ':' | '.' | ',')
}

// The moment at which UTC shows this time, which is how a clock's readings are kept.
fn as_in_utc(local: LocalTime) -> Moment { local.date.at(local.time) }

// What the hotel's clock shows at the arrival. If it shows that twice, this is the first time.
pub fn Arrival.reading(self) -> Reading { @clock.first_reading(as_in_utc(@local)) }

// Whether the hotel's clock has reached the arrival's time of day, this many days before it.
pub spec fn Arrival.is_due(self, days: Days, now: Moment) -> Bool {
  @clock.has_reached(as_in_utc(@local) - 24h * days, now)
}

// How much notice a traveler gives by cancelling `now`. It's counted on the hotel's clock, in days
// that are rounded up, so it doesn't grow again when the clock goes back.
pub spec fn Arrival.notice(self, now: Moment) -> Duration {
  claim every days: Days { is_reached(days, result) == @is_due(days, now) }

  24h * @nearest_due(0, now)
}

spec fn Arrival.nearest_due(self, at_least: Days, now: Moment) -> Int {
  decreases max_days - at_least
  claim at_least <= result <= max_days + 1
  claim every days: Days {
    if days >= at_least { (days >= result) == @is_due(days, now) }
  }

  if @is_due(at_least, now) { return at_least }
  if at_least == max_days { max_days + 1 } else { @nearest_due(at_least + 1, now) }
}

// Whether a deadline is in the year 0 or later.
pub fn Arrival.has_date(self, days: Days) -> Bool {
  time.DayNumber.of(@local.date.day_number() - days) is not none
}

// What the hotel's clock shows as a term begins.
pub fn Arrival.deadline(self, days: Days) -> Reading {
  // The time and its offset name the very moment at which the term begins.
  claim every now: Moment { is_reached(days, @notice(now)) == (now >= result.moment()) }
  claim result.offset == @clock.offset_at(result.moment())

  @clock.first_reading(as_in_utc(@local) - 24h * days)
}

// The moment at which a term begins.
pub fn Arrival.begins(self, days: Days) -> Moment { @deadline(days).moment() }

// Whether the hotel's clock has been past the arrival's date, even if it has gone back since.
pub spec fn Arrival.is_past(self, now: Moment) -> Bool {
  @clock.has_reached(as_in_utc(@local).round_down(24h) + 24h, now)
}

// What the hotel's clock shows as it passes the arrival's date.
pub fn Arrival.end_of_day(self) -> Reading {
  claim every now: Moment { @is_past(now) == (now >= result.moment()) }
  claim result.offset == @clock.offset_at(result.moment())

  // Nobody is told that it's too late before they've arrived, or before a term has begun.
  claim @reading().moment() < result.moment()
  claim every days: Days { @begins(days) < result.moment() }

  // Every term has begun by the arrival, when the clock still shows the arrival's date.
  prove every days: Days { @begins(days) <= @reading().moment() } by {
    prove @is_due(days, @reading().moment())
  }

  midnight = time.TimeOfDay { hour: 0, minute: 0, second: 0, ms: 0 }
  @clock.first_reading(@local.date.at(midnight) + 24h)
}
