// What a clock shows, as opposed to a Moment, which is the same everywhere. Mixing them up would
// move a deadline, so converting one to the other takes an offset.
import time
import zone { LocalTime, OffsetSeconds }

// It's kept as the moment at which a clock in UTC shows the same. Unlike a LocalTime, it may be
// outside the years 0 to 9999, as a deadline can be.
pub type ClockTime { as_in_utc: Moment }

ClockTime is Ordered

// How far it is past 00:00 on 1 January 1970, on a clock that never jumps.
pub spec fn ClockTime.micros(self) -> Int { @as_in_utc.micros() }

pub fn ClockTime.seconds(self) -> Int { @as_in_utc.seconds() }

pub fn ClockTime.of(local: LocalTime) -> ClockTime {
  // Claims rely on this conversion as the code does, so it's checked by other arithmetic.
  spec minutes = (24 * local.date.day_number() + local.time.hour) * 60 + local.time.minute
  claim result.micros() == ((60 * minutes + local.time.second) * 1000 + local.time.ms) * 1000

  ClockTime { as_in_utc: local.date.at(local.time) }
}

// What a clock with this offset shows at the moment `now`.
pub fn ClockTime.at(now: Moment, offset: OffsetSeconds) -> ClockTime {
  ClockTime { as_in_utc: now + offset * 1s }
}

// The moment at which a clock with this offset shows it.
pub fn ClockTime.moment(self, offset: OffsetSeconds) -> Moment { @as_in_utc - offset * 1s }

// This turns the clock's hands, so 24h is always one calendar day.
pub fn ClockTime.plus(self, turn: Duration) -> ClockTime {
  // It's exact within a Moment's range, which is 18,000 years each way.
  spec exact = @micros() + turn.micros()
  claim if exact.abs() <= 1 << 59 { result.micros() == exact }

  ClockTime { as_in_utc: @as_in_utc + turn }
}

pub spec fn ClockTime.start_of_day(self) -> ClockTime {
  ClockTime { as_in_utc: @as_in_utc.round_down(24h) }
}

// Whether its date is in the years 0 to 9999.
pub fn ClockTime.has_date(self) -> Bool {
  time.DayNumber.of(@seconds().floor_div(86_400)) is not none
}

// The pattern is strftime's.
pub fn ClockTime.format(self, pattern: Str) -> Text { zone.format(pattern, @as_in_utc) }
