// The arrival and its deadlines, on the hotel's clock.
import time
import zone { LocalTime }
import ./clock_time { ClockTime }
import ./schedule { Days, is_reached, max_days }
import ./wall_clock { WallClock, Reading }

pub type Arrival { pub readonly local: LocalTime, pub readonly clock: WallClock }
  // An arrival is typed to the minute.
  claim @local.time.second == 0 and @local.time.ms == 0
  // The hotel's clock shows it, and doesn't jump over it.
  claim @clock.first_reading(ClockTime.of(@local)).shown == ClockTime.of(@local)

// Returns none if the hotel's clock jumps over that time.
pub fn Arrival.of(local: LocalTime, take clock: WallClock) -> Arrival? {
  proved require local.time.second == 0 and local.time.ms == 0

  typed = ClockTime.of(local)
  if clock.first_reading(typed).shown != typed { return none }
  Arrival { local, clock }
}

// What the hotel's clock shows at the arrival. If it shows that twice, this is the first time.
pub fn Arrival.reading(self) -> Reading { @clock.first_reading(ClockTime.of(@local)) }

// Whether the hotel's clock has reached the arrival's time of day, this many days before it.
pub spec fn Arrival.is_due(self, days: Days, now: Moment) -> Bool {
  @clock.has_reached(ClockTime.of(@local).plus(-24h * days), now)
}

// How much notice a traveler gives by cancelling `now`. It's counted on the hotel's clock, in days
// that are rounded up, so it doesn't grow again when the clock goes back.
pub spec fn Arrival.notice(self, now: Moment) -> Duration {
  claim every days: Days { is_reached(days, result) == @is_due(days, now) }

  24h * @nearest_due(0, now)
}

spec fn Arrival.nearest_due(self, at_least: Days, now: Moment) -> Int {
  decreases max_days - at_least
  claim at_least <= result <= max_days + 1
  claim every days: Days {
    if days >= at_least { (days >= result) == @is_due(days, now) }
  }

  if @is_due(at_least, now) { return at_least }
  if at_least == max_days { max_days + 1 } else { @nearest_due(at_least + 1, now) }
}

// Whether a deadline is in the year 0 or later.
pub fn Arrival.has_date(self, days: Days) -> Bool {
  time.DayNumber.of(@local.date.day_number() - days) is not none
}

// What the hotel's clock shows as a term begins.
pub fn Arrival.deadline(self, days: Days) -> Reading {
  // The time and its offset name the very moment at which the term begins.
  claim every now: Moment { is_reached(days, @notice(now)) == (now >= result.moment()) }
  claim result.offset == @clock.offset_at(result.moment())

  @clock.first_reading(ClockTime.of(@local).plus(-24h * days))
}

// The moment at which a term begins.
pub fn Arrival.begins(self, days: Days) -> Moment { @deadline(days).moment() }

// Whether the hotel's clock has been past the arrival's date, even if it has gone back since.
pub spec fn Arrival.is_past(self, now: Moment) -> Bool {
  @clock.has_reached(ClockTime.of(@local).start_of_day().plus(24h), now)
}

// What the hotel's clock shows as it passes the arrival's date.
pub fn Arrival.end_of_day(self) -> Reading {
  claim every now: Moment { @is_past(now) == (now >= result.moment()) }
  claim result.offset == @clock.offset_at(result.moment())

  // Nobody is told that it's too late before they've arrived, or before a term has begun.
  claim @reading().moment() < result.moment()
  claim every days: Days { @begins(days) < result.moment() }

  // Every term has begun by the arrival, when the clock still shows the arrival's date.
  prove every days: Days { @begins(days) <= @reading().moment() } by {
    prove @is_due(days, @reading().moment())
  }

  midnight = time.TimeOfDay { hour: 0, minute: 0, second: 0, ms: 0 }
  @clock.first_reading(ClockTime.of(LocalTime { ..@local, time: midnight }).plus(24h))
}
