// The model's hotels whose clocks change. Their rules are written out here, and use no library.
import ./model_calendar { Date, Minute, hours_and_minutes }

const hour = 3600
pub const day = 24 * hour

// A clock that changes once, `at` this many seconds into the date, as it was before the change. Its
// offsets `before` and `after` are in seconds too.
pub data WallClock { name: Text, date: Date, at: Int, before: Int, after: Int }

fn changing(name: Str, date: Date, at: Int, before: Int, after: Int) -> WallClock {
  WallClock { name, date, at, before, after }
}

fn on(year: Int, month: Int, day_of_month: Int) -> Date { Date { year, month, day: day_of_month } }

fn sunday_from(date: Date) -> Date {
  var sunday = date
  while sunday.weekday() != "Sunday" { sunday = sunday.plus(1) }
  sunday
}

// Today's rules apply in these years.
pub type Year = Int where 2009 <= it <= 9999

// Each clock's change comes long after the zone's previous one, and long before its next.
pub fn changing_clocks(year: Year) -> List<WallClock> {
  [
    changing("Europe/Paris", sunday_from(on(year, 3, 25)), 2 * hour, hour, 2 * hour),
    changing("Europe/Paris", sunday_from(on(year, 10, 25)), 3 * hour, 2 * hour, hour),
    changing("America/New_York", sunday_from(on(year, 3, 8)), 2 * hour, -5 * hour, -4 * hour),
    changing("America/New_York", sunday_from(on(year, 11, 1)), 2 * hour, -4 * hour, -5 * hour),

    // By half an hour.
    changing("Australia/Lord_Howe", sunday_from(on(year, 4, 1)), 2 * hour, 39_600, 37_800),
    changing("Australia/Lord_Howe", sunday_from(on(year, 10, 1)), 2 * hour, 37_800, 39_600),

    // Over midnight, and back into the day before.
    changing("America/Sao_Paulo", on(2018, 11, 4), 0, -3 * hour, -2 * hour),
    changing("America/St_Johns", on(2006, 10, 29), 60, -9000, -12_600),

    // From offsets that have seconds. Juneau had a whole day twice.
    changing("Africa/Monrovia", on(1972, 1, 7), 0, -2670, 0),
    changing("Europe/Paris", on(1911, 3, 11), 0, 561, 0),
    changing("America/Juneau", on(1867, 10, 19), 56_012, 54_139, -32_261),

    // Over a whole day.
    changing("Pacific/Apia", on(2011, 12, 30), 0, -10 * hour, 14 * hour),
  ]
}

// Most times of day are far from a change, so those at it or near it have their own cases.
type Tens = Int where -7 <= it <= 7
type Nudge = Int where -1 <= it <= 1
pub type TimeOfDay = at_the_change | near_the_change(Tens, Nudge) | at_minute(Minute)
pub type DaysAfter = Int where -1 <= it <= 6

// This is drawn once, and tried at each change.
pub data Timing { year: Year, days_after: DaysAfter, time: TimeOfDay }

// Its times are in seconds from the start of the change's date, on the hotel's clock or in UTC.
pub type Arrival { clock: WallClock, typed: Int }

pub fn Timing.arrivals(self) -> List<Arrival> { changing_clocks(@year).map(near => @arrival(near)) }

fn Timing.arrival(self, near: WallClock) -> Arrival {
  Arrival { clock: near, typed: near.time(@days_after, @time) }
}

pub fn WallClock.time(self, days_after: DaysAfter, time_of_day: TimeOfDay) -> Int {
  minute = match time_of_day {
    :at_the_change => @at / 60
    :near_the_change(tens, nudge) => @at / 60 + 10 * tens + nudge
    :at_minute(any_minute) => Int(any_minute)
  }

  days_after * day + minute * 60
}

fn WallClock.change_in_utc(self) -> Int { @at - @before }

fn WallClock.offset(self, in_utc: Int) -> Int {
  if in_utc < @change_in_utc() { @before } else { @after }
}

// When the clock first shows this time or later. That's as it ticks up to it, or else as it jumps.
pub fn WallClock.first_reaches(self, time: Int) -> Int {
  [time - @before, time - @after, @change_in_utc()]
      .filter(in_utc => in_utc + @offset(in_utc) >= time)
      .min()
    else panic("the clock gets there in the end")
}

// Each moment at which the clock shows this time.
pub fn WallClock.shows(self, time: Int) -> List<Int> {
  Set.of([time - @before, time - @after]).keys().filter(in_utc => in_utc + @offset(in_utc) == time)
}

fn with_any_seconds(seconds: Int) -> Text {
  hours_and_minutes(seconds / 60)
    + if seconds % 60 == 0 { "" } else { ":{(seconds % 60).zero_pad(2)}" }
}

pub fn WallClock.typed(self, time: Int) -> Text {
  "{@date.plus(time.floor_div(day)).digits()}T{hours_and_minutes(time.floor_mod(day) / 60)}"
}

// How a moment is printed. It's none outside the years 0 to 9999.
pub fn WallClock.printed(self, in_utc: Int) -> Text? {
  offset = @offset(in_utc)
  date = @date.plus((in_utc + offset).floor_div(day))
  if date.year is not 0..=9999 { return none }
  time = with_any_seconds((in_utc + offset).floor_mod(day))
  sign = if offset < 0 { "-" } else { "+" }
  "{date.in_words()} at {time} (UTC{sign}{with_any_seconds(offset.abs())})"
}

fn Arrival.text(self) -> Text { @clock.typed(@typed) }

pub Arrival is model_calendar.AtHotel {
  fn options(self) -> Text { "--arrival {@text()} --zone {@clock.name}" }

  fn clock_name(self) -> Text { @clock.name }

  fn refusal(self) -> Text? {
    in_utc = @clock.first_reaches(@typed)
    if in_utc + @clock.offset(in_utc) == @typed { return none }
    "can't use the arrival \"{@text()}\": the hotel's clocks skip that time"
  }

  fn shown(self, days_before: Int) -> Text? {
    @clock.printed(@clock.first_reaches(@typed - days_before * day))
  }
}

test "the model's zones have the right times" {
  spring = Timing { year: 2027, days_after: 3, time: :at_minute(150) }.arrivals()[0]
  expect spring.options() == "--arrival 2027-03-31T02:30 --zone Europe/Paris"
  expect spring.shown(2) == "Monday 29 March 2027 at 02:30 (UTC+02:00)"
  expect spring.shown(3) == "Sunday 28 March 2027 at 03:00 (UTC+02:00)"
  expect spring.shown(7) == "Wednesday 24 March 2027 at 02:30 (UTC+01:00)"

  autumn = Timing { year: 2027, days_after: 3, time: :at_minute(90) }.arrivals()[3]
  expect autumn.shown(0) == "Wednesday 10 November 2027 at 01:30 (UTC-05:00)"
  expect autumn.shown(3) == "Sunday 7 November 2027 at 01:30 (UTC-04:00)"
}
