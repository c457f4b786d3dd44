// The model's calendar and clock. It counts a month at a time, and uses no library for dates.

// The year may be outside 0 to 9999.
pub data Date { year: Int, month: Int, day: Int }

fn days_in(year: Int, month: Int) -> Int {
  is_leap = year % 4 == 0 and (year % 100 != 0 or year % 400 == 0)
  [31, if is_leap { 29 } else { 28 }, 31, 30, 31, 30, 31, 31, 30, 31, 30, 31][month - 1]
}

pub fn Date.plus(self, days: Int) -> Date {
  var year = @year, month = @month, day = @day + days
  while day < 1 {
    if month == 1 {
      year -= 1
      month = 12
    } else {
      month -= 1
    }

    day += days_in(year, month)
  }

  while day > days_in(year, month) {
    day -= days_in(year, month)
    if month == 12 {
      year += 1
      month = 1
    } else {
      month += 1
    }
  }

  Date { year, month, day }
}

// This is Zeller's congruence. The weekdays repeat every 400 years.
pub fn Date.weekday(self) -> Str {
  (year, month) = if @month < 3 { (@year + 399, @month + 12) } else { (@year, @month) }
  index = (@day + 13 * (month + 1) / 5 + year + year / 4 - year / 100 + year / 400) % 7
  ["Saturday", "Sunday", "Monday", "Tuesday", "Wednesday", "Thursday", "Friday"][index]
}

const months =
  "January February March April May June July August September October November December"

pub fn Date.digits(self) -> Text {
  "{@year.zero_pad(4)}-{@month.zero_pad(2)}-{@day.zero_pad(2)}"
}

pub fn Date.in_words(self) -> Text {
  "{@weekday()} {@day} {months.words().list()[@month - 1]} {@year.zero_pad(4)}"
}

// An arrival at a hotel, as it's typed and as it should be printed.
pub trait AtHotel {
  options(self) -> Text
  clock_name(self) -> Text
  refusal(self) -> Text?

  // When a deadline this many days earlier begins. It's none before the year 0.
  shown(self, days_before: Int) -> Text?
}

const day_minutes = 24 * 60

pub fn hours_and_minutes(minutes: Int) -> Text {
  "{(minutes / 60).zero_pad(2)}:{(minutes % 60).zero_pad(2)}"
}

// Generated numbers lean to the ends of their range, so likely years have a case of their own.
type LikelyYear = Int where 1999 <= it <= 2101
type AnyYear = Int where 0 <= it <= 9999
type Year = likely(LikelyYear) | far(AnyYear)
type Month = Int where 1 <= it <= 12
type Day = Int where 1 <= it <= 31
pub type Minute = Int where 0 <= it < day_minutes

// The sign is drawn by itself, so that offsets such as -00:30 come up.
data Offset { is_west: Bool = false, size: Minute }

fn Offset.text(self) -> Text {
  "{if @is_west and @size > 0 { "-" } else { "+" }}{hours_and_minutes(@size)}"
}

// An arrival as the traveler writes it. A day past the end of its month stands for the last day.
pub data Arrival { year: Year, month: Month, day: Day, minute: Minute, hotel_offset: Offset }

fn Arrival.date(self) -> Date {
  year = match @year {
    :likely(number) => Int(number)
    :far(number) => Int(number)
  }

  Date { year, month: @month, day: min(@day, days_in(year, @month)) }
}

pub Arrival is AtHotel {
  fn options(self) -> Text {
    "--arrival {@date().digits()}T{hours_and_minutes(@minute)} --offset {@hotel_offset.text()}"
  }

  fn clock_name(self) -> Text { "UTC{@hotel_offset.text()}" }

  fn refusal(self) -> Text? { none }

  fn shown(self, days_before: Int) -> Text? {
    date = @date().plus(-days_before)
    if date.year < 0 { return none }
    "{date.in_words()} at {hours_and_minutes(@minute)}"
  }
}

// It's just after a leap day at the hotel, and in UTC it's still the day before.
const in_kathmandu = Arrival {
  year: :likely(2028),
  month: 3,
  day: 3,
  minute: 90,
  hotel_offset: Offset { size: 345 },
}

test "the model's calendar has the right dates" {
  expect in_kathmandu.options() == "--arrival 2028-03-03T01:30 --offset +05:45"
  expect in_kathmandu.shown(0) == "Friday 3 March 2028 at 01:30"
  expect in_kathmandu.shown(3) == "Tuesday 29 February 2028 at 01:30"
  expect in_kathmandu.shown(63) == "Friday 31 December 2027 at 01:30"
  expect in_kathmandu.shown(46_755) == "Wednesday 28 February 1900 at 01:30"
}
