// These read each time as an arrival, to show too that the hotel's offset makes no difference.
import time
import ./input { read_arrival }

fn hotel_time(text: Str, offset: time.Offset) -> Text? {
  arrival = read_arrival(text, :fixed(offset)) catch _ { return none }
  arrival.reading().shown.format("%FT%T")
}

fn is_not_one_time(text: Str, offset: time.Offset) -> Bool {
  parse(text) fails :not_one_time and hotel_time(text, offset) is none
}

test "an arrival is in the hotel's time" {
  text = each("2027-03-10T15:00", "2027-03-10 15:00", "2027-03-10T15:00:00")
  expect hotel_time(text, each(-600, 0, 540)) == "2027-03-10T15:00:00"
}

test "an arrival with an offset is refused, even if it's the hotel's" {
  text = each("2027-03-10T18:00Z", "2027-01-01T01:00+05:45", "2027-03-10T15:00+09:00")
  expect is_not_one_time(text, each(0, 540))
}

test "24:00 is the midnight at the end of the day" {
  expect hotel_time("2027-12-31T24:00", 540) == "2028-01-01T00:00:00"
  expect hotel_time("9999-12-31T24:00", 540) is none
}

test "an arrival needs a real date, and a time to the minute" {
  text = each(
    "",
    "2027-03-10",
    "2027-03-10T15",
    "2027-02-29T15:00",
    "2027-03-10T25:00",
    "2027-03-10T15:00:30",
    "2027-03-10T15:00:00.001",
    "2027-03-10T15:00:00.000000001",
  )
  expect parse(text) fails :unreadable
  expect hotel_time("2027-03-10+09:00", 0) is none
}

// How an arrival may be typed, whether or not it's a form that's accepted.
type Hour = Int where 0 <= it <= 25
type Sixtieth = Int where 0 <= it <= 61
type Precision = hours | minutes | seconds(Sixtieth) | fraction(Sixtieth, u8)

fn typed_clock(hour: Hour, minute: Sixtieth, precision: Precision, colon: Str) -> Text {
  to_the_minute = "{hour.zero_pad(2)}{colon}{minute.zero_pad(2)}"
  match precision {
    :hours => hour.zero_pad(2)
    :minutes => to_the_minute
    :seconds(second) => "{to_the_minute}{colon}{second.zero_pad(2)}"
    :fraction(second, digits) => "{to_the_minute}{colon}{second.zero_pad(2)}.{digits}"
  }
}

test "an arrival is accepted just when it's written to the minute, and has the time that was typed" (
  hour: Hour,
  minute: Sixtieth,
  precision: Precision,
) {
  // These are all of ISO 8601's ways to write 10 March 2027, and to say that it's the hotel's time.
  dates = ["2027-03-10", "2027-W10-3", "2027-069", "20270310", "2027W103", "2027069"]
  offsets = ["", "+09", "+0900", "+09:00", "+09:00[Asia/Tokyo]"]

  is_on_a_clock = (hour < 24 and minute < 60) or (hour, minute) == (24, 0)
  is_whole_minute = precision is :minutes | :seconds(0) | :fraction(0, 0)
  day = if hour == 24 { 11 } else { 10 }
  typed_time = "2027-03-{day}T{(hour % 24).zero_pad(2)}:{minute.zero_pad(2)}:00"
  for date in dates {
    for (separator, colon) in [("T", ":"), ("t", ":"), (" ", ":"), ("T", "")] {
      is_known_form = date is "2027-03-10" | "2027-W10-3" and colon == ":"
      for offset in offsets {
        text = "{date}{separator}{typed_clock(hour, minute, precision, colon)}{offset}"
        if is_known_form and is_on_a_clock and is_whole_minute and offset == "" {
          expect hotel_time(text, 540) == typed_time
        } else {
          expect hotel_time(text, 540) is none
        }
      }
    }
  }
}

test "a time that's followed by a second time, an offset or a zone is refused" (
  start: (time.Hour, time.MinuteOrSecond),
  end: (time.Hour, time.MinuteOrSecond),
  hotel: time.Offset,
) {
  typed = "2027-03-10 {typed_clock(start.0, start.1, :minutes, ":")}"
  expect hotel_time(typed, hotel) == "{typed.replace(" ", "T")}:00"

  var endings: List<Text> = ["Z", "z", " Z", " UTC", " JST", " Asia/Tokyo", "[Asia/Tokyo]"]
  for joint in ["-", "+", " -", " +", " - ", "–", "/", " to ", " "] {
    for (precision, colon) in [(Precision.hours, ""), (:minutes, ""), (:minutes, ":")] {
      endings.push("{joint}{typed_clock(end.0, end.1, precision, colon)}")
    }
  }

  for seconds in ["", ":00", ":00.0"] {
    for ending in endings { expect is_not_one_time("{typed}{seconds}{ending}", hotel) }
  }
}

test "a 60th second isn't taken for the next minute" {
  expect hotel_time(each("2027-03-10T15:00:60", "2027-03-10T23:59:60"), 540) is none
}

test "an offset's minutes don't stand in for the arrival's" {
  expect hotel_time("2027069T15+09:00", 540) is none
}
