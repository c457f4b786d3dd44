// Reads each thing that a user types, or says what's wrong with it.
import zone
import ./arrival { Arrival }
import ./clock_time { ClockTime }
import ./code
import ./money
import ./policy { Policy }
import ./stay { Stay }
import ./typed_time
import ./wall_clock { WallClock }

pub data BadInput { message: Text }

pub fn read_policy(text: Str) -> Policy {
  code.parse(text) catch e {
    fail BadInput { message: "in the code \"{text}\", {e.message()}" }
  }
}

// Prices are joined by +, since a comma could be part of a price, as in 1,200 or 99,50.
pub fn read_stay(text: Str) -> Stay {
  nights = text.split('+').map(price => money.parse(price) else fail BadInput {
    message: "can't read the price \"{price}\": write nightly prices as in 120+120+130.50",
  })

  Stay.of(nights) else fail BadInput { message: "the prices are too large to add up" }
}

// Reads --zone and --offset, of which just one may be given.
pub fn read_clock_options(zone_name: Text?, offset_text: Text?) -> WallClock {
  match (zone_name, offset_text) {
    (some(name), none) => wall_clock.in_zone(name) else fail BadInput {
      message: "can't use the zone \"{name}\": write an IANA name with a slash, as in Europe/Paris",
    }
    (none, some(text)) => :fixed(wall_clock.parse_offset(text) else fail BadInput {
      message: "can't read the offset \"{text}\": write it as in +09:00 or -03:30",
    })
    else => fail BadInput { message: "give exactly one of --zone and --offset" }
  }
}

// Reads a date and a time to the minute on the hotel's clock, such as 2027-03-10T15:00.
pub fn read_arrival(text: Str, take clock: WallClock) -> Arrival {
  // The arrival is shown with the date and time that were typed, on the clock that was given.
  claim if succeeds {
    zone.parse_iso8601(text) is some(written)
      and result.reading().shown == ClockTime.of(written.local_time())
      and identical(result.clock, clock)
  }

  // It's accepted whenever it's written properly, unless the clock jumps over it.
  claim if typed_time.parse(text) returns local {
    succeeds == (clock.first_reading(ClockTime.of(local)).shown == ClockTime.of(local))
  }

  local = typed_time.parse(text) catch refusal {
    fail BadInput { message: why_refused(text, refusal) }
  }

  Arrival.of(local, clock) else fail BadInput {
    message: "can't use the arrival \"{text}\": the hotel's clocks skip that time",
  }
}

fn why_refused(text: Str, refusal: typed_time.Refusal) -> Text {
  example = "as in 2027-03-10T15:00"
  match refusal {
    :unreadable => "can't read the arrival \"{text}\": write a date and time {example}"
    :not_one_time => "can't use the arrival \"{text}\": "
      + "give a single time in the hotel's own time, with no offset or zone, {example}"
  }
}

// Reads a time that's typed like an arrival, on the traveler's clock.
pub fn read_moment(text: Str, mine: WallClock) -> Moment {
  // It's accepted just when my clock shows it once, and then it's that moment. `zone` doesn't say
  // enough for this in the calendar's first and last years.
  claim if typed_time.parse(text) returns typed and 0 < typed.date.year < 9999 {
    every only: Moment {
      (succeeds and result == only) == every now: Moment { mine.shows(typed, now) == (now == only) }
    }
  }

  local = typed_time.parse(text) catch _ {
    advice = "write now, or a single time on your clock with no offset or zone"
    fail BadInput { message: "can't read the time \"{text}\": {advice}, as in 2027-03-10T15:00" }
  }

  problem = match mine.to_moment(local) {
    :unique(moment) => return moment
    :ambiguous(_, _) => "your clock shows it twice, so give now, or a time that it shows once"
    :skipped(_, _) => "your clock skips it"
  }

  fail BadInput { message: "can't use the time \"{text}\": {problem}" }
}
