// How a cost, a clock and a time are worded, in every command's sentences.
import zone { OffsetSeconds }
import ./money { Amount }
import ./wall_clock { Reading, WallClock }

pub fn cost(charge: Amount, price: Amount) -> Text {
  // Nobody is told that it's free when it isn't.
  claim (result == "is free") == (charge == 0)

  if charge == 0 { return "is free" }
  if charge == price { "costs {charge}, the full price" } else { "costs {charge}" }
}

pub fn clock_name(clock: WallClock) -> Text {
  match clock {
    :fixed(minutes) => from_utc(minutes * 60)
    :zoned(name, _) => name
  }
}

pub fn with_offset(reading: Reading) -> Text {
  "{without_offset(reading)} ({from_utc(reading.offset)})"
}

// A time only has seconds if a clock jumped to it, as Monrovia's did to 00:44:30, or if it's
// converted between offsets that have them.
pub fn without_offset(reading: Reading) -> Text {
  reading.shown.format("%A %-d %B %Y at %H:%M") + any_seconds(reading.shown.seconds())
}

fn from_utc(offset: OffsetSeconds) -> Text {
  sign = if offset < 0 { "-" } else { "+" }
  minutes = offset.abs() / 60
  "UTC{sign}{(minutes / 60).zero_pad(2)}:{(minutes % 60).zero_pad(2)}{any_seconds(offset.abs())}"
}

fn any_seconds(seconds: Int) -> Text {
  if seconds % 60 == 0 { "" } else { ":{seconds.floor_mod(60).zero_pad(2)}" }
}
