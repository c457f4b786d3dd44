// Reads a date and a time of day that a user types, for an arrival or for --at. It has no offset,
// so the caller says whose clock it's on.
import zone { LocalTime, ParsedTime }

// Why a typed time can't be used.
pub type Refusal = unreadable | not_one_time

// It's laid out like 2027-03-10T15:00 or 2027-W10-3T15:00, and doesn't go on to a 60th second.
spec fn is_in_usual_form(text: [u8]) -> Bool {
  text.size >= 16
    and text[10] is 'T' | 't' | ' '
    and text[13] == ':'
    and not text[16..].starts_with(":60")
}

// The library reads all of ISO 8601, and checks the numbers. This then refuses most of its forms.
pub fn parse(text: Str) -> LocalTime {
  // It's the date and time that were typed, and no offset was typed with them.
  claim if succeeds {
    zone.parse_iso8601(text) is some(written)
      and result == written.local_time()
      and written.offset is none
  }

  // In the usual form, it's accepted whenever that's a whole minute.
  claim if is_in_usual_form(text) and zone.parse_iso8601(text) is some(written) {
    local = written.local_time()
    succeeds
      == (written.offset is none
        and local.time.second == 0
        and local.time.ms == 0
        and written.extra_nanos == 0)
  }

  written = zone.parse_iso8601(text)
    else fail if goes_on_after_the_time(text) { Refusal.not_one_time } else { Refusal.unreadable }

  // An offset can't be told from the end of a check-in window, as in 15:00-18:00.
  if written.offset is not none { fail Refusal.not_one_time }

  is_accepted = has_accepted_date(text)
    and is_accepted_time(text.bytes[date_size..])
    and is_whole_minute(written)
  if not is_accepted { fail Refusal.unreadable }
  written.local_time()
}

// Both of the dates that pass are this long.
const date_size = 10

// ISO 8601's other dates, such as 2027-069 and 20270310, don't pass.
fn has_accepted_date(text: [u8]) -> Bool {
  match text {
    [_, _, _, _, '-', _, _, '-', _, _, ..] => true    // 2027-03-10
    [_, _, _, _, '-', 'W', _, _, '-', _, ..] => true  // 2027-W10-3
    else => false
  }
}

// The library would fill in a missing hour or minute, and carry a 60th second into the next
// minute. Either would be a guess at every deadline.
fn is_accepted_time(after_the_date: [u8]) -> Bool {
  match after_the_date {
    [_, _, _, ':', _, _, ':', '6', '0', ..] => false  // T15:00:60
    ['T' | 't' | ' ', _, _, ':', _, _, ..] => true    // T15:00, with or without seconds
    else => false
  }
}

fn is_whole_minute(written: ParsedTime) -> Bool {
  time_of_day = written.local_time().time
  time_of_day.second == 0 and time_of_day.ms == 0 and written.extra_nanos == 0
}

// Whether something follows the time of day, as in 15:00 JST or 15:00 to 18:00.
fn goes_on_after_the_time(text: Str) -> Bool {
  (_, some(after_the_hour)) = text.cut(':') else return false
  after_the_hour.bytes.any(byte => byte is not '0'..='9' | ':' | '.' | ',')
}
