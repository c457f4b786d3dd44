// Reads a trip's file, which has a line for each room.
import unicode
import ./arrival { Arrival }
import ./booking { Booking }
import ./input { BadInput }
import ./timeline { Room }
import ./trip { Trip }
import ./wall_clock { WallClock }

type Line = blank | comment | room(Fields) | bad(Problem)
type Problem = forbidden(Char) | unclear_hash | empty_name | not_five_fields

// A room's five fields, which are trimmed but not yet read.
data Fields { name: Str, arrival: Str, clock: Str, code: Str, prices: Str }

// A booking's rooms so far, with the name, arrival and zone or offset that its first line gave.
type Draft {
  name: Text,
  arrival_text: Text,
  clock_text: Text,
  arrival: Arrival,
  rooms: List<Room> = [],
}

const byte_order_mark = "\u{feff}"
const line_endings = ascii_set("\r\n")

pub fn parse(text: Str) -> Trip {
  var drafts = Map<Text, Draft>()

  // The marks have to go first, or one between a CR and its LF would make two line endings of them.
  plain = text.replace(byte_order_mark, "").replace("\r\n", "\n")
  for index, line in plain.split_in(line_endings) {
    read_line(edit drafts, line) catch bad {
      fail BadInput { message: "line {index + 1}: {bad.message}" }
    }
  }

  if drafts.is_empty() { fail BadInput { message: "the file has no rooms" } }

  too_large = BadInput { message: "the trip's prices are too large to add up" }
  bookings = drafts.map((_, draft) => Booking {
    name: draft.name,
    arrival: draft.arrival,
    charges: timeline.merge(draft.rooms) else fail too_large,
  })

  Trip.of(bookings) else fail too_large
}

fn read_line(edit drafts: Map<Text, Draft>, line: Str) {
  match classify(line) {
    :blank | :comment => {}
    :room(fields) => add_room(edit drafts, fields)
    :bad(problem) => fail BadInput { message: problem.message() }
  }
}

fn classify(line: Str) -> Line {
  // This comes first, since trimming would take some of these for spaces.
  for character in line.chars {
    if is_forbidden(character) { return :bad(:forbidden(character)) }
  }

  content = unicode.trim(line)
  if content.is_empty() { return :blank }

  fields = content.split(',').map(field => unicode.trim(field))
  if content.strip_prefix("#") is some(after_hash) {
    if starts_with_space(after_hash) or fields.size != 5 { return :comment }

    // This could be a room that's commented out, or one with a name such as #1 Hotel.
    return :bad(:unclear_hash)
  }

  match fields {
    ["", _, _, _, _] => :bad(:empty_name)
    [name, arrival, clock, code, prices] => :room(Fields { name, arrival, clock, code, prices })
    else => :bad(:not_five_fields)
  }
}

fn Problem.message(self) -> Text {
  match self {
    :forbidden(character) =>
      "remove the control character or separator U+{Int(character).hex(4).upper_ascii()}"
    :unclear_hash => "put a space after # for a comment; a name can't begin with #"
    :empty_name => "the name is empty"
    :not_five_fields =>
      "write five fields with commas between: name, arrival, zone or offset, code, prices"
  }
}

// Such a character may look like the end of a line, or act on the terminal that it's printed to.
fn is_forbidden(character: Char) -> Bool {
  character != '\t'
    and unicode.category(character) is :control | :line_separator | :paragraph_separator
}

fn starts_with_space(text: Str) -> Bool {
  var rest = text
  rest.next_char() is some(first) and first.is_space()
}

fn add_room(edit drafts: Map<Text, Draft>, fields: Fields) {
  edit draft = drafts.get_or_insert_by(booking_key(fields.name), () => Draft {
    name: fields.name,
    arrival_text: fields.arrival,
    clock_text: fields.clock,
    arrival: input.read_arrival(fields.arrival, read_zone_or_offset(fields.clock)),
  })

  if draft.arrival_text != fields.arrival or draft.clock_text != fields.clock {
    first = "{draft.arrival_text}, {draft.clock_text}"
    fail BadInput {
      message: "every room of \"{draft.name}\" needs the same arrival and zone or offset: {first}",
    }
  }

  draft.rooms.push(Room {
    policy: input.read_policy(fields.code),
    stay: input.read_stay(fields.prices),
  })
}

// Names with the same key are one booking. `unicode.name_key` won't do, since it ignores case.
fn booking_key(name: Str) -> Text { unicode.nfc(unicode.words(name).join(" ")) }

// One field holds either, where the command line has an option for each.
fn read_zone_or_offset(text: Str) -> WallClock {
  if wall_clock.parse_offset(text) is some(minutes) { return :fixed(minutes) }
  wall_clock.in_zone(text) else fail BadInput {
    message: "can't use the zone or offset \"{text}\": write it as in Europe/Paris or +09:00",
  }
}
