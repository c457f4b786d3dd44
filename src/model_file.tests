// Trip files that are built from parts, so that what each line means is known without reading it.

table Space       | text: Str {
  plain           | " "
  tab             | "\t"
  no_break        | "\u{a0}"
  narrow_no_break | "\u{202f}"
  ideographic     | "\u{3000}"
}

fn spaces(run: [Space]) -> Text { run.map(space => space.text).join("") }

// Two of these are one name just if they have the same `hotel`, whatever spaces stand for the _.
pub table Spelling | hotel: Int | written: Str {
  plain            | 1          | "Hotel_Roma"
  lower_case       | 2          | "hotel_Roma"
  one_word         | 3          | "HotelRoma"
  cyrillic_o       | 4          | "H\u{43e}tel_Roma"
  full_width_h     | 5          | "\u{ff28}otel_Roma"
  zero_width_space | 6          | "Hotel\u{200b}_Roma"
  accent_composed  | 7          | "H\u{f4}tel_Roma"
  accent_apart     | 7          | "Ho\u{302}tel_Roma"
  marks_composed   | 8          | "H\u{1ed9}i_An_Inn"
  marks_apart      | 8          | "Ho\u{323}\u{302}i_An_Inn"
  marks_swapped    | 8          | "Ho\u{302}\u{323}i_An_Inn"
  ring             | 9          | "\u{c5}re_#2"
  angstrom_sign    | 9          | "\u{212b}re_#2"
  hangul_syllable  | 10         | "\u{d55c}"
  hangul_letters   | 10         | "\u{1112}\u{1161}\u{11ab}"
}

type Gap = List<Space> where it.size > 0

// Most rooms arrive on the same day, so that a booking usually gets several.
type Day = Int where 0 <= it <= 5
data Room { spelling: Spelling, gap: Gap, day: Day, price: u8 }

fn Room.name(self) -> Text { @spelling.written.replace("_", spaces(@gap)) }

fn Room.is_with(self, other: Room) -> Bool { @spelling.hotel == other.spelling.hotel }

fn Room.arrival(self) -> Str {
  if @day == 5 { "2027-11-03T15:00" } else { "2027-11-02T15:00" }
}

fn Room.text(self) -> Text { "{@name()}, {@arrival()}, Z, 7D1N, {@price}" }

// None of these is a room, or begins with a space.
table Remark  | text: Str               | has_five_fields: Bool {
  word        | "note"                  | false
  four_fields | "one, two, three, four" | false
  five_fields | "1, 2, 3, 4, 5"         | true
  commas      | ",,,,"                  | true
  six_fields  | "Inn, a, b, c, 1,200"   | false
}

type Content = blank | room(Room) | remark(Remark) | hash(gap: List<Space>, Content)

fn Content.text(self) -> Text {
  match self {
    :blank => ""
    :room(room) => room.text()
    :remark(remark) => remark.text
    :hash(gap, rest) => "#{spaces(gap)}{rest.text()}"
  }
}

fn Content.has_five_fields(self) -> Bool {
  match self {
    :blank => false
    :room(_) => true
    :remark(remark) => remark.has_five_fields
    :hash(_, rest) => rest.has_five_fields()
  }
}

table Ending | text: Str {
  lf         | "\n"
  crlf       | "\r\n"
  cr         | "\r"
}

// Every control character but a tab, LF and CR, and then the line and paragraph separators.
pub fn forbidden() -> List<Char> {
  var all = List<Char>()
  for (first, last) in [(0, 8), (0x0b, 0x0c), (0x0e, 0x1f), (0x7f, 0x9f), (0x2028, 0x2029)] {
    for code in first..=last {
      all.push(Char.of(u32(code)) else panic("that's a character"))
    }
  }

  all
}

data Stray { at: u8, which: u8 }

data Line {
  indent: List<Space>,
  content: Content,
  trailing: List<Space>,
  stray: Stray?,
  ending: Ending,
}

fn Line.text(self) -> Text {
  var text = "{spaces(@indent)}{@content.text()}{spaces(@trailing)}"
  if @stray is some(stray) {
    text = inserted(text, stray.at, forbidden()[stray.which % forbidden().size])
  }

  text + @ending.text
}

fn Line.is_bad(self) -> Bool {
  if @stray is not none { return true }
  match @content {
    :blank | :room(_) => false
    :remark(_) => true
    :hash(gap, rest) => gap.is_empty() and rest.has_five_fields()
  }
}

// A byte-order mark goes at the start of a line, as where files were joined, or anywhere else.
type Mark = before_line(u8) | before_char(u16)

pub data File { lines: List<Line>, marks: List<Mark> }

pub fn File.text(self) -> Text {
  var lines = @lines.map(line => line.text()) + [""]
  for mark in @marks {
    if mark is :before_line(at) { lines[at % lines.size].insert(0, "\u{feff}") }
  }

  var text = lines.join("")
  for mark in @marks {
    if mark is :before_char(at) { text = inserted(text, at, '\u{feff}') }
  }

  text
}

// Any `at` is a place, since the count starts again after the end.
fn inserted(text: Str, at: Int, extra: Char) -> Text {
  before = text.first_chars(at % (text.char_count() + 1))
  "{before}{extra}{text[before.size..]}"
}

// The index of the first line that's bad in itself, or that contradicts an earlier room.
pub fn File.first_bad_line(self) -> Int? {
  var earlier = List<Room>()
  for index, line in @lines {
    if line.is_bad() { return index }
    :room(room) = line.content else continue
    if earlier.any(other => room.is_with(other) and other.arrival() != room.arrival()) {
      return index
    }

    earlier.push(room)
  }

  none
}

// An LF that comes directly after a CR is part of that ending, and not a line of its own.
pub fn File.line_number(self, index: Int) -> Int {
  var number = index + 1
  for at in 1..index {
    if @lines[at - 1].ending == :cr and @lines[at].text() == "\n" { number -= 1 }
  }

  number
}

// Each booking's name and price, if no line is bad.
pub fn File.bookings(self) -> List<Text> {
  rooms = @lines.filter_map(line => if line.content is :room(room) { some(room) } else { none })
  var bookings = List<Text>()
  for index, room in rooms {
    if rooms[..index].any(other => room.is_with(other)) { continue }
    price = rooms.filter(other => room.is_with(other)).sum(other => Int(other.price))
    bookings.push("{room.name()} {price}.00")
  }

  bookings
}
