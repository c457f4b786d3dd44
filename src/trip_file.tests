import ./model_file
import ./samples { paris, tokyo }

const endings: List<Text> = ["\n", "\r\n", "\r"]

fn names_and_prices(text: Str) -> List<Text> {
  parse(text).bookings.map(booking => "{booking.name} {booking.charges.price}")
}

fn refusal(text: Str) -> Text? {
  _ = parse(text) catch bad { return bad.message }
  none
}

test "lines with one name are one booking, in the place of its first line" {
  expect names_and_prices("{tokyo}\n{paris}\n{tokyo}") == ["Tokyo 480.00", "Paris 200.00"]
  expect names_and_prices("{paris}\nparis, 2027-11-03T15:00, Z, 7D1N, 5")
    == ["Paris 200.00", "paris 5.00"]
}

test "spaces, blank lines, comments, CRLF and a byte-order mark are ignored" {
  spaced = paris.replace(", ", each(",", "  ,  ", "\t,\t", "\u{a0},\u{a0}"))
  expect names_and_prices(
    "\u{feff}# Rooms, so far\r\n\r\n \t\r\n {spaced} \r\n# {tokyo}\r\n{paris}"
  ) == ["Paris 400.00"]
  expect names_and_prices("\u{feff}{paris}\n{paris}\n") == ["Paris 400.00"]
}

test "a name may have any script, quotes, inner spaces, invisible marks or a later #" {
  name = each("Hôtel  \"du\" Nord", "東京", "Room #2", "0", "A\tB", "A\u{200c}B", "\u{5d0}\u{200f}")
  expect names_and_prices(" {name}, 2027-11-02T15:00, Z, 7D1N, 5") == ["{name} 5.00"]
}

test "a # begins a comment if a space follows it, or if the line hasn't five fields" {
  space = each(" ", "\t", "\u{a0}")
  comment = each("#", "#note", "# Rome", "#a,b,c,d", "#{tokyo},", "#{space}{tokyo}")
  expect names_and_prices("{paris}\n{each("", space)}{comment}") == ["Paris 200.00"]
}

test "a zero-width space before a # is part of a name, so the room is counted" {
  expect names_and_prices("\u{200b}# {tokyo}") == ["\u{200b}# Tokyo 240.00"]
}

test "a file needs a room" {
  expect refusal(each("", "\u{feff}", "\u{feff}\u{feff}", "\n \n", "# {paris}\n"))
    == "the file has no rooms"
}

test "the first bad line is named, counting every line" {
  five_fields = "write five fields with commas between: name, arrival, zone or offset, code, prices"
  hash = "put a space after # for a comment; a name can't begin with #"
  (line, message) = each(
    ("Rome, 2027-11-02T15:00, Z, 7D1N", five_fields),
    ("Rome, 2027-11-02T15:00, Z, 7D1N, 1,200", five_fields),
    ("Rome, 2027-11-02T15:00, Z, 7D1N, 100,", five_fields),
    ("  #1 Hotel, 2027-11-02T15:00, Z, 7D1N, 100", hash),
    ("#{tokyo}", hash),
    ("## {tokyo}", hash),
    ("#, , , ,", hash),
    (" , 2027-11-02T15:00, Z, 7D1N, 100", "the name is empty"),
    (
      "Rome, 2027-03-28T02:30, Europe/Rome, 7D1N, 100",
      `can't use the arrival "2027-03-28T02:30": the hotel's clocks skip that time`,
    ),
    (
      "Rome, 2027-11-02T15:00, CET, 7D1N, 100",
      `can't use the zone or offset "CET": write it as in Europe/Paris or +09:00`,
    ),
    (
      "Rome, 2027-11-02T15:00, Z, 7D1N_7D2N, 100",
      `in the code "7D1N_7D2N", 7D has two different penalties`,
    ),
    (
      "Rome, 2027-11-02T15:00, Z, 7D1N, 100 + 100",
      `can't read the price "100 ": write nightly prices as in 120+120+130.50`,
    ),
    (
      "Rome, 2027-11-02T15:00, Z, 7D1N, 92233720368547758.07+1",
      "the prices are too large to add up",
    ),
  )
  expect refusal("# Rooms\r\n\r\n{paris}\r\n{line}\r\nnonsense") == "line 4: {message}"
}

test "a booking's rooms give the same arrival and zone or offset, letter for letter" {
  (from, to) =
    each(("15:00", "16:00"), ("T15", " 15"), ("+09:00", "+0900"), ("+09:00", "Asia/Tokyo"))
  advice = `every room of "Tokyo" needs the same arrival and zone or offset`
  expect refusal("{tokyo}\n{paris}\n{tokyo.replace(from, to)}\nnonsense")
    == "line 3: {advice}: 2027-11-09T15:00, +09:00"
}

test "a total that's too large is refused, after any bad line" {
  largest = "{each("Paris", "Rome")}, 2027-11-02T15:00, Europe/Paris, 7D1N, 92233720368547758.07"
  expect refusal("{paris}\n{largest}") == "the trip's prices are too large to add up"
  expect refusal("{paris}\n{largest}\n,,,,") == "line 3: the name is empty"
}

test "every line is a counted room, a blank or a comment, or the first bad one is named" (
  generated: model_file.File,
) {
  // Each bad line is taken out once it has been named, so that every file gets as far as its rooms.
  var file = generated
  while file.first_bad_line() is some(index) {
    expect refusal(file.text())?.cut(':').0 == "line {file.line_number(index)}"
    _ = file.lines.remove(index)
  }

  if file.bookings().is_empty() {
    expect refusal(file.text()) == "the file has no rooms"
  } else {
    expect names_and_prices(file.text()) == file.bookings()
  }
}

test "joining files gives the rooms of both" {
  first = "{each("", "\u{feff}")}{paris}\n{each("", "# End\n")}".replace("\n", each(endings))
  start = "{each("", "\u{feff}")}{each("", "\n", "# {paris}\n")}"
  second = "{start}{paris}\n{tokyo}\n".replace("\n", each(endings))
  expect names_and_prices(first + second) == ["Paris 400.00", "Tokyo 240.00"]
  expect names_and_prices(second + first) == ["Paris 400.00", "Tokyo 240.00"]
}

test "LF, CRLF and CR each end one line, in any mix" {
  text = "{paris}{each(endings)}# Japan{each(endings)} {each(endings)}{tokyo}{each(endings)}"
  expect names_and_prices(text) == ["Paris 200.00", "Tokyo 240.00"]
  expect refusal("{text},,,,") == "line 5: the name is empty"
  expect refusal("\n\r\r\n\r\u{feff}\n,,,,") == "line 5: the name is empty"
}

test "any other control character or separator makes its line bad, and isn't in the message" {
  stray = each(model_file.forbidden())
  line =
    each("{stray}", "{stray}{tokyo}", "Old{stray}{tokyo}", "{tokyo}{stray}", "# {stray}{tokyo}")
  message = refusal("{paris}\n{line}\nnonsense") else "it's accepted"
  expect message.starts_with("line 2: ") and not message.contains("{stray}")
}

test "no other character is refused in a name" (character: Char) {
  name = "A{character}B"
  if model_file.forbidden().has(character) or character is '\n' | '\r' | ',' | '\u{feff}' { return }
  expect names_and_prices("{name}, 2027-11-02T15:00, Z, 7D1N, 5") == ["{name} 5.00"]
}

test "names match just if they differ only in their spaces, or in equivalent spellings" {
  (first, second) = (each(model_file.Spelling.all), each(model_file.Spelling.all))
  name = first.written.replace("_", each(" ", "\u{a0}\t"))
  other = second.written.replace("_", each(" ", "  ", "\t", "\u{a0}", "\u{202f} \u{2001}"))
  rooms = "{name}, 2027-11-02T15:00, Z, 7D1N, 1\n{other}, 2027-11-02T15:00, Z, 7D1N, 2\n"
  mistyped = rooms.replace_first("11-02", "11-03")
  if first.hotel == second.hotel {
    advice = "every room of \"{name}\" needs the same arrival and zone or offset"
    expect names_and_prices(rooms) == ["{name} 3.00"]
    expect refusal(mistyped) == "line 2: {advice}: 2027-11-03T15:00, Z"
  } else {
    expect names_and_prices(each(rooms, mistyped)) == ["{name} 1.00", "{other} 2.00"]
  }
}
