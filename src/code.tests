fn normalized(code: Str) -> Text { write(parse(code)) }

test "the spec's example" {
  parsed = parse("14D1N_3D50P_NS100P")
  expect parsed.cancellation.steps
    == [Term { days: 14, value: :nights(1) }, Term { days: 3, value: :percent(50) }]
  expect parsed.no_show == :percent(100)
}

test "normalizing tidies the order, the case and the zeros" {
  expect normalized("ns100p_03d050p_14d1n") == "14D1N_3D50P_NS100P"
  expect normalized("7D1N_0D0N_NS0N") == "7D1N_0D0P_NS0P"
}

test "normalizing drops the terms that change nothing" {
  expect normalized("30D0P_14D1N_14D1N_7D1N_NS1N_NS1N") == "14D1N_NS1N"
  expect normalized("30D0N") == "NS0P"
  expect normalized("14D1N_7D2N_3D1N") == "14D1N_7D2N_3D1N_NS1N"
}

test "an amount is written with two decimals, and an amount of zero is free" {
  expect normalized("3d150a_ns00.5a") == "3D150.00A_NS0.50A"
  expect normalized("7D0.05A_3D1234567.8A") == "7D0.05A_3D1234567.80A_NS1234567.80A"
  expect normalized("7D1N_3D0A_3D0.00A_3D0N_3D0P_NS0.0A") == "7D1N_3D0P_NS0P"
}

test "an amount is refused unless it's written like one price" {
  amount =
    each("", "1.200", "0.000", ".50", "150.", "1.2.3", "1,200", "-1", "+1", "1+1", "1e3", " 1")
  term = each("3D{amount}A", "NS{amount}A", "3D150AA", "3D1NA", "3D1AN", "150A")
  expect parse("7D1N_{term}") fails :bad_term(_, :malformed)
}

test "a malformed term is named" {
  term = each(
    "",
    "14D",
    "D1N",
    "14DN",
    "14D1",
    "1N",
    "NS",
    "48H1N",
    "-1D1N",
    "1D+1N",
    "1D1.5P",
    " 1D1N",
    "1D1NP",
    "1D1D1N",
    "é",
  )
  expect parse("7D1N_{term}") fails :bad_term(_, :malformed)
  expect parse(term) fails :bad_term(_, :malformed)
}

test "each number's limit" {
  expect normalized("3652424D9223372036854775807N_NS100P") == "3652424D9223372036854775807N_NS100P"
  expect parse("3652425D1N") fails :bad_term("3652425D1N", :too_many_days)
  expect parse("1D9223372036854775808N") fails :bad_term(_, :too_many_nights)
  expect parse("1D1N_ns101p") fails :bad_term("ns101p", :too_high_percent)
  expect normalized("NS92233720368547758.07A") == "NS92233720368547758.07A"
  expect parse("NS92233720368547758.08A") fails :bad_term(_, :malformed)
}

test "a code that contradicts itself is refused" {
  expect parse("3D1N_7D1N_3D2N") fails :deadline_conflict(3)
  expect parse("NS1N_NS100P") fails :no_show_conflict
  expect parse("3D50A_3D50P") fails :deadline_conflict(3)
  expect parse("NS150A_NS150.01A") fails :no_show_conflict
}

test "a normalized code reads back as the same policy" (
  penalties: Map<Days, Penalty>,
  no_show: Penalty?,
) {
  original = Policy(penalties.map((days, value) => Term { days, value }), no_show)
  expect parse(write(original)) == original
}

test "a damaged code is refused, or has a stable normal form" (position: u8, new_byte: u8?) {
  var bytes = copy each("14D1N_3D50P_NS100P", "3D150A_NS99.50A").bytes
  at = Int(position) % bytes.size
  if new_byte is some(byte) { bytes[at] = byte } else { bytes.truncate(at) }
  code = normalized(bytes.utf8_lossy()) catch _ { return }
  expect normalized(code) == code
}
