test "an amount has up to two decimal places" {
  expect parse("0") == 0
  expect parse("120") == 120
  expect parse("120.5") == 120.50
  expect parse("0.01") == 0.01
  expect parse("92233720368547758.07") == 92233720368547758.07
}

test "anything else isn't an amount" {
  expect parse(each("", "-1", "+1", "1e3", "1.", ".5", "1.200", "1,200", "99,50", "1.2.3")) is none
  expect parse(each("92233720368547758.08", "92233720368547758.1", "92233720368547759")) is none
}

test "an amount is what the library reads it as, and reads back once it's printed" (
  amount: Amount,
) {
  text = each("{amount}", "00{amount}", "{amount}".trim_suffix("0"), "{amount}".trim_suffix(".00"))
  expect parse(text) == amount
  expect Money.read(text) == amount
}
