// Exact amounts in cents, of whichever currency the prices are in.

pub type Money = Decimal(2)
pub type Amount = Money where it >= 0

// The number of cents that a price's digits stand for.
pub spec fn cents_written(text: [u8]) -> Int? {
  (whole, fraction) = text.cut('.')
  units = try whole.parse_digits(10)
  digits = fraction else return units * 100
  number = try digits.parse_digits(10)
  match digits.size {
    1 => units * 100 + number * 10
    2 => units * 100 + number
    else => none
  }
}

// Reads 120, 120.5 or 120.50. It refuses 1.200, which may have been meant as twelve hundred.
pub fn parse(text: Str) -> Amount? {
  claim (result is not none) == (cents_written(text) is some(cents) and cents <= Int.max_value())
  claim if result is some(amount) { cents_written(text) == amount.units }

  (whole, fraction) = text.cut('.')
  digits = fraction else "00"
  if digits.size > 2 { return none }

  cents = (try digits.parse_digits(10)) * if digits.size == 1 { 10 } else { 1 }
  whole_cents = try (try whole.parse_digits(10)).checked_mul(100)
  Amount.of(Money.units(try whole_cents.checked_add(cents)))
}
