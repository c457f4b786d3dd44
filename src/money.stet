// Exact amounts in cents, of whichever currency the prices are in.

pub type Money = Decimal(2)
pub type Amount = Money where it >= 0

// Reads 120, 120.5 or 120.50. It refuses 1.200, which may have been meant as twelve hundred.
pub fn parse(text: Str) -> Amount? {
  (whole, fraction) = text.cut('.')
  if not is_digits(whole) { return none }
  if fraction is some(cents) and not (is_digits(cents) and cents.size <= 2) { return none }
  Amount.of(try Money.read(text))
}

fn is_digits(text: Str) -> Bool { text.parse_digits(10) is not none }
