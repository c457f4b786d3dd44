// What the text of a code says. This is only for claims, and shares no code with the reader.
import ./money { Money }
import ./policy { Penalty, Term }
import ./schedule { Days }

pub spec fn capitals(text: [u8]) -> [u8] { text.map(byte => byte.upper_ascii()) }

// Such as 1N, 50P or 99.50A.
pub spec fn penalty(text: [u8]) -> Penalty? {
  unit = try text.last()
  if unit == 'A' { return amount(text[..text.size - 1]) }

  number = try text[..text.size - 1].parse_digits(10)
  if unit != 'N' and unit != 'P' { return none }
  if number == 0 { return :free }
  if unit == 'N' { return :nights(number) }
  if number <= 100 { :percent(number) } else { none }
}

// An amount is written like a nightly price, and has the same limit.
spec fn amount(text: [u8]) -> Penalty? {
  cents = try money.cents_written(text)
  if cents == 0 { return :free }
  if cents <= Int.max_value() { :amount(Money.units(cents)) } else { none }
}

// Such as 14D1N.
pub spec fn term(text: [u8]) -> Term? {
  at = try text.find('D')
  days = try Days.of(try text[..at].parse_digits(10))
  Term { days, value: try penalty(text[at + 1..]) }
}

// Such as NS100P.
pub spec fn no_show(text: [u8]) -> Penalty? {
  if text.size >= 2 and text[0] == 'N' and text[1] == 'S' { penalty(text[2..]) } else { none }
}

pub spec fn parts(code: [u8]) -> [[u8]] { code.parts('_').map(part => capitals(part)) }

pub spec fn terms(code: [u8]) -> [Term] { parts(code).filter_map(part => term(part)) }

pub spec fn no_shows(code: [u8]) -> [Penalty] { parts(code).filter_map(part => no_show(part)) }

// Every part is a term, and no two of them contradict each other.
pub spec fn is_valid(code: [u8]) -> Bool {
  (every part in parts(code) { term(part) is not none or no_show(part) is not none })
    and (every a in terms(code) {
      every b in terms(code) { a.days != b.days or a.value == b.value }
    })
    and every a in no_shows(code) {
      every b in no_shows(code) { a == b }
    }
}
