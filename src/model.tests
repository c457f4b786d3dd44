// A slow model of codes and prices, which works out each day's charge from scratch in whole cents.
// It and the other model_ files share no code with the program.
import random

pub const furthest_deadline = 3_652_424

pub type Day = Int where 0 <= it <= furthest_deadline

// These ranges are small, so that charges often tie.
type NightCount = Int where 0 <= it <= 5
type Percentage = Int where 0 <= it <= 100

// This reaches past the price of the dearest stay.
type Cents = Int where 0 <= it <= 300_000

type Fee = nights(NightCount) | percent(Percentage) | flat(Cents)

// The seed decides how the code is typed.
pub data Code { fees: Map<Day, Fee>, no_show: Fee?, seed: u32 = 0 }
  where fees.size > 0 or no_show is not none

pub data Prices { cents: List<u16> } where 1 <= cents.size <= 4

// How many days out a test's deadlines may be. Within a week they often coincide, and at the
// furthest they're often before the year 0.
pub const reaches = [6, 800, 700_000, furthest_deadline]

pub fn Code.within(self, reach: Int) -> Code {
  Code { ..self, fees: Map.of_pairs(@fees.map((day, fee) => (Day(day % (reach + 1)), fee))) }
}

// Its charge rises on each of the last eight days.
pub fn daily_code() -> Code {
  days = [0, 1, 2, 3, 4, 5, 6, 7]
  Code {
    fees: Map.of(days, day => (Day(day), Fee.percent(Percentage(80 - 10 * day)))),
    no_show: none,
  }
}

// The traveler cancels exactly this many days before the arrival, or doesn't show up.
pub type Event = cancel(Int) | no_show

pub fn charge(code: Code, prices: Prices, event: Event) -> Int {
  match event {
    :no_show => if code.no_show is some(fee) {
      fee.cents(prices)
    } else {
      charge(code, prices, :cancel(0))
    }
    :cancel(days) => {
      nearest = code.fees.keys().filter(day => day >= days).min() else return 0
      code.fees[nearest].cents(prices)
    }
  }
}

fn Fee.cents(self, prices: Prices) -> Int {
  match self {
    :nights(count) => prices.cents.first_items(count).sum(night => Int(night))
    :percent(percent) => (prices.total() * percent + 50) / 100
    :flat(cents) => min(cents, prices.total())
  }
}

pub fn Prices.total(self) -> Int { @cents.sum(night => Int(night)) }

pub fn amount(cents: Int) -> Text { "{cents / 100}.{(cents % 100).zero_pad(2)}" }

pub fn Prices.argument(self) -> Text { @cents.map(night => amount(night)).join("+") }

// The code as a supplier might type it: in any order and case, with repeats and leading zeros.
pub fn Code.argument(self) -> Text {
  var rng = random.new(@seed), terms = List<Text>()
  for day, fee in @fees {
    for _ in 0..=rng.below(2) { terms.push(typed(day, "D", edit rng) + fee.typed(edit rng)) }
  }

  if @no_show is some(fee) {
    for _ in 0..=rng.below(2) {
      terms.push(in_any_case("NS", edit rng) + fee.typed(edit rng))
    }
  }

  rng.shuffle(edit terms)
  terms.join("_")
}

fn Fee.typed(self, edit rng: random.Rng) -> Text {
  match self {
    :nights(0) | :percent(0) | :flat(0) => match rng.below(3) {
      0 => typed(0, "N", edit rng)
      1 => typed(0, "P", edit rng)
      else => typed_amount(0, edit rng)
    }
    :nights(count) => typed(count, "N", edit rng)
    :percent(percent) => typed(percent, "P", edit rng)
    :flat(cents) => typed_amount(cents, edit rng)
  }
}

// It has two decimals, or fewer if they're enough.
fn typed_amount(cents: Int, edit rng: random.Rng) -> Text {
  var decimals = ".{(cents % 100).zero_pad(2)}"
  if cents % 10 == 0 and rng.below(2) == 0 { decimals = ".{cents % 100 / 10}" }
  if cents % 100 == 0 and rng.below(2) == 0 { decimals = "" }
  typed(cents / 100, "{decimals}A", edit rng)
}

// With 20 zeros, a number has more digits than any that fits in an Int.
fn typed(number: Int, unit: Str, edit rng: random.Rng) -> Text {
  zeros = "0".repeat([0, 0, 0, 1, 2, 20][rng.below(6)])
  "{zeros}{number}{in_any_case(unit, edit rng)}"
}

fn in_any_case(letters: Str, edit rng: random.Rng) -> Text {
  var mixed = ""
  for letter in letters.chars {
    mixed.push_char(if rng.below(2) == 0 { letter } else { letter.lower_ascii() })
  }

  mixed
}

// Reads a code, but only if it's in the normal form that README.md describes.
pub fn read_normal_form(text: Str) -> Code? {
  var terms = text.split('_').list()
  no_show = try read_fee(try (try terms.pop()).strip_prefix("NS"))

  var fees = Map<Day, Fee>(), last_day = furthest_deadline + 1, last_fee = Fee.percent(0)
  for term in terms {
    (digits, rest) = term.cut('D')
    day = try Day.of(try read_number(digits))
    fee = try read_fee(try rest)
    if day >= last_day or fee == last_fee { return none }
    fees[day] = fee
    last_day = day
    last_fee = fee
  }

  Code { fees, no_show }
}

fn read_fee(text: Str) -> Fee? {
  if text == "0N" or text == "0.00A" { return none }
  if text.strip_suffix("N") is some(digits) {
    return :nights(try NightCount.of(try read_number(digits)))
  }

  if text.strip_suffix("A") is some(written) {
    cents = try Cents.of(try written.replace(".", "").to_int())
    return if amount(cents) == written { :flat(cents) } else { none }
  }

  :percent(try Percentage.of(try read_number(try text.strip_suffix("P"))))
}

fn read_number(digits: Str) -> Int? {
  number = try digits.to_int()
  if "{number}" == digits { number } else { none }
}

pub fn deadlines(codes: [Code]) -> List<Day> {
  Set.of(codes.flat_map(code => code.fees.keys())).keys().sorted().reversed()
}

// A no-show, and a day in each period between the codes' deadlines.
pub fn events(codes: [Code]) -> List<Event> {
  deadlines(codes).flat_map(day => [Event.cancel(day + 1), :cancel(day)]) + [:no_show]
}

// Why the program should print nothing but this message.
pub data Refusal { message: Text }
