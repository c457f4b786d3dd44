// A slow model of the program, which works out each day's charge from scratch in whole cents. It
// shares no code with the program.
import ./model_calendar { Arrival }

const furthest_deadline = 3_652_424

type Day = Int where 0 <= it <= furthest_deadline

// These ranges are small, so that charges often tie.
type NightCount = Int where 0 <= it <= 5
type Percentage = Int where 0 <= it <= 100
type Fee = nights(NightCount) | percent(Percentage)

pub data Code { fees: Map<Day, Fee>, no_show: Fee? } where fees.size > 0 or no_show is not none
pub data Prices { cents: List<u16> } where 1 <= cents.size <= 4

// How many days out a test's deadlines may be. Within a week they often coincide, and at the
// furthest they're often before the year 0.
pub const reaches = [6, 800, 700_000, furthest_deadline]

pub fn Code.within(self, reach: Int) -> Code {
  Code { ..self, fees: Map.of_pairs(@fees.map((day, fee) => (Day(day % (reach + 1)), fee))) }
}

// The traveler cancels exactly this many days before the arrival, or doesn't show up.
pub type Event = cancel(Int) | no_show

pub fn charge(code: Code, prices: Prices, event: Event) -> Int {
  match event {
    :no_show => if code.no_show is some(fee) {
      fee.cents(prices)
    } else {
      charge(code, prices, :cancel(0))
    }
    :cancel(days) => {
      nearest = code.fees.keys().filter(day => day >= days).min() else return 0
      code.fees[nearest].cents(prices)
    }
  }
}

fn Fee.cents(self, prices: Prices) -> Int {
  match self {
    :nights(count) => prices.cents.first_items(count).sum(night => Int(night))
    :percent(percent) => (prices.total() * percent + 50) / 100
  }
}

pub fn Prices.total(self) -> Int { @cents.sum(night => Int(night)) }

pub fn amount(cents: Int) -> Text { "{cents / 100}.{(cents % 100).zero_pad(2)}" }

pub fn Prices.argument(self) -> Text { @cents.map(night => amount(night)).join("+") }

pub fn Code.argument(self) -> Text {
  var terms = @fees.map((day, fee) => "{day}D{fee.argument()}")
  if @no_show is some(fee) { terms.push("NS{fee.argument()}") }
  terms.join("_")
}

fn Fee.argument(self) -> Text {
  match self {
    :nights(count) => "{count}N"
    :percent(percent) => "{percent}P"
  }
}

// Why the program should print nothing but this message.
pub data Refusal { message: Text }

// The expected output, which has a line for each deadline at which `describe` says something new.
pub fn report(arrival: Arrival, codes: [Code], total: Int, describe: fn(Event) -> Text) -> Text {
  arrives = arrival.shown(0) else fail Refusal {
    message: "can't read the arrival \"{arrival.text()}\": write a date and time as in 2027-03-10T15:00",
  }

  var opening = "At any time", changes = ""
  for day in reverse Set.of(codes.flat_map(code => code.fees.keys())).keys().sorted() {
    if describe(:cancel(day)) == describe(:cancel(day + 1)) { continue }
    date = arrival.shown(day)
      else fail Refusal { message: "the deadline {day}D is before the year 0" }
    if changes.is_empty() { opening = "Before {date}" }
    changes += "From {date}, cancelling {describe(:cancel(day))}.\n"
  }

  """
    Arrival is on {arrives}. All times are the hotel's (UTC{arrival.offset_text()}).
    The stay costs {amount(total)}.

    {opening}, cancelling {describe(:cancel(furthest_deadline + 1))}.
    {changes}Not showing up {describe(:no_show)}.
    """
}
