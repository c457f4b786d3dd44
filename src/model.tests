// A slow model of the program, which works out each day's charge from scratch in whole cents. It
// shares no code with the program.

// The ranges are small, so that deadlines often coincide and charges often tie.
type Day = Int where 0 <= it <= 6
type NightCount = Int where 0 <= it <= 5
type Percentage = Int where 0 <= it <= 100
type Fee = nights(NightCount) | percent(Percentage)

pub data Code { fees: Map<Day, Fee>, no_show: Fee? } where fees.size > 0 or no_show is not none
pub data Prices { cents: List<u16> } where 1 <= cents.size <= 4

// The traveler cancels exactly this many days before the arrival, or doesn't show up.
pub type Event = cancel(Int) | no_show

pub const before_every_deadline = 7

pub fn charge(code: Code, prices: Prices, event: Event) -> Int {
  match event {
    :no_show => if code.no_show is some(fee) {
      fee.cents(prices)
    } else {
      charge(code, prices, :cancel(0))
    }
    :cancel(days) => {
      for day in days..before_every_deadline {
        if code.fees.get(day) is some(fee) { return fee.cents(prices) }
      }

      0
    }
  }
}

fn Fee.cents(self, prices: Prices) -> Int {
  match self {
    :nights(count) => prices.cents.first_items(count).sum(night => Int(night))
    :percent(percent) => (prices.total() * percent + 50) / 100
  }
}

pub fn Prices.total(self) -> Int { @cents.sum(night => Int(night)) }

pub fn amount(cents: Int) -> Text { "{cents / 100}.{(cents % 100).zero_pad(2)}" }

pub fn Prices.argument(self) -> Text { @cents.map(night => amount(night)).join("+") }

pub fn Code.argument(self) -> Text {
  var terms = @fees.map((day, fee) => "{day}D{fee.argument()}")
  if @no_show is some(fee) { terms.push("NS{fee.argument()}") }
  terms.join("_")
}

fn Fee.argument(self) -> Text {
  match self {
    :nights(count) => "{count}N"
    :percent(percent) => "{percent}P"
  }
}

// In UTC, this is still the day before.
pub const arrival_options = "--arrival 2028-03-03T01:30 --offset +05:45"

const dates: [Str; 7] = [
  "Friday 3 March",
  "Thursday 2 March",
  "Wednesday 1 March",
  "Tuesday 29 February",
  "Monday 28 February",
  "Sunday 27 February",
  "Saturday 26 February",
]

// The expected output, which has a line for each day on which `describe` says something new.
pub fn report(total: Int, describe: fn(Event) -> Text) -> Text {
  var opening = "At any time", changes = ""
  for day in reverse 0..before_every_deadline {
    if describe(:cancel(day)) == describe(:cancel(day + 1)) { continue }
    if changes.is_empty() { opening = "Before {dates[day]} 2028 at 01:30" }
    changes += "From {dates[day]} 2028 at 01:30, cancelling {describe(:cancel(day))}.\n"
  }

  """
    Arrival is on Friday 3 March 2028 at 01:30. All times are the hotel's (UTC+05:45).
    The stay costs {amount(total)}.

    {opening}, cancelling {describe(:cancel(before_every_deadline))}.
    {changes}Not showing up {describe(:no_show)}.
    """
}
