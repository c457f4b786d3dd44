// Puts deadlines and charges into plain sentences.
import zone { LocalTime }
import ./arrival { Arrival }
import ./comparison { Comparison, Verdict }
import ./money { Amount }
import ./periods { Period }
import ./timeline { Timeline }

pub fn explain(arrival: Arrival, charges: Timeline) -> List<Text> {
  var lines = introduction(arrival, charges.price)
  for (period, charge) in periods.of(arrival, charges.cancellation) {
    lines.push("{when(period)}, cancelling {cost(charge, charges.price)}.")
  }

  lines.push("Not showing up {cost(charges.no_show, charges.price)}.")
  lines
}

fn cost(charge: Amount, price: Amount) -> Text {
  if charge == 0 { return "is free" }
  if charge == price { "costs {charge}, the full price" } else { "costs {charge}" }
}

pub fn compare(arrival: Arrival, compared: Comparison) -> List<Text> {
  var lines = introduction(arrival, compared.price)
  for (period, charges) in periods.of(arrival, compared.cancellation) {
    lines.push("{when(period)}, cancelling {both_costs(charges)}.")
  }

  lines.push("Not showing up {both_costs(compared.no_show)}.")
  lines.push("")
  lines.push(conclusion(compared.verdict))
  lines
}

fn both_costs(charges: (Amount, Amount)) -> Text {
  (first, second) = charges
  if first != second {
    return "costs {first} under the first and {second} under the second"
  }

  if first == 0 { "is free under both" } else { "costs {first} under both" }
}

table conclusion(verdict: Verdict) -> Str {
  :same                 => "The two policies always cost the same for this stay."
  :first_more_generous  => "The first policy is more generous for this stay."
  :second_more_generous => "The second policy is more generous for this stay."
  :mixed                => "Neither policy is more generous for this stay: each sometimes costs less."
}

fn introduction(arrival: Arrival, price: Amount) -> List<Text> {
  sign = if arrival.offset < 0 { "-" } else { "+" }
  minutes = arrival.offset.abs()
  offset = "{sign}{(minutes / 60).zero_pad(2)}:{(minutes % 60).zero_pad(2)}"
  [
    "Arrival is on {date_and_time(arrival.local)}. All times are the hotel's (UTC{offset}).",
    "The stay costs {price}.",
    "",
  ]
}

fn when(period: Period) -> Text {
  match period {
    :always => "At any time"
    :before(end) => "Before {date_and_time(end)}"
    :from(start) => "From {date_and_time(start)}"
  }
}

fn date_and_time(local: LocalTime) -> Text {
  zone.format("%A %-d %B %Y at %H:%M", local.date.at(local.time))
}
