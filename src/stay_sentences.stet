// The reports of `explain` and `compare`, which put the charges for one stay into plain sentences.
import ./arrival { Arrival }
import ./comparison { Comparison, Verdict }
import ./money { Amount }
import ./periods { Period }
import ./timeline { Timeline }
import ./wall_clock { WallClock, Reading }
import ./wording { clock_name, cost }

pub fn explain(arrival: Arrival, charges: Timeline) -> List<Text> {
  claim fails == (periods.of(arrival, charges.cancellation) fails)

  // After the introduction, each period has one sentence, which gives what it costs to cancel at
  // any moment in that period. Then comes the no-show, and nothing else.
  claim if succeeds and periods.of(arrival, charges.cancellation) returns dated {
    ending: List<Text> = ["Not showing up {cost(charges.cost(:no_show), charges.price)}."]
    result.size == introduction_size + dated.size + ending.size
      and result[..introduction_size] == introduction(arrival, charges.price)
      and result[introduction_size + dated.size..] == ending
  }

  claim if succeeds and periods.of(arrival, charges.cancellation) returns dated {
    every now: Moment {
      every index in 0..dated.size {
        if periods.applies(dated, index, now) {
          charge = charges.cost(:cancellation(arrival.notice(now)))
          result[introduction_size + index]
            == "{period_in_words(dated[index].0, arrival.clock)}, cancelling {cost(charge, charges.price)}."
        }
      }
    }
  }

  var lines = introduction(arrival, charges.price)
  for (period, charge) in periods.of(arrival, charges.cancellation) {
    lines.push(
      "{period_in_words(period, arrival.clock)}, cancelling {cost(charge, charges.price)}."
    )
  }

  lines.push("Not showing up {cost(charges.no_show, charges.price)}.")
  lines
}

pub fn compare(arrival: Arrival, compared: Comparison) -> List<Text> {
  claim fails == (periods.of(arrival, compared.cancellation) fails)

  // The sentences are laid out as in `explain`, and are followed by the verdict.
  claim if succeeds and periods.of(arrival, compared.cancellation) returns dated {
    ending: List<Text> = [
      "Not showing up {both_costs(compared.no_show)}.",
      "",
      conclusion(compared.verdict),
    ]
    result.size == introduction_size + dated.size + ending.size
      and result[..introduction_size] == introduction(arrival, compared.price)
      and result[introduction_size + dated.size..] == ending
  }

  claim if succeeds and periods.of(arrival, compared.cancellation) returns dated {
    every now: Moment {
      every index in 0..dated.size {
        if periods.applies(dated, index, now) {
          charges = compared.cancellation.at(arrival.notice(now))
          result[introduction_size + index]
            == "{period_in_words(dated[index].0, arrival.clock)}, cancelling {both_costs(charges)}."
        }
      }
    }
  }

  var lines = introduction(arrival, compared.price)
  for (period, charges) in periods.of(arrival, compared.cancellation) {
    lines.push("{period_in_words(period, arrival.clock)}, cancelling {both_costs(charges)}.")
  }

  lines.push("Not showing up {both_costs(compared.no_show)}.")
  lines.push("")
  lines.push(conclusion(compared.verdict))
  lines
}

fn both_costs(charges: (Amount, Amount)) -> Text {
  claim (result == "is free under both") == (charges.0 == 0 and charges.1 == 0)

  (first, second) = charges
  if first != second {
    return "costs {first} under the first and {second} under the second"
  }

  if first == 0 { "is free under both" } else { "costs {first} under both" }
}

table conclusion(verdict: Verdict) -> Str {
  :same                 => "The two policies always cost the same for this stay."
  :first_more_generous  => "The first policy is more generous for this stay."
  :second_more_generous => "The second policy is more generous for this stay."
  :mixed                => "Neither policy is more generous for this stay: each sometimes costs less."
}

// The introduction has a line for the arrival, one for the price and a blank one.
const introduction_size = 3

fn introduction(arrival: Arrival, price: Amount) -> List<Text> {
  arrives = date_and_time(arrival.reading(), arrival.clock)
  [
    "Arrival is on {arrives}. All times are the hotel's ({clock_name(arrival.clock)}).",
    "The stay costs {price}.",
    "",
  ]
}

fn period_in_words(period: Period, clock: WallClock) -> Text {
  match period {
    :always => "At any time"
    :before(end) => "Before {date_and_time(end, clock)}"
    :from(start) => "From {date_and_time(start, clock)}"
  }
}

fn date_and_time(reading: Reading, clock: WallClock) -> Text {
  if clock is :fixed(_) { wording.without_offset(reading) } else { wording.with_offset(reading) }
}
