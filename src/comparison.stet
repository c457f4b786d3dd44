// Compares two policies for the same stay.
import ./arrival { Arrival }
import ./money { Amount }
import ./policy { Policy }
import ./schedule { Schedule }
import ./stay { Stay }
import ./thinning
import ./timeline { Room, Timeline }

pub type Verdict = same | first_more_generous | second_more_generous | mixed

// Each pair has the first policy's charge and then the second's.
pub data Comparison {
  verdict: Verdict,
  price: Amount,
  cancellation: Schedule<(Amount, Amount)>,
  no_show: (Amount, Amount),
}

spec fn cancelling(policy: Policy, stay: Stay, arrival: Arrival, now: Moment) -> Amount {
  stay.charge(policy.cancellation.at(arrival.notice(now)))
}

spec fn never_costs_more(a: Policy, b: Policy, stay: Stay, arrival: Arrival) -> Bool {
  stay.charge(a.no_show) <= stay.charge(b.no_show) and every now: Moment {
    cancelling(a, stay, arrival, now) <= cancelling(b, stay, arrival, now)
  }
}

spec fn sometimes_costs_less(a: Policy, b: Policy, stay: Stay, arrival: Arrival) -> Bool {
  stay.charge(a.no_show) < stay.charge(b.no_show) or any now: Moment {
    cancelling(a, stay, arrival, now) < cancelling(b, stay, arrival, now)
  }
}

pub fn compare(first: Policy, second: Policy, stay: Stay, arrival: Arrival) -> Comparison {
  claim (result.verdict == :first_more_generous)
    == (never_costs_more(first, second, stay, arrival)
      and sometimes_costs_less(first, second, stay, arrival))
  claim (result.verdict == :second_more_generous)
    == (never_costs_more(second, first, stay, arrival)
      and sometimes_costs_less(second, first, stay, arrival))
  claim (result.verdict == :same)
    == (never_costs_more(first, second, stay, arrival)
      and never_costs_more(second, first, stay, arrival))
  claim every notice: Duration {
    result.cancellation.at(notice)
      == (stay.charge(first.cancellation.at(notice)), stay.charge(second.cancellation.at(notice)))
  }

  claim result.no_show == (stay.charge(first.no_show), stay.charge(second.no_show))
  claim result.price == stay.price

  under_first = Room { policy: first, stay }.timeline()
  under_second = Room { policy: second, stay }.timeline()
  Comparison {
    verdict: verdict(
      is_ever_cheaper(under_first, under_second, arrival),
      is_ever_cheaper(under_second, under_first, arrival),
    ),
    price: stay.price,
    cancellation: under_first.cancellation.zip(under_second.cancellation),
    no_show: (under_first.no_show, under_second.no_show),
  }
}

fn is_ever_cheaper(a: Timeline, b: Timeline, arrival: Arrival) -> Bool {
  claim result
    == (a.no_show < b.no_show or any now: Moment {
      a.cancellation.at(arrival.notice(now)) < b.cancellation.at(arrival.notice(now))
    })

  a.no_show < b.no_show
    or thinning.is_ever(
      arrival,
      a.cancellation.zip(b.cancellation),
      ((ours, theirs)) => ours < theirs,
    )
}

table verdict(first_is_ever_cheaper: Bool, second_is_ever_cheaper: Bool) -> Verdict {
  false | false => :same
  true  | false => :first_more_generous
  false | true  => :second_more_generous
  true  | true  => :mixed
}
