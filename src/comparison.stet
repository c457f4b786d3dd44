// Compares two policies for the same stay.
import ./money { Amount }
import ./policy { Occasion, Policy }
import ./schedule { Schedule }
import ./stay { Stay }
import ./timeline { Room, Timeline }

pub type Verdict = same | first_more_generous | second_more_generous | mixed

// Each pair has the first policy's charge and then the second's.
pub data Comparison {
  verdict: Verdict,
  price: Amount,
  cancellation: Schedule<(Amount, Amount)>,
  no_show: (Amount, Amount),
}

spec fn never_costs_more(a: Policy, b: Policy, stay: Stay) -> Bool {
  every occasion: Occasion {
    stay.charge(a.penalty(occasion)) <= stay.charge(b.penalty(occasion))
  }
}

spec fn sometimes_costs_less(a: Policy, b: Policy, stay: Stay) -> Bool {
  any occasion: Occasion {
    stay.charge(a.penalty(occasion)) < stay.charge(b.penalty(occasion))
  }
}

pub fn compare(first: Policy, second: Policy, stay: Stay) -> Comparison {
  claim (result.verdict == :first_more_generous)
    == (never_costs_more(first, second, stay) and sometimes_costs_less(first, second, stay))
  claim (result.verdict == :second_more_generous)
    == (never_costs_more(second, first, stay) and sometimes_costs_less(second, first, stay))
  claim (result.verdict == :same)
    == (never_costs_more(first, second, stay) and never_costs_more(second, first, stay))
  claim every notice: Duration {
    result.cancellation.at(notice)
      == (stay.charge(first.cancellation.at(notice)), stay.charge(second.cancellation.at(notice)))
  }

  claim result.no_show == (stay.charge(first.no_show), stay.charge(second.no_show))
  claim result.price == stay.price

  under_first = Room { policy: first, stay }.timeline()
  under_second = Room { policy: second, stay }.timeline()
  Comparison {
    verdict: verdict(
      is_ever_cheaper(under_first, under_second),
      is_ever_cheaper(under_second, under_first),
    ),
    price: stay.price,
    cancellation: under_first.cancellation.zip(under_second.cancellation),
    no_show: (under_first.no_show, under_second.no_show),
  }
}

fn is_ever_cheaper(a: Timeline, b: Timeline) -> Bool {
  claim result == any occasion: Occasion { a.cost(occasion) < b.cost(occasion) }

  prove a.cost(:no_show) == a.no_show and b.cost(:no_show) == b.no_show
  prove every notice: Duration {
    a.cost(:cancellation(notice)) == a.cancellation.at(notice)
      and b.cost(:cancellation(notice)) == b.cancellation.at(notice)
  }

  a.no_show < b.no_show
    or a.cancellation.zip(b.cancellation).is_ever(((ours, theirs)) => ours < theirs)
}

table verdict(first_is_ever_cheaper: Bool, second_is_ever_cheaper: Bool) -> Verdict {
  false | false => :same
  true  | false => :first_more_generous
  false | true  => :second_more_generous
  true  | true  => :mixed
}
