// What a cancellation code means, for any stay.
import ./money { Money }
import ./schedule { Days, Schedule, Step, is_reached }

// Zero nights, zero percent and an amount of zero are all `free`, so that each penalty has just one
// form.
pub type Nights = Int where it >= 1
pub type Percent = Int where 1 <= it <= 100
pub type FixedAmount = Money where it > 0
pub type Penalty = free | nights(Nights) | percent(Percent) | amount(FixedAmount)

pub type Term = Step<Penalty>

pub data Policy { cancellation: Schedule<Penalty>, no_show: Penalty }

// Each way to give up a room: cancelling with some notice, or not showing up.
pub type Occasion = cancellation(Duration) | no_show

pub spec fn Policy.penalty(self, occasion: Occasion) -> Penalty {
  match occasion {
    :cancellation(notice) => @cancellation.at(notice)
    :no_show => @no_show
  }
}

// Two terms give different penalties for this deadline.
pub data Conflict { days: Days }

// Of the terms whose deadlines have been reached, the one nearest to the arrival is in force.
spec fn is_in_force(term: Term, terms: [Term], notice: Duration) -> Bool {
  is_reached(term.days, notice) and every other in terms {
    if is_reached(other.days, notice) { other.days >= term.days }
  }
}

pub spec fn follows(penalties: Schedule<Penalty>, terms: [Term], notice: Duration) -> Bool {
  (penalties.at(notice) == :free or any term in terms { is_reached(term.days, notice) })
    and every term in terms {
      if is_in_force(term, terms, notice) { penalties.at(notice) == term.value }
    }
}

// The terms may be in any order, and may be repeated.
pub fn Policy.new(terms: [Term], no_show: Penalty?) -> Policy {
  claim fails == any a in terms {
    any b in terms { a.days == b.days and a.value != b.value }
  }

  claim if succeeds {
    every notice: Duration { follows(result.cancellation, terms, notice) }
  }

  claim if succeeds { result.no_show == (no_show else result.cancellation.at(0s)) }

  cancellation = schedule_of(terms.sorted_by(term => -term.days))
  Policy { no_show: no_show else cancellation.final_value(), cancellation }
}

fn schedule_of(terms: [Term]) -> Schedule<Penalty> {
  proved require every i in 0..terms.size {
    every j in i..terms.size { terms[i].days >= terms[j].days }
  }

  claim fails == any a in terms {
    any b in terms { a.days == b.days and a.value != b.value }
  }

  claim if succeeds {
    every notice: Duration { follows(result, terms, notice) }
  }

  var penalties = schedule.constant(Penalty.free)
  for at, term in terms {
    invariant every step in penalties.steps { at > 0 and step.days >= terms[at - 1].days }

    // The schedule means what the terms so far do, even though some of them were left out.
    invariant every notice: Duration { follows(penalties, terms[..at], notice) }

    if at == 0 or terms[at - 1].days != term.days {
      penalties.set_from(term.days, term.value)
    } else if terms[at - 1].value != term.value {
      fail Conflict { days: term.days }
    }
  }

  penalties
}
