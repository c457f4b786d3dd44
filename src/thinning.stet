// Thins a schedule to the steps that ever apply on the hotel's clock. A step is only lost if the
// clock skips a whole day, as Samoa's did in 2011, so that two deadlines are the same moment.
part proofs/thinning

import ./arrival { Arrival }
import ./schedule { Schedule, Step, max_days }

// Leaves out each step that's replaced as it begins.
pub fn in_force<T: Equal + Plain>(arrival: Arrival, values: Schedule<T>) -> Schedule<T> {
  claim every now: Moment {
    result.at(arrival.notice(now)) == values.at(arrival.notice(now))
  }

  claim are_apart(arrival, result.steps)
  claim result.initial == values.initial

  proof lasts_until_next_deadline(arrival, values)
  var kept = schedule.constant(values.initial)
  for at, step in values.steps {
    invariant are_apart(arrival, kept.steps)
    invariant every done in kept.steps {
      at == values.steps.size
        or (done.days > values.steps[at].days
          and arrival.begins(done.days) < arrival.begins(values.steps[at].days))
    }

    invariant every now: Moment {
      if at == values.steps.size or now < arrival.begins(values.steps[at].days) {
        kept.at(arrival.notice(now)) == values.at(arrival.notice(now))
      }
    }

    is_replaced = values.steps.get(at + 1) is some(next)
      and arrival.begins(next.days) <= arrival.begins(step.days)
    if not is_replaced { kept.set_from(step.days, step.value) }
  }

  kept
}

// Whether the value passes the test at some moment on the hotel's clock.
pub fn is_ever<T: Equal + Plain>(
  arrival: Arrival,
  values: Schedule<T>,
  passes: pure fn(T) -> Bool,
) -> Bool {
  claim result == any now: Moment { passes(values.at(arrival.notice(now))) }

  kept = in_force(arrival, values)
  proof every_value_has_a_moment(arrival, kept)
  kept.is_ever(passes)
}

// Each step begins at a later moment than those before it.
pub spec fn are_apart<T>(arrival: Arrival, steps: [Step<T>]) -> Bool {
  every i in 0..steps.size {
    every j in i + 1..steps.size {
      arrival.begins(steps[i].days) < arrival.begins(steps[j].days)
    }
  }
}
