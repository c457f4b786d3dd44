// Dates a schedule on the hotel's clock.
import zone { LocalTime }
import ./arrival { Arrival }
import ./schedule { Days, Schedule }

// When a value applies. One that's `from` a date lasts until a later one takes over.
pub type Period = always | before(LocalTime) | from(LocalTime)

// This deadline is too long before the arrival to have a date.
pub data OffCalendar { days: Days }

// Whether a traveler who has only the dates to go by would pick this period at the moment `now`.
pub spec fn applies<T: Equal + Plain>(
  periods: [(Period, T)],
  index: Int,
  arrival: Arrival,
  now: Moment,
) -> Bool {
  0 <= index < periods.size and match periods[index].0 {
    :always => true
    :before(end) => now < arrival.moment_of(end)
    :from(start) => now >= arrival.moment_of(start) and every later in index + 1..periods.size {
      if periods[later].0 is :from(next) { now < arrival.moment_of(next) }
    }
  }
}

// Pairs each of a schedule's values with the period in which it applies.
pub fn of<T: Equal + Plain>(arrival: Arrival, values: Schedule<T>) -> List<(Period, T)> {
  claim fails == any step in values.steps { arrival.deadline(step.days) is none }

  // At every moment some period applies, and it has the schedule's value for that moment.
  claim if succeeds {
    every now: Moment {
      any index in 0..result.size { applies(result, index, arrival, now) }
    }
  }

  claim if succeeds {
    every now: Moment {
      every index in 0..result.size {
        if applies(result, index, arrival, now) {
          result[index].1 == values.at(arrival.notice(now))
        }
      }
    }
  }

  // Each later period applies from its own date, at which the value really changes.
  claim if succeeds {
    every index in 1..result.size {
      result[index].0 is :from(start)
        and applies(result, index, arrival, arrival.moment_of(start))
        and result[index].1 != result[index - 1].1
    }
  }

  first = values.steps.first() else return [(:always, values.initial)]
  var periods: List<(Period, T)> = [(:before(deadline(arrival, first.days)), values.initial)]
  for at, step in values.steps {
    invariant periods.size == at + 1
    invariant arrival.deadline(first.days) is some(end)
      and periods[0] == (Period.before(end), values.initial)
    invariant every i in 0..at {
      arrival.deadline(values.steps[i].days) is some(start)
        and periods[i + 1] == (Period.from(start), values.steps[i].value)
    }

    periods.push((:from(deadline(arrival, step.days)), step.value))
  }

  prove every now: Moment {
    every index in 0..periods.size {
      if applies(periods, index, arrival, now) {
        periods[index].1 == values.at(arrival.notice(now))
      }
    }
  } by {
    schedule.lasts_until_next_step(values, arrival.notice(now))
    prove every i, step in values.steps {
      periods[i + 1].0 is :from(start)
        and (now >= arrival.moment_of(start)) == schedule.is_reached(step.days, arrival.notice(now))
    }
  }

  periods
}

fn deadline(arrival: Arrival, days: Days) -> LocalTime {
  arrival.deadline(days) else fail OffCalendar { days }
}
