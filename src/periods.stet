// Dates a schedule on the hotel's clock.
import ./arrival { Arrival }
import ./schedule { Days, Schedule }
import ./thinning
import ./wall_clock { Reading }

// When a value applies. One that's `from` a date lasts until a later one takes over.
pub type Period = always | before(Reading) | from(Reading)

// This deadline is before the year 0, so it has no date.
pub data DeadlineTooEarly { days: Days }

// Whether a traveler who has only the dates to go by would pick this period at the moment `now`.
pub spec fn applies<T: Equal + Plain>(periods: [(Period, T)], index: Int, now: Moment) -> Bool {
  0 <= index < periods.size and match periods[index].0 {
    :always => true
    :before(end) => now < end.moment()
    :from(start) => now >= start.moment() and every later in index + 1..periods.size {
      if periods[later].0 is :from(next) { now < next.moment() }
    }
  }
}

// Pairs each of a schedule's values with the period in which it applies.
pub fn of<T: Equal + Plain>(arrival: Arrival, values: Schedule<T>) -> List<(Period, T)> {
  claim fails == any step in values.steps { not arrival.has_date(step.days) }

  // At every moment some period applies, and it has the schedule's value for that moment.
  claim if succeeds {
    every now: Moment {
      any index in 0..result.size { applies(result, index, now) }
    }
  }

  claim if succeeds {
    every now: Moment {
      every index in 0..result.size {
        if applies(result, index, now) { result[index].1 == values.at(arrival.notice(now)) }
      }
    }
  }

  // Each later period applies from its own date, at which the value really changes.
  claim if succeeds {
    every index in 1..result.size {
      result[index].0 is :from(start)
        and applies(result, index, start.moment())
        and result[index].1 != result[index - 1].1
    }
  }

  // Each date is what the hotel's clock shows, with the offset that's in force at that moment.
  claim if succeeds {
    every period in result {
      if period.0 is :before(reading) | :from(reading) {
        reading.offset == arrival.clock.offset_at(reading.moment())
      }
    }
  }

  if values.steps.first() is some(furthest) and not arrival.has_date(furthest.days) {
    fail DeadlineTooEarly { days: furthest.days }
  }

  in_force = thinning.in_force(arrival, values)
  first = in_force.steps.first() else return [(:always, in_force.initial)]
  var periods: List<(Period, T)> = [(:before(arrival.deadline(first.days)), in_force.initial)]
  for at, step in in_force.steps {
    invariant periods.size == at + 1
    invariant periods[0] == (Period.before(arrival.deadline(first.days)), in_force.initial)
    invariant every i in 0..at {
      periods[i + 1]
        == (Period.from(arrival.deadline(in_force.steps[i].days)), in_force.steps[i].value)
    }

    periods.push((:from(arrival.deadline(step.days)), step.value))
  }

  prove every now: Moment {
    every index in 0..periods.size {
      if applies(periods, index, now) { periods[index].1 == in_force.at(arrival.notice(now)) }
    }
  } by {
    schedule.lasts_until_next_step(in_force, arrival.notice(now))
    prove every i, step in in_force.steps {
      periods[i + 1].0 is :from(start)
        and (now >= start.moment()) == schedule.is_reached(step.days, arrival.notice(now))
    }
  }

  prove every now: Moment {
    any index in 0..periods.size { applies(periods, index, now) }
  } by {
    spec latest = in_force.steps.find_last_where(step => arrival.begins(step.days) <= now)
    prove applies(periods, if latest is some(at) { at + 1 } else { 0 }, now)
  }

  periods
}
