// Why a schedule's values follow one another at its deadlines on the hotel's clock.
part of thinning

pub proof fn lasts_until_next_deadline<T: Equal + Plain>(arrival: Arrival, values: Schedule<T>) {
  spec steps = values.steps
  claim every now: Moment {
    if steps.is_empty() or now < arrival.begins(steps[0].days) {
      values.at(arrival.notice(now)) == values.initial
    }
  } by {
    schedule.lasts_until_next_step(values, arrival.notice(now))
  }

  claim every now: Moment {
    every i, step in steps {
      if arrival.begins(step.days) <= now
          and (i + 1 == steps.size or now < arrival.begins(steps[i + 1].days)) {
        values.at(arrival.notice(now)) == step.value
      }
    }
  }
}

proof fn every_value_has_a_moment<T: Equal + Plain>(arrival: Arrival, values: Schedule<T>) {
  require are_apart(arrival, values.steps)
  claim values.at(arrival.notice(arrival.begins(max_days) - 1s)) == values.initial
  claim every step in values.steps {
    values.at(arrival.notice(arrival.begins(step.days))) == step.value
  }

  lasts_until_next_deadline(arrival, values)
}
