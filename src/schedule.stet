// A value, such as a penalty or a charge, that changes at deadlines before the arrival.

// No two dates of the years 0 to 9999 are further apart, so a longer deadline could have no date.
pub const max_days = 3_652_424

// A deadline, in days before the arrival.
pub type Days = Int where 0 <= it <= max_days

// `notice` is how long before the arrival the traveler cancels. It's negative after the arrival.
pub spec fn is_reached(days: Days, notice: Duration) -> Bool { notice <= 24h * days }

pub data Step<T> { days: Days, value: T }

pub type Schedule<T: Equal + Plain> { pub readonly initial: T, pub readonly steps: List<Step<T>> }
  // The steps are in the order in which they're reached.
  claim every i in 0..@steps.size {
    every j in i + 1..@steps.size { @steps[i].days > @steps[j].days }
  }
  // Every step changes the value.
  claim every i, step in @steps {
    step.value != if i == 0 { @initial } else { @steps[i - 1].value }
  }

spec fn value_at<T: Equal + Plain>(initial: T, steps: [Step<T>], notice: Duration) -> T {
  claim result == initial
    or any step in steps { is_reached(step.days, notice) and result == step.value }

  last = steps.last() else return initial
  if is_reached(last.days, notice) { return last.value }
  value_at(initial, steps[..steps.size - 1], notice)
}

// The value of the latest step that has been reached.
pub spec fn Schedule.at(self, notice: Duration) -> T { value_at(@initial, @steps, notice) }

pub fn constant<T: Equal + Plain>(value: T) -> Schedule<T> {
  Schedule { initial: value, steps: [] }
}

fn Schedule.value_after(self, step_count: Size) -> T {
  require step_count <= @steps.size

  if step_count == 0 { @initial } else { @steps[step_count - 1].value }
}

pub fn Schedule.final_value(self) -> T { @value_after(@steps.size) }

// Sets the value from a deadline on. Deadlines have to be given from the earliest to the latest.
pub fn Schedule.set_from(edit self, days: Days, value: T) {
  proved require every step in @steps { step.days > days }
  claim every step in @steps { step.days >= days }
  claim @initial == old @initial and @final_value() == value
  claim every notice: Duration {
    @at(notice) == if is_reached(days, notice) { value } else { (old self).at(notice) }
  }

  if value != @final_value() { @steps.push(Step { days, value }) }
}

// This is inline, so that `convert` only has to be safe for the values that the caller has.
pub inline fn Schedule.map<T: Equal + Plain, U: Equal + Plain>(
  self,
  convert: pure fn(T) -> U,
) -> Schedule<U> {
  claim every notice: Duration { result.at(notice) == convert(@at(notice)) }

  var converted = constant(convert(@initial))
  for at, step in @steps {
    invariant every notice: Duration {
      converted.at(notice) == convert(value_at(@initial, @steps[..at], notice))
    }

    converted.set_from(step.days, convert(step.value))
  }

  converted
}

// Pairs the values that two schedules have at the same moments.
pub fn Schedule.zip(self, other: Schedule<T>) -> Schedule<(T, T)> {
  claim every notice: Duration { result.at(notice) == (@at(notice), other.at(notice)) }

  var pairs = constant((@initial, other.initial)), i = 0, j = 0
  while i < @steps.size or j < other.steps.size {
    invariant 0 <= i <= @steps.size and 0 <= j <= other.steps.size
    invariant every done in pairs.steps {
      (i == @steps.size or done.days > @steps[i].days)
        and (j == other.steps.size or done.days > other.steps[j].days)
    }

    invariant every notice: Duration {
      pairs.at(notice)
        == (
          value_at(@initial, @steps[..i], notice),
          value_at(other.initial, other.steps[..j], notice),
        )
    }

    // Take the earliest deadline that's left, from both schedules if they share it.
    days = max(@steps.get(i)?.days else 0, other.steps.get(j)?.days else 0)
    if @steps.get(i)?.days == days { i += 1 }
    if other.steps.get(j)?.days == days { j += 1 }
    pairs.set_from(days, (@value_after(i), other.value_after(j)))
  }

  pairs
}

// Whether the value passes the test at some moment.
pub fn Schedule.is_ever(self, passes: pure fn(T) -> Bool) -> Bool {
  claim result == any notice: Duration { passes(@at(notice)) }

  proof every_value_is_used(self)
  passes(@initial) or @steps.any(step => passes(step.value))
}

pub proof fn every_value_is_used<T: Equal + Plain>(values: Schedule<T>) {
  claim values.at(24h * (max_days + 1)) == values.initial
  claim every step in values.steps { values.at(24h * step.days) == step.value }

  prove every n in 0..=values.steps.size {
    every i in 0..n {
      value_at(values.initial, values.steps[..n], 24h * values.steps[i].days)
        == values.steps[i].value
    }
  }
}

// A step's value lasts until the next step is reached.
pub proof fn lasts_until_next_step<T: Equal + Plain>(values: Schedule<T>, notice: Duration) {
  spec steps = values.steps
  claim if steps.is_empty() or not is_reached(steps[0].days, notice) {
    values.at(notice) == values.initial
  }

  claim every i, step in steps {
    if is_reached(step.days, notice)
        and (i + 1 == steps.size or not is_reached(steps[i + 1].days, notice)) {
      values.at(notice) == step.value
    }
  }

  prove every n in 0..=steps.size {
    every i in 0..n {
      if is_reached(steps[i].days, notice)
          and (i + 1 == n or not is_reached(steps[i + 1].days, notice)) {
        value_at(values.initial, steps[..n], notice) == steps[i].value
      }
    }
  }
}
