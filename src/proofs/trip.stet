// Why a running total, taken over the bookings' changes in order, is right at every moment.
part of trip

spec fn can_be_added(states: [State]) -> Bool {
  states.sum(state => state.charge()).units <= Int.max_value()
}

spec fn Trip.is_within_prices(self, states: [State]) -> Bool {
  states.size == @bookings.size
    and every i, booked in @bookings { states[i].charge() <= booked.charges.price }
}

proof fn within_the_price(trip: Trip, states: [State]) {
  require trip.is_within_prices(states)
  claim states.sum(state => state.charge()) <= trip.price
}

proof fn states_give_the_total(trip: Trip, quote: Quote, now: Moment) {
  require trip.has_states(quote.states, now)
  claim trip.has_total(quote.total, now)
}

spec fn are_in_order(changes: [BookingChange]) -> Bool {
  every i in 0..changes.size {
    every j in i..changes.size { changes[i].moment() <= changes[j].moment() }
  }
}

// Whether these changes are true, and none is missing for the first `count` bookings.
spec fn Trip.has_changes_of(self, count: Int, changes: [BookingChange]) -> Bool {
  0 <= count <= @bookings.size
    and (count == 0 or changes.size > 0)
    and (every change in changes { change.index < count and @is_true(change) })
    and (every now: Moment {
      every i in 0..count {
        if every change in changes { change.index != i or now < change.moment() } {
          @bookings[i].state(now) == @bookings[i].first_state()
        }
      }
    })
    and every now: Moment {
      every change in changes {
        if is_latest(change, changes, now) { @bookings[change.index].state(now) == change.to.state }
      }
    }
}

proof fn booking_is_added(
  trip: Trip,
  index: Size,
  new_states: [NewState],
  changes: [BookingChange],
) {
  require index < trip.bookings.size and trip.has_changes_of(index, changes)
  require trip.bookings[index].has_new_states(new_states)
  claim trip.has_changes_of(index + 1, changes + new_states.map(to => BookingChange { index, to }))

  spec booked = trip.bookings[index]
  spec added = new_states.map(to => BookingChange { index, to })
  spec all = changes + added
  prove every now: Moment {
    every i, change in added {
      if is_latest(change, all, now) { booked.state(now) == change.to.state }
    }
  } by {
    prove if is_latest(change, all, now) and i + 1 < new_states.size {
      now < all[changes.size + i + 1].moment()
    }
  }
}

// Whether each booking's state is right from the last change that's done until its own next one.
spec fn Trip.is_up_to_date(self, states: [State], changes: [BookingChange], done: Int) -> Bool {
  states.size == @bookings.size and 0 <= done <= changes.size and every now: Moment {
    every i, booked in @bookings {
      if (done == 0 or changes[done - 1].moment() <= now)
          and every j in done..changes.size { changes[j].index != i or now < changes[j].moment() } {
        states[i] == booked.state(now)
      }
    }
  }
}

proof fn change_is_applied(trip: Trip, states: [State], changes: [BookingChange], at: Size) {
  require at < changes.size and are_in_order(changes) and trip.is_told_by(changes)
  require trip.is_true(changes[at]) and trip.is_up_to_date(states, changes, at)
  claim trip.is_up_to_date(
    states.with_item_at(changes[at].index, changes[at].to.state),
    changes,
    at + 1,
  )

  spec change = changes[at]
  prove every now: Moment {
    if change.moment() <= now and every j in at + 1..changes.size {
      changes[j].index != change.index or now < changes[j].moment()
    } {
      is_latest(change, changes, now)
    }
  }
}

proof fn total_lasts_until_next_change(
  trip: Trip,
  quote: Quote,
  changes: [BookingChange],
  at: Size,
) {
  require at < changes.size and are_in_order(changes)
  require trip.is_up_to_date(quote.states, changes, at + 1)
  claim every now: Moment {
    if changes[at].moment() <= now and (at + 1 == changes.size or now < changes[at + 1].moment()) {
      trip.has_total(quote.total, now)
    }
  }
}
