// Why a running total, taken over the bookings' changes in order, is right at every moment.
part of trip

spec fn can_be_added(states: [State]) -> Bool {
  states.sum(state => state.charge()).units <= Int.max_value()
}

spec fn Trip.is_within_prices(self, states: [State]) -> Bool {
  states.size == @bookings.size
    and every i, booked in @bookings { states[i].charge() <= booked.charges.price }
}

proof fn within_the_price(trip: Trip, states: [State]) {
  require trip.is_within_prices(states)
  claim states.sum(state => state.charge()) <= trip.price
}

proof fn states_give_the_total(trip: Trip, quote: Quote, now: Moment) {
  require trip.has_states(quote.states, now)
  claim trip.has_total(quote.total, now)
}

spec fn are_in_order(events: [Event]) -> Bool {
  every i in 0..events.size {
    every j in i..events.size { events[i].moment() <= events[j].moment() }
  }
}

// Whether these events are true, and tell of every change to the first `count` bookings.
spec fn Trip.has_changes_of(self, count: Int, events: [Event]) -> Bool {
  0 <= count <= @bookings.size
    and (count == 0 or events.size > 0)
    and (every event in events { event.index < count and @is_true(event) })
    and (every now: Moment {
      every i in 0..count {
        if every event in events { event.index != i or now < event.moment() } {
          @bookings[i].state(now) == @bookings[i].first_state()
        }
      }
    })
    and every now: Moment {
      every event in events {
        if is_latest(event, events, now) { @bookings[event.index].state(now) == event.change.state }
      }
    }
}

proof fn booking_is_added(trip: Trip, index: Size, changes: [Change], events: [Event]) {
  require index < trip.bookings.size and trip.has_changes_of(index, events)
  require trip.bookings[index].has_changes(changes)
  claim trip.has_changes_of(index + 1, events + changes.map(change => Event { index, change }))

  spec booked = trip.bookings[index]
  spec added = changes.map(change => Event { index, change })
  spec all = events + added
  prove every now: Moment {
    every i, event in added {
      if is_latest(event, all, now) { booked.state(now) == event.change.state }
    }
  } by {
    prove if is_latest(event, all, now) and i + 1 < changes.size {
      now < all[events.size + i + 1].moment()
    }
  }
}

// Whether each booking's state is right from the last event that's done until its own next one.
spec fn Trip.is_up_to_date(self, states: [State], events: [Event], done: Int) -> Bool {
  states.size == @bookings.size and 0 <= done <= events.size and every now: Moment {
    every i, booked in @bookings {
      if (done == 0 or events[done - 1].moment() <= now)
          and every j in done..events.size { events[j].index != i or now < events[j].moment() } {
        states[i] == booked.state(now)
      }
    }
  }
}

proof fn event_is_applied(trip: Trip, states: [State], events: [Event], at: Size) {
  require at < events.size and are_in_order(events) and trip.is_told_by(events)
  require trip.is_true(events[at]) and trip.is_up_to_date(states, events, at)
  claim trip.is_up_to_date(
    states.with_item_at(events[at].index, events[at].change.state),
    events,
    at + 1,
  )

  spec event = events[at]
  prove every now: Moment {
    if event.moment() <= now and every j in at + 1..events.size {
      events[j].index != event.index or now < events[j].moment()
    } {
      is_latest(event, events, now)
    }
  }
}

proof fn total_lasts_until_next_event(trip: Trip, quote: Quote, events: [Event], at: Size) {
  require at < events.size and are_in_order(events)
  require trip.is_up_to_date(quote.states, events, at + 1)
  claim every now: Moment {
    if events[at].moment() <= now and (at + 1 == events.size or now < events[at + 1].moment()) {
      trip.has_total(quote.total, now)
    }
  }
}
