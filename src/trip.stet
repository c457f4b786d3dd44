// Several bookings, and what cancelling them all costs. It's all in moments, and knows nothing of
// the traveler's clock.
part proofs/trip

import ./booking { Booking, Change, State }
import ./money { Amount }

pub type Bookings = List<Booking> where it.size > 0

pub type Trip { pub readonly bookings: Bookings, pub readonly price: Amount }
  claim @price == @bookings.sum(booked => booked.charges.price)

// Returns none if the prices are too large to add up.
pub fn Trip.of(take bookings: Bookings) -> Trip? {
  claim (result is none)
    == ((old bookings).sum(booked => booked.charges.price).units > Int.max_value())
  claim if result is some(trip) { identical(trip.bookings, old bookings) }

  var price: Amount = 0
  for booked in bookings { price = try price.checked_add(booked.charges.price) }

  Trip { bookings, price }
}

// The charge for all the open bookings, and how many have closed.
pub data Total { charge: Amount, closed: Size }

// Whether that's the total at the moment `now`. It's never above the trip's price.
pub spec fn Trip.has_total(self, total: Total, now: Moment) -> Bool {
  total.charge == @bookings.sum(booked => booked.state(now).charge())
    and total.closed == @bookings.count(booked => booked.state(now) == :closed)
    and total.charge <= @price
}

// Every booking's state at one moment, in the trip's order.
pub type Quote { pub readonly states: List<State>, pub readonly total: Total }
  claim @total.charge == @states.sum(state => state.charge())
  claim @total.closed == @states.count(state => state == :closed)

fn Quote.of(take states: List<State>) -> Quote {
  proved require can_be_added(states)
  claim result.states == old states

  total = Total {
    charge: states.sum(state => state.charge()),
    closed: states.count(state => state == :closed),
  }

  Quote { states, total }
}

// This adjusts the total, so that a long trip isn't added up again at every change.
fn Quote.set(edit self, index: Size, state: State) {
  proved require index < @states.size and can_be_added(@states.with_item_at(index, state))
  claim @states == (old @states).with_item_at(index, state)

  earlier = replace(edit @states[index], state)
  @total.charge = @total.charge - earlier.charge() + state.charge()
  if earlier == :closed { @total.closed -= 1 }
  if state == :closed { @total.closed += 1 }
}

pub fn Trip.quote(self, now: Moment) -> Quote {
  claim @has_states(result.states, now)
  claim @has_total(result.total, now)

  states = @bookings.map(booked => booked.state_at(now))
  proof within_the_price(self, states)
  Quote.of(states)
}

pub spec fn Trip.has_states(self, states: [State], now: Moment) -> Bool {
  states.size == @bookings.size and every i, booked in @bookings { states[i] == booked.state(now) }
}

// The quote before anything has changed.
pub fn Trip.first_quote(self) -> Quote {
  claim result.states.size == @bookings.size
  claim every i, booked in @bookings { result.states[i] == booked.first_state() }

  states = @bookings.map(booked => booked.first_state())
  proof within_the_price(self, states)
  Quote.of(states)
}

// A change to the booking at this index.
pub data Event { index: Size, change: Change }

pub fn Event.moment(self) -> Moment { @change.start.moment() }

// Whether it gives its booking's state at that moment, with the offset that the hotel has then.
pub spec fn Trip.is_true(self, event: Event) -> Bool {
  event.index < @bookings.size
    and event.change.state == @bookings[event.index].state(event.moment())
    and event.change.start.offset == @bookings[event.index].arrival.clock.offset_at(event.moment())
}

// Whether no change is missing. At every moment, a booking has the state that its latest event
// gave it, or its first state if it has had none.
pub spec fn Trip.is_told_by(self, events: [Event]) -> Bool {
  every now: Moment {
    every i, booked in @bookings {
      if every event in events { event.index != i or now < event.moment() } {
        booked.state(now) == booked.first_state()
      }
    }
  }
    and every now: Moment {
      every event in events {
        if event.index < @bookings.size and is_latest(event, events, now) {
          @bookings[event.index].state(now) == event.change.state
        }
      }
    }
}

spec fn is_latest(event: Event, events: [Event], now: Moment) -> Bool {
  event.moment() <= now and every other in events {
    if other.index == event.index { other.moment() <= event.moment() or now < other.moment() }
  }
}

// A moment at which some bookings change, and the total from then on.
pub data Turn { moment: Moment, events: List<Event>, total: Total }

// Whether these turns are in true order, with no two at one moment, and each says what happens at
// its very moment and gives the total until the next.
pub spec fn Trip.follows(self, turns: [Turn]) -> Bool {
  (every i in 1..turns.size { turns[i - 1].moment < turns[i].moment })
    and (every turn in turns {
      turn.events.size > 0
        and every event in turn.events { event.moment() == turn.moment and @is_true(event) }
    })
    and every now: Moment {
      every i, turn in turns {
        if turn.moment <= now and (i + 1 == turns.size or now < turns[i + 1].moment) {
          @has_total(turn.total, now)
        }
      }
    }
}

// The turns that are still to come when a quote is given.
pub fn Trip.turns_after(self, quoted: Moment) -> List<Turn> {
  claim @follows(result)
  claim result == @turns().filter(turn => turn.moment > quoted)

  // The quote's total holds until the first of them.
  claim every now: Moment {
    if quoted <= now and (result.is_empty() or now < result[0].moment) {
      @has_total(@quote(quoted).total, now)
    }
  }

  turns = @turns()
  first = turns.find_where(turn => turn.moment > quoted) else turns.size
  prove every i in 0..turns.size {
    every j in i..turns.size { turns[i].moment <= turns[j].moment }
  }

  proof filter_none(turns[..first], turn => turn.moment > quoted)
  proof filter_all(turns[first..], turn => turn.moment > quoted)
  proof filter_join(turns[..first], turns[first..], turn => turn.moment > quoted)
  turns[first..]
}

// Each turn's events are in the trip's order.
pub fn Trip.turns(self) -> List<Turn> {
  claim result.size > 0 and @follows(result)
  claim every now: Moment {
    if now < result[0].moment { @has_total(@first_quote().total, now) }
  }

  claim @is_told_by(result.flat_map(turn => turn.events))

  events = @events()
  var quote = @first_quote(), turns = List<Turn>(), first = 0
  prove every now: Moment {
    if now < events[0].moment() { @has_total(quote.total, now) }
  } by {
    states_give_the_total(self, quote, now)
  }

  for at, event in events {
    invariant 0 <= first <= at and (first == at or at < events.size)
    invariant every i in first..at { events[i].moment() == events[at].moment() }

    // No charge is above its price, so the running total can't overflow.
    invariant @is_within_prices(quote.states)
    invariant @is_up_to_date(quote.states, events, at)
    invariant turns.flat_map(turn => turn.events) == events[..first]
    invariant turns.size == 0 or turns[0].moment == events[0].moment()
    invariant turns.size == 0
      or at == events.size
      or turns[turns.size - 1].moment < events[at].moment()
    invariant every i in 1..turns.size { turns[i - 1].moment < turns[i].moment }
    invariant every turn in turns {
      turn.events.size > 0
        and every done in turn.events { done.moment() == turn.moment and @is_true(done) }
    }

    invariant every now: Moment {
      every i, turn in turns {
        if turn.moment <= now
            and if i + 1 < turns.size {
              now < turns[i + 1].moment
            } else {
              at == events.size or now < events[at].moment()
            } {
          @has_total(turn.total, now)
        }
      }
    }

    proof event_is_applied(self, quote.states, events, at)
    proof within_the_price(self, quote.states.with_item_at(event.index, event.change.state))
    quote.set(event.index, event.change.state)
    if events.get(at + 1)?.moment() != event.moment() {
      proof total_lasts_until_next_event(self, quote, events, at)
      turns.push(Turn { moment: event.moment(), events: events[first..at + 1], total: quote.total })
      first = at + 1
    }
  }

  turns
}

fn Trip.events(self) -> List<Event> {
  claim result.size > 0 and are_in_order(result)
  claim every event in result { @is_true(event) }
  claim @is_told_by(result)

  var events = List<Event>()
  for index, booked in @bookings {
    invariant @has_changes_of(index, events)

    changes = booked.changes()
    proof booking_is_added(self, index, changes, events)
    events.append(changes.map(change => Event { index, change }))
  }

  events.sorted_by(event => event.moment())
}
