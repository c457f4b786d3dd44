// Several bookings, and what cancelling them all costs. It's all in moments, and knows nothing of
// the traveler's clock.
part proofs/trip

import ./booking { Booking, NewState, State }
import ./money { Amount }

pub type Bookings = List<Booking> where it.size > 0

pub type Trip { pub readonly bookings: Bookings, pub readonly price: Amount }
  claim @price == @bookings.sum(booked => booked.charges.price)

// Returns none if the prices are too large to add up.
pub fn Trip.of(take bookings: Bookings) -> Trip? {
  claim (result is none)
    == ((old bookings).sum(booked => booked.charges.price).units > Int.max_value())
  claim if result is some(trip) { identical(trip.bookings, old bookings) }

  var price: Amount = 0
  for booked in bookings { price = try price.checked_add(booked.charges.price) }

  Trip { bookings, price }
}

// The charge for all the open bookings, and how many have closed.
pub data Total { charge: Amount, closed: Size }

// Whether that's the total at the moment `now`. It's never above the trip's price.
pub spec fn Trip.has_total(self, total: Total, now: Moment) -> Bool {
  total.charge == @bookings.sum(booked => booked.state(now).charge())
    and total.closed == @bookings.count(booked => booked.state(now) == :closed)
    and total.charge <= @price
}

// Every booking's state at one moment, in the trip's order.
pub type Quote { pub readonly states: List<State>, pub readonly total: Total }
  claim @total.charge == @states.sum(state => state.charge())
  claim @total.closed == @states.count(state => state == :closed)

fn Quote.of(take states: List<State>) -> Quote {
  proved require can_be_added(states)
  claim result.states == old states

  total = Total {
    charge: states.sum(state => state.charge()),
    closed: states.count(state => state == :closed),
  }

  Quote { states, total }
}

// This adjusts the total, so that a long trip isn't added up again at every change.
fn Quote.set(edit self, index: Size, state: State) {
  proved require index < @states.size and can_be_added(@states.with_item_at(index, state))
  claim @states == (old @states).with_item_at(index, state)

  earlier = replace(edit @states[index], state)
  @total.charge = @total.charge - earlier.charge() + state.charge()
  if earlier == :closed { @total.closed -= 1 }
  if state == :closed { @total.closed += 1 }
}

pub fn Trip.quote(self, now: Moment) -> Quote {
  claim @has_states(result.states, now)
  claim @has_total(result.total, now)

  states = @bookings.map(booked => booked.state_at(now))
  proof within_the_price(self, states)
  Quote.of(states)
}

pub spec fn Trip.has_states(self, states: [State], now: Moment) -> Bool {
  states.size == @bookings.size and every i, booked in @bookings { states[i] == booked.state(now) }
}

// The quote before anything has changed.
pub fn Trip.first_quote(self) -> Quote {
  claim result.states.size == @bookings.size
  claim every i, booked in @bookings { result.states[i] == booked.first_state() }

  states = @bookings.map(booked => booked.first_state())
  proof within_the_price(self, states)
  Quote.of(states)
}

// One booking's new state, with that booking's index in the trip.
pub data BookingChange { index: Size, to: NewState }

pub fn BookingChange.moment(self) -> Moment { @to.start.moment() }

// Whether it gives its booking's state at that moment, with the offset that the hotel has then.
pub spec fn Trip.is_true(self, change: BookingChange) -> Bool {
  change.index < @bookings.size
    and change.to.state == @bookings[change.index].state(change.moment())
    and change.to.start.offset == @bookings[change.index].arrival.clock.offset_at(change.moment())
}

// Whether no change is missing. At every moment, a booking has the state that its latest change
// gave it, or its first state if it has had none.
pub spec fn Trip.is_told_by(self, changes: [BookingChange]) -> Bool {
  every now: Moment {
    every i, booked in @bookings {
      if every change in changes { change.index != i or now < change.moment() } {
        booked.state(now) == booked.first_state()
      }
    }
  }
    and every now: Moment {
      every change in changes {
        if change.index < @bookings.size and is_latest(change, changes, now) {
          @bookings[change.index].state(now) == change.to.state
        }
      }
    }
}

spec fn is_latest(change: BookingChange, changes: [BookingChange], now: Moment) -> Bool {
  change.moment() <= now and every other in changes {
    if other.index == change.index { other.moment() <= change.moment() or now < other.moment() }
  }
}

// All the bookings' changes at one moment, and the trip's total from then on.
pub data ChangeGroup { moment: Moment, changes: List<BookingChange>, total: Total }

// Whether these groups are in true order, with no two at one moment, and each says what happens at
// its very moment and gives the total until the next.
pub spec fn Trip.follows(self, groups: [ChangeGroup]) -> Bool {
  (every i in 1..groups.size { groups[i - 1].moment < groups[i].moment })
    and (every group in groups {
      group.changes.size > 0
        and every change in group.changes { change.moment() == group.moment and @is_true(change) }
    })
    and every now: Moment {
      every i, group in groups {
        if group.moment <= now and (i + 1 == groups.size or now < groups[i + 1].moment) {
          @has_total(group.total, now)
        }
      }
    }
}

// The groups that are still to come when a quote is given.
pub fn Trip.change_groups_after(self, quoted: Moment) -> List<ChangeGroup> {
  claim @follows(result)
  claim result == @change_groups().filter(group => group.moment > quoted)

  // The quote's total holds until the first of them.
  claim every now: Moment {
    if quoted <= now and (result.is_empty() or now < result[0].moment) {
      @has_total(@quote(quoted).total, now)
    }
  }

  groups = @change_groups()
  first = groups.find_where(group => group.moment > quoted) else groups.size
  prove every i in 0..groups.size {
    every j in i..groups.size { groups[i].moment <= groups[j].moment }
  }

  proof filter_none(groups[..first], group => group.moment > quoted)
  proof filter_all(groups[first..], group => group.moment > quoted)
  proof filter_join(groups[..first], groups[first..], group => group.moment > quoted)
  groups[first..]
}

// Each group's changes are in the trip's order.
pub fn Trip.change_groups(self) -> List<ChangeGroup> {
  claim result.size > 0 and @follows(result)
  claim every now: Moment {
    if now < result[0].moment { @has_total(@first_quote().total, now) }
  }

  claim @is_told_by(result.flat_map(group => group.changes))

  changes = @booking_changes()
  var quote = @first_quote(), groups = List<ChangeGroup>(), first = 0
  prove every now: Moment {
    if now < changes[0].moment() { @has_total(quote.total, now) }
  } by {
    states_give_the_total(self, quote, now)
  }

  for at, change in changes {
    invariant 0 <= first <= at and (first == at or at < changes.size)
    invariant every i in first..at { changes[i].moment() == changes[at].moment() }

    // No charge is above its price, so the running total can't overflow.
    invariant @is_within_prices(quote.states)
    invariant @is_up_to_date(quote.states, changes, at)
    invariant groups.flat_map(group => group.changes) == changes[..first]
    invariant groups.size == 0 or groups[0].moment == changes[0].moment()
    invariant groups.size == 0
      or at == changes.size
      or groups[groups.size - 1].moment < changes[at].moment()
    invariant every i in 1..groups.size { groups[i - 1].moment < groups[i].moment }
    invariant every group in groups {
      group.changes.size > 0
        and every done in group.changes { done.moment() == group.moment and @is_true(done) }
    }

    invariant every now: Moment {
      every i, group in groups {
        if group.moment <= now
            and if i + 1 < groups.size {
              now < groups[i + 1].moment
            } else {
              at == changes.size or now < changes[at].moment()
            } {
          @has_total(group.total, now)
        }
      }
    }

    proof change_is_applied(self, quote.states, changes, at)
    proof within_the_price(self, quote.states.with_item_at(change.index, change.to.state))
    quote.set(change.index, change.to.state)
    if changes.get(at + 1)?.moment() != change.moment() {
      proof total_lasts_until_next_change(self, quote, changes, at)
      groups.push(ChangeGroup {
        moment: change.moment(),
        changes: changes[first..at + 1],
        total: quote.total,
      })

      first = at + 1
    }
  }

  groups
}

fn Trip.booking_changes(self) -> List<BookingChange> {
  claim result.size > 0 and are_in_order(result)
  claim every change in result { @is_true(change) }
  claim @is_told_by(result)

  var changes = List<BookingChange>()
  for index, booked in @bookings {
    invariant @has_changes_of(index, changes)

    new_states = booked.new_states()
    proof booking_is_added(self, index, new_states, changes)
    changes.append(new_states.map(to => BookingChange { index, to }))
  }

  changes.sorted_by(change => change.moment())
}
