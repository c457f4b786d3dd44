// Several bookings, and what cancelling them all costs. It's all in moments, and knows nothing of
// the traveler's clock.
import ./booking { Booking, Change, State }
import ./money { Amount }

pub type Trip { pub readonly bookings: List<Booking>, pub readonly price: Amount }
  claim @price == @bookings.sum(booked => booked.charges.price)

// Returns none if the prices are too large to add up.
pub fn Trip.of(take bookings: List<Booking>) -> Trip? {
  claim (result is none)
    == ((old bookings).sum(booked => booked.charges.price).units > Int.max_value())
  claim if result is some(trip) { identical(trip.bookings, old bookings) }

  var price: Amount = 0
  for booked in bookings { price = try price.checked_add(booked.charges.price) }

  Trip { bookings, price }
}

// The charge for all the open bookings, and how many have closed.
pub data Total { charge: Amount, closed: Size }

// Every booking's state at one moment, in the trip's order.
pub type Quote { pub readonly states: List<State>, pub readonly total: Total }
  claim @total.charge == @states.sum(state => state.charge())
  claim @total.closed == @states.count(state => state == :closed)

fn Quote.of(take states: List<State>) -> Quote {
  total = Total {
    charge: states.sum(state => state.charge()),
    closed: states.count(state => state == :closed),
  }

  Quote { states, total }
}

// This adjusts the total, so that a long trip isn't added up again at every change.
fn Quote.set(edit self, index: Size, state: State) {
  earlier = replace(edit @states[index], state)
  @total.charge = @total.charge - earlier.charge() + state.charge()
  if earlier == :closed { @total.closed -= 1 }
  if state == :closed { @total.closed += 1 }
}

pub fn Trip.quote(self, now: Moment) -> Quote {
  Quote.of(@bookings.map(booked => booked.state_at(now)))
}

// The quote before anything has changed.
pub fn Trip.first_quote(self) -> Quote { Quote.of(@bookings.map(booked => booked.first_state())) }

// A change to the booking at this index.
pub data Event { index: Size, change: Change }

fn Event.moment(self) -> Moment { @change.start.moment() }

// A moment at which some bookings change, and the total from then on.
pub data Turn { moment: Moment, events: List<Event>, total: Total }

// The turns are in true order, and each one's events are in the trip's order.
pub fn Trip.turns(self) -> List<Turn> {
  var quote = @first_quote(), turns = List<Turn>()
  for events in @events().chunks_by(event => event.moment()) {
    for event in events { quote.set(event.index, event.change.state) }
    turns.push(Turn { moment: events[0].moment(), events, total: quote.total })
  }

  turns
}

fn Trip.events(self) -> List<Event> {
  var events = List<Event>()
  for index, booked in @bookings {
    for change in booked.changes() { events.push(Event { index, change }) }
  }

  events.sorted_by(event => event.moment())
}
