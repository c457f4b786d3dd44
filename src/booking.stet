// The rooms of a trip that share a hotel and an arrival, and what cancelling them costs until the
// arrival's date has passed.
import ./arrival { Arrival }
import ./money { Amount }
import ./timeline { Timeline }
import ./wall_clock { Reading }

pub data Booking { name: Text, arrival: Arrival, charges: Timeline }

// An open booking can be cancelled for a charge. A closed one has been used or missed.
pub type State = open(Amount) | closed

// What a booking adds to a trip's total.
pub fn State.charge(self) -> Amount {
  if self is :open(charge) { charge } else { 0 }
}

// While it's open, it costs what `explain` says.
pub spec fn Booking.state(self, now: Moment) -> State {
  if @arrival.is_past(now) { return :closed }
  :open(@charges.cost(:cancellation(@arrival.notice(now))))
}

// A booking takes on this state as the hotel's clock shows `start`.
pub data Change { start: Reading, state: State }

// The state before the first change.
pub fn Booking.first_state(self) -> State { :open(@charges.cancellation.initial) }

// Each new charge in turn, and then the closing.
pub fn Booking.changes(self) -> List<Change> {
  charges = @arrival.in_force(@charges.cancellation)
  charges.steps.map(step => Change {
    start: @arrival.deadline(step.days),
    state: :open(step.value),
  }) + [Change { start: @arrival.end_of_day(), state: :closed }]
}

pub fn Booking.state_at(self, now: Moment) -> State {
  claim result == @state(now)

  @changes().last_where(change => change.start.moment() <= now)?.state else @first_state()
}
