// The rooms of a trip that share a hotel and an arrival, and what cancelling them costs until the
// arrival's date has passed.
import ./arrival { Arrival }
import ./money { Amount }
import ./schedule
import ./thinning
import ./timeline { Timeline }
import ./wall_clock { Reading }

pub data Booking { name: Text, arrival: Arrival, charges: Timeline }

// An open booking can be cancelled for a charge. A closed one has been used or missed.
pub type State = open(Amount) | closed

// What a booking adds to a trip's total.
pub fn State.charge(self) -> Amount {
  claim if self == :closed { result == 0 } else { self == :open(result) }

  if self is :open(charge) { charge } else { 0 }
}

// While it's open, it costs what `explain` says.
pub spec fn Booking.state(self, now: Moment) -> State {
  claim result.charge() <= @charges.price

  if @arrival.is_past(now) { return :closed }
  :open(@charges.cost(:cancellation(@arrival.notice(now))))
}

// A booking takes on this state as the hotel's clock shows `start`.
pub data NewState { start: Reading, state: State }

// The state before any new one.
pub fn Booking.first_state(self) -> State {
  claim result.charge() <= @charges.price

  prove @charges.cost(:cancellation(24h * (schedule.max_days + 1))) <= @charges.price
  :open(@charges.cancellation.initial)
}

// Whether these are the booking's new states, in order.
pub spec fn Booking.has_new_states(self, new_states: [NewState]) -> Bool {
  new_states.size > 0
    and (every i in 0..new_states.size {
      every j in i + 1..new_states.size {
        new_states[i].start.moment() < new_states[j].start.moment()
      }
    })
    // Each state is the booking's from its start until the next.
    and (every now: Moment {
      if now < new_states[0].start.moment() { @state(now) == @first_state() }
    })
    and (every now: Moment {
      every i, new_state in new_states {
        if new_state.start.moment() <= now
            and (i + 1 == new_states.size or now < new_states[i + 1].start.moment()) {
          @state(now) == new_state.state
        }
      }
    })
    // Each really is a change, and has the offset that's in force at that moment.
    and every i, new_state in new_states {
      new_state.state != (if i == 0 { @first_state() } else { new_states[i - 1].state })
        and new_state.start.offset == @arrival.clock.offset_at(new_state.start.moment())
    }
}

// Each new charge in turn, and then the closing.
pub fn Booking.new_states(self) -> List<NewState> {
  claim @has_new_states(result)

  charges = thinning.in_force(@arrival, @charges.cancellation)
  proof thinning.lasts_until_next_deadline(@arrival, charges)
  var new_states = charges.steps.map(step => NewState {
    start: @arrival.deadline(step.days),
    state: :open(step.value),
  })

  new_states.push(NewState { start: @arrival.end_of_day(), state: :closed })
  new_states
}

pub fn Booking.state_at(self, now: Moment) -> State {
  claim result == @state(now)

  @new_states().last_where(new_state => new_state.start.moment() <= now)?.state else @first_state()
}
