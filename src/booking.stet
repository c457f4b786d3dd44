// The rooms of a trip that share a hotel and an arrival, and what cancelling them costs until the
// arrival's date has passed.
import ./arrival { Arrival }
import ./money { Amount }
import ./schedule
import ./thinning
import ./timeline { Timeline }
import ./wall_clock { Reading }

pub data Booking { name: Text, arrival: Arrival, charges: Timeline }

// An open booking can be cancelled for a charge. A closed one has been used or missed.
pub type State = open(Amount) | closed

// What a booking adds to a trip's total.
pub fn State.charge(self) -> Amount {
  claim if self == :closed { result == 0 } else { self == :open(result) }

  if self is :open(charge) { charge } else { 0 }
}

// While it's open, it costs what `explain` says.
pub spec fn Booking.state(self, now: Moment) -> State {
  claim result.charge() <= @charges.price

  if @arrival.is_past(now) { return :closed }
  :open(@charges.cost(:cancellation(@arrival.notice(now))))
}

// A booking takes on this state as the hotel's clock shows `start`.
pub data Change { start: Reading, state: State }

// The state before the first change.
pub fn Booking.first_state(self) -> State {
  claim result.charge() <= @charges.price

  prove @charges.cost(:cancellation(24h * (schedule.max_days + 1))) <= @charges.price
  :open(@charges.cancellation.initial)
}

// Whether these are the booking's changes, in order.
pub spec fn Booking.has_changes(self, changes: [Change]) -> Bool {
  changes.size > 0
    and (every i in 0..changes.size {
      every j in i + 1..changes.size { changes[i].start.moment() < changes[j].start.moment() }
    })
    // Each state is the booking's from its start until the next change.
    and (every now: Moment {
      if now < changes[0].start.moment() { @state(now) == @first_state() }
    })
    and (every now: Moment {
      every i, change in changes {
        if change.start.moment() <= now
            and (i + 1 == changes.size or now < changes[i + 1].start.moment()) {
          @state(now) == change.state
        }
      }
    })
    // Each really is a change, and has the offset that's in force at that moment.
    and every i, change in changes {
      change.state != (if i == 0 { @first_state() } else { changes[i - 1].state })
        and change.start.offset == @arrival.clock.offset_at(change.start.moment())
    }
}

// Each new charge in turn, and then the closing.
pub fn Booking.changes(self) -> List<Change> {
  claim @has_changes(result)

  charges = thinning.in_force(@arrival, @charges.cancellation)
  proof thinning.lasts_until_next_deadline(@arrival, charges)
  var changes = charges.steps.map(step => Change {
    start: @arrival.deadline(step.days),
    state: :open(step.value),
  })

  changes.push(Change { start: @arrival.end_of_day(), state: :closed })
  changes
}

pub fn Booking.state_at(self, now: Moment) -> State {
  claim result == @state(now)

  @changes().last_where(change => change.start.moment() <= now)?.state else @first_state()
}
