// What giving up one room or several costs, with any notice or by not showing up.
import ./money { Amount }
import ./policy { Occasion, Policy }
import ./schedule { Schedule }
import ./stay { Stay }

pub data Room { policy: Policy, stay: Stay }

pub spec fn Room.cost(self, occasion: Occasion) -> Amount {
  @stay.charge(@policy.penalty(occasion))
}

pub type Timeline {
  pub readonly price: Amount,
  pub readonly cancellation: Schedule<Amount>,
  pub readonly no_show: Amount,
}
  // Nobody is charged more than the price of the stay.
  claim every occasion: Occasion { @cost(occasion) <= @price }

pub spec fn Timeline.cost(self, occasion: Occasion) -> Amount {
  match occasion {
    :cancellation(notice) => @cancellation.at(notice)
    :no_show => @no_show
  }
}

pub fn Room.timeline(self) -> Timeline {
  claim result.price == @stay.price
  claim every occasion: Occasion { result.cost(occasion) == @cost(occasion) }

  Timeline {
    price: @stay.price,
    cancellation: @policy.cancellation.map(penalty => @stay.charge(penalty)),
    no_show: @stay.charge(@policy.no_show),
  }
}

// The timeline for giving up all the rooms at once. It's none if their prices are too large to add
// up.
pub fn merge(rooms: [Room]) -> Timeline? {
  claim (result is none) == (rooms.sum(room => room.stay.price).units > Int.max_value())
  claim if result is some(merged) {
    merged.price == rooms.sum(room => room.stay.price) and every occasion: Occasion {
      merged.cost(occasion) == rooms.sum(room => room.cost(occasion))
    }
  }

  var merged = Timeline { price: 0, cancellation: schedule.constant<Amount>(0), no_show: 0 }
  for added in rooms { merged = try merged.plus(added.timeline()) }

  merged
}

fn Timeline.plus(self, other: Timeline) -> Timeline? {
  claim result?.price == @price.checked_add(other.price)
  claim if result is some(both) {
    every occasion: Occasion {
      both.cost(occasion) == @cost(occasion) + other.cost(occasion)
    }
  }

  // No charge is above its price, so if the prices can be added then so can the charges.
  price = try @price.checked_add(other.price)
  prove @cost(:no_show) + other.cost(:no_show) <= price
  prove every notice: Duration {
    @cost(:cancellation(notice)) + other.cost(:cancellation(notice)) <= price
  }

  pairs = @cancellation.zip(other.cancellation)
  proof schedule.every_value_is_used(pairs)
  prove pairs.initial.0 + pairs.initial.1 <= price
  prove every step in pairs.steps { step.value.0 + step.value.1 <= price }
  Timeline {
    price,
    cancellation: pairs.map(((ours, theirs)) => Amount(ours + theirs)),
    no_show: @no_show + other.no_show,
  }
}
