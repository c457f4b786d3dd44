// What giving up a booking costs, at every moment.
import ./money { Amount }
import ./policy { Occasion, Policy }
import ./schedule { Schedule }
import ./stay { Stay }

pub data Room { policy: Policy, stay: Stay }

pub spec fn Room.cost(self, occasion: Occasion) -> Amount {
  @stay.charge(@policy.penalty(occasion))
}

pub type Timeline {
  pub readonly price: Amount,
  pub readonly cancellation: Schedule<Amount>,
  pub readonly no_show: Amount,
}
  // Nobody is charged more than the price of the stay.
  claim every occasion: Occasion { @cost(occasion) <= @price }

pub spec fn Timeline.cost(self, occasion: Occasion) -> Amount {
  match occasion {
    :cancellation(notice) => @cancellation.at(notice)
    :no_show => @no_show
  }
}

pub fn Room.timeline(self) -> Timeline {
  claim result.price == @stay.price
  claim every occasion: Occasion { result.cost(occasion) == @cost(occasion) }

  Timeline {
    price: @stay.price,
    cancellation: @policy.cancellation.map(penalty => @stay.charge(penalty)),
    no_show: @stay.charge(@policy.no_show),
  }
}
