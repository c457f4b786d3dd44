// One room's nightly prices, and what a penalty comes to for them.
import ./money { Amount }
import ./policy { Penalty }

pub type Stay { pub readonly nights: List<Amount>, pub readonly price: Amount }
  claim @price == @nights.sum()

// Returns none if the prices are too large to add up.
pub fn Stay.of(nights: [Amount]) -> Stay? {
  claim (result is none) == (nights.sum().units > Int.max_value())
  claim if result is some(stay) { stay.nights == nights }

  var price: Amount = 0
  for night in nights { price = try price.checked_add(night) }

  Stay { nights, price }
}

pub fn Stay.charge(self, penalty: Penalty) -> Amount {
  claim never panics
  claim 0 <= result <= @nights.sum()
  claim match penalty {
    :free => result == 0
    :nights(count) => result == @nights[..min(count, @nights.size)].sum()
    // This is the nearest cent, and half a cent goes up.
    :percent(percent) => -50 < result.units * 100 - @price.units * percent <= 50
    :amount(amount) => result == if amount <= @price { amount } else { @price }
  }

  match penalty {
    :free => 0
    :nights(count) => @nights.first_items(count).sum()
    :percent(percent) => @price.mul_div(percent, 100, :half_up) else never
    :amount(amount) => min(amount, @price)
  }
}
