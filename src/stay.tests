fn stay(nights: [Amount]) -> Stay { Stay.of(nights) else panic("the prices are small") }

const largest: Amount = 92233720368547758.07

test "nights are charged from the first, up to the whole stay" {
  three_nights = stay([100, 250, 80.50])
  expect three_nights.charge(:free) == 0
  expect three_nights.charge(:nights(1)) == 100
  expect three_nights.charge(:nights(2)) == 350
  expect three_nights.charge(:nights(each(3, 4, Int.max_value()))) == 430.50
}

test "a percentage is rounded once, to the nearest cent, and half a cent goes up" {
  expect stay([100.01]).charge(:percent(50)) == 50.01
  expect stay([100.01]).charge(:percent(49)) == 49
  expect stay([0.01, 0.01]).charge(:percent(50)) == 0.01
}

test "an amount is charged once, up to the whole stay" {
  two_nights = stay([100, 50.50])
  expect two_nights.charge(:amount(0.01)) == 0.01
  expect two_nights.charge(:amount(150.49)) == 150.49
  expect two_nights.charge(:amount(each(150.50, 150.51, largest))) == 150.50
  expect stay([0, 0]).charge(:amount(25)) == 0
}

test "the largest price is still exact" {
  expect stay([largest]).charge(:percent(100)) == largest
  expect stay([largest]).charge(:percent(50)) == 46116860184273879.04
  expect Stay.of([largest, 0.01]) is none
}
