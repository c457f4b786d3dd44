test "a step that changes nothing is left out" {
  var schedule = constant(0)
  schedule.set_from(30, 0)
  schedule.set_from(14, 5)
  schedule.set_from(7, 5)
  schedule.set_from(0, 0)
  expect schedule.steps == [Step { days: 14, value: 5 }, Step { days: 0, value: 0 }]
}

test "the final value is the last one that was set" {
  var schedule = constant(1)
  expect schedule.final_value() == 1
  schedule.set_from(3, 2)
  expect schedule.final_value() == 2
}
