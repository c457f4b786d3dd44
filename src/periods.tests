import ./input

fn dated(arrives: Str, values: Schedule<Int>) -> List<Text> {
  in_tokyo = input.read_arrival(arrives, :fixed(540))
  of(in_tokyo, values).map(((period, value)) => match period {
    :always => "always {value}"
    :before(end) => "before {end.shown.format("%FT%T")} {value}"
    :from(start) => "from {start.shown.format("%FT%T")} {value}"
  })
}

test "a value that never changes needs no date" {
  expect dated("0000-01-01T00:00", schedule.constant(5)) == ["always 5"]
}

test "each value has the date on which it begins" {
  var values = schedule.constant(0)
  values.set_from(366, 20)
  values.set_from(0, 10)
  expect dated("2029-01-01T03:00", values) == [
    "before 2028-01-01T03:00:00 0",
    "from 2028-01-01T03:00:00 20",
    "from 2029-01-01T03:00:00 10",
  ]
  expect dated("0000-12-31T12:00", values) fails DeadlineTooEarly { days: 366 }
}
