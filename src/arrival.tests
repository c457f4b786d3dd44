import ./input { BadInput, read_arrival }

fn as_text(reading: Reading) -> Text { reading.shown.format("%FT%T") }

fn deadline(text: Str, days: Days) -> Text? {
  arrival = read_arrival(text, :fixed(540))
  if arrival.has_date(days) { as_text(arrival.deadline(days)) } else { none }
}

fn in_paris(text: Str) -> Arrival {
  read_arrival(text, wall_clock.in_zone("Europe/Paris") else panic("Paris has a zone"))
}

test "deadlines cross months, years and leap days" {
  expect deadline("2027-03-10T15:00", 0) == "2027-03-10T15:00:00"
  expect deadline("2027-03-10T15:00", 14) == "2027-02-24T15:00:00"
  expect deadline("2028-03-10T15:00", 14) == "2028-02-25T15:00:00"
  expect deadline("2027-01-01T00:00", 1) == "2026-12-31T00:00:00"
}

test "the ends of the calendar" {
  expect deadline("9999-12-31T23:59", schedule.max_days) == "0000-01-01T23:59:00"
  expect deadline("0000-01-01T00:00", 1) is none
}

test "an arrival that's skipped is refused, and one that comes twice is the first" {
  skipped = "2027-03-28T{each("02:00", "02:59")}"
  expect in_paris(skipped) fails BadInput(bad)
    and bad.message == "can't use the arrival \"{skipped}\": the hotel's clocks skip that time"
  expect in_paris("2027-03-28T03:00").reading().offset == 7200
  expect in_paris("2027-10-31T02:30").reading().offset == 7200
}

test "a 14D deadline in Paris has another offset than the arrival on 28 dates in 2027" {
  dates =
    time.Date { year: 2027, month: 1, day: 1 }.through(time.Date { year: 2027, month: 12, day: 31 })
  arrivals = dates.map(date => in_paris("{date}T15:00"))
  expect arrivals.count(arrival => arrival.deadline(14).offset != arrival.reading().offset) == 28
}
