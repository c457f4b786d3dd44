fn typed(text: Str) -> ClockTime {
  ClockTime.of(zone.parse_iso8601(text)?.local_time() else panic("that's a time"))
}

test "a clock that's ahead of UTC shows a time sooner" {
  six_in_utc = time.parse("2027-03-10T06:00:00Z") else panic("that's a time")
  expect typed("2027-03-10T15:00").moment(9 * 3600) == six_in_utc
  expect ClockTime.at(six_in_utc, 9 * 3600) == typed("2027-03-10T15:00")
}

test "a clock time has a date only in the years 0 to 9999" {
  (last, beyond) = each((typed("0000-01-01T00:00"), -1s), (typed("9999-12-31T23:59:59"), 1s))
  expect last.has_date() and not last.plus(beyond).has_date()
}
