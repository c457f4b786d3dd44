fn first_reading(name: Str, target: Str) -> Text? {
  local = (try zone.parse_iso8601(target)).local_time()
  reading = (try in_zone(name)).first_reading(ClockTime.of(local))
  "{reading.shown.format("%F %T")} {reading.offset}"
}

test "offsets" {
  expect parse_offset(each("+09:00", "+0900", "+09")) == 540
  expect parse_offset("-03:30") == -210
  expect parse_offset("-00:30") == -30
  expect parse_offset(each("Z", "+00:00")) == 0
  expect parse_offset(each("", "9", "09:00", "+24:00", "+09:60", "+5.5", "+09:00:30", "Asia/Tokyo"))
    is none
}

test "a zone's name is spelled exactly, and has a slash" {
  expect in_zone(each("Europe/Paris", "America/Argentina/Salta", "US/Eastern")) is not none
  expect in_zone(each("", "EST", "UTC", "Japan", "europe/paris", "Europe/Paris/", "Europe/Lyon"))
    is none
}

test "a skipped time is reached at the jump" {
  expect first_reading("Europe/Paris", "2027-03-28T01:59") == "2027-03-28 01:59:00 3600"
  expect first_reading("Europe/Paris", "2027-03-28T{each("02:00", "02:30", "03:00")}")
    == "2027-03-28 03:00:00 7200"
  expect first_reading("Africa/Monrovia", "1972-01-07T00:10") == "1972-01-07 00:44:30 0"
}

test "a time that comes twice is reached the first time" {
  twice = each("02:00", "02:59")
  expect first_reading("Europe/Paris", "2027-10-31T{twice}") == "2027-10-31 {twice}:00 7200"
  expect first_reading("Europe/Paris", "2027-10-31T03:00") == "2027-10-31 03:00:00 3600"
}

test "a zone has an offset at both ends of the calendar" {
  expect first_reading("Europe/Paris", "0000-01-01T00:00") == "0000-01-01 00:00:00 561"
  expect first_reading("America/New_York", "9999-12-31T23:59") == "9999-12-31 23:59:00 -18000"
}

test "the zone rules are the edition that README.md names" { expect tzdata.version == "2026f" }
