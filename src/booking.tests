import time
import ./samples { book_room }

fn Booking.dated(self) -> List<(Text, State)> {
  @new_states().map(new_state => (new_state.start.shown.format("%F %R"), new_state.state))
}

fn in_utc(text: Str) -> Moment { time.parse("{text}Z") else panic("that's a time") }

test "a booking has each charge in turn, and closes when the arrival's date has passed" {
  expect book_room("2027-11-02T15:00", "Europe/Paris", "7D1N_3D50P_0D100P").dated() == [
    ("2027-10-26 15:00", :open(100)),
    ("2027-11-02 15:00", :open(200)),
    ("2027-11-03 00:00", :closed),
  ]
}

test "a state begins at its very moment" {
  paris = book_room("2027-11-02T15:00", "Europe/Paris", "7D1N")
  expect paris.state_at(in_utc("2027-10-26T12:59:59")) == :open(0)
  expect paris.state_at(in_utc("2027-10-26T13:00:00")) == :open(100)
  expect paris.state_at(in_utc("2027-11-02T22:59:59")) == :open(100)
  expect paris.state_at(in_utc("2027-11-02T23:00:00")) == :closed
}

test "an arrival at midnight has the whole of the day that begins" {
  expect book_room(each("2027-11-02T24:00", "2027-11-03T00:00"), "Europe/Paris", "NS1N").dated()
    == [("2027-11-04 00:00", :closed)]
}

test "a booking closes at the jump if midnight is skipped" {
  expect book_room("2027-09-04T15:00", "America/Santiago", "NS1N").dated()
    == [("2027-09-05 01:00", :closed)]
  expect book_room("2011-12-29T15:00", "Pacific/Apia", "NS1N").dated()
    == [("2011-12-31 00:00", :closed)]
}

test "a booking stays open through a last hour that's repeated" {
  // Santiago goes back from 24:00 to 23:00, at 03:00 in UTC.
  santiago = book_room("2027-04-03T15:00", "America/Santiago", "NS1N")
  expect santiago.state_at(in_utc("2027-04-04T03:59:59")) == :open(0)
  expect santiago.state_at(in_utc("2027-04-04T04:00:00")) == :closed
}

test "a booking stays closed when the clock goes back into the arrival's date" {
  // St John's went back from 00:01 to 23:01, at 02:31 in UTC.
  st_johns = book_room("2006-10-28T15:00", "America/St_Johns", "NS1N")
  expect st_johns.state_at(in_utc("2006-10-29T02:29:59")) == :open(0)
  expect st_johns.state_at(in_utc("2006-10-29T{each("02:30", "02:31", "03:00")}:00")) == :closed
}

test "a charge that's replaced as it begins isn't a change" {
  // Samoa skipped 30 December 2011, so that 2D and 1D are the same moment.
  expect book_room("2012-01-01T00:00", "Pacific/Apia", "2D100P_1D1N").dated()
    == [("2011-12-31 00:00", :open(100)), ("2012-01-02 00:00", :closed)]
}
