import time
import zone
import ./samples { book_room }

// The second hotel is an hour ahead. On 7 May one charge falls just as the other rises.
fn two_hotels() -> Trip {
  Trip.of([
    book_room("2027-05-10T14:00", "Z", "7D1N_3D50P", "100"),
    book_room("2027-05-10T15:00", "+01:00", "3D50P_1D100P", "100"),
  ]) else panic("the prices are small")
}

test "each moment at which a booking changes has one group, even if the total stays the same" {
  groups = two_hotels()
    .change_groups()
    .map(
      group => (
        zone.format("%F %R", group.moment),
        group.changes.map(change => change.index),
        group.total,
      )
    )
  expect groups == [
    ("2027-05-03 14:00", [0], Total { charge: 100, closed: 0 }),
    ("2027-05-07 14:00", [0, 1], Total { charge: 100, closed: 0 }),
    ("2027-05-09 14:00", [1], Total { charge: 150, closed: 0 }),
    ("2027-05-10 23:00", [1], Total { charge: 50, closed: 1 }),
    ("2027-05-11 00:00", [0], Total { charge: 0, closed: 2 }),
  ]
}

test "a quote has every booking's state, and a closed one leaves the total" {
  quote = two_hotels().quote(time.parse("2027-05-10T23:00:00Z") else panic("that's a time"))
  expect quote.states == [:open(50), :closed]
  expect quote.total == Total { charge: 50, closed: 1 }
}

test "a trip's price has to fit, and then so does every total" {
  nearly_all = book_room("2027-05-10T14:00", "Z", "7D100P_3D99P", "92233720368547758.06")
  expect Trip.of([nearly_all, book_room("2027-05-10T14:00", "Z", "7D1N", "0.02")]) is none

  largest = Trip.of([nearly_all, book_room("2027-05-10T14:00", "Z", "7D1N", "0.01")])
    else panic("it just fits")
  expect largest.change_groups()[0].total.charge == 92233720368547758.07
}
