// Arrivals, rooms and bookings that several files of tests use.
import ./booking { Booking }
import ./input
import ./timeline { Room }

// These are options of `explain` and `compare`.
pub const in_tokyo = "--arrival 2027-03-10T15:00 --offset +09:00"

// Samoa skipped 30 December 2011, so that 2D and 1D are the same moment.
pub const in_apia = "--arrival 2012-01-01T00:00 --zone Pacific/Apia"

// These are lines of a trip's file.
pub const paris = "Paris, 2027-11-02T15:00, Europe/Paris, 7D1N, 100+100"
pub const tokyo = "Tokyo, 2027-11-09T15:00, +09:00, 3D100P, 120+120"
pub const paris_and_tokyo = "{paris}\n{tokyo}"
pub const oslo_and_lima = """
  Oslo, 2027-11-02T24:00, Europe/Oslo, 1D1N_NS100P, 150+150
  Lima, 2027-11-03T14:00, Etc/GMT+5, 2D30A, 80

  """

pub fn book_room(
  arrives: Str,
  zone_or_offset: Text,
  code: Str,
  prices: Str = "100+100",
) -> Booking {
  clock = if zone_or_offset.has('/') {
    input.read_clock_options(zone_or_offset, none)
  } else {
    input.read_clock_options(none, zone_or_offset)
  }

  room = Room { policy: input.read_policy(code), stay: input.read_stay(prices) }
  Booking { name: "Hotel", arrival: input.read_arrival(arrives, clock), charges: room.timeline() }
}
