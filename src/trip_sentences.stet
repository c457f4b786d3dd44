// Puts a trip into plain sentences. The traveler's clock comes in only here, to show each moment.
import ./booking { Booking, State }
import ./trip { ChangeGroup, Total, Trip }
import ./wall_clock { Reading, WallClock }
import ./wording { clock_name, cost }

// A time that would be printed is outside the years 0 to 9999.
pub data TimeOffCalendar {}

// If there's a moment to quote for, the quote replaces all that happens up to and including it.
pub fn report(trip: Trip, mine: WallClock, quote_for: Moment?) -> List<Text> {
  groups = if quote_for is some(now) { trip.change_groups_after(now) } else { trip.change_groups() }
  var lines = introduction(trip, mine)
  if quote_for is some(now) {
    lines.append(quote_lines(trip, now, mine))
  } else {
    lines.push(opening_line(trip, groups[0].moment, mine))
  }

  for group in groups { lines.append(change_lines(trip, group, mine)) }

  lines.push("")
  lines + trip.bookings.map(booked => no_show_line(booked))
}

fn introduction(trip: Trip, mine: WallClock) -> List<Text> {
  times = "Times are yours ({clock_name(mine)}), or the hotel's after its name."
  var lines: List<Text> = ["The trip costs {trip.price}. {times}"]
  for booked in trip.bookings {
    arrives = time_in_words(booked.arrival.reading())
    lines.push("{booked.name}: arrival is on {arrives}. The stay costs {booked.charges.price}.")
  }

  lines.push("")
  lines
}

// The total before anything has changed.
fn opening_line(trip: Trip, end: Moment, mine: WallClock) -> Text {
  "Before {time_in_words(mine.reading_at(end))}, {total_in_words(trip, trip.first_quote().total)}."
}

// The total at this moment, and beneath it every booking.
fn quote_lines(trip: Trip, now: Moment, mine: WallClock) -> List<Text> {
  claim if succeeds {
    result.size == 1 + trip.bookings.size and every i, booked in trip.bookings {
      result[1 + i] == "  {booked.name}: {state_in_words(booked, booked.state(now))}."
    }
  }

  quote = trip.quote(now)
  var lines: List<Text> = [
    "On {time_in_words(mine.reading_at(now))}, {total_in_words(trip, quote.total)}.",
  ]
  for index, booked in trip.bookings {
    lines.push("  {booked.name}: {state_in_words(booked, quote.states[index])}.")
  }

  lines
}

// The new total, and beneath it each booking that changes.
fn change_lines(trip: Trip, group: ChangeGroup, mine: WallClock) -> List<Text> {
  proved require every change in group.changes {
    trip.is_true(change) and change.moment() == group.moment
  }

  // My time and each hotel's beneath it name the same moment.
  claim if succeeds {
    every change in group.changes {
      mine.reading_at(group.moment).moment() == change.to.start.moment()
    }
  }

  var lines: List<Text> = [
    "From {time_in_words(mine.reading_at(group.moment))}, {total_in_words(trip, group.total)}.",
  ]
  for change in group.changes {
    booked = trip.bookings[change.index]
    start = time_in_words(change.to.start)
    lines.push("  {booked.name}: from {start}, {state_in_words(booked, change.to.state)}.")
  }

  lines
}

const too_late = "it's too late to cancel"

fn total_in_words(trip: Trip, total: Total) -> Text {
  // Nobody is told that it's free when it isn't, or that it's too late while a booking is open.
  claim if result is "cancelling is free" | "cancelling the rest is free" { total.charge == 0 }
  claim (result == too_late) == (total.closed == trip.bookings.size)

  if total.closed == trip.bookings.size { return too_late }
  if total.closed == 0 { return "cancelling {cost(total.charge, trip.price)}" }
  if total.charge == 0 {
    "cancelling the rest is free"
  } else {
    "cancelling the rest costs {total.charge}"
  }
}

fn state_in_words(booked: Booking, state: State) -> Text {
  claim (result == "cancelling is free") == (state == :open(0))
  claim (result == too_late) == (state == :closed)

  match state {
    :open(charge) => "cancelling {cost(charge, booked.charges.price)}"
    :closed => too_late
  }
}

fn no_show_line(booked: Booking) -> Text {
  "{booked.name}: not showing up {cost(booked.charges.no_show, booked.charges.price)}."
}

fn time_in_words(reading: Reading) -> Text {
  if not reading.shown.has_date() { fail TimeOffCalendar {} }
  wording.with_offset(reading)
}
