// A slow model of a trip, which works out every booking from scratch at each moment. Its times are
// in seconds from the start of one date, on which one zone's clocks change.
import ./model { Code, Prices, Refusal, amount }
import ./model_calendar { Date, hours_and_minutes }
import ./model_zones { WallClock, DaysAfter, TimeOfDay, day }

// Offsets that are near the zone's own make deadlines coincide.
type Hours = Int where -1 <= it <= 1
type Minutes = Int where -1439 <= it <= 1439
type Place = in_the_zone | hours_from_it(Hours) | at_offset(Minutes)

data When { days_after: DaysAfter, time: TimeOfDay }
data Hotel { place: Place, arrives: When, rooms: List<(Code, Prices)> } where 1 <= rooms.size <= 3

// This is drawn once, and tried at each change of the clocks and at both ends of the calendar.
pub data Plan { year: model_zones.Year, hotels: List<Hotel>, mine: Place, quote: When? }
  where 1 <= hotels.size <= 4

type Booking { name: Text, clock: WallClock, arrives: Int, rooms: List<(Code, Prices)> }
pub type Trip { bookings: List<Booking>, mine: WallClock, quote: Int? }

pub fn Plan.trips(self) -> List<Trip> {
  ends = [Date { year: 0, month: 1, day: 3 }, Date { year: 9999, month: 12, day: 25 }].map(
    date => WallClock { name: "Etc/GMT+5", date, at: day / 2, before: -18_000, after: -18_000 }
  )
  (model_zones.changing_clocks(@year) + ends).map(near => @trip(near))
}

fn Plan.trip(self, near: WallClock) -> Trip {
  var bookings = List<Booking>()
  for index, hotel in @hotels {
    bookings.push(Booking {
      name: "Hotel {9 - index}",
      clock: hotel.place.clock(near),
      arrives: near.time(hotel.arrives.days_after, hotel.arrives.time),
      rooms: hotel.rooms.map(((code, prices)) => (code.within(6), prices)),
    })
  }

  quote = @quote.map(when => near.time(when.days_after, when.time))
  Trip { bookings, mine: @mine.clock(near), quote }
}

// A fixed offset is a clock that changes by nothing, and whose name is the offset.
fn Place.clock(self, near: WallClock) -> WallClock {
  minutes = match self {
    :in_the_zone => return near
    :hours_from_it(hours) => near.before / 60 + 60 * hours
    :at_offset(any_offset) => Int(any_offset)
  }

  name = "{if minutes < 0 { "-" } else { "+" }}{hours_and_minutes(minutes.abs())}"
  WallClock { ..near, name, before: minutes * 60, after: minutes * 60 }
}

// Every booking's first room comes before any booking's second.
pub fn Trip.file(self) -> Text {
  var text = ""
  for room in 0..3 {
    for booking in @bookings {
      (code, prices) = booking.rooms.get(room) else continue
      hotel = "{booking.name}, {booking.clock.typed(booking.arrives)}, {booking.clock.name}"
      text.add("{hotel}, {code.argument()}, {prices.argument()}\n")
    }
  }

  text
}

pub fn Trip.options(self) -> Text {
  option = if @mine.name.has('/') { "--zone" } else { "--offset" }
  "{option} {@mine.name}{@quote.map(time => " --at {@mine.typed(time)}") else ""}"
}

fn Booking.price(self) -> Int { @rooms.sum(((_, prices)) => prices.total()) }

fn Booking.charge(self, event: model.Event) -> Int {
  @rooms.sum(((code, prices)) => model.charge(code, prices, event))
}

fn Booking.deadline(self, days: Int) -> Int { @clock.first_reaches(@arrives - days * day) }

fn Booking.closes(self) -> Int { @clock.first_reaches((@arrives.floor_div(day) + 1) * day) }

const days_out = [0, 1, 2, 3, 4, 5, 6]

// It's none once the booking has closed.
fn Booking.cancelling(self, now: Int) -> Int? {
  if now >= @closes() { return none }
  @charge(:cancel(days_out.first_where(days => @deadline(days) <= now) else 7))
}

fn cost(cents: Int, full_price: Int?) -> Text {
  if cents == 0 { return "is free" }
  "costs {amount(cents)}{if cents == full_price { ", the full price" } else { "" }}"
}

fn Booking.in_words(self, now: Int) -> Text {
  cents = @cancelling(now) else return "it's too late to cancel"
  "cancelling {cost(cents, @price())}"
}

fn Trip.price(self) -> Int { @bookings.sum(booking => booking.price()) }

fn Trip.in_words(self, now: Int) -> Text {
  open = @bookings.filter_map(booking => booking.cancelling(now))
  if open.is_empty() { return "it's too late to cancel" }
  if open.size < @bookings.size { return "cancelling the rest {cost(open.sum(), none)}" }
  "cancelling {cost(open.sum(), @price())}"
}

fn Trip.changing(self, now: Int) -> List<Booking> {
  @bookings.filter(booking => booking.cancelling(now) != booking.cancelling(now - 1))
}

fn shown(on: WallClock, now: Int) -> Text {
  on.printed(now) else fail Refusal { message: "the trip has a time outside the years 0 to 9999" }
}

fn Trip.quoted_moment(self) -> Int? {
  time = try @quote
  problem = match @mine.shows(time) {
    [only] => return only
    [] => "your clock skips it"
    else => "your clock shows it twice, so give now, or a time that it shows once"
  }

  fail Refusal { message: "can't use the time \"{@mine.typed(time)}\": {problem}" }
}

pub fn Trip.report(self) -> Text {
  quoted = @quoted_moment()
  for index, booking in @bookings {
    if not booking.clock.shows(booking.arrives).is_empty() { continue }
    problem = "\"{booking.clock.typed(booking.arrives)}\": the hotel's clocks skip that time"
    fail Refusal { message: "line {index + 1}: can't use the arrival {problem}" }
  }

  mine = if @mine.name.has('/') { @mine.name } else { "UTC{@mine.name}" }
  var text = "The trip costs {amount(@price())}. "
  text.add("Times are yours ({mine}), or the hotel's after its name.\n")
  for booking in @bookings {
    text.add("{booking.name}: arrival is on {shown(booking.clock, booking.deadline(0))}. ")
    text.add("The stay costs {amount(booking.price())}.\n")
  }

  candidates =
    @bookings.flat_map(booking => days_out.map(days => booking.deadline(days)) + [booking.closes()])
  moments = Set.of(candidates).keys().filter(now => not @changing(now).is_empty()).sorted()
  if quoted is some(now) {
    text.add("\nOn {shown(@mine, now)}, {@in_words(now)}.\n")
    for booking in @bookings { text.add("  {booking.name}: {booking.in_words(now)}.\n") }
  } else {
    text.add("\nBefore {shown(@mine, moments[0])}, {@in_words(moments[0] - 1)}.\n")
  }

  for now in moments {
    if quoted is some(earlier) and now <= earlier { continue }
    text.add("From {shown(@mine, now)}, {@in_words(now)}.\n")
    for booking in @changing(now) {
      text.add("  {booking.name}: from {shown(booking.clock, now)}, {booking.in_words(now)}.\n")
    }
  }

  for booking in @bookings {
    no_show = cost(booking.charge(:no_show), booking.price())
    text.add("\n{booking.name}: not showing up {no_show}.")
  }

  text
}
