// A slow model of what `explain` and `compare` print for one stay.
import ./model { Code, Day, Event, Prices, Refusal, amount, charge, furthest_deadline }
import ./model_calendar { AtHotel }

pub fn explanation(arrival: any AtHotel, rooms: [(Code, Prices)]) -> Text {
  total = rooms.sum(((_, prices)) => prices.total())
  report(arrival, rooms.map(((code, _)) => code), total, event => {
    cents = rooms.sum(((code, prices)) => charge(code, prices, event))
    if cents == 0 { return "is free" }
    "costs {amount(cents)}{if cents == total { ", the full price" } else { "" }}"
  })
}

pub fn comparison(arrival: any AtHotel, first: Code, second: Code, prices: Prices) -> Text {
  var costs_less = false, costs_more = false
  charges = report(arrival, [first, second], prices.total(), event => {
    a = charge(first, prices, event)
    b = charge(second, prices, event)
    if a == b {
      return if a == 0 { "is free under both" } else { "costs {amount(a)} under both" }
    }

    if a < b { costs_less = true } else { costs_more = true }
    "costs {amount(a)} under the first and {amount(b)} under the second"
  })

  verdict = match (costs_less, costs_more) {
    (false, false) => "The two policies always cost the same for this stay."
    (true, false) => "The first policy is more generous for this stay."
    (false, true) => "The second policy is more generous for this stay."
    (true, true) => "Neither policy is more generous for this stay: each sometimes costs less."
  }

  "{charges}\n\n{verdict}"
}

// What both commands print, which has a line for each deadline at which `describe` says something
// new.
fn report(arrival: any AtHotel, codes: [Code], total: Int, describe: fn(Event) -> Text) -> Text {
  if arrival.refusal() is some(message) { fail Refusal { message } }
  arrives = arrival.shown(0) else panic("an arrival is in the years 0 to 9999")
  var opening = "At any time", changes = ""
  var so_far = describe(:cancel(furthest_deadline + 1))
  for day in model.deadlines(codes) {
    // Nobody can cancel between two deadlines that are the same moment.
    if day > 0
        and model.deadlines(codes).has(Day(day - 1))
        and arrival.shown(day) is some(start)
        and arrival.shown(day - 1) == start {
      continue
    }

    if describe(:cancel(day)) == so_far { continue }
    so_far = describe(:cancel(day))
    date = arrival.shown(day)
      else fail Refusal { message: "the deadline {day}D is before the year 0" }
    if changes.is_empty() { opening = "Before {date}" }
    changes += "From {date}, cancelling {describe(:cancel(day))}.\n"
  }

  """
    Arrival is on {arrives}. All times are the hotel's ({arrival.clock_name()}).
    The stay costs {amount(total)}.

    {opening}, cancelling {describe(:cancel(furthest_deadline + 1))}.
    {changes}Not showing up {describe(:no_show)}.
    """
}
