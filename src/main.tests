// These tests run the real main on a simulated machine.
import time
import server/scenarios { CommandResult, move_clock, run_command, write_file }
import ./model
import ./model_calendar
import ./model_stay
import ./model_trip
import ./model_zones
import ./samples { paris, tokyo }

fn with_tool(scene: fn()) { scenarios.run(main, autostart: false, scene) }

fn printed(lines: Str) -> CommandResult { CommandResult { stdout: "{lines}\n" } }

fn refused(message: Str) -> CommandResult {
  CommandResult { exit_code: 2, stderr: "cancellation: {message}\n" }
}

// What a command should do, given a model's report or its refusal.
fn as_modeled(report: fn() -> Text fails model.Refusal) -> CommandResult {
  printed(report()) catch refusal { refused(refusal.message) }
}

test "normalize prints a line for each code" with scenarios {
  with_tool(() => {
    expect run_command("normalize ns100p_3d50p_14d1n 7D1N_3D1N")
      == printed("14D1N_3D50P_NS100P\n7D1N_NS1N")
  })
}

test "normalize writes amounts to the cent, and equal ones are the same penalty" with scenarios {
  codes = "3d150a_14d025.5a_7D25.50A 3D150A_3D150.00A_NS0.5A 30D0A_7D1N_1D0.00A 7D50A_3D50P"
  with_tool(() => {
    expect run_command("normalize {codes}") == printed("""
      14D25.50A_3D150.00A_NS150.00A
      3D150.00A_NS0.50A
      7D1N_1D0P_NS0P
      7D50.00A_3D50P_NS50P
      """)
  })
}

test "a bad amount is named, and so are two amounts for one deadline" with scenarios {
  with_tool(() => {
    expect run_command("normalize 3D1.200A")
      == refused(`in the code "3D1.200A", "3D1.200A" isn't a term such as 14D1N, 3D50P or NS100P`)
    expect run_command("normalize 3D150A_3D150.01A")
      == refused(`in the code "3D150A_3D150.01A", 3D has two different penalties`)
  })
}

test "a bad code is named, and nothing else is printed" with scenarios {
  with_tool(() => {
    expect run_command("normalize 7D1N 7D1N_3D150P")
      == refused(`in the code "7D1N_3D150P", "3D150P" is more than 100 percent`)
    expect run_command("normalize 3D1N_3D2N")
      == refused(`in the code "3D1N_3D2N", 3D has two different penalties`)
    expect run_command("normalize NS1N_3D1N_ns02n")
      == refused(`in the code "NS1N_3D1N_ns02n", NS has two different penalties`)
  })
}

const in_tokyo = "--arrival 2027-03-10T15:00 --offset +09:00"

test "explain gives the spec's example in sentences" with scenarios {
  with_tool(() => {
    expect run_command("explain {in_tokyo} --room 14D1N_3D50P_NS100P 120+120+130.50") == printed("""
      Arrival is on Wednesday 10 March 2027 at 15:00. All times are the hotel's (UTC+09:00).
      The stay costs 370.50.

      Before Wednesday 24 February 2027 at 15:00, cancelling is free.
      From Wednesday 24 February 2027 at 15:00, cancelling costs 120.00.
      From Sunday 7 March 2027 at 15:00, cancelling costs 185.25.
      Not showing up costs 370.50, the full price.
      """)
  })
}

test "deadlines have the hotel's date, and a later term may cost less" with scenarios {
  with_tool(() => {
    expect run_command("explain --arrival 2027-03-09T22:30 --offset -03:30 --room 14D1N_3D50P 80")
      == printed("""
        Arrival is on Tuesday 9 March 2027 at 22:30. All times are the hotel's (UTC-03:30).
        The stay costs 80.00.

        Before Tuesday 23 February 2027 at 22:30, cancelling is free.
        From Tuesday 23 February 2027 at 22:30, cancelling costs 80.00, the full price.
        From Saturday 6 March 2027 at 22:30, cancelling costs 40.00.
        Not showing up costs 40.00.
        """)
  })
}

test "a deadline that doesn't change the charge isn't mentioned" with scenarios {
  with_tool(() => {
    expect run_command("explain {in_tokyo} --room 7D1N_NS2N 0+90+90").stdout
      .ends_with("\n\nAt any time, cancelling is free.\nNot showing up costs 90.00.\n")
  })
}

test "explain says which input it can't use" with scenarios {
  with_tool(() => {
    expect run_command("explain {in_tokyo} --room 3D1N 900+1,200")
      == refused(`can't read the price "1,200": write nightly prices as in 120+120+130.50`)
    expect run_command("explain {in_tokyo} --room 3D1N ''")
      == refused(`can't read the price "": write nightly prices as in 120+120+130.50`)
    expect run_command("explain {in_tokyo} --room 3D1N 92233720368547758.07+0.01")
      == refused("the prices are too large to add up")
    expect run_command("explain {in_tokyo} --room 999999D1N 90")
      == refused("the deadline 999999D is before the year 0")
    expect run_command("explain --arrival 2027-03-10 --offset Z --room 3D1N 90") == refused(
      `can't read the arrival "2027-03-10": write a date and time as in 2027-03-10T15:00`
    )
    expect run_command("explain --arrival 2027-03-10T15:00 --offset JST --room 3D1N 90")
      == refused(`can't read the offset "JST": write it as in +09:00 or -03:30`)
  })
}

fn not_one_time(arrival: Str) -> CommandResult {
  advice = "give a single time in the hotel's own time, with no offset or zone"
  refused("can't use the arrival \"{arrival}\": {advice}, as in 2027-03-10T15:00")
}

test "a check-in window isn't taken for an offset" with scenarios {
  with_tool(() => {
    expect run_command(
      "explain --arrival '2027-03-10 15:00-18:00' --offset +09:00 --room 3D50P 100+100"
    ) == not_one_time("2027-03-10 15:00-18:00")
    expect run_command(
      "compare 3D1N 7D50P --arrival '2027-03-10 14:00-02:00' --offset +09:00 --prices 90+90"
    ) == not_one_time("2027-03-10 14:00-02:00")
  })
}

test "a deadline across a change of the clocks has its own offset" with scenarios {
  in_paris = "--arrival 2027-11-02T15:00 --zone Europe/Paris"
  with_tool(() => {
    expect run_command("explain {in_paris} --room 7D1N_1D100P 100+100") == printed("""
      Arrival is on Tuesday 2 November 2027 at 15:00 (UTC+01:00). All times are the hotel's (Europe/Paris).
      The stay costs 200.00.

      Before Tuesday 26 October 2027 at 15:00 (UTC+02:00), cancelling is free.
      From Tuesday 26 October 2027 at 15:00 (UTC+02:00), cancelling costs 100.00.
      From Monday 1 November 2027 at 15:00 (UTC+01:00), cancelling costs 200.00, the full price.
      Not showing up costs 200.00, the full price.
      """)
  })
}

test "a deadline that's skipped begins at the jump" with scenarios {
  in_paris = "--arrival 2027-03-31T02:30 --zone Europe/Paris"
  with_tool(() => {
    expect run_command("explain {in_paris} --room 7D1N_3D100P 100+100 --room 2D50P 80+80.01")
      == printed("""
        Arrival is on Wednesday 31 March 2027 at 02:30 (UTC+02:00). All times are the hotel's (Europe/Paris).
        The stay costs 360.01.

        Before Wednesday 24 March 2027 at 02:30 (UTC+01:00), cancelling is free.
        From Wednesday 24 March 2027 at 02:30 (UTC+01:00), cancelling costs 100.00.
        From Sunday 28 March 2027 at 03:00 (UTC+02:00), cancelling costs 200.00.
        From Monday 29 March 2027 at 02:30 (UTC+02:00), cancelling costs 280.01.
        Not showing up costs 280.01.
        """)
  })
}

test "a deadline that comes twice begins the first time" with scenarios {
  in_new_york = "--arrival 2027-11-10T01:30 --zone America/New_York"
  with_tool(() => {
    expect run_command("compare 3D1N 3D25P_1D1N {in_new_york} --prices 90+90") == printed("""
      Arrival is on Wednesday 10 November 2027 at 01:30 (UTC-05:00). All times are the hotel's (America/New_York).
      The stay costs 180.00.

      Before Sunday 7 November 2027 at 01:30 (UTC-04:00), cancelling is free under both.
      From Sunday 7 November 2027 at 01:30 (UTC-04:00), cancelling costs 90.00 under the first and 45.00 under the second.
      From Tuesday 9 November 2027 at 01:30 (UTC-05:00), cancelling costs 90.00 under both.
      Not showing up costs 90.00 under both.

      The second policy is more generous for this stay.
      """)
  })
}

// Samoa skipped 30 December 2011, so that 2D and 1D are the same moment.
const in_apia = "--arrival 2012-01-01T00:00 --zone Pacific/Apia"

test "a charge that's replaced as it begins isn't printed" with scenarios {
  with_tool(() => {
    expect run_command("explain {in_apia} --room 2D100P_1D1N 100+100") == printed("""
      Arrival is on Sunday 1 January 2012 at 00:00 (UTC+14:00). All times are the hotel's (Pacific/Apia).
      The stay costs 200.00.

      Before Saturday 31 December 2011 at 00:00 (UTC+14:00), cancelling is free.
      From Saturday 31 December 2011 at 00:00 (UTC+14:00), cancelling costs 100.00.
      Not showing up costs 100.00.
      """)
    expect run_command("explain {in_apia} --room 2D100P_1D0P 100+100").stdout
      .ends_with("\n\nAt any time, cancelling is free.\nNot showing up is free.\n")
  })
}

test "a charge that's replaced as it begins doesn't decide a comparison" with scenarios {
  with_tool(() => {
    expect run_command("compare 2D1N 1D1N {in_apia} --prices 100+100").stdout
      .ends_with("\n\nThe two policies always cost the same for this stay.\n")
  })
}

test "a zone is given once, in place of an offset, and has to show the arrival" with scenarios {
  command = each("explain --room 3D1N 100", "compare 3D1N 7D1N --prices 100")
  in_november = "{command} --arrival 2027-11-02T15:00"
  with_tool(() => {
    expect run_command("{command} --arrival 2027-03-28T02:30 --zone Europe/Paris")
      == refused(`can't use the arrival "2027-03-28T02:30": the hotel's clocks skip that time`)
    expect run_command("{command} --arrival 2027-11-02T15:00+01:00 --zone Europe/Paris")
      == not_one_time("2027-11-02T15:00+01:00")
    expect run_command("{command} --arrival 2027-07-10T15:00 --zone EST")
      == refused(`can't use the zone "EST": write an IANA name with a slash, as in Europe/Paris`)
    expect run_command("{in_november} --zone Europe/Paris --offset +01:00")
      == refused("give exactly one of --zone and --offset")
    expect run_command(in_november) == refused("give exactly one of --zone and --offset")
    expect run_command("{in_november} --zone Europe/Paris --zone Europe/Paris")
      == refused("--zone was given twice (see --help)")
  })
}

test "several rooms share one timeline" with scenarios {
  rooms = "--room 14D1N_3D50P_NS100P 120+120+130.50 --room 7D25P_3D100P 90+90"
  with_tool(() => {
    expect run_command("explain {in_tokyo} {rooms}") == printed("""
      Arrival is on Wednesday 10 March 2027 at 15:00. All times are the hotel's (UTC+09:00).
      The stay costs 550.50.

      Before Wednesday 24 February 2027 at 15:00, cancelling is free.
      From Wednesday 24 February 2027 at 15:00, cancelling costs 120.00.
      From Wednesday 3 March 2027 at 15:00, cancelling costs 165.00.
      From Sunday 7 March 2027 at 15:00, cancelling costs 365.25.
      Not showing up costs 550.50, the full price.
      """)
  })
}

test "each room's charge is rounded and capped by itself" with scenarios {
  with_tool(() => {
    expect run_command("explain {in_tokyo} --room NS50P 10.01 --room NS50P 10.01").stdout
      .ends_with("Not showing up costs 10.02.\n")
    expect run_command("explain {in_tokyo} --room NS2N 10 --room NS0P 500").stdout
      .ends_with("Not showing up costs 10.00.\n")
  })
}

test "an amount is for the whole stay" with scenarios {
  with_tool(() => {
    expect run_command("explain {in_tokyo} --room 14D25A_3D150A_NS100P 120+120+130.50")
      == printed("""
        Arrival is on Wednesday 10 March 2027 at 15:00. All times are the hotel's (UTC+09:00).
        The stay costs 370.50.

        Before Wednesday 24 February 2027 at 15:00, cancelling is free.
        From Wednesday 24 February 2027 at 15:00, cancelling costs 25.00.
        From Sunday 7 March 2027 at 15:00, cancelling costs 150.00.
        Not showing up costs 370.50, the full price.
        """)
  })
}

test "each room pays its own amount" with scenarios {
  rooms = "--room 7d40.5a 120+120 --room 7D40.50A_1D1N_NS99.99A 90+90"
  with_tool(() => {
    expect run_command("explain {in_tokyo} {rooms}") == printed("""
      Arrival is on Wednesday 10 March 2027 at 15:00. All times are the hotel's (UTC+09:00).
      The stay costs 420.00.

      Before Wednesday 3 March 2027 at 15:00, cancelling is free.
      From Wednesday 3 March 2027 at 15:00, cancelling costs 81.00.
      From Tuesday 9 March 2027 at 15:00, cancelling costs 130.50.
      Not showing up costs 140.49.
      """)
  })
}

test "an amount never costs more than its own room" with scenarios {
  largest = "--room NS92233720368547758.07A"
  with_tool(() => {
    expect run_command("explain {in_tokyo} --room 7D150A_3D200A 60+40").stdout.ends_with("""
      From Wednesday 3 March 2027 at 15:00, cancelling costs 100.00, the full price.
      Not showing up costs 100.00, the full price.

      """)
    expect run_command("explain {in_tokyo} --room NS150A 100 --room NS0P 500").stdout
      .ends_with("Not showing up costs 100.00.\n")
    expect run_command("explain {in_tokyo} {largest} 10 {largest} 20").stdout
      .ends_with("Not showing up costs 30.00, the full price.\n")
  })
}

test "explain needs a room, and a total that fits" with scenarios {
  with_tool(() => {
    expect run_command("explain {in_tokyo}") == refused("--room: give at least one (see --help)")
    expect run_command("explain {in_tokyo} --room 3D1N 92233720368547758.07 --room 3D1N 0.01")
      == refused("the rooms' prices are too large to add up")
  })
}

test "a second arrival, offset or list of prices is refused" with scenarios {
  rooms = "explain {in_tokyo} --room 3D1N 90 --room 3D1N 80"
  stay = "compare 3D1N 7D1N {in_tokyo} --prices 90"
  (command, option, value) = each(
    (rooms, "--arrival", "2027-03-12T15:00"),
    (rooms, "--offset", "+01:00"),
    (stay, "--prices", "80"),
  )
  with_tool(() => {
    expect run_command("{command} {option} {value}")
      == refused("{option} was given twice (see --help)")
  })
}

test "compare sets the charges side by side" with scenarios {
  command = "compare 14D1N_3D50P_NS100P 7D100P {in_tokyo} --prices 120+120+130.50"
  with_tool(() => {
    expect run_command(command) == printed("""
      Arrival is on Wednesday 10 March 2027 at 15:00. All times are the hotel's (UTC+09:00).
      The stay costs 370.50.

      Before Wednesday 24 February 2027 at 15:00, cancelling is free under both.
      From Wednesday 24 February 2027 at 15:00, cancelling costs 120.00 under the first and 0.00 under the second.
      From Wednesday 3 March 2027 at 15:00, cancelling costs 120.00 under the first and 370.50 under the second.
      From Sunday 7 March 2027 at 15:00, cancelling costs 185.25 under the first and 370.50 under the second.
      Not showing up costs 370.50 under both.

      Neither policy is more generous for this stay: each sometimes costs less.
      """)
  })
}

test "compare weighs amounts against nights and percentages" with scenarios {
  with_tool(() => {
    expect run_command("compare 7D90A_3D100A 7D1N_3D75P {in_tokyo} --prices 90+90") == printed("""
      Arrival is on Wednesday 10 March 2027 at 15:00. All times are the hotel's (UTC+09:00).
      The stay costs 180.00.

      Before Wednesday 3 March 2027 at 15:00, cancelling is free under both.
      From Wednesday 3 March 2027 at 15:00, cancelling costs 90.00 under both.
      From Sunday 7 March 2027 at 15:00, cancelling costs 100.00 under the first and 135.00 under the second.
      Not showing up costs 100.00 under the first and 135.00 under the second.

      The first policy is more generous for this stay.
      """)
  })
}

test "compare ends with its verdict" with scenarios {
  (codes, verdict) = each(
    ("3D1N 7D1N", "The first policy is more generous for this stay."),
    ("7D1N 3D1N", "The second policy is more generous for this stay."),
    ("3D1N 3D50P", "The two policies always cost the same for this stay."),
    ("3D179.99A 3D100P", "The first policy is more generous for this stay."),
    ("3D180.01A 3D100P", "The two policies always cost the same for this stay."),
  )
  with_tool(() => {
    expect run_command("compare {codes} {in_tokyo} --prices 90+90").stdout
      .ends_with("\n\n{verdict}\n")
  })
}

test "explain matches the model" (
  arrival: model_calendar.Arrival,
  first: (model.Code, model.Prices),
  others: List<(model.Code, model.Prices)>,
) with scenarios {
  reach = each(model.reaches)
  rooms = ([first] + others).map(((terms, prices)) => (terms.within(reach), prices))
  arguments =
    rooms.map(((terms, prices)) => "--room {terms.argument()} {prices.argument()}").join(" ")
  with_tool(() => {
    expect run_command("explain {arrival.options()} {arguments}")
      == as_modeled(() => model_stay.explanation(arrival, rooms))
  })
}

test "compare matches the model" (
  arrival: model_calendar.Arrival,
  codes: (model.Code, model.Code),
  prices: model.Prices,
) with scenarios {
  reach = each(model.reaches)
  (first, second) = (codes.0.within(reach), codes.1.within(reach))
  arguments = "{first.argument()} {second.argument()} --prices {prices.argument()}"
  with_tool(() => {
    expect run_command("compare {arrival.options()} {arguments}")
      == as_modeled(() => model_stay.comparison(arrival, first, second, prices))
  })
}

test "explain and compare match the model where the clocks change" (
  timing: model_zones.Timing,
  codes: (model.Code, model.Code),
  prices: model.Prices,
) with scenarios {
  // The daily code has a deadline on the day of the change, whenever the arrival is after it.
  (first, second) = (codes.0.within(6), codes.1.within(6))
  rooms = [(first, prices), (model.daily_code(), model.Prices { cents: [100] })]
  in_rooms =
    rooms.map(((terms, nights)) => "--room {terms.argument()} {nights.argument()}").join(" ")
  compared = "{first.argument()} {second.argument()} --prices {prices.argument()}"
  with_tool(() => {
    for arrival in timing.arrivals() {
      expect run_command("explain {arrival.options()} {in_rooms}")
        == as_modeled(() => model_stay.explanation(arrival, rooms))
      expect run_command("compare {arrival.options()} {compared}")
        == as_modeled(() => model_stay.comparison(arrival, first, second, prices))
    }
  })
}

test "the model charges the same for a normalized code as for the one that was typed" (
  generated: model.Code,
  prices: model.Prices,
) with scenarios {
  typed = generated.within(each(model.reaches))
  with_tool(() => {
    output = run_command("normalize {typed.argument()}")
    text = output.stdout.trim_suffix("\n")
    expect output == printed(text)

    normalized = model.read_normal_form(text) else panic("{text} isn't in the normal form")
    for event in model.events([typed, normalized]) {
      expect model.charge(normalized, prices, event) == model.charge(typed, prices, event)
    }

    expect run_command("normalize {text}") == output
  })
}

fn run_trip(rooms: [u8], options: Str) -> CommandResult {
  write_file("trip.txt", rooms)
  run_command("trip trip.txt {options}")
}

const paris_and_tokyo = "{paris}\n{tokyo}"

test "trip gives one timeline on my clock, with each hotel's time beneath" with scenarios {
  with_tool(() => {
    expect run_trip(paris_and_tokyo, "--zone America/New_York") == printed("""
      The trip costs 440.00. Times are yours (America/New_York), or the hotel's after its name.
      Paris: arrival is on Tuesday 2 November 2027 at 15:00 (UTC+01:00). The stay costs 200.00.
      Tokyo: arrival is on Tuesday 9 November 2027 at 15:00 (UTC+09:00). The stay costs 240.00.

      Before Tuesday 26 October 2027 at 09:00 (UTC-04:00), cancelling is free.
      From Tuesday 26 October 2027 at 09:00 (UTC-04:00), cancelling costs 100.00.
        Paris: from Tuesday 26 October 2027 at 15:00 (UTC+02:00), cancelling costs 100.00.
      From Tuesday 2 November 2027 at 19:00 (UTC-04:00), cancelling the rest is free.
        Paris: from Wednesday 3 November 2027 at 00:00 (UTC+01:00), it's too late to cancel.
      From Saturday 6 November 2027 at 02:00 (UTC-04:00), cancelling the rest costs 240.00.
        Tokyo: from Saturday 6 November 2027 at 15:00 (UTC+09:00), cancelling costs 240.00, the full price.
      From Tuesday 9 November 2027 at 10:00 (UTC-05:00), it's too late to cancel.
        Tokyo: from Wednesday 10 November 2027 at 00:00 (UTC+09:00), it's too late to cancel.

      Paris: not showing up costs 100.00.
      Tokyo: not showing up costs 240.00, the full price.
      """)
  })
}

test "bookings that change together share a line, even if the total stays the same" with scenarios {
  rooms = """
    Lisbon, 2027-05-10T14:00, Europe/Lisbon, 7D1N_3D50P_0D100P, 100
    Madrid, 2027-05-11T15:00, Europe/Madrid, 4D50P_1D100P, 100
    """
  with_tool(() => {
    expect run_trip(rooms, "--zone Europe/Lisbon") == printed("""
      The trip costs 200.00. Times are yours (Europe/Lisbon), or the hotel's after its name.
      Lisbon: arrival is on Monday 10 May 2027 at 14:00 (UTC+01:00). The stay costs 100.00.
      Madrid: arrival is on Tuesday 11 May 2027 at 15:00 (UTC+02:00). The stay costs 100.00.

      Before Monday 3 May 2027 at 14:00 (UTC+01:00), cancelling is free.
      From Monday 3 May 2027 at 14:00 (UTC+01:00), cancelling costs 100.00.
        Lisbon: from Monday 3 May 2027 at 14:00 (UTC+01:00), cancelling costs 100.00, the full price.
      From Friday 7 May 2027 at 14:00 (UTC+01:00), cancelling costs 100.00.
        Lisbon: from Friday 7 May 2027 at 14:00 (UTC+01:00), cancelling costs 50.00.
        Madrid: from Friday 7 May 2027 at 15:00 (UTC+02:00), cancelling costs 50.00.
      From Monday 10 May 2027 at 14:00 (UTC+01:00), cancelling costs 200.00, the full price.
        Lisbon: from Monday 10 May 2027 at 14:00 (UTC+01:00), cancelling costs 100.00, the full price.
        Madrid: from Monday 10 May 2027 at 15:00 (UTC+02:00), cancelling costs 100.00, the full price.
      From Tuesday 11 May 2027 at 00:00 (UTC+01:00), cancelling the rest costs 100.00.
        Lisbon: from Tuesday 11 May 2027 at 00:00 (UTC+01:00), it's too late to cancel.
      From Tuesday 11 May 2027 at 23:00 (UTC+01:00), it's too late to cancel.
        Madrid: from Wednesday 12 May 2027 at 00:00 (UTC+02:00), it's too late to cancel.

      Lisbon: not showing up costs 100.00, the full price.
      Madrid: not showing up costs 100.00, the full price.
      """)
  })
}

test "a trip's changes are in true order when my clock goes back" with scenarios {
  rooms = """
    Lisbon, 2027-11-08T06:15, Europe/Lisbon, 1D100P, 70
    Dubai, 2027-11-10T09:45, Asia/Dubai, 3D1N, 200+210
    """
  with_tool(() => {
    expect run_trip(rooms, "--zone America/New_York") == printed("""
      The trip costs 480.00. Times are yours (America/New_York), or the hotel's after its name.
      Lisbon: arrival is on Monday 8 November 2027 at 06:15 (UTC+00:00). The stay costs 70.00.
      Dubai: arrival is on Wednesday 10 November 2027 at 09:45 (UTC+04:00). The stay costs 410.00.

      Before Sunday 7 November 2027 at 01:45 (UTC-04:00), cancelling is free.
      From Sunday 7 November 2027 at 01:45 (UTC-04:00), cancelling costs 200.00.
        Dubai: from Sunday 7 November 2027 at 09:45 (UTC+04:00), cancelling costs 200.00.
      From Sunday 7 November 2027 at 01:15 (UTC-05:00), cancelling costs 270.00.
        Lisbon: from Sunday 7 November 2027 at 06:15 (UTC+00:00), cancelling costs 70.00, the full price.
      From Monday 8 November 2027 at 19:00 (UTC-05:00), cancelling the rest costs 200.00.
        Lisbon: from Tuesday 9 November 2027 at 00:00 (UTC+00:00), it's too late to cancel.
      From Wednesday 10 November 2027 at 15:00 (UTC-05:00), it's too late to cancel.
        Dubai: from Thursday 11 November 2027 at 00:00 (UTC+04:00), it's too late to cancel.

      Lisbon: not showing up costs 70.00, the full price.
      Dubai: not showing up costs 200.00.
      """)
  })
}

test "a total is never the full price once a booking has closed, even a free one" with scenarios {
  rooms = "Friend, 2027-05-01T12:00, Z, NS0P, 0\nRome, 2027-05-10T14:00, Z, 14D100P, 80"
  with_tool(() => {
    output = run_trip(rooms, "--offset Z").stdout
    expect output.contains(
      "26 April 2027 at 14:00 (UTC+00:00), cancelling costs 80.00, the full price.\n"
    )
    expect output.contains("2 May 2027 at 00:00 (UTC+00:00), cancelling the rest costs 80.00.\n")
  })
}

test "trip needs one clock, and a file that it can read" with scenarios {
  with_tool(() => {
    expect run_command("trip trip.txt --offset Z")
      == refused(`can't read "trip.txt": no such file or folder`)
    expect run_trip([0x48, 0xf4, 0x74], "--offset Z")
      == refused(`can't read "trip.txt": it isn't UTF-8 text`)
    expect run_trip("# None yet\n", "--offset Z") == refused("the file has no rooms")
    for options in ["", "--zone Europe/Paris --offset +01:00"] {
      expect run_trip(paris_and_tokyo, options)
        == refused("give exactly one of --zone and --offset")
    }
  })
}

test "trip names only the first bad line" with scenarios {
  rooms = """
    # Rooms
    Paris, 2027-11-02T15:00, Europe/Paris, 7D1N, 100+100

    Paris, 2027-11-12T15:00, Europe/Paris, 7D1N, 100
    Tokyo, 2027-11-09T15:00, +09:00, 3D100P, 1,200
    """
  advice = `every room of "Paris" needs the same arrival and zone or offset`
  with_tool(() => {
    expect run_trip(rooms, "--zone America/New_York")
      == refused("line 4: {advice}: 2027-11-02T15:00, Europe/Paris")
  })
}

const off_calendar = "the trip has a time outside the years 0 to 9999"

test "trip refuses a time that's off the calendar on either clock" with scenarios {
  with_tool(() => {
    expect run_trip("Inn, 0000-01-02T00:00, Z, 1D1N, 5", "--offset Z").stdout
      .contains("\nFrom Saturday 1 January 0000 at 00:00 (UTC+00:00), cancelling costs 5.00")
    expect run_trip("Inn, 0000-01-02T00:00, Z, 1D1N, 5", "--offset -00:01") == refused(off_calendar)
    expect run_trip("Inn, 0000-01-01T23:59, Z, 1D1N, 5", "--offset +09:00") == refused(off_calendar)
    expect run_trip("Inn, 9999-12-30T15:00, Z, 1D1N, 5", "--offset +23:59").stdout
      .contains("\nFrom Friday 31 December 9999 at 23:59 (UTC+23:59), it's too late to cancel.")
    expect run_trip("Inn, 9999-12-30T15:00, -00:01, 1D1N, 5", "--offset +23:59")
      == refused(off_calendar)
    expect run_trip("Inn, 9999-12-31T15:00, Z, 1D1N, 5", "--offset -09:00") == refused(off_calendar)
  })
}

test "a quote replaces every change up to and including its moment" with scenarios {
  with_tool(() => {
    expect run_trip(paris_and_tokyo, "--zone America/New_York --at 2027-11-02T19:00") == printed("""
      The trip costs 440.00. Times are yours (America/New_York), or the hotel's after its name.
      Paris: arrival is on Tuesday 2 November 2027 at 15:00 (UTC+01:00). The stay costs 200.00.
      Tokyo: arrival is on Tuesday 9 November 2027 at 15:00 (UTC+09:00). The stay costs 240.00.

      On Tuesday 2 November 2027 at 19:00 (UTC-04:00), cancelling the rest is free.
        Paris: it's too late to cancel.
        Tokyo: cancelling is free.
      From Saturday 6 November 2027 at 02:00 (UTC-04:00), cancelling the rest costs 240.00.
        Tokyo: from Saturday 6 November 2027 at 15:00 (UTC+09:00), cancelling costs 240.00, the full price.
      From Tuesday 9 November 2027 at 10:00 (UTC-05:00), it's too late to cancel.
        Tokyo: from Wednesday 10 November 2027 at 00:00 (UTC+09:00), it's too late to cancel.

      Paris: not showing up costs 100.00.
      Tokyo: not showing up costs 240.00, the full price.
      """)
  })
}

test "a quote adds up each booking's rooms, wherever their lines are" with scenarios {
  rooms = "\u{feff}# Two rooms in Rome\r\n"
    + "Hotel Roma,2027-06-10T14:00,Europe/Rome,14D1N_3D50P_NS100P,120+120+130.51\r\n\r\n"
    + "  The Strand , 2027-06-08 13:00 , Europe/London , 5d100p , 80 \r\n"
    + "Hotel Roma,2027-06-10T14:00,Europe/Rome,3D50P,99.99\r\n"
  with_tool(() => {
    expect run_trip(rooms, "--offset +05:30 --at 2027-06-03T17:30") == printed("""
      The trip costs 550.50. Times are yours (UTC+05:30), or the hotel's after its name.
      Hotel Roma: arrival is on Thursday 10 June 2027 at 14:00 (UTC+02:00). The stay costs 470.50.
      The Strand: arrival is on Tuesday 8 June 2027 at 13:00 (UTC+01:00). The stay costs 80.00.

      On Thursday 3 June 2027 at 17:30 (UTC+05:30), cancelling costs 200.00.
        Hotel Roma: cancelling costs 120.00.
        The Strand: cancelling costs 80.00, the full price.
      From Monday 7 June 2027 at 17:30 (UTC+05:30), cancelling costs 315.26.
        Hotel Roma: from Monday 7 June 2027 at 14:00 (UTC+02:00), cancelling costs 235.26.
      From Wednesday 9 June 2027 at 04:30 (UTC+05:30), cancelling the rest costs 235.26.
        The Strand: from Wednesday 9 June 2027 at 00:00 (UTC+01:00), it's too late to cancel.
      From Friday 11 June 2027 at 03:30 (UTC+05:30), it's too late to cancel.
        Hotel Roma: from Friday 11 June 2027 at 00:00 (UTC+02:00), it's too late to cancel.

      Hotel Roma: not showing up costs 420.51.
      The Strand: not showing up costs 80.00, the full price.
      """)
  })
}

test "a trip's codes may have amounts" with scenarios {
  rooms = """
    Paris, 2027-11-02T15:00, Europe/Paris, 7D35.50A_NS1N, 100+100
    Tokyo, 2027-11-09T15:00, +09:00, 14D20A_3D100P, 120+120
    """
  with_tool(() => {
    expect run_trip(rooms, "--zone America/New_York --at 2027-10-27T12:00") == printed("""
      The trip costs 440.00. Times are yours (America/New_York), or the hotel's after its name.
      Paris: arrival is on Tuesday 2 November 2027 at 15:00 (UTC+01:00). The stay costs 200.00.
      Tokyo: arrival is on Tuesday 9 November 2027 at 15:00 (UTC+09:00). The stay costs 240.00.

      On Wednesday 27 October 2027 at 12:00 (UTC-04:00), cancelling costs 55.50.
        Paris: cancelling costs 35.50.
        Tokyo: cancelling costs 20.00.
      From Tuesday 2 November 2027 at 19:00 (UTC-04:00), cancelling the rest costs 20.00.
        Paris: from Wednesday 3 November 2027 at 00:00 (UTC+01:00), it's too late to cancel.
      From Saturday 6 November 2027 at 02:00 (UTC-04:00), cancelling the rest costs 240.00.
        Tokyo: from Saturday 6 November 2027 at 15:00 (UTC+09:00), cancelling costs 240.00, the full price.
      From Tuesday 9 November 2027 at 10:00 (UTC-05:00), it's too late to cancel.
        Tokyo: from Wednesday 10 November 2027 at 00:00 (UTC+09:00), it's too late to cancel.

      Paris: not showing up costs 100.00.
      Tokyo: not showing up costs 240.00, the full price.
      """)
  })
}

test "a booking is open until its hotel's clock jumps over midnight" with scenarios {
  rooms = "Santiago, 2027-09-04T15:00, America/Santiago, NS1N, 90+90"
  with_tool(() => {
    expect run_trip(rooms, "--offset -03:00 --at 2027-09-05T00:59") == printed("""
      The trip costs 180.00. Times are yours (UTC-03:00), or the hotel's after its name.
      Santiago: arrival is on Saturday 4 September 2027 at 15:00 (UTC-04:00). The stay costs 180.00.

      On Sunday 5 September 2027 at 00:59 (UTC-03:00), cancelling is free.
        Santiago: cancelling is free.
      From Sunday 5 September 2027 at 01:00 (UTC-03:00), it's too late to cancel.
        Santiago: from Sunday 5 September 2027 at 01:00 (UTC-03:00), it's too late to cancel.

      Santiago: not showing up costs 90.00.
      """)
  })
}

test "a quote after the last booking has closed has no later changes" with scenarios {
  with_tool(() => {
    expect run_trip(paris_and_tokyo, "--offset Z --at 2027-11-09T15:00").stdout.ends_with("""

      On Tuesday 9 November 2027 at 15:00 (UTC+00:00), it's too late to cancel.
        Paris: it's too late to cancel.
        Tokyo: it's too late to cancel.

      Paris: not showing up costs 100.00.
      Tokyo: not showing up costs 240.00, the full price.

      """)
  })
}

test "a quote's time is typed like an arrival, and my clock has to show it once" with scenarios {
  at = "--zone America/New_York --at"
  twice = "your clock shows it twice, so give now, or a time that it shows once"
  advice =
    "write now, or a single time on your clock with no offset or zone, as in 2027-03-10T15:00"
  with_tool(() => {
    expect run_trip(paris_and_tokyo, "{at} 2027-11-07T01:30")
      == refused("can't use the time \"2027-11-07T01:30\": {twice}")
    expect run_trip(paris_and_tokyo, "{at} 2027-03-14T02:30")
      == refused(`can't use the time "2027-03-14T02:30": your clock skips it`)
    for typed in ["2027-11-02", "2027-11-02T19:00Z", "2027-11-02T19:00:30", "today"] {
      expect run_trip(paris_and_tokyo, "{at} {typed}")
        == refused("can't read the time \"{typed}\": {advice}")
    }

    expect run_trip(paris_and_tokyo, "{at} now --at now")
      == refused("--at was given twice (see --help)")
  })
}

// Near a change of my clock, any one offset is wrong for the deadlines on one side of it.
test "a time that my clock skips or repeats is quoted, with no advice to use an offset" (
  year: model_zones.Year,
  time_of_day: model_zones.TimeOfDay,
) with scenarios {
  with_tool(() => {
    for change in model_zones.changes(year) {
      at = change.time(0, time_of_day)
      if change.shows(at).size == 1 { continue }
      output = run_trip(paris, "--zone {change.zone} --at {change.typed(at)}")
      expect output.exit_code == 2 and output.stderr.contains("\"{change.typed(at)}\"")
      expect not output.stderr.contains("offset")
    }
  })
}

test "now is the current minute, even in an hour that my clock repeats" with scenarios {
  second_time = time.parse("2027-11-07T01:30:45-05:00") else panic("that's a time")
  with_tool(() => {
    move_clock(second_time - Clock.now())
    expect run_trip(paris_and_tokyo, "--zone America/New_York --at now").stdout.contains(
      "\nOn Sunday 7 November 2027 at 01:30 (UTC-05:00), cancelling the rest costs 240.00.\n"
    )
  })
}

test "a quote isn't refused for a time that it replaces" with scenarios {
  with_tool(() => {
    long_ago = "Inn, 2027-03-10T15:00, Z, 999999D1N, 5+5"
    expect run_trip(long_ago, "--offset Z") == refused(off_calendar)
    expect run_trip(long_ago, "--offset Z --at 2027-01-01T00:00").stdout
      .contains("\n  Inn: cancelling costs 5.00.\n")
    expect run_trip(
      "Inn, 9999-12-31T15:00, +09:00, 1D1N, 5",
      "--offset Z --at 9999-12-31T15:00",
    ).stdout.contains("\n  Inn: it's too late to cancel.\n")
  })
}

test "a room whose name begins with # is refused, and not lost" with scenarios {
  rooms = "{paris}\n#1 Hotel, 2027-11-09T15:00, +09:00, 3D100P, 120+120\n"
  with_tool(() => {
    expect run_trip(rooms, "--offset +00:00 --at 2027-11-07T12:00")
      == refused("line 2: put a space after # for a comment; a name can't begin with #")
  })
}

test "a room that's commented out isn't charged, even if it's indented" with scenarios {
  rooms = "#note\n{paris}\n  # {tokyo}\n\t#ask about breakfast, and parking\n"
    + "Room #2, 2027-11-10T15:00, +09:00, 7D25A, 60\n"
  with_tool(() => {
    expect run_trip(rooms, "--offset +00:00 --at 2027-11-07T12:00") == printed("""
      The trip costs 260.00. Times are yours (UTC+00:00), or the hotel's after its name.
      Paris: arrival is on Tuesday 2 November 2027 at 15:00 (UTC+01:00). The stay costs 200.00.
      Room #2: arrival is on Wednesday 10 November 2027 at 15:00 (UTC+09:00). The stay costs 60.00.

      On Sunday 7 November 2027 at 12:00 (UTC+00:00), cancelling the rest costs 25.00.
        Paris: it's too late to cancel.
        Room #2: cancelling costs 25.00.
      From Wednesday 10 November 2027 at 15:00 (UTC+00:00), it's too late to cancel.
        Room #2: from Thursday 11 November 2027 at 00:00 (UTC+09:00), it's too late to cancel.

      Paris: not showing up costs 100.00.
      Room #2: not showing up costs 25.00.
      """)
  })
}

test "a byte-order mark is ignored where files were joined" with scenarios {
  rooms = "\u{feff}{paris}\r\n\u{feff}# {tokyo}\r\n\u{feff}\r\n\u{feff}{paris}\r\n"
  with_tool(() => {
    expect run_trip(rooms, "--offset +00:00 --at 2027-10-30T12:00") == printed("""
      The trip costs 400.00. Times are yours (UTC+00:00), or the hotel's after its name.
      Paris: arrival is on Tuesday 2 November 2027 at 15:00 (UTC+01:00). The stay costs 400.00.

      On Saturday 30 October 2027 at 12:00 (UTC+00:00), cancelling costs 200.00.
        Paris: cancelling costs 200.00.
      From Tuesday 2 November 2027 at 23:00 (UTC+00:00), it's too late to cancel.
        Paris: from Wednesday 3 November 2027 at 00:00 (UTC+01:00), it's too late to cancel.

      Paris: not showing up costs 200.00.
      """)
  })
}

test "a lone CR ends a comment" with scenarios {
  rooms = "{paris}\n# Japan\r{tokyo}\r"
  with_tool(() => {
    expect run_trip(rooms, "--offset +00:00 --at 2027-11-07T12:00") == printed("""
      The trip costs 440.00. Times are yours (UTC+00:00), or the hotel's after its name.
      Paris: arrival is on Tuesday 2 November 2027 at 15:00 (UTC+01:00). The stay costs 200.00.
      Tokyo: arrival is on Tuesday 9 November 2027 at 15:00 (UTC+09:00). The stay costs 240.00.

      On Sunday 7 November 2027 at 12:00 (UTC+00:00), cancelling the rest costs 240.00.
        Paris: it's too late to cancel.
        Tokyo: cancelling costs 240.00, the full price.
      From Tuesday 9 November 2027 at 15:00 (UTC+00:00), it's too late to cancel.
        Tokyo: from Wednesday 10 November 2027 at 00:00 (UTC+09:00), it's too late to cancel.

      Paris: not showing up costs 100.00.
      Tokyo: not showing up costs 240.00, the full price.
      """)
  })
}

test "a line separator or an ESC makes its line bad, and isn't printed" with scenarios {
  separated = "# Rooms\r\n{paris}\r\r# Japan\u{2028}{tokyo}\nnonsense\n"
  with_tool(() => {
    expect run_trip(separated, "--offset +00:00")
      == refused("line 4: remove the control character or separator U+2028")
    expect run_trip("{paris}\n\u{1b}[2J{tokyo}\n", "--offset +00:00")
      == refused("line 2: remove the control character or separator U+001B")
  })
}

test "a name that's spelled in two ways is one booking, printed the first way" with scenarios {
  rooms = """
    H\u{f4}tel Roma, 2027-06-10T14:00, Europe/Rome, 3D50P, 100
    Hotel Roma, 2027-06-11T14:00, Europe/Rome, 1D1N, 70
    Ho\u{302}tel\u{a0} Roma, 2027-06-10T14:00, Europe/Rome, 3D1N, 80+90
    """
  with_tool(() => {
    expect run_trip(rooms, "--zone Europe/Rome --at 2027-06-08T09:00") == printed("""
      The trip costs 340.00. Times are yours (Europe/Rome), or the hotel's after its name.
      H\u{f4}tel Roma: arrival is on Thursday 10 June 2027 at 14:00 (UTC+02:00). The stay costs 270.00.
      Hotel Roma: arrival is on Friday 11 June 2027 at 14:00 (UTC+02:00). The stay costs 70.00.

      On Tuesday 8 June 2027 at 09:00 (UTC+02:00), cancelling costs 130.00.
        H\u{f4}tel Roma: cancelling costs 130.00.
        Hotel Roma: cancelling is free.
      From Thursday 10 June 2027 at 14:00 (UTC+02:00), cancelling costs 200.00.
        Hotel Roma: from Thursday 10 June 2027 at 14:00 (UTC+02:00), cancelling costs 70.00, the full price.
      From Friday 11 June 2027 at 00:00 (UTC+02:00), cancelling the rest costs 70.00.
        H\u{f4}tel Roma: from Friday 11 June 2027 at 00:00 (UTC+02:00), it's too late to cancel.
      From Saturday 12 June 2027 at 00:00 (UTC+02:00), it's too late to cancel.
        Hotel Roma: from Saturday 12 June 2027 at 00:00 (UTC+02:00), it's too late to cancel.

      H\u{f4}tel Roma: not showing up costs 130.00.
      Hotel Roma: not showing up costs 70.00, the full price.
      """)
  })
}

test "a name that's spelled in two ways can't have two arrivals" with scenarios {
  rooms = """
    Hotel Roma, 2027-06-10T14:00, Europe/Rome, 3D50P, 100
    Hotel\u{a0}Roma, 2027-06-11T14:00, Europe/Rome, 3D50P, 100
    """
  advice = `every room of "Hotel Roma" needs the same arrival and zone or offset`
  with_tool(() => {
    expect run_trip(rooms, "--zone Europe/Rome")
      == refused("line 2: {advice}: 2027-06-10T14:00, Europe/Rome")
  })
}

test "trip matches the model where the clocks change, and at the ends of the calendar" (
  plan: model_trip.Plan,
) with scenarios {
  with_tool(() => {
    for trip in plan.trips() {
      expect run_trip(trip.file(), trip.options()) == as_modeled(() => trip.report())
    }
  })
}
