// These tests run the real main on a simulated machine.
import server/scenarios { CommandResult, run_command, write_file }
import ./model
import ./model_calendar
import ./model_stay
import ./model_zones

pub fn with_tool(scene: fn()) { scenarios.run(main, autostart: false, scene) }

pub fn printed(lines: Str) -> CommandResult { CommandResult { stdout: "{lines}\n" } }

pub fn refused(message: Str) -> CommandResult {
  CommandResult { exit_code: 2, stderr: "cancellation: {message}\n" }
}

// What a command should do, given a model's report or its refusal.
pub fn as_modeled(report: fn() -> Text fails model.Refusal) -> CommandResult {
  printed(report()) catch refusal { refused(refusal.message) }
}

test "normalize prints a line for each code" with scenarios {
  with_tool(() => {
    expect run_command("normalize ns100p_3d50p_14d1n 7D1N_3D1N")
      == printed("14D1N_3D50P_NS100P\n7D1N_NS1N")
  })
}

test "normalize writes amounts to the cent, and equal ones are the same penalty" with scenarios {
  codes = "3d150a_14d025.5a_7D25.50A 3D150A_3D150.00A_NS0.5A 30D0A_7D1N_1D0.00A 7D50A_3D50P"
  with_tool(() => {
    expect run_command("normalize {codes}") == printed("""
      14D25.50A_3D150.00A_NS150.00A
      3D150.00A_NS0.50A
      7D1N_1D0P_NS0P
      7D50.00A_3D50P_NS50P
      """)
  })
}

test "a bad amount is named, and so are two amounts for one deadline" with scenarios {
  with_tool(() => {
    expect run_command("normalize 3D1.200A")
      == refused(`in the code "3D1.200A", "3D1.200A" isn't a term such as 14D1N, 3D50P or NS100P`)
    expect run_command("normalize 3D150A_3D150.01A")
      == refused(`in the code "3D150A_3D150.01A", 3D has two different penalties`)
  })
}

test "a bad code is named, and nothing else is printed" with scenarios {
  with_tool(() => {
    expect run_command("normalize 7D1N 7D1N_3D150P")
      == refused(`in the code "7D1N_3D150P", "3D150P" is more than 100 percent`)
    expect run_command("normalize 3D1N_3D2N")
      == refused(`in the code "3D1N_3D2N", 3D has two different penalties`)
    expect run_command("normalize NS1N_3D1N_ns02n")
      == refused(`in the code "NS1N_3D1N_ns02n", NS has two different penalties`)
  })
}

const in_tokyo = "--arrival 2027-03-10T15:00 --offset +09:00"

test "explain gives the spec's example in sentences" with scenarios {
  with_tool(() => {
    expect run_command("explain {in_tokyo} --room 14D1N_3D50P_NS100P 120+120+130.50") == printed("""
      Arrival is on Wednesday 10 March 2027 at 15:00. All times are the hotel's (UTC+09:00).
      The stay costs 370.50.

      Before Wednesday 24 February 2027 at 15:00, cancelling is free.
      From Wednesday 24 February 2027 at 15:00, cancelling costs 120.00.
      From Sunday 7 March 2027 at 15:00, cancelling costs 185.25.
      Not showing up costs 370.50, the full price.
      """)
  })
}

test "deadlines have the hotel's date, and a later term may cost less" with scenarios {
  with_tool(() => {
    expect run_command("explain --arrival 2027-03-09T22:30 --offset -03:30 --room 14D1N_3D50P 80")
      == printed("""
        Arrival is on Tuesday 9 March 2027 at 22:30. All times are the hotel's (UTC-03:30).
        The stay costs 80.00.

        Before Tuesday 23 February 2027 at 22:30, cancelling is free.
        From Tuesday 23 February 2027 at 22:30, cancelling costs 80.00, the full price.
        From Saturday 6 March 2027 at 22:30, cancelling costs 40.00.
        Not showing up costs 40.00.
        """)
  })
}

test "a deadline that doesn't change the charge isn't mentioned" with scenarios {
  with_tool(() => {
    expect run_command("explain {in_tokyo} --room 7D1N_NS2N 0+90+90").stdout
      .ends_with("\n\nAt any time, cancelling is free.\nNot showing up costs 90.00.\n")
  })
}

test "explain says which input it can't use" with scenarios {
  with_tool(() => {
    expect run_command("explain {in_tokyo} --room 3D1N 900+1,200")
      == refused(`can't read the price "1,200": write nightly prices as in 120+120+130.50`)
    expect run_command("explain {in_tokyo} --room 3D1N ''")
      == refused(`can't read the price "": write nightly prices as in 120+120+130.50`)
    expect run_command("explain {in_tokyo} --room 3D1N 92233720368547758.07+0.01")
      == refused("the prices are too large to add up")
    expect run_command("explain {in_tokyo} --room 999999D1N 90")
      == refused("the deadline 999999D is before the year 0")
    expect run_command("explain --arrival 2027-03-10 --offset Z --room 3D1N 90") == refused(
      `can't read the arrival "2027-03-10": write a date and time as in 2027-03-10T15:00`
    )
    expect run_command("explain --arrival 2027-03-10T15:00 --offset JST --room 3D1N 90")
      == refused(`can't read the offset "JST": write it as in +09:00 or -03:30`)
  })
}

fn not_one_time(arrival: Str) -> CommandResult {
  advice = "give a single time in the hotel's own time, with no offset or zone"
  refused("can't use the arrival \"{arrival}\": {advice}, as in 2027-03-10T15:00")
}

test "a check-in window isn't taken for an offset" with scenarios {
  with_tool(() => {
    expect run_command(
      "explain --arrival '2027-03-10 15:00-18:00' --offset +09:00 --room 3D50P 100+100"
    ) == not_one_time("2027-03-10 15:00-18:00")
    expect run_command(
      "compare 3D1N 7D50P --arrival '2027-03-10 14:00-02:00' --offset +09:00 --prices 90+90"
    ) == not_one_time("2027-03-10 14:00-02:00")
  })
}

test "a deadline across a change of the clocks has its own offset" with scenarios {
  in_paris = "--arrival 2027-11-02T15:00 --zone Europe/Paris"
  with_tool(() => {
    expect run_command("explain {in_paris} --room 7D1N_1D100P 100+100") == printed("""
      Arrival is on Tuesday 2 November 2027 at 15:00 (UTC+01:00). All times are the hotel's (Europe/Paris).
      The stay costs 200.00.

      Before Tuesday 26 October 2027 at 15:00 (UTC+02:00), cancelling is free.
      From Tuesday 26 October 2027 at 15:00 (UTC+02:00), cancelling costs 100.00.
      From Monday 1 November 2027 at 15:00 (UTC+01:00), cancelling costs 200.00, the full price.
      Not showing up costs 200.00, the full price.
      """)
  })
}

test "a deadline that's skipped begins at the jump" with scenarios {
  in_paris = "--arrival 2027-03-31T02:30 --zone Europe/Paris"
  with_tool(() => {
    expect run_command("explain {in_paris} --room 7D1N_3D100P 100+100 --room 2D50P 80+80.01")
      == printed("""
        Arrival is on Wednesday 31 March 2027 at 02:30 (UTC+02:00). All times are the hotel's (Europe/Paris).
        The stay costs 360.01.

        Before Wednesday 24 March 2027 at 02:30 (UTC+01:00), cancelling is free.
        From Wednesday 24 March 2027 at 02:30 (UTC+01:00), cancelling costs 100.00.
        From Sunday 28 March 2027 at 03:00 (UTC+02:00), cancelling costs 200.00.
        From Monday 29 March 2027 at 02:30 (UTC+02:00), cancelling costs 280.01.
        Not showing up costs 280.01.
        """)
  })
}

test "a deadline that comes twice begins the first time" with scenarios {
  in_new_york = "--arrival 2027-11-10T01:30 --zone America/New_York"
  with_tool(() => {
    expect run_command("compare 3D1N 3D25P_1D1N {in_new_york} --prices 90+90") == printed("""
      Arrival is on Wednesday 10 November 2027 at 01:30 (UTC-05:00). All times are the hotel's (America/New_York).
      The stay costs 180.00.

      Before Sunday 7 November 2027 at 01:30 (UTC-04:00), cancelling is free under both.
      From Sunday 7 November 2027 at 01:30 (UTC-04:00), cancelling costs 90.00 under the first and 45.00 under the second.
      From Tuesday 9 November 2027 at 01:30 (UTC-05:00), cancelling costs 90.00 under both.
      Not showing up costs 90.00 under both.

      The second policy is more generous for this stay.
      """)
  })
}

// Samoa skipped 30 December 2011, so that 2D and 1D are the same moment.
const in_apia = "--arrival 2012-01-01T00:00 --zone Pacific/Apia"

test "a charge that's replaced as it begins isn't printed" with scenarios {
  with_tool(() => {
    expect run_command("explain {in_apia} --room 2D100P_1D1N 100+100") == printed("""
      Arrival is on Sunday 1 January 2012 at 00:00 (UTC+14:00). All times are the hotel's (Pacific/Apia).
      The stay costs 200.00.

      Before Saturday 31 December 2011 at 00:00 (UTC+14:00), cancelling is free.
      From Saturday 31 December 2011 at 00:00 (UTC+14:00), cancelling costs 100.00.
      Not showing up costs 100.00.
      """)
    expect run_command("explain {in_apia} --room 2D100P_1D0P 100+100").stdout
      .ends_with("\n\nAt any time, cancelling is free.\nNot showing up is free.\n")
  })
}

test "a charge that's replaced as it begins doesn't decide a comparison" with scenarios {
  with_tool(() => {
    expect run_command("compare 2D1N 1D1N {in_apia} --prices 100+100").stdout
      .ends_with("\n\nThe two policies always cost the same for this stay.\n")
  })
}

test "a zone is given once, in place of an offset, and has to show the arrival" with scenarios {
  command = each("explain --room 3D1N 100", "compare 3D1N 7D1N --prices 100")
  in_november = "{command} --arrival 2027-11-02T15:00"
  with_tool(() => {
    expect run_command("{command} --arrival 2027-03-28T02:30 --zone Europe/Paris")
      == refused(`can't use the arrival "2027-03-28T02:30": the hotel's clocks skip that time`)
    expect run_command("{command} --arrival 2027-11-02T15:00+01:00 --zone Europe/Paris")
      == not_one_time("2027-11-02T15:00+01:00")
    expect run_command("{command} --arrival 2027-07-10T15:00 --zone EST")
      == refused(`can't use the zone "EST": write an IANA name with a slash, as in Europe/Paris`)
    expect run_command("{in_november} --zone Europe/Paris --offset +01:00")
      == refused("give exactly one of --zone and --offset")
    expect run_command(in_november) == refused("give exactly one of --zone and --offset")
    expect run_command("{in_november} --zone Europe/Paris --zone Europe/Paris")
      == refused("--zone was given twice (see --help)")
  })
}

test "several rooms share one timeline" with scenarios {
  rooms = "--room 14D1N_3D50P_NS100P 120+120+130.50 --room 7D25P_3D100P 90+90"
  with_tool(() => {
    expect run_command("explain {in_tokyo} {rooms}") == printed("""
      Arrival is on Wednesday 10 March 2027 at 15:00. All times are the hotel's (UTC+09:00).
      The stay costs 550.50.

      Before Wednesday 24 February 2027 at 15:00, cancelling is free.
      From Wednesday 24 February 2027 at 15:00, cancelling costs 120.00.
      From Wednesday 3 March 2027 at 15:00, cancelling costs 165.00.
      From Sunday 7 March 2027 at 15:00, cancelling costs 365.25.
      Not showing up costs 550.50, the full price.
      """)
  })
}

test "each room's charge is rounded and capped by itself" with scenarios {
  with_tool(() => {
    expect run_command("explain {in_tokyo} --room NS50P 10.01 --room NS50P 10.01").stdout
      .ends_with("Not showing up costs 10.02.\n")
    expect run_command("explain {in_tokyo} --room NS2N 10 --room NS0P 500").stdout
      .ends_with("Not showing up costs 10.00.\n")
  })
}

test "an amount is for the whole stay" with scenarios {
  with_tool(() => {
    expect run_command("explain {in_tokyo} --room 14D25A_3D150A_NS100P 120+120+130.50")
      == printed("""
        Arrival is on Wednesday 10 March 2027 at 15:00. All times are the hotel's (UTC+09:00).
        The stay costs 370.50.

        Before Wednesday 24 February 2027 at 15:00, cancelling is free.
        From Wednesday 24 February 2027 at 15:00, cancelling costs 25.00.
        From Sunday 7 March 2027 at 15:00, cancelling costs 150.00.
        Not showing up costs 370.50, the full price.
        """)
  })
}

test "each room pays its own amount" with scenarios {
  rooms = "--room 7d40.5a 120+120 --room 7D40.50A_1D1N_NS99.99A 90+90"
  with_tool(() => {
    expect run_command("explain {in_tokyo} {rooms}") == printed("""
      Arrival is on Wednesday 10 March 2027 at 15:00. All times are the hotel's (UTC+09:00).
      The stay costs 420.00.

      Before Wednesday 3 March 2027 at 15:00, cancelling is free.
      From Wednesday 3 March 2027 at 15:00, cancelling costs 81.00.
      From Tuesday 9 March 2027 at 15:00, cancelling costs 130.50.
      Not showing up costs 140.49.
      """)
  })
}

test "an amount never costs more than its own room" with scenarios {
  largest = "--room NS92233720368547758.07A"
  with_tool(() => {
    expect run_command("explain {in_tokyo} --room 7D150A_3D200A 60+40").stdout.ends_with("""
      From Wednesday 3 March 2027 at 15:00, cancelling costs 100.00, the full price.
      Not showing up costs 100.00, the full price.

      """)
    expect run_command("explain {in_tokyo} --room NS150A 100 --room NS0P 500").stdout
      .ends_with("Not showing up costs 100.00.\n")
    expect run_command("explain {in_tokyo} {largest} 10 {largest} 20").stdout
      .ends_with("Not showing up costs 30.00, the full price.\n")
  })
}

test "explain needs a room, and a total that fits" with scenarios {
  with_tool(() => {
    expect run_command("explain {in_tokyo}") == refused("--room: give at least one (see --help)")
    expect run_command("explain {in_tokyo} --room 3D1N 92233720368547758.07 --room 3D1N 0.01")
      == refused("the rooms' prices are too large to add up")
  })
}

test "a second arrival, offset or list of prices is refused" with scenarios {
  rooms = "explain {in_tokyo} --room 3D1N 90 --room 3D1N 80"
  stay = "compare 3D1N 7D1N {in_tokyo} --prices 90"
  (command, option, value) = each(
    (rooms, "--arrival", "2027-03-12T15:00"),
    (rooms, "--offset", "+01:00"),
    (stay, "--prices", "80"),
  )
  with_tool(() => {
    expect run_command("{command} {option} {value}")
      == refused("{option} was given twice (see --help)")
  })
}

test "compare sets the charges side by side" with scenarios {
  command = "compare 14D1N_3D50P_NS100P 7D100P {in_tokyo} --prices 120+120+130.50"
  with_tool(() => {
    expect run_command(command) == printed("""
      Arrival is on Wednesday 10 March 2027 at 15:00. All times are the hotel's (UTC+09:00).
      The stay costs 370.50.

      Before Wednesday 24 February 2027 at 15:00, cancelling is free under both.
      From Wednesday 24 February 2027 at 15:00, cancelling costs 120.00 under the first and 0.00 under the second.
      From Wednesday 3 March 2027 at 15:00, cancelling costs 120.00 under the first and 370.50 under the second.
      From Sunday 7 March 2027 at 15:00, cancelling costs 185.25 under the first and 370.50 under the second.
      Not showing up costs 370.50 under both.

      Neither policy is more generous for this stay: each sometimes costs less.
      """)
  })
}

test "compare weighs amounts against nights and percentages" with scenarios {
  with_tool(() => {
    expect run_command("compare 7D90A_3D100A 7D1N_3D75P {in_tokyo} --prices 90+90") == printed("""
      Arrival is on Wednesday 10 March 2027 at 15:00. All times are the hotel's (UTC+09:00).
      The stay costs 180.00.

      Before Wednesday 3 March 2027 at 15:00, cancelling is free under both.
      From Wednesday 3 March 2027 at 15:00, cancelling costs 90.00 under both.
      From Sunday 7 March 2027 at 15:00, cancelling costs 100.00 under the first and 135.00 under the second.
      Not showing up costs 100.00 under the first and 135.00 under the second.

      The first policy is more generous for this stay.
      """)
  })
}

test "compare ends with its verdict" with scenarios {
  (codes, verdict) = each(
    ("3D1N 7D1N", "The first policy is more generous for this stay."),
    ("7D1N 3D1N", "The second policy is more generous for this stay."),
    ("3D1N 3D50P", "The two policies always cost the same for this stay."),
    ("3D179.99A 3D100P", "The first policy is more generous for this stay."),
    ("3D180.01A 3D100P", "The two policies always cost the same for this stay."),
  )
  with_tool(() => {
    expect run_command("compare {codes} {in_tokyo} --prices 90+90").stdout
      .ends_with("\n\n{verdict}\n")
  })
}

test "explain matches the model" (
  arrival: model_calendar.Arrival,
  first: (model.Code, model.Prices),
  others: List<(model.Code, model.Prices)>,
) with scenarios {
  reach = each(model.reaches)
  rooms = ([first] + others).map(((terms, prices)) => (terms.within(reach), prices))
  arguments =
    rooms.map(((terms, prices)) => "--room {terms.argument()} {prices.argument()}").join(" ")
  with_tool(() => {
    expect run_command("explain {arrival.options()} {arguments}")
      == as_modeled(() => model_stay.explanation(arrival, rooms))
  })
}

test "compare matches the model" (
  arrival: model_calendar.Arrival,
  codes: (model.Code, model.Code),
  prices: model.Prices,
) with scenarios {
  reach = each(model.reaches)
  (first, second) = (codes.0.within(reach), codes.1.within(reach))
  arguments = "{first.argument()} {second.argument()} --prices {prices.argument()}"
  with_tool(() => {
    expect run_command("compare {arrival.options()} {arguments}")
      == as_modeled(() => model_stay.comparison(arrival, first, second, prices))
  })
}

test "explain and compare match the model where the clocks change" (
  timing: model_zones.Timing,
  codes: (model.Code, model.Code),
  prices: model.Prices,
) with scenarios {
  // The daily code has a deadline on the day of the change, whenever the arrival is after it.
  (first, second) = (codes.0.within(6), codes.1.within(6))
  rooms = [(first, prices), (model.daily_code(), model.Prices { cents: [100] })]
  in_rooms =
    rooms.map(((terms, nights)) => "--room {terms.argument()} {nights.argument()}").join(" ")
  compared = "{first.argument()} {second.argument()} --prices {prices.argument()}"
  with_tool(() => {
    for arrival in timing.arrivals() {
      expect run_command("explain {arrival.options()} {in_rooms}")
        == as_modeled(() => model_stay.explanation(arrival, rooms))
      expect run_command("compare {arrival.options()} {compared}")
        == as_modeled(() => model_stay.comparison(arrival, first, second, prices))
    }
  })
}

test "the model charges the same for a normalized code as for the one that was typed" (
  generated: model.Code,
  prices: model.Prices,
) with scenarios {
  typed = generated.within(each(model.reaches))
  with_tool(() => {
    output = run_command("normalize {typed.argument()}")
    text = output.stdout.trim_suffix("\n")
    expect output == printed(text)

    normalized = model.read_normal_form(text) else panic("{text} isn't in the normal form")
    for event in model.events([typed, normalized]) {
      expect model.charge(normalized, prices, event) == model.charge(typed, prices, event)
    }

    expect run_command("normalize {text}") == output
  })
}

pub fn run_trip(rooms: [u8], options: Str) -> CommandResult {
  write_file("trip.txt", rooms)
  run_command("trip trip.txt {options}")
}
