import server/scenarios { run_command }
import /src/main { as_modeled, printed, refused, with_tool }
import /src/model
import /src/model_calendar
import /src/model_stay
import /src/samples { in_apia, in_tokyo }

test "explain gives the spec's example in sentences" with scenarios {
  with_tool(() => {
    expect run_command("explain {in_tokyo} --room 14D1N_3D50P_NS100P 120+120+130.50") == printed("""
      Arrival is on Wednesday 10 March 2027 at 15:00. All times are the hotel's (UTC+09:00).
      The stay costs 370.50.

      Before Wednesday 24 February 2027 at 15:00, cancelling is free.
      From Wednesday 24 February 2027 at 15:00, cancelling costs 120.00.
      From Sunday 7 March 2027 at 15:00, cancelling costs 185.25.
      Not showing up costs 370.50, the full price.
      """)
  })
}

test "deadlines have the hotel's date, and a later term may cost less" with scenarios {
  with_tool(() => {
    expect run_command("explain --arrival 2027-03-09T22:30 --offset -03:30 --room 14D1N_3D50P 80")
      == printed("""
        Arrival is on Tuesday 9 March 2027 at 22:30. All times are the hotel's (UTC-03:30).
        The stay costs 80.00.

        Before Tuesday 23 February 2027 at 22:30, cancelling is free.
        From Tuesday 23 February 2027 at 22:30, cancelling costs 80.00, the full price.
        From Saturday 6 March 2027 at 22:30, cancelling costs 40.00.
        Not showing up costs 40.00.
        """)
  })
}

test "a deadline that doesn't change the charge isn't mentioned" with scenarios {
  with_tool(() => {
    expect run_command("explain {in_tokyo} --room 7D1N_NS2N 0+90+90").stdout
      .ends_with("\n\nAt any time, cancelling is free.\nNot showing up costs 90.00.\n")
  })
}

test "an amount is for the whole stay" with scenarios {
  with_tool(() => {
    expect run_command("explain {in_tokyo} --room 14D25A_3D150A_NS100P 120+120+130.50")
      == printed("""
        Arrival is on Wednesday 10 March 2027 at 15:00. All times are the hotel's (UTC+09:00).
        The stay costs 370.50.

        Before Wednesday 24 February 2027 at 15:00, cancelling is free.
        From Wednesday 24 February 2027 at 15:00, cancelling costs 25.00.
        From Sunday 7 March 2027 at 15:00, cancelling costs 150.00.
        Not showing up costs 370.50, the full price.
        """)
  })
}

test "several rooms share one timeline" with scenarios {
  rooms = "--room 14D1N_3D50P_NS100P 120+120+130.50 --room 7D25P_3D100P 90+90"
  with_tool(() => {
    expect run_command("explain {in_tokyo} {rooms}") == printed("""
      Arrival is on Wednesday 10 March 2027 at 15:00. All times are the hotel's (UTC+09:00).
      The stay costs 550.50.

      Before Wednesday 24 February 2027 at 15:00, cancelling is free.
      From Wednesday 24 February 2027 at 15:00, cancelling costs 120.00.
      From Wednesday 3 March 2027 at 15:00, cancelling costs 165.00.
      From Sunday 7 March 2027 at 15:00, cancelling costs 365.25.
      Not showing up costs 550.50, the full price.
      """)
  })
}

test "each room's charge is rounded and capped by itself" with scenarios {
  with_tool(() => {
    expect run_command("explain {in_tokyo} --room NS50P 10.01 --room NS50P 10.01").stdout
      .ends_with("Not showing up costs 10.02.\n")
    expect run_command("explain {in_tokyo} --room NS2N 10 --room NS0P 500").stdout
      .ends_with("Not showing up costs 10.00.\n")
  })
}

test "each room pays its own amount" with scenarios {
  rooms = "--room 7d40.5a 120+120 --room 7D40.50A_1D1N_NS99.99A 90+90"
  with_tool(() => {
    expect run_command("explain {in_tokyo} {rooms}") == printed("""
      Arrival is on Wednesday 10 March 2027 at 15:00. All times are the hotel's (UTC+09:00).
      The stay costs 420.00.

      Before Wednesday 3 March 2027 at 15:00, cancelling is free.
      From Wednesday 3 March 2027 at 15:00, cancelling costs 81.00.
      From Tuesday 9 March 2027 at 15:00, cancelling costs 130.50.
      Not showing up costs 140.49.
      """)
  })
}

test "an amount never costs more than its own room" with scenarios {
  largest = "--room NS92233720368547758.07A"
  with_tool(() => {
    expect run_command("explain {in_tokyo} --room 7D150A_3D200A 60+40").stdout.ends_with("""
      From Wednesday 3 March 2027 at 15:00, cancelling costs 100.00, the full price.
      Not showing up costs 100.00, the full price.

      """)
    expect run_command("explain {in_tokyo} --room NS150A 100 --room NS0P 500").stdout
      .ends_with("Not showing up costs 100.00.\n")
    expect run_command("explain {in_tokyo} {largest} 10 {largest} 20").stdout
      .ends_with("Not showing up costs 30.00, the full price.\n")
  })
}

test "a deadline across a change of the clocks has its own offset" with scenarios {
  in_paris = "--arrival 2027-11-02T15:00 --zone Europe/Paris"
  with_tool(() => {
    expect run_command("explain {in_paris} --room 7D1N_1D100P 100+100") == printed("""
      Arrival is on Tuesday 2 November 2027 at 15:00 (UTC+01:00). All times are the hotel's (Europe/Paris).
      The stay costs 200.00.

      Before Tuesday 26 October 2027 at 15:00 (UTC+02:00), cancelling is free.
      From Tuesday 26 October 2027 at 15:00 (UTC+02:00), cancelling costs 100.00.
      From Monday 1 November 2027 at 15:00 (UTC+01:00), cancelling costs 200.00, the full price.
      Not showing up costs 200.00, the full price.
      """)
  })
}

test "a deadline that's skipped begins at the jump" with scenarios {
  in_paris = "--arrival 2027-03-31T02:30 --zone Europe/Paris"
  with_tool(() => {
    expect run_command("explain {in_paris} --room 7D1N_3D100P 100+100 --room 2D50P 80+80.01")
      == printed("""
        Arrival is on Wednesday 31 March 2027 at 02:30 (UTC+02:00). All times are the hotel's (Europe/Paris).
        The stay costs 360.01.

        Before Wednesday 24 March 2027 at 02:30 (UTC+01:00), cancelling is free.
        From Wednesday 24 March 2027 at 02:30 (UTC+01:00), cancelling costs 100.00.
        From Sunday 28 March 2027 at 03:00 (UTC+02:00), cancelling costs 200.00.
        From Monday 29 March 2027 at 02:30 (UTC+02:00), cancelling costs 280.01.
        Not showing up costs 280.01.
        """)
  })
}

test "a charge that's replaced as it begins isn't printed" with scenarios {
  with_tool(() => {
    expect run_command("explain {in_apia} --room 2D100P_1D1N 100+100") == printed("""
      Arrival is on Sunday 1 January 2012 at 00:00 (UTC+14:00). All times are the hotel's (Pacific/Apia).
      The stay costs 200.00.

      Before Saturday 31 December 2011 at 00:00 (UTC+14:00), cancelling is free.
      From Saturday 31 December 2011 at 00:00 (UTC+14:00), cancelling costs 100.00.
      Not showing up costs 100.00.
      """)
    expect run_command("explain {in_apia} --room 2D100P_1D0P 100+100").stdout
      .ends_with("\n\nAt any time, cancelling is free.\nNot showing up is free.\n")
  })
}

test "the deadlines of an arrival at 24:00 are counted from the next day" with scenarios {
  rooms = "--room 14D150A_3D50P 100.01 --room 7D5N 40+45"
  with_tool(() => {
    expect run_command("explain --arrival 2027-12-31T24:00 --offset -03:30 {rooms}") == printed("""
      Arrival is on Saturday 1 January 2028 at 00:00. All times are the hotel's (UTC-03:30).
      The stay costs 185.01.

      Before Saturday 18 December 2027 at 00:00, cancelling is free.
      From Saturday 18 December 2027 at 00:00, cancelling costs 100.01.
      From Saturday 25 December 2027 at 00:00, cancelling costs 185.01, the full price.
      From Wednesday 29 December 2027 at 00:00, cancelling costs 135.01.
      Not showing up costs 135.01.
      """)
  })
}

test "an arrival's date may be given by its week, but not by its day of the year" with scenarios {
  command = "explain --arrival 2027-W10-3T15:00 --offset +09:00 --room 7D1N_NS100P 0+90+90"
  with_tool(() => {
    expect run_command(command) == printed("""
      Arrival is on Wednesday 10 March 2027 at 15:00. All times are the hotel's (UTC+09:00).
      The stay costs 180.00.

      At any time, cancelling is free.
      Not showing up costs 180.00, the full price.
      """)
    expect run_command("explain --arrival 2027-069T15:00 --offset +09:00 --room 3D1N 90")
      == refused(
        `can't read the arrival "2027-069T15:00": write a date and time as in 2027-03-10T15:00`
      )
  })
}

test "explain says which input it can't use" with scenarios {
  with_tool(() => {
    expect run_command("explain {in_tokyo} --room 3D1N 900+1,200")
      == refused(`can't read the price "1,200": write nightly prices as in 120+120+130.50`)
    expect run_command("explain {in_tokyo} --room 3D1N ''")
      == refused(`can't read the price "": write nightly prices as in 120+120+130.50`)
    expect run_command("explain {in_tokyo} --room 3D1N 92233720368547758.07+0.01")
      == refused("the prices are too large to add up")
    expect run_command("explain {in_tokyo} --room 999999D1N 90")
      == refused("the deadline 999999D is before the year 0")
    expect run_command("explain --arrival 2027-03-10 --offset Z --room 3D1N 90") == refused(
      `can't read the arrival "2027-03-10": write a date and time as in 2027-03-10T15:00`
    )
    expect run_command("explain --arrival 2027-03-10T15:00 --offset JST --room 3D1N 90")
      == refused(`can't read the offset "JST": write it as in +09:00 or -03:30`)
  })
}

test "explain needs a room, and a total that fits" with scenarios {
  with_tool(() => {
    expect run_command("explain {in_tokyo}") == refused("--room: give at least one (see --help)")
    expect run_command("explain {in_tokyo} --room 3D1N 92233720368547758.07 --room 3D1N 0.01")
      == refused("the rooms' prices are too large to add up")
  })
}

test "explain matches the model" (
  arrival: model_calendar.Arrival,
  first: (model.Code, model.Prices),
  others: List<(model.Code, model.Prices)>,
) with scenarios {
  reach = each(model.reaches)
  rooms = ([first] + others).map(((terms, prices)) => (terms.within(reach), prices))
  arguments =
    rooms.map(((terms, prices)) => "--room {terms.argument()} {prices.argument()}").join(" ")
  with_tool(() => {
    expect run_command("explain {arrival.options()} {arguments}")
      == as_modeled(() => model_stay.explanation(arrival, rooms))
  })
}
