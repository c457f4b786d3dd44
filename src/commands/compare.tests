import server/scenarios { run_command }
import /src/main { as_modeled, printed, with_tool }
import /src/model
import /src/model_calendar
import /src/model_stay
import /src/samples { in_apia, in_tokyo }

test "compare sets the charges side by side" with scenarios {
  command = "compare 14D1N_3D50P_NS100P 7D100P {in_tokyo} --prices 120+120+130.50"
  with_tool(() => {
    expect run_command(command) == printed("""
      Arrival is on Wednesday 10 March 2027 at 15:00. All times are the hotel's (UTC+09:00).
      The stay costs 370.50.

      Before Wednesday 24 February 2027 at 15:00, cancelling is free under both.
      From Wednesday 24 February 2027 at 15:00, cancelling costs 120.00 under the first and 0.00 under the second.
      From Wednesday 3 March 2027 at 15:00, cancelling costs 120.00 under the first and 370.50 under the second.
      From Sunday 7 March 2027 at 15:00, cancelling costs 185.25 under the first and 370.50 under the second.
      Not showing up costs 370.50 under both.

      Neither policy is more generous for this stay: each sometimes costs less.
      """)
  })
}

test "compare weighs amounts against nights and percentages" with scenarios {
  with_tool(() => {
    expect run_command("compare 7D90A_3D100A 7D1N_3D75P {in_tokyo} --prices 90+90") == printed("""
      Arrival is on Wednesday 10 March 2027 at 15:00. All times are the hotel's (UTC+09:00).
      The stay costs 180.00.

      Before Wednesday 3 March 2027 at 15:00, cancelling is free under both.
      From Wednesday 3 March 2027 at 15:00, cancelling costs 90.00 under both.
      From Sunday 7 March 2027 at 15:00, cancelling costs 100.00 under the first and 135.00 under the second.
      Not showing up costs 100.00 under the first and 135.00 under the second.

      The first policy is more generous for this stay.
      """)
  })
}

test "compare ends with its verdict" with scenarios {
  (codes, verdict) = each(
    ("3D1N 7D1N", "The first policy is more generous for this stay."),
    ("7D1N 3D1N", "The second policy is more generous for this stay."),
    ("3D1N 3D50P", "The two policies always cost the same for this stay."),
    ("3D179.99A 3D100P", "The first policy is more generous for this stay."),
    ("3D180.01A 3D100P", "The two policies always cost the same for this stay."),
  )
  with_tool(() => {
    expect run_command("compare {codes} {in_tokyo} --prices 90+90").stdout
      .ends_with("\n\n{verdict}\n")
  })
}

test "a deadline keeps its time of day when the clocks change by half an hour" with scenarios {
  on_lord_howe = "--arrival 2027-04-06T15:00 --zone Australia/Lord_Howe"
  command = "compare 14D1N_3D50P_NS100P 7D100P {on_lord_howe} --prices 120+120+130.50"
  with_tool(() => {
    expect run_command(command) == printed("""
      Arrival is on Tuesday 6 April 2027 at 15:00 (UTC+10:30). All times are the hotel's (Australia/Lord_Howe).
      The stay costs 370.50.

      Before Tuesday 23 March 2027 at 15:00 (UTC+11:00), cancelling is free under both.
      From Tuesday 23 March 2027 at 15:00 (UTC+11:00), cancelling costs 120.00 under the first and 0.00 under the second.
      From Tuesday 30 March 2027 at 15:00 (UTC+11:00), cancelling costs 120.00 under the first and 370.50 under the second.
      From Saturday 3 April 2027 at 15:00 (UTC+11:00), cancelling costs 185.25 under the first and 370.50 under the second.
      Not showing up costs 370.50 under both.

      Neither policy is more generous for this stay: each sometimes costs less.
      """)
  })
}

test "a deadline that comes twice begins the first time" with scenarios {
  in_new_york = "--arrival 2027-11-10T01:30 --zone America/New_York"
  with_tool(() => {
    expect run_command("compare 3D1N 3D25P_1D1N {in_new_york} --prices 90+90") == printed("""
      Arrival is on Wednesday 10 November 2027 at 01:30 (UTC-05:00). All times are the hotel's (America/New_York).
      The stay costs 180.00.

      Before Sunday 7 November 2027 at 01:30 (UTC-04:00), cancelling is free under both.
      From Sunday 7 November 2027 at 01:30 (UTC-04:00), cancelling costs 90.00 under the first and 45.00 under the second.
      From Tuesday 9 November 2027 at 01:30 (UTC-05:00), cancelling costs 90.00 under both.
      Not showing up costs 90.00 under both.

      The second policy is more generous for this stay.
      """)
  })
}

test "a charge that's replaced as it begins isn't set beside the other" with scenarios {
  with_tool(() => {
    expect run_command("compare 2D100P_1D1N 1D50P {in_apia} --prices 100+100") == printed("""
      Arrival is on Sunday 1 January 2012 at 00:00 (UTC+14:00). All times are the hotel's (Pacific/Apia).
      The stay costs 200.00.

      Before Saturday 31 December 2011 at 00:00 (UTC+14:00), cancelling is free under both.
      From Saturday 31 December 2011 at 00:00 (UTC+14:00), cancelling costs 100.00 under both.
      Not showing up costs 100.00 under both.

      The two policies always cost the same for this stay.
      """)
  })
}

test "a charge that's replaced as it begins doesn't decide a comparison" with scenarios {
  with_tool(() => {
    expect run_command("compare 2D1N 1D1N {in_apia} --prices 100+100").stdout
      .ends_with("\n\nThe two policies always cost the same for this stay.\n")
  })
}

test "compare matches the model" (
  arrival: model_calendar.Arrival,
  codes: (model.Code, model.Code),
  prices: model.Prices,
) with scenarios {
  reach = each(model.reaches)
  (first, second) = (codes.0.within(reach), codes.1.within(reach))
  arguments = "{first.argument()} {second.argument()} --prices {prices.argument()}"
  with_tool(() => {
    expect run_command("compare {arrival.options()} {arguments}")
      == as_modeled(() => model_stay.comparison(arrival, first, second, prices))
  })
}
