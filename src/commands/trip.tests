// The timeline that `trip` prints.
import server/scenarios
import /src/main { as_modeled, printed, refused, run_trip, with_tool }
import /src/model_trip
import /src/samples { oslo_and_lima, paris_and_tokyo }

pub const off_calendar = "the trip has a time outside the years 0 to 9999"

test "trip gives one timeline on my clock, with each hotel's time beneath" with scenarios {
  with_tool(() => {
    expect run_trip(paris_and_tokyo, "--zone America/New_York") == printed("""
      The trip costs 440.00. Times are yours (America/New_York), or the hotel's after its name.
      Paris: arrival is on Tuesday 2 November 2027 at 15:00 (UTC+01:00). The stay costs 200.00.
      Tokyo: arrival is on Tuesday 9 November 2027 at 15:00 (UTC+09:00). The stay costs 240.00.

      Before Tuesday 26 October 2027 at 09:00 (UTC-04:00), cancelling is free.
      From Tuesday 26 October 2027 at 09:00 (UTC-04:00), cancelling costs 100.00.
        Paris: from Tuesday 26 October 2027 at 15:00 (UTC+02:00), cancelling costs 100.00.
      From Tuesday 2 November 2027 at 19:00 (UTC-04:00), cancelling the rest is free.
        Paris: from Wednesday 3 November 2027 at 00:00 (UTC+01:00), it's too late to cancel.
      From Saturday 6 November 2027 at 02:00 (UTC-04:00), cancelling the rest costs 240.00.
        Tokyo: from Saturday 6 November 2027 at 15:00 (UTC+09:00), cancelling costs 240.00, the full price.
      From Tuesday 9 November 2027 at 10:00 (UTC-05:00), it's too late to cancel.
        Tokyo: from Wednesday 10 November 2027 at 00:00 (UTC+09:00), it's too late to cancel.

      Paris: not showing up costs 100.00.
      Tokyo: not showing up costs 240.00, the full price.
      """)
  })
}

test "bookings that change together share a line, even if the total stays the same" with scenarios {
  rooms = """
    Lisbon, 2027-05-10T14:00, Europe/Lisbon, 7D1N_3D50P_0D100P, 100
    Madrid, 2027-05-11T15:00, Europe/Madrid, 4D50P_1D100P, 100
    """
  with_tool(() => {
    expect run_trip(rooms, "--zone Europe/Lisbon") == printed("""
      The trip costs 200.00. Times are yours (Europe/Lisbon), or the hotel's after its name.
      Lisbon: arrival is on Monday 10 May 2027 at 14:00 (UTC+01:00). The stay costs 100.00.
      Madrid: arrival is on Tuesday 11 May 2027 at 15:00 (UTC+02:00). The stay costs 100.00.

      Before Monday 3 May 2027 at 14:00 (UTC+01:00), cancelling is free.
      From Monday 3 May 2027 at 14:00 (UTC+01:00), cancelling costs 100.00.
        Lisbon: from Monday 3 May 2027 at 14:00 (UTC+01:00), cancelling costs 100.00, the full price.
      From Friday 7 May 2027 at 14:00 (UTC+01:00), cancelling costs 100.00.
        Lisbon: from Friday 7 May 2027 at 14:00 (UTC+01:00), cancelling costs 50.00.
        Madrid: from Friday 7 May 2027 at 15:00 (UTC+02:00), cancelling costs 50.00.
      From Monday 10 May 2027 at 14:00 (UTC+01:00), cancelling costs 200.00, the full price.
        Lisbon: from Monday 10 May 2027 at 14:00 (UTC+01:00), cancelling costs 100.00, the full price.
        Madrid: from Monday 10 May 2027 at 15:00 (UTC+02:00), cancelling costs 100.00, the full price.
      From Tuesday 11 May 2027 at 00:00 (UTC+01:00), cancelling the rest costs 100.00.
        Lisbon: from Tuesday 11 May 2027 at 00:00 (UTC+01:00), it's too late to cancel.
      From Tuesday 11 May 2027 at 23:00 (UTC+01:00), it's too late to cancel.
        Madrid: from Wednesday 12 May 2027 at 00:00 (UTC+02:00), it's too late to cancel.

      Lisbon: not showing up costs 100.00, the full price.
      Madrid: not showing up costs 100.00, the full price.
      """)
  })
}

test "a trip's changes are in true order when my clock goes back" with scenarios {
  rooms = """
    Lisbon, 2027-11-08T06:15, Europe/Lisbon, 1D100P, 70
    Dubai, 2027-11-10T09:45, Asia/Dubai, 3D1N, 200+210
    """
  with_tool(() => {
    expect run_trip(rooms, "--zone America/New_York") == printed("""
      The trip costs 480.00. Times are yours (America/New_York), or the hotel's after its name.
      Lisbon: arrival is on Monday 8 November 2027 at 06:15 (UTC+00:00). The stay costs 70.00.
      Dubai: arrival is on Wednesday 10 November 2027 at 09:45 (UTC+04:00). The stay costs 410.00.

      Before Sunday 7 November 2027 at 01:45 (UTC-04:00), cancelling is free.
      From Sunday 7 November 2027 at 01:45 (UTC-04:00), cancelling costs 200.00.
        Dubai: from Sunday 7 November 2027 at 09:45 (UTC+04:00), cancelling costs 200.00.
      From Sunday 7 November 2027 at 01:15 (UTC-05:00), cancelling costs 270.00.
        Lisbon: from Sunday 7 November 2027 at 06:15 (UTC+00:00), cancelling costs 70.00, the full price.
      From Monday 8 November 2027 at 19:00 (UTC-05:00), cancelling the rest costs 200.00.
        Lisbon: from Tuesday 9 November 2027 at 00:00 (UTC+00:00), it's too late to cancel.
      From Wednesday 10 November 2027 at 15:00 (UTC-05:00), it's too late to cancel.
        Dubai: from Thursday 11 November 2027 at 00:00 (UTC+04:00), it's too late to cancel.

      Lisbon: not showing up costs 70.00, the full price.
      Dubai: not showing up costs 200.00.
      """)
  })
}

test "a booking for 24:00 is open through the next day, and Etc/GMT+5 is behind UTC"
    with scenarios {
  with_tool(() => {
    expect run_trip(oslo_and_lima, "--zone Asia/Kathmandu") == printed("""
      The trip costs 380.00. Times are yours (Asia/Kathmandu), or the hotel's after its name.
      Oslo: arrival is on Wednesday 3 November 2027 at 00:00 (UTC+01:00). The stay costs 300.00.
      Lima: arrival is on Wednesday 3 November 2027 at 14:00 (UTC-05:00). The stay costs 80.00.

      Before Tuesday 2 November 2027 at 00:45 (UTC+05:45), cancelling is free.
      From Tuesday 2 November 2027 at 00:45 (UTC+05:45), cancelling costs 30.00.
        Lima: from Monday 1 November 2027 at 14:00 (UTC-05:00), cancelling costs 30.00.
      From Tuesday 2 November 2027 at 04:45 (UTC+05:45), cancelling costs 180.00.
        Oslo: from Tuesday 2 November 2027 at 00:00 (UTC+01:00), cancelling costs 150.00.
      From Thursday 4 November 2027 at 04:45 (UTC+05:45), cancelling the rest costs 30.00.
        Oslo: from Thursday 4 November 2027 at 00:00 (UTC+01:00), it's too late to cancel.
      From Thursday 4 November 2027 at 10:45 (UTC+05:45), it's too late to cancel.
        Lima: from Thursday 4 November 2027 at 00:00 (UTC-05:00), it's too late to cancel.

      Oslo: not showing up costs 300.00, the full price.
      Lima: not showing up costs 30.00.
      """)
  })
}

test "a total is never the full price once a booking has closed, even a free one" with scenarios {
  rooms = "Friend, 2027-05-01T12:00, Z, NS0P, 0\nRome, 2027-05-10T14:00, Z, 14D100P, 80"
  with_tool(() => {
    output = run_trip(rooms, "--offset Z").stdout
    expect output.contains(
      "26 April 2027 at 14:00 (UTC+00:00), cancelling costs 80.00, the full price.\n"
    )
    expect output.contains("2 May 2027 at 00:00 (UTC+00:00), cancelling the rest costs 80.00.\n")
  })
}

test "trip refuses a time that's off the calendar on either clock" with scenarios {
  with_tool(() => {
    expect run_trip("Inn, 0000-01-02T00:00, Z, 1D1N, 5", "--offset Z").stdout
      .contains("\nFrom Saturday 1 January 0000 at 00:00 (UTC+00:00), cancelling costs 5.00")
    expect run_trip("Inn, 0000-01-02T00:00, Z, 1D1N, 5", "--offset -00:01") == refused(off_calendar)
    expect run_trip("Inn, 0000-01-01T23:59, Z, 1D1N, 5", "--offset +09:00") == refused(off_calendar)
    expect run_trip("Inn, 9999-12-30T15:00, Z, 1D1N, 5", "--offset +23:59").stdout
      .contains("\nFrom Friday 31 December 9999 at 23:59 (UTC+23:59), it's too late to cancel.")
    expect run_trip("Inn, 9999-12-30T15:00, -00:01, 1D1N, 5", "--offset +23:59")
      == refused(off_calendar)
    expect run_trip("Inn, 9999-12-31T15:00, Z, 1D1N, 5", "--offset -09:00") == refused(off_calendar)
  })
}

test "trip matches the model where the clocks change, and at the ends of the calendar" (
  plan: model_trip.Plan,
) with scenarios {
  with_tool(() => {
    for trip in plan.trips() {
      expect run_trip(trip.file(), trip.options()) == as_modeled(() => trip.report())
    }
  })
}
