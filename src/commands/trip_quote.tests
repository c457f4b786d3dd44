// The quote that `trip --at` prints.
import time
import server/scenarios { move_clock }
import /src/main { printed, refused, run_trip, with_tool }
import /src/model_zones
import /src/samples { oslo_and_lima, paris, paris_and_tokyo }
import ./trip { off_calendar }

test "a quote replaces every change up to and including its moment" with scenarios {
  with_tool(() => {
    expect run_trip(paris_and_tokyo, "--zone America/New_York --at 2027-11-02T19:00") == printed("""
      The trip costs 440.00. Times are yours (America/New_York), or the hotel's after its name.
      Paris: arrival is on Tuesday 2 November 2027 at 15:00 (UTC+01:00). The stay costs 200.00.
      Tokyo: arrival is on Tuesday 9 November 2027 at 15:00 (UTC+09:00). The stay costs 240.00.

      On Tuesday 2 November 2027 at 19:00 (UTC-04:00), cancelling the rest is free.
        Paris: it's too late to cancel.
        Tokyo: cancelling is free.
      From Saturday 6 November 2027 at 02:00 (UTC-04:00), cancelling the rest costs 240.00.
        Tokyo: from Saturday 6 November 2027 at 15:00 (UTC+09:00), cancelling costs 240.00, the full price.
      From Tuesday 9 November 2027 at 10:00 (UTC-05:00), it's too late to cancel.
        Tokyo: from Wednesday 10 November 2027 at 00:00 (UTC+09:00), it's too late to cancel.

      Paris: not showing up costs 100.00.
      Tokyo: not showing up costs 240.00, the full price.
      """)
  })
}

test "a quote adds up each booking's rooms, wherever their lines are" with scenarios {
  rooms = "\u{feff}# Two rooms in Rome\r\n"
    + "Hotel Roma,2027-06-10T14:00,Europe/Rome,14D1N_3D50P_NS100P,120+120+130.51\r\n\r\n"
    + "  The Strand , 2027-06-08 13:00 , Europe/London , 5d100p , 80 \r\n"
    + "Hotel Roma,2027-06-10T14:00,Europe/Rome,3D50P,99.99\r\n"
  with_tool(() => {
    expect run_trip(rooms, "--offset +05:30 --at 2027-06-03T17:30") == printed("""
      The trip costs 550.50. Times are yours (UTC+05:30), or the hotel's after its name.
      Hotel Roma: arrival is on Thursday 10 June 2027 at 14:00 (UTC+02:00). The stay costs 470.50.
      The Strand: arrival is on Tuesday 8 June 2027 at 13:00 (UTC+01:00). The stay costs 80.00.

      On Thursday 3 June 2027 at 17:30 (UTC+05:30), cancelling costs 200.00.
        Hotel Roma: cancelling costs 120.00.
        The Strand: cancelling costs 80.00, the full price.
      From Monday 7 June 2027 at 17:30 (UTC+05:30), cancelling costs 315.26.
        Hotel Roma: from Monday 7 June 2027 at 14:00 (UTC+02:00), cancelling costs 235.26.
      From Wednesday 9 June 2027 at 04:30 (UTC+05:30), cancelling the rest costs 235.26.
        The Strand: from Wednesday 9 June 2027 at 00:00 (UTC+01:00), it's too late to cancel.
      From Friday 11 June 2027 at 03:30 (UTC+05:30), it's too late to cancel.
        Hotel Roma: from Friday 11 June 2027 at 00:00 (UTC+02:00), it's too late to cancel.

      Hotel Roma: not showing up costs 420.51.
      The Strand: not showing up costs 80.00, the full price.
      """)
  })
}

test "a trip's codes may have amounts" with scenarios {
  rooms = """
    Paris, 2027-11-02T15:00, Europe/Paris, 7D35.50A_NS1N, 100+100
    Tokyo, 2027-11-09T15:00, +09:00, 14D20A_3D100P, 120+120
    """
  with_tool(() => {
    expect run_trip(rooms, "--zone America/New_York --at 2027-10-27T12:00") == printed("""
      The trip costs 440.00. Times are yours (America/New_York), or the hotel's after its name.
      Paris: arrival is on Tuesday 2 November 2027 at 15:00 (UTC+01:00). The stay costs 200.00.
      Tokyo: arrival is on Tuesday 9 November 2027 at 15:00 (UTC+09:00). The stay costs 240.00.

      On Wednesday 27 October 2027 at 12:00 (UTC-04:00), cancelling costs 55.50.
        Paris: cancelling costs 35.50.
        Tokyo: cancelling costs 20.00.
      From Tuesday 2 November 2027 at 19:00 (UTC-04:00), cancelling the rest costs 20.00.
        Paris: from Wednesday 3 November 2027 at 00:00 (UTC+01:00), it's too late to cancel.
      From Saturday 6 November 2027 at 02:00 (UTC-04:00), cancelling the rest costs 240.00.
        Tokyo: from Saturday 6 November 2027 at 15:00 (UTC+09:00), cancelling costs 240.00, the full price.
      From Tuesday 9 November 2027 at 10:00 (UTC-05:00), it's too late to cancel.
        Tokyo: from Wednesday 10 November 2027 at 00:00 (UTC+09:00), it's too late to cancel.

      Paris: not showing up costs 100.00.
      Tokyo: not showing up costs 240.00, the full price.
      """)
  })
}

test "a booking is open until its hotel's clock jumps over midnight" with scenarios {
  rooms = "Santiago, 2027-09-04T15:00, America/Santiago, NS1N, 90+90"
  with_tool(() => {
    expect run_trip(rooms, "--offset -03:00 --at 2027-09-05T00:59") == printed("""
      The trip costs 180.00. Times are yours (UTC-03:00), or the hotel's after its name.
      Santiago: arrival is on Saturday 4 September 2027 at 15:00 (UTC-04:00). The stay costs 180.00.

      On Sunday 5 September 2027 at 00:59 (UTC-03:00), cancelling is free.
        Santiago: cancelling is free.
      From Sunday 5 September 2027 at 01:00 (UTC-03:00), it's too late to cancel.
        Santiago: from Sunday 5 September 2027 at 01:00 (UTC-03:00), it's too late to cancel.

      Santiago: not showing up costs 90.00.
      """)
  })
}

test "a quote after the last booking has closed has no later changes" with scenarios {
  with_tool(() => {
    expect run_trip(paris_and_tokyo, "--offset Z --at 2027-11-09T15:00").stdout.ends_with("""

      On Tuesday 9 November 2027 at 15:00 (UTC+00:00), it's too late to cancel.
        Paris: it's too late to cancel.
        Tokyo: it's too late to cancel.

      Paris: not showing up costs 100.00.
      Tokyo: not showing up costs 240.00, the full price.

      """)
  })
}

test "a quote at the very moment when the last booking closes is too late" with scenarios {
  with_tool(() => {
    expect run_trip(oslo_and_lima, "--offset Z --at 2027-11-04T05:00") == printed("""
      The trip costs 380.00. Times are yours (UTC+00:00), or the hotel's after its name.
      Oslo: arrival is on Wednesday 3 November 2027 at 00:00 (UTC+01:00). The stay costs 300.00.
      Lima: arrival is on Wednesday 3 November 2027 at 14:00 (UTC-05:00). The stay costs 80.00.

      On Thursday 4 November 2027 at 05:00 (UTC+00:00), it's too late to cancel.
        Oslo: it's too late to cancel.
        Lima: it's too late to cancel.

      Oslo: not showing up costs 300.00, the full price.
      Lima: not showing up costs 30.00.
      """)
  })
}

test "a quote isn't refused for a time that it replaces" with scenarios {
  with_tool(() => {
    long_ago = "Inn, 2027-03-10T15:00, Z, 999999D1N, 5+5"
    expect run_trip(long_ago, "--offset Z") == refused(off_calendar)
    expect run_trip(long_ago, "--offset Z --at 2027-01-01T00:00").stdout
      .contains("\n  Inn: cancelling costs 5.00.\n")
    expect run_trip(
      "Inn, 9999-12-31T15:00, +09:00, 1D1N, 5",
      "--offset Z --at 9999-12-31T15:00",
    ).stdout.contains("\n  Inn: it's too late to cancel.\n")
  })
}

test "a quote's time is typed like an arrival, and my clock has to show it once" with scenarios {
  at = "--zone America/New_York --at"
  twice = "your clock shows it twice, so give now, or a time that it shows once"
  advice =
    "write now, or a single time on your clock with no offset or zone, as in 2027-03-10T15:00"
  with_tool(() => {
    expect run_trip(paris_and_tokyo, "{at} 2027-11-07T01:30")
      == refused("can't use the time \"2027-11-07T01:30\": {twice}")
    for rooms in [paris_and_tokyo, oslo_and_lima] {
      expect run_trip(rooms, "{at} 2027-03-14T02:30")
        == refused(`can't use the time "2027-03-14T02:30": your clock skips it`)
    }

    for typed in ["2027-11-02", "2027-11-02T19:00Z", "2027-11-02T19:00:30", "today"] {
      expect run_trip(paris_and_tokyo, "{at} {typed}")
        == refused("can't read the time \"{typed}\": {advice}")
    }

    expect run_trip(paris_and_tokyo, "{at} now --at now")
      == refused("--at was given twice (see --help)")
  })
}

// Near a change of my clock, any one offset is wrong for the deadlines on one side of it.
test "a time that my clock skips or repeats is quoted, with no advice to use an offset" (
  year: model_zones.Year,
  time_of_day: model_zones.TimeOfDay,
) with scenarios {
  with_tool(() => {
    for clock in model_zones.changing_clocks(year) {
      at = clock.time(0, time_of_day)
      if clock.shows(at).size == 1 { continue }
      output = run_trip(paris, "--zone {clock.name} --at {clock.typed(at)}")
      expect output.exit_code == 2 and output.stderr.contains("\"{clock.typed(at)}\"")
      expect not output.stderr.contains("offset")
    }
  })
}

test "now is the current minute, even in an hour that my clock repeats" with scenarios {
  second_time = time.parse("2027-11-07T01:30:45-05:00") else panic("that's a time")
  with_tool(() => {
    move_clock(second_time - Clock.now())
    expect run_trip(paris_and_tokyo, "--zone America/New_York --at now").stdout.contains(
      "\nOn Sunday 7 November 2027 at 01:30 (UTC-05:00), cancelling the rest costs 240.00.\n"
    )
  })
}
