// What `trip` makes of its file. src/trip_file.tests tries many more files, on the reader alone.
import server/scenarios { run_command }
import /src/main { printed, refused, run_trip, with_tool }
import /src/samples { paris, paris_and_tokyo, tokyo }

test "trip needs one clock, and a file that it can read" with scenarios {
  with_tool(() => {
    expect run_command("trip trip.txt --offset Z")
      == refused(`can't read "trip.txt": no such file or folder`)
    expect run_trip([0x48, 0xf4, 0x74], "--offset Z")
      == refused(`can't read "trip.txt": it isn't UTF-8 text`)
    expect run_trip("# None yet\n", "--offset Z") == refused("the file has no rooms")
    for options in ["", "--zone Europe/Paris --offset +01:00"] {
      expect run_trip(paris_and_tokyo, options)
        == refused("give exactly one of --zone and --offset")
    }
  })
}

test "trip names only the first bad line" with scenarios {
  rooms = """
    # Rooms
    Paris, 2027-11-02T15:00, Europe/Paris, 7D1N, 100+100

    Paris, 2027-11-12T15:00, Europe/Paris, 7D1N, 100
    Tokyo, 2027-11-09T15:00, +09:00, 3D100P, 1,200
    """
  advice = `every room of "Paris" needs the same arrival and zone or offset`
  with_tool(() => {
    expect run_trip(rooms, "--zone America/New_York")
      == refused("line 4: {advice}: 2027-11-02T15:00, Europe/Paris")
  })
}

test "a room whose name begins with # is refused, and not lost" with scenarios {
  rooms = "{paris}\n#1 Hotel, 2027-11-09T15:00, +09:00, 3D100P, 120+120\n"
  with_tool(() => {
    expect run_trip(rooms, "--offset +00:00 --at 2027-11-07T12:00")
      == refused("line 2: put a space after # for a comment; a name can't begin with #")
  })
}

test "a room that's commented out isn't charged, even if it's indented" with scenarios {
  rooms = "#note\n{paris}\n  # {tokyo}\n\t#ask about breakfast, and parking\n"
    + "Room #2, 2027-11-10T15:00, +09:00, 7D25A, 60\n"
  with_tool(() => {
    expect run_trip(rooms, "--offset +00:00 --at 2027-11-07T12:00") == printed("""
      The trip costs 260.00. Times are yours (UTC+00:00), or the hotel's after its name.
      Paris: arrival is on Tuesday 2 November 2027 at 15:00 (UTC+01:00). The stay costs 200.00.
      Room #2: arrival is on Wednesday 10 November 2027 at 15:00 (UTC+09:00). The stay costs 60.00.

      On Sunday 7 November 2027 at 12:00 (UTC+00:00), cancelling the rest costs 25.00.
        Paris: it's too late to cancel.
        Room #2: cancelling costs 25.00.
      From Wednesday 10 November 2027 at 15:00 (UTC+00:00), it's too late to cancel.
        Room #2: from Thursday 11 November 2027 at 00:00 (UTC+09:00), it's too late to cancel.

      Paris: not showing up costs 100.00.
      Room #2: not showing up costs 25.00.
      """)
  })
}

test "a byte-order mark is ignored where files were joined" with scenarios {
  rooms = "\u{feff}{paris}\r\n\u{feff}# {tokyo}\r\n\u{feff}\r\n\u{feff}{paris}\r\n"
  with_tool(() => {
    expect run_trip(rooms, "--offset +00:00 --at 2027-10-30T12:00") == printed("""
      The trip costs 400.00. Times are yours (UTC+00:00), or the hotel's after its name.
      Paris: arrival is on Tuesday 2 November 2027 at 15:00 (UTC+01:00). The stay costs 400.00.

      On Saturday 30 October 2027 at 12:00 (UTC+00:00), cancelling costs 200.00.
        Paris: cancelling costs 200.00.
      From Tuesday 2 November 2027 at 23:00 (UTC+00:00), it's too late to cancel.
        Paris: from Wednesday 3 November 2027 at 00:00 (UTC+01:00), it's too late to cancel.

      Paris: not showing up costs 200.00.
      """)
  })
}

test "a lone CR ends a comment" with scenarios {
  rooms = "{paris}\n# Japan\r{tokyo}\r"
  with_tool(() => {
    expect run_trip(rooms, "--offset +00:00 --at 2027-11-07T12:00") == printed("""
      The trip costs 440.00. Times are yours (UTC+00:00), or the hotel's after its name.
      Paris: arrival is on Tuesday 2 November 2027 at 15:00 (UTC+01:00). The stay costs 200.00.
      Tokyo: arrival is on Tuesday 9 November 2027 at 15:00 (UTC+09:00). The stay costs 240.00.

      On Sunday 7 November 2027 at 12:00 (UTC+00:00), cancelling the rest costs 240.00.
        Paris: it's too late to cancel.
        Tokyo: cancelling costs 240.00, the full price.
      From Tuesday 9 November 2027 at 15:00 (UTC+00:00), it's too late to cancel.
        Tokyo: from Wednesday 10 November 2027 at 00:00 (UTC+09:00), it's too late to cancel.

      Paris: not showing up costs 100.00.
      Tokyo: not showing up costs 240.00, the full price.
      """)
  })
}

test "a line separator or an ESC makes its line bad, and isn't printed" with scenarios {
  separated = "# Rooms\r\n{paris}\r\r# Japan\u{2028}{tokyo}\nnonsense\n"
  with_tool(() => {
    expect run_trip(separated, "--offset +00:00")
      == refused("line 4: remove the control character or separator U+2028")
    expect run_trip("{paris}\n\u{1b}[2J{tokyo}\n", "--offset +00:00")
      == refused("line 2: remove the control character or separator U+001B")
  })
}

test "a name that's spelled in two ways is one booking, printed the first way" with scenarios {
  rooms = """
    H\u{f4}tel Roma, 2027-06-10T14:00, Europe/Rome, 3D50P, 100
    Hotel Roma, 2027-06-11T14:00, Europe/Rome, 1D1N, 70
    Ho\u{302}tel\u{a0} Roma, 2027-06-10T14:00, Europe/Rome, 3D1N, 80+90
    """
  with_tool(() => {
    expect run_trip(rooms, "--zone Europe/Rome --at 2027-06-08T09:00") == printed("""
      The trip costs 340.00. Times are yours (Europe/Rome), or the hotel's after its name.
      H\u{f4}tel Roma: arrival is on Thursday 10 June 2027 at 14:00 (UTC+02:00). The stay costs 270.00.
      Hotel Roma: arrival is on Friday 11 June 2027 at 14:00 (UTC+02:00). The stay costs 70.00.

      On Tuesday 8 June 2027 at 09:00 (UTC+02:00), cancelling costs 130.00.
        H\u{f4}tel Roma: cancelling costs 130.00.
        Hotel Roma: cancelling is free.
      From Thursday 10 June 2027 at 14:00 (UTC+02:00), cancelling costs 200.00.
        Hotel Roma: from Thursday 10 June 2027 at 14:00 (UTC+02:00), cancelling costs 70.00, the full price.
      From Friday 11 June 2027 at 00:00 (UTC+02:00), cancelling the rest costs 70.00.
        H\u{f4}tel Roma: from Friday 11 June 2027 at 00:00 (UTC+02:00), it's too late to cancel.
      From Saturday 12 June 2027 at 00:00 (UTC+02:00), it's too late to cancel.
        Hotel Roma: from Saturday 12 June 2027 at 00:00 (UTC+02:00), it's too late to cancel.

      H\u{f4}tel Roma: not showing up costs 130.00.
      Hotel Roma: not showing up costs 70.00, the full price.
      """)
  })
}

test "a name that's spelled in two ways can't have two arrivals" with scenarios {
  rooms = """
    Hotel Roma, 2027-06-10T14:00, Europe/Rome, 3D50P, 100
    Hotel\u{a0}Roma, 2027-06-11T14:00, Europe/Rome, 3D50P, 100
    """
  advice = `every room of "Hotel Roma" needs the same arrival and zone or offset`
  with_tool(() => {
    expect run_trip(rooms, "--zone Europe/Rome")
      == refused("line 2: {advice}: 2027-06-10T14:00, Europe/Rome")
  })
}
