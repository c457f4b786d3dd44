// The command line. Each command works out all of its output before any of it is printed.
must not panic

import cli
import io
import system
import ./code
import ./comparison
import ./input { BadInput, read_arrival, read_clock_options, read_moment, read_policy, read_stay }
import ./periods
import ./stay_sentences
import ./timeline { Room }
import ./trip_file
import ./trip_sentences

// Reads hotel cancellation codes, such as 14D1N_3D50P_NS100P.
type Command =
  | explain(Explain)  // print the deadlines and charges
  | normalize(codes: Codes)  // print each code in its normal form
  | compare(first: Text, second: Text, Compare)  // say which of two codes is more generous
  | trip(file: cli.File, Trip)  // print one timeline for several hotels, in your own time

data Explain {
  arrival: Text,  // the hotel's date and time at the arrival, such as 2027-03-10T15:00
  zone: Text?,    // the hotel's time zone, such as Europe/Paris
  offset: Text?,  // in place of --zone, one fixed offset from UTC, such as +09:00
  rooms: Rooms,   // each room's code and nightly prices, such as 3D1N 120+120+130.50
}

data Compare {
  arrival: Text,  // the hotel's date and time at the arrival, such as 2027-03-10T15:00
  zone: Text?,    // the hotel's time zone, such as Europe/Paris
  offset: Text?,  // in place of --zone, one fixed offset from UTC, such as +09:00
  prices: Text,   // the nightly prices, such as 120+120+130.50
}

data Trip {
  zone: Text?,    // your own time zone, such as America/New_York
  offset: Text?,  // in place of --zone, one fixed offset from UTC, such as +05:30
  at: Text?,      // quote for this time on your clock, such as 2027-03-10T15:00, or for now
}

type Rooms = List<(Text, Text)> where it.size > 0, "give at least one"
type Codes = List<Text> where it.size > 0

Command is cli.Cli

Explain is cli.Cli {
  arrival as "--arrival TIME",
  zone as "--zone NAME",
  offset as "--offset OFFSET",
  rooms as "--room CODE PRICES"
}

Compare is cli.Cli {
  arrival as "--arrival TIME",
  zone as "--zone NAME",
  offset as "--offset OFFSET",
  prices as "--prices PRICES"
}

Trip is cli.Cli {
  zone as "--zone NAME", offset as "--offset OFFSET", at as "--at TIME"
}

fn explain(options: Explain) -> List<Text> uses nothing {
  rooms = options.rooms.map(((text, prices)) => Room {
    policy: read_policy(text),
    stay: read_stay(prices),
  })

  merged = timeline.merge(rooms)
    else fail BadInput { message: "the rooms' prices are too large to add up" }
  arrives = read_arrival(options.arrival, read_clock_options(options.zone, options.offset))
  stay_sentences.explain(arrives, merged)
}

fn compare(first: Str, second: Str, options: Compare) -> List<Text> uses nothing {
  policies = (read_policy(first), read_policy(second))
  stay = read_stay(options.prices)
  arrives = read_arrival(options.arrival, read_clock_options(options.zone, options.offset))
  stay_sentences.compare(arrives, comparison.compare(policies.0, policies.1, stay, arrives))
}

fn trip(file: Path, options: Trip) -> List<Text> {
  clock = read_clock_options(options.zone, options.offset)
  at = options.at.map(typed => if typed == "now" {
    Clock.now().round_down(1m)
  } else {
    read_moment(typed, clock)
  })

  text = io.read_text(file) catch e { fail BadInput { message: "can't read {e}" } }
  trip_sentences.report(trip_file.parse(text), clock, at)
}

fn run(command: Command) -> List<Text> uses files.read, Clock {
  match command {
    :explain(options) => explain(options)
    :normalize(codes) => codes.map(text => code.write(read_policy(text)))
    :compare(first, second, options) => compare(first, second, options)
    :trip(file, options) => trip(file.path(), options)
  }
}

fn main() -> u8 {
  command = cli.read<Command>("cancellation", reject_repeats: true) catch e { return cli.report(e) }
  lines = run(command) catch e {
    message = match e {
      BadInput(bad) => bad.message
      periods.DeadlineTooEarly(deadline) => "the deadline {deadline.days}D is before the year 0"
      trip_sentences.TimeOffCalendar(_) => "the trip has a time outside the years 0 to 9999"
    }

    return io.report(2, "cancellation: {system.unquoted_line(message)}")
  }

  for line in lines { Console.print(line) }

  0
}
