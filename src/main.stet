// The command line. Each command works out all of its output before any of it is printed.
must not panic

import cli
import io
import system
import ./arrival { Arrival }
import ./code
import ./comparison
import ./money
import ./periods
import ./policy { Policy }
import ./sentences
import ./stay { Stay }
import ./timeline { Room }
import ./wall_clock { WallClock }

// Reads hotel cancellation codes, such as 14D1N_3D50P_NS100P.
type Command =
  | explain(Explain)                             // print the deadlines and charges
  | normalize(codes: Codes)                      // print each code in its normal form
  | compare(first: Text, second: Text, Compare)  // say which of two codes is more generous

data Explain {
  arrival: Text,  // the hotel's date and time at the arrival, such as 2027-03-10T15:00
  zone: Text?,    // the hotel's time zone, such as Europe/Paris
  offset: Text?,  // in place of --zone, one fixed offset from UTC, such as +09:00
  rooms: Rooms,   // each room's code and nightly prices, such as 3D1N 120+120+130.50
}

data Compare {
  arrival: Text,  // the hotel's date and time at the arrival, such as 2027-03-10T15:00
  zone: Text?,    // the hotel's time zone, such as Europe/Paris
  offset: Text?,  // in place of --zone, one fixed offset from UTC, such as +09:00
  prices: Text,   // the nightly prices, such as 120+120+130.50
}

type Rooms = List<(Text, Text)> where it.size > 0, "give at least one"
type Codes = List<Text> where it.size > 0

Command is cli.Cli

Explain is cli.Cli {
  arrival as "--arrival TIME",
  zone as "--zone NAME",
  offset as "--offset OFFSET",
  rooms as "--room CODE PRICES"
}

Compare is cli.Cli {
  arrival as "--arrival TIME",
  zone as "--zone NAME",
  offset as "--offset OFFSET",
  prices as "--prices PRICES"
}

type BadInput { message: Text }

fn read_policy(text: Str) -> Policy {
  code.parse(text) catch e {
    fail BadInput { message: "in the code \"{text}\", {e.message()}" }
  }
}

// Prices are joined by +, since a comma could be part of a price, as in 1,200 or 99,50.
fn read_stay(text: Str) -> Stay {
  nights = text.split('+').map(price => money.parse(price) else fail BadInput {
    message: "can't read the price \"{price}\": write nightly prices as in 120+120+130.50",
  })

  Stay.of(nights) else fail BadInput { message: "the prices are too large to add up" }
}

fn read_clock(zone_name: Text?, offset_text: Text?) -> WallClock {
  match (zone_name, offset_text) {
    (some(name), none) => wall_clock.in_zone(name) else fail BadInput {
      message: "can't use the zone \"{name}\": write an IANA name with a slash, as in Europe/Paris",
    }
    (none, some(text)) => :fixed(wall_clock.parse_offset(text) else fail BadInput {
      message: "can't read the offset \"{text}\": write it as in +09:00 or -03:30",
    })
    else => fail BadInput { message: "give exactly one of --zone and --offset" }
  }
}

fn read_arrival(text: Str, take clock: WallClock) -> Arrival {
  arrival.parse(text, clock) catch refusal { fail BadInput { message: why_refused(text, refusal) } }
}

fn why_refused(text: Str, refusal: arrival.Refusal) -> Text {
  example = "as in 2027-03-10T15:00"
  match refusal {
    :unreadable => "can't read the arrival \"{text}\": write a date and time {example}"
    :not_one_time => "can't use the arrival \"{text}\": "
      + "give a single time in the hotel's own time, with no offset or zone, {example}"
    :skipped => "can't use the arrival \"{text}\": the hotel's clocks skip that time"
  }
}

fn explain(options: Explain) -> List<Text> {
  rooms = options.rooms.map(((text, prices)) => Room {
    policy: read_policy(text),
    stay: read_stay(prices),
  })

  merged = timeline.merge(rooms)
    else fail BadInput { message: "the rooms' prices are too large to add up" }
  sentences.explain(read_arrival(options.arrival, read_clock(options.zone, options.offset)), merged)
}

fn compare(first: Str, second: Str, options: Compare) -> List<Text> {
  policies = (read_policy(first), read_policy(second))
  stay = read_stay(options.prices)
  arrives = read_arrival(options.arrival, read_clock(options.zone, options.offset))
  sentences.compare(arrives, comparison.compare(policies.0, policies.1, stay, arrives))
}

fn run(command: Command) -> List<Text> uses nothing {
  match command {
    :explain(options) => explain(options)
    :normalize(codes) => codes.map(text => code.write(read_policy(text)))
    :compare(first, second, options) => compare(first, second, options)
  }
}

fn main() -> u8 {
  command = cli.read<Command>("cancellation", reject_repeats: true) catch e { return cli.report(e) }
  lines = run(command) catch e {
    message = match e {
      BadInput(input) => input.message
      periods.OffCalendar(deadline) => "the deadline {deadline.days}D is before the year 0"
    }

    return io.report(2, "cancellation: {system.unquoted_line(message)}")
  }

  for line in lines { Console.print(line) }

  0
}
