// The command line. Each command works out all of its output before any of it is printed.
import cli
import io
import system
import ./code
import ./policy { Policy }

// Reads hotel cancellation codes, such as 14D1N_3D50P_NS100P.
type Command =
  | normalize(codes: Codes)  // print each code in its normal form

type Codes = List<Text> where it.size > 0

Command is cli.Cli

type BadInput { message: Text }

fn read_policy(text: Str) -> Policy {
  code.parse(text) catch e {
    fail BadInput { message: "in the code \"{text}\", {e.message()}" }
  }
}

fn run(command: Command) -> List<Text> uses nothing {
  match command {
    :normalize(codes) => codes.map(text => code.write(read_policy(text)))
  }
}

fn main() -> u8 {
  command = cli.read<Command>("cancellation", reject_repeats: true) catch e { return cli.report(e) }
  lines = run(command) catch e {
    return io.report(2, "cancellation: {system.unquoted_line(e.message)}")
  }

  for line in lines { Console.print(line) }

  0
}
