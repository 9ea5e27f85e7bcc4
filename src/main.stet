// The command line. Only this module reads and writes, and the others just compute.
import cli
import io
import system
import ./town_maker

// Finds a jogging route that draws your doodle on a town's streets.
type Command =
  | town(TownOptions)  // make up a town, and print its file

data TownOptions {
  seed: Int = 1,                // each seed makes a different town
  size: town_maker.Side = 500,  // cells on a side, each 10 meters across
}

Command is cli.Cli
TownOptions is cli.Cli

// The ways that a run can fail. Each one holds the message for the user.
type Failure = write_failed(Text)

fn print(text: Str) {
  io.with_stdout(add => add(text)) catch e {
    fail Failure.write_failed("the output is incomplete: {e.text()}")
  }
}

fn run(command: Command) {
  match command {
    :town(options) => print(town_maker.make(options.seed, options.size))
  }
}

fn report(exit_code: u8, message: Str) -> u8 {
  io.report(exit_code, "doodlejog: {system.unquoted_line(message)}")
}

fn main() -> u8 {
  command = cli.read<Command>("doodlejog") catch e { return cli.report(e) }
  run(command) catch failure {
    return match failure {
      :write_failed(message) => report(3, message)
    }
  }

  0
}
