// wakesteer FARM
//
// Reads a wind farm's description, and says what it holds.
import cli
import io
import system
import ./farm { Farm }

// Finds the turbine angles that steer a wind farm's wakes aside.
data Options { farm: cli.File }

Options is cli.Cli { farm as "FARM" }

// The ways that a run can fail. Each one holds the message for the user.
type Failure = bad_input(Text) | read_failed(Text)

fn read_farm(file: cli.File) -> Farm {
  source = io.read(file.path()) catch e { fail Failure.read_failed("{e}") }
  Farm.parse(source) catch e { fail Failure.bad_input("{file.text()}: {e}") }
}

fn run(options: Options) {
  farm = read_farm(options.farm)
  Console.print("{farm.turbines.size.with_noun("turbine", "turbines")}")
}

// Prints the message on standard error, with any control characters escaped, and returns the code.
fn report_error(exit_code: u8, message: Str) -> u8 {
  io.report(exit_code, "wakesteer: {system.unquoted_line(message)}")
}

fn main() -> u8 {
  options = cli.read<Options>("wakesteer") catch e { return cli.report(e) }
  run(options) catch failure {
    return match failure {
      :bad_input(message) => report_error(1, message)
      :read_failed(message) => report_error(2, message)
    }
  }

  0
}
