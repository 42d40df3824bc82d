// wakesteer FARM WIND
//
// Reads a wind farm's description and its wind record, and says what they hold.
import cli
import io
import system
import ./farm { Farm }
import ./wind { Wind }

// Finds the turbine angles that steer a wind farm's wakes aside.
data Options { farm: cli.File, wind: cli.File }

Options is cli.Cli { farm as "FARM", wind as "WIND" }

// The ways that a run can fail. Each one holds the message for the user.
type Failure = bad_input(Text) | read_failed(Text)

fn read_farm(file: cli.File) -> Farm {
  source = io.read(file.path()) catch e { fail Failure.read_failed("{e}") }
  Farm.parse(source) catch e { fail Failure.bad_input("{file.text()}: {e}") }
}

fn read_wind(file: cli.File, farm: Farm) -> Wind {
  record = io.read_text(file.path()) catch e { fail Failure.read_failed("{e}") }
  Wind.parse(record, farm) catch e { fail Failure.bad_input("{file.text()}: {e}") }
}

fn run(options: Options) {
  farm = read_farm(options.farm)
  wind = read_wind(options.wind, farm)
  Console.print("turbines {farm.turbines.size}, wind readings {wind.readings}")
}

// Prints the message on standard error, with any control characters escaped, and returns the code.
fn report_error(exit_code: u8, message: Str) -> u8 {
  io.report(exit_code, "wakesteer: {system.unquoted_line(message)}")
}

fn main() -> u8 {
  options = cli.read<Options>("wakesteer") catch e { return cli.report(e) }
  run(options) catch failure {
    return match failure {
      :bad_input(message) => report_error(1, message)
      :read_failed(message) => report_error(2, message)
    }
  }

  0
}
