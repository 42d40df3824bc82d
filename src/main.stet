// wakesteer FARM WIND [--restrictions FILE] --out TABLE
//
// Finds the angles that steer a wind farm's wakes aside, saves them as a table, and prints what the
// table gains in a year.
import cli
import io
import system
import ./farm { Farm }
import ./limits { Restriction }
import ./model { Model }
import ./record
import ./report { Yearly }
import ./restrictions
import ./rules
import ./search
import ./steering
import ./wind { Wind }

// The one save below is the only way that the program changes a file.
claim never uses files except [files.read, io.save_or_print]

// Finds the turbine angles that steer a wind farm's wakes aside.
data Options {
  farm: cli.File,           // the turbines, their curves and the wake constants, as JSON
  wind: cli.File,           // the wind record, as CSV with direction_deg and speed_ms
  restrictions: cli.File?,  // narrower angles and stops, by turbine and wind, as CSV
  out: cli.File,            // where to save the table of angles, as CSV
}

Options is cli.Cli {
  farm as "FARM", wind as "WIND", restrictions as "--restrictions FILE", out as "-o --out TABLE"
}

// The ways that a run can fail. Each one holds the message for the user.
type Failure = bad_input(Text) | read_failed(Text) | out_is_input | write_failed(Text)

fn read_text(file: cli.File) -> Text {
  source = io.read(file.path()) catch e { fail Failure.read_failed("{e}") }
  if source.find_invalid_utf8() is some(at) {
    line = 1 + source[..at].count(byte => byte == '\n')
    fail Failure.bad_input("{file.text()}: it isn't UTF-8 text, on line {line}")
  }

  source.into_text() else panic("it's all valid")
}

fn read_farm(file: cli.File) -> Farm {
  source = read_text(file)
  Farm.parse(source) catch e { fail Failure.bad_input("{file.text()}: {e}") }
}

fn read_wind(file: cli.File, farm: Farm) -> Wind {
  claim if succeeds { result.is_for(farm) and result.readings > 0 }

  if record.read_usual(file.path(), farm) is some(wind) { return wind }
  text = read_text(file)
  Wind.parse(text, farm) catch e { fail Failure.bad_input("{file.text()}: {e}") }
}

fn read_restrictions(given: cli.File?, farm: Farm) -> List<Restriction> {
  file = given else return []
  text = read_text(file)
  restrictions.parse(text, farm) catch e { fail Failure.bad_input("{file.text()}: {e}") }
}

fn refuse_to_overwrite(input: cli.File, out: cli.File) {
  is_input = io.is_same_file(input.path(), out.path()) catch e { fail Failure.write_failed("{e}") }
  if is_input { fail Failure.out_is_input }
}

// The summary goes to standard error if the table has taken standard output.
fn print_summary(summary: Str, is_stdout_taken: Bool) {
  claim before io.write_stdout(printed) { printed == summary.bytes }
  claim before Stderr.write(printed) { printed == summary.bytes }

  if not is_stdout_taken {
    io.write_stdout(summary)
  } else if Stderr.write(summary) is :failed(reason) {
    fail io.Error { path: "standard error", reason }
  }
}

fn run(options: Options) {
  // A run that ends well has saved the table and printed the year.
  claim if succeeds { io.save_or_print returned _ and print_summary returned _ }

  // Nothing is saved unless all the inputs were good, and --out was found to be none of them.
  claim io.save_or_print.calls.size <= 1
  claim before io.save_or_print(path, _) {
    read_farm(options.farm) returned _
      and read_wind(options.wind, _) returned _
      and read_restrictions(options.restrictions, _) returned _
      and path is some(out)
      and out == options.out.path()
      and io.is_same_file(options.farm.path(), out) returned false
      and io.is_same_file(options.wind.path(), out) returned false
      and if options.restrictions is some(file) { io.is_same_file(file.path(), out) returned false }
  }

  // The table that's written is for the farm that was read. It has every entry, keeps the rules and
  // obeys the restrictions, and its powers are the exact model's for its own angles and stops.
  claim before report.table_csv(written, kept, described, _) {
    last read_farm(file) returned given
      and file == options.farm
      and identical(described, given)
      and last read_restrictions(named, read_for) returned rows
      and named == options.restrictions
      and identical(read_for, given)
      and kept == limits.for_farm(given, rows)
      and steering.keeps_rules(written, given)
      and rules.within_limits(written.angles, kept)
      and limits.obeys(kept, given, rows)
      and steering.has_exact_powers(written, given, kept)
  }

  // The year that's printed is that same table's, in the wind that was read. What a lone turbine
  // makes is the exact model's too.
  claim before print_summary(printed, _) {
    last read_farm returned given
      and last read_wind(file, counted_for) returned recorded
      and file == options.wind
      and identical(counted_for, given)
      and last report.table_csv(written, kept, _, _) returned _
      and printed == Yearly(written, kept, Model.exact(given, []).lone_kw(), recorded).summary()
  }

  claim never uses Stdout except [print_summary, io.save_or_print]

  farm = read_farm(options.farm)
  wind = read_wind(options.wind, farm)
  rows = read_restrictions(options.restrictions, farm)
  refuse_to_overwrite(options.farm, options.out)
  refuse_to_overwrite(options.wind, options.out)
  if options.restrictions is some(file) { refuse_to_overwrite(file, options.out) }

  allowed = limits.for_farm(farm, rows)
  table = steering.settled(farm, allowed, search.find_angles(farm, allowed, wind))
  {
    // This is asked first, since saving replaces the file.
    is_stdout_taken = io.is_same_file("/dev/stdout", options.out.path())
    io.save_or_print(options.out.path(), add => report.table_csv(table, allowed, farm, add))
    year = Yearly(table, allowed, model.exact_lone_kw(farm), wind)
    print_summary(year.summary(), is_stdout_taken)
  } catch e {
    fail Failure.write_failed("{e}")
  }
}

// Prints the message on standard error, with any control characters escaped, and returns the code.
fn report_error(exit_code: u8, message: Str) -> u8 {
  io.report(exit_code, "wakesteer: {system.unquoted_line(message)}")
}

// An option that's repeated takes its last value, which would quietly drop a file of restrictions.
fn read_options() -> Options {
  options = cli.read<Options>("wakesteer")
  if options.restrictions is none { return options }
  cli.read<Options>("wakesteer", reject_repeats: true)
}

fn main() -> u8 {
  options = read_options() catch e { return cli.report(e) }
  run(options) catch failure {
    return match failure {
      :bad_input(message) => report_error(1, message)
      :read_failed(message) => report_error(2, message)
      :out_is_input => report_error(2, "--out is one of the inputs")
      :write_failed(message) => report_error(3, message)
    }
  }

  0
}
