// wakesteer FARM WIND [--restrictions FILE] --out TABLE
//
// Finds the angles that steer a wind farm's wakes aside, saves them as a table, and prints what the
// table gains in a year.
import cli
import io
import system
import ./falls { is_storm }
import ./farm { Farm }
import ./limits { Limits, Restriction }
import ./model { Model }
import ./record
import ./report { Yearly }
import ./restrictions
import ./rules { Angles, Table, sector_size }
import ./search
import ./wind { Wind }

// The one save below is the only way that the program changes a file.
claim never uses files except [files.read, io.save_or_print]

// Finds the turbine angles that steer a wind farm's wakes aside.
data Options {
  farm: cli.File,           // the turbines, their curves and the wake constants, as JSON
  wind: cli.File,           // the wind record, as CSV with direction_deg and speed_ms
  restrictions: cli.File?,  // narrower angles and stops, by turbine and wind, as CSV
  out: cli.File,            // where to save the table of angles, as CSV
}

Options is cli.Cli {
  farm as "FARM", wind as "WIND", restrictions as "--restrictions FILE", out as "-o --out TABLE"
}

// The ways that a run can fail. Each one holds the message for the user.
type Failure = bad_input(Text) | read_failed(Text) | out_is_input | write_failed(Text)

fn read_text(file: cli.File) -> Text {
  source = io.read(file.path()) catch e { fail Failure.read_failed("{e}") }
  if source.find_invalid_utf8() is some(at) {
    line = 1 + source[..at].count(byte => byte == '\n')
    fail Failure.bad_input("{file.text()}: it isn't UTF-8 text, on line {line}")
  }

  source.into_text() else panic("it's all valid")
}

fn read_farm(file: cli.File) -> Farm {
  source = read_text(file)
  Farm.parse(source) catch e { fail Failure.bad_input("{file.text()}: {e}") }
}

fn read_wind(file: cli.File, farm: Farm) -> Wind {
  claim if succeeds { result.is_for(farm) and result.readings > 0 }

  if record.read_usual(file.path(), farm) is some(wind) { return wind }
  text = read_text(file)
  Wind.parse(text, farm) catch e { fail Failure.bad_input("{file.text()}: {e}") }
}

fn read_restrictions(given: cli.File?, farm: Farm) -> List<Restriction> {
  file = given else return []
  text = read_text(file)
  restrictions.parse(text, farm) catch e { fail Failure.bad_input("{file.text()}: {e}") }
}

fn refuse_to_overwrite(input: cli.File, out: cli.File) {
  is_input = io.is_same_file(input.path(), out.path()) catch e { fail Failure.write_failed("{e}") }
  if is_input { fail Failure.out_is_input }
}

// The summary goes to standard error if the table has taken standard output.
fn print_summary(summary: Str, is_stdout_taken: Bool) {
  claim before io.write_stdout(printed) { printed == summary.bytes }
  claim before Stderr.write(printed) { printed == summary.bytes }

  if not is_stdout_taken {
    io.write_stdout(summary)
  } else if Stderr.write(summary) is :failed(reason) {
    fail io.Error { path: "standard error", reason }
  }
}

fn directions_in(sector: Int) -> List<Int> {
  List.filled_by(sector_size, i => sector * sector_size + i)
}

fn steering_table(farm: Farm, allowed: Limits, wind: Wind) -> Table {
  proved require is_within_farm(allowed, farm)
  claim keeps_rules(result, farm) and rules.within_limits(result.angles, allowed)
  claim every d, entries in result.angles {
    identical(
      result.powers[d],
      Model.exact(farm, directions_in(d / sector_size)).powers(d, entries, allowed[d]),
    )
  }

  var proposal = search.propose(farm, allowed, wind)

  // With a least angle, an entry that falls back can leave its neighbors room for a whole turn.
  if farm.has_least_angle() {
    proposal =
      search.after_pass(:climb, farm, allowed, wind, settled(farm, allowed, proposal).angles)
  }

  prove search.is_complete(proposal, farm)  // This spares the prover its longer search.
  settled(farm, allowed, proposal)
}

fn settled(farm: Farm, allowed: Limits, take proposal: Angles) -> Table {
  claim if search.is_complete(old proposal, farm) { search.is_complete(result.angles, farm) }

  rules.settle(
    proposal,
    allowed,
    farm.max_step_deg,
    farm.min_angle_deg,
    sector => Model.exact(farm, directions_in(sector)),
    (model, direction, entries) => model.powers(direction, entries, allowed[direction]),
  )
}

spec fn keeps_rules(table: Table, farm: Farm) -> Bool {
  search.is_complete(table.angles, farm)
    and within_own_limits(table.angles, farm)
    and rules.within_step(table.angles, farm.max_step_deg)
    and rules.no_small_turns(table.angles, farm.min_angle_deg)
    and rules.never_loses(table.angles, table.powers)
    and faces_storms(table.angles, farm)
}

spec fn within_own_limits(angles: Angles, farm: Farm) -> Bool {
  every entries in angles {
    every entry in entries {
      every t, angle in entry {
        t < farm.turbines.size and Int(angle).abs() <= farm.turbines[t].limit_deg
      }
    }
  }
}

spec fn faces_storms(angles: Angles, farm: Farm) -> Bool {
  every s in 0..farm.speed_count() {
    not is_storm(farm, s) or every entries in angles {
      s < entries.size and every angle in entries[s] { angle == 0 }
    }
  }
}

spec fn is_within_farm(allowed: Limits, farm: Farm) -> Bool {
  every entries in allowed {
    entries.size == farm.speed_count() and every s, entry in entries {
      entry.size == farm.turbines.size and every t, own in entry {
        limit = if is_storm(farm, s) { 0 } else { farm.turbines[t].limit_deg }
        -limit <= own.low and own.high <= limit
      }
    }
  }
}

fn run(options: Options) {
  // A run that ends well has saved the table and printed the year.
  claim if succeeds { io.save_or_print returned _ and print_summary returned _ }

  // Nothing is saved unless all the inputs were good, and --out was found to be none of them.
  claim io.save_or_print.calls.size <= 1
  claim before io.save_or_print(path, _) {
    read_farm(options.farm) returned _
      and read_wind(options.wind, _) returned _
      and read_restrictions(options.restrictions, _) returned _
      and path is some(out)
      and out == options.out.path()
      and io.is_same_file(options.farm.path(), out) returned false
      and io.is_same_file(options.wind.path(), out) returned false
      and if options.restrictions is some(file) { io.is_same_file(file.path(), out) returned false }
  }

  // The table that's written is for the farm that was read. It has every entry, keeps the rules and
  // obeys the restrictions, and its powers are the exact model's for its own angles and stops.
  claim before report.table_csv(written, kept, described, _) {
    last read_farm(file) returned given
      and file == options.farm
      and identical(described, given)
      and last read_restrictions(named, read_for) returned rows
      and named == options.restrictions
      and identical(read_for, given)
      and kept == limits.for_farm(given, rows)
      and keeps_rules(written, given)
      and rules.within_limits(written.angles, kept)
      and limits.obeys(kept, given, rows)
      and every d, entries in written.angles {
        identical(
          written.powers[d],
          Model.exact(given, directions_in(d / sector_size)).powers(d, entries, kept[d]),
        )
      }
  }

  // The year that's printed is that same table's, in the wind that was read.
  claim before print_summary(printed, _) {
    last read_farm returned given
      and last read_wind(file, counted_for) returned recorded
      and file == options.wind
      and identical(counted_for, given)
      and last report.table_csv(written, kept, _, _) returned _
      and printed == Yearly(written, kept, Model.exact(given, []).lone_kw(), recorded).summary()
  }

  claim never uses Stdout except [print_summary, io.save_or_print]

  farm = read_farm(options.farm)
  wind = read_wind(options.wind, farm)
  rows = read_restrictions(options.restrictions, farm)
  refuse_to_overwrite(options.farm, options.out)
  refuse_to_overwrite(options.wind, options.out)
  if options.restrictions is some(file) { refuse_to_overwrite(file, options.out) }

  allowed = limits.for_farm(farm, rows)
  table = steering_table(farm, allowed, wind)
  {
    // This is asked first, since saving replaces the file.
    is_stdout_taken = io.is_same_file("/dev/stdout", options.out.path())
    io.save_or_print(options.out.path(), add => report.table_csv(table, allowed, farm, add))
    year = Yearly(table, allowed, Model.exact(farm, []).lone_kw(), wind)
    print_summary(year.summary(), is_stdout_taken)
  } catch e {
    fail Failure.write_failed("{e}")
  }
}

// Prints the message on standard error, with any control characters escaped, and returns the code.
fn report_error(exit_code: u8, message: Str) -> u8 {
  io.report(exit_code, "wakesteer: {system.unquoted_line(message)}")
}

// An option that's repeated takes its last value, which would quietly drop a file of restrictions.
fn read_options() -> Options {
  options = cli.read<Options>("wakesteer")
  if options.restrictions is none { return options }
  cli.read<Options>("wakesteer", reject_repeats: true)
}

fn main() -> u8 {
  options = read_options() catch e { return cli.report(e) }
  run(options) catch failure {
    return match failure {
      :bad_input(message) => report_error(1, message)
      :read_failed(message) => report_error(2, message)
      :out_is_input => report_error(2, "--out is one of the inputs")
      :write_failed(message) => report_error(3, message)
    }
  }

  0
}
