// Runs that fail, which must cost neither an input nor the last table.
import json
import sim
import server/scenarios { CommandResult, check_all_or_nothing, read_file, run_command, write_file }
import ../farm { CurvePoint, Farm }
import ../farms { free_row, level, pair }
import ../plain { point }
import ./tool { columns, command, readings, restricted, saved_table, with_tool }

fn refusal(exit_code: u8, message: Str) -> CommandResult {
  CommandResult { exit_code, stderr: "wakesteer: {message}\n" }
}

test "bad input is refused with its place, and the last table is kept" with scenarios {
  with_tool(pair(), () => {
    expect run_command("x wind.csv -o table.csv") == refusal(2, `"x": no such file or folder`)
    expect run_command("farm.json x -o table.csv") == refusal(2, `"x": no such file or folder`)
    write_file("wind.csv", "direction_deg,speed_ms\n400,8\n")
    expect run_command(command)
      == refusal(1, "wind.csv: direction_deg: must be 0 to 360, on line 2")
    write_file("farm.json", json.encode(pair()).replace(`"T2"`, `"T1"`))
    expect run_command(command) == refusal(1, "farm.json: two turbines are named T1")
    expect read_file("table.csv") == "last"
  })
}

test "a first run that fails saves no table" with scenarios {
  (east_m, last_reading, out, expected) = each(
    (1000.0, "270,-999", "new.csv", refusal(1, "wind.csv: speed_ms: must be 0 to 100, on line 3")),
    (166.0, "", "new.csv", refusal(1, "farm.json: T1 and T2 are less than a rotor diameter apart")),
    (1000.0, "", "missing/table.csv", refusal(3, `"missing/table.csv": no such file or folder`)),
  )

  with_tool(free_row([0.0, east_m], level()), () => {
    write_file("wind.csv", "direction_deg,speed_ms\n270,8\n{last_reading}\n")
    expect run_command("farm.json wind.csv --out {out}") == expected
    expect read_file(out) is none
  })
}

test "a letter that isn't UTF-8 is refused with its line" with scenarios {
  with_tool(pair(), () => {
    write_file("wind.csv", concat(["direction_deg,speed_ms,note\n1,8,øst\n1,8,s", [0xf8], "r\n"]))
    expect run_command(command) == refusal(1, "wind.csv: it isn't UTF-8 text, on line 3")
    write_file("farm.json", concat(["\{\n\"S", [0xf8], "r\": 1}"]))
    expect run_command(command) == refusal(1, "farm.json: it isn't UTF-8 text, on line 2")
    expect read_file("table.csv") == "last"
  })
}

test "the table can't replace an input, or go where there's no folder" with scenarios {
  with_tool(pair(), () => {
    for out in ["farm.json", "./wind.csv"] {
      expect run_command("farm.json wind.csv -o {out}") == refusal(2, "--out is one of the inputs")
    }

    expect read_file("wind.csv") == readings
    expect run_command("farm.json wind.csv -o no/table.csv")
      == refusal(3, `"no/table.csv": no such file or folder`)
  })
}

test "bad restrictions are refused, and cost neither their file nor the last table" with scenarios {
  with_tool(pair(), () => {
    expect run_command(restricted) == refusal(2, `"rows.csv": no such file or folder`)
    write_file("rows.csv", "{columns}T1,,,10,,-5..15\nT2,,,,,5..15\n")
    range = "whole degrees from -45 to 45 that include 0, such as -5..15"
    expect run_command(restricted)
      == refusal(1, "rows.csv: allow: must be stop, or {range}, on line 3")
    write_file("rows.csv", concat([columns, "S", [0xf8], "r,,,,,stop\n"]))
    expect run_command(restricted) == refusal(1, "rows.csv: it isn't UTF-8 text, on line 2")
    write_file("rows.csv", columns)
    expect run_command("farm.json wind.csv --restrictions rows.csv -o ./rows.csv")
      == refusal(2, "--out is one of the inputs")
    twice = run_command("{restricted} --restrictions rows.csv")
    expect twice.exit_code == 2 and twice.stderr.contains("--restrictions was given twice")
    expect read_file("rows.csv") == columns and read_file("table.csv") == "last"
  })
}

test "a wrong least angle is refused with its file and field" with scenarios {
  with_tool(pair(), () => {
    write_file("farm.json", json.encode(pair()).replace(`"min_angle_deg":0`, `"min_angle_deg":46`))
    expect run_command(command) == refusal(1, `farm.json: "min_angle_deg": must be 0 to 45`)
    expect read_file("table.csv") == "last"
  })
}

// Returns the text of a pair's farm, which may be one that's refused.
fn pair_text(least: Int, step: Int) -> Text {
  json.encode(pair())
    .replace(`"min_angle_deg":0`, `"min_angle_deg":` + "{least}")
    .replace(`"max_step_deg":5`, `"max_step_deg":` + "{step}")
}

const least_above_step = "farm.json: min_angle_deg can't be more than max_step_deg"

test "a least angle that's more than the step is refused, and the last table is kept"
    with scenarios {
  (least, step) = each((6, 5), (25, 5), (2, 1))
  with_tool(pair(), () => {
    write_file("farm.json", pair_text(least, step))
    expect run_command(command) == refusal(1, least_above_step)
    expect read_file("table.csv") == "last"
  })
}

test "any least angle and step either steer a pair, or leave the last table alone" (size: u8)
    with scenarios {
  set_time_limit(120s)
  least = Int(size) % 26
  step = max(sim.one_of([least, least - 1, least + 1, 1 + Sim.below(30), Int.max_value()]), 1)
  trace((least, step))
  with_tool(pair(), () => {
    write_file("farm.json", pair_text(least, step))
    outcome = run_command(command)
    if outcome.exit_code == 0 {
      expect saved_table().any(line => line.gain_kw > 0.0)
    } else {
      expect least > step and outcome == refusal(1, least_above_step)
      expect read_file("table.csv") == "last"
    }
  })
}

test "whatever fails, the table is the old one or the new one" with scenarios {
  set_time_limit(120s)
  curve: List<CurvePoint> = [point(30, 0.0, 0.0), point(40, 100.0, 0.8)]
  with_tool(Farm { ..pair(), curve }, () => check_all_or_nothing(command))
}
