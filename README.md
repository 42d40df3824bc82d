# wakesteer

A wind turbine leaves a wake of slow air, which can be steered aside by turning the rotor slightly.
wakesteer finds where giving up power upwind earns more downwind. You give it a farm and a record of
its wind. It saves a table of angles, and prints what the table gains in a year, allowing for error
in the measured wind direction.

## Running it
Build the program, and run it on the example, whose farm and wind are made up:

    $ stet build
    $ tmp/main examples/farm.json examples/wind.csv --out tmp/table.csv
    Without wakes       458,306.0 MWh a year
    Facing the wind     442,638.2 MWh a year
    With the table      444,625.3 MWh a year
    Gain                  1,987.1 MWh a year (0.45%)
    $ grep -E '^(direction|26[56],8,)' tmp/table.csv
    direction_deg,speed_ms,facing_kw,gain_kw,A1,A2,A3,A4,B1,B2,B3,B4,C1,C2,C3,C4
    265,8,29459.34,1825.16,15,15,14,0,15,15,14,0,15,15,14,0
    266,8,28626.71,1809.53,16,16,15,0,16,15,15,0,16,16,15,0

The table has a line, or **entry**, for each whole degree of measured direction and each whole m/s of
free wind. It gives the farm's power when facing the wind, what steering adds, and each turbine's
angle. A direction is where the wind comes from, clockwise from north. An angle is added to it to give
the rotor's heading, so a positive one sends the wake to the left, looking downwind. An entry that
would lose power falls back to facing the wind.

The program exits with 1 for a mistake in an input, 2 for a wrong command line or a file that can't
be read, and 3 if it can't write.

## The inputs
The wind record is CSV, with the columns `direction_deg` (0 to 360) and `speed_ms` (0 to 100, at hub
height). Other columns are ignored. The farm is JSON, as in examples/farm.json:

| Field | Meaning |
|-|-|
| `rotor_diameter_m` | The same for every turbine |
| `direction_error_deg` | The standard deviation of the measured direction, 0 to 15 |
| `max_step_deg` | The **step**: the most that a turbine's angle may differ between neighboring entries, at least 1 |
| `min_angle_deg` | Optional. The **least angle** that a yaw drive can hold, to either side: 0 to 45, and at most the step. 0 and 1 rule out nothing |
| `wake.expansion` | How fast a wake widens, 0 to 1 |
| `wake.deflection_decay` | How fast a steered wake straightens, 0 to 1 |
| `wake.yaw_loss_exponent` | How a turned rotor loses power, 0 to 5 |
| `wake.rotor_average` | Optional. With `false`, wakes are felt at the hub and not over the whole rotor |
| `curve` | Points of `speed_ms` (to a tenth), `power_kw` and `thrust` (the coefficient, 0 to 1), joined by straight lines. The first has no power or thrust, and the last is the cut-out |
| `turbines` | Each one's `name`, `east_m`, `north_m` and `limit_deg` (0 to 45, either way) |

The step, the least angle and the limits are whole degrees.

### Restrictions
You can also give a CSV file of the maker's and the site's restrictions:

    $ cat examples/restrictions.csv
    turbine,from_deg,to_deg,from_ms,to_ms,allow
    ,,,10,,-5..15
    B2,350,20,,,0..25
    A4,260,280,12,,stop
    $ tmp/main examples/farm.json examples/wind.csv --restrictions examples/restrictions.csv -o tmp/table.csv
    Without wakes       457,493.1 MWh a year
    Facing the wind     441,850.6 MWh a year
    With the table      443,726.4 MWh a year
    Gain                  1,875.8 MWh a year (0.42%)

| Column | Meaning |
|-|-|
| `turbine` | A name from the farm, or blank for all |
| `from_deg`, `to_deg` | Measured directions, 0 to 360, clockwise, so 350 to 20 crosses north. Blanks are 0 and 360 |
| `from_ms`, `to_ms` | Speeds of the free wind, 0 to 100, with the lower first. Blanks are 0 and 100 |
| `allow` | `stop`, or the lowest and highest angles, as in `-5..15`. They're whole degrees from -45 to 45, and must include 0 |

A row applies to the nearest entry of every wind in its ranges, ends included. So "from 10.4 m/s"
applies at 10 m/s, and "from 10.5" doesn't. Every row that applies holds, and `stop` beats any range.
A stopped turbine's cell reads `stop`. It's stopped in all of the figures, so the gain is from
steering alone.

### Curves that fall
A speed of the table is a **storm speed** if the curve's power there is less than 99% of the most
that it gives at any lower speed. Makers lower the curve in a storm to spare the machine, so no rotor
is turned there.

A fall of 1% or less is a **wobble**, as measured curves have. The angles are chosen as if it weren't
there, but the powers and the year go by the curve that you gave.

## Limits
- The year is reckoned at whole degrees and m/s. At its readings' own values, the example earns about
  2% less gain than is printed, and a tight row with a steep cut-in can earn far less.
- The search finds good angles, which may not be the best. A rotor that has to change sides may not
  do it at the best direction, which costs most with a small step.
- An entry that only a wobble makes lose still falls back, and pulls in its neighbors. With 7,995 kW
  at 14 m/s, the example gains 1,141.3 MWh in place of 1,292.5 at a step of 1°, and 1,987.0 in place
  of 1,987.1 at 5°. If your step is small, level the curve by hand to avoid that.
- On four cores, 80 turbines usually take under a second, and 500 take 10 to 20 s. A least angle of 2°
  or more takes about 2.5 to 4 times as long with a step of 5°, and longer with a wider one.

MODEL.md has the wake model and more timings, and NOTES.md has the finer rules.

## What's proved
These hold for the inputs as they were parsed, in any run that ends without a panic.

- The table has an entry for every direction and each of the farm's speeds. Every angle is a whole
  degree within its turbine's limit, and is 0 or at least the least angle.
- No angle differs from a neighboring entry's by more than the step. A stop counts as 0.
- In any wind that a restriction names, the nearest entry obeys it.
- Every angle is 0 at each speed that was found to be a storm speed.
- Each entry faces the wind or reports a gain of at least 0, and its powers are worked out for its
  final angles and stops.
- The year is added up from that table. Each parsed reading counts once toward its nearest entry, or
  toward none in a calm or a wind in which the farm has stopped.
- The program changes no file but by one save to `--out`, after all the inputs were accepted and the
  system said that none of them is that file.

## What's only tested
- **The powers are right.** They match a plain version of the model within 0.1% of peak power for each
  turbine. That's no second opinion for the rare winds that the program redoes with a twin of that
  version. With no steering, it gives the published energy of IEA Wind Task 37's 16-turbine case. Its
  steering has no outside check.
- **The angles are good,** or gain at all. On a pair with a free step, sampled entries match an
  exhaustive search. On 80 turbines, twelve entries get at least 99.5% of a slow search's gain.
- The table has the right speeds, the right ones are found to be storm speeds, and a wobble changes
  no angle that the search first proposes.
- A stopped turbine makes no power and leaves no wake, and a restriction reaches no further than the
  winds that it names.
- The inputs are parsed correctly, and the saved file, the printed figures and the exit code say what
  was worked out.
- A run ends, and one that fails or is killed leaves the old table or the new one.
