# wakesteer

A turbine leaves a wake of slow air, which can be steered aside by turning the rotor slightly.
wakesteer finds where giving up power upwind earns more downwind. It saves a table of angles for a
farm, and prints what the table gains in a year, allowing for error in the measured wind direction.

    $ stet build
    $ tmp/main examples/farm.json examples/wind.csv --out tmp/table.csv
    Without wakes       458,306.0 MWh a year
    Facing the wind     442,638.2 MWh a year
    With the table      444,625.3 MWh a year
    Gain                  1,987.1 MWh a year (0.45%)
    $ grep -E '^(direction|26[56],8,)' tmp/table.csv
    direction_deg,speed_ms,facing_kw,gain_kw,A1,A2,A3,A4,B1,B2,B3,B4,C1,C2,C3,C4
    265,8,29459.34,1825.16,15,15,14,0,15,15,14,0,15,15,14,0
    266,8,28626.71,1809.53,16,16,15,0,16,15,15,0,16,16,15,0

The table has a line for each whole degree of measured direction and each whole m/s of free wind. A
direction is where the wind comes from, clockwise from north. An angle is added to it to give the
rotor's heading, so a positive one sends the wake to the left, looking downwind.

The summary's year is reckoned at whole degrees and m/s. At its readings' own values, the example
earns about 2% less gain than is printed, and a tight row with a steep cut-in can earn far less.

A reading above the cut-out takes up its part of the year and earns nothing. If the curve ends in
points with no power, so does one at or above the first of them. The table still has its lines there,
and such a reading still calls for its nearest entry when restrictions are applied.

If `--out` leads to standard output, as /dev/stdout does, the summary goes to standard error.

It exits with 1 for a mistake in an input, 2 for a wrong command line or a file that can't be read,
and 3 if it can't write. The example's farm and wind are made up.

## Inputs
The wind record is CSV, with the columns `direction_deg` (0 to 360) and `speed_ms` (0 to 100, at hub
height). Other columns are ignored. The farm is JSON, as in examples/farm.json:

| Field | Meaning |
|-|-|
| `rotor_diameter_m` | The same for every turbine |
| `direction_error_deg` | The standard deviation of the measured direction, 0 to 15 |
| `max_step_deg` | The most that a turbine's angle may differ between neighboring entries, at least 1 |
| `min_angle_deg` | Optional. The least angle that a rotor is turned by, to either side: a whole number from 0 to 45 and at most `max_step_deg`, the same for every turbine. 0 and 1 change nothing |
| `wake.expansion` | How fast a wake widens: k below, 0 to 1 |
| `wake.deflection_decay` | How fast a steered wake straightens: b below, 0 to 1 |
| `wake.yaw_loss_exponent` | How a turned rotor loses power: p below, 0 to 5 |
| `wake.rotor_average` | Optional. With `false`, wakes are felt at the hub and not over the whole rotor |
| `curve` | Points of `speed_ms` (to a tenth), `power_kw` and `thrust` (the coefficient, 0 to 1), joined by straight lines. The first has no power or thrust, and the last is the cut-out |
| `turbines` | Each one's `name`, `east_m`, `north_m` and `limit_deg` (0 to 45, either way) |

## The least angle
A yaw drive can't hold an offset of a degree or two. With `"min_angle_deg": 3`, every angle in the
table is 0, or at least 3 to one side or the other, and the example gains 1,964.8 MWh a year.

The search chooses among the angles that are left, so in place of a small one it may use the least
angle, 0 or the other side. A turbine whose `limit_deg` is below the least angle faces the wind. With
a least angle of 5, a restriction of `-4..25` leaves 0, and 5 to 25.

With a least angle of 2° or more, the search goes on after the losing entries have fallen back. It
tries every angle that's left for each turbine, until it finds no change of one angle that adds 0.025%
of a turbine's peak power to an entry. That's 2 kW in the example.

The step always holds, and a rotor never jumps. So a farm whose `min_angle_deg` is more than its
`max_step_deg` is refused, since no rotor could leave 0. If the step is less than twice the least
angle, a rotor changes sides by way of an entry at 0.

## Restrictions
`--restrictions FILE` keeps the table to the maker's and the site's restrictions:

    $ cat examples/restrictions.csv
    turbine,from_deg,to_deg,from_ms,to_ms,allow
    ,,,10,,-5..15
    B2,350,20,,,0..25
    A4,260,280,12,,stop
    $ tmp/main examples/farm.json examples/wind.csv --restrictions examples/restrictions.csv -o tmp/table.csv
    Without wakes       457,493.1 MWh a year
    Facing the wind     441,850.6 MWh a year
    With the table      443,726.4 MWh a year
    Gain                  1,875.8 MWh a year (0.42%)
    $ grep -E '^(265,12|275,(9|10)),' tmp/table.csv
    265,12,82189.56,644.62,7,11,5,stop,8,14,10,1,8,14,10,1
    275,9,42180.79,2163.24,-10,-10,-10,0,-10,-10,-10,0,-10,-10,-10,0
    275,10,57853.41,1551.24,-5,-5,-5,0,-5,-5,-5,0,-5,-5,-5,0

The file is CSV with these six columns, in any order. Others are ignored.

| Column | Meaning |
|-|-|
| `turbine` | A name from the farm, or blank for all |
| `from_deg`, `to_deg` | Measured directions, 0 to 360, clockwise, so 350 to 20 crosses north. Blanks are 0 and 360, which is the whole circle |
| `from_ms`, `to_ms` | Speeds of the free wind, 0 to 100, with the lower first. Blanks are 0 and 100 |
| `allow` | `stop`, or the lowest and highest angles, as in `-5..15`. They're whole degrees from -45 to 45, and must include 0 |

Both ends of a range are included, and may have decimals. A row applies to an entry if any reading
in its ranges would call for that entry, so "from 10.4 m/s" applies at 10 m/s and "from 10.5" doesn't.
A row that narrows no entry changes nothing, and a mistake is refused with its line.

Rows only narrow, and their order doesn't matter. Every row that applies holds, along with the
turbine's own limit and the storm rule, and `stop` beats any range. The search works within them, so
it uses the other side if the better one is forbidden and that still gains. Entries beside a
restricted one keep within the step, and are steered as far as that allows.

A stopped turbine makes no power and leaves no wake, however wrong the measured direction is, and
the others are steered for the farm without it. Its cell reads `stop`, at a storm speed too, and
counts as 0 for the step. It's stopped in `facing_kw` and in all of the summary, so the gain is from
steering alone.

## Storms
A speed of the table is a **storm speed** if the curve's power there is less than 99% of the most
that it gives at any lower speed, whole or not. Storm control makes such speeds, and so do zeros
after the turbines stop. It goes by the free wind and the curve alone, and each speed is judged by
itself: a dip at 6 m/s counts, and the speeds after the curve recovers don't.

At a storm speed, every direction's entry has all its angles 0, but for stops, and a gain of 0.00. It still has its
`facing_kw`, and its readings count toward the year. The speeds beside it keep within the step, and
are steered as far as that allows.

The 1% is for measured curves, which wobble at full power. A fall of 1% or less isn't a storm, and
isn't a reason to turn a rotor either. Wherever the curve is that little below the most that it gives
at a lower speed, the angles are chosen as if it gave that most. The powers and the year go by the
curve as it's given, and an entry that loses power by that curve still falls back to facing the wind.

That can cost gain with a small step, since an entry that falls back pulls in its neighbors. With
7,995 kW at 14 m/s, the example gains 1,141.3 MWh in place of 1,292.5 at a step of 1°, and 1,987.0 in
place of 1,987.1 at 5°. If your step is small, level the curve by hand to avoid that.

## The model
A rotor at an angle γ to a wind of speed u reads both curves at u cos(γ)^(p/3), and its thrust T is
the curve's times cos²γ. At x diameters behind it and y to the left, its wake takes this part of the
free wind. Wakes add as the root of the sum of their squares.

    w = k x + 1/√8                    the wake's width
    v = w² + 1/16                     spread over a rotor (just w² at the hub)
    c = ½ T sin(γ) x / (1 + 2 b x)    where its center has been steered to
    (1 − √(1 − T / 8w²)) (w² / v) exp(−(y − c)² / 2v)

The search goes through each direction's turbines from upwind, on all cores. Each lane of a vector
tries one angle at one speed. It finds good angles, which may not be the best that there are. These
are for four cores with AVX-512 and 30 years of ten-minute readings:

| Turbines | Direction error | Step | Time | Memory |
|-|-|-|-|-|
| 80 | 3° | 5° | 0.3 s | 14 MB |
| 80 | 15° | 1° | 2 s | 22 MB |
| 200 | 3° | 5° | 1.4 s | 30 MB |
| 200 | 5° | 3° | 2.6 s | 33 MB |
| 500 | 3° | 5° | 10 s | 87 MB |

Entries at and near a restriction are searched for longer. With 1,000 rows all around the circle, a
run takes about twice as long.

With a least angle of 2° or more, every entry is searched for longer, and a run takes up to twice the
memory. With a step of 5°, it takes **about 2.5 to 4 times as long** as it does without one: 3.5 times
for 200 turbines in ten staggered rows of 20 at 550 by 500 m, with a least angle of 3°. A wider step
leaves more angles to try, so that farm takes about 5 times as long with a step of 10°, and 9 times
with one of 90°.

A record that comes through a pipe, or whose rows have quotes or numbers such as `1e1`, is read
whole. That takes its size in memory, and about 0.15 s more for 30 years.

Near a steep stretch of a curve, a long row multiplies the lanes' rounding. So each reported power
carries a bound on its error, and a wind whose bound is too large is worked out again in F64. On
usual farms that's rare, but a tight one that goes from rest to full thrust in 0.1 m/s takes about a
third longer.

## What's proved
The proofs are about runs that don't panic, and start from the inputs as parsed. They say that the
table keeps the rules, and not that it's a good one. That the angles gain anything, and that the wake
model gives the right powers, with none from a stopped turbine and no wake behind it, are only tested.

**The table:**
- It has an entry for each of the 360 directions and each of the farm's speeds, with an angle for
  each turbine.
- Every angle is a whole degree within its turbine's limit.
- No entry turns a rotor by more than 0 and less than the least angle.
- No turbine's angle differs by more than the step between neighboring speeds or directions,
  including across north. A stop counts as 0.
- In any wind that a row of the restrictions names, the entry that it calls for keeps to the row's
  range, or has the turbine stopped if the row says so.
- An entry is restricted no further than its farm and the rows applied to it require. That a row
  isn't applied beyond the winds that it names is only tested.
- Every angle is 0 at each speed that was found to be a storm speed. Finding those speeds is only
  tested.
- Each entry either faces the wind or has a reported gain of at least 0. That facing the wind shows a
  gain of 0.00, as in a storm, is only tested.
- Each entry's powers are worked out for its final angles and stops, on the farm that was read, and
  not by the rougher model that the search uses.
- Each entry becomes one line of CSV, with its own powers and then its angles, or `stop` for just the
  stopped turbines. The header, that the lines' speeds start at the right m/s, and that all the lines
  reach the file in order are only tested.

**The last pass,** which holds the search's angles to those rules:
- It only turns rotors back toward the wind, and changes nothing if the angles already keep the rules.
- When a few entries lose power, it keeps the steering that's clear of them. This is proved just for
  steering that keeps the rules and changes by at most half a step between neighbors. So with a step
  of 1°, or a least angle of more than half the step, how much it keeps is only tested.
- Its loops end, and so does working out a direction's wakes and powers. That the search and the
  rest of a run end is only tested.

**The year:**
- Each reading that's counted takes up the same part of the year. It counts once toward its nearest
  entry, or toward none in a calm, above the cut-out or from where the curve ends in zeros.
- A plain record is read in parts, by a quick reader. If the file doesn't change, the parts cover all
  of its rows, and each row gives one reading. Handing the parts to the cores, and the numbers that
  they read, are only tested.
- Any other record goes to the full parser, which counts each row that it decodes once.
- The summary is made from the table that was written and the record that was read. It adds up each
  entry once, weighted by its readings, and "Without wakes" counts just the turbines that run there.
  Printing those totals, with the percentage and the sum "With the table", is only tested.

**Your files.** The program changes no file but by one save to `--out`. That comes after all the
inputs were accepted, and after the system said that none is the same file as `--out`. A run that
doesn't fail has made that save. The exit codes, and which stream gets the summary, are only
tested.

## What's only tested
- Reported powers match the plain version in src/plain.tests: within 0.1% of peak power for each
  turbine, on generated farms of up to 80 turbines and rows of up to 61, and within 0.1 kW on the
  example. The bound on each power's error is checked on those generated ones too, and on single
  wakes of any depth and distance. The F64 code is a twin of the plain version, so for the winds
  that need it, the match is no second opinion.
- With no steering, the plain version gives the published yearly energy of IEA Wind Task 37's
  16-turbine case. Its steering has no outside check.
- The search's shortcuts change no answer: the plateau, the packed moves and the settled wakes. One
  direction's angles match those of the version in src/stepwise.tests, which takes none, on up to
  70 turbines. A fault in one of them could cost gain, but couldn't break a rule.
- How good the angles are. The search matches an exhaustive one on two turbines, and gets 99% of its
  gain on three. On 80, test/quality.stet compares twelve entries with a slow climb, and each gets
  at least 99.5% of its gain. With a step of 4°, the whole table keeps 86% of a free step's gain.
- Restrictions. Each entry's limits are those of a plain version, which tries a row's readings a
  hundredth at a time. Powers with stops are the plain version's for the farm without those turbines.
- How good restricted angles are. With no direction error, a pair gets the best angle that its
  neighboring entries allow, for six kinds of row and steps of 1° to 90°. On 80 turbines, twelve
  entries get at least 99.5% of a slow climb's gain. The search doesn't give up gain in one direction
  for more in the next, so where a restriction calls for it, a change of side can miss its best
  place. That's most costly with a small step.
- How good the angles are with a least angle. With no direction error, a pair gets the best angle
  that's left and that its neighboring entries allow, for least angles of 2° to 22°, with and without
  restrictions. On 80 turbines with a least angle of 3°, twelve entries get at least 99.5% of a slow
  climb's gain. On generated rows of up to four of the example's turbines, no change of one angle that
  keeps the rules adds more than 8 kW to a saved entry. A change of side that has to go through 0 can
  miss its best place, as above. That a least angle of 0 or 1 changes nothing, and that one above the
  step is refused, are tested on a pair.
- A wobble of up to exactly 1% changes no angle that the search proposes, on generated farms.
- Storm speeds are those of a plain version, on generated curves and at falls of exactly 1%.
- What a storm costs the other speeds. With a free step, the search's first angles for them are the
  same as without the rule. With steps of 5° to 14°, a pair's angles beside a storm are the best that
  the step allows, in three directions. A storm that's far from any steering changes none of them.
- The quick reader counts what the full parser does. The printed year is what the saved file earns
  when each reading is looked up in turn, on generated records and on one of 30 years.
- Parsing the inputs, and which speeds a farm's table has.
- A failed or killed run leaves the old table or the new one.

## What's checked at run time
- The inputs' ranges, as they're read, and most indexes and sums.
- The bound on each reported power's error. That it really is a bound is only tested.
