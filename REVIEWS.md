# Reviews

## 2027-01-09, at b13f9e7 (after `min_angle_deg`)
**No bug found.**

### What I tried
- 399 random farms of 1 to 9 turbines, against a model written from README.md alone. They mixed least
  angles up to 45°, steps from 1° to the largest integer, errors up to 15°, storms, jagged curves,
  stops and restrictions. Every entry kept its limits, the least angle and the step, and reported no
  loss. The sampled powers were within tolerance, and the year was the saved table's.
- About 800 more small farms, looking for an allowed angle that makes more power. On the 398 whose
  tables I climbed an angle at a time (4 to 13 m/s), that added at most 3.4% to the gain, except on
  five farms that gain 0.1 MWh a year or less.
- 200 and 500 turbines, as grids and as one row.
- Bad and odd values of `min_angle_deg`. Odd turbine names. CSV with a BOM, stray quotes, or repeated
  columns and headers. A farm cut short, a record replaced during a run, `--out` as a link to an
  input, a full disk, two runs at once and killed runs. No input or earlier table was harmed.

### For the owner to decide
These are gaps that README.md or NOTES.md names, worst first.
1. **A least angle above the step turns steering off, with no warning.** The example with
   `"min_angle_deg": 6` exits with 0, saves a table of zeros over the old one and prints a gain of
   0.0 MWh. With 5 it gains 1,942.2, and with 6 and a step of 6° it gains 1,938.3. Should such a farm
   be refused, be warned of, or be let jump? NOTES.md has this as its open question.
2. **An entry can miss the best angle that's left, though its neighbors allow it.** Take the example
   with `"min_angle_deg": 5` and just four turbines, at 0, 1,400, 2,800 and 4,200 m east, with limits
   of 25°. At 271° and 8 m/s it saves `-5,0,0,0` for 28.04 kW. `-5,-5,-5,0` keeps every rule and gains
   78.31 kW. This looks like the accepted rule that an entry isn't searched again after its neighbor
   falls back, but the ticket asks for the angle "that makes the most power". It costs little in a year.
3. **A least angle can take nearly three times as long,** where README.md says "up to about twice".
   200 of the example's turbines, in ten staggered rows of 20 at 550 by 500 m, took 17 to 22 s with a
   least angle of 3°, and 6 to 8 s without. At 1,000 by 900 m they took 7 s and 4 s, and 500 turbines
   took 65 s and 29 s.

The gaps that the owner has already accepted are no worse with a least angle of 3° or 5°. At its
readings' own speeds the example still earns about 2% less gain than is printed, and fewer of its
entries are turned for no gain (18 and 22, against 44).

## 2027-01-09, at 571a0e0 (a second look at the same code)
**No bug found.** I looked where the review above didn't.

### What I tried
- 1,241 random farms at the ends of the allowed ranges, against a model written from README.md: curves
  of up to 301 points and 100 m/s, thrusts of 0 and 1, wake constants at both ends, rotors a diameter
  apart, and restrictions that begin and end on halves. Nothing panicked. The step, the year and the
  sampled stops and ranges all held. So did the sampled powers, but for two farms with noise for a
  curve, where my model's own answer moves as much with the last bits of an input.
- Four layouts, mirrored, rotated, moved to map coordinates, listed backward and with 100 times the
  power. The gain stayed within 0.1 MWh, and it never fell as the step or the limits were widened.
- The best change of any one angle, for 255° to 285°, on 66 farms with steps of 1° to 90°. They had
  storms, speeds up to 50 m/s, stops and one-sided restrictions. It added under 0.6% to the gain, or
  up to 3% where the curve sags at full power.
- 47 odd files of restrictions, 22 odd farms, and records with odd line endings and numbers. Three
  records of 1.5 million rows gave the same table from a file and from a pipe, and the right year.
- 30 command lines, with standard input, pipes, appending, closed output, empty paths and the
  program piped into itself. No input was harmed.
- Time. 200 turbines took 4 to 10 s with cliffs at both ends of the curve or with 72,000 restrictions,
  and 37 s with an error of 15° and a step of 1°. 1,000 turbines took 159 s.

### For the owner to decide
Both follow from rules that are already accepted, but their size isn't on record. Worst first.
1. **A fall of under 1% can turn rotors to their limit at the cut-out.** Take the example with
   `"max_step_deg": 2`, and 7,925 kW in place of 8,000 at 25 m/s. At 25 m/s, rotors are then turned
   in all 360 directions. At 327° it saves `25,-15,-15,-13,-11,-3,-11,-7,-11,-11,-11,25`, for 90 kW on
   95,112. With the level curve, or with a step of 5°, all face the wind there. README.md says that
   "a rotor may be turned there", but this is what the storm rule was meant to stop, and the year's
   gain is only 10 MWh more.
2. **Zeros after the cut-out count a stopped farm as running, for up to half a m/s.** Add points with
   no power or thrust at 25.1 and 50 m/s to the example's curve. A record of just `0,25.4` then makes
   840,960.0 MWh a year, and without those points it makes 0.0. It's the rule that a reading counts
   as its nearest whole m/s. The example's three totals each rise by 576 MWh (0.13%), and its gain
   doesn't change.
