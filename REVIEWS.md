# Reviews

## 2027-01-09, at b13f9e7 (after `min_angle_deg`)
**No bug found.**

### What I tried
- 399 random farms of 1 to 9 turbines, against a model written from README.md alone. They mixed least
  angles up to 45°, steps from 1° to the largest integer, errors up to 15°, storms, jagged curves,
  stops and restrictions. Every entry kept its limits, the least angle and the step, and reported no
  loss. The sampled powers were within tolerance, and the year was the saved table's.
- About 800 more small farms, looking for an allowed angle that makes more power. On the 398 whose
  tables I climbed an angle at a time (4 to 13 m/s), that added at most 3.4% to the gain, except on
  five farms that gain 0.1 MWh a year or less.
- 200 and 500 turbines, as grids and as one row.
- Bad and odd values of `min_angle_deg`. Odd turbine names. CSV with a BOM, stray quotes, or repeated
  columns and headers. A farm cut short, a record replaced during a run, `--out` as a link to an
  input, a full disk, two runs at once and killed runs. No input or earlier table was harmed.

### For the owner to decide
These are gaps that README.md or NOTES.md names, worst first.
1. **A least angle above the step turns steering off, with no warning.** The example with
   `"min_angle_deg": 6` exits with 0, saves a table of zeros over the old one and prints a gain of
   0.0 MWh. With 5 it gains 1,942.2, and with 6 and a step of 6° it gains 1,938.3. Should such a farm
   be refused, be warned of, or be let jump? NOTES.md has this as its open question.
2. **An entry can miss the best angle that's left, though its neighbors allow it.** Take the example
   with `"min_angle_deg": 5` and just four turbines, at 0, 1,400, 2,800 and 4,200 m east, with limits
   of 25°. At 271° and 8 m/s it saves `-5,0,0,0` for 28.04 kW. `-5,-5,-5,0` keeps every rule and gains
   78.31 kW. This looks like the accepted rule that an entry isn't searched again after its neighbor
   falls back, but the ticket asks for the angle "that makes the most power". It costs little in a year.
3. **A least angle can take nearly three times as long,** where README.md says "up to about twice".
   200 of the example's turbines, in ten staggered rows of 20 at 550 by 500 m, took 17 to 22 s with a
   least angle of 3°, and 6 to 8 s without. At 1,000 by 900 m they took 7 s and 4 s, and 500 turbines
   took 65 s and 29 s.

The gaps that the owner has already accepted are no worse with a least angle of 3° or 5°. At its
readings' own speeds the example still earns about 2% less gain than is printed, and fewer of its
entries are turned for no gain (18 and 22, against 44).
