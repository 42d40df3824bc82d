# Notes

## Open questions about the spec
- **Which wake model?** The spec names none. This uses the Gaussian wake of IEA Wind Task 37 with
  Jiménez's deflection, on a farm with one model of turbine.
- **What is an entry, and what are its neighbors?** An entry is all the turbines' angles for one
  whole degree of direction and one whole m/s. Its neighbors are a degree or one m/s away, and 359°
  is next to 0°.
- **Whose power must an entry not lose?** The whole farm's. A single turbine is meant to lose some.
- **What if falling back would break the step?** Both rules are kept: the neighbors turn less, and
  are then judged again.
- **Does direction error turn the rotors too?** Yes. A rotor is pointed by the measured direction,
  so an error moves the wakes and also changes how squarely each rotor meets the wind.
- **What tolerance?** 0.1% of a turbine's highest power, for each turbine.
- **Is a steep cut-in meant literally?** In a long row, a thrust curve that rises within a few
  tenths of a m/s makes the model itself chaotic near the cut-in, so a tiny change in the wind
  decides which turbines run. The table has the plain version's powers there, and gives no warning.

## Rules that must always hold
1. No turbine is told to turn past its own limit, and every angle is a whole degree.
2. When the wind shifts to a neighboring entry, no turbine swings by more than the allowed step.
3. Following the table never costs power: on average under direction error, each entry makes at
   least what facing the wind would, or else it faces the wind.
4. The powers are those of the plain version, within tolerance.
5. The yearly gain is what the table that I was given earns in the wind that I recorded.
6. Bad input is refused with its place, and never costs me an input file or my last table.

## Other rules
- Each reading of the record stands for the same length of time, and a year is 8,760 hours. A
  reading with a blank or out-of-range cell is refused, and not skipped.
- Both inputs have to be UTF-8, even in a column that's ignored.
- A reading counts as the nearest whole degree and whole m/s, and a half goes up. In a wind above
  the cut-out the whole farm stops, even the turbines that are in a wake.
- The table's speeds run from the first whole m/s above the curve's first point, up to its last.
- Direction error is normal, and is sampled at each whole degree out to three deviations, rounded
  up. So a deviation under about 0.3° acts as none. The figures without wakes and facing the wind
  suffer from it too.
- Directions and speeds that the record lacks still get angles. Where the step makes two speeds
  compete, the one that blows more often counts for more.
- The search only turns a rotor if each degree earns two millionths of a turbine's peak power, or
  lets a neighboring speed earn more. So an entry may have small angles and a gain of 0.00.
- Turbines need names that differ from each other and from the table's first four columns, and have
  to stand at least a rotor diameter apart. An unknown field in the farm is refused.
- A rotor is 0.1 to 1,000 m across and makes at most 1 GW, a curve ends by 100 m/s, and positions
  are within 100,000 km of the origin.
