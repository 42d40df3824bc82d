# Notes

## Open questions about the spec
- **Which wake model?** The spec names none. This uses the Gaussian wake of IEA Wind Task 37 with
  Jiménez's deflection, on a farm with one model of turbine.
- **What is an entry, and what are its neighbors?** An entry is all the turbines' angles for one
  whole degree of direction and one whole m/s. Its neighbors are a degree or one m/s away, and 359°
  is next to 0°.
- **Whose power must an entry not lose?** The whole farm's. A single turbine is meant to lose some.
- **What if falling back would break the step?** Both rules are kept: the neighbors turn less, and
  are then judged again. They aren't searched again. That usually takes back under 1% of the gain,
  but up to 11% with a step of 1° and a curve that starts within 0.1 m/s.
- **Is an entry judged at its whole degree and m/s, or over all the winds that use it?** Just at the
  whole ones, for both its loss and the year. At the readings' own speeds and directions, the
  example's table earns about 2% less gain than is printed, and one reading in a hundred loses
  power.
- **Does direction error turn the rotors too?** Yes. A rotor is pointed by the measured direction,
  so an error moves the wakes and also changes how squarely each rotor meets the wind.
- **What tolerance?** 0.1% of a turbine's highest power, for each turbine. A loss is judged by those
  powers, so one that's smaller than their error can be missed. Ruling that out would take F64 for
  each turned entry that gains about nothing. Powers are saved to 0.01 kW, which is coarser than
  the tolerance for a farm of under 10 kW.
- **Is a steep cut-in meant literally?** In a long row, a thrust curve that rises within a few
  tenths of a m/s makes the model itself chaotic near the cut-in, so a tiny change in the wind
  decides which turbines run. The table has the plain version's powers there, and gives no warning.
  For a tight row that starts within 0.1 m/s, with no direction error, the table earns under half of
  the printed gain at the readings' own speeds and directions.
- **Does a turn that earns nothing matter?** Only power counts here, and not wear. At full power an
  entry may be turned by 20° with a gain of 0.00, to stay within a step of a neighbor. Some of those
  turns are wider than the neighbor needs. The alternative is a last pass that takes them back.

## Rules that must always hold
1. No turbine is told to turn past its own limit, and every angle is a whole degree.
2. When the wind shifts to a neighboring entry, no turbine swings by more than the allowed step.
3. Following the table never costs power: on average under direction error, each entry makes at
   least what facing the wind would, or else it faces the wind.
4. The powers are those of the plain version, within tolerance.
5. The yearly gain is what the table that I was given earns in the wind that I recorded.
6. Bad input is refused with its place, and never costs me an input file or my last table.
7. At a storm speed, as README.md defines it, no rotor is ever turned and no gain is counted. Rules
   1 to 3 hold into and out of a storm speed too.
8. Facing the wind in a storm costs the other speeds no more steering than the step calls for, and
   no lighter wind is left turned for a storm's sake.

## Other rules
- Each reading of the record stands for the same length of time, and a year is 8,760 hours. A
  reading with a blank or out-of-range cell is refused, and not skipped.
- Both inputs have to be UTF-8, even in a column that's ignored.
- A reading counts as the nearest whole degree and whole m/s, and a half goes up. In a wind above
  the cut-out the whole farm stops, even the turbines that are in a wake.
- The table's speeds run from the first whole m/s above the curve's first point, up to its last.
- Direction error is normal, and is sampled at each whole degree out to three deviations, rounded
  up. So a deviation under about 0.3° acts as none. The figures without wakes and facing the wind
  suffer from it too.
- Directions and speeds that the record lacks still get angles. Where the step makes two speeds
  compete, the one that blows more often counts for more.
- The search charges two millionths of a turbine's peak power for each degree, so that rounding
  alone doesn't turn a rotor. That charge isn't in any figure that's reported.
- Turbines need names that differ from each other and from the table's first four columns, and have
  to stand at least a rotor diameter apart. An unknown field in the farm is refused.
- A rotor is 0.1 to 1,000 m across and makes at most 1 GW, a curve ends by 100 m/s, and positions
  are within 100,000 km of the origin.
