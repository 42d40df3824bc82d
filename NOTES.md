# Notes

## Open questions about the spec
- Should the search steer clear of an entry that only a wobble makes lose? The angles are chosen as if
  the wobble weren't there, and the entry is judged with it. So one that's turned just to keep the
  step can lose a few kW, fall back, and pull in the lighter winds. For now it does. With a step of 2°
  and 7,995 kW at 14 m/s, the example gains 1,699.2 MWh a year, and 1,737.5 with a level curve.

## Rules that must always hold
1. No turbine is told to turn past its own limit, and every angle is a whole degree.
2. When the wind shifts to a neighboring entry, no turbine swings by more than the allowed step.
3. Following the table never costs power: on average under direction error, each entry makes at
   least what facing the wind would, or else it faces the wind.
4. The powers are those of the plain version, within tolerance.
5. The yearly gain is what the table that I was given earns in the wind that I recorded.
6. Bad input, such as a farm whose least angle is above its step, is refused with its place, and
   never costs me an input file or my last table.
7. At a storm speed, as README.md defines it, no rotor is ever turned and no gain is counted. Rules
   1 to 3 hold into and out of a storm speed too.
8. Facing the wind in a storm costs the other speeds no more steering than the step calls for, and
   no lighter wind is left turned for a storm's sake.
9. In any wind that a row of the restrictions names, the entry that it calls for obeys that row.
10. A stopped turbine is never counted for power or wake, in the table or in the summary.
11. Rules 1 to 7 hold with any restrictions. For the step a stop is an angle of 0, and "facing the
    wind" has the same stops as the entry.
12. The farm is steered as well as the restrictions allow: to the other side if only that is allowed
    and it gains, and beside a restricted entry as far as the step allows.
13. No entry turns a rotor by more than 0 and less than the least angle. Rules 1 to 12 hold with any
    least angle, so the powers and the yearly gain are those of the angles that were saved.
14. A fall of 1% or less in the curve is never a reason to turn a rotor. Rules 3 to 5 go by the
    curve as I gave it.
15. A wind in which the turbines have stopped for good earns nothing.

## Other rules
- The model is the Gaussian wake of IEA Wind Task 37 with Jiménez's deflection, on a farm with one
  model of turbine.
- An entry is all the turbines' angles for one whole degree and one whole m/s. Its neighbors are a
  degree or one m/s away, and 359° is next to 0°.
- The power that an entry mustn't lose is the whole farm's. A single turbine may lose some.
- Falling back keeps the step: the neighbors turn less, and are judged again. They're only searched
  again if the least angle is 2° or more.
- With such a least angle, on a row of up to four of the example's turbines, no change of one angle
  that keeps every rule adds more than 8 kW to an entry.
- An entry is judged just at its whole degree and m/s, for both its loss and the year.
- Direction error turns the rotors as well as the wakes, since they're pointed by the measured
  direction.
- The tolerance is 0.1% of a turbine's highest power, for each turbine, on the powers before they're
  rounded to 0.01 kW. A loss that's smaller than their error can be missed.
- A steep cut-in is taken literally, with no warning, even where it makes a long row chaotic.
- Only power counts, and not wear. An entry with no gain may be turned to stay within a step of a
  neighbor, and by more than that neighbor needs.
- The search is fast enough, so its tables aren't to be traded for speed.
- Each reading of the record stands for the same length of time, and a year is 8,760 hours. A
  reading with a blank or out-of-range cell is refused, and not skipped.
- All the inputs have to be UTF-8, even in a column that's ignored.
- A reading counts as the nearest whole degree and whole m/s, and a half goes up. In a wind above
  the cut-out the whole farm stops, even the turbines that are in a wake.
- The table's speeds run from the first whole m/s above the curve's first point, up to its last.
- Direction error is normal, and is sampled at each whole degree out to three deviations, rounded
  up. So a deviation under about 0.3° acts as none. The figures without wakes and facing the wind
  suffer from it too.
- Directions and speeds that the record lacks still get angles. Where the step makes two speeds
  compete, the one that blows more often counts for more.
- The search charges two millionths of a turbine's peak power for each degree, so that rounding
  alone doesn't turn a rotor. That charge isn't in any figure that's reported.
- A rise in the curve, however small, can be a reason to turn a rotor: only falls are leveled.
- Turbines need names that differ from each other and from the table's first four columns, and have
  to stand at least a rotor diameter apart. An unknown field in the farm is refused.
- A rotor is 0.1 to 1,000 m across and makes at most 1 GW, a curve ends by 100 m/s, and positions
  are within 100,000 km of the origin.
- Restrictions that narrow no entry leave the table and the summary as they are without the option.
- A row whose `from_deg` equals its `to_deg` names that one direction, and 360 to 0 names just north.
- A name in the restrictions is matched as it's written, and then without the spaces around it.
- With `--restrictions`, no option may be given twice, so that no file of them is quietly left out.
- The least angle is about the table's angles, which are from the measured direction. Under direction
  error, a rotor may still be nearer than that to the true wind.
