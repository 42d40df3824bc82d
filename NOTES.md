# Notes

## Open questions about the spec
- **Which wake model?** The spec names none. This uses the Gaussian wake of IEA Wind Task 37 with
  Jiménez's deflection, on a farm with one model of turbine.
- **What is an entry, and what are its neighbors?** An entry is all the turbines' angles for one
  whole degree of direction and one whole m/s. Its neighbors are a degree or one m/s away, and 359°
  is next to 0°.
- **Whose power must an entry not lose?** The whole farm's. A single turbine is meant to lose some.
- **What if falling back would break the step?** Both rules are kept: the neighbors turn less, and
  are then judged again.
- **Does direction error turn the rotors too?** Yes. A rotor is pointed by the measured direction,
  so an error moves the wakes and also changes how squarely each rotor meets the wind.
- **What tolerance?** 0.1% of a turbine's highest power, for each turbine.

## Rules that must always hold
1. No turbine is told to turn past its own limit, and every angle is a whole degree.
2. When the wind shifts to a neighboring entry, no turbine swings by more than the allowed step.
3. Following the table never costs power: on average under direction error, each entry makes at
   least what facing the wind would, or else it faces the wind.
4. The powers are those of the plain version, within tolerance.
5. The yearly gain is what the table that I was given earns in the wind that I recorded.
6. Bad input is refused with its place, and never costs me an input file or my last table.
