# Notes

## Rules that must always hold
They hold in and out of storms, and with any restrictions and any least angle. A stop counts as an
angle of 0, and "facing the wind" has the same stops as the entry.

1. Every angle is a whole degree within its turbine's limit, and is 0 or at least the least angle.
2. When the wind shifts to a neighboring entry, no turbine swings by more than the allowed step.
3. In any wind that a row of the restrictions names, the entry that it calls for obeys that row.
4. At a storm speed, no rotor is turned and no gain is counted.
5. A fall of 1% or less in the curve is never a reason to turn a rotor.
6. Following the table never costs power: on average under direction error, each entry makes at
   least what facing the wind would, or else it faces the wind.
7. Storms and restrictions cost no more steering than they and the step call for. A rotor goes to the
   other side if only that is allowed and it gains, and no lighter wind is left turned for a storm's sake.
8. The powers are the plain version's, within tolerance, for the saved angles and the curve as it was
   given. The yearly gain is what the saved table earns in the recorded wind.
9. A stopped turbine is never counted for power or wake, and a wind in which the turbines have stopped
   for good earns nothing.
10. Bad input is refused with its place, and never costs an input file or the last table.

## Other rules
**Inputs and output**
- All the inputs have to be UTF-8, even in a column that's ignored.
- Turbines need names that differ from each other and from the table's first four columns, and have
  to stand at least a rotor diameter apart. An unknown field in the farm is refused.
- A rotor is 0.1 to 1,000 m across and makes at most 1 GW, a curve ends by 100 m/s, and positions
  are within 100,000 km of the origin.
- A reading with a blank or out-of-range cell is refused, and not skipped.
- If `--out` leads to standard output, as /dev/stdout does, the summary goes to standard error.

**Restrictions**
- The six columns may be in any order, and others are ignored. A name is matched as it's written, and
  then without the spaces around it.
- Rows only narrow, and their order doesn't matter. One that narrows no entry is accepted.
- A row whose `from_deg` equals its `to_deg` names that one direction, and 360 to 0 names just north.
- A stop holds at a storm speed too, and however wrong the measured direction is. The other turbines
  are steered for the farm without the stopped one.
- With `--restrictions`, no option may be given twice, so that no file of them is quietly left out.

**Curves that fall**
- A storm speed goes by the free wind and the curve alone, and each speed is judged by itself. A peak
  between whole speeds counts. A deep fall at 6 m/s makes one, and the speeds after the curve recovers
  aren't.
- An entry at a storm speed still has its `facing_kw`, and its readings count toward the year.
- If the curve ends in points with no power, the turbines have stopped for good from the first of them.
  The table still has its lines there, and a reading there still calls for its nearest entry when
  restrictions are applied.

**The least angle**
- In place of an angle that's too small, the search may use the least angle, 0 or the other side. A
  turbine whose limit is below the least angle faces the wind.
- If the step is less than twice the least angle, a rotor changes sides by way of an entry at 0.
- If it's 2° or more, the search goes on after the losing entries have fallen back, until it finds no
  change of one angle that adds 0.025% of a turbine's peak power to an entry. On a row of up to four of
  the example's turbines, no such change that keeps every rule adds more than 8 kW.

**The table**
- Its speeds run from the first whole m/s above the curve's first point, up to its last.
- An entry's neighbors are a degree or one m/s away, and 359° is next to 0°.
- An entry is judged just at its whole degree and m/s, and by the whole farm's power. A single turbine
  may lose some.
- Falling back keeps the step: the neighbors turn less, and are judged again. With no least angle,
  they aren't searched again.
- Only power counts, and not wear. An entry with no gain may be turned to stay within a step of a
  neighbor, and by more than that neighbor needs.
- Directions and speeds that the record lacks still get angles. Where the step makes two speeds
  compete, the one that blows more often counts for more.
- The search charges two millionths of a turbine's peak power for each degree, so that rounding
  alone doesn't turn a rotor. That charge isn't in any figure that's reported.
- The search is fast enough, so its tables aren't to be traded for speed.

**Powers and the year**
- The powers follow MODEL.md, on a farm with one model of turbine.
- Direction error is normal, and is sampled at each whole degree out to three deviations, rounded
  up. So a deviation under about 0.3° acts as none. The figures without wakes and facing the wind
  suffer from it too.
- Rotors are pointed by the measured direction, so its error turns them as well as the wakes. A rotor
  may then be nearer to the true wind than the least angle.
- The tolerance is 0.1% of a turbine's highest power, for each turbine, on the powers before they're
  rounded to 0.01 kW. A loss that's smaller than their error can be missed.
- A steep cut-in is taken literally, with no warning, even where it makes a long row chaotic.
- Each reading stands for the same part of a year of 8,760 hours. It counts as the nearest whole
  degree and whole m/s, and a half goes up.
- In a wind above the cut-out the whole farm stops, even the turbines that are in a wake. Such a
  reading still takes up its part of the year, as does a calm or one among the curve's closing zeros.
