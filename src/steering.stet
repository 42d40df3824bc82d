// Makes a farm's table from proposed angles, and says what every such table keeps to.
import ./falls { is_storm }
import ./farm { Farm }
import ./limits { Limits }
import ./model { Entry, Model }
import ./rules { Angles, Table, sector_size }

// Holds the proposal to the rules, and judges each entry by the exact model.
pub fn settled(farm: Farm, allowed: Limits, take proposal: Angles) -> Table {
  proved require is_within_farm(allowed, farm) and is_complete(proposal, farm)
  claim keeps_rules(result, farm) and rules.within_limits(result.angles, allowed)
  claim has_exact_powers(result, farm, allowed)

  table = rules.settle(
    proposal,
    allowed,
    farm.max_step_deg,
    farm.min_angle_deg,
    sector => Model.exact(farm, directions_in(sector)),
    (model, direction, entries) => model.powers(direction, entries, allowed[direction]),
  )

  // These spare the prover its longer search.
  prove is_complete(table.angles, farm)
  prove within_own_limits(table.angles, farm)
  prove faces_storms(table.angles, farm)
  table
}

fn directions_in(sector: Int) -> List<Int> {
  List.filled_by(sector_size, i => sector * sector_size + i)
}

// The rest defines the words of the claims above.

pub spec fn keeps_rules(table: Table, farm: Farm) -> Bool {
  is_complete(table.angles, farm)
    and within_own_limits(table.angles, farm)
    and rules.within_step(table.angles, farm.max_step_deg)
    and rules.no_small_turns(table.angles, farm.min_angle_deg)
    and rules.never_loses(table.angles, table.powers)
    and faces_storms(table.angles, farm)
}

// A table has an angle for each direction, speed and turbine.
pub spec fn is_complete(angles: Angles, farm: Farm) -> Bool {
  angles.size == 360 and every entries in angles { has_every_entry(entries, farm) }
}

spec fn has_every_entry(entries: [Entry], farm: Farm) -> Bool {
  entries.size == farm.speed_count() and every entry in entries { entry.size == farm.turbines.size }
}

spec fn within_own_limits(angles: Angles, farm: Farm) -> Bool {
  every entries in angles {
    every entry in entries {
      every t, angle in entry {
        t < farm.turbines.size and Int(angle).abs() <= farm.turbines[t].limit_deg
      }
    }
  }
}

spec fn faces_storms(angles: Angles, farm: Farm) -> Bool {
  every s in 0..farm.speed_count() {
    not is_storm(farm, s) or every entries in angles {
      s < entries.size and every angle in entries[s] { angle == 0 }
    }
  }
}

// Each entry's powers are the exact model's, for its own angles and stops.
pub spec fn has_exact_powers(table: Table, farm: Farm, allowed: Limits) -> Bool {
  every d, entries in table.angles {
    identical(
      table.powers[d],
      Model.exact(farm, directions_in(d / sector_size)).powers(d, entries, allowed[d]),
    )
  }
}

// There are limits for every entry. They allow no more than the turbines' own, and no turn in a
// storm.
pub spec fn is_within_farm(allowed: Limits, farm: Farm) -> Bool {
  allowed.size == 360 and every entries in allowed {
    entries.size == farm.speed_count() and every s, entry in entries {
      entry.size == farm.turbines.size and every t, own in entry {
        limit = if is_storm(farm, s) { 0 } else { farm.turbines[t].limit_deg }
        -limit <= own.low and own.high <= limit
      }
    }
  }
}
