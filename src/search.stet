// Proposes a table. In each direction it goes through the turbines from upwind, and gives each the
// angles that do most for the whole farm while the others stay as they are.
import parallel
import ./chain { Choice, best_chain }
import ./farm { Angle, Farm, max_limit }
import ./lanes { block_size }
import ./model { Entry, Model, Power, facing }
import ./rules { Angles, smooth }
import ./trial { Downwind, Scratch, Trial }
import ./wind { Direction, Wind, direction_count }

const coarse_spacing = 5
const fine_moves = [-1, 1, -2, 2]

// On a grid of 80 turbines, more rounds or wider moves add under a thousandth to the gain.
const polish_rounds = 2

// Each degree has to earn this part of a turbine's peak power, so that no rotor is turned for the
// sake of a rounding error.
const price_per_degree = 2e-6

// A speed that the record lacks still gets angles, as if it blew for this part of the year.
const least_share = 1e-3

type Search {
  model: Model,
  downwind: Downwind,
  unwaked_kw: List<F64>,  // by speed
  weights: List<F64>,     // by speed
}

pub fn propose(farm: Farm, wind: Wind) -> Angles {
  search = Search(farm, wind)
  alone = parallel.filled_by(direction_count, d => search.best_alone(d))

  // Smoothing only turns rotors back, so each direction then takes what room its neighbors leave.
  // The even ones move while the odd ones hold still, and then the other way around.
  var angles = smooth(alone, farm.max_step_deg)
  for turn in 0..2 * polish_rounds {
    angles = parallel.filled_by(direction_count, d => {
      if d % 2 != turn % 2 { return angles[d] }
      beside = [-1, 1].map(side => angles[(d + side).floor_mod(direction_count)])
      search.improved(d, angles[d], fine_moves, beside)
    })
  }

  angles
}

fn Search.new(farm: Farm, wind: Wind) -> Search {
  model = Model.rough(farm)
  Search {
    downwind: parallel.map(model.layouts, layout => layout.downwind()),
    unwaked_kw: model.unwaked_kw(),
    weights: List.filled_by(farm.speed_count(), s => max(wind.speed_share(s), least_share)),
    model,
  }
}

// Returns a direction's entries to the nearest few degrees, with no thought for the directions
// beside it.
fn Search.best_alone(self, direction: Direction) -> List<Entry> {
  // Coarse choices that were more than a step apart couldn't differ from one speed to the next.
  spacing = min(coarse_spacing, @model.farm.max_step_deg)
  var coarse_moves = List<Int>()
  for move in spacing..=max_limit by spacing { coarse_moves.extend([-move, move]) }

  @improved(direction, facing(@model.farm), coarse_moves, [])
}

// Gives each turbine one chance to make one of `moves` at each speed. It keeps to the limits, and
// stays within a step of the next speeds and of the directions in `beside`.
fn Search.improved(
  self,
  direction: Direction,
  take entries: List<Entry>,
  moves: [Int],
  beside: [List<Entry>],
) -> List<Entry> {
  var powers = @model.powers(direction, entries)
  steered = @steered_speeds(powers)
  blocks = List.filled_by(
    steered.ceil_div(block_size),
    b => (b * block_size, min((b + 1) * block_size, steered)),
  )
  var trials = List.filled_by(blocks.size, b => {
    Trial(@model, @downwind, direction, b, entries[blocks[b].0..blocks[b].1])
  })

  var scratch = Scratch()
  for turbine in @model.layouts[direction].order {
    current = entries.map(entry => entry[turbine])
    others = List.filled_by(steered, s => {
      @allowed_moves(turbine, current[s], moves, beside.map(side => side[s][turbine]))
    })

    var gains = List<List<F64>>()
    for b, (from, to) in blocks {
      gains.append(trials[b].gains(turbine, others[from..to], edit scratch))
    }

    chosen = @choose(current, others, gains, powers)
    for s, (angle, gain_kw) in chosen {
      entries[s][turbine] = angle
      powers[s].gain_kw += gain_kw
    }

    for b, (from, to) in blocks {
      trials[b].turn(turbine, chosen[from..to].map(choice => choice.0))
    }
  }

  entries
}

// Returns how many speeds are worth trying: those up to the last at which wakes cost power, and
// enough after it for the widest angle to step down to 0.
fn Search.steered_speeds(self, powers: [Power]) -> Size {
  waked = List.filled_by(powers.size, s => powers[s].facing_kw < @unwaked_kw[s] * (1.0 - 1e-6))
  last = waked.find_last_where(is_waked => is_waked) else return 0
  widest =
    @model.farm.turbines.map(turbine => turbine.limit_deg).max() else panic("a farm has turbines")
  min(last + 1 + max(widest - 1, 0) / @model.farm.max_step_deg, powers.size)
}

fn Search.allowed_moves(
  self,
  turbine: Size,
  current: Angle,
  moves: [Int],
  beside: [Angle],
) -> List<Angle> {
  moves.filter_map(move => {
    angle = current + move
    is_allowed = angle.abs() <= @model.farm.turbines[turbine].limit_deg
      and beside.all(other => (angle - other).abs() <= @model.farm.max_step_deg)
    if is_allowed { Angle(angle) } else { none }
  })
}

// Returns one turbine's angle for each speed, and what it gains over the current one.
fn Search.choose(
  self,
  current: [Angle],
  others: [List<Angle>],
  gains: [List<F64>],
  powers: [Power],
) -> List<(Angle, F64)> {
  offers = List.filled_by(current.size, s => {
    var own: List<(Angle, F64)> = [(current[s], 0.0)]
    if s >= others.size { return own }
    for i, gain_kw in gains[s] {
      // An entry may give something up for the next speed's sake, but not so much that it loses.
      if gain_kw >= 0.0 or powers[s].gain_kw + gain_kw >= 0.0 { own.push((others[s][i], gain_kw)) }
    }

    own
  })

  price_kw = price_per_degree * @model.farm.peak_kw()
  choices = List.filled_by(offers.size, s => offers[s].map(((angle, gain_kw)) => {
    Choice { angle, score: @weights[s] * (gain_kw - price_kw * F64(angle.abs())) }
  }))

  chain =
    best_chain(choices, @model.farm.max_step_deg) else panic("the current angles are within a step")
  List.filled_by(offers.size, s => offers[s][chain[s]])
}
