import sim

data Choice { angle: Angle, score: F64 }

// Returns the position of the chosen one among each speed's own choices.
fn best_chain(choices: [List<Choice>], step: Step) -> List<Size>? {
  var chain = Chain(choices.sum(own => own.size))
  for own in choices {
    chain.start_speed()
    for choice in own { chain.add(choice.angle, choice.score) }
  }

  if not chain.choose(step) { return none }
  List.filled_by(choices.size, s => chain.chosen[s] - chain.starts[s])
}

fn choices_of(pairs: [(Angle, F64)]) -> List<Choice> {
  pairs.map(((angle, score)) => Choice { angle, score })
}

test "a speed gives up a little so that its neighbor can gain more" {
  slow = choices_of([(0, 0.0), (5, -1.0)])
  expect best_chain([slow, choices_of([(0, 0.0), (5, 2.0), (10, 9.0)])], 5) == [1, 2]
  expect best_chain([slow, choices_of([(0, 0.0), (5, 2.0), (10, 2.5)])], 5) == [0, 1]
}

test "a tie goes to the first choice" {
  level = choices_of([(3, 0.0), (0, 0.0), (5, 0.0)])
  expect best_chain([level, level, level], 5) == [0, 0, 0]
}

test "a choice that's ruled out is no bridge to a better one" {
  choices = [[(0, 0.0), (5, ruled_out)], [(0, 0.0), (10, 9.0)]]
  expect best_chain(choices.map(own => choices_of(own.map(pair => (Angle(pair.0), pair.1)))), 5)
    == [0, 0]
}

// Tries every chain.
fn best_total(choices: [List<Choice>], step: Step, below: Angle?) -> F64? {
  own = choices.first() else return 0.0
  totals = own.filter_map(choice => {
    if below is some(angle) and (choice.angle - angle).abs() > step { return none }
    choice.score + try best_total(choices[1..], step, choice.angle)
  })

  totals.max_by(total => total)
}

test "no chain is better than the one that's chosen" (step: Step) {
  choices = List.filled_by(
    Sim.below(5),
    _ => List.filled_by(1 + Sim.below(sim.one_of([4, 11])), _ => {
      Choice { angle: Angle(Sim.below(13) - 6), score: F64(Sim.below(9) - 4) }
    }),
  )

  chain = best_chain(choices, step) else {
    expect best_total(choices, step, none) is none
    return
  }

  chosen = List.filled_by(choices.size, s => choices[s][chain[s]])
  expect chosen.sum(choice => choice.score) == best_total(choices, step, none)
  for s in 1..chosen.size { expect (chosen[s].angle - chosen[s - 1].angle).abs() <= step }
}
