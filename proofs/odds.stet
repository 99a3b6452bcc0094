// Why true chances are fair prizes, so that a flow's bounds apply to them.

part of odds

// The chance of the ending, or of its opposite.
spec fn Odds.side(self, state: State, is_opposite: Bool) -> Int {
  if is_opposite { @scale - @at(state) } else { @at(state) }
}

spec fn prizes_of(odds: Odds, states: [State], is_opposite: Bool) -> Prizes {
  Prizes { of: states.map(state => odds.side(state, is_opposite)) }
}

proof fn opposite_sum(odds: Odds, states: [State]) {
  decreases states.size
  claim states.sum(state => odds.side(state, true))
    == odds.scale * states.size - states.sum(state => odds.at(state))

  if states.size > 0 { opposite_sum(odds, states[..states.size - 1]) }
}

// How far the chances after these turns are from the chance before, in all.
spec fn drift(dynamics: Dynamics, odds: Odds, state: State, turns: [Int]) -> Int {
  require state.size == dynamics.rules.size

  turns.sum(turn => odds.at(dynamics.updated(state, turn)) - odds.at(state))
}

proof fn drift_is_sum(dynamics: Dynamics, odds: Odds, state: State, turns: [Int]) {
  require state.size == dynamics.rules.size
  decreases turns.size
  claim drift(dynamics, odds, state, turns)
    == turns.sum(turn => odds.at(dynamics.updated(state, turn))) - turns.size * odds.at(state)

  if turns.size > 0 { drift_is_sum(dynamics, odds, state, turns[..turns.size - 1]) }
}

// An update that changes nothing can be left out of the average.
proof fn has_no_drift(dynamics: Dynamics, odds: Odds, state: State) {
  require are_odds(dynamics, odds),
    state.size == dynamics.rules.size,
    dynamics.update is :one_at_a_time
  claim drift(dynamics, odds, state, changing(dynamics, state)) == 0

  nodes = range_list(0, state.size)
  drift_is_sum(dynamics, odds, state, nodes)
  prove drift(dynamics, odds, state, nodes) == 0
  prove every node in nodes {
    dynamics.updated_node(state, node) != state[node] or dynamics.updated(state, node) == state
  }
}

proof fn total_has_drift(
  dynamics: Dynamics,
  odds: Odds,
  states: [State],
  state: State,
  turns: [Int],
  numbers: [u32],
  is_opposite: Bool,
) {
  require state.size == dynamics.rules.size, numbers.size == turns.size
  require every at, next in numbers {
    next < states.size and states[next] == dynamics.updated(state, turns[at])
  }

  decreases turns.size
  claim total(numbers, prizes_of(odds, states, is_opposite).of)
    == numbers.size * odds.side(state, is_opposite)
      + (if is_opposite { -1 } else { 1 }) * drift(dynamics, odds, state, turns)

  last = turns.size - 1
  if last >= 0 {
    total_has_drift(dynamics, odds, states, state, turns[..last], numbers[..last], is_opposite)
  }
}

proof fn keeps_chance(dynamics: Dynamics, odds: Odds, state: State, turn: Int) {
  require are_odds(dynamics, odds),
    state.size == dynamics.rules.size,
    dynamics.update is :together,
    0 <= turn < state.size
  claim odds.at(dynamics.updated(state, turn)) == odds.at(state)

  next = odds.at(dynamics.updated(state, turn))

  sum_bounds(
    range_list(0, state.size),
    other => odds.at(dynamics.updated(state, other)),
    next,
    next,
  )
}

proof fn is_average(region: Region, odds: Odds, number: Int, is_opposite: Bool) {
  require are_odds(region.dynamics, odds), 0 <= number < region.states.size
  claim total(region.successors[number], prizes_of(odds, region.states, is_opposite).of)
    == region.successors[number].size * odds.side(region.states[number], is_opposite)

  (dynamics, state, numbers) = (region.dynamics, region.states[number], region.successors[number])
  prove are_successors(dynamics, region.states, number, numbers)
  if dynamics.update is :one_at_a_time {
    has_no_drift(dynamics, odds, state)
    total_has_drift(
      dynamics,
      odds,
      region.states,
      state,
      changing(dynamics, state),
      numbers,
      is_opposite,
    )
  } else {
    prove every turn in 0..state.size {
      odds.at(dynamics.updated(state, turn)) == odds.at(state)
    } by {
      keeps_chance(dynamics, odds, state, turn)
    }
  }
}

proof fn value_has_bounds(
  dynamics: Dynamics,
  odds: Odds,
  bounds: [Int],
  findings: [Finding],
  prizes: [Int],
  is_opposite: Bool,
) {
  require bounds.size <= findings.size, bounds.size <= prizes.size
  require every at, bound in bounds {
    bound >= 0
      and prizes[at] >= 0
      and prizes[at] == odds.side(findings[at].entry(dynamics), is_opposite)
  }

  decreases bounds.size
  claim odds.scale
      * bound_at(odds, if is_opposite { 0 } else { odds.scale }, dynamics, findings, bounds)
    <= value(bounds, prizes)

  last = bounds.size - 1
  if last >= 0 {
    value_has_bounds(dynamics, odds, bounds[..last], findings, prizes, is_opposite)
  }
}

proof fn side_holds(
  region: Region,
  fates: Fates,
  bounds: [Parts],
  findings: [Finding],
  odds: Odds,
  is_opposite: Bool,
) {
  require are_odds(region.dynamics, odds),
    fates.are_true(region.dynamics, region.states),
    are_bounds(region, fates, bounds)
  require findings.size == bounds.size,
    every at, finding in findings {
      finding.entry(region.dynamics) == region.states[fates.entries[at]]
    }

  claim region.start_count * odds.scale
      * bound_at(odds, if is_opposite { 0 } else { odds.scale }, region.dynamics, findings, bounds)
    <= whole * every_start(region.start).sum(state => odds.side(state, is_opposite))

  prizes = prizes_of(odds, region.states, is_opposite)

  prove every number, prize in prizes.of {
    total(region.successors[number], prizes.of) == region.successors[number].size * prize
  } by {
    is_average(region, odds, number, is_opposite)
  }

  prove follow(fates, prizes)
  prove is_covered(region, fates, bounds, prizes)
  value_has_bounds(region.dynamics, odds, bounds, findings, won(fates, prizes), is_opposite)
  prove prizes.of[..region.start_count]
    == every_start(region.start).map(state => odds.side(state, is_opposite))
}
