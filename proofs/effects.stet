// Why a run or two can tell whether a hold loses a pattern.

part of effects

spec fn is_report(dynamics: Dynamics, report: Report) -> Bool {
  (every pattern in report.patterns { is_sound(dynamics, pattern) })
    and if report.coverage is :complete(_) { has_every_pattern(dynamics, report.patterns) }
}

spec fn differ_only_at(one: Dynamics, other: Dynamics, node: Size) -> Bool {
  node < one.held.size
    and one.held.size == other.held.size
    and every at, value in one.held { at == node or value == other.held[at] }
}

// The first state obeys the holds, apart from one on `node`.
spec fn could_match(dynamics: Dynamics, states: [State], node: Size) -> Bool {
  states.size > 0
    and node < dynamics.held.size
    and states[0].size == dynamics.held.size
    and every at, value in dynamics.held { at == node or value is none or value == states[0][at] }
}

spec fn is_without(set: Set<State>, states: [State], node: Int) -> Bool {
  (every state in states { set.has(cleared(state, node)) }) and every kept in set {
    any state in states { kept == cleared(state, node) }
  }
}

spec fn is_in_like(dynamics: Dynamics, start: [Bool], states: [State], node: Int) -> Bool {
  opaque
  any others: List<State> {
    is_like(dynamics, others, states, node) and others.has(start)
  }
}

proof fn starts_from_first(dynamics: Dynamics, states: [State], node: Size) {
  require could_match(dynamics, states, node)
  claim if has_like(dynamics, states, node) {
    any is_on: Bool {
      dynamics.held[node] != not is_on
        and is_in_like(dynamics, states[0].with_item_at(node, is_on), states, node)
    }
  }
}

proof fn is_at_most_double(others: [State], states: [State], wanted: Set<State>, node: Size) {
  require others.all_distinct(state => state),
    are_among(others, states, node),
    is_without(wanted, states, node)
  claim others.size <= 2 * wanted.size

  off = wanted.keys().map(state => state[..])
  on = off.map(state => if node < state.size { state.with_item_at(node, true) } else { state })
  prove every other in others { (off + on).has(other) } by { prove off.has(cleared(other, node)) }

  pigeonhole(others, state => state[..], off + on)
}

// Two patterns that share a state have the same states.
proof fn is_within(dynamics: Dynamics, one: [State], other: [State], common: State) {
  require is_pattern(dynamics, one), is_pattern(dynamics, other), one.has(common), other.has(common)
  claim every state in one { other.has(state) }

  prove every state in one { other.has(state) } by {
    reach.stays_inside(dynamics, other, common, state)
  }
}

proof fn compares_arrival(
  dynamics: Dynamics,
  start: State,
  arrived: List<State>,
  found: Set<State>,
  states: [State],
  wanted: Set<State>,
  node: Size,
) {
  require agrees(start, dynamics.held),
    is_pattern(dynamics, arrived),
    arrived.all_distinct(state => state)
  require reach.leads_to(dynamics, start, arrived[0])
  require is_without(found, arrived, node), is_without(wanted, states, node)
  claim if found == wanted { has_like(dynamics, states, node) }
  claim if is_in_like(dynamics, start, states, node) { found == wanted }

  prove every state in arrived { agrees(state, dynamics.held) } by {
    reach.leads_through(dynamics, start, arrived[0], state)
    forcing.stays_trapped(dynamics, dynamics.held, start, state)
  }

  prove (found == wanted) == is_like(dynamics, arrived, states, node) by {
    compares_sets(arrived, found, states, wanted, node)
  }

  prove every others: List<State> {
    if is_like(dynamics, others, states, node) and others.has(start) {
      is_like(dynamics, arrived, states, node)
    }
  } by {
    reach.stays_inside(dynamics, others, start, arrived[0])
    is_within(dynamics, others, arrived, arrived[0])
    is_within(dynamics, arrived, others, arrived[0])
  }
}

proof fn compares_sets(
  arrived: [State],
  found: Set<State>,
  states: [State],
  wanted: Set<State>,
  node: Size,
) {
  require is_without(found, arrived, node), is_without(wanted, states, node)
  claim (found == wanted) == (are_among(states, arrived, node) and are_among(arrived, states, node))
}

// A pattern that's missing is a real change, and if a complete report has none, there's no other.
proof fn missing_decides(
  from: Dynamics,
  report: Report,
  to: Dynamics,
  node: Size,
  missing: [Size],
) {
  require is_report(from, report), are_missing(to, report.patterns, node, missing)
  claim if missing.size > 0 { not keeps_patterns(from, to, node) }
  claim if missing.size == 0 and report.coverage is :complete(_) { keeps_patterns(from, to, node) }

  if missing.size > 0 {
    prove is_held_pattern(from, report.patterns[missing[0]].states)
  } else if report.coverage is :complete(_) {
    prove every states: List<State> {
      if is_held_pattern(from, states) { has_like(to, states, node) }
    } by {
      reach.pattern_is_final(from, states, states[0])
      prove every at, pattern in report.patterns {
        if pattern.states.has(states[0]) { has_like(to, states, node) }
      } by {
        same_states_are_alike(to, pattern.states, states, node)
      }
    }
  }
}

proof fn same_states_are_alike(dynamics: Dynamics, one: [State], other: [State], node: Size) {
  require every state in one { other.has(state) }
  require every state in other { one.has(state) }
  require has_like(dynamics, one, node)
  claim has_like(dynamics, other, node)
}
