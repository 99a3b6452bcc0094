// What reports and forecasts both say of a final pattern, given its states.

import ./dynamics { Dynamics }
import ./reach { is_pattern }
import ./rules { State, agrees }

// The value that a node has in all of the states, or none if it varies.
pub fn value_throughout(states: [State], node: Size) -> Bool? {
  is_on = states[0][node]
  if states.all(state => state[node] == is_on) { is_on } else { none }
}

// Says which nodes are on in all of the states, and which vary.
pub fn describe(names: [Text], states: [State]) -> Text {
  values = List.filled_by(names.size, node => value_throughout(states, node))
  on = "{names_with(true, names, values)} on"
  if states.size == 1 { return "steady with {on}" }
  "cycles through {states.size.with_commas()} states with {on} and {names_with(none, names, values)} varying"
}

// Lists the nodes that have the wanted value, as in "a, b".
pub fn names_with(wanted: Bool?, names: [Text], values: [Bool?]) -> Text {
  var found = List<Str>()
  for node, name in names {
    if values[node] == wanted { found.push(name) }
  }

  if found.is_empty() { "nothing" } else { found.join(", ") }
}

// Ties stay in the order that they were found.
pub fn highest_first<T: Owned>(take patterns: List<T>, key: fn(T) -> Size) -> List<T> {
  claim is_permutation(result, old patterns)
  claim every at in 1..result.size { key(result[at - 1]) >= key(result[at]) }

  patterns.sort_by_int(pattern => -key(pattern))
  patterns
}

// The rest of this file defines the terms that the claims use.

// The pattern is closed, lists each state once, and has none that doesn't lead to all the others.
// Its route leads into it, and both keep the held nodes at their values.
pub spec fn is_way_in(dynamics: Dynamics, route: [State], states: [State]) -> Bool {
  is_pattern(dynamics, states)
    and states.all_distinct(state => state)
    and dynamics.is_route(route)
    and route.last() is some(entry)
    and states.first() == entry
    and (every state in route { agrees(state, dynamics.held) })
    and every state in states { agrees(state, dynamics.held) }
}

// No two of the patterns share a state.
pub spec fn are_disjoint(patterns: [List<State>]) -> Bool {
  every i, one in patterns {
    every j, other in patterns {
      i == j or every state in one { not other.has(state) }
    }
  }
}
