// Checks reports on random networks that are too large for the model's `endings`, by searching the
// model's updates forward and backward from each pattern.

import settle { Complete, Options, Pattern, State, Update }
import ./model { Model, states_with }

// The states that each state leads to in one update, and those that lead to it.
data Arrows { forward: Map<State, List<State>>, backward: Map<State, List<State>> }

fn arrows_of(model: Model) -> Arrows {
  forward = Map.of(states_with(model.held), state => (state, model.next_states(state)))
  var backward = Map.of(forward.keys(), state => (state, List<State>()))
  for state, nexts in forward {
    for next in nexts { backward[next].push(state) }
  }

  Arrows { forward, backward }
}

// The fewest arrows from one of `starts` to each state that they reach.
fn distances(arrows: Map<State, List<State>>, starts: [State]) -> Map<State, Int> {
  var found = Map.of(starts, start => (start, 0)), layer = copy starts, distance = 0
  while not layer.is_empty() {
    distance += 1
    layer =
      Set.of(layer.flat_map(state => arrows[state])).keys().filter(next => not found.has(next))
    for state in layer { found[state] = distance }
  }

  found
}

// Expects a final pattern and a route into it. Returns the distance from each state that leads in.
fn checked_basin(arrows: Arrows, pattern: Pattern) -> Map<State, Int> {
  (states, route) = (pattern.states, pattern.route)
  expect distances(arrows.forward, [states[0]]).keys().sorted() == states.sorted()
  leading_back = distances(arrows.backward, [states[0]])
  expect states.all(state => leading_back.has(state))

  expect route.last() == states[0]
  for at in 1..route.size { expect arrows.forward[route[at - 1]].has(route[at]) }
  distances(arrows.backward, states)
}

test "a complete report has each final pattern once, with its own starts and a shortest route" (
  seed: Int,
  update: Update,
  fix_forced: Bool,
) {
  set_time_limit(120s)
  model = Model.random_larger(seed, update)
  arrows = arrows_of(model)
  report = settle.explore(model.network(), Options { ..model.options(), fix_forced })
  basins = report.patterns.map(pattern => checked_basin(arrows, pattern))

  // A pattern that was missed would lead to none of these, and one listed twice to two.
  expect arrows.forward.all((state, _) => basins.any(basin => basin.has(state)))
  starts = states_with(report.fixed)
  decided = starts.filter(start => basins.count(basin => basin.has(start)) == 1)
  expect report.coverage
    == :complete(Complete { starts: starts.size, undecided: starts.size - decided.size })
  for at, pattern in report.patterns {
    expect decided.has(pattern.states[0])
    expect pattern.starts == :exact(decided.count(start => basins[at].has(start)))
    expect pattern.route.size == basins[at][pattern.route[0]] + 1
  }
}

test "a sample has only final patterns, and none twice" (seed: Int, update: Update) {
  set_time_limit(120s)
  model = Model.random_larger(seed, update)
  arrows = arrows_of(model)
  budget = max(arrows.forward.size - 1, 1)
  report =
    settle.explore(model.network(), Options { ..model.options(), budget, seed, fix_forced: false })
  for pattern in report.patterns { _ = checked_basin(arrows, pattern) }

  states = report.patterns.flat_map(pattern => pattern.states)
  expect Set.of(states).size == states.size
}
