import ./dynamics { Update }
import ./inner_helpers { dynamics_of }
import ./tests/model { Model }

test "a region has what the model can reach, if the budget allows" (seed: Int, update: Update) {
  model = Model.random(seed, update)
  dynamics = dynamics_of(model)
  (start, starts) = model.random_start(seed)
  values = start.values(model.network(), dynamics)
  distances = model.distances(starts)
  if distances.size > 1 {
    expect Region.within(distances.size - 1, dynamics, values) is none
  }

  region = Region.within(distances.size, dynamics, values) else panic("it has room")
  expect region.states.sorted() == distances.keys().sorted()
  expect region.states[..region.start_count].sorted() == starts.sorted()
  for number, state in region.states {
    expect region.successors[number].map(next => region.states[next])
      == model.next_states(state).filter(next => next != state)

    way = region.way_to(number)
    expect starts.has(way.start) and way.turns.size == distances[state]
    expect dynamics.route(way.start, way.turns).last() == state
  }
}
