import ./dynamics { Update }
import ./inner_helpers { dynamics_of }
import ./tests/model { Model, states_with }

test "a run from any state ends in a pattern that the model allows" (seed: Int, update: Update) {
  model = Model.random(seed, update)
  dynamics = dynamics_of(model)
  var rng = random.new(seed)
  for start, patterns in model.endings() {
    :arrived(arrival) = run(dynamics, start, 64, Map(), edit rng).ending else panic("it has room")
    expect patterns.has(arrival.states.sorted())
    expect dynamics.route(start, arrival.turns).last() == arrival.states[0]
  }
}

// The states that a network goes through if its nodes update together, up to the first repeat.
fn trail(model: Model, start: State) -> List<State> {
  var seen = Set.of([start])
  while seen.add(model.next_states(seen.key_at(seen.size - 1))[0]) {}
  seen.into_list()
}

test "a run counts each state that it's in, up to a known pattern or its limit" (seed: Int) {
  model = Model.random(seed, :together)
  dynamics = dynamics_of(model)
  var rng = random.new(seed), known = Map<State, Size>()
  for number, states in model.patterns().keys() {
    for state in states { known[state] = number }
  }

  for start in states_with(model.held) {
    states = trail(model, start)
    fresh = run(dynamics, start, states.size, Map(), edit rng)
    expect fresh.ending is :arrived(_) and fresh.explored == states.size

    entry = states.find_where(state => known.has(state)) else panic("it ends in a pattern")
    repeat = run(dynamics, start, 64, known, edit rng)
    expect repeat.ending == :known(known[states[entry]]) and repeat.explored == entry + 1

    if states.size > 1 {
      short = run(dynamics, start, states.size - 1, Map(), edit rng)
      expect short.ending == :unfinished and short.explored == states.size - 1
    }
  }
}
