import ./tests/model { Model }
import ./dynamics { Update }

test "a run from any state ends in a pattern that the model allows" (seed: Int, update: Update) {
  model = Model.random(seed, update)
  dynamics = Dynamics.new(model.network(), model.options().holds, update)
  var rng = random.new(seed)
  for start, patterns in model.endings() {
    :arrived(arrival) = run(dynamics, start, 64, Map(), edit rng).ending else panic("it has room")
    expect patterns.has(arrival.states.sorted())
    expect dynamics.route(start, arrival.turns).last() == arrival.states[0]
  }
}
