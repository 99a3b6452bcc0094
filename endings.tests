import ./dynamics { Update }
import ./inner_helpers { dynamics_of, toggle_dynamics }
import ./tests/model { Model }

test "a state is decided just if the model gives it one ending" (seed: Int, update: Update) {
  model = Model.random(seed, update)
  dynamics = dynamics_of(model)
  region = Region.within(64, dynamics, model.held) else panic("it has room")
  endings = Endings.of(region)
  patterns = endings.entries.map(entry => dynamics.reachable(region.states[entry]).sorted())
  expect patterns.sorted() == model.patterns().keys().sorted()

  expected = model.endings()
  for number, state in region.states {
    if endings.decided[number] is some(pattern) {
      expect expected[state].keys() == [patterns[pattern]]
    } else {
      expect expected[state].size > 1
    }
  }
}

test "a pattern that's repeated or not final is refused" {
  // States 1 and 2 are steady, and 0 and 3 lead to both.
  dynamics = toggle_dynamics(:one_at_a_time)
  region = Region.within(4, dynamics, [none, none]) else panic("it has room")
  expect Endings { entries: [1, 2], decided: [none, 0, 1, none] }.is_settled(region)
  expect not Endings { entries: [1, 2, 2], decided: [none, 0, 1, none] }.is_settled(region)
  expect not Endings { entries: [1, 2, 0], decided: [2, 0, 1, none] }.is_settled(region)
}
