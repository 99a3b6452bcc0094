import ./dynamics { Update }
import ./inner_helpers { dynamics_of, toggle_dynamics }
import ./regions { Region }
import ./space { Space }
import ./tests/model { Model }

// Both kinds number the toggle's states alike. States 1 and 2 are steady, and 0 and 3 lead to both.
fn toggle_space() -> Space { Space.new(toggle_dynamics(:one_at_a_time), [none, none]) }

fn toggle_region() -> Region {
  Region.within(4, toggle_dynamics(:one_at_a_time), [none, none]) else panic("it has room")
}

const toggle_sources: List<List<Int>> = [[], [0, 3], [0, 3], []]

fn is_accepted_by(states: any Numbering, sources: [List<Int>], entries: [Size]) -> Bool {
  Fates { entries, by_number: spread(states, Graph.of_lists(sources), entries) }.is_settled(states)
}

fn is_refused(sources: [List<Int>], entries: [Size]) -> Bool {
  not is_accepted_by(toggle_space(), sources, entries)
    and not is_accepted_by(toggle_region(), sources, entries)
}

test "the right patterns are accepted, and each state gets its fate" {
  fates = Fates.of(toggle_space(), Graph.of_lists(toggle_sources), [1, 2])
  expect fates.by_number == [:undecided, :ends_in(0), :ends_in(1), :undecided]
  expect toggle_region().fates() == fates
}

test "a pattern that's missing, repeated or not final is refused" {
  expect is_refused(toggle_sources, [])
  expect is_refused(toggle_sources, [1])
  expect is_refused(toggle_sources, [1, 2, 2])
  expect is_refused(toggle_sources, [0, 1, 2])
}

test "a graph that lacks an update is refused" { expect is_refused([[], [0, 3], [3], []], [1, 2]) }

test "the check alone refuses a pattern that's repeated or not final" {
  var fates = Fates {
    entries: [1, 2],
    by_number: [:undecided, :ends_in(0), :ends_in(1), :undecided],
  }

  expect fates.is_settled(toggle_region())
  expect not Fates { ..fates, entries: [1, 2, 2] }.is_settled(toggle_region())

  fates.entries.push(0)
  fates.by_number[0] = :ends_in(2)
  expect not fates.is_settled(toggle_region())
}

test "a state ends in a pattern just if the model gives it no other" (seed: Int, update: Update) {
  model = Model.random(seed, update)
  dynamics = dynamics_of(model)
  region = Region.within(64, dynamics, model.held) else panic("it has room")
  fates = region.fates()
  patterns = fates.entries.map(entry => dynamics.reachable(region.states[entry]).sorted())
  expect patterns.sorted() == model.patterns().keys().sorted()

  expected = model.endings()
  for number, state in region.states {
    if fates.by_number[number] is :ends_in(pattern) {
      expect expected[state].keys() == [patterns[pattern]]
    } else {
      expect fates.by_number[number] is :undecided and expected[state].size > 1
    }
  }
}
