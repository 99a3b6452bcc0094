import ./inner_helpers { toggle_dynamics }

// States 1 and 2 are steady, and 0 and 3 lead to both.
fn toggle_space() -> Space { Space.new(toggle_dynamics(:one_at_a_time), [none, none]) }

const toggle_sources: List<List<Int>> = [[], [0, 3], [0, 3], []]

fn is_accepted(sources: [List<Int>], entries: [Size]) -> Bool {
  is_settled(toggle_space(), entries, spread(toggle_space(), Graph.of_lists(sources), entries))
}

test "the right patterns are accepted and counted" {
  expect count_starts(toggle_space(), Graph.of_lists(toggle_sources), [1, 2]) == ([1, 1], 2)
}

test "a pattern that's missing, repeated or not final is refused" {
  expect not is_accepted(toggle_sources, [])
  expect not is_accepted(toggle_sources, [1])
  expect not is_accepted(toggle_sources, [1, 2, 2])
  expect not is_accepted(toggle_sources, [0, 1, 2])
}

test "a graph that lacks an update is refused" {
  expect not is_accepted([[], [0, 3], [3], []], [1, 2])
}
