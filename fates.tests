import ./inner_helpers { toggle_dynamics }
import ./space { Space }

// States 1 and 2 are steady, and 0 and 3 lead to both.
fn toggle_space() -> Space { Space.new(toggle_dynamics(:one_at_a_time), [none, none]) }

const toggle_sources: List<List<Int>> = [[], [0, 3], [0, 3], []]

fn is_accepted(sources: [List<Int>], entries: [Size]) -> Bool {
  by_number = spread(toggle_space(), Graph.of_lists(sources), entries)
  Fates { entries, by_number }.is_settled(toggle_space())
}

test "the right patterns are accepted, and each state gets its fate" {
  expect Fates.of(toggle_space(), Graph.of_lists(toggle_sources), [1, 2]).by_number
    == [:undecided, :ends_in(0), :ends_in(1), :undecided]
}

test "a pattern that's missing, repeated or not final is refused" {
  expect not is_accepted(toggle_sources, [])
  expect not is_accepted(toggle_sources, [1])
  expect not is_accepted(toggle_sources, [1, 2, 2])
  expect not is_accepted(toggle_sources, [0, 1, 2])
}

test "a graph that lacks an update is refused" {
  expect not is_accepted([[], [0, 3], [3], []], [1, 2])
}
