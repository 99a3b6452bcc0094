// The range between two percentages.
fn between(low: Int, high: Int) -> Chance {
  :range(Range.from_bounds(low * whole / 100, rest: (100 - high) * whole / 100))
}

test "wide ranges show a difference only if they don't overlap, and their middles are a margin apart" {
  expect shift_by_margin(between(10, 50), between(40, 100), 5) == :no_difference_shown
  expect shift_by_margin(between(40, 100), between(10, 50), 5) == :no_difference_shown
  expect shift_by_margin(between(0, 50), between(50, 100), 5) == :no_difference_shown
  expect shift_by_margin(between(10, 50), between(60, 100), 50) == :raises
  expect shift_by_margin(between(60, 100), between(10, 50), 50) == :lowers
  expect shift_by_margin(between(10, 50), between(60, 100), 51) == :no_difference_shown
}

test "a share shows no difference from a range, on either side" {
  share = Chance.sampled(Share { count: 9, runs: 10 })
  expect shift_by_margin(share, between(0, 0), 5) == :no_difference_shown
  expect shift_by_margin(between(0, 0), share, 5) == :no_difference_shown
}
