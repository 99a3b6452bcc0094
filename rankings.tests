// The range between two percentages.
fn between(low: Int, high: Int) -> Chance {
  :range(Range.from_bounds(low * whole / 100, rest: (100 - high) * whole / 100))
}

test "wide ranges show a difference only if their nearer ends are a margin apart" {
  expect shift_by_margin(between(10, 50), between(40, 100), 5) == :no_difference_shown
  expect shift_by_margin(between(40, 100), between(10, 50), 5) == :no_difference_shown
  expect shift_by_margin(between(0, 50), between(50, 100), 5) == :no_difference_shown
  expect shift_by_margin(between(10, 50), between(75, 100), 25) == :raises
  expect shift_by_margin(between(75, 100), between(10, 50), 25) == :lowers
  expect shift_by_margin(between(10, 50), between(75, 100), 26) == :no_difference_shown
  expect shift_by_margin(between(75, 100), between(10, 50), 26) == :no_difference_shown
  expect shift_by_margin(between(10, 50), between(60, 100), 50) == :no_difference_shown
}

test "a narrow range goes by its end too, if the other is wide" {
  // Its figure is 75.0%, but it's just under that.
  narrow = Chance.range(Range.from_bounds(3 * whole / 4 - 1, rest: whole / 4))
  expect shift_by_margin(between(10, 50), narrow, 25) == :no_difference_shown
  expect shift_by_margin(between(10, 50), narrow, 24) == :raises
  expect shift_by_margin(between(50, 50), narrow, 25) == :raises
}

test "a share shows no difference from a range, on either side" {
  // A share of fewer runs has no figure, so it would pass even if a margin went by figures alone.
  share = Chance.sampled(Share { count: 90, runs: 100 })
  expect share.figure() == 900

  range = each(between(0, 0), between(100, 100), between(10, 50))
  expect shift_by_margin(share, range, 5) == :no_difference_shown
  expect shift_by_margin(range, share, 5) == :no_difference_shown
}
