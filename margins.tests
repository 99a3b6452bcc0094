import ./chances { Share }
import ./inner_helpers { between_millionths }

test "wide ranges show a difference only if their nearer ends are a margin apart" {
  low = between_millionths(100_000, 500_000)
  overlapping = between_millionths(400_000, 1_000_000)
  expect shift_by_margin(low, overlapping, 5) == :no_difference_shown
  expect shift_by_margin(overlapping, low, 5) == :no_difference_shown

  halves = [between_millionths(0, 500_000), between_millionths(500_000, 1_000_000)]
  expect shift_by_margin(halves[0], halves[1], 5) == :no_difference_shown

  high = between_millionths(750_000, 1_000_000)
  expect shift_by_margin(low, high, 25) == :raises
  expect shift_by_margin(high, low, 25) == :lowers
  expect shift_by_margin(low, high, 26) == :no_difference_shown
  expect shift_by_margin(high, low, 26) == :no_difference_shown
  expect shift_by_margin(low, between_millionths(600_000, 1_000_000), 50) == :no_difference_shown
}

test "a narrow range goes by its end too, if the other is wide" {
  // Its figure is 75.0%, but it's just under that.
  narrow = Chance.range(Range.from_bounds(3 * whole / 4 - 1, rest: whole / 4))
  expect shift_by_margin(between_millionths(100_000, 500_000), narrow, 25) == :no_difference_shown
  expect shift_by_margin(between_millionths(100_000, 500_000), narrow, 24) == :raises
  expect shift_by_margin(between_millionths(500_000, 500_000), narrow, 25) == :raises
}

test "a share shows no difference from a range, on either side" {
  // A share of fewer runs has no figure, so it would pass even if a margin went by figures alone.
  share = Chance.sampled(Share { count: 90, runs: 100 })
  expect share.figure() == 900

  range = each(
    between_millionths(0, 0),
    between_millionths(1_000_000, 1_000_000),
    between_millionths(100_000, 500_000),
  )
  expect shift_by_margin(share, range, 5) == :no_difference_shown
  expect shift_by_margin(range, share, 5) == :no_difference_shown
}
