import ./inner_helpers { between_millionths }

test "a narrow range is shown by its figure, and only a certainty as 0% or 100%" {
  expect "{between_millionths(333_300, 333_390)}" == "33.3%"
  expect "{between_millionths(62_500, 62_500)}" == "6.3%"
  expect "{between_millionths(0, 0)}" == "exactly 0%"
  expect "{between_millionths(0, 1)}" == "under 0.1%"
  expect "{between_millionths(999_999, 1_000_000)}" == "over 99.9%"
  expect "{between_millionths(1_000_000, 1_000_000)}" == "exactly 100%"
}

test "a narrow range that includes a halfway point is rounded up, and a wide one isn't" {
  expect "{between_millionths(62_410, 62_500)}" == "6.3%"
  expect "{between_millionths(62_410, 62_499)}" == "6.2%"
  expect "{between_millionths(420, 510)}" == "0.1%"
  expect "{between_millionths(999_420, 999_510)}" == "over 99.9%"
  expect between_millionths(62_399, 62_500).figure() == 62
}

test "a wide range is shown by its ends, rounded outward" {
  expect "{between_millionths(123_900, 456_100)}" == "12.3% to 45.7%"
  expect "{between_millionths(500_000, 500_101)}" == "50.0% to 50.1%"
  expect "{between_millionths(0, 1_000_000)}" == "0.0% to 100.0%"
}

test "two ranges are equal just if both their ends are" {
  expect between_millionths(1, 3) == between_millionths(1, 3)
  expect between_millionths(1, 3) != between_millionths(2, 3)
    and between_millionths(1, 3) != between_millionths(1, 2)
}

test "a share says that it's sampled" {
  expect "{Chance.sampled(Share { count: 2_000, runs: 3_000 })}"
    == "66.7% (2,000 of 3,000 sampled runs)"
  expect "{Chance.sampled(Share { count: 0, runs: 100 })}" == "0.0% (0 of 100 sampled runs)"
  expect "{Chance.sampled(Share { count: 0, runs: 1 })}"
    == "too few runs to tell (0 of 1 sampled run)"
}

type SmallCount = Int where 0 <= it <= 120

test "a share is printed as a percentage just if it has 100 runs" (
  count: SmallCount,
  rest: SmallCount,
) {
  runs = max(count + rest, 1)
  expect "{Chance.sampled(Share { count, runs })}".contains("%") == (runs >= 100)
}
