test "each pattern gets the starts that end only there, and the others are undecided" {
  expect count_starts([:undecided, :ends_in(0), :ends_in(1), :undecided], 2) == ([1, 1], 2)
}
