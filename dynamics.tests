import ./inner_helpers { toggle_dynamics }

test "nodes that update together all read the state from before" {
  expect toggle_dynamics(:together).reachable([false, false]) == [[false, false], [true, true]]
}

test "nodes that update one at a time can go in either order" {
  expect toggle_dynamics(:one_at_a_time).reachable([false, false])
    == [[false, false], [true, false], [false, true]]
}

test "a steady state has no turns, and leads nowhere" {
  dynamics = toggle_dynamics(each(Update.all))
  expect dynamics.turns([true, false]).is_empty()
  expect dynamics.reachable([true, false]) == [[true, false]]
}

test "a held node ignores its rule" {
  dynamics = toggle_dynamics(each(Update.all), [Hold.on("a")])
  expect dynamics.reachable([true, true]) == [[true, true], [true, false]]
}

test "a route starts with its holds applied" {
  dynamics = toggle_dynamics(:one_at_a_time, [Hold.off("a")])
  expect dynamics.route([true, false], [0, 1]) == [[false, false], [false, false], [false, true]]
}

test "a hold can be repeated, but not contradicted or misnamed" {
  expect toggle_dynamics(:together, [Hold.on("b"), Hold.on("b")]).held == [none, true]
  expect toggle_dynamics(:together, [Hold.on("b"), Hold.off("b")]) fails :held_both_ways("b")
  expect toggle_dynamics(:together, [Hold.on("c")]) fails :unknown_node("c")
}
