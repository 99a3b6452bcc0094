import random
import settle { Goal, GoalError, Hold, Network, Node, Options, Ranking, Shift, Start, Update }
import ./examples { faders, numbered, p_on, race, race_and_switch, switches, toggle }
import ./helpers { SmallBudget, all_off, all_unknown, figure, is_about, one_at_a_time, together }
import ./model { Model }

fn expect_order(ranking: Ranking, expected: [(Hold, F64, Shift)]) {
  expect ranking.holds.map(entry => (entry.hold, entry.shift))
    == expected.map(((hold, _, shift)) => (hold, shift))
  for at, entry in ranking.holds { expect is_about(entry.chance, expected[at].1) }
}

test "holds are listed highest first, and ties stay in the order tried" {
  ranking = settle.rank_every_hold(race_and_switch(), one_at_a_time, all_off, p_on)
  expect is_about(ranking.baseline.chance, 1.0 / 3.0)
  expect_order(ranking, [
    (Hold.on("x"), 1.0, :raises),
    (Hold.off("q"), 1.0, :raises),
    (Hold.off("z"), 1.0 / 3.0, :no_difference_shown),
    (Hold.on("z"), 1.0 / 3.0, :no_difference_shown),
    (Hold.off("x"), 0.0, :lowers),
    (Hold.on("q"), 0.0, :lowers),
  ])

  expect "{ranking}" == """
    Chance of the goal with no hold added: 33.3%
    Holding x on: exactly 100%, raises
    Holding q off: exactly 100%, raises
    Holding z off: 33.3%, no difference shown
    Holding z on: 33.3%, no difference shown
    Holding x off: exactly 0%, lowers
    Holding q on: exactly 0%, lowers
    """
}

test "a hold that's listed twice is ranked twice" {
  (start, goal) = (Start { on: ["a"], rest: :unknown }, Goal { on: ["a"] })
  holds = [Hold.on("b"), Hold.off("b"), Hold.on("b"), Hold.off("b")]
  expect "{settle.rank_holds(toggle(), one_at_a_time, start, goal, holds)}" == """
    Chance of the goal with no hold added: 75.0%
    Holding b off: exactly 100%, raises
    Holding b off: exactly 100%, raises
    Holding b on: exactly 0%, lowers
    Holding b on: exactly 0%, lowers
    """
}

test "a cycle in which the goal's node varies doesn't meet it" {
  ranking = settle.rank_every_hold(toggle(), together, all_off, Goal { on: ["a"] })
  expect is_about(ranking.baseline.chance, 0.0)
  expect_order(ranking, [(Hold.off("b"), 1.0, :raises), (Hold.on("b"), 0.0, :no_difference_shown)])
  expect is_about(
    settle.rank_holds(toggle(), together, all_off, Goal { off: ["a"] }, []).baseline.chance,
    0.0,
  )
}

test "a goal that every pattern meets is certain, though the patterns aren't" {
  goal = each(Goal { off: ["x"] }, Goal {})
  expect is_about(
    settle.rank_holds(race_and_switch(), one_at_a_time, all_off, goal, []).baseline.chance,
    1.0,
  )
}

test "chances that round to the same 0.1% are a tie, though one raises and one lowers" {
  // p turns on if all 12 switches are, which they are in 1 start of 4,096.
  names = numbered(12)
  network =
    Network.new(switches(names) + [Node.threshold("p", names.map(name => (name[..], 1)), 12)])
  holds = [Hold.off("n0"), Hold.on("n0"), Hold.on("p")]
  expect_order(settle.rank_holds(network, together, all_unknown, p_on, holds), [
    (Hold.on("p"), 1.0, :raises),
    (Hold.off("n0"), 0.0, :lowers),
    (Hold.on("n0"), 1.0 / 2_048.0, :raises),
  ])
}

test "a sample shows no difference, and says that it's one" {
  start = Start { off: ["x", "p", "q"], rest: :unknown }
  ranking =
    settle.rank_holds(Network.new(race() + faders(20)), one_at_a_time, start, p_on, [Hold.on("x")])
  expect ranking.baseline.chance is :sampled(before) and before.fraction().is_near(1.0 / 3.0, 0.03)
  expect ranking.holds[0].chance is :sampled(after) and after.fraction() > 0.99
  expect ranking.holds[0].shift == :no_difference_shown

  lines = "{ranking}".lines().map(line => Text(line))
  expect lines.size == 4 and lines[0].ends_with(" sampled runs)")
  expect lines[2].ends_with(" sampled runs), no difference shown")
  expect [lines[1], lines[3]].all(
    line => line.starts_with("- A sample of ") and line.ends_with("Patterns may be missing.")
  )
}

test "every hold leaves out the nodes that are held or in the goal" {
  options = Options { ..one_at_a_time, holds: [Hold.off("x")] }
  ranking =
    settle.rank_every_hold(race_and_switch(), options, all_off, Goal { on: ["p"], off: ["q"] })
  expect ranking.holds.map(entry => entry.hold) == [Hold.off("z"), Hold.on("z")]
}

const b_on = Options { ..together, holds: [Hold.on("b")] }

fn refusal(start: Start, goal: Goal, holds: [Hold], options: Options = b_on) -> Text {
  "{settle.rank_holds(toggle(), options, start, goal, holds)}" catch e { "{e}" }
}

test "a bad start, goal or hold fails with an error that names the node" {
  expect settle.rank_every_hold(toggle(), together, all_off, Goal {
    on: ["c"],
  }) fails GoalError.unknown_node("c")

  expect refusal(all_off, Goal { off: ["c"] }, []) == "the goal names c, which isn't a node"
  expect refusal(all_off, Goal { on: ["a"], off: ["a"] }, []) == "the goal has a both on and off"
  expect refusal(Start { on: ["c"], rest: :off }, Goal {}, [])
    == "the start names c, which isn't a node"
  expect refusal(all_off, Goal {}, [Hold.on("c")]) == "can't hold c, which isn't a node"
  expect refusal(all_off, Goal {}, [Hold.off("b")]) == "can't hold b both on and off"
}

test "mistakes are reported in order: the goal, the options, the start and then a listed hold" {
  (goal, options) = (Goal { on: ["y"] }, Options { ..one_at_a_time, holds: [Hold.on("z")] })
  (start, holds) = (Start { on: ["x"], rest: :off }, [Hold.on("w")])
  a_on = Goal { on: ["a"] }
  expect refusal(start, goal, holds, options) == "the goal names y, which isn't a node"
  expect refusal(start, a_on, holds, options) == "can't hold z, which isn't a node"
  expect refusal(start, a_on, holds, one_at_a_time) == "the start names x, which isn't a node"
  expect refusal(all_off, a_on, holds, one_at_a_time) == "can't hold w, which isn't a node"
}

test "a ranking agrees with the model" (seed: Int, update: Update, budget: SmallBudget) {
  model = Model.random_mixed(seed, update)
  var rng = random.stream(seed, 2)
  (node, is_on) = (rng.below(min(model.held.size, 3)), rng.chance(0.5))
  goal = if is_on { Goal { on: ["n{node}"] } } else { Goal { off: ["n{node}"] } }
  (start, starts) = model.random_start(seed)
  options = Options { ..model.options(), budget, seed }
  ranking = settle.rank_every_hold(model.network(), options, start, goal)
  expect ranking.baseline.forecast == settle.forecast(model.network(), options, start)
  expect ranking.holds.size
    == 2 * (model.held.count(value => value is none) - Int(model.held[node] is none))

  truth = model.chance_of(starts, node, is_on)
  if ranking.baseline.chance is :range(range) {
    expect range.low() - 1e-12 <= truth <= range.high() + 1e-12 and range.is_narrow()
  }

  var previous = (1_001.0, 0)
  for entry in ranking.holds {
    held_node = model.network().names.find(entry.hold.node) else panic("it's a node")
    var held = copy model
    held.held[held_node] = entry.hold.is_on
    expect entry.forecast
      == settle.forecast(model.network(), Options { ..held.options(), budget, seed }, start)

    held_truth = held.chance_of(held.random_start(seed).1, node, is_on)
    tenths = match entry.chance {
      :range(range) => {
        expect range.low() - 1e-12 <= held_truth <= range.high() + 1e-12 and range.is_narrow()
        figure(range)
      }
      :sampled(share) => {
        expect share.count == entry.forecast.patterns.sum(pattern => match pattern.chance {
          :sampled(own) if pattern.states.all(state => state[node] == is_on) => own.count
          else => 0
        })

        if share.runs < 100 { -1.0 } else { F64(1_000 * share.count) / F64(share.runs) }
      }
    }

    is_sampled = entry.chance is :sampled(_) or ranking.baseline.chance is :sampled(_)
    expect match entry.shift {
      :raises => not is_sampled and held_truth > truth
      :lowers => not is_sampled and held_truth < truth
      :no_difference_shown => is_sampled or held_truth.is_near(truth, 0.0002)
    }

    place = (tenths.round(), -(2 * held_node + Int(entry.hold.is_on)))
    expect place < previous
    previous = place
  }
}
