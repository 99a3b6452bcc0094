// Rankings that are given a margin.

import settle {
  Goal, Hold, Margin, Network, Node, Options, RankedHold, Ranking, Shift, Start, Update,
}
import ./examples { faders, first_on, p_on, race, race_and_switch, switches, toggle, tug_of_war }
import ./helpers { SmallBudget, all_off, figure, is_about, marks, one_at_a_time }
import ./model { Model }

test "a larger margin marks fewer holds, in the same order" {
  ranking = settle.rank_every_hold(race_and_switch(), one_at_a_time, all_off, p_on)
  expect marks(ranking.with_margin(33).holds)
    == "x on raises, q off raises, z off -, z on -, x off lowers, q on lowers"
  expect marks(ranking.with_margin(each(34, 66)).holds)
    == "x on raises, q off raises, z off -, z on -, x off -, q on -"
  expect marks(ranking.with_margin(67).holds) == "x on -, q off -, z off -, z on -, x off -, q on -"
}

// The chance is 75% with no hold added, 100% with b off and 0% with b on.
fn toggle_ranking() -> Ranking {
  start = Start { on: ["a"], rest: :unknown }
  settle.rank_every_hold(toggle(), one_at_a_time, start, Goal { on: ["a"] })
}

test "a difference of exactly the margin counts" {
  ranking = toggle_ranking()
  expect marks(ranking.with_margin(25).holds) == "b off raises, b on lowers"
  expect marks(ranking.with_margin(each(26, 75)).holds) == "b off -, b on lowers"
  expect marks(ranking.with_margin(76).holds) == "b off -, b on -"
}

test "the text ends with the margin, if there is one" {
  expect "{toggle_ranking().with_margin(26)}" == """
    Chance of the goal with no hold added: 75.0%
    Holding b off: exactly 100%, no difference shown
    Holding b on: exactly 0%, lowers
    Margin: 26 percentage points.
    """
  expect "{toggle_ranking()}" == """
    Chance of the goal with no hold added: 75.0%
    Holding b off: exactly 100%, raises
    Holding b on: exactly 0%, lowers
    """
}

// Each stage turns on after the one before it, unless stop turns on first. The goal is the last
// stage, whose chance is 2^-size.
fn relay_ranking(size: Size, holds: [Hold]) -> Ranking {
  stages = List.filled_by(size, at => {
    own = "r{at + 1}"
    if at == 0 {
      return Node.tabulate(own, [own, "stop"], on => on[0] or not on[1])
    }

    Node.tabulate(own, [own, "r{at}", "stop"], on => on[0] or (on[1] and not on[2]))
  })

  network = Network.new([Node.truth_table("stop", [], [true])] + stages)
  settle.rank_holds(network, one_at_a_time, all_off, Goal { on: ["r{size}"] }, holds)
}

test "a margin of 1 leaves out differences of under a point" {
  ranking = relay_ranking(7, [Hold.on("stop"), Hold.on("r1"), Hold.on("r2")])
  expect "{ranking}" == """
    Chance of the goal with no hold added: 0.8%
    Holding r2 on: 3.1%, raises
    Holding r1 on: 1.6%, raises
    Holding stop on: exactly 0%, lowers
    """
  expect "{ranking.with_margin(1)}" == """
    Chance of the goal with no hold added: 0.8%
    Holding r2 on: 3.1%, raises
    Holding r1 on: 1.6%, no difference shown
    Holding stop on: exactly 0%, no difference shown
    Margin: 1 percentage point.
    """
}

test "a margin goes by the rounded figures" {
  ranking = relay_ranking(12, [Hold.off("stop"), Hold.on("r11")])
  expect is_about(ranking.baseline.chance, 1.0 / 4_096.0)
  expect marks(ranking.with_margin(100).holds) == "stop off raises, r11 on -"
  expect marks(ranking.with_margin(50).holds) == "stop off raises, r11 on raises"
}

test "a margin from outside is checked" {
  expect Margin.of(each(0, -1, 101)) is none
  expect Margin.of(1) == 1 and Margin.of(100) == 100
}

test "a sample shows no difference, however far apart the figures are" {
  network = Network.new(race() + faders(20))
  start = Start { off: ["x", "p", "q"], rest: :unknown }
  ranking = settle.rank_holds(network, one_at_a_time, start, p_on, [Hold.on("x"), Hold.on("q")])
  expect ranking.baseline.chance is :sampled(before) and before.fraction().is_near(1.0 / 3.0, 0.03)
  expect ranking.holds[0].chance is :sampled(after) and after.fraction() > 0.99
  expect marks(ranking.with_margin(5).holds) == "x on -, q on -"
  expect "{ranking.with_margin(5)}" == "{ranking}\nMargin: 5 percentage points."
}

test "a wide range is marked only if its nearer end is the margin away" {
  set_time_limit(120s)
  (goal, holds) = (Goal { on: ["n0"] }, [Hold.off("n0"), Hold.on("n0")])
  ranking = settle.rank_holds(tug_of_war(2_000), one_at_a_time, first_on(598), goal, holds)
  expect "{ranking.baseline.chance}" == "27.5% to 33.4%"  // The true chance is 29.9%.
  expect ranking.holds.map(entry => "{entry.chance}") == ["exactly 100%", "exactly 0%"]
  expect marks(ranking.holds) == "n0 on raises, n0 off lowers"
  expect marks(ranking.with_margin(27).holds) == "n0 on raises, n0 off lowers"
  for margin in [28, 30, 66] {
    expect marks(ranking.with_margin(margin).holds) == "n0 on raises, n0 off -"
  }

  expect marks(ranking.with_margin(67).holds) == "n0 on -, n0 off -"
}

test "a caller can still take a ranking apart by its two fields" {
  Ranking { baseline, holds } = toggle_ranking()
  expect is_about(baseline.chance, 0.75) and marks(holds) == "b off raises, b on lowers"
}

test "every margin agrees with the model" (seed: Int, update: Update, budget: SmallBudget) {
  model = Model.random_mixed(seed, update)
  (start, starts) = model.random_start(seed)
  options = Options { ..model.options(), budget, seed }
  ranking = settle.rank_every_hold(model.network(), options, start, Goal { on: ["n0"] })
  truth = model.chance_of(starts, 0, true)
  true_gains = ranking.holds.map(entry => {
    node = model.network().names.find(entry.hold.node) else panic("it's a node")
    var held = copy model
    held.held[node] = entry.hold.is_on
    100.0 * (held.chance_of(held.random_start(seed).1, 0, true) - truth)
  })

  for margin in 1..=100 {
    marked = ranking.with_margin(margin)
    expect marked.baseline == ranking.baseline and marked.holds.size == ranking.holds.size
    for at, entry in ranking.holds {
      shift: Shift = match (ranking.baseline.chance, entry.chance) {
        (:range(before), :range(after)) if figure(after) >= figure(before) + F64(10 * margin) =>
          :raises
        (:range(before), :range(after)) if figure(after) <= figure(before) - F64(10 * margin) =>
          :lowers
        else => :no_difference_shown
      }

      expect marked.holds[at] == RankedHold { ..entry, shift }

      // A figure is at most 0.05 points under its true chance, or 0.05 + 0.01 over.
      if shift is :raises { expect true_gains[at] >= F64(margin) - 0.11 }
      if shift is :lowers { expect true_gains[at] <= 0.11 - F64(margin) }
    }
  }
}

test "a sample that has a figure shows no difference from a range" {
  // With s held on, the start reaches 2,048 states, and each run costs 12.
  copiers = List.filled_by(11, at => Node.threshold("c{at + 1}", [("s", 1)], 1))
  (network, goal) = (Network.new(switches(["s"]) + copiers), Goal { on: ["c1"] })
  options = Options { ..one_at_a_time, budget: 2_000 }
  expect "{settle.rank_holds(network, options, all_off, goal, [Hold.on("s")]).with_margin(5)}"
    == """
      Chance of the goal with no hold added: exactly 0%
      Holding s on: 100.0% (166 of 166 sampled runs), no difference shown
      - A sample of 166 runs (0 unfinished). Patterns may be missing.
      Margin: 5 percentage points.
      """
}

test "a ranking with no holds to try has just its baseline and its margin" {
  ranking = settle.rank_every_hold(toggle(), one_at_a_time, all_off, Goal { on: ["a"], off: ["b"] })
  expect "{ranking.with_margin(5)}" == """
    Chance of the goal with no hold added: 50.0%
    Margin: 5 percentage points.
    """
}
