// Samples with too few runs to give a figure.

import settle { Budget, Goal, Hold, Network, Node, Options, Ranking, Share, Start }
import ./examples { faders, flippers, gated_flippers, numbered, switches }
import ./helpers { all_unknown, marks, one_at_a_time }

const g_on = Goal { on: ["g"] }

// g copies the switch s. The other nodes make a large pattern, which is costly for a run to find.
fn copier_with(others: [Node]) -> Network {
  Network.new(switches(["s"]) + [Node.threshold("g", [("s", 1)], 1)] + others + faders(20))
}

test "a hold with too few runs has no figure, and comes after one that has" {
  gated = gated_flippers("s", numbered(15))
  holds = [Hold.on("s"), Hold.off("s")]
  expect "{settle.rank_holds(copier_with(gated), one_at_a_time, all_unknown, g_on, holds)}" == """
    Chance of the goal with no hold added: too few runs to tell (0 of 20 sampled runs)
    - A sample of 20 runs (12 unfinished). Patterns may be missing.
    Holding s off: 0.0% (0 of 5,252 sampled runs), no difference shown
    - A sample of 5,252 runs (0 unfinished). Patterns may be missing.
    Holding s on: too few runs to tell (0 of 17 sampled runs), no difference shown
    - A sample of 17 runs (17 unfinished). Patterns may be missing.
    """
}

test "two runs give no figure for a goal or a pattern, and a larger budget does" {
  network = copier_with(flippers(numbered(14)))
  baseline = settle.rank_holds(network, one_at_a_time, all_unknown, g_on, []).baseline
  expect "{baseline.chance}" == "too few runs to tell (0 of 2 sampled runs)"
  expect baseline.forecast.patterns.size == 1
  expect "{baseline.forecast}".lines()[1]
    .starts_with("- too few runs to tell (1 of 2 sampled runs): cycles through 16,384 states")

  larger = Options { ..one_at_a_time, budget: 200_000 }
  expect "{settle.rank_holds(network, larger, all_unknown, g_on, []).baseline.chance}"
    == "50.4% (344 of 683 sampled runs)"
}

// Nothing ever changes, so each run costs one state.
fn switch_ranking(budget: Budget) -> Ranking {
  settle.rank_holds(
    Network.new(switches(["z"] + List.filled_by(7, at => "a{at + 1}"))),
    Options { ..one_at_a_time, budget },
    Start { off: ["z"], rest: :unknown },
    Goal { on: ["a1"] },
    [Hold.on("z"), Hold.off("a1"), Hold.off("z"), Hold.on("a1")],
  )
}

test "100 runs are just enough for a figure" {
  ranking = switch_ranking(100)
  sampled = "49.0% (49 of 100 sampled runs)"
  expect ranking.holds.map(entry => "{entry.chance}")
    == ["exactly 100%", sampled, sampled, "exactly 0%"]
  expect marks(ranking.holds) == "a1 on -, z on -, z off -, a1 off -"
  expect ranking.with_margin(5).holds == ranking.holds
}

test "99 runs are too few, but a caller can still read their share" {
  ranking = switch_ranking(99)
  sampled = "too few runs to tell (48 of 99 sampled runs)"
  expect ranking.holds.map(entry => "{entry.chance}")
    == ["exactly 100%", "exactly 0%", sampled, sampled]
  expect marks(ranking.holds) == "a1 on -, a1 off -, z on -, z off -"
  expect ranking.with_margin(5).holds == ranking.holds
  expect ranking.holds[2].chance is :sampled(share)
    and share == Share { count: 48, runs: 99 }
    and share.fraction() == 48.0 / 99.0
}
