import ./dynamics { Update }
import ./inner_helpers { dynamics_of }
import ./tests/model { Model }

type Limit = Int where 1 <= it <= 300

test "a sample finds only what its start can reach" (seed: Int, update: Update, budget: Limit) {
  model = Model.random(seed, update)
  dynamics = dynamics_of(model)
  (start, starts) = model.random_start(seed)
  (findings, run_counts, totals) =
    sample(dynamics, start.values(model.network(), dynamics), budget, seed)
  expect totals.explored <= budget and totals.runs >= 1
  expect run_counts.sum() + totals.unfinished == totals.runs

  var patterns = Set<List<State>>()
  for finding in findings {
    route = dynamics.route(finding.start, finding.turns)
    pattern = dynamics.reachable(route[route.size - 1]).sorted()
    expect starts.has(finding.start) and model.endings()[finding.start].has(pattern)
    expect patterns.add(pattern)

    // The route has no loop, and stops as soon as it's in the pattern.
    expect Set.of(route).size == route.size and route.count(state => pattern.has(state)) == 1
  }
}

// A fair draw is more than four standard deviations out about once in 16,000 times.
test "a sample's shares are the chances under plain random updates" {
  seed = each(0..30)
  model = if seed < 20 { Model.random_restless(seed) } else { Model.random(seed, :one_at_a_time) }
  dynamics = dynamics_of(model)
  (start, starts) = model.random_start(seed)
  (findings, run_counts, totals) =
    sample(dynamics, start.values(model.network(), dynamics), 100_000, seed)
  expect totals.runs >= 300 and totals.unfinished <= 3

  for pattern, chance in model.chances(starts) {
    var count = 0
    for at, finding in findings {
      route = dynamics.route(finding.start, finding.turns)
      if pattern.has(route[route.size - 1]) { count += run_counts[at] }
    }

    expected = chance * F64(totals.runs)
    spread = (expected * (1.0 - chance).abs()).sqrt()
    expect (F64(count) - expected).abs() <= 4.0 * spread + F64(totals.unfinished) + 1e-6
  }
}
