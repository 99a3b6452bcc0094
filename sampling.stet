// Finds final patterns by runs from random starting states, for a network that's over the budget.

import random
import ./dynamics { Dynamics }
import ./reports { Finding, Sample }
import ./rules { State }
import ./runs

// Makes runs until they've explored as many states as the budget allows.
pub fn explore(
  dynamics: Dynamics,
  fixed: [Bool?],
  budget: Size,
  seed: Int,
) -> (List<Finding>, Sample) {
  claim result.0.sum(finding => finding.count) + result.1.unfinished == result.1.runs
  claim result.1.explored == budget and runs.Search.visit.calls.size == budget
  claim Dynamics.turns.calls.size <= 2 * budget

  var rng = random.new(seed), sample = Sample { runs: 0, unfinished: 0, explored: 0 }
  var findings = List<Finding>(), known = Map<State, Size>()
  while sample.explored < budget {
    invariant findings.sum(finding => finding.count) + sample.unfinished == sample.runs
    invariant runs.Search.visit.calls.size == sample.explored
    invariant Dynamics.turns.calls.size <= 2 * sample.explored

    // A run gets half of what's left, so that one huge pattern can't hide all the others.
    limit = (budget - sample.explored).ceil_div(2)
    start = fixed.map(value => value else rng.chance(0.5))
    run = runs.run(dynamics, start, limit, known, edit rng)
    sample.runs += 1
    sample.explored += run.explored
    match take run.ending {
      :unfinished => sample.unfinished += 1
      :known(pattern) => findings[pattern].count += 1
      :arrived(arrival) => {
        for state in arrival.states { known[state] = findings.size }
        findings.push(Finding { start, turns: arrival.turns, count: 1 })
      }
    }
  }

  (findings, sample)
}
