// Finds final patterns by runs from random starting states, for a network that's over the budget.
//
// samples.stet says how this differs from the sample of a forecast.

import random
import ./dynamics { Dynamics }
import ./findings { Finding, are_patterns }
import ./reach { leads_to }
import ./rules { State }
import ./runs
import ./samples { Sample, Tally, random_start }

// Makes runs until they've explored as many states as the budget allows. Returns each pattern that
// was found, and for each the number of runs that ended in it.
pub fn explore(
  dynamics: Dynamics,
  fixed: [Bool?],
  budget: Size,
  seed: Int,
) -> (List<Finding>, List<Size>, Sample) {
  claim result.1.size == result.0.size and result.1.sum() + result.2.unfinished == result.2.runs
  claim result.2.explored == budget and runs.Search.visit.calls.size == budget
  claim Dynamics.turns.calls.size <= 2 * budget
  claim are_patterns(dynamics, fixed, result.0)

  // Each run is counted for the pattern that it ended in.
  claim result.2.runs == runs.run.calls.size
  claim every at, finding in result.0 {
    result.1[at] == runs_into(dynamics, finding.entry(dynamics), runs.run.calls)
  }

  var rng = random.new(seed), tally = Tally.new(dynamics, fixed)
  while tally.sample.explored < budget {
    invariant tally.dynamics == dynamics and tally.fixed == fixed
    invariant runs.Search.visit.calls.size == tally.sample.explored
    invariant Dynamics.turns.calls.size <= 2 * tally.sample.explored
    invariant tally.sample.runs == runs.run.calls.size
    invariant every call in runs.run.calls {
      call.result is some(run) and (run.ending is :unfinished or tally.known.has(run.last))
    }

    invariant every at, finding in tally.findings {
      tally.run_counts[at] == runs_into(dynamics, finding.entry(dynamics), runs.run.calls)
    }

    // A run gets half of what's left, so that one huge pattern can't hide all the others.
    limit = (budget - tally.sample.explored).ceil_div(2)
    start = random_start(fixed, edit rng)
    spec earlier = runs.run.calls
    run = runs.run(dynamics, start, limit, tally.known, edit rng)
    spec before = tally
    spec last: State = run.last
    spec ending = run.ending
    prove every state: State {
      runs_into(dynamics, state, runs.run.calls)
        == runs_into(dynamics, state, earlier)
          + Int(run.ending is not :unfinished and leads_to(dynamics, state, last))
    }

    tally.add(start, take run.ending, run.explored)
    prove if ending is :arrived(_) {
      runs_into(dynamics, tally.findings[before.findings.size].entry(dynamics), earlier) == 0
    }
  }

  tally.finish()
}

// How many of these runs finished in the pattern that has this state.
pub spec fn runs_into(dynamics: Dynamics, state: [Bool], calls: [CallOf<runs.run>]) -> Int {
  calls.count(
    call => call.result is some(run)
      and run.ending is not :unfinished
      and leads_to(dynamics, state, run.last)
  )
}
