// Finds final patterns by runs from random starting states, for a network that's over the budget.

part proofs/sampling

import random { Rng }
import ./dynamics { Dynamics }
import ./findings { Finding, are_patterns }
import ./reach { is_pattern, leads_to }
import ./reports { Sample }
import ./rules { State, agrees }
import ./runs

// Makes runs until they've explored as many states as the budget allows.
pub fn explore(
  dynamics: Dynamics,
  fixed: [Bool?],
  budget: Size,
  seed: Int,
) -> (List<Finding>, Sample) {
  claim result.0.sum(finding => finding.count) + result.1.unfinished == result.1.runs
  claim result.1.explored == budget and runs.Search.visit.calls.size == budget
  claim Dynamics.turns.calls.size <= 2 * budget
  claim are_patterns(dynamics, fixed, result.0)

  // Each run is counted for the pattern that it ended in.
  claim result.1.runs == runs.run.calls.size
  claim every finding in result.0 {
    finding.count == runs_into(dynamics, finding.entry(dynamics), runs.run.calls)
  }

  var rng = random.new(seed), sample = Sample { runs: 0, unfinished: 0, explored: 0 }
  var findings = List<Finding>(), known = Map<State, Size>()
  while sample.explored < budget {
    invariant findings.sum(finding => finding.count) + sample.unfinished == sample.runs
    invariant runs.Search.visit.calls.size == sample.explored
    invariant Dynamics.turns.calls.size <= 2 * sample.explored
    invariant sample.runs == runs.run.calls.size
    invariant are_patterns(dynamics, fixed, findings) and is_index(dynamics, known, findings)
    invariant every call in runs.run.calls {
      call.result is some(run) and (run.ending is :unfinished or known.has(run.last))
    }

    invariant every finding in findings {
      finding.count == runs_into(dynamics, finding.entry(dynamics), runs.run.calls)
    }

    // A run gets half of what's left, so that one huge pattern can't hide all the others.
    limit = (budget - sample.explored).ceil_div(2)
    start = random_start(fixed, edit rng)
    spec earlier = runs.run.calls
    run = runs.run(dynamics, start, limit, known, edit rng)
    sample.runs += 1
    sample.explored += run.explored
    spec before = findings
    spec was_known = known
    spec last: State = run.last
    prove every state: State {
      runs_into(dynamics, state, runs.run.calls)
        == runs_into(dynamics, state, earlier)
          + Int(run.ending is not :unfinished and leads_to(dynamics, state, last))
    }

    match take run.ending {
      :unfinished => sample.unfinished += 1
      :known(pattern) => {
        findings[pattern].count += 1
        proof ignores_counts(dynamics, fixed, known, before, findings)
        prove every at, finding in findings {
          leads_to(dynamics, finding.entry(dynamics), last) == (at == pattern)
        }
      }
      :arrived(arrival) => {
        spec states = arrival.states
        remember(edit known, arrival.states, findings.size)
        findings.push(Finding { start, turns: arrival.turns, count: 1 })
        proof adds_pattern(dynamics, fixed, was_known, known, before, findings[before.size], states)
        prove runs_into(dynamics, last, earlier) == 0
        prove findings == before + [findings[before.size]]
        prove every at, finding in findings {
          leads_to(dynamics, finding.entry(dynamics), last) == (at == before.size)
        }
      }
    }
  }

  (findings, sample)
}

pub fn random_start(fixed: [Bool?], edit rng: Rng) -> State {
  claim agrees(result, fixed)

  var start = State()
  for value in fixed { start.push(value else rng.chance(0.5)) }
  start
}

pub fn remember(edit known: Map<State, Size>, states: [State], pattern: Size) {
  claim every state: State {
    known.get(state) == if states.has(state) { pattern } else { (old known).get(state) }
  }

  for state in states { known[state] = pattern }
}

// How many of these runs finished in the pattern that has this state.
pub spec fn runs_into(dynamics: Dynamics, state: [Bool], calls: [CallOf<runs.run>]) -> Int {
  calls.count(
    call => call.result is some(run)
      and run.ending is not :unfinished
      and leads_to(dynamics, state, run.last)
  )
}
