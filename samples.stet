// Keeps the tally of a sample's runs, for an exploration or a forecast.
//
// Each of those has its own loop, in sampling.stet and walks.stet, because they differ in two ways.
// An exploration looks for patterns, so its runs avoid the states that they've been in, and it
// spends all of its budget. A forecast estimates chances, so its runs take plain random updates,
// and it stops before the end of its budget would cut them short.

part proofs/samples

import random { Rng }
import ./dynamics { Dynamics }
import ./findings { Finding, are_patterns }
import ./reach { is_pattern, leads_to }
import ./rules { State, agrees }
import ./runs { Ending }

// The budget only allowed runs from some random starting states, so patterns may be missing. An
// unfinished run used up its share of the budget before it had found all of a pattern. `explored`
// adds up the states that each run was in.
pub data Sample { runs: Size, unfinished: Size, explored: Size }

internal fn Sample.summary(self) -> Text {
  "A sample of {@runs.with_noun("run", "runs")} ({@unfinished.with_commas()} unfinished). Patterns may be missing."
}

// The runs so far, whose starts all have the `fixed` values. For each finding, `run_counts` has the
// number that ended in its pattern. `known` gives each state of those patterns its finding's
// position, so that a later run can stop there.
pub type Tally {
  pub readonly dynamics: ProofOnly<Dynamics>,
  pub readonly fixed: ProofOnly<List<Bool?>>,
  pub readonly findings: List<Finding>,
  pub readonly run_counts: List<Size>,
  pub readonly known: Map<State, Size>,
  pub readonly sample: Sample,
}
  // Each run is counted once, for a pattern or as unfinished.
  claim @run_counts.size == @findings.size
    and @run_counts.sum() + @sample.unfinished == @sample.runs

  // `known` has just the states of the patterns found so far, so none is listed twice.
  claim are_patterns(@dynamics, @fixed, @findings) and is_index(@dynamics, @known, @findings)

pub fn Tally.new(dynamics: Dynamics, fixed: [Bool?]) -> Tally {
  Tally {
    dynamics: proof_only(dynamics),
    fixed: proof_only(fixed),
    findings: [],
    run_counts: [],
    known: Map(),
    sample: Sample { runs: 0, unfinished: 0, explored: 0 },
  }
}

// Counts a run from `start`, which was charged for `explored` states.
pub fn Tally.add(edit self, take start: State, take ending: Ending, explored: Size) {
  proved require agrees(start, @fixed)
    and if ending is :arrived(arrival) { arrival.is_new(@dynamics, start, @known) }

  claim @dynamics == old @dynamics and @fixed == old @fixed
  claim @sample.runs == old @sample.runs + 1 and @sample.explored == old @sample.explored + explored
  claim @is_after(old self, old ending)

  @sample.runs += 1
  @sample.explored += explored
  match take ending {
    :unfinished => @sample.unfinished += 1
    :known(pattern) => @run_counts[pattern] += 1
    :arrived(arrival) => {
      spec states = arrival.states
      remember(edit @known, arrival.states, @findings.size)
      @findings.push(Finding { start, turns: arrival.turns })
      @run_counts.push(1)
      proof adds_pattern(
        @dynamics,
        @fixed,
        old @known,
        @known,
        old @findings,
        @findings[@findings.size - 1],
        states,
      )
    }
  }
}

fn remember(edit known: Map<State, Size>, states: [State], pattern: Size) {
  claim every state: State {
    known.get(state) == if states.has(state) { pattern } else { (old known).get(state) }
  }

  for state in states { known[state] = pattern }
}

// Drops the known states, which may take far more memory than the rest.
pub fn Tally.finish(take self) -> (List<Finding>, List<Size>, Sample) {
  claim result.0 == old @findings and result.1 == old @run_counts and result.2 == old @sample

  (take @findings, take @run_counts, @sample)
}

// Draws a value for each node that isn't fixed.
pub fn random_start(fixed: [Bool?], edit rng: Rng) -> State {
  claim agrees(result, fixed)

  var start = State()
  for value in fixed { start.push(value else rng.chance(0.5)) }
  start
}
