// Samples a forecast, by runs that take plain random updates.
//
// A run in runs.stet avoids the states that it has been in, which would skew a forecast's shares.
// Here those runs only look around from where a walk is, and never move it.

import random { Rng }
import ./dynamics { Dynamics }
import ./reports { Finding, Sample }
import ./rules { State }
import ./runs { Arrival, Ending }
import ./sampling { random_start, remember }

// Makes walks from random starting states, within the budget. `start` has none for an unknown node.
pub fn sample(
  dynamics: Dynamics,
  start: [Bool?],
  budget: Size,
  seed: Int,
) -> (List<Finding>, Sample) {
  var rng = random.new(seed), sample = Sample { runs: 0, unfinished: 0, explored: 0 }
  var findings = List<Finding>(), known = Map<State, Size>(), longest: Size = 1

  // A walk gets half of what's left, so that one huge pattern can't hide all the others. It never
  // gets less than a finished one has needed, or the last few would drag every share down.
  while budget - sample.explored >= longest {
    limit = max((budget - sample.explored).ceil_div(2), longest)
    first = random_start(start, edit rng)
    (ending, explored) = walk(dynamics, first, limit, known, edit rng)
    sample.runs += 1
    sample.explored += explored
    if ending is not :unfinished { longest = max(longest, explored) }
    match take ending {
      :unfinished => sample.unfinished += 1
      :known(pattern) => findings[pattern].count += 1
      :arrived(arrival) => {
        remember(edit known, arrival.states, findings.size)
        findings.push(Finding { start: first, turns: arrival.turns, count: 1 })
      }
    }
  }

  (findings, sample)
}

// Returns where a walk ends, and how many states it was in or searched, which is at most `limit`.
// It picks evenly among the updates that change the state, since any other would only delay that.
fn walk(
  dynamics: Dynamics,
  start: State,
  limit: Size,
  known: Map<State, Size>,
  edit rng: Rng,
) -> (Ending, Size) {
  require limit >= 1

  var path = Path { states: Set.of([start]), turns: [] }, state = copy start
  var walked: Size = 1, searched: Size = 0, is_back = false
  loop {
    if known.get(state) is some(pattern) { return (:known(pattern), walked + searched) }
    turns = dynamics.turns(state)
    if turns.is_empty() {
      return (:arrived(path.into_arrival([state])), walked + searched)
    }

    // A walk that comes back on itself may be in a pattern. The searches grow with the walk, so
    // that they find a large pattern in the end, but can't crowd the walk out.
    if is_back and walked > searched and walked + searched < limit {
      room = min(4 * walked, limit - walked - searched)
      search = runs.run(dynamics, state, room, known, edit rng)
      searched += search.explored
      if search.ending is :arrived(found) and found.turns.is_empty() {
        return (:arrived(path.into_arrival(found.states)), walked + searched)
      }
    }

    if walked + searched == limit { return (:unfinished, limit) }
    turn = turns[rng.below(turns.size)]
    state = dynamics.after(state, turn)
    is_back = path.states.has(state)
    path.add(turn, state)
    walked += 1
  }
}

// A walk without its loops. Each turn leads from one of the states to the next.
type Path { states: Set<State>, turns: List<Size> }

fn Path.add(edit self, turn: Size, state: State) {
  if @states.position(state) is some(at) {
    while @turns.size > at {
      @states.swap_remove(copy @states.key_at(@turns.size))
      _ = @turns.pop()
    }
  } else {
    @states.put(state)
    @turns.push(turn)
  }
}

// Cuts the path where it first enters the pattern that has its last state.
fn Path.into_arrival(take self, pattern: [State]) -> Arrival {
  var entry = @turns.size
  for state in pattern {
    if @states.position(state) is some(at) { entry = min(entry, at) }
  }

  Arrival { states: pattern, turns: @turns[..entry] }
}
