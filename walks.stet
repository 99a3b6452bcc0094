// Samples a forecast, by runs that take plain random updates.
//
// A run in runs.stet avoids the states that it has been in, which would skew a forecast's shares.
// Here those runs only look around from where a walk is, and never move it.

part proofs/walks

import random { Rng }
import ./dynamics { Dynamics }
import ./findings { Finding, are_patterns }
import ./reach { is_pattern }
import ./rules { State }
import ./runs { Arrival, Ending }
import ./samples { Sample, Tally, random_start }

// Makes walks from random starting states, within the budget. `start` has none for an unknown node.
// Returns each pattern that was found, and for each the number of walks that ended in it.
pub fn sample(
  dynamics: Dynamics,
  start: [Bool?],
  budget: Size,
  seed: Int,
) -> (List<Finding>, List<Size>, Sample) {
  proved require start.size == dynamics.rules.size
  claim are_patterns(dynamics, start, result.0)
  claim result.1.size == result.0.size and result.1.sum() + result.2.unfinished == result.2.runs
  claim result.2.explored <= budget and Dynamics.turns.calls.size <= 2 * result.2.explored
  claim result.2.runs == walk.calls.size

  var rng = random.new(seed), tally = Tally.new(dynamics, start), longest: Size = 1

  // A walk gets half of what's left, so that one huge pattern can't hide all the others. It never
  // gets less than a finished one has needed, or the last few would drag every share down.
  while budget - tally.sample.explored >= longest {
    limit = max((budget - tally.sample.explored).ceil_div(2), longest)
    first = random_start(start, edit rng)
    (ending, explored) = walk(dynamics, first, limit, tally.known, edit rng)
    if ending is not :unfinished { longest = max(longest, explored) }
    tally.add(first, ending, explored)
  }

  tally.finish()
}

// Returns where a walk ends, and how many states it was in or searched, which is at most `limit`.
// It picks evenly among the updates that change the state, since any other would only delay that.
fn walk(
  dynamics: Dynamics,
  start: State,
  limit: Size,
  known: Map<State, Size>,
  edit rng: Rng,
) -> (Ending, Size) {
  require limit >= 1, start.size == dynamics.rules.size
  claim 1 <= result.1 <= limit and Dynamics.turns.calls.size <= 2 * result.1
  claim if result.0 is :arrived(arrival) { arrival.is_new(dynamics, start, known) }

  var path = Path { states: Set.of([start]), turns: [] }, state = copy start
  var walked: Size = 1, searched: Size = 0, is_back = false
  loop {
    invariant walked >= 1 and walked + searched <= limit
    invariant Dynamics.turns.calls.size < walked + 2 * searched
    invariant path.goes(dynamics, start) and path.states.keys()[path.turns.size] == state

    if known.get(state) is some(pattern) { return (:known(pattern), walked + searched) }
    turns = dynamics.turns(state)
    if turns.is_empty() {
      proof is_steady(dynamics, state)
      return (:arrived(path.arrival_at([state])), walked + searched)
    }

    // A walk that comes back on itself may be in a pattern. The searches grow with the walk, so
    // that they find a large pattern in the end, but can't crowd the walk out.
    if is_back and walked > searched and walked + searched < limit {
      room = min(4 * walked, limit - walked - searched)
      search = runs.run(dynamics, state, room, known, edit rng)
      searched += search.explored
      if search.ending is :arrived(found) and found.turns.is_empty() {
        return (:arrived(path.arrival_at(found.states)), walked + searched)
      }
    }

    if walked + searched == limit { return (:unfinished, limit) }
    turn = turns[rng.below(turns.size)]
    state = dynamics.after(state, turn)
    is_back = path.states.has(state)
    spec was = path
    path.add(turn, state)
    proof goes_on(dynamics, start, was, path, turn, state)
    walked += 1
  }
}

// A walk without its loops. Each turn leads from one of the states to the next.
type Path { states: Set<State>, turns: List<Size> }
  claim @states.size == @turns.size + 1

fn Path.add(edit self, turn: Size, state: State) {
  claim @is_after(old self, turn, state)

  if @states.position(state) is some(at) {
    while @states.size > at + 1 {
      invariant at < @states.size <= (old @states).size
        and @states.keys() == (old @states).keys()[..@states.size]

      @states.swap_remove(copy @states.key_at(@states.size - 1))
    }

    @turns.truncate(at)
  } else {
    @states.put(state)
    @turns.push(turn)
  }
}

// Cuts the path where it first enters the pattern that has its last state.
fn Path.arrival_at(self, pattern: [State]) -> Arrival {
  proved require pattern.has(@states.keys()[@turns.size])
  claim result.states == pattern and result.turns.is_prefix_of(@turns)
  claim pattern.has(@states.keys()[result.turns.size])

  var entry = @turns.size
  for state in pattern {
    if @states.position(state) is some(at) { entry = min(entry, at) }
  }

  Arrival { states: pattern, turns: @turns[..entry] }
}
