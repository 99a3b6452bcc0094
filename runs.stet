// Follows a network from one state into a final pattern, without a graph of all its states.

part proofs/runs

import random { Rng }
import ./dynamics { Dynamics }
import ./reach { is_pattern, leads_to }
import ./rules { State }

// A final pattern, and the turns that led into it.
pub data Arrival { states: List<State>, turns: List<Size> }

// It's a whole final pattern that wasn't known, and the turns lead into it from `start`.
pub spec fn Arrival.is_new(
  self,
  dynamics: Dynamics,
  start: [Bool],
  known: Map<State, Size>,
) -> Bool {
  start.size == dynamics.rules.size
    and is_pattern(dynamics, @states)
    and @states.has(dynamics.end_of(start, @turns))
    and every state in @states { not known.has(state) }
}

// A run stops early at a state whose pattern is known, and gives that pattern's number.
pub type Ending = arrived(Arrival) | known(Size) | unfinished

// `explored` counts the different states that the run was in, and `last` is where it stopped.
pub data Run { ending: Ending, explored: Size, last: ProofOnly<State> }

// Takes random updates to states that this run hasn't been in, and backs up when there are none.
//
// This is Tarjan's depth-first search for strongly connected components, stopped at the first one
// that it completes. Nothing leads out of that one, so it's a final pattern.
pub fn run(
  dynamics: Dynamics,
  start: State,
  limit: Size,
  known: Map<State, Size>,
  edit rng: Rng,
) -> Run {
  require limit >= 1, start.size == dynamics.rules.size
  claim 1 <= result.explored <= limit

  // `explored` is the work that it really did. It works out a state's updates when it first gets
  // there, and again each time that it backs up to it.
  claim Search.visit.calls.size == result.explored
  claim Dynamics.turns.calls.size < 2 * result.explored

  claim leads_to(dynamics, start, result.last)

  // It arrives at a whole final pattern that wasn't known, and its turns lead there.
  claim if result.ending is :arrived(arrival) {
    is_pattern(dynamics, arrival.states)
      and arrival.states.all_distinct(state => state)
      and arrival.states[0] == dynamics.end_of(start, arrival.turns)
      and arrival.states[0] == result.last
      and every state in arrival.states { not known.has(state) }
  }

  claim if result.ending is :known(pattern) { known.get(result.last) == pattern }

  // It only gives up if the start leads to more states than the limit.
  claim if result.ending is :unfinished {
    every states: List<State> {
      if dynamics.is_closed(states) and states.has(start) { states.size > limit }
    }
  }

  var search = Search { seen: Set(), earliest: [] }
  search.visit(start)
  var path: List<Size> = [0], turns = List<Size>()
  proof begins(dynamics, start)
  loop {
    invariant 1 <= search.seen.size <= limit and search.seen.keys()[0] == start
    invariant Search.visit.calls.size == search.seen.size
    invariant Dynamics.turns.calls.size == 2 * search.seen.size - 1 - path.size
    invariant is_search(dynamics, search.seen.keys(), search.earliest, path, turns)
    invariant every number, state in search.seen.keys() {
      path.last() == number or not known.has(state)
    }

    (at, explored) = (path[path.size - 1], search.seen.size)
    spec seen = search.seen.keys()
    proof is_at_end_of_path(dynamics, seen, search.earliest, path, turns)
    last: ProofOnly<State> = proof_only(seen[at])
    if known.get(search.seen.key_at(at)) is some(pattern) {
      return Run { ending: :known(pattern), explored, last }
    }

    spec was = search.earliest
    unseen = search.pick_unseen(dynamics, at, edit rng)
    proof keeps_done(dynamics, seen, was, search.earliest, path, turns, at)
    if take unseen is some((turn, next)) {
      proof goes_on(dynamics, seen, search.earliest, path, turns, turn, next, explored)
      if explored == limit {
        prove every states: List<State> {
          if dynamics.is_closed(states) and states.has(start) { states.size > limit }
        } by {
          has_all_seen(
            dynamics,
            seen + [next],
            search.earliest + [explored],
            path + [explored],
            turns + [turn],
            states,
          )
        }

        return Run { ending: :unfinished, explored, last }
      }

      search.visit(next)
      path.push(explored)
      turns.push(turn)
    } else if search.earliest[at] == at {
      proof completes_pattern(dynamics, seen, search.earliest, path, turns, at)
      states = search.seen.into_list().split_off(at)
      prove states == seen[at..]
      return Run { ending: :arrived(Arrival { states, turns }), explored, last }
    } else {
      proof backs_up(dynamics, seen, search.earliest, path, turns, at)
      _ = path.pop()
      _ = turns.pop()
    }
  }
}

// States are numbered in the order that they were seen. For each, `earliest` has the lowest number
// that it's known to lead to.
type Search { seen: Set<State>, earliest: List<Size> }

// Adds a state that's new to this run. This is what the budget counts.
fn Search.visit(edit self, take state: State) {
  @earliest.push(@seen.size)
  @seen.put(state)
}

// Returns a random turn that leads from state `at` to a new one, along with that state. If there's
// none, `earliest[at]` has taken in all of its successors.
fn Search.pick_unseen(edit self, dynamics: Dynamics, at: Size, edit rng: Rng) -> (Size, State)? {
  proved require at < @seen.size and leads_back(dynamics, @seen.keys(), @earliest)
  claim Dynamics.turns.calls.size == 1
  claim identical(@seen, old @seen) and leads_back(dynamics, @seen.keys(), @earliest)
  claim @earliest == (old @earliest).with_item_at(at, @earliest[at])
  claim if result is some((turn, next)) {
    turn < dynamics.rules.size
      and next == dynamics.updated(@seen.keys()[at], turn)
      and not @seen.has(next)
  }

  claim if result is none { is_done(dynamics, @seen.keys(), @earliest, [], at) }

  state = @seen.key_at(at)
  var turns = dynamics.turns(state)
  spec all = turns
  while not turns.is_empty() {
    invariant every turn in all {
      turns.has(turn) or has_taken_in(dynamics, @seen.keys(), @earliest, [], at, turn)
    }

    turn = turns.swap_remove(rng.below(turns.size))
    next = dynamics.after(state, turn)
    other = @seen.position(next) else return (turn, next)
    proof takes_in(dynamics, @seen.keys(), @earliest, at, turn, other)
    @earliest[at] = min(@earliest[at], @earliest[other])
  }

  proof other_turns_add_nothing(dynamics, @seen.keys(), @earliest, at, all)
  none
}
