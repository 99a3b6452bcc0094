// Follows a network from one state into a final pattern, without a graph of all its states.

import random { Rng }
import ./dynamics { Dynamics }
import ./rules { State }

// A final pattern, and the turns that led into it.
pub data Arrival { states: List<State>, turns: List<Size> }

// A run stops early at a state whose pattern is known, and gives that pattern's number.
pub type Ending = arrived(Arrival) | known(Size) | unfinished

// `explored` counts the different states that the run was in.
pub data Run { ending: Ending, explored: Size }

// Takes random updates to states that this run hasn't been in, and backs up when there are none.
//
// This is Tarjan's depth-first search for strongly connected components, stopped at the first one
// that it completes. Nothing leads out of that one, so it's a final pattern.
pub fn run(
  dynamics: Dynamics,
  start: State,
  limit: Size,
  known: Map<State, Size>,
  edit rng: Rng,
) -> Run {
  require limit >= 1
  claim 1 <= result.explored <= limit

  var search = Search { seen: Set.of([start]), earliest: [0] }
  var path: List<Size> = [0], turns = List<Size>()
  loop {
    (at, explored) = (path[path.size - 1], search.seen.size)
    if known.get(search.seen.key_at(at)) is some(pattern) {
      return Run { ending: :known(pattern), explored }
    }

    if search.pick_unseen(dynamics, at, edit rng) is some((turn, next)) {
      if explored == limit { return Run { ending: :unfinished, explored } }
      search.seen.put(next)
      search.earliest.push(explored)
      path.push(explored)
      turns.push(turn)
    } else if search.earliest[at] == at {
      states = search.seen.into_list().split_off(at)
      return Run { ending: :arrived(Arrival { states, turns }), explored }
    } else {
      _ = path.pop()
      _ = turns.pop()
    }
  }
}

// States are numbered in the order that they were seen. For each, `earliest` has the lowest number
// that it's known to lead to.
type Search { seen: Set<State>, earliest: List<Size> }

// Returns a random turn that leads from state `at` to a new one, along with that state. If there's
// none, `earliest[at]` has taken in all of its successors.
fn Search.pick_unseen(edit self, dynamics: Dynamics, at: Size, edit rng: Rng) -> (Size, State)? {
  claim identical(@seen, old @seen)

  state = @seen.key_at(at)
  var turns = dynamics.turns(state)
  while not turns.is_empty() {
    turn = turns.swap_remove(rng.below(turns.size))
    next = dynamics.after(state, turn)
    other = @seen.position(next) else return (turn, next)
    @earliest[at] = min(@earliest[at], @earliest[other])
  }

  none
}
