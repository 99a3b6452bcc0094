// Numbers the states that a forecast's start can reach, and records the updates between them.

part proofs/regions

import graph { Graph }
import ./dynamics { Dynamics }
import ./fates { Fate, Fates, Numbering, final_components, is_way }
import ./findings { Finding }
import ./options { Budget, fits }
import ./reach
import ./rules { State, agrees, with_value }

// The update by which a state was first reached.
type Step { from: u32, turn: Size }

// The starting states come first, and then the others, nearest first. For each state, `successors`
// has one for each turn that changes it. Each state that isn't a starting one has a step.
pub type Region {
  pub readonly dynamics: ProofOnly<Dynamics>,
  pub readonly start: ProofOnly<List<Bool?>>,
  pub readonly states: List<State>,
  pub readonly start_count: Size,
  pub readonly successors: List<List<u32>>,
  steps: List<Step>,
}
  claim 1 <= @start_count <= @states.size and @successors.size == @states.size
  claim @states[..@start_count] == every_start(@start)
  claim @states.all_distinct(state => state)
  claim are_steps(@dynamics, @states, @start_count, @steps)
  claim every number, numbers in @successors { are_successors(@dynamics, @states, number, numbers) }

// Returns none if more states can be reached than the budget. `start` has none for an unknown node.
pub fn Region.within(budget: Budget, dynamics: Dynamics, start: [Bool?]) -> Region? {
  proved require start.size == dynamics.rules.size
  claim if result is some(region) {
    region.dynamics == dynamics and region.start == start and region.states.size <= budget
  }

  claim if result is none { is_over(budget, dynamics, start) }

  if not fits(start.count(value => value is none), budget) {
    proof has_too_many_starts(budget, dynamics, start)
    return none
  }

  var seen = set_of(starting_states(start)), successors = List<List<u32>>(), steps = List<Step>()
  start_count = seen.size
  while successors.size < seen.size {
    invariant 1 <= start_count <= seen.size <= budget and successors.size <= seen.size
    invariant seen.keys()[..start_count] == every_start(start)
    invariant are_steps(dynamics, seen.keys(), start_count, steps)
    invariant every number, numbers in successors {
      are_successors(dynamics, seen.keys(), number, numbers)
    }

    spec before = seen.keys()
    numbers = add_successors(
      dynamics,
      successors.size,
      budget,
      edit seen,
      edit steps,
      proof_only(start_count),
    )
    if seen.size > budget {
      proof has_too_many_states(budget, dynamics, start, seen.keys(), start_count, steps)
      return none
    }

    prove every number, earlier in successors {
      are_successors(dynamics, seen.keys(), number, earlier)
    } by {
      keeps_successors(dynamics, before, seen.keys(), number, earlier)
    }

    successors.push(numbers)
  }

  Region {
    dynamics: proof_only(dynamics),
    start: proof_only(start),
    states: seen.into_list(),
    start_count,
    successors,
    steps,
  }
}

// Returns the numbers of a state's successors, and gives those that are new the next ones. It stops
// at the first state that's over the budget.
fn add_successors(
  dynamics: Dynamics,
  from: Size,
  budget: Budget,
  edit seen: Set<State>,
  edit steps: List<Step>,
  start_count: ProofOnly<Size>,
) -> List<u32> {
  proved require from < seen.size and are_steps(dynamics, seen.keys(), start_count, steps)
  claim (old seen).keys().is_prefix_of(seen.keys())
  claim are_steps(dynamics, seen.keys(), start_count, steps)
  claim seen.size > budget or are_successors(dynamics, seen.keys(), from, result)

  state = copy seen.key_at(from)
  turns = dynamics.turns(state)
  var numbers = List<u32>()
  spec first = seen.keys()
  for done, turn in turns {
    invariant first.is_prefix_of(seen.keys()) and numbers.size == done
    invariant are_steps(dynamics, seen.keys(), start_count, steps)

    next = dynamics.after(state, turn)
    if seen.position(next) is some(number) {
      numbers.push(u32(number))
    } else {
      numbers.push(u32(seen.size))
      step = Step { from: u32(from), turn }
      seen.put(next)
      steps.push(step)
      if seen.size > budget { return numbers }
    }
  }

  proof lists_successors(dynamics, seen.keys(), from, turns, numbers)
  numbers
}

// Returns each way to fill in the unknown nodes.
fn starting_states(start: [Bool?]) -> List<State> {
  claim result == every_start(start)

  var states: List<State> = [start.map(value => value == true)]
  for node, value in start {
    if value is none {
      states.append(states.map(state => with_value(state, node, true)))
    }
  }

  states
}

fn set_of(states: [State]) -> Set<State> {
  proved require states.all_distinct(state => state)
  claim result.keys() == states

  var set = Set<State>()
  for state in states { set.put(state) }

  set
}

// Returns a shortest way from a starting state to the state that has this number.
pub fn Region.way_to(self, number: Size) -> Finding {
  require number < @states.size
  claim agrees(result.start, @start)
  claim result.entry(@dynamics) == @states[number]

  var at = number, turns = List<Size>()
  while at >= @start_count {
    step = @steps[at - @start_count]
    proof takes_first_turn(@dynamics, @states[step.from], step.turn, turns.reversed())
    prove (turns + [step.turn]).reversed() == [step.turn] + turns.reversed()
    turns.push(step.turn)
    at = step.from
  }

  Finding { start: @states[at], turns: turns.reversed() }
}

// Finds the final patterns. Each one's entry is its nearest state, and the nearest come first.
pub fn Region.fates(self) -> Fates {
  claim result.are_true(@dynamics, @states)

  updates = Graph.of_u32_lists(@successors)
  entries = final_components(updates)
    .map(members => Size(members.min() else panic("a component has members")))
    .sorted()
  Fates.of(self, updates.reversed(), entries)
}

pub Region is Numbering {
  spec fn allowed(self) -> Dynamics { @dynamics }
  spec fn numbered(self) -> [[Bool]] { @states }

  fn state_count(self) -> Size { @states.size }

  fn has_update(self, from: Size, to: Size) -> Bool {
    successors = @successors[from]
    proof leads_to_successors(self, from)
    successors.any(next => next == to)
  }

  fn keeps_fate(self, number: Size, fates: [Fate?]) -> Bool {
    fate = fates[number]
    @successors[number].all(next => fates[next] == fate)
  }
}

// Each starting state, once.
pub spec fn every_start(start: [Bool?]) -> [[Bool]] {
  opaque

  claim result.size == 1 << start.count(value => value is none)
    and result.all_distinct(state => state)
  claim every state in result { agrees(state, start) }
  claim every state: State {
    if agrees(state, start) { result.has(state) }
  }

  proof fills_each_once(start, start.size)

  fillings(start, start.size)
}

// Any closed set that has all the starting states has more states than the budget.
pub spec fn is_over(budget: Int, dynamics: Dynamics, start: [Bool?]) -> Bool {
  every states: List<State> {
    if dynamics.is_closed(states) and every first in every_start(start) { states.has(first) } {
      states.size > budget
    }
  }
}
