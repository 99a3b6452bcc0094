// Numbers the states that a forecast's start can reach, and records the updates between them.

import ./dynamics { Dynamics }
import ./exploring { Budget, fits }
import ./reports { Finding }
import ./rules { State, with_value }

// The update by which a state was first reached.
type Step { from: u32, turn: Size }

// The starting states come first, and then the others, nearest first. For each state, `successors`
// has one for each turn that changes it. Each state that isn't a starting one has a step.
pub type Region {
  pub readonly states: List<State>,
  pub readonly start_count: Size,
  pub readonly successors: List<List<u32>>,
  steps: List<Step>,
}

// Returns none if more states can be reached than the budget. `start` has none for an unknown node.
pub fn Region.within(budget: Budget, dynamics: Dynamics, start: [Bool?]) -> Region? {
  if not fits(start.count(value => value is none), budget) { return none }
  var seen = Set.of(starting_states(start)), successors = List<List<u32>>(), steps = List<Step>()
  start_count = seen.size
  while successors.size < seen.size {
    state = copy seen.key_at(successors.size)
    var numbers = List<u32>()
    for turn in dynamics.turns(state) {
      next = dynamics.after(state, turn)
      number = seen.position(next) else seen.size
      if number == seen.size {
        if number == budget { return none }
        seen.put(next)
        steps.push(Step { from: u32(successors.size), turn })
      }

      numbers.push(u32(number))
    }

    successors.push(numbers)
  }

  Region { states: seen.into_list(), start_count, successors, steps }
}

// Returns each way to fill in the unknown nodes.
fn starting_states(start: [Bool?]) -> List<State> {
  var states: List<State> = [start.map(value => value == true)]
  for node, value in start {
    if value is none {
      states.append(states.map(state => with_value(state, node, true)))
    }
  }

  states
}

// Returns a shortest way from a starting state to the state that has this number.
pub fn Region.way_to(self, number: Size, count: Size) -> Finding {
  var at = number, turns = List<Size>()
  while at >= @start_count {
    step = @steps[at - @start_count]
    turns.push(step.turn)
    at = step.from
  }

  Finding { start: @states[at], turns: turns.reversed(), count }
}
