// Why a region has just the states that its start can reach, and the updates between them.

part of regions

// The starting states in which each unknown node is off, apart from those before `done`.
spec fn fillings(start: [Bool?], done: Int) -> [[Bool]] {
  claim result.size >= 1 and every state in result { state.size == start.size }

  if done <= 0 or done > start.size { return [start.map(value => value == true)] }
  before = fillings(start, done - 1)
  if start[done - 1] is not none { return before }
  before + before.map(state => state.with_item_at(done - 1, true))
}

spec fn is_filling(start: [Bool?], done: Int, state: [Bool]) -> Bool {
  agrees(state, start)
    and every node, value in start { node < done or value is not none or not state[node] }
}

proof fn fills_each_once(start: [Bool?], done: Int) {
  require 0 <= done <= start.size
  decreases done
  claim fillings(start, done).size == 1 << start[..done].count(value => value is none)
  claim every state in fillings(start, done) { is_filling(start, done, state) }
  claim fillings(start, done).all_distinct(state => state)
  claim every state: State {
    if is_filling(start, done, state) { fillings(start, done).has(state) }
  }

  if done > 0 {
    fills_each_once(start, done - 1)
    if start[done - 1] is none {
      before = fillings(start, done - 1)
      prove every state in before {
        state.with_item_at(done - 1, true).with_item_at(done - 1, false) == state
      }

      prove every state: State {
        if is_filling(start, done, state) and state[done - 1] { fillings(start, done).has(state) }
      } by {
        prove is_filling(start, done - 1, state.with_item_at(done - 1, false))
        prove before.has(state.with_item_at(done - 1, false))
        prove state.with_item_at(done - 1, false).with_item_at(done - 1, true) == state
      }
    }
  }
}

// Each state that isn't a starting one comes from an earlier one by its step.
spec fn are_steps(dynamics: Dynamics, states: [State], start_count: Int, steps: [Step]) -> Bool {
  start_count >= 0
    and states.size == start_count + steps.size
    and (every state in states { state.size == dynamics.rules.size })
    and every at, step in steps {
      step.from < start_count + at
        and step.turn < dynamics.rules.size
        and states[start_count + at] == dynamics.updated(states[step.from], step.turn)
    }
}

proof fn takes_first_turn(dynamics: Dynamics, start: [Bool], turn: Size, turns: [Size]) {
  require start.size == dynamics.rules.size
  decreases turns.size
  claim dynamics.end_of(start, [turn] + turns)
    == dynamics.end_of(dynamics.updated(start, turn), turns)

  if turns.size > 0 {
    takes_first_turn(dynamics, start, turn, turns[..turns.size - 1])
  }
}

// Each of the numbers is that of an update, and each update that changes the state has one. One at
// a time, each has just one.
pub spec fn are_successors(dynamics: Dynamics, states: [State], from: Int, numbers: [u32]) -> Bool {
  opaque
  0 <= from < states.size
    and states[from].size == dynamics.rules.size
    and (every next in numbers {
      next < states.size and any turn in 0..dynamics.rules.size {
        states[next] == dynamics.updated(states[from], turn)
      }
    })
    and (every turn in 0..dynamics.rules.size {
      dynamics.updated(states[from], turn) == states[from]
        or any next in numbers { states[next] == dynamics.updated(states[from], turn) }
    })
    and if dynamics.update is :one_at_a_time {
      numbers.size == changing(dynamics, states[from]).size
        and every at, turn in changing(dynamics, states[from]) {
          states[numbers[at]] == dynamics.updated(states[from], turn)
        }
    }
}

// The nodes that would change if they were updated.
pub spec fn changing(dynamics: Dynamics, state: [Bool]) -> [Int] {
  require state.size == dynamics.rules.size

  range_list(0, state.size).filter(node => dynamics.updated_node(state, node) != state[node])
}

proof fn lists_successors(
  dynamics: Dynamics,
  states: [State],
  from: Int,
  turns: [Size],
  numbers: [u32],
) {
  require 0 <= from < states.size,
    states[from].size == dynamics.rules.size,
    numbers.size == turns.size
  require every turn in turns { turn < dynamics.rules.size }
  require every node in 0..dynamics.rules.size {
    dynamics.updated_node(states[from], node) == states[from][node]
      or turns.has(node)
      or (dynamics.update is :together and not turns.is_empty())
  }

  require if dynamics.update is :one_at_a_time { turns == changing(dynamics, states[from]) }
  require every at, number in numbers {
    number < states.size and states[number] == dynamics.updated(states[from], turns[at])
  }

  claim are_successors(dynamics, states, from, numbers)
}

proof fn keeps_successors(
  dynamics: Dynamics,
  states: [State],
  more: [State],
  from: Int,
  numbers: [u32],
) {
  require are_successors(dynamics, states, from, numbers), states.is_prefix_of(more)
  claim are_successors(dynamics, more, from, numbers)
}

proof fn has_too_many_starts(budget: Int, dynamics: Dynamics, start: [Bool?]) {
  require 1 << start.count(value => value is none) > budget
  claim is_over(budget, dynamics, start)

  prove every states: List<State> {
    if every first in every_start(start) { states.has(first) } { states.size > budget }
  } by {
    pigeonhole(every_start(start), state => state, states)
  }
}

proof fn has_too_many_states(
  budget: Int,
  dynamics: Dynamics,
  start: [Bool?],
  seen: [State],
  start_count: Int,
  steps: [Step],
) {
  require are_steps(dynamics, seen, start_count, steps), seen[..start_count] == every_start(start)
  require seen.all_distinct(state => state), seen.size > budget
  claim is_over(budget, dynamics, start)

  prove every states: List<State> {
    if dynamics.is_closed(states) and every first in every_start(start) { states.has(first) } {
      states.size > budget
    }
  } by {
    prove every number, state in seen { states.has(state) } by {
      is_inside(dynamics, seen, start_count, steps, states, number)
    }

    pigeonhole(seen, state => state, states)
  }
}

proof fn is_inside(
  dynamics: Dynamics,
  seen: [State],
  start_count: Int,
  steps: [Step],
  states: [State],
  number: Int,
) {
  require are_steps(dynamics, seen, start_count, steps),
    dynamics.is_closed(states),
    0 <= number < seen.size
  require every first in seen[..start_count] { states.has(first) }
  decreases number
  claim states.has(seen[number])

  if number >= start_count {
    is_inside(dynamics, seen, start_count, steps, states, steps[number - start_count].from)
  }
}

// The network never leaves a region.
pub proof fn stays_in_region(region: Region, first: State, to: State) {
  require agrees(first, region.start), reach.leads_to(region.dynamics, first, to)
  claim region.states.has(to)

  reach.stays_inside(region.dynamics, region.states, first, to)
}

proof fn leads_to_successors(region: Region, from: Int) {
  require 0 <= from < region.states.size
  claim every next in region.successors[from] { is_way(region.dynamics, region.states, from, next) }

  (dynamics, state) = (region.dynamics, region.states[from])
  prove every turn in 0..state.size {
    reach.leads_to(dynamics, state, dynamics.updated(state, turn))
  } by {
    reach.leads_by_turn(dynamics, state, turn)
  }
}
