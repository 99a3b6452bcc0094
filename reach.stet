// The terms that claims use for where a network can go, and lemmas about them. Nothing here runs.

import ./dynamics { Dynamics }
import ./rules { State }

// Some series of allowed updates, which may be empty, goes from one state to the other.
pub spec fn leads_to(dynamics: Dynamics, from: [Bool], to: [Bool]) -> Bool {
  opaque
  any updates: Updates { leads_within(dynamics, from, to, updates.count) }
}

// A count of updates, which unlike an Int has no limit.
spec data Updates { count: Int }

spec fn leads_within(dynamics: Dynamics, from: [Bool], to: [Bool], count: Int) -> Bool {
  decreases max(count, 0)

  if count <= 0 { return from == to }
  from.size == dynamics.rules.size and any turn in 0..from.size {
    leads_within(dynamics, dynamics.updated(from, turn), to, count - 1)
  }
}

// Wherever the network goes from `start`, it can still get to `entry`.
pub spec fn ends_only_in(dynamics: Dynamics, start: [Bool], entry: [Bool]) -> Bool {
  opaque
  every other: State {
    if leads_to(dynamics, start, other) { leads_to(dynamics, other, entry) }
  }
}

// The state is in a final pattern: wherever the network goes from it, it can come back.
pub spec fn is_final(dynamics: Dynamics, state: [Bool]) -> Bool {
  ends_only_in(dynamics, state, state)
}

// These states are one whole final pattern: none leads out, and each leads to all the others.
pub spec fn is_pattern(dynamics: Dynamics, states: [State]) -> Bool {
  states.size > 0 and dynamics.is_closed(states) and every from in states {
    every to in states { leads_to(dynamics, from, to) }
  }
}

proof fn leads_in(dynamics: Dynamics, from: [Bool], to: [Bool], updates: Updates) {
  require leads_within(dynamics, from, to, updates.count)
  claim leads_to(dynamics, from, to)
}

pub proof fn leads_to_itself(dynamics: Dynamics, state: [Bool]) {
  claim leads_to(dynamics, state, state)
}

pub proof fn leads_by_turn(dynamics: Dynamics, state: [Bool], turn: Int) {
  require state.size == dynamics.rules.size, 0 <= turn < state.size
  claim leads_to(dynamics, state, dynamics.updated(state, turn))

  prove leads_within(dynamics, dynamics.updated(state, turn), dynamics.updated(state, turn), 0)

  leads_in(dynamics, state, dynamics.updated(state, turn), Updates { count: 1 })
}

pub proof fn leads_through(dynamics: Dynamics, from: [Bool], via: [Bool], to: [Bool]) {
  require leads_to(dynamics, from, via), leads_to(dynamics, via, to)
  claim leads_to(dynamics, from, to)

  prove every first: Updates {
    every second: Updates {
      if leads_within(dynamics, from, via, first.count)
          and leads_within(dynamics, via, to, second.count) {
        leads_to(dynamics, from, to)
      }
    }
  } by {
    counts_add(dynamics, from, via, to, first.count, second.count)
  }
}

proof fn counts_add(
  dynamics: Dynamics,
  from: [Bool],
  via: [Bool],
  to: [Bool],
  first: Int,
  second: Int,
) {
  require leads_within(dynamics, from, via, first), leads_within(dynamics, via, to, second)
  decreases max(first, 0)
  claim leads_within(dynamics, from, to, max(first, 0) + max(second, 0))

  if first > 0 {
    prove every turn in 0..from.size {
      if leads_within(dynamics, dynamics.updated(from, turn), via, first - 1) {
        leads_within(dynamics, dynamics.updated(from, turn), to, first - 1 + max(second, 0))
      }
    } by {
      counts_add(dynamics, dynamics.updated(from, turn), via, to, first - 1, second)
    }
  }
}

// What no update can make false is true wherever the network goes.
pub proof fn is_kept(dynamics: Dynamics, from: [Bool], to: [Bool], holds: fn([Bool]) -> Bool) {
  require leads_to(dynamics, from, to), holds(from)
  require every state: State {
    if holds(state) and state.size == dynamics.rules.size {
      every turn in 0..state.size { holds(dynamics.updated(state, turn)) }
    }
  }

  claim holds(to) and to.size == from.size

  prove every updates: Updates {
    if leads_within(dynamics, from, to, updates.count) { holds(to) and to.size == from.size }
  } by {
    is_kept_within(dynamics, from, to, holds, updates.count)
  }
}

proof fn is_kept_within(
  dynamics: Dynamics,
  from: [Bool],
  to: [Bool],
  holds: fn([Bool]) -> Bool,
  count: Int,
) {
  require leads_within(dynamics, from, to, count), holds(from)
  require every state: State {
    if holds(state) and state.size == dynamics.rules.size {
      every turn in 0..state.size { holds(dynamics.updated(state, turn)) }
    }
  }

  decreases max(count, 0)
  claim holds(to) and to.size == from.size

  if count > 0 {
    prove every turn in 0..from.size {
      if leads_within(dynamics, dynamics.updated(from, turn), to, count - 1) {
        holds(to) and to.size == from.size
      }
    } by {
      is_kept_within(dynamics, dynamics.updated(from, turn), to, holds, count - 1)
    }
  }
}

pub proof fn stays_inside(dynamics: Dynamics, states: [State], from: [Bool], to: [Bool]) {
  require dynamics.is_closed(states), states.has(from), leads_to(dynamics, from, to)
  claim states.has(to)

  is_kept(dynamics, from, to, state => states.has(state))
}

pub proof fn can_still_end(dynamics: Dynamics, start: [Bool], other: [Bool], entry: [Bool]) {
  require ends_only_in(dynamics, start, entry), leads_to(dynamics, start, other)
  require start.size == dynamics.rules.size
  claim leads_to(dynamics, other, entry)

  is_kept(dynamics, start, other, _ => true)
}

pub proof fn pattern_is_final(dynamics: Dynamics, states: [State], state: State) {
  require is_pattern(dynamics, states), states.has(state)
  claim is_final(dynamics, state)

  prove every other: State {
    if leads_to(dynamics, state, other) { leads_to(dynamics, other, state) }
  } by {
    stays_inside(dynamics, states, state, other)
  }
}

// All that a final state leads to is one pattern.
pub proof fn final_has_pattern(dynamics: Dynamics, entry: State, states: [State]) {
  require is_final(dynamics, entry), dynamics.is_closed(states), states.has(entry)
  require every state in states { leads_to(dynamics, entry, state) }
  claim is_pattern(dynamics, states)

  prove every from in states {
    every to in states { leads_to(dynamics, from, to) }
  } by {
    leads_through(dynamics, from, entry, to)
  }
}
