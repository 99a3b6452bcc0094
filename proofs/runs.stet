// Why a run ends in a final pattern. `seen` is the run's states, and the rest are their numbers.

part of runs

// The path goes from the start to later and later states, by these turns.
spec fn is_path(dynamics: Dynamics, seen: [State], path: [Size], turns: [Size]) -> Bool {
  path.size == turns.size + 1
    and path[0] == 0
    and (every number in path { number < seen.size })
    and (every j in 0..path.size {
      every i in 0..j { path[i] < path[j] }
    })
    and seen[0].size == dynamics.rules.size
    and every i, number in path { seen[number] == dynamics.end_of(seen[0], turns[..i]) }
}

spec fn is_step(dynamics: Dynamics, from: [Bool], to: [Bool]) -> Bool {
  from.size == dynamics.rules.size
    and any turn in 0..from.size { to == dynamics.updated(from, turn) }
}

// A state that was seen after one on the path was found from that one, or from another in between.
spec fn has_parents(dynamics: Dynamics, seen: [State], path: [Size]) -> Bool {
  every ancestor in path {
    every child in ancestor + 1..seen.size { has_parent(dynamics, seen, ancestor, child) }
  }
}

spec fn has_parent(dynamics: Dynamics, seen: [State], ancestor: Int, child: Int) -> Bool {
  0 <= ancestor < child < seen.size
    and any parent in ancestor..child { is_step(dynamics, seen[parent], seen[child]) }
}

// Each state leads to its earliest one.
spec fn leads_back(dynamics: Dynamics, seen: [State], earliest: [Size]) -> Bool {
  earliest.size == seen.size and every number, state in seen {
    state.size == dynamics.rules.size
      and earliest[number] <= number
      and leads_to(dynamics, state, seen[earliest[number]])
  }
}

// The turn leads from state `at` to one that was seen, and `earliest[at]` allows for that. If that
// state is a later one, it's off the path, so its own earliest won't change.
spec fn has_taken_in(
  dynamics: Dynamics,
  seen: [State],
  earliest: [Size],
  path: [Size],
  at: Int,
  turn: Int,
) -> Bool {
  0 <= at < seen.size
    and earliest.size == seen.size
    and seen[at].size == dynamics.rules.size
    and any other in 0..seen.size {
      seen[other] == dynamics.updated(seen[at], turn)
        and if other > at {
          earliest[at] <= earliest[other] and not is_on(path, other)
        } else {
          earliest[at] <= other
        }
    }
}

spec fn is_on(path: [Size], number: Int) -> Bool {
  any other in path { other == number }
}

spec fn is_done(
  dynamics: Dynamics,
  seen: [State],
  earliest: [Size],
  path: [Size],
  at: Int,
) -> Bool {
  every turn in 0..dynamics.rules.size { has_taken_in(dynamics, seen, earliest, path, at, turn) }
}

// A state only leaves the path once it's done, and is known to lead to an earlier one.
spec fn is_done_off_path(
  dynamics: Dynamics,
  seen: [State],
  earliest: [Size],
  path: [Size],
) -> Bool {
  earliest.size == seen.size and every number in 0..seen.size {
    is_on(path, number)
      or (earliest[number] < number and is_done(dynamics, seen, earliest, path, number))
  }
}

spec fn is_search(
  dynamics: Dynamics,
  seen: [State],
  earliest: [Size],
  path: [Size],
  turns: [Size],
) -> Bool {
  opaque
  is_path(dynamics, seen, path, turns)
    and has_parents(dynamics, seen, path)
    and leads_back(dynamics, seen, earliest)
    and is_done_off_path(dynamics, seen, earliest, path)
}

proof fn begins(dynamics: Dynamics, start: State) {
  require start.size == dynamics.rules.size
  claim is_search(dynamics, [start], [0], [0], [])
}

// A state on the path leads to every later one.
proof fn ancestor_leads_on(
  dynamics: Dynamics,
  seen: [State],
  path: [Size],
  ancestor: Size,
  child: Int,
) {
  require has_parents(dynamics, seen, path), path.has(ancestor), ancestor <= child < seen.size
  decreases child
  claim leads_to(dynamics, seen[ancestor], seen[child])

  if child > ancestor {
    prove every parent in ancestor..child {
      if is_step(dynamics, seen[parent], seen[child]) {
        leads_to(dynamics, seen[ancestor], seen[child])
      }
    } by {
      ancestor_leads_on(dynamics, seen, path, ancestor, parent)
      step_leads(dynamics, seen[parent], seen[child])
      reach.leads_through(dynamics, seen[ancestor], seen[parent], seen[child])
    }
  }
}

proof fn step_leads(dynamics: Dynamics, from: [Bool], to: [Bool]) {
  require is_step(dynamics, from, to)
  claim leads_to(dynamics, from, to)

  prove every turn in 0..from.size { leads_to(dynamics, from, dynamics.updated(from, turn)) } by {
    reach.leads_by_turn(dynamics, from, turn)
  }
}

// What a run needs to know about the state that it's in.
proof fn is_at_end_of_path(
  dynamics: Dynamics,
  seen: [State],
  earliest: [Size],
  path: [Size],
  turns: [Size],
) {
  require is_search(dynamics, seen, earliest, path, turns)
  claim path.size == turns.size + 1
    and path[turns.size] < seen.size
    and leads_back(dynamics, seen, earliest)
  claim seen[path[turns.size]] == dynamics.end_of(seen[0], turns)
  claim leads_to(dynamics, seen[0], seen[path[turns.size]])

  prove turns[..turns.size] == turns

  ancestor_leads_on(dynamics, seen, path, 0, path[turns.size])
}

proof fn takes_in(
  dynamics: Dynamics,
  seen: [State],
  earliest: [Size],
  at: Size,
  turn: Size,
  other: Int,
) {
  require leads_back(dynamics, seen, earliest), at < seen.size, 0 <= other < seen.size
  require turn < dynamics.rules.size, seen[other] == dynamics.updated(seen[at], turn)
  claim leads_to(dynamics, seen[at], seen[earliest[other]])

  reach.leads_by_turn(dynamics, seen[at], turn)
  reach.leads_through(dynamics, seen[at], seen[other], seen[earliest[other]])
}

// `Dynamics.turns` leaves out only the turns that change nothing, or do what another does.
proof fn other_turns_add_nothing(
  dynamics: Dynamics,
  seen: [State],
  earliest: [Size],
  at: Size,
  turns: [Size],
) {
  require leads_back(dynamics, seen, earliest), at < seen.size
  require every turn in turns { has_taken_in(dynamics, seen, earliest, [], at, turn) }
  require every node in 0..dynamics.rules.size {
    dynamics.updated_node(seen[at], node) == seen[at][node]
      or turns.has(node)
      or (dynamics.update is :together and not turns.is_empty())
  }

  claim is_done(dynamics, seen, earliest, [], at)
}

// Changing the earliest of the path's last state leaves the others done.
proof fn keeps_done(
  dynamics: Dynamics,
  seen: [State],
  was: [Size],
  earliest: [Size],
  path: [Size],
  turns: [Size],
  at: Size,
) {
  require is_search(dynamics, seen, was, path, turns),
    leads_back(dynamics, seen, earliest),
    path.last() == at
  require every number in 0..seen.size { number == at or earliest[number] == was[number] }
  claim is_search(dynamics, seen, earliest, path, turns)
}

proof fn goes_on(
  dynamics: Dynamics,
  seen: [State],
  earliest: [Size],
  path: [Size],
  turns: [Size],
  turn: Size,
  next: State,
  count: Size,
) {
  require is_search(dynamics, seen, earliest, path, turns),
    count == seen.size,
    turn < dynamics.rules.size
  require next == dynamics.updated(seen[path[turns.size]], turn)
  claim is_search(dynamics, seen + [next], earliest + [count], path + [count], turns + [turn])

  more = seen + [next]
  reach.leads_to_itself(dynamics, next)
  prove every i, number in path + [count] {
    more[number] == dynamics.end_of(more[0], (turns + [turn])[..i])
  }

  prove every number in 0..count {
    every other_turn in 0..dynamics.rules.size {
      if not is_on(path, number) {
        has_taken_in(dynamics, more, earliest + [count], path + [count], number, other_turn)
      }
    }
  } by {
    prove has_taken_in(dynamics, seen, earliest, path, number, other_turn)
  }
}

proof fn backs_up(
  dynamics: Dynamics,
  seen: [State],
  earliest: [Size],
  path: [Size],
  turns: [Size],
  at: Size,
) {
  require is_search(dynamics, seen, earliest, path, turns), path.last() == at
  require is_done(dynamics, seen, earliest, [], at), earliest[at] != at
  claim turns.size > 0
    and is_search(dynamics, seen, earliest, path[..turns.size], turns[..turns.size - 1])

  shorter = path[..turns.size]
  prove every number in 0..seen.size {
    every turn in 0..dynamics.rules.size {
      if not is_on(shorter, number) {
        has_taken_in(dynamics, seen, earliest, shorter, number, turn)
      }
    }
  } by {
    if number != at {
      prove has_taken_in(dynamics, seen, earliest, path, number, turn)
    }
  }
}

// The path's last state is done, and isn't known to lead to an earlier one.
spec fn is_root(
  dynamics: Dynamics,
  seen: [State],
  earliest: [Size],
  path: [Size],
  root: Size,
) -> Bool {
  seen.all_distinct(state => state)
    and root < seen.size
    and path.has(root)
    and has_parents(dynamics, seen, path)
    and leads_back(dynamics, seen, earliest)
    and earliest[root] == root
    and (every number in root..seen.size { is_done(dynamics, seen, earliest, [], number) })
    and every number in root + 1..seen.size { earliest[number] < number }
}

proof fn stays_after_root(
  dynamics: Dynamics,
  seen: [State],
  earliest: [Size],
  path: [Size],
  root: Size,
  number: Int,
) {
  require is_root(dynamics, seen, earliest, path, root), root <= number < seen.size
  decreases number
  claim earliest[number] >= root

  if number > root {
    prove every parent in root..number {
      every turn in 0..dynamics.rules.size {
        if seen[number] == dynamics.updated(seen[parent], turn) { earliest[number] >= root }
      }
    } by {
      stays_after_root(dynamics, seen, earliest, path, root, parent)
    }
  }
}

proof fn leads_to_root(
  dynamics: Dynamics,
  seen: [State],
  earliest: [Size],
  path: [Size],
  root: Size,
  number: Int,
) {
  require is_root(dynamics, seen, earliest, path, root), root <= number < seen.size
  decreases number
  claim leads_to(dynamics, seen[number], seen[root])

  if number > root {
    stays_after_root(dynamics, seen, earliest, path, root, number)
    leads_to_root(dynamics, seen, earliest, path, root, earliest[number])
    reach.leads_through(dynamics, seen[number], seen[earliest[number]], seen[root])
  }
}

proof fn completes_pattern(
  dynamics: Dynamics,
  seen: [State],
  earliest: [Size],
  path: [Size],
  turns: [Size],
  root: Size,
) {
  require is_search(dynamics, seen, earliest, path, turns),
    path.last() == root,
    seen.all_distinct(state => state)
  require is_done(dynamics, seen, earliest, [], root), earliest[root] == root
  claim is_pattern(dynamics, seen[root..])

  prove every number in root + 1..seen.size {
    every turn in 0..dynamics.rules.size {
      has_taken_in(dynamics, seen, earliest, [], number, turn)
    }
  } by {
    prove has_taken_in(dynamics, seen, earliest, path, number, turn)
  }

  root_has_pattern(dynamics, seen, earliest, path, root)
}

proof fn root_has_pattern(
  dynamics: Dynamics,
  seen: [State],
  earliest: [Size],
  path: [Size],
  root: Size,
) {
  require is_root(dynamics, seen, earliest, path, root)
  claim is_pattern(dynamics, seen[root..])

  states = seen[root..]

  prove every i, state in states {
    every turn in 0..dynamics.rules.size { states.has(dynamics.updated(state, turn)) }
  } by {
    stays_after_root(dynamics, seen, earliest, path, root, root + i)
  }

  prove every i, from in states {
    every j, to in states { leads_to(dynamics, from, to) }
  } by {
    leads_to_root(dynamics, seen, earliest, path, root, root + i)
    ancestor_leads_on(dynamics, seen, path, root, root + j)
    reach.leads_through(dynamics, from, seen[root], to)
  }
}

// A closed set that has the start has every state that the run has seen.
proof fn has_all_seen(
  dynamics: Dynamics,
  seen: [State],
  earliest: [Size],
  path: [Size],
  turns: [Size],
  states: [State],
) {
  require is_search(dynamics, seen, earliest, path, turns), seen.all_distinct(state => state)
  require dynamics.is_closed(states), states.has(seen[0])
  claim seen.size <= states.size

  prove every number, state in seen { states.has(state) } by {
    ancestor_leads_on(dynamics, seen, path, 0, number)
    reach.stays_inside(dynamics, states, seen[0], state)
  }

  pigeonhole(seen, state => state, states)
}
