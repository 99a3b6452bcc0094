// Why fates that are both possible and settled are the true ones.

part of fates

// The state does lead to the pattern that its fate names, or to two if it's undecided.
spec fn is_possible(
  dynamics: Dynamics,
  states: [[Bool]],
  entries: [Size],
  number: Int,
  fate: Fate,
) -> Bool {
  opaque
  match fate {
    :ends_in(pattern) =>
      pattern < entries.size and is_way(dynamics, states, number, entries[pattern])
    :undecided => any i, one in entries {
      any j, other in entries {
        i != j and is_way(dynamics, states, number, one) and is_way(dynamics, states, number, other)
      }
    }
  }
}

spec fn are_possible(
  dynamics: Dynamics,
  states: [[Bool]],
  entries: [Size],
  fates: [Fate?],
) -> Bool {
  fates.size == states.size and every number, fate in fates {
    if fate is some(given) { is_possible(dynamics, states, entries, number, given) }
  }
}

spec fn Fates.are_settled(self, dynamics: Dynamics, states: [[Bool]]) -> Bool {
  @by_number.size == states.size
    and (every pattern, entry in @entries {
      entry < states.size and @by_number[entry] is :ends_in(own) and own == pattern
    })
    and every number, fate in @by_number {
      fate is not none
        and (fate is :undecided or is_fate_kept(dynamics, states, @by_number, number))
    }
}

// All that's known once the check has passed.
spec fn Fates.are_checked(self, dynamics: Dynamics, states: [[Bool]]) -> Bool {
  states.all_distinct(state => state)
    and are_possible(dynamics, states, @entries, @by_number)
    and @are_settled(dynamics, states)
}

proof fn passes_back(
  dynamics: Dynamics,
  states: [[Bool]],
  entries: [Size],
  source: Int,
  next: Int,
  fate: Fate,
  earlier: Fate?,
) {
  require is_way(dynamics, states, source, next), is_possible(dynamics, states, entries, next, fate)
  require if earlier is some(other) {
    other != fate and is_possible(dynamics, states, entries, source, other)
  }

  claim is_possible(
    dynamics,
    states,
    entries,
    source,
    if earlier is none { fate } else { :undecided },
  )

  prove every entry in entries {
    if is_way(dynamics, states, next, entry) { is_way(dynamics, states, source, entry) }
  } by {
    reach.leads_through(dynamics, states[source], states[next], states[entry])
  }
}

// Wherever a state goes, it keeps a fate that names a pattern.
proof fn stays_fated(dynamics: Dynamics, states: [[Bool]], fates: Fates, number: Int, to: [Bool]) {
  require fates.are_settled(dynamics, states), 0 <= number < states.size
  require fates.by_number[number] is :ends_in(_), leads_to(dynamics, states[number], to)
  claim has_fate(states, fates.by_number, to, fates.by_number[number])

  fate = fates.by_number[number]
  reach.is_kept(
    dynamics,
    states[number],
    to,
    state => has_fate(states, fates.by_number, state, fate),
  )
}

// A state whose fate names a pattern can reach it from wherever it goes, and can reach no other.
proof fn ends_as_fated(
  dynamics: Dynamics,
  states: [[Bool]],
  fates: Fates,
  number: Int,
  pattern: u32,
) {
  require fates.are_checked(dynamics, states), 0 <= number < states.size
  require fates.by_number[number] == :ends_in(pattern)
  claim pattern < fates.entries.size
  claim ends_only_in(dynamics, states[number], states[fates.entries[pattern]])
  claim every at, entry in fates.entries {
    at == pattern or not is_way(dynamics, states, number, entry)
  }

  prove every to: State {
    if leads_to(dynamics, states[number], to) {
      leads_to(dynamics, to, states[fates.entries[pattern]])
    }
  } by {
    stays_fated(dynamics, states, fates, number, to)
  }

  prove every at, entry in fates.entries {
    if is_way(dynamics, states, number, entry) { at == pattern }
  } by {
    stays_fated(dynamics, states, fates, number, states[entry])
  }
}

// A state that can end only in one pattern has it as its fate, and so isn't undecided.
proof fn fate_is_true(dynamics: Dynamics, states: [[Bool]], fates: Fates, number: Int, at: Int) {
  require fates.are_checked(dynamics, states),
    0 <= number < states.size,
    0 <= at < fates.entries.size
  claim (fates.by_number[number] is :ends_in(pattern) and pattern == at)
    == ends_only_in(dynamics, states[number], states[fates.entries[at]])

  if fates.by_number[number] is :ends_in(pattern) {
    ends_as_fated(dynamics, states, fates, number, pattern)
  }

  if ends_only_in(dynamics, states[number], states[fates.entries[at]]) {
    prove every j, other in fates.entries {
      if is_way(dynamics, states, number, other) { j == at }
    } by {
      if fates.by_number[other] is :ends_in(own) {
        ends_as_fated(dynamics, states, fates, other, own)
      }
    }
  }
}

proof fn are_the_fates(dynamics: Dynamics, states: [[Bool]], fates: Fates) {
  require fates.are_checked(dynamics, states)
  claim fates.are_true(dynamics, states)

  prove every at, entry in fates.entries {
    is_final(dynamics, states[entry])
      and every j, other in fates.entries { at == j or not is_way(dynamics, states, entry, other) }
  } by {
    if fates.by_number[entry] is :ends_in(own) {
      ends_as_fated(dynamics, states, fates, entry, own)
    }
  }

  prove every number, fate in fates.by_number {
    every at, entry in fates.entries {
      (fate is :ends_in(pattern) and pattern == at)
        == ends_only_in(dynamics, states[number], states[entry])
    }
  } by {
    fate_is_true(dynamics, states, fates, number, at)
  }
}
