// Why fates that are both possible and settled are the true ones.

part of fates

// The state does lead to the pattern that its fate names, or to two if it's undecided.
spec fn is_possible(space: Space, entries: [Size], number: Int, fate: Fate) -> Bool {
  opaque
  match fate {
    :ends_in(pattern) => pattern < entries.size and is_way(space, number, entries[pattern])
    :undecided => any i, one in entries {
      any j, other in entries {
        i != j and is_way(space, number, one) and is_way(space, number, other)
      }
    }
  }
}

spec fn are_possible(space: Space, entries: [Size], fates: [Fate?]) -> Bool {
  fates.size == space.changes.size and every number, fate in fates {
    if fate is some(given) { is_possible(space, entries, number, given) }
  }
}

spec fn are_settled(space: Space, entries: [Size], fates: [Fate?]) -> Bool {
  fates.size == space.changes.size
    and (every pattern, entry in entries {
      entry < fates.size and fates[entry] is :ends_in(own) and own == pattern
    })
    and every number, fate in fates {
      fate is not none
        and (fate is :undecided or every bit in 0..space.free.size {
          fates.get(space.numbered_after(number, bit)) is some(next) and next == fate
        })
    }
}

proof fn passes_back(
  space: Space,
  entries: [Size],
  source: Int,
  bit: Int,
  fate: Fate,
  earlier: Fate?,
) {
  require 0 <= source < space.changes.size, 0 <= bit < space.free.size
  require is_possible(space, entries, space.numbered_after(source, bit), fate)
  require if earlier is some(other) { other != fate and is_possible(space, entries, source, other) }
  claim is_possible(space, entries, source, if earlier is none { fate } else { :undecided })

  (state, next) = (starting_state(space.fixed, source), space.numbered_after(source, bit))
  after_is_update(space, source, bit)
  reach.leads_by_turn(space.dynamics, state, space.free[bit])
  prove every entry in entries {
    if is_way(space, next, entry) { is_way(space, source, entry) }
  } by {
    reach.leads_through(
      space.dynamics,
      state,
      starting_state(space.fixed, next),
      starting_state(space.fixed, entry),
    )
  }
}

spec fn has_fate(space: Space, fates: [Fate?], state: [Bool], fate: Fate?) -> Bool {
  any number, other in fates {
    other == fate and state == starting_state(space.fixed, number)
  }
}

// Wherever a state goes, it keeps a fate that names a pattern.
proof fn keeps_fate(space: Space, entries: [Size], fates: [Fate?], number: Int, to: [Bool]) {
  require are_settled(space, entries, fates), 0 <= number < fates.size, fates[number] is :ends_in(_)
  require leads_to(space.dynamics, starting_state(space.fixed, number), to)
  claim has_fate(space, fates, to, fates[number])

  prove every other, fate in fates {
    every turn in 0..space.fixed.size {
      if fate == fates[number] {
        has_fate(
          space,
          fates,
          space.dynamics.updated(starting_state(space.fixed, other), turn),
          fate,
        )
      }
    }
  } by {
    update_is_after(space, other, turn)
  }

  reach.is_kept(
    space.dynamics,
    starting_state(space.fixed, number),
    to,
    state => has_fate(space, fates, state, fates[number]),
  )
}

// A state whose fate names a pattern can reach it from wherever it goes, and can reach no other.
proof fn ends_as_fated(space: Space, entries: [Size], fates: [Fate?], number: Int, pattern: u32) {
  require are_possible(space, entries, fates), are_settled(space, entries, fates)
  require 0 <= number < fates.size, fates[number] == :ends_in(pattern)
  claim pattern < entries.size
  claim ends_only_in(
    space.dynamics,
    starting_state(space.fixed, number),
    starting_state(space.fixed, entries[pattern]),
  )
  claim every at, entry in entries { at == pattern or not is_way(space, number, entry) }

  state = starting_state(space.fixed, number)
  prove every to: State {
    if leads_to(space.dynamics, state, to) {
      leads_to(space.dynamics, to, starting_state(space.fixed, entries[pattern]))
    }
  } by {
    keeps_fate(space, entries, fates, number, to)
  }

  prove every at, entry in entries {
    if is_way(space, number, entry) { at == pattern }
  } by {
    keeps_fate(space, entries, fates, number, starting_state(space.fixed, entry))
    prove every other in 0..fates.size {
      if starting_state(space.fixed, other) == starting_state(space.fixed, entry) { other == entry }
    } by {
      has_one_number(space, other, entry)
    }
  }
}

proof fn finds_all_patterns(space: Space, entries: [Size], fates: [Fate?]) {
  require are_possible(space, entries, fates), are_settled(space, entries, fates)
  claim are_all_patterns(space, entries)

  prove every at, entry in entries {
    reach.is_final(space.dynamics, starting_state(space.fixed, entry))
      and every j, other in entries { at == j or not is_way(space, entry, other) }
  } by {
    if fates[entry] is :ends_in(pattern) { ends_as_fated(space, entries, fates, entry, pattern) }
  }

  prove every start: State {
    if agrees(start, space.fixed) {
      any entry in entries {
        leads_to(space.dynamics, start, starting_state(space.fixed, entry))
      }
    }
  } by {
    has_number(space, start)
  }
}

proof fn fate_is_true(space: Space, entries: [Size], fates: [Fate?], number: Int, at: Int) {
  require are_possible(space, entries, fates), are_settled(space, entries, fates)
  require 0 <= number < fates.size, 0 <= at < entries.size
  claim (fates[number] is :ends_in(pattern) and pattern == at) == ends_only_in(
    space.dynamics,
    starting_state(space.fixed, number),
    starting_state(space.fixed, entries[at]),
  )

  (state, entry) = (starting_state(space.fixed, number), starting_state(space.fixed, entries[at]))
  if fates[number] is :ends_in(pattern) { ends_as_fated(space, entries, fates, number, pattern) }
  if ends_only_in(space.dynamics, state, entry) {
    finds_all_patterns(space, entries, fates)
    prove every j, other in entries {
      if is_way(space, number, other) { j == at }
    }
  }
}

proof fn counts_starts(space: Space, entries: [Size], fates: [Fate?], at: Int) {
  require are_possible(space, entries, fates),
    are_settled(space, entries, fates),
    0 <= at < entries.size
  claim fates.count(fate => fate is :ends_in(pattern) and pattern == at)
    == starts_into(space.dynamics, space.fixed, starting_state(space.fixed, entries[at]))

  prove every number, fate in fates {
    (fate is :ends_in(pattern) and pattern == at) == ends_only_in(
      space.dynamics,
      starting_state(space.fixed, number),
      starting_state(space.fixed, entries[at]),
    )
  } by {
    fate_is_true(space, entries, fates, number, at)
  }
}
