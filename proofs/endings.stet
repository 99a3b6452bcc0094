// Why endings that are both possible and settled are the true ones.

part of endings

spec fn is_possible(region: Region, entries: [Size], number: Int, nearest: u32?) -> Bool {
  0 <= number < region.states.size
    and if nearest is some(pattern) {
      pattern < entries.size
        and entries[pattern] < region.states.size
        and leads_to(region.dynamics, region.states[number], region.states[entries[pattern]])
    }
}

spec fn are_possible(region: Region, entries: [Size], nearest: [u32?]) -> Bool {
  nearest.size == region.states.size
    and every number, pattern in nearest { is_possible(region, entries, number, pattern) }
}

spec fn Endings.are_settled(self, region: Region) -> Bool {
  (every pattern, entry in @entries {
    entry < @decided.size and @decided[entry] is some(own) and own == pattern
  })
    and every number, pattern in @decided {
      pattern is none
        or (number < region.successors.size and every next in region.successors[number] {
          next < @decided.size and @decided[next] == pattern
        })
    }
}

proof fn passes_back(region: Region, entries: [Size], source: Int, next: u32, nearest: u32?) {
  require 0 <= source < region.states.size, region.successors[source].has(next)
  require is_possible(region, entries, next, nearest)
  claim is_possible(region, entries, source, nearest)

  (dynamics, state) = (region.dynamics, region.states[source])
  prove every turn in 0..state.size {
    leads_to(dynamics, state, dynamics.updated(state, turn))
  } by {
    reach.leads_by_turn(dynamics, state, turn)
  }

  if nearest is some(pattern) {
    reach.leads_through(dynamics, state, region.states[next], region.states[entries[pattern]])
  }
}

spec fn is_decided(region: Region, decided: [u32?], state: [Bool], pattern: u32?) -> Bool {
  any number, other in region.states {
    other == state and decided.get(number) is some(own) and own == pattern
  }
}

// Wherever a decided state goes, it stays decided for the same pattern.
proof fn stays_decided(region: Region, endings: Endings, number: Int, to: [Bool]) {
  require endings.are_settled(region), endings.decided.size == region.states.size
  require 0 <= number < region.states.size, endings.decided[number] is not none
  require leads_to(region.dynamics, region.states[number], to)
  claim is_decided(region, endings.decided, to, endings.decided[number])

  pattern = endings.decided[number]

  reach.is_kept(
    region.dynamics,
    region.states[number],
    to,
    state => is_decided(region, endings.decided, state, pattern),
  )
}

proof fn ends_as_decided(
  region: Region,
  endings: Endings,
  nearest: [u32?],
  number: Int,
  pattern: u32,
) {
  require endings.are_settled(region), are_possible(region, endings.entries, nearest)
  require endings.decided.size == nearest.size,
    0 <= number < nearest.size,
    endings.decided[number] == pattern
  require every other, decided in endings.decided { decided is none or decided == nearest[other] }
  claim pattern < endings.entries.size
    and ends_only_in(
      region.dynamics,
      region.states[number],
      region.states[endings.entries[pattern]],
    )

  entry = region.states[endings.entries[pattern]]
  prove every to: State {
    if leads_to(region.dynamics, region.states[number], to) { leads_to(region.dynamics, to, entry) }
  } by {
    stays_decided(region, endings, number, to)
  }
}

proof fn are_the_endings(region: Region, endings: Endings, nearest: [u32?]) {
  require endings.are_settled(region), are_possible(region, endings.entries, nearest)
  require endings.decided.size == nearest.size, not nearest.has(none)
  require every number, pattern in endings.decided { pattern is none or pattern == nearest[number] }
  claim endings.are_true(region)

  (dynamics, states, entries) = (region.dynamics, region.states, endings.entries)
  prove every number, decided in endings.decided {
    if decided is some(pattern) {
      pattern < entries.size and ends_only_in(dynamics, states[number], states[entries[pattern]])
    }
  } by {
    if decided is some(own) { ends_as_decided(region, endings, nearest, number, own) }
  }

  prove every i, one in entries {
    every j, other in entries {
      if leads_to(dynamics, states[one], states[other]) { i == j }
    }
  } by {
    stays_decided(region, endings, one, states[other])
  }
}
