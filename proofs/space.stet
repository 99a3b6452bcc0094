// Why updating a number does what updating its state would.

part of space

spec fn are_free_nodes(fixed: [Bool?], free: [Size]) -> Bool {
  (every bit, node in free {
    node < fixed.size and fixed[node] is none and bit_of(fixed, node) == bit
  }) and every node, value in fixed { value is not none or free.get(bit_of(fixed, node)) == node }
}

spec fn are_changes(dynamics: Dynamics, state: [Bool], free: [Size], changes: Int) -> Bool {
  opaque
  state.size == dynamics.rules.size and 0 <= changes < 1 << free.size and every bit, node in free {
    node < state.size
      and is_set(changes, bit) == (dynamics.updated_node(state, node) != state[node])
  }
}

spec fn is_table(dynamics: Dynamics, fixed: [Bool?], free: [Size], changes: [u32]) -> Bool {
  opaque
  is_trap(dynamics, fixed) and are_free_nodes(fixed, free) and every number, bits in changes {
    are_changes(dynamics, starting_state(fixed, number), free, bits)
  }
}

proof fn sets_top_bit(number: u32, bit: Size, is_on: Bool) {
  require bit < 30, number < 1 << bit
  claim number + (Int(is_on) << bit) < 1 << (bit + 1)
  claim is_set(number + (Int(is_on) << bit), bit) == is_on
  claim every lower in 0..bit {
    is_set(number + (Int(is_on) << bit), lower) == is_set(number, lower)
  }
}

proof fn flips_bits(number: u32, changes: u32, count: Size, bit: Size) {
  require bit < count <= 30, number < 1 << count, changes < 1 << count
  claim 0 <= Int(number) ^ Int(changes) < 1 << count
  claim 0 <= Int(number) ^ (Int(changes) & (1 << bit)) < 1 << count
  claim every other in 0..30 {
    is_set(Int(number) ^ Int(changes), other) == (is_set(number, other) != is_set(changes, other))
  }

  claim every other in 0..30 {
    is_set(Int(number) ^ (Int(changes) & (1 << bit)), other)
      == (is_set(number, other) != (other == bit and is_set(changes, other)))
  }
}

pub proof fn after_is_update(space: Space, number: Int, bit: Int) {
  require 0 <= number < space.changes.size, 0 <= bit < space.free.size
  claim 0 <= space.numbered_after(number, bit) < space.changes.size
    and space.free[bit] < space.fixed.size
  claim starting_state(space.fixed, space.numbered_after(number, bit))
    == space.dynamics.updated(starting_state(space.fixed, number), space.free[bit])

  state = starting_state(space.fixed, number)
  prove are_changes(space.dynamics, state, space.free, space.changes[number])
  flips_bits(u32(number), space.changes[number], space.free.size, bit)
}

// Any turn either changes nothing, or does what some free node's turn does.
proof fn update_is_after(space: Space, number: Int, turn: Int) {
  require 0 <= number < space.changes.size, 0 <= turn < space.fixed.size

  spec state = starting_state(space.fixed, number)
  claim space.dynamics.updated(state, turn) == state or any bit in 0..space.free.size {
    space.dynamics.updated(state, turn)
      == starting_state(space.fixed, space.numbered_after(number, bit))
  }

  if space.fixed[turn] is none {
    after_is_update(space, number, bit_of(space.fixed, turn))
  } else if space.update is :together and space.free.size > 0 {
    after_is_update(space, number, 0)
  }
}

// The number whose lowest `count` bits are the state's first free nodes.
spec fn number_of(state: [Bool], free: [Size], count: Int) -> Int {
  if count <= 0 or count > free.size { return 0 }
  number_of(state, free, count - 1) + (Int(state.get(free[count - 1]) == true) << (count - 1))
}

proof fn number_has_bits(state: [Bool], free: [Size], count: Size) {
  require count <= free.size <= 30
  decreases count
  claim 0 <= number_of(state, free, count) < 1 << count
  claim every bit in 0..count {
    is_set(number_of(state, free, count), bit) == (state.get(free[bit]) == true)
  }

  if count > 0 {
    number_has_bits(state, free, count - 1)
    sets_top_bit(
      u32(number_of(state, free, count - 1)),
      count - 1,
      state.get(free[count - 1]) == true,
    )
  }
}

// No starting state is left out.
proof fn has_number(space: Space, state: [Bool]) {
  require agrees(state, space.fixed)
  claim any number in 0..space.changes.size { state == starting_state(space.fixed, number) }

  number_has_bits(state, space.free, space.free.size)
  prove state == starting_state(space.fixed, number_of(state, space.free, space.free.size))
}

// No starting state has two numbers.
proof fn has_one_number(space: Space, one: Int, other: Int) {
  require 0 <= one < space.changes.size, 0 <= other < space.changes.size
  require starting_state(space.fixed, one) == starting_state(space.fixed, other)
  claim one == other

  same_bits(u32(one), u32(other), space.free.size)
}

proof fn same_bits(one: u32, other: u32, count: Size) {
  require count <= 30, one < 1 << count, other < 1 << count
  require every bit in 0..30 { bit >= count or is_set(one, bit) == is_set(other, bit) }
  claim one == other by bits
}

pub proof fn numbers_each_once(space: Space) {
  claim space.numbered().all_distinct(state => state)
  claim every state: State {
    if agrees(state, space.fixed) { space.numbered().has(state) }
  } by {
    has_number(space, state)
  }

  prove every one in 0..space.changes.size {
    every other in 0..space.changes.size {
      if starting_state(space.fixed, one) == starting_state(space.fixed, other) { one == other }
    }
  } by {
    has_one_number(space, one, other)
  }
}

pub proof fn counts_starts(space: Space, fates: Fates, at: Int) {
  require fates.are_true(space.dynamics, space.numbered()), 0 <= at < fates.entries.size
  claim fates.by_number.count(fate => fate is :ends_in(pattern) and pattern == at)
    == starts_into(space.dynamics, space.fixed, starting_state(space.fixed, fates.entries[at]))
}

// If the free nodes' turns keep a state's fate, every turn does.
proof fn covers_every_turn(space: Space, fates: [Fate?], number: Int) {
  require 0 <= number < space.changes.size, number < fates.size
  require every bit in 0..space.free.size {
    fates.get(space.numbered_after(number, bit)) is some(next) and next == fates[number]
  }

  claim is_fate_kept(space.dynamics, space.numbered(), fates, number)

  (states, state) = (space.numbered(), starting_state(space.fixed, number))
  prove every bit in 0..space.free.size {
    has_fate(
      states,
      fates,
      starting_state(space.fixed, space.numbered_after(number, bit)),
      fates[number],
    )
  } by {
    after_is_update(space, number, bit)
  }

  prove every turn in 0..space.fixed.size {
    has_fate(states, fates, space.dynamics.updated(state, turn), fates[number])
  } by {
    update_is_after(space, number, turn)
  }
}
