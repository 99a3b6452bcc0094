// Gives each starting state a number, whose bits are its free nodes, and updates those numbers.

part proofs/space

import ./dynamics { Dynamics, Update }
import ./fates { Fate, Fates, Numbering, has_fate, is_fate_kept }
import ./forcing { is_trap }
import ./reach { ends_only_in }
import ./rules { State, agrees }

// `free` has the node for each bit of a number. For each number, `changes` has the bits of the
// nodes that would change if they were updated.
pub type Space {
  pub readonly dynamics: ProofOnly<Dynamics>,
  pub readonly fixed: List<Bool?>,
  pub readonly free: List<Size>,
  pub readonly update: Update,
  pub readonly changes: List<u32>,
}
  claim @update == @dynamics.update and @fixed.size == @dynamics.rules.size
  claim @free.size <= 30 and @changes.size == 1 << @free.size
  claim @free.size == @fixed.count(value => value is none)
  claim is_table(@dynamics, @fixed, @free, @changes)

pub fn Space.new(dynamics: Dynamics, fixed: [Bool?]) -> Space {
  proved require is_trap(dynamics, fixed) and fixed.count(value => value is none) <= 30
  claim result.dynamics == dynamics and result.fixed == fixed

  free = free_nodes(fixed)
  var state = fixed.map(value => value == true), changes = List<u32>()
  changes.reserve(1 << free.size)
  for number in 0..1 << free.size {
    invariant agrees(state, fixed) and changes.size == number

    load(edit state, fixed, free, number)
    changes.push(changes_in(dynamics, state, free))
  }

  Space { dynamics: proof_only(dynamics), fixed, free, update: dynamics.update, changes }
}

fn free_nodes(fixed: [Bool?]) -> List<Size> {
  claim result.size == fixed.count(value => value is none) and are_free_nodes(fixed, result)

  var free = List<Size>()
  for node, value in fixed {
    invariant free.size == bit_of(fixed, node)

    if value is none { free.push(node) }
  }

  free
}

fn load(edit state: State, fixed: [Bool?], free: [Size], number: Size) {
  proved require agrees(state, fixed) and are_free_nodes(fixed, free)
  claim state == starting_state(fixed, number) and agrees(state, fixed)

  for bit, node in free { state[node] = (number >> bit) & 1 == 1 }
}

fn changes_in(dynamics: Dynamics, state: State, free: [Size]) -> u32 {
  proved require free.size <= 30 and state.size == dynamics.rules.size
  claim are_changes(dynamics, state, free, result)

  var changes: u32 = 0
  for bit, node in free {
    invariant changes < 1 << bit
    invariant every done in 0..bit {
      free[done] < state.size
        and is_set(changes, done) == (dynamics.updated_node(state, free[done]) != state[free[done]])
    }

    is_unsettled = dynamics.is_unsettled(state, node)
    proof sets_top_bit(changes, bit, is_unsettled)
    changes += u32(Int(is_unsettled) << bit)
  }

  changes
}

pub fn Space.state(self, number: Size) -> State {
  claim result == starting_state(@fixed, number) and agrees(result, @fixed)

  var state = @fixed.map(value => value == true)
  load(edit state, @fixed, @free, number)
  state
}

// Returns the number of the state after the turn of the node that has this bit.
pub fn Space.after(self, number: Size, bit: Size) -> Size {
  require number < @changes.size, bit < @free.size
  claim result == @numbered_after(number, bit)

  changes = Int(@changes[number])
  number ^ if @update is :together { changes } else { changes & (1 << bit) }
}

pub Space is Numbering {
  spec fn allowed(self) -> Dynamics { @dynamics }

  spec fn numbered(self) -> [[Bool]] {
    range_list(0, @changes.size).map(number => starting_state(@fixed, number))
  }

  fn state_count(self) -> Size { @changes.size }

  fn has_update(self, from: Size, to: Size) -> Bool {
    bit = (from ^ to).trailing_zeros()
    next = @after(from, bit)
    proof after_is_update(self, from, bit)
    proof reach.leads_by_turn(@dynamics, starting_state(@fixed, from), @free[bit])
    next == to
  }

  fn keeps_fate(self, number: Size, fates: [Fate?]) -> Bool {
    fate = fates[number]
    for bit in 0..@free.size {
      if fates[@after(number, bit)] != fate { return false }
      if @update is :together { break }  // Any node's turn is everyone's.
    }

    proof covers_every_turn(self, fates, number)
    true
  }
}

// The starting states are numbered from 0 up to 2 to the power of the number of free nodes. The
// first free node is the lowest bit.
pub spec fn starting_state(fixed: [Bool?], number: Int) -> [Bool] {
  opaque

  claim agrees(result, fixed)

  range_list(0, fixed.size).map(node => fixed[node] else is_set(number, bit_of(fixed, node)))
}

// How many starting states can end nowhere but in the pattern that has `entry`.
pub spec fn starts_into(dynamics: Dynamics, fixed: [Bool?], entry: [Bool]) -> Int {
  opaque
  numbers = range_list(0, 1 << fixed.count(value => value is none))
  numbers.count(number => ends_only_in(dynamics, starting_state(fixed, number), entry))
}

spec fn bit_of(fixed: [Bool?], node: Int) -> Int {
  require 0 <= node <= fixed.size

  fixed[..node].count(value => value is none)
}

spec fn is_set(number: Int, bit: Int) -> Bool {
  opaque
  bit >= 0 and (number >> bit) & 1 == 1
}

pub spec fn Space.numbered_after(self, number: Int, bit: Int) -> Int {
  opaque

  require 0 <= number < @changes.size, 0 <= bit < @free.size

  changes = Int(@changes[number])
  number ^ if @update is :together { changes } else { changes & (1 << bit) }
}
