// Fixes the nodes that have no choice, so that fewer states are left to explore.

import ./dynamics { Dynamics }
import ./reach { is_final, leads_to }
import ./rules { Rule, State, agrees }
import ./waiting { Waiting }

// Returns the value of each node that's held or forced, and none for the others. A node is forced
// if its rule gives only one answer, given the nodes that are already fixed. It takes that value at
// its next update and keeps it, so it has that value in every final pattern.
pub fn fix(dynamics: Dynamics) -> List<Bool?> {
  claim is_trap(dynamics, result) and loses_no_pattern(dynamics, result)

  // In any order of the nodes, there's at most a look at a rule for each node and each input. A
  // look asks whether the rule can give on, and then off.
  claim Rule.can_give.calls.size <= 2 * dynamics.rules.sum(rule => 1 + rule.inputs.size)

  var fixed = copy dynamics.held, waiting = Waiting.new(dynamics.rules.size)
  var news = List<Size>()  // One list serves every spread, which leaves it empty.
  for node, rule in dynamics.rules {
    invariant is_trap(dynamics, fixed) and loses_no_pattern(dynamics, fixed)
    invariant Rule.can_give.calls.size + 2 * waiting.count()
      <= 2 * dynamics.rules[..node].sum(done => 1 + done.inputs.size)

    if fixed[node] is not none { continue }
    if fix_if_forced(dynamics, edit fixed, node) {
      news.push(node)
      spread(dynamics, edit fixed, edit waiting, edit news)
    } else {
      waiting.add(node, rule, fixed)
    }
  }

  fixed
}

// Fixes the waiting nodes that are forced by the newly fixed ones in `news`, and then those that
// they force in turn.
fn spread(
  dynamics: Dynamics,
  edit fixed: List<Bool?>,
  edit waiting: Waiting,
  edit news: List<Size>,
) {
  proved require is_trap(dynamics, fixed) and loses_no_pattern(dynamics, fixed)
  claim is_trap(dynamics, fixed) and loses_no_pattern(dynamics, fixed)
  claim Rule.can_give.calls.size + 2 * waiting.count() <= 2 * (old waiting).count()

  while news.pop() is some(input) {
    invariant is_trap(dynamics, fixed) and loses_no_pattern(dynamics, fixed)
    invariant Rule.can_give.calls.size + 2 * waiting.count() <= 2 * (old waiting).count()

    readers = waiting.take_readers(input)
    for done, reader in readers {
      invariant is_trap(dynamics, fixed) and loses_no_pattern(dynamics, fixed)
      invariant Rule.can_give.calls.size + 2 * (waiting.count() + readers.size - done)
        <= 2 * (old waiting).count()

      if fixed[reader.node] is none
          and waiting.may_force(reader, dynamics.rules[reader.node], fixed[input] == true)
          and fix_if_forced(dynamics, edit fixed, reader.node) {
        news.push(reader.node)
      }
    }
  }
}

// Looks at a node's rule, and returns whether it fixed the node.
fn fix_if_forced(dynamics: Dynamics, edit fixed: List<Bool?>, node: Size) -> Bool {
  proved require is_trap(dynamics, fixed) and loses_no_pattern(dynamics, fixed)
  require node < fixed.size, fixed[node] is none
  claim is_trap(dynamics, fixed) and loses_no_pattern(dynamics, fixed)
  claim Rule.can_give.calls.size <= 2

  rule = dynamics.rules[node]
  can_be_on = rule.can_give(true, fixed)
  if can_be_on and rule.can_give(false, fixed) { return false }

  fixed[node] = can_be_on
  prove every state: State {
    if agrees(state, dynamics.held) and is_final(dynamics, state) { agrees(state, fixed) }
  } by {
    final_states_are_trapped(dynamics, fixed, state, node)
  }

  true
}

// The held nodes are among the fixed ones, and once the fixed nodes all have their values, no
// update changes any of them.
pub spec fn is_trap(dynamics: Dynamics, fixed: [Bool?]) -> Bool {
  fixed.size == dynamics.held.size
    and (every node, value in dynamics.held { value is none or fixed[node] == value })
    and every state: State {
      if agrees(state, fixed) {
        every node, value in fixed { value is none or value == dynamics.updated_node(state, node) }
      }
    }
}

// Every state of every final pattern has the fixed nodes' values.
pub spec fn loses_no_pattern(dynamics: Dynamics, fixed: [Bool?]) -> Bool {
  every state: State {
    if agrees(state, dynamics.held) and is_final(dynamics, state) { agrees(state, fixed) }
  }
}

// The network never leaves a trap.
pub proof fn stays_trapped(dynamics: Dynamics, fixed: [Bool?], from: [Bool], to: [Bool]) {
  require is_trap(dynamics, fixed), agrees(from, fixed), leads_to(dynamics, from, to)
  claim agrees(to, fixed)

  reach.is_kept(dynamics, from, to, state => agrees(state, fixed))
}

// If a final state could enter a trap, it's there already, since it can come back.
proof fn final_states_are_trapped(dynamics: Dynamics, fixed: [Bool?], state: State, turn: Int) {
  require is_trap(dynamics, fixed), is_final(dynamics, state)
  require state.size == dynamics.rules.size, 0 <= turn < state.size
  require agrees(dynamics.updated(state, turn), fixed)
  claim agrees(state, fixed)

  reach.leads_by_turn(dynamics, state, turn)
  stays_trapped(dynamics, fixed, dynamics.updated(state, turn), state)
}
