// Fixes the nodes that have no choice, so that fewer states are left to explore.

import ./dynamics { Dynamics }
import ./rules { State, agrees }

// Returns the value of each node that's held or forced, and none for the others. A node is forced
// if its rule gives only one answer, given the nodes that are already fixed. It takes that value at
// its next update and keeps it, so it has that value in every final pattern.
pub fn fix(dynamics: Dynamics) -> List<Bool?> {
  claim is_trap(dynamics, result)

  var fixed = copy dynamics.held
  loop {
    if not fix_more(dynamics, edit fixed) { return fixed }
  }
}

// Goes through the nodes once, and returns whether it fixed any.
fn fix_more(dynamics: Dynamics, edit fixed: List<Bool?>) -> Bool {
  proved require is_trap(dynamics, fixed)
  claim is_trap(dynamics, fixed)

  var has_grown = false
  for node, rule in dynamics.rules {
    if fixed[node] is not none { continue }
    can_be_on = rule.can_give(true, fixed)
    if can_be_on and rule.can_give(false, fixed) { continue }

    fixed[node] = can_be_on
    has_grown = true
  }

  has_grown
}

// The held nodes are among the fixed ones, and once the fixed nodes all have their values, no
// update changes any of them.
pub spec fn is_trap(dynamics: Dynamics, fixed: [Bool?]) -> Bool {
  fixed.size == dynamics.held.size
    and (every node, value in dynamics.held { value is none or fixed[node] == value })
    and every state: State {
      if agrees(state, fixed) {
        every node, value in fixed { value is none or value == dynamics.updated_node(state, node) }
      }
    }
}
