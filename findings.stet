// What a search returns, and how that becomes the route and the states that a caller gets.

import ./dynamics { Dynamics }
import ./patterns { are_disjoint, is_way_in }
import ./reach { is_final, is_pattern, leads_to }
import ./rules { State, agrees }

// A search's way of naming a final pattern: these turns lead into it from `start`.
pub data Finding { start: State, turns: List<Size> }

// The route and the states are worked out from the rules again, so no mistake in a search could
// make a pattern that isn't closed.
pub fn Finding.route_and_states(self, dynamics: Dynamics) -> (List<State>, List<State>) {
  proved require agrees(@start, dynamics.held) and is_final(dynamics, @entry(dynamics))
  claim @is_spelled_out(dynamics, result.0, result.1)

  route = dynamics.route(@start, @turns)
  states = dynamics.reachable(route[route.size - 1])
  proof reach.final_has_pattern(dynamics, states[0], states)
  (route, states)
}

// The rest of this file defines the terms that the claims use, and has lemmas about them.

// The state where the turns end.
pub spec fn Finding.entry(self, dynamics: Dynamics) -> [Bool] {
  opaque

  claim result.size == @start.size

  if @start.size == dynamics.rules.size { dynamics.end_of(@start, @turns) } else { @start }
}

// Each finding leads from a starting state into a final pattern, and no two into the same one.
pub spec fn are_patterns(dynamics: Dynamics, fixed: [Bool?], findings: [Finding]) -> Bool {
  (every finding in findings {
    agrees(finding.start, fixed) and is_final(dynamics, finding.entry(dynamics))
  })
    and every i, one in findings {
      every j, other in findings {
        i == j or not leads_to(dynamics, one.entry(dynamics), other.entry(dynamics))
      }
    }
}

// These are the finding's own route and pattern.
pub spec fn Finding.is_spelled_out(
  self,
  dynamics: Dynamics,
  route: [State],
  states: [State],
) -> Bool {
  is_way_in(dynamics, route, states) and route[0] == @start and states[0] == @entry(dynamics)
}

// The patterns of such findings share no state, and have each final state that leads to an entry.
pub proof fn lists_each_once(
  dynamics: Dynamics,
  fixed: [Bool?],
  findings: [Finding],
  patterns: [List<State>],
) {
  require are_patterns(dynamics, fixed, findings), patterns.size == findings.size
  require every at, states in patterns {
    is_pattern(dynamics, states) and states[0] == findings[at].entry(dynamics)
  }

  claim are_disjoint(patterns)
  claim every state: State {
    every at, finding in findings {
      if is_final(dynamics, state) and leads_to(dynamics, state, finding.entry(dynamics)) {
        patterns[at].has(state)
      }
    }
  } by {
    reach.stays_inside(dynamics, patterns[at], patterns[at][0], state)
  }

  prove every i, one in patterns {
    every j, other in patterns {
      every state in one {
        if other.has(state) { i == j }
      }
    }
  } by {
    reach.leads_through(dynamics, one[0], state, other[0])
  }
}
