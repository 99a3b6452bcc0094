// Why a report keeps what was proved of a search's findings.

part of exploring

spec fn are_patterns_of(dynamics: Dynamics, findings: [Finding], patterns: [Pattern]) -> Bool {
  patterns.size == findings.size and every at, pattern in patterns {
    is_sound(dynamics, pattern) and pattern.states[0] == findings[at].entry(dynamics)
  }
}

pub proof fn ignores_order(
  dynamics: Dynamics,
  fixed: [Bool?],
  found: [Finding],
  ranked: [Finding],
) {
  require are_patterns(dynamics, fixed, found), is_permutation(ranked, found)
  claim are_patterns(dynamics, fixed, ranked)
  claim every finding in ranked { found.has(finding) }
  claim if is_census(dynamics, fixed, found) { is_census(dynamics, fixed, ranked) }
}

proof fn lists_each_once(
  dynamics: Dynamics,
  fixed: [Bool?],
  findings: [Finding],
  patterns: [Pattern],
) {
  require are_patterns(dynamics, fixed, findings), are_patterns_of(dynamics, findings, patterns)
  claim are_disjoint(patterns)

  prove every i, one in patterns {
    every j, other in patterns {
      every state in one.states {
        if other.states.has(state) { i == j }
      }
    }
  } by {
    reach.leads_through(dynamics, one.states[0], state, other.states[0])
  }
}

proof fn misses_none(dynamics: Dynamics, fixed: [Bool?], findings: [Finding], patterns: [Pattern]) {
  require is_census(dynamics, fixed, findings), are_patterns_of(dynamics, findings, patterns)
  require forcing.loses_no_pattern(dynamics, fixed)
  claim has_every_pattern(dynamics, patterns)

  prove every state: State {
    every at, finding in findings {
      if agrees(state, dynamics.held)
          and is_final(dynamics, state)
          and leads_to(dynamics, state, finding.entry(dynamics)) {
        patterns[at].states.has(state)
      }
    }
  } by {
    reach.stays_inside(dynamics, patterns[at].states, patterns[at].states[0], state)
  }
}
