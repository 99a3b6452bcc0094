// Why a report keeps what was proved of a search's findings.

part of exploring

spec fn are_patterns_of(dynamics: Dynamics, findings: [Finding], patterns: [Pattern]) -> Bool {
  patterns.size == findings.size and every at, pattern in patterns {
    findings[at].is_spelled_out(dynamics, pattern.route, pattern.states)
  }
}

proof fn ignores_order(dynamics: Dynamics, found: [Pattern], ranked: [Pattern]) {
  require are_disjoint(found.map(pattern => pattern.states)), is_permutation(ranked, found)
  claim are_disjoint(ranked.map(pattern => pattern.states))
  claim every pattern in ranked { found.has(pattern) }
  claim if has_every_pattern(dynamics, found) { has_every_pattern(dynamics, ranked) }
}
