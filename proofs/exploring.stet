// Why a report keeps what was proved of a search's findings.

part of exploring

spec fn are_patterns_of(dynamics: Dynamics, findings: [Finding], patterns: [Pattern]) -> Bool {
  patterns.size == findings.size and every at, pattern in patterns {
    findings[at].is_spelled_out(dynamics, pattern.route, pattern.states)
  }
}

pub proof fn ignores_order(
  dynamics: Dynamics,
  fixed: [Bool?],
  found: [Finding],
  ranked: [Finding],
) {
  require are_patterns(dynamics, fixed, found), is_permutation(ranked, found)
  claim are_patterns(dynamics, fixed, ranked)
  claim every finding in ranked { found.has(finding) }
  claim if is_census(dynamics, fixed, found) { is_census(dynamics, fixed, ranked) }
}
