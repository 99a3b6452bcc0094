// What claims mean by a true chance, and lemmas about it. Nothing here runs.

part proofs/odds

import ./chances { Parts, whole }
import ./dynamics { Dynamics }
import ./fates { Fates }
import ./findings { Finding }
import ./flows { Prizes, are_bounds, follow, is_covered, total, value, won }
import ./reach { ends_only_in, is_final, leads_to }
import ./regions { Region, are_successors, changing, every_start }
import ./rules { State }

// A chance for each state, as a fraction of `scale`. A network's true chances are all fractions, so
// they can be written this way.
pub spec data Odds { scale: Int, values: SpecMap<State, Int> }

pub spec fn Odds.at(self, state: State) -> Int {
  opaque
  @values.get(state) else 0
}

// The laws that the chance of any kind of ending obeys. A state's is the average, over all the
// nodes, of the chance after that node's turn. If it can end in only one pattern, it has the same
// chance as that pattern's states.
pub spec fn are_odds(dynamics: Dynamics, odds: Odds) -> Bool {
  opaque
  odds.scale > 0 and every state: State {
    if state.size == dynamics.rules.size {
      0 <= odds.at(state) <= odds.scale
        and state.size * odds.at(state)
          == range_list(0, state.size).sum(turn => odds.at(dynamics.updated(state, turn)))
        and every entry: State {
          if ends_only_in(dynamics, state, entry) { odds.at(state) == odds.at(entry) }
        }
    }
  }
}

// These are the true chances of ending in a final state that's wanted. It's certain for a state
// that is one or can end in no other, and impossible for one that can end in none.
pub spec fn are_odds_of(dynamics: Dynamics, odds: Odds, is_wanted: fn(State) -> Bool) -> Bool {
  are_odds(dynamics, odds) and every state: State {
    if state.size == dynamics.rules.size {
      (if is_final(dynamics, state) {
        odds.at(state) == if is_wanted(state) { odds.scale } else { 0 }
      })
        and (odds.at(state) == odds.scale
          or any last: State { can_end_in(dynamics, state, last) and not is_wanted(last) })
        and (odds.at(state) == 0
          or any last: State { can_end_in(dynamics, state, last) and is_wanted(last) })
    }
  }
}

pub spec fn can_end_in(dynamics: Dynamics, state: State, last: State) -> Bool {
  leads_to(dynamics, state, last) and is_final(dynamics, last)
}

// The average chance of the starting states is from `least` to `most` parts of the whole.
pub spec fn is_between(odds: Odds, start: [Bool?], least: Int, most: Int) -> Bool {
  starts = every_start(start)
  least * odds.scale * starts.size <= whole * starts.sum(state => odds.at(state))
    and whole * starts.sum(state => odds.at(state)) <= most * odds.scale * starts.size
}

// The total of the bounds of the patterns whose entries have this chance. Each bound is for the
// finding at the same position.
pub spec fn bound_at(
  odds: Odds,
  level: Int,
  dynamics: Dynamics,
  findings: [Finding],
  bounds: [Int],
) -> Int {
  bound = bounds.last() else return 0
  last = bounds.size - 1
  is_counted = findings.get(last) is some(finding) and odds.at(finding.entry(dynamics)) == level
  bound_at(odds, level, dynamics, findings, bounds[..last]) + if is_counted { bound } else { 0 }
}

// An ending is at least as likely as the bounds of its patterns say, and so is its opposite.
pub proof fn bounds_hold(
  region: Region,
  fates: Fates,
  bounds: [Parts],
  findings: [Finding],
  odds: Odds,
) {
  require are_odds(region.dynamics, odds),
    fates.are_true(region.dynamics, region.states),
    are_bounds(region, fates, bounds)
  require findings.size == bounds.size,
    every at, finding in findings {
      finding.entry(region.dynamics) == region.states[fates.entries[at]]
    }

  claim is_between(
    odds,
    region.start,
    bound_at(odds, odds.scale, region.dynamics, findings, bounds),
    whole - bound_at(odds, 0, region.dynamics, findings, bounds),
  )

  side_holds(region, fates, bounds, findings, odds, false)
  side_holds(region, fates, bounds, findings, odds, true)
  starts = every_start(region.start)
  sum_same(starts, state => odds.side(state, false), state => odds.at(state))
  opposite_sum(odds, starts)
}
