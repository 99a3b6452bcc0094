// The options that every job takes, and the holds that can be added to them.

import ./dynamics { Hold, Update }
import ./networks { Network }

// A number of states. The upper limit is the most that the graph library can number.
pub type Budget = Int where 1 <= it <= 1 << 30

pub data Options {
  update: Update,
  holds: List<Hold> = [],

  // The most states to explore. If there are more starting states than this, they're sampled.
  budget: Budget = 100_000,

  // Whether to fix the nodes whose rules can give only one answer, as well as the held ones. The
  // final patterns are the same either way, but each fixed node halves the starting states.
  fix_forced: Bool = true,

  // Chooses the random runs of a sample. The same seed gives the same report.
  seed: Int = 0,
}

// Whether the budget covers every state of this many free nodes.
pub fn fits(free_count: Size, budget: Budget) -> Bool {
  free_count <= 30 and 1 << free_count <= budget
}

pub fn with_hold(options: Options, hold: Hold) -> Options {
  // The hold is added, and every other option stays as the caller gave it.
  claim result.holds == options.holds + [hold]
  claim Options { ..result, holds: options.holds } == options

  Options { ..options, holds: options.holds + [hold] }
}

// Returns an off hold and an on hold for each node that isn't held already.
pub fn every_hold(network: Network, options: Options) -> List<Hold> {
  claim every hold: Hold {
    result.has(hold)
      == (network.names.has(hold.node) and every held in options.holds { held.node != hold.node })
  }

  names = network.names.filter(name => not options.holds.any(hold => hold.node == name))
  names.flat_map(name => [Hold.off(name), Hold.on(name)])
}
