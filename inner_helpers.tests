// Helpers that the tests of private modules share. They can't go in tests/helpers.tests, since that
// folder sees only what a caller does.

import ./chances { Chance, Parts, Range, whole }
import ./dynamics { Dynamics, Hold, Update }
import ./tests/examples { toggle }
import ./tests/model { Model }

// The range between two numbers of millionths.
pub fn between_millionths(low: Int, high: Int) -> Chance {
  parts = [low, high].map(millionths => Parts(i128(millionths) * whole / 1_000_000))
  :range(Range.from_bounds(parts[0], rest: whole - parts[1]))
}

pub fn dynamics_of(model: Model) -> Dynamics {
  Dynamics.new(model.network(), model.options().holds, model.update)
}

pub fn toggle_dynamics(update: Update, holds: [Hold] = []) -> Dynamics {
  Dynamics.new(toggle(), holds, update)
}
