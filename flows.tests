import ./inner_helpers { dynamics_of }
import ./tests/model { Model }

type Few = Int where 0 <= it <= 40

// Returns each pattern's lower bound, with the model's chance for it.
fn bounds_and_chances(seed: Int, effort: Effort) -> List<(F64, F64)> {
  model = Model.random_restless(seed)
  dynamics = dynamics_of(model)
  (start, starts) = model.random_start(seed)
  region =
    Region.within(128, dynamics, start.values(model.network(), dynamics)) else panic("it has room")
  fates = region.fates()
  bounds = lower_bounds(region, fates, effort)
  expect bounds.sum() <= whole

  chances = model.chances(starts)
  List.filled_by(bounds.size, at => {
    pattern = dynamics.reachable(region.states[fates.entries[at]]).sorted()
    (F64(bounds[at]) / F64(whole), chances[pattern])
  })
}

// The model's own rounding is far below this.
const model_error = 1e-12

test "a bound is within a millionth of the model's chance" (seed: Int) {
  for (bound, chance) in bounds_and_chances(seed, Effort {}) {
    expect chance - 1e-6 <= bound <= chance + model_error
  }
}

test "a bound is never too high, however soon the work stops" (seed: Int, passes: Few, spare: Few) {
  for (bound, chance) in bounds_and_chances(seed, Effort { passes, spare_updates: 20 * spare }) {
    expect bound <= chance + model_error
  }
}

test "the spare updates alone make the ranges narrow" (seed: Int) {
  expect bounds_and_chances(seed, Effort { passes: 0 }).sum(((bound, _)) => bound) >= 0.9999
}
