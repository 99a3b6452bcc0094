// Options, and ways to write and read answers, that the tests share. The networks that they share
// are in examples.tests, and the slow model is in model.tests.

import settle { Chance, Options, Range, RankedHold, Start, State }

pub const one_at_a_time = Options { update: :one_at_a_time }
pub const together = Options { update: :together }
pub const all_off = Start { rest: :off }
pub const all_unknown = Start { rest: :unknown }

pub type SmallBudget = Int where 1 <= it <= 80

// Writes states as in "01 10".
pub fn digits(states: [State]) -> Text {
  states.map(state => state.map(is_on => if is_on { "1" } else { "0" }).join("")).join(" ")
}

// Writes each hold and its shift, as in "x on raises, z off -".
pub fn marks(holds: [RankedHold]) -> Text {
  holds
    .map(entry => match entry.shift {
      :no_difference_shown => "{entry.hold} -"
      else => "{entry.hold} {entry.shift.name}"
    })
    .join(", ")
}

// Whether the chance is a narrow range that holds the truth. A truth of 0 or 1 has to be exact.
pub fn is_about(chance: Chance, truth: F64) -> Bool {
  :range(range) = chance else return false
  widest = if truth == 0.0 or truth == 1.0 { 0.0 } else { 0.0001 }
  range.low() <= truth <= range.high() and range.high() - range.low() <= widest
}

// A narrow range's figure, in tenths of a percent.
pub fn figure(range: Range) -> F64 {
  (low, high) = (1_000.0 * range.low(), 1_000.0 * range.high())
  halfway = low.floor() + 0.5
  if low <= halfway <= high { halfway.ceil() } else { ((low + high) / 2.0).round() }
}
