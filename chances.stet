// How likely something is: a range that holds the true chance, or a share of sampled runs.

// A range counts in parts of this whole, so that its arithmetic is exact, and so is an F64 of it.
pub const whole = 1 << 52
pub type Parts = Int where 0 <= it <= whole

// The true chance is between `low()` and `high()`, or is one of them.
pub type Range { internal readonly least: Parts, internal readonly most: Parts } where least <= most

pub fn Range.low(self) -> F64 { F64(@least) / F64(whole) }
pub fn Range.high(self) -> F64 { F64(@most) / F64(whole) }

// Whether it's at most 0.0001 wide.
pub fn Range.is_narrow(self) -> Bool { @most - @least <= whole / 10_000 }

// The range of a chance that's at least `least`, where the chance of anything else is at least
// `rest`.
internal fn Range.from_bounds(least: Parts, rest: Parts) -> Range {
  Range { least, most: whole - rest }
}

// `count` of all of a sample's `runs`, which include the unfinished ones.
pub data Share { count: Size, runs: Size } where count <= runs and runs >= 1

pub fn Share.fraction(self) -> F64 { F64(@count) / F64(@runs) }

pub type Chance = range(Range) | sampled(Share)
