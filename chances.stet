// How likely something is: a range that holds the true chance, or a share of sampled runs.

// A range counts in parts of this whole, so that its arithmetic is exact, and so is an F64 of it.
pub const whole = 1 << 52
pub type Parts = Int where 0 <= it <= whole
