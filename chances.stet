// How likely something is: a range that holds the true chance, or a share of sampled runs.

// A range counts in parts of this whole, so that its arithmetic is exact, and so is an F64 of it.
pub const whole = 1 << 52
pub type Parts = Int where 0 <= it <= whole

// The true chance is between `low()` and `high()`, or is one of them.
pub type Range { internal readonly least: Parts, internal readonly most: Parts } where least <= most

// Without this, callers couldn't compare anything that has a chance in it.
pub Range is Equal

pub fn Range.low(self) -> F64 { F64(@least) / F64(whole) }
pub fn Range.high(self) -> F64 { F64(@most) / F64(whole) }

// Whether it's at most 0.0001 wide.
pub fn Range.is_narrow(self) -> Bool {
  claim result == (10_000 * (@most - @least) <= whole)

  @most - @least <= whole / 10_000
}

// The middle of the range, to the nearest thousandth. A narrow range that includes a point halfway
// between two thousandths gets the upper one.
internal fn Range.figure(self) -> Int {
  // A true chance that's exactly halfway is rounded up, wherever it is in a narrow range.
  claim every figure: Int {
    if @is_narrow() and @has_halfway_below(figure) { result == figure }
  }

  // Any other is within half a thousandth of the middle.
  claim (@is_narrow() and @has_halfway_below(result))
    or (2 * result - 1) * whole <= 1_000 * (@least + @most) < (2 * result + 1) * whole

  // A narrow range's upper end rounds as its middle does, unless a halfway point is between them.
  doubled = if @is_narrow() { 2 * @most } else { @least + @most }
  (500 * doubled + whole / 2) / whole
}

// The range of a chance that's at least `least`, where the chance of anything else is at least
// `rest`.
internal fn Range.from_bounds(least: Parts, rest: Parts) -> Range {
  Range { least, most: whole - rest }
}

// `count` of all of a sample's `runs`, which include the unfinished ones.
pub data Share { count: Size, runs: Size } where count <= runs and runs >= 1

pub fn Share.fraction(self) -> F64 { F64(@count) / F64(@runs) }

// A share of fewer runs than this says too little to be printed as a percentage, or ranked by.
const fewest_runs = 100

// The share to the nearest thousandth, or none if it has too few runs.
fn Share.figure(self) -> Int? {
  claim (result is none) == Chance.sampled(self).has_too_few_runs()

  // It's within half a thousandth, and a half is rounded up.
  claim if result is some(figure) {
    (2 * figure - 1) * @runs <= 2_000 * @count < (2 * figure + 1) * @runs
  }

  if @runs < fewest_runs { return none }
  Int((2_000 * i128(@count) + @runs) / (2 * @runs))
}

fn Share.counts(self) -> Text {
  "{@count.with_commas()} of {@runs.with_noun("sampled run", "sampled runs")}"
}

pub type Chance = range(Range) | sampled(Share)

// The true chance is at least this. A share promises nothing, so its bound is 0.
internal fn Chance.lower_bound(self) -> Parts {
  match self {
    :range(range) => range.least
    :sampled(_) => 0
  }
}

// How many sampled runs ended this way. A range comes from no runs.
internal fn Chance.run_count(self) -> Size {
  match self {
    :range(_) => 0
    :sampled(share) => share.count
  }
}

// The thousandths that holds are ranked by, or none for a share of too few runs.
internal fn Chance.figure(self) -> Int? {
  claim if self is :range(range) { result == range.figure() }
  claim if self is :sampled(share) { result == share.figure() }

  match self {
    :range(range) => range.figure()
    :sampled(share) => share.figure()
  }
}

// A narrow range is shown by its figure, and a wide one by its ends, which are rounded outward.
pub Chance is Shown {
  fn text(self) -> Text {
    claim if self is :sampled(share) and @has_too_few_runs() {
      result == "too few runs to tell ({share.counts()})"
    }

    claim if self is :range(range) and range.is_narrow() and 0 < range.figure() < 1_000 {
      result == percent(range.figure())
    }

    match self {
      :sampled(share) => match share.figure() {
        some(figure) => "{percent(figure)} ({share.counts()})"
        none => "too few runs to tell ({share.counts()})"
      }
      :range(range) if range.most == 0 => "exactly 0%"
      :range(range) if range.least == whole => "exactly 100%"
      :range(range) if not range.is_narrow() =>
        "{percent(1_000 * range.least / whole)} to {percent((1_000 * range.most).ceil_div(whole))}"
      :range(range) => match range.figure() {
        0 => "under 0.1%"
        1_000 => "over 99.9%"
        else => percent(range.figure())
      }
    }
  }
}

fn percent(thousandths: Int) -> Text { "{thousandths / 10}.{thousandths % 10}%" }

// The rest of this file defines the terms that the claims use.

// The range includes the point halfway between this many thousandths and one fewer.
spec fn Range.has_halfway_below(self, thousandths: Int) -> Bool {
  2_000 * @least <= (2 * thousandths - 1) * whole <= 2_000 * @most
}

// The range includes the chance of `numerator` out of `scale`.
internal spec fn Range.includes(self, numerator: Int, scale: Int) -> Bool {
  scale > 0 and @least * scale <= whole * numerator <= @most * scale
}

internal spec fn Chance.has_too_few_runs(self) -> Bool {
  self is :sampled(share) and share.runs < 100
}
