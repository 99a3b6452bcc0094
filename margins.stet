// Marks a hold as raising or lowering a chance only if the difference is large enough to matter.

part of rankings

// The smallest difference that matters, in percentage points.
pub type Margin = Int where 1 <= it <= 100

// The rule for one chance to be the margin above another. Both have to be ranges, so a sample never
// is. Two narrow ranges go by their figures. A wide range's figure can be far from its true chance,
// so if either is wide they go by their nearer ends.
spec fn is_margin_above(one: Chance, other: Chance, margin: Int) -> Bool {
  one is :range(upper)
    and other is :range(lower)
    and if upper.is_narrow() and lower.is_narrow() {
      upper.figure() >= lower.figure() + 10 * margin
    } else {
      100 * upper.least >= 100 * lower.most + margin * whole
    }
}

// What follows from the rule: nobody is sent to try a hold for a difference that's too small, or
// that may not be there.
pub proof fn is_worth_its_mark(one: Chance, other: Chance, margin: Margin) {
  require is_margin_above(one, other, margin)

  // The ranges don't meet, so the hold would be marked with no margin too.
  claim is_above(one, other)

  // The figures are at least the margin apart, whether the ranges are narrow or wide.
  claim one.figure() is some(upper)
    and other.figure() is some(lower)
    and upper >= lower + 10 * margin

  // If either range is wide, the true chances are the margin apart too, wherever in the ranges they
  // lie. They're written as `high` and `low` out of the same `scale`.
  claim if one is :range(upper)
      and other is :range(lower)
      and not (upper.is_narrow() and lower.is_narrow()) {
    every scale: Int {
      every high: Int {
        every low: Int {
          if upper.includes(high, scale) and lower.includes(low, scale) {
            100 * (high - low) >= margin * scale
          }
        }
      }
    }
  }
}

// This isn't a field of Ranking, since a new one would break callers who take a Ranking apart.
pub data RankingWithMargin { baseline: Prospect, holds: List<RankedHold>, margin: Margin }

pub RankingWithMargin is Shown {
  fn text(self) -> Text {
    points = @margin.with_noun("percentage point", "percentage points")
    "{summary(@baseline, @holds)}\nMargin: {points}."
  }
}

// Returns the same ranking, in which a hold raises or lowers the chance only if it's at least the
// margin from the baseline.
pub fn Ranking.with_margin(take self, margin: Margin) -> RankingWithMargin {
  spec before = old self

  // Nothing changes but the shifts.
  claim result.baseline == before.baseline and result.margin == margin
  claim result.holds.size == before.holds.size
  claim every at, entry in result.holds {
    entry == RankedHold { ..before.holds[at], shift: entry.shift }
  }

  // The rule decides each shift.
  claim every entry in result.holds {
    (entry.shift is :raises) == is_margin_above(entry.chance, result.baseline.chance, margin)
      and (entry.shift is :lowers) == is_margin_above(result.baseline.chance, entry.chance, margin)
  }

  var ranking = RankingWithMargin { baseline: take @baseline, holds: take @holds, margin }
  for edit entry in ranking.holds {
    entry.shift = shift_by_margin(ranking.baseline.chance, entry.chance, margin)
  }

  ranking
}

fn shift_by_margin(baseline: Chance, chance: Chance, margin: Margin) -> Shift {
  claim (result is :raises) == is_margin_above(chance, baseline, margin)
    and (result is :lowers) == is_margin_above(baseline, chance, margin)

  match (baseline, chance) {
    (:range(before), :range(after)) if clears_margin(after, before, margin) => :raises
    (:range(before), :range(after)) if clears_margin(before, after, margin) => :lowers
    else => :no_difference_shown
  }
}

fn clears_margin(upper: Range, lower: Range, margin: Margin) -> Bool {
  if upper.is_narrow() and lower.is_narrow() {
    upper.figure() - lower.figure() >= 10 * margin
  } else {
    100 * (upper.least - lower.most) >= margin * whole
  }
}
