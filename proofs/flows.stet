// Why no more arrives at a pattern than its true chance. Whatever fair prizes the states are given,
// passing chance on never adds to its value.

part of flows

spec fn gains_nothing(region: Region, before: [Units], after: [Units]) -> Bool {
  every prizes: Prizes {
    if are_fair(region, prizes) { value(after, prizes.of) <= value(before, prizes.of) }
  }
}

proof fn value_with(amounts: [Int], prizes: [Int], at: Int, amount: Int) {
  require 0 <= at < amounts.size
  decreases amounts.size
  claim value(amounts.with_item_at(at, amount), prizes)
    == value(amounts, prizes) + (amount - amounts[at]) * (prizes.get(at) else 0)

  last = amounts.size - 1
  if at < last { value_with(amounts[..last], prizes, at, amount) }
}

// Each of the successors has had a share added.
spec fn is_shared(before: [Units], after: [Units], successors: [u32], share: Int) -> Bool {
  every prizes: Prizes {
    value(after, prizes.of) == value(before, prizes.of) + share * total(successors, prizes.of)
  }
}

spec fn is_raised(before: [Int], after: [Int], at: Int, more: Int) -> Bool {
  0 <= at < before.size and after == before.with_item_at(at, before[at] + more)
}

proof fn passes_fairly(region: Region, number: Int, before: [Units], after: [Units], share: Int) {
  require before.size == region.states.size, 0 <= number < before.size
  require share * region.successors[number].size <= before[number]
  require is_shared(before.with_item_at(number, 0), after, region.successors[number], share)
  claim gains_nothing(region, before, after)

  prove every prizes: Prizes {
    if are_fair(region, prizes) { value(after, prizes.of) <= value(before, prizes.of) }
  } by {
    value_with(before, prizes.of, number, 0)
  }
}

spec fn is_touched(region: Region, group: [u32], at: Int) -> Bool {
  any number in group {
    number == at
      or (number < region.successors.size and any next in region.successors[number] { next == at })
  }
}

spec fn are_touched(region: Region, group: [u32], touched: [u32]) -> Bool {
  touched.all_distinct(number => number) and every number in group {
    touched.has(number)
      and number < region.successors.size
      and every next in region.successors[number] { touched.has(next) }
  }
}

spec fn repeated(before: Int, after: Int, repeats: Int) -> Int {
  after + repeats * (after - before)
}

proof fn repeats_value(before: [Int], passed: [Int], after: [Int], repeats: Int, prizes: [Int]) {
  require before.size == after.size, passed.size == after.size
  require every at, units in after { units == repeated(before[at], passed[at], repeats) }
  decreases after.size
  claim value(after, prizes) == repeated(value(before, prizes), value(passed, prizes), repeats)

  last = after.size - 1
  if last >= 0 {
    repeats_value(before[..last], passed[..last], after[..last], repeats, prizes)
  }
}

proof fn leaps_fairly(
  region: Region,
  before: [Units],
  passed: [Units],
  after: [Units],
  repeats: Int,
) {
  require before.size == after.size,
    passed.size == after.size,
    repeats >= 0,
    gains_nothing(region, before, passed)
  require every at, units in after { units == repeated(before[at], passed[at], repeats) }
  claim gains_nothing(region, before, after)

  prove every prizes: Prizes {
    if are_fair(region, prizes) { value(after, prizes.of) <= value(before, prizes.of) }
  } by {
    repeats_value(before, passed, after, repeats, prizes.of)
  }
}

spec fn is_tally(fates: Fates, flow: [Units], arrived: [Units]) -> Bool {
  arrived.size == fates.entries.size and every prizes: Prizes {
    if follow(fates, prizes) { value(arrived, won(fates, prizes)) <= value(flow, prizes.of) }
  }
}

proof fn tallies(fates: Fates, flow: [Units], number: Int, before: [Units], after: [Units]) {
  require flow.size == fates.by_number.size,
    0 <= number < flow.size,
    is_tally(fates, flow[..number], before)
  require if fates.by_number[number] is :ends_in(pattern) {
    is_raised(before, after, pattern, flow[number])
  } else {
    after == before
  }

  claim is_tally(fates, flow[..number + 1], after)
}

proof fn first_value(first: [Int], count: Int, each: Int, prizes: [Int]) {
  require first.size <= prizes.size, count >= 0
  require every at, units in first {
    units == if at < count { each } else { 0 }
  }

  decreases first.size
  claim value(first, prizes) == each * prizes[..min(count, first.size)].sum()

  last = first.size - 1
  if last >= 0 { first_value(first[..last], count, each, prizes) }
}

proof fn rounds_down(bounds: [Int], arrived: [Int], prizes: [Int]) {
  require bounds.size == arrived.size, every prize in prizes { prize >= 0 }
  require every at, bound in bounds { bound * units_in_part <= arrived[at] }
  decreases bounds.size
  claim units_in_part * value(bounds, prizes) <= value(arrived, prizes)

  last = bounds.size - 1
  if last >= 0 { rounds_down(bounds[..last], arrived[..last], prizes) }
}

proof fn covers(
  region: Region,
  fates: Fates,
  each_start: Int,
  first: [Units],
  last: [Units],
  arrived: [Units],
  bounds: [Parts],
  prizes: Prizes,
) {
  require are_fair(region, prizes), follow(fates, prizes), first.size == region.states.size
  require each_start * region.start_count <= all_units
  require every at, units in first {
    units == if at < region.start_count { each_start } else { 0 }
  }

  require gains_nothing(region, first, last),
    is_tally(fates, last, arrived),
    bounds.size == arrived.size
  require every at, bound in bounds { bound * units_in_part <= arrived[at] }
  claim is_covered(region, fates, bounds, prizes)

  first_value(first, region.start_count, each_start, prizes.of)
  rounds_down(bounds, arrived, won(fates, prizes))
  (count, sum) = (region.start_count, prizes.of[..region.start_count].sum())
  prove count * units_in_part * value(bounds, won(fates, prizes))
    <= count * each_start * sum
    <= all_units * sum
}
