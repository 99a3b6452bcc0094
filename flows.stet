// Works out a lower bound on each pattern's chance, by letting chance flow from the starting states
// along the updates.
//
// Each state passes what it has to its successors in equal shares. An update that changes nothing
// only delays that, so it's left out. Every division rounds down, so what has arrived is never more
// than the true chance, wherever the work stops.

part proofs/flows

import graph { Graph }
import ./chances { Parts, whole }
import ./fates { Fates }
import ./regions { Region }

// What flows is counted far more finely than a range, since a leap multiplies its rounding.
type Units = i128 where it >= 0
const units_in_part: i128 = 1 << 60
const all_units = units_in_part * whole

// The limit on the work, which README.md gives. Each group may have `passes` of its own. Further
// passes are charged for their updates to `spare_updates`, which the groups share.
pub data Effort { passes: Size = 500, spare_updates: Size = 200_000_000 }

// Returns a lower bound for each of the entries.
pub fn lower_bounds(region: Region, fates: Fates, limit: Effort) -> List<Parts> {
  proved require fates.are_true(region.dynamics, region.states)
  claim are_bounds(region, fates, result)

  each_start = all_units / region.start_count
  var flow = List<Units>.filled(region.states.size, 0), effort = limit
  flow[..region.start_count].fill(each_start)
  spec first = flow

  groups = undecided_groups(region, fates)
  loop_count = groups.count(group => group.size > 1)
  for group in groups {
    // This is why the bounds hold, however much or little of the work gets done.
    invariant gains_nothing(region, first, flow) and flow.size == region.states.size

    if group.size == 1 {
      pass(region, group, edit flow)
    } else {
      drain(region, group, loop_count, edit flow, edit effort)
    }
  }

  arrived = tally(fates, flow)
  bounds = arrived.map(units => Parts(units / units_in_part))
  prove every prizes: Prizes {
    if are_fair(region, prizes) and follow(fates, prizes) {
      is_covered(region, fates, bounds, prizes)
    }
  } by {
    covers(region, fates, each_start, first, flow, arrived, bounds, prizes)
  }

  bounds
}

// Adds up what's in the states that can end only in each pattern.
fn tally(fates: Fates, flow: [Units]) -> List<Units> {
  proved require flow.size == fates.by_number.size
  claim is_tally(fates, flow, result)

  var arrived = List<Units>.filled(fates.entries.size, 0)
  for number, fate in fates.by_number {
    spec before = arrived
    if fate is :ends_in(pattern) { arrived[pattern] += flow[number] }
    proof tallies(fates, flow, number, before, arrived)
  }

  arrived
}

// Returns the undecided states, in groups that each lead to all of their own members. Nothing flows
// back to an earlier group, and within one, most updates lead to a later member.
fn undecided_groups(region: Region, fates: Fates) -> List<List<u32>> {
  updates = Graph.of_u32_lists(region.successors)
  components = updates.strongly_connected_components()
  var groups = List.filled(components.count, List<u32>())

  // allow(slow-guard): The starts are checked once, which costs less than the search from them.
  order = updates.postorder(List.filled_by(region.start_count, start => start))
  for number in reverse order {
    if fates.by_number[number] is :undecided { groups[components.labels[number]].push(number) }
  }

  groups.retain(group => not group.is_empty())
  groups.reverse()
  groups
}

// Makes passes until next to nothing is left in the group, or the effort is spent. Between them,
// the `loop_count` groups try to leave a millionth of the whole. The spare updates are only spent
// to get that down to a 30,000th, which is enough to make the ranges narrow.
fn drain(region: Region, group: [u32], loop_count: Size, edit flow: [Units], edit effort: Effort) {
  proved require flow.size == region.states.size
  claim gains_nothing(region, old flow, flow)

  aim = group.sum(number => flow[number]) / 1_000_000 / loop_count
  enough = all_units / 30_000 / loop_count
  cost = group.sum(number => region.successors[number].size)
  touched = touched_by(region, group)
  var passes = 0, next_leap = 4
  loop {
    left = group.sum(number => flow[number])
    if left <= aim { return }
    if passes >= effort.passes {
      if left <= enough or effort.spare_updates < cost { return }
      effort.spare_updates -= cost
    }

    passes += 1
    if passes == next_leap {
      leap(region, group, touched, edit flow)

      // A leap unsettles the flow, and a slower group needs longer to settle again.
      next_leap += next_leap / 4
    } else {
      pass(region, group, edit flow)
    }
  }
}

// Returns the states whose flow a pass can change, each of them once.
fn touched_by(region: Region, group: [u32]) -> List<u32> {
  claim are_touched(region, group, result)

  var touched = Set.of(group)
  for done, number in group {
    invariant every member in group { touched.has(member) }
    invariant every member in group[..done] {
      member < region.successors.size
        and every next in region.successors[member] { touched.has(next) }
    }

    touched.extend(region.successors[number])
  }

  touched.into_list()
}

fn pass(region: Region, group: [u32], edit flow: [Units]) {
  proved require flow.size == region.states.size
  claim gains_nothing(region, old flow, flow)
  claim every at, units in flow { units == (old flow)[at] or is_touched(region, group, at) }

  for number in group { pass_on(region, number, edit flow) }
}

fn pass_on(region: Region, number: u32, edit flow: [Units]) {
  proved require flow.size == region.states.size
  claim number < flow.size and gains_nothing(region, old flow, flow)
  claim every at, units in flow {
    units == (old flow)[at] or at == number or any next in region.successors[number] { next == at }
  }

  successors = region.successors[number]
  share = flow[number] / successors.size
  flow[number] = 0
  for next in successors { flow[next] += share }

  proof passes_fairly(region, number, old flow, flow, share)
}

// Makes a pass, and then repeats its changes as many times as it can before some state runs dry.
// Once the flow in a slow group has settled, each state loses the same small fraction in a pass, so
// this does the work of very many.
fn leap(region: Region, group: [u32], touched: [u32], edit flow: [Units]) {
  proved require flow.size == region.states.size and are_touched(region, group, touched)
  claim gains_nothing(region, old flow, flow)

  before = touched.map(number => flow[number])
  pass(region, group, edit flow)

  var fewest: Units? = none
  for at, number in touched {
    loss = before[at] - flow[number]
    if loss > 0 { fewest = min(flow[number] / loss, fewest else all_units) }
  }

  repeats = fewest else return
  spec passed = flow[..]
  for at, number in touched {
    invariant every other, units in flow {
      units
        == if any done in touched[..at] { done == other } {
          repeated((old flow)[other], passed[other], repeats)
        } else {
          passed[other]
        }
    }

    flow[number] += repeats * (flow[number] - before[at])
  }

  proof leaps_fairly(region, old flow, passed, flow, repeats)
}

// The rest of this file defines the terms that the claims use.

// A number for each state of a region, such as its true chance of some ending.
pub spec data Prizes { of: List<Int> }

// None is negative, and each state's is the average of its successors'.
pub spec fn are_fair(region: Region, prizes: Prizes) -> Bool {
  opaque
  prizes.of.size == region.states.size and every number, prize in prizes.of {
    prize >= 0
      and total(region.successors[number], prizes.of) == region.successors[number].size * prize
  }
}

// A state that can end in only one pattern has the prize of that pattern's entry.
pub spec fn follow(fates: Fates, prizes: Prizes) -> Bool {
  prizes.of.size == fates.by_number.size and every number, fate in fates.by_number {
    prizes.of[number] >= 0
      and if fate is :ends_in(pattern) { won(fates, prizes).get(pattern) == prizes.of[number] }
  }
}

// Each pattern's prize.
pub spec fn won(fates: Fates, prizes: Prizes) -> [Int] {
  fates.entries.map(entry => prizes.of.get(entry) else 0)
}

pub spec fn total(numbers: [u32], prizes: [Int]) -> Int {
  numbers.sum(number => prizes.get(number) else 0)
}

// If each pattern were reached with the chance of its bound, the prize would be no more than the
// average of the starting states' own.
pub spec fn is_covered(region: Region, fates: Fates, bounds: [Parts], prizes: Prizes) -> Bool {
  prizes.of.size == region.states.size
    and region.start_count * value(bounds, won(fates, prizes))
      <= whole * prizes.of[..region.start_count].sum()
}

pub spec fn are_bounds(region: Region, fates: Fates, bounds: [Parts]) -> Bool {
  bounds.size == fates.entries.size and every prizes: Prizes {
    if are_fair(region, prizes) and follow(fates, prizes) {
      is_covered(region, fates, bounds, prizes)
    }
  }
}

// The total of each amount times its prize.
pub spec fn value(amounts: [Int], prizes: [Int]) -> Int {
  last = amounts.last() else return 0
  value(amounts[..amounts.size - 1], prizes) + last * (prizes.get(amounts.size - 1) else 0)
}
