// Works out a lower bound on each pattern's chance, by letting chance flow from the starting states
// along the updates.
//
// Each state passes what it has to its successors in equal shares. An update that changes nothing
// only delays that, so it's left out. Every division rounds down, so what has arrived is never more
// than the true chance, wherever the work stops.

import graph { Graph }
import ./chances { Parts, whole }
import ./endings { Endings }
import ./regions { Region }

// What flows is counted far more finely than a range, since a leap multiplies its rounding.
const units_in_part: i128 = 1 << 60
const all_units = units_in_part * whole

// The limit on the work, which README.md gives. Each group may have `passes` of its own. Further
// passes are charged for their updates to `spare_updates`, which the groups share.
pub data Effort { passes: Size = 500, spare_updates: Size = 200_000_000 }

// Returns a lower bound for each of the entries.
pub fn lower_bounds(region: Region, endings: Endings, limit: Effort) -> List<Parts> {
  claim result.size == endings.entries.size

  var flow = List<i128>.filled(region.states.size, 0), effort = limit
  flow[..region.start_count].fill(all_units / region.start_count)

  groups = undecided_groups(region, endings)
  loop_count = groups.count(group => group.size > 1)
  for group in groups {
    if group.size == 1 {
      pass(region, group, edit flow)
    } else {
      drain(region, group, loop_count, edit flow, edit effort)
    }
  }

  var arrived = List<i128>.filled(endings.entries.size, 0)
  for number, decided in endings.decided {
    if decided is some(pattern) { arrived[pattern] += flow[number] }
  }

  arrived.map(units => Parts(units / units_in_part))
}

// Returns the undecided states, in groups that each lead to all of their own members. Nothing flows
// back to an earlier group, and within one, most updates lead to a later member.
fn undecided_groups(region: Region, endings: Endings) -> List<List<u32>> {
  updates = Graph.of_u32_lists(region.successors)
  components = updates.strongly_connected_components()
  var groups = List.filled(components.count, List<u32>())

  // allow(slow-guard): The starts are checked once, which costs less than the search from them.
  order = updates.postorder(List.filled_by(region.start_count, start => start))
  for number in reverse order {
    if endings.decided[number] is none { groups[components.labels[number]].push(number) }
  }

  groups.retain(group => not group.is_empty())
  groups.reverse()
  groups
}

// Makes passes until next to nothing is left in the group, or the effort is spent. Between them,
// the `loop_count` groups try to leave a millionth of the whole. The spare updates are only spent
// to get down to a 30,000th, which keeps the ranges narrow.
fn drain(region: Region, group: [u32], loop_count: Size, edit flow: [i128], edit effort: Effort) {
  aim = group.sum(number => flow[number]) / 1_000_000 / loop_count
  enough = all_units / 30_000 / loop_count
  cost = group.sum(number => region.successors[number].size)
  touched = touched_by(region, group)
  var passes = 0, next_leap = 4
  loop {
    left = group.sum(number => flow[number])
    if left <= aim { return }
    if passes >= effort.passes {
      if left <= enough or effort.spare_updates < cost { return }
      effort.spare_updates -= cost
    }

    passes += 1
    if passes == next_leap {
      leap(region, group, touched, edit flow)

      // A leap unsettles the flow, and a slower group needs longer to settle again.
      next_leap += next_leap / 4
    } else {
      pass(region, group, edit flow)
    }
  }
}

// Returns the states whose flow a pass can change, each of them once.
fn touched_by(region: Region, group: [u32]) -> List<u32> {
  var touched = Set.of(group)
  for number in group { touched.extend(region.successors[number]) }
  touched.into_list()
}

fn pass(region: Region, group: [u32], edit flow: [i128]) {
  for number in group {
    successors = region.successors[number]
    share = flow[number] / successors.size
    flow[number] = 0
    for next in successors { flow[next] += share }
  }
}

// Makes a pass, and then repeats its changes as many times as it can before some state runs dry.
// Once the flow in a slow group has settled, each state loses the same small fraction in a pass, so
// this does the work of very many.
fn leap(region: Region, group: [u32], touched: [u32], edit flow: [i128]) {
  before = touched.map(number => flow[number])
  pass(region, group, edit flow)

  var fewest: i128? = none
  for at, number in touched {
    loss = before[at] - flow[number]
    if loss > 0 { fewest = min(flow[number] / loss, fewest else all_units) }
  }

  repeats = fewest else return
  for at, number in touched { flow[number] += repeats * (flow[number] - before[at]) }
}
