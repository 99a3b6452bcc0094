// Finds every final pattern, by building the graph of all the starting states.
//
// The graph and the searches here aren't proved. `Fates.of` confirms what they find.

import graph { Graph }
import ./dynamics { Dynamics }
import ./fates { Fate, Fates, final_components }
import ./findings { Finding, are_patterns }
import ./forcing { is_trap }
import ./reach { leads_to }
import ./reports { Complete }
import ./rules { State, agrees }
import ./space {
  Space, after_is_update, counts_starts, numbers_each_once, starting_state, starts_into,
}

// Returns each pattern, and for each the number of starts that can end nowhere else.
pub fn explore(dynamics: Dynamics, fixed: [Bool?]) -> (List<Finding>, List<Size>, Complete) {
  proved require is_trap(dynamics, fixed) and fixed.count(value => value is none) <= 30
  claim result.2.starts == 1 << fixed.count(value => value is none)
  claim result.1.size == result.0.size and result.1.sum() + result.2.undecided == result.2.starts
  claim are_patterns(dynamics, fixed, result.0) and is_census(dynamics, fixed, result.0)
  claim every at, finding in result.0 {
    result.1[at] == starts_into(dynamics, fixed, finding.entry(dynamics))
  }

  space = Space.new(dynamics, fixed)
  updates = updates_of(space)
  finals = final_components(updates)
  sources = updates.reversed()
  var findings = List<Finding>(), entries = List<Size>()
  for route in find_routes(sources, finals) {
    invariant findings.size == entries.size and every at, finding in findings {
      agrees(finding.start, fixed) and finding.entry(dynamics) == starting_state(fixed, entries[at])
    }

    (finding, entry) = follow(space, route)
    findings.push(finding)
    entries.push(entry)
  }

  proof numbers_each_once(space)
  fates = Fates.of(space, sources, entries)
  (start_counts, undecided) = count_starts(fates.by_number, entries.size)
  prove every at, entry in entries {
    start_counts[at] == starts_into(dynamics, fixed, starting_state(fixed, entry))
  } by {
    counts_starts(space, fates, at)
  }

  prove are_patterns(dynamics, fixed, findings)
  prove is_census(dynamics, fixed, findings)
  (findings, start_counts, Complete { starts: space.changes.size, undecided })
}

// Every start leads to one of the patterns.
pub spec fn is_census(dynamics: Dynamics, fixed: [Bool?], findings: [Finding]) -> Bool {
  every start: State {
    if agrees(start, fixed) {
      any finding in findings { leads_to(dynamics, start, finding.entry(dynamics)) }
    }
  }
}

// Returns the number of states that end in each pattern, and the number that are undecided.
fn count_starts(fates: [Fate?], pattern_count: Size) -> (List<Size>, Size) {
  claim result.0.size == pattern_count and result.0.sum() + result.1 == fates.size
  claim every at, count in result.0 {
    count == fates.count(fate => fate is :ends_in(pattern) and pattern == at)
  }

  var counts = List<Size>.filled(pattern_count, 0), undecided: Size = 0
  for fate in fates {
    if fate is :ends_in(pattern) { counts[pattern] += 1 } else { undecided += 1 }
  }

  (counts, undecided)
}

// A steady state has no edges.
fn updates_of(space: Space) -> Graph {
  claim result.node_count == space.changes.size

  Graph.filled_by(space.changes.size, (edit edges, number) => {
    var changes = Int(space.changes[number])
    match space.update {
      :together => if changes != 0 { edges.add(number ^ changes) }
      :one_at_a_time => while changes != 0 {
        change = 1 << changes.trailing_zeros()
        edges.add(number ^ change)
        changes ^= change
      }
    }
  })
}

// Returns a route's turns, and the number of the state that they lead to.
fn follow(space: Space, route: [u32]) -> (Finding, Size) {
  claim agrees(result.0.start, space.fixed)
  claim result.0.entry(space.dynamics) == starting_state(space.fixed, result.1)

  start = space.state(route[0])
  var number: Size = route[0], turns = List<Size>()
  for next in route[1..] {
    invariant space.dynamics.end_of(start, turns) == starting_state(space.fixed, number)

    bit = (number ^ Int(next)).trailing_zeros()
    spec before = number
    number = space.after(number, bit)
    proof after_is_update(space, before, bit)
    turns.push(space.free[bit])
  }

  (Finding { start, turns }, number)
}

// A state's way to its nearest pattern. `next` is none if the state is in that pattern.
type Way { pattern: u32, next: u32? }

// Returns a route into each pattern. One search goes backward from all of them at once, and each
// route starts at the last state that the search gave to its pattern, which is the farthest.
fn find_routes(sources: Graph, patterns: [List<u32>]) -> List<List<u32>> {
  var ways = List<Way?>.filled(sources.node_count, none), queue = Deque<u32>()
  var has_way = List.filled(sources.node_count, false)  // Far quicker to look up than `ways`.
  for pattern, members in patterns {
    for member in members {
      has_way[member] = true
      ways[member] = Way { pattern: u32(pattern), next: none }
      queue.push_back(member)
    }
  }

  var routes: List<List<u32>> = patterns.map(members => [members[0]])
  while queue.pop_front() is some(state) {
    pattern = way_from(ways, state).pattern
    for source in sources.successors(state) {
      if has_way[source] {
        // Other patterns may have taken every state that leads to this one. It still gets a route.
        if routes[pattern].size > 1 or way_from(ways, source).next is none { continue }
      } else {
        has_way[source] = true
        ways[source] = Way { pattern, next: state }
        queue.push_back(source)
      }

      routes[pattern] = [source, state]
    }
  }

  for edit route in routes {
    while way_from(ways, route[route.size - 1]).next is some(next) { route.push(next) }
  }

  routes
}

fn way_from(ways: [Way?], state: u32) -> Way {
  ways[state] else panic("a state is given its way before it's queued")
}
