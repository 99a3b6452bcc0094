// Finds every final pattern, by building the graph of all the starting states.

import graph { Components, Graph }
import ./dynamics { Dynamics }
import ./forcing { is_trap }
import ./reports { Complete, Finding }
import ./space { Space }

pub fn explore(dynamics: Dynamics, fixed: [Bool?]) -> (List<Finding>, Complete) {
  proved require is_trap(dynamics, fixed) and fixed.count(value => value is none) <= 30
  claim result.1.starts == 1 << fixed.count(value => value is none)
  claim result.0.sum(finding => finding.count) + result.1.undecided == result.1.starts

  space = Space.new(dynamics, fixed)
  updates = updates_of(space)
  components = updates.strongly_connected_components()
  fates = find_fates(updates, components)
  (counts, undecided) = tally(components.labels, fates)
  routes = find_routes(updates, fates.finals.map(final => copy components.members(final)))
  findings = List.filled_by(counts.size, at => finding_of(space, routes[at], counts[at]))
  (findings, Complete { starts: updates.node_count, undecided })
}

// A steady state has no edges.
fn updates_of(space: Space) -> Graph {
  claim result.node_count == space.changes.size

  Graph.filled_by(space.changes.size, (edit edges, number) => {
    var changes = Int(space.changes[number])
    match space.update {
      :together => if changes != 0 { edges.add(number ^ changes) }
      :one_at_a_time => while changes != 0 {
        change = 1 << changes.trailing_zeros()
        edges.add(number ^ change)
        changes ^= change
      }
    }
  })
}

fn finding_of(space: Space, route: [u32], count: Size) -> Finding {
  claim result.count == count

  turns =
    List.filled_by(route.size - 1, at => space.free[(route[at] ^ route[at + 1]).trailing_zeros()])
  Finding { start: space.state(route[0]), turns, count }
}

// Where a state ends. A pattern is given by its position in `Fates.finals`.
type Fate = ends_in(u32) | undecided

// `finals` lists the components that no edge leaves, which are the final patterns.
type Fates { finals: List<Size>, by_component: List<Fate> }

fn find_fates(updates: Graph, components: Components) -> Fates {
  var finals = List<Size>(), by_component = List<Fate>()

  // A component comes after all those that it leads to, so their fates are known by then.
  for component in 0..components.count {
    var fate: Fate? = none
    for member in components.members(component) {
      for target in updates.successors(member) {
        other = components.labels[target]
        if other == component { continue }
        fate = if fate is none or fate == by_component[other] {
          by_component[other]
        } else {
          :undecided
        }
      }
    }

    by_component.push(fate else :ends_in(u32(finals.size)))
    if fate is none { finals.push(component) }
  }

  Fates { finals, by_component }
}

// Returns the number of states that end in each pattern, and the number that are undecided.
fn tally(labels: [u32], fates: Fates) -> (List<Size>, Size) {
  claim result.0.sum() + result.1 == labels.size

  var counts = List<Size>.filled(fates.finals.size, 0), undecided: Size = 0
  for component in labels {
    match fates.by_component[component] {
      :ends_in(pattern) => counts[pattern] += 1
      :undecided => undecided += 1
    }
  }

  (counts, undecided)
}

// A state's way to its nearest pattern. `next` is none if the state is in that pattern.
type Way { pattern: u32, next: u32? }

// Returns a route into each pattern. One search goes backward from all of them at once, and each
// route starts at the last state that the search gave to its pattern, which is the farthest.
fn find_routes(updates: Graph, patterns: [List<u32>]) -> List<List<u32>> {
  var ways = List<Way?>.filled(updates.node_count, none), queue = Deque<u32>()
  for pattern, members in patterns {
    for member in members {
      ways[member] = Way { pattern: u32(pattern), next: none }
      queue.push_back(member)
    }
  }

  sources = updates.reversed()
  var routes: List<List<u32>> = patterns.map(members => [members[0]])
  while queue.pop_front() is some(state) {
    pattern = way_from(ways, state).pattern
    for source in sources.successors(state) {
      if ways[source] is some(way) {
        // Other patterns may have taken every state that leads to this one. It still gets a route.
        if way.next is none or routes[pattern].size > 1 { continue }
      } else {
        ways[source] = Way { pattern, next: state }
        queue.push_back(source)
      }

      routes[pattern] = [source, state]
    }
  }

  for edit route in routes {
    while way_from(ways, route[route.size - 1]).next is some(next) { route.push(next) }
  }

  routes
}

fn way_from(ways: [Way?], state: u32) -> Way {
  ways[state] else panic("a state is given its way before it's queued")
}
