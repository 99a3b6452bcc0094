// Finds the final patterns of a region, and the states whose ending is already decided.
//
// The graph library isn't proved, so what comes from it is only a proposal. If it's wrong, this
// panics.

import graph { Graph }
import ./census { final_components }
import ./regions { Region }

// `entries` has the nearest state of each final pattern. `decided` has the position of that entry
// for each state that can end in only one pattern, and none for the others.
pub data Endings { entries: List<Size>, decided: List<u32?> }

pub fn Endings.of(region: Region) -> Endings {
  updates = Graph.of_u32_lists(region.successors)
  entries = final_components(updates)
    .map(members => Size(members.min() else panic("a component has members")))
    .sorted()
  sources = updates.reversed()
  nearest = nearest_patterns(region, sources, entries)

  // A state is undecided if it leads to an update that changes the nearest pattern.
  is_fork = List.filled_by(
    nearest.size,
    number => region.successors[number].any(next => nearest[next] != nearest[number]),
  )
  is_undecided = sources.descendants(is_fork)
  decided = List<u32?>.filled_by(nearest.size, number => if is_undecided[number] {
    none
  } else {
    nearest[number]
  })

  endings = Endings { entries, decided }
  if nearest.has(none) or not endings.is_settled(region) { panic("the graph's search went wrong") }
  endings
}

// Returns a pattern that each state leads to, by one search backward from all of them.
fn nearest_patterns(region: Region, sources: Graph, entries: [Size]) -> List<u32?> {
  var nearest = List<u32?>.filled(region.states.size, none), queue = Deque<u32>()
  for pattern, entry in entries {
    nearest[entry] = u32(pattern)
    queue.push_back(u32(entry))
  }

  while queue.pop_front() is some(state) {
    for source in sources.successors(state) {
      if nearest[source] is not none { continue }
      if not region.successors[source].has(state) {
        panic("the graph has an edge that's no update")
      }

      nearest[source] = nearest[state]
      queue.push_back(source)
    }
  }

  nearest
}

// Whether each entry is decided for its own pattern, and no update undoes a decision.
fn Endings.is_settled(self, region: Region) -> Bool {
  for pattern, entry in @entries {
    if @decided[entry] is not some(own) or own != pattern { return false }
  }

  for number, pattern in @decided {
    if pattern is none { continue }
    if region.successors[number].any(next => @decided[next] != pattern) { return false }
  }

  true
}
