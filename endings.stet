// Finds the final patterns of a region, and the states whose ending is already decided.
//
// The graph library isn't proved, so what comes from it is only a proposal. If it's wrong, this
// panics.

part proofs/endings

import graph { Graph }
import ./fates { final_components }
import ./reach { ends_only_in, is_final, leads_to }
import ./regions { Region, are_successors }
import ./rules { State }

// `entries` has the nearest state of each final pattern. `decided` has the position of that entry
// for each state that can end in only one pattern, and none for the others.
pub data Endings { entries: List<Size>, decided: List<u32?> }

pub fn Endings.of(region: Region) -> Endings {
  claim result.are_true(region)

  updates = Graph.of_u32_lists(region.successors)
  entries = final_components(updates)
    .map(members => Size(members.min() else panic("a component has members")))
    .sorted()
  sources = updates.reversed()
  nearest = nearest_patterns(region, sources, entries)

  // A state is undecided if it leads to an update that changes the nearest pattern.
  is_fork = List.filled_by(
    nearest.size,
    number => region.successors[number].any(next => nearest[next] != nearest[number]),
  )
  is_undecided = sources.descendants(is_fork)
  decided = List<u32?>.filled_by(nearest.size, number => if is_undecided[number] {
    none
  } else {
    nearest[number]
  })

  endings = Endings { entries, decided }
  if nearest.has(none) or not endings.is_settled(region) { panic("the graph's search went wrong") }
  proof are_the_endings(region, endings, nearest)
  endings
}

// Returns a pattern that each state leads to, by one search backward from all of them.
fn nearest_patterns(region: Region, sources: Graph, entries: [Size]) -> List<u32?> {
  claim are_possible(region, entries, result)

  var nearest = List<u32?>.filled(region.states.size, none), queue = Deque<u32>()
  for pattern, entry in entries {
    nearest[entry] = u32(pattern)
    proof reach.leads_to_itself(region.dynamics, region.states[entry])
    queue.push_back(u32(entry))
  }

  while queue.pop_front() is some(state) {
    invariant are_possible(region, entries, nearest)

    for source in sources.successors(state) {
      if nearest[source] is not none { continue }
      if not region.successors[source].has(state) {
        panic("the graph has an edge that's no update")
      }

      proof passes_back(region, entries, source, state, nearest[state])
      nearest[source] = nearest[state]
      queue.push_back(source)
    }
  }

  nearest
}

// Whether each entry is decided for its own pattern, and no update undoes a decision.
fn Endings.is_settled(self, region: Region) -> Bool {
  claim if result { @are_settled(region) }

  for pattern, entry in @entries {
    if @decided[entry] is not some(own) or own != pattern { return false }
  }

  for number, pattern in @decided {
    if pattern is none { continue }
    if region.successors[number].any(next => @decided[next] != pattern) { return false }
  }

  true
}

// Each entry is in a final pattern, no two are in the same one, and every state leads to one. A
// state that's decided can end only in its pattern.
pub spec fn Endings.are_true(self, region: Region) -> Bool {
  @decided.size == region.states.size
    and (every entry in @entries {
      entry < region.states.size and is_final(region.dynamics, region.states[entry])
    })
    and (every i, one in @entries {
      every j, other in @entries {
        i == j or not leads_to(region.dynamics, region.states[one], region.states[other])
      }
    })
    and (every state in region.states {
      any entry in @entries { leads_to(region.dynamics, state, region.states[entry]) }
    })
    and every number, decided in @decided {
      if decided is some(pattern) {
        pattern < @entries.size
          and ends_only_in(region.dynamics, region.states[number], region.states[@entries[pattern]])
      }
    }
}
