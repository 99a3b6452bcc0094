// Works out which pattern each starting state ends in, and confirms that a list of patterns is
// right and complete.
//
// The graph library isn't proved, so what comes from it is only a proposal. If it's wrong, this
// panics.

part proofs/fates

import graph { Graph }
import ./reach { ends_only_in, leads_to }
import ./rules { State, agrees }
import ./space {
  Space, after_is_update, has_number, has_one_number, starting_state, starts_into, update_is_after,
}

// Where a state ends. A pattern is given by its position in the list of entries.
type Fate = ends_in(u32) | undecided

// `entries` has a state of each final pattern, and `sources` has every update reversed. Returns the
// number of states that can end only in each pattern, and the number that are undecided.
pub fn count_starts(space: Space, sources: Graph, entries: [Size]) -> (List<Size>, Size) {
  claim result.0.size == entries.size and result.0.sum() + result.1 == space.changes.size
  claim are_all_patterns(space, entries)
  claim every at, entry in entries {
    result.0[at] == starts_into(space.dynamics, space.fixed, starting_state(space.fixed, entry))
  }

  fates = spread(space, sources, entries)
  if not is_settled(space, entries, fates) { panic("the graph's search went wrong") }
  proof finds_all_patterns(space, entries, fates)
  prove every at, entry in entries {
    fates.count(fate => fate is :ends_in(pattern) and pattern == at)
      == starts_into(space.dynamics, space.fixed, starting_state(space.fixed, entry))
  } by {
    counts_starts(space, entries, fates, at)
  }

  tally(fates, entries.size)
}

// Passes each pattern's number backward along the updates. A state that gets two is undecided, so
// none is queued more than twice.
fn spread(space: Space, sources: Graph, entries: [Size]) -> List<Fate?> {
  claim are_possible(space, entries, result)

  var fates = List<Fate?>.filled(space.changes.size, none), changed = List<u32>()
  for pattern, entry in entries {
    fates[entry] = :ends_in(u32(pattern))
    proof reach.leads_to_itself(space.dynamics, starting_state(space.fixed, entry))
    changed.push(u32(entry))
  }

  while not changed.is_empty() {
    invariant are_possible(space, entries, fates)

    // In order, these are much nearer to each other in memory.
    var layer = replace(edit changed, [])
    layer.sort_by_int(state => state)
    layer.dedup()
    for state in layer {
      fate = fates[state] else panic("a state is given a fate before it's queued")
      for source in sources.successors(state) {
        earlier = fates[source]
        if earlier == fate or earlier == :undecided { continue }
        bit = (source ^ state).trailing_zeros()
        if space.after(source, bit) != state { panic("the graph has an edge that's no update") }

        proof passes_back(space, entries, source, bit, fate, earlier)
        fates[source] = if earlier is none { fate } else { :undecided }
        changed.push(source)
      }
    }
  }

  fates
}

// Whether every state has a fate, each entry ends in its own pattern, and no update takes a state
// that ends in a pattern to one that may end elsewhere.
fn is_settled(space: Space, entries: [Size], fates: [Fate?]) -> Bool {
  claim if result { are_settled(space, entries, fates) }

  if fates.size != space.changes.size { return false }
  for pattern, entry in entries {
    if fates[entry] is not :ends_in(own) or own != pattern { return false }
  }

  for number, fate in fates {
    if fate is none { return false }
    if fate is :undecided { continue }
    for bit in 0..space.free.size {
      if fates[space.after(number, bit)] != fate { return false }
      if space.update is :together { break }  // Any node's turn is everyone's.
    }
  }

  true
}

fn tally(fates: [Fate?], pattern_count: Size) -> (List<Size>, Size) {
  claim result.0.size == pattern_count and result.0.sum() + result.1 == fates.size
  claim every at, count in result.0 {
    count == fates.count(fate => fate is :ends_in(pattern) and pattern == at)
  }

  var counts = List<Size>.filled(pattern_count, 0), undecided: Size = 0
  for fate in fates {
    if fate is :ends_in(pattern) { counts[pattern] += 1 } else { undecided += 1 }
  }

  (counts, undecided)
}

// Each entry is in a final pattern, no two are in the same one, and every start leads to one.
pub spec fn are_all_patterns(space: Space, entries: [Size]) -> Bool {
  (every entry in entries {
    entry < space.changes.size
      and reach.is_final(space.dynamics, starting_state(space.fixed, entry))
  })
    and (every i, one in entries {
      every j, other in entries { i == j or not is_way(space, one, other) }
    })
    and every start: State {
      if agrees(start, space.fixed) {
        any entry in entries {
          leads_to(space.dynamics, start, starting_state(space.fixed, entry))
        }
      }
    }
}

pub spec fn is_way(space: Space, from: Int, to: Int) -> Bool {
  leads_to(space.dynamics, starting_state(space.fixed, from), starting_state(space.fixed, to))
}
