// Finds the final patterns among some numbered states, and which states can end in only one of
// them.
//
// The graph library isn't proved, so what comes from it is only a proposal. If it's wrong, this
// panics.

part proofs/fates

import graph { Graph }
import ./dynamics { Dynamics }
import ./reach { ends_only_in, is_final, leads_to }
import ./rules { State }

// Some states, each with a number, and the updates between them.
//
// There are two kinds, for speed. An exploration has every way to set its free nodes, so its Space
// needs only a number's bits for a state, and stores none. A forecast has just the states that its
// start can reach, of any number of nodes, so its Region has to list them and their successors.
pub trait Numbering {
  // For the claims: the updates that are allowed, and the states in the order of their numbers.
  spec allowed(self) -> Dynamics
  spec numbered(self) -> [[Bool]]

  state_count(self) -> Size
    claim result == @numbered().size

  // Whether an update takes one state to the other. This checks an edge of the graph.
  has_update(self, from: Size, to: Size) -> Bool
    claim if result { is_way(@allowed(), @numbered(), from, to) }

  // Whether every update of this state leads to one with the same fate.
  keeps_fate(self, number: Size, fates: [Fate?]) -> Bool
    proved require number < @numbered().size
    claim if result { is_fate_kept(@allowed(), @numbered(), fates, number) }
}

// Where a state ends. A pattern is given by its position in the list of entries.
pub type Fate = ends_in(u32) | undecided

// `entries` has the number of a state in each final pattern. `by_number` has each state's fate. One
// is none only until the search reaches it, and a second list without that would cost memory.
pub data Fates { entries: List<Size>, by_number: List<Fate?> }

// Returns the members of each component that no edge leaves. Those are the final patterns.
pub fn final_components(updates: Graph) -> List<List<u32>> {
  components = updates.strongly_connected_components()
  var finals = List<List<u32>>()
  for component in 0..components.count {
    members = components.members(component)
    is_closed = members.all(
      member => updates.successors(member).all(target => components.labels[target] == component)
    )
    if is_closed { finals.push(members) }
  }

  finals
}

// `sources` has every update reversed. This panics unless `entries` has just one state of each
// final pattern.
pub fn Fates.of(states: any Numbering, sources: Graph, entries: [Size]) -> Fates {
  proved require states.numbered().all_distinct(state => state)
  claim result.entries == entries and result.are_true(states.allowed(), states.numbered())

  fates = Fates { entries, by_number: spread(states, sources, entries) }
  if not fates.is_settled(states) { panic("the graph's search went wrong") }
  proof are_the_fates(states.allowed(), states.numbered(), fates)
  fates
}

// Passes each pattern's number backward along the updates. A state that gets two is undecided, so
// none is queued more than twice.
fn spread(states: any Numbering, sources: Graph, entries: [Size]) -> List<Fate?> {
  claim are_possible(states.allowed(), states.numbered(), entries, result)

  var fates = List<Fate?>.filled(states.state_count(), none), changed = List<u32>()
  for pattern, entry in entries {
    fates[entry] = :ends_in(u32(pattern))
    proof reach.leads_to_itself(states.allowed(), states.numbered()[entry])
    changed.push(u32(entry))
  }

  while not changed.is_empty() {
    invariant are_possible(states.allowed(), states.numbered(), entries, fates)

    // In order, these are much nearer to each other in memory.
    var layer = replace(edit changed, [])
    layer.sort_by_int(state => state)
    layer.dedup()
    for state in layer {
      fate = fates[state] else panic("a state is given a fate before it's queued")
      for source in sources.successors(state) {
        earlier = fates[source]
        if earlier == fate or earlier == :undecided { continue }
        if not states.has_update(source, state) { panic("the graph has an edge that's no update") }

        proof passes_back(
          states.allowed(),
          states.numbered(),
          entries,
          source,
          state,
          fate,
          earlier,
        )
        fates[source] = if earlier is none { fate } else { :undecided }
        changed.push(source)
      }
    }
  }

  fates
}

// Whether every state has a fate, each entry ends in its own pattern, and no update takes a state
// that ends in a pattern to one that may end elsewhere.
fn Fates.is_settled(self, states: any Numbering) -> Bool {
  claim if result { @are_settled(states.allowed(), states.numbered()) }

  if @by_number.size != states.state_count() { return false }
  for pattern, entry in @entries {
    if @by_number[entry] is not :ends_in(own) or own != pattern { return false }
  }

  for number, fate in @by_number {
    if fate is none { return false }
    if fate is :ends_in(_) and not states.keeps_fate(number, @by_number) { return false }
  }

  true
}

// The rest of this file defines the terms that the claims use.

// Each entry is in a final pattern, no two are in the same one, and every state leads to one. A
// state's fate names a pattern just if it can end nowhere else.
pub spec fn Fates.are_true(self, dynamics: Dynamics, states: [[Bool]]) -> Bool {
  @by_number.size == states.size
    and (every entry in @entries { entry < states.size and is_final(dynamics, states[entry]) })
    and (every i, one in @entries {
      every j, other in @entries { i == j or not leads_to(dynamics, states[one], states[other]) }
    })
    and (every state in states {
      any entry in @entries { leads_to(dynamics, state, states[entry]) }
    })
    and (every fate in @by_number {
      if fate is :ends_in(pattern) { pattern < @entries.size }
    })
    and every number, fate in @by_number {
      every at, entry in @entries {
        (fate is :ends_in(pattern) and pattern == at)
          == ends_only_in(dynamics, states[number], states[entry])
      }
    }
}

pub spec fn is_way(dynamics: Dynamics, states: [[Bool]], from: Int, to: Int) -> Bool {
  0 <= from < states.size and 0 <= to < states.size and leads_to(dynamics, states[from], states[to])
}

pub spec fn is_fate_kept(
  dynamics: Dynamics,
  states: [[Bool]],
  fates: [Fate?],
  number: Int,
) -> Bool {
  opaque
  0 <= number < states.size
    and number < fates.size
    and states[number].size == dynamics.rules.size
    and every turn in 0..dynamics.rules.size {
      has_fate(states, fates, dynamics.updated(states[number], turn), fates[number])
    }
}

pub spec fn has_fate(states: [[Bool]], fates: [Fate?], state: [Bool], fate: Fate?) -> Bool {
  any number, other in states {
    other == state and number < fates.size and fates[number] == fate
  }
}
