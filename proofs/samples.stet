// Why a sample's table of known states stays right.

part of samples

// `known` has just the states of these patterns, each with its own pattern's position.
pub spec fn is_index(dynamics: Dynamics, known: Map<State, Size>, findings: [Finding]) -> Bool {
  (every state: State {
    if known.get(state) is some(at) { at < findings.size }
  })
    and every at, finding in findings {
      every state: State {
        (known.get(state) == at) == leads_to(dynamics, finding.entry(dynamics), state)
      }
    }
}

// The run was counted for its own pattern and no other, and every known state is still known.
pub spec fn Tally.is_after(self, before: Tally, ending: Ending) -> Bool {
  size = before.findings.size
  @findings.size == size + Int(ending is :arrived(_))
    and (every at, finding in before.findings {
      @findings[at] == finding
        and @run_counts[at]
          == before.run_counts[at] + Int(ending is :known(pattern) and pattern == at)
    })
    and (every state: State {
      if before.known.has(state) { @known.get(state) == before.known.get(state) }
    })
    and if ending is :arrived(arrival) {
      @run_counts[size] == 1
        and every state in arrival.states { @known.get(state) is some(at) and at == size }
    }
}

proof fn adds_pattern(
  dynamics: Dynamics,
  fixed: [Bool?],
  was_known: Map<State, Size>,
  known: Map<State, Size>,
  findings: [Finding],
  new: Finding,
  states: [State],
) {
  require are_patterns(dynamics, fixed, findings), is_index(dynamics, was_known, findings)
  require is_pattern(dynamics, states), agrees(new.start, fixed), states.has(new.entry(dynamics))
  require every state in states { not was_known.has(state) }
  require every state: State {
    if states.has(state) {
      known.get(state) is some(at) and at == findings.size
    } else {
      known.get(state) == was_known.get(state)
    }
  }

  claim are_patterns(dynamics, fixed, findings + [new])
    and is_index(dynamics, known, findings + [new])
  claim every state: State {
    if was_known.has(state) { not leads_to(dynamics, new.entry(dynamics), state) }
  }

  entry = new.entry(dynamics)

  prove every state: State { leads_to(dynamics, entry, state) == states.has(state) } by {
    if leads_to(dynamics, entry, state) { reach.stays_inside(dynamics, states, entry, state) }
  }
}
