// Why a walk's path leads into its pattern.

part of walks

// Each state of the path is where the turns before it lead.
spec fn Path.goes(self, dynamics: Dynamics, start: [Bool]) -> Bool {
  start.size == dynamics.rules.size
    and every at, state in @states.keys() { state == dynamics.end_of(start, @turns[..at]) }
}

// The path was cut back to the state, or else has it added.
spec fn Path.is_after(self, before: Path, turn: Size, state: State) -> Bool {
  @states.keys()[@turns.size] == state
    and ((@states.keys().is_prefix_of(before.states.keys()) and @turns.is_prefix_of(before.turns))
      or (@states.keys() == before.states.keys() + [state] and @turns == before.turns + [turn]))
}

proof fn goes_on(
  dynamics: Dynamics,
  start: [Bool],
  before: Path,
  path: Path,
  turn: Size,
  state: State,
) {
  require before.goes(dynamics, start), path.is_after(before, turn, state)
  require state == dynamics.updated(before.states.keys()[before.turns.size], turn)
  claim path.goes(dynamics, start)
}

proof fn is_steady(dynamics: Dynamics, state: State) {
  require state.size == dynamics.rules.size
  require every node in 0..state.size { dynamics.updated_node(state, node) == state[node] }
  claim is_pattern(dynamics, [state])
}
