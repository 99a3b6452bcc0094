// Where a forecast starts.

import ./dynamics { Dynamics }
import ./networks { Network }

// What the nodes that a start doesn't name are at first.
pub type Rest = off | unknown

// The nodes that are on or off at first. Each way to fill in the unknown ones is equally likely.
pub data Start { on: List<Text> = [], off: List<Text> = [], rest: Rest }

pub type StartError = unknown_node(Text) | both_values(Text)

pub StartError is Shown {
  fn text(self) -> Text {
    match self {
      :unknown_node(name) => "the start names {name}, which isn't a node"
      :both_values(name) => "the start has {name} both on and off"
    }
  }
}

// Returns each node's value at first, or none if it's unknown. A hold overrides the start.
internal fn Start.values(self, network: Network, dynamics: Dynamics) -> List<Bool?>
    fails StartError {
  require dynamics.held.size == network.names.size

  (names, on, off) = (Set.of(network.names), Set.of(@on), Set.of(@off))
  if (@on + @off).first_where(name => not names.has(name)) is some(name) {
    fail :unknown_node(name)
  }

  if @on.first_where(name => off.has(name)) is some(name) { fail :both_values(name) }
  List<Bool?>.filled_by(network.names.size, node => {
    name = network.names[node]
    if dynamics.held[node] is some(is_on) { return is_on }
    if on.has(name) { return true }
    if off.has(name) or @rest is :off { false } else { none }
  })
}
