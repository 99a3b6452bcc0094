// Where a forecast starts.

import ./dynamics { Dynamics }
import ./naming { first_unknown, first_with_both, is_refused, named_values }
import ./networks { Network }

// What the nodes that a start doesn't name are at first.
pub type Rest = off | unknown

// The nodes that are on or off at first. Each way to fill in the unknown ones is equally likely.
pub data Start { on: List<Text> = [], off: List<Text> = [], rest: Rest }

pub type StartError = unknown_node(Text) | both_values(Text)

pub StartError is Shown {
  fn text(self) -> Text {
    match self {
      :unknown_node(name) => "the start names {name}, which isn't a node"
      :both_values(name) => "the start has {name} both on and off"
    }
  }
}

// Returns each node's value at first, or none if it's unknown. A hold overrides the start.
internal fn Start.values(self, network: Network, dynamics: Dynamics) -> List<Bool?>
    fails StartError {
  require dynamics.held.size == network.names.size
  claim fails == is_refused(network, @on, @off)
  claim if succeeds {
    result.size == network.names.size and every node, name in network.names {
      result[node]
        == if dynamics.held[node] is not none {
          dynamics.held[node]
        } else if @on.has(name) {
          true
        } else if @off.has(name) or @rest is :off {
          false
        } else {
          none
        }
    }
  }

  if first_unknown(network, @on + @off) is some(name) { fail :unknown_node(name) }
  if first_with_both(@on, @off) is some(name) { fail :both_values(name) }
  named = named_values(network, @on, @off)
  rest: Bool? = if @rest is :off { false } else { none }
  List<Bool?>.filled_by(named.size, node => dynamics.held[node] else named[node] else rest)
}
