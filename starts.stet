// Where a forecast starts, and where a ranking should end.

import ./dynamics { Dynamics }
import ./networks { Network }

// What the nodes that a start doesn't name are at first.
pub type Rest = off | unknown

// The nodes that are on or off at first. Each way to fill in the unknown ones is equally likely.
pub data Start { on: List<Text> = [], off: List<Text> = [], rest: Rest }

pub type StartError = unknown_node(Text) | both_values(Text)

pub StartError is Shown {
  fn text(self) -> Text {
    match self {
      :unknown_node(name) => "the start names {name}, which isn't a node"
      :both_values(name) => "the start has {name} both on and off"
    }
  }
}

// The nodes that should end on or off. A pattern meets it if they're so in all of its states.
pub data Goal { on: List<Text> = [], off: List<Text> = [] }

pub type GoalError = unknown_node(Text) | both_values(Text)

pub GoalError is Shown {
  fn text(self) -> Text {
    match self {
      :unknown_node(name) => "the goal names {name}, which isn't a node"
      :both_values(name) => "the goal has {name} both on and off"
    }
  }
}

// Returns each node's value at first, or none if it's unknown. A hold overrides the start.
internal fn Start.values(self, network: Network, dynamics: Dynamics) -> List<Bool?>
    fails StartError {
  require dynamics.held.size == network.names.size
  claim fails == is_refused(network, @on, @off)
  claim if succeeds {
    result.size == network.names.size and every node, name in network.names {
      result[node]
        == if dynamics.held[node] is not none {
          dynamics.held[node]
        } else if @on.has(name) {
          true
        } else if @off.has(name) or @rest is :off {
          false
        } else {
          none
        }
    }
  }

  named = named_values(network, @on, @off)
  rest: Bool? = if @rest is :off { false } else { none }
  List<Bool?>.filled_by(named.size, node => dynamics.held[node] else named[node] else rest)
}

// Returns the value that each node should end with, or none if it may have either.
internal fn Goal.values(self, network: Network) -> List<Bool?> fails GoalError {
  claim fails == is_refused(network, @on, @off)
  claim if succeeds { are_named(network, @on, @off, result) }

  named_values(network, @on, @off) catch e {
    fail match e {
      :unknown_node(name) => GoalError.unknown_node(name)
      :both_values(name) => GoalError.both_values(name)
    }
  }
}

fn named_values(network: Network, on: [Text], off: [Text]) -> List<Bool?> fails StartError {
  claim fails == is_refused(network, on, off)
  claim if succeeds { are_named(network, on, off, result) }

  (names, on_names, off_names) = (Set.of(network.names), Set.of(on), Set.of(off))
  if (on + off).first_where(name => not names.has(name)) is some(name) { fail :unknown_node(name) }
  if on.first_where(name => off_names.has(name)) is some(name) { fail :both_values(name) }
  network.names.map(name => if on_names.has(name) {
    true
  } else if off_names.has(name) {
    false
  } else {
    none
  })
}

// One of the names isn't a node's, or has both values.
pub spec fn is_refused(network: Network, on: [Text], off: [Text]) -> Bool {
  (any name in on { off.has(name) or not network.names.has(name) })
    or any name in off { not network.names.has(name) }
}

spec fn are_named(network: Network, on: [Text], off: [Text], values: [Bool?]) -> Bool {
  values.size == network.names.size and every node, name in network.names {
    (values[node] == true) == on.has(name) and (values[node] == false) == off.has(name)
  }
}
