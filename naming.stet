// Reads the two lists of nodes that a start or a goal names as on and off.

import ./networks { Network }

// Returns the first of the names that isn't a node's.
pub fn first_unknown(network: Network, names: [Text]) -> Text? {
  claim (result is none) == every name in names { network.names.has(name) }

  nodes = Set.of(network.names)
  names.first_where(name => not nodes.has(name))
}

// Returns the first name that's in both lists.
pub fn first_with_both(on: [Text], off: [Text]) -> Text? {
  claim (result is none) == every name in on { not off.has(name) }

  off_names = Set.of(off)
  on.first_where(name => off_names.has(name))
}

// Returns each node's value, or none if it isn't named.
pub fn named_values(network: Network, on: [Text], off: [Text]) -> List<Bool?> {
  proved require not is_refused(network, on, off)
  claim are_named(network, on, off, result)

  (on_names, off_names) = (Set.of(on), Set.of(off))
  network.names.map(name => if on_names.has(name) {
    true
  } else if off_names.has(name) {
    false
  } else {
    none
  })
}

// One of the names isn't a node's, or has both values.
pub spec fn is_refused(network: Network, on: [Text], off: [Text]) -> Bool {
  (any name in on { off.has(name) or not network.names.has(name) })
    or any name in off { not network.names.has(name) }
}

pub spec fn are_named(network: Network, on: [Text], off: [Text], values: [Bool?]) -> Bool {
  values.size == network.names.size and every node, name in network.names {
    (values[node] == true) == on.has(name) and (values[node] == false) == off.has(name)
  }
}
