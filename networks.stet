// Named nodes, and the checks that turn them into a network.

import ./rules { Logic, Rule, State, Threshold, Tie }

// A node and its rule, which names the nodes that it depends on.
pub type Node { name: Text, inputs: List<Text>, logic: Logic }

// The node turns on if the weights of the inputs that are on add up to more than `level`, and off
// if they add up to less. `tie` says what it does if they add up to exactly that.
pub fn Node.threshold(name: Str, weights: [(Str, Int)], level: Int, tie: Tie = :on) -> Node {
  claim result.name == name and result.inputs.size == weights.size
  claim result.logic is :threshold(rule)
    and rule.level == level
    and rule.tie == tie
    and rule.weights.size == weights.size
    and every at, pair in weights { result.inputs[at] == pair.0 and rule.weights[at] == pair.1 }

  Node {
    name,
    inputs: weights.map(((input, _)) => Text(input)),
    logic: :threshold(Threshold { weights: weights.map(((_, weight)) => weight), level, tie }),
  }
}

// The node takes the output in its inputs' row. With inputs a and b, the rows are: neither, b
// alone, a alone, and both.
pub fn Node.truth_table(name: Str, inputs: [Str], outputs: [Bool]) -> Node {
  claim result.name == name and result.logic is :truth_table(rows) and rows == outputs
  claim result.inputs.size == inputs.size
    and every at, input in inputs { result.inputs[at] == input }

  Node { name, inputs: inputs.map(input => Text(input)), logic: :truth_table(outputs) }
}

// Fills in a truth table by calling `output` for each row, with the inputs' values in order. Each
// input doubles the table's size.
pub fn Node.tabulate(name: Str, inputs: [Str], output: fn([Bool]) -> Bool) -> Node {
  var row = List.filled(inputs.size, false), outputs = List<Bool>()
  loop {
    outputs.push(output(row))
    last_off = row.find_last_where(is_on => not is_on) else break
    row[last_off] = true
    row[last_off + 1..].fill(false)
  }

  Node.truth_table(name, inputs, outputs)
}

pub data Link { node: Text, input: Text }
pub data TableSize { node: Text, inputs: Size, outputs: Size }

pub type NetworkError =
  | repeated_node(Text)
  | unknown_input(Link)
  | repeated_input(Link)
  | wrong_table_size(TableSize)

NetworkError is Shown {
  fn text(self) -> Text {
    match self {
      :repeated_node(name) => "two nodes are named {name}"
      :unknown_input(link) => "{link.node} depends on {link.input}, which isn't a node"
      :repeated_input(link) => "{link.node} lists {link.input} twice"
      :wrong_table_size(size) =>
        "the table of {size.node} needs 2^{size.inputs} outputs, but has {size.outputs}"
    }
  }
}

pub type Network { pub readonly names: List<Text>, internal readonly rules: List<Rule> }
  where names.size == rules.size

pub fn Network.new(nodes: [Node]) -> Network fails NetworkError {
  // Each node has a name of its own, and the rule and inputs that it was given.
  claim if succeeds {
    result.names.size == nodes.size
      and result.names.all_distinct(name => name)
      and every at, node in nodes {
        result.names[at] == node.name and node.is_stored_as(result.rules[at], at, result.names)
      }
  }

  var names = Set<Text>()
  for at, node in nodes {
    invariant names.keys() == nodes[..at].map(done => done.name)

    if not names.add(node.name) { fail :repeated_node(node.name) }
  }

  var rules = List<Rule>()
  for position, node in nodes { rules.push(node.rule(position, names)) }
  Network { names: nodes.map(node => node.name), rules }
}

fn Node.rule(self, position: Size, names: Set<Text>) -> Rule fails NetworkError {
  claim if succeeds { @is_stored_as(result, position, names.keys()) }

  var inputs = Set<Size>()
  for done, input in @inputs {
    invariant inputs.size == done
      and every i, at in inputs.keys() { names.keys().get(at) == @inputs[i] }

    at = names.position(input) else fail :unknown_input(Link { node: @name, input })

    // This is likely a slip for another name. In a table, it would also make rows that can't occur.
    if not inputs.add(at) { fail :repeated_input(Link { node: @name, input }) }
  }

  if @logic is :truth_table(outputs) and 2.checked_pow(inputs.size) != outputs.size {
    fail :wrong_table_size(TableSize { node: @name, inputs: inputs.size, outputs: outputs.size })
  }

  Rule { node: position, inputs: inputs.keys(), logic: @logic }
}

// The rule has this node's logic, and reads the nodes that it names, in order.
spec fn Node.is_stored_as(self, rule: Rule, position: Int, names: [Text]) -> Bool {
  rule.node == position
    and rule.logic == @logic
    and rule.inputs.size == @inputs.size
    and every i, at in rule.inputs { names.get(at) == @inputs[i] }
}

// Returns the names of the nodes that are on in a state of this network.
pub fn Network.names_on(self, state: State) -> List<Text> {
  require state.size == @names.size

  var on = List<Text>()
  for at, name in @names {
    if state[at] { on.push(name) }
  }

  on
}
