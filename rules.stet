// How one node decides whether to be on, given the state of the whole network.

// Whether each node is on, in the order that the nodes were given.
pub type State = List<Bool>

// What a node does when its inputs add up to exactly its threshold.
pub type Tie = on | off | keep

// There's a weight for each input.
pub data Threshold { weights: List<Int>, level: Int, tie: Tie }

// A truth table has an output for each row. Its rows count up in binary from all inputs off, and
// the last input changes fastest.
pub type Logic = threshold(Threshold) | truth_table(List<Bool>)

// `node` and `inputs` are positions in a State.
pub data Rule { node: Size, inputs: List<Size>, logic: Logic }

// Returns the value that the rule gives its node.
pub fn Rule.next(self, state: [Bool]) -> Bool {
  claim result == @says(state)

  match @logic {
    :threshold(threshold) =>
      threshold.decide(total(@inputs, threshold.weights, state), state[@node])
    :truth_table(outputs) => outputs[row(@inputs, state)]
  }
}

fn Threshold.decide(self, total: i128, is_on: Bool) -> Bool {
  if total != @level { return total > @level }
  match @tie {
    :on => true
    :off => false
    :keep => is_on
  }
}

// An i128 has room for the total of any list of Ints.
fn total(inputs: [Size], weights: [Int], state: [Bool]) -> i128 {
  claim result == exact_total(inputs, weights, state)

  var sum: i128 = 0
  for at, input in inputs {
    sum += if state[input] { weights[at] } else { 0 }
  }

  sum
}

fn row(inputs: [Size], state: [Bool]) -> Int {
  claim result == exact_row(inputs, state)

  var number = 0
  for input in inputs { number = 2 * number + Int(state[input]) }

  number
}

// Whether the rule gives `value` in some state that has the fixed nodes' values.
pub fn Rule.can_give(self, value: Bool, fixed: [Bool?]) -> Bool {
  claim every state: State {
    if agrees(state, fixed) and @says(state) == value { result }
  }

  match @logic {
    // The node's own value can be an input and also settle a tie, so each is tried in turn.
    :threshold(threshold) => [false, true].any(
      own => fixed[@node] != not own
        and threshold.decide(@best_total(threshold.weights, value, fixed, own), own) == value
    )
    :truth_table(outputs) => @has_row(outputs, value, fixed, 0, 0)
  }
}

// Returns the highest total that the inputs can have if `value` is on, and the lowest if it's off.
fn Rule.best_total(self, weights: [Int], value: Bool, fixed: [Bool?], own: Bool) -> i128 {
  claim every state: State {
    if agrees(state, fixed) and is_on(state, @node) == own {
      favors(value, result, exact_total(@inputs, weights, state))
    }
  }

  var sum: i128 = 0
  for at, input in @inputs {
    is_counted = if input == @node { own } else { fixed[input] else ((weights[at] > 0) == value) }
    sum += if is_counted { weights[at] } else { 0 }
  }

  sum
}

spec fn favors(value: Bool, best: Int, other: Int) -> Bool {
  if value { best >= other } else { best <= other }
}

// Whether a row that the fixed nodes allow has `value`, among the rows whose first `done` inputs
// spell `prefix` in binary.
fn Rule.has_row(
  self,
  outputs: [Bool],
  value: Bool,
  fixed: [Bool?],
  done: Size,
  prefix: Int,
) -> Bool {
  require done <= @inputs.size
  decreases @inputs.size - done
  claim every state: State {
    if agrees(state, fixed) and exact_row(@inputs[..done], state) == prefix {
      result or is_on(outputs, exact_row(@inputs, state)) != value
    }
  }

  if done == @inputs.size { return outputs[prefix] == value }
  input = fixed[@inputs[done]]

  // allow(deep-input): Each level doubles the table, so there can only be a few dozen.
  (input != true and @has_row(outputs, value, fixed, done + 1, 2 * prefix))
    or (input != false and @has_row(outputs, value, fixed, done + 1, 2 * prefix + 1))
}

pub fn with_value(take state: State, node: Size, is_on: Bool) -> State {
  claim node < (old state).size and result == (old state).with_item_at(node, is_on)

  state[node] = is_on
  state
}

// The state has a value for each node, and each node that's fixed has its fixed value.
pub spec fn agrees(state: [Bool], fixed: [Bool?]) -> Bool {
  state.size == fixed.size and every node, value in fixed { value is none or value == state[node] }
}

// What a rule means, for the claims here and in other modules.
pub spec fn Rule.says(self, state: [Bool]) -> Bool {
  match @logic {
    :threshold(threshold) => {
      sum = exact_total(@inputs, threshold.weights, state)
      is_on_at_tie = threshold.tie is :on or (threshold.tie is :keep and is_on(state, @node))
      sum > threshold.level or (sum == threshold.level and is_on_at_tie)
    }
    :truth_table(outputs) => is_on(outputs, exact_row(@inputs, state))
  }
}

spec fn is_on(values: [Bool], at: Int) -> Bool { 0 <= at < values.size and values[at] }

spec fn exact_total(inputs: [Size], weights: [Int], state: [Bool]) -> Int {
  last = inputs.last() else return 0
  weight = weights.get(inputs.size - 1) else 0
  exact_total(inputs[..inputs.size - 1], weights, state)
    + if is_on(state, last) { weight } else { 0 }
}

spec fn exact_row(inputs: [Size], state: [Bool]) -> Int {
  last = inputs.last() else return 0
  2 * exact_row(inputs[..inputs.size - 1], state) + Int(is_on(state, last))
}
