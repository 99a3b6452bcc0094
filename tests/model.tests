// A slow, plain version of the package, and random networks to compare the two on. The model's
// answers call nothing in the package.

import random { Rng }
import settle { Hold, Network, Node, Options, Start, State, Tie, Update }

data Weights { weights: List<Int>, level: Int, tie: Tie }
type Kind = threshold(Weights) | truth_table(List<Bool>)
data Part { inputs: List<Size>, kind: Kind }

pub type Model { parts: List<Part>, pub held: List<Bool?>, pub update: Update }

// Makes a network of up to six nodes, of which about one in six is held.
pub fn Model.random(seed: Int, update: Update) -> Model {
  var rng = random.new(seed)
  size = rng.between(1, 6)
  parts = List.filled_by(size, _ => random_part(edit rng, size, fewest_inputs: 0))
  held = List<Bool?>.filled_by(size, _ => if rng.below(6) == 0 { rng.chance(0.5) } else { none })
  Model { parts, held, update }
}

// Makes a network of 7 to 11 nodes. Few are held, and each has several inputs, so that most are
// left free.
pub fn Model.random_larger(seed: Int, update: Update) -> Model {
  var rng = random.new(seed)
  size = rng.between(7, 11)
  parts = List.filled_by(size, _ => random_part(edit rng, size, fewest_inputs: 2))
  held = List<Bool?>.filled_by(size, _ => if rng.below(16) == 0 { rng.chance(0.5) } else { none })
  Model { parts, held, update }
}

// Makes a network that tends to go round in loops before it ends, one node at a time. Its first two
// nodes each turn on for good in a few states of the other three or four, and stop them.
pub fn Model.random_restless(seed: Int) -> Model {
  var rng = random.new(seed)
  size = rng.between(5, 6)
  inputs = List<Size>.filled_by(size, node => node)
  parts = List.filled_by(size, node => {
    outputs = List.filled_by(1 << size, row => {
      own = (row >> (size - 1 - node)) & 1 == 1
      if row >= 1 << (size - 2) { return node < 2 and own }
      if node < 2 { rng.chance(0.15) } else { own != rng.chance(0.7) }
    })

    Part { inputs, kind: :truth_table(outputs) }
  })

  held = List<Bool?>.filled(size, none)
  Model { parts, held, update: :one_at_a_time }
}

// Makes a network of up to six nodes. A third of these are restless, whatever `update` says.
pub fn Model.random_mixed(seed: Int, update: Update) -> Model {
  if seed % 3 == 0 { Model.random_restless(seed) } else { Model.random(seed, update) }
}

fn random_part(edit rng: Rng, size: Size, fewest_inputs: Size) -> Part {
  inputs = rng.sample(List<Size>.filled_by(size, node => node), rng.between(fewest_inputs, 4))
  if rng.chance(0.5) {
    outputs = List.filled_by(1 << inputs.size, _ => rng.chance(0.5))
    return Part { inputs, kind: :truth_table(outputs) }
  }

  weights = inputs.map(_ => rng.between(-2, 2))
  tie = Tie.all[rng.below(3)]
  Part { inputs, kind: :threshold(Weights { weights, level: rng.between(-1, 1), tie }) }
}

pub fn Model.network(self) -> Network {
  names = List.filled_by(@parts.size, node => "n{node}")
  Network.new(List.filled_by(@parts.size, node => {
    inputs = @parts[node].inputs.map(input => names[input][..])
    match @parts[node].kind {
      :truth_table(outputs) => Node.truth_table(names[node], inputs, outputs)
      :threshold(rule) => {
        weights = List.filled_by(inputs.size, at => (inputs[at], rule.weights[at]))
        Node.threshold(names[node], weights, rule.level, rule.tie)
      }
    }
  }))
}

pub fn Model.options(self) -> Options {
  var holds = List<Hold>()
  for node, value in @held {
    if value is some(is_on) { holds.push(Hold { node: "n{node}", is_on }) }
  }

  Options { update: @update, holds }
}

fn Model.value(self, state: State, node: Size) -> Bool {
  if @held[node] is some(is_on) { return is_on }
  values = @parts[node].inputs.map(input => state[input])
  match @parts[node].kind {
    :truth_table(outputs) => {
      var rows = outputs[..]
      for is_on in values {
        rows = if is_on { rows[rows.size / 2..] } else { rows[..rows.size / 2] }
      }

      rows[0]
    }
    :threshold(rule) => {
      sum = List.filled_by(values.size, at => Int(values[at]) * rule.weights[at]).sum()
      if sum != rule.level { return sum > rule.level }
      if rule.tie is :keep { state[node] } else { rule.tie is :on }
    }
  }
}

// Every state that one update can give, which may include the same state.
pub fn Model.next_states(self, state: State) -> List<State> {
  values = List.filled_by(state.size, node => @value(state, node))
  if @update is :together { return [values] }
  List.filled_by(state.size, node => {
    var next = copy state
    next[node] = values[node]
    next
  })
}

pub fn states_with(fixed: [Bool?]) -> List<State> {
  all = List.filled_by(1 << fixed.size, n => List.filled_by(fixed.size, at => (n >> at) & 1 == 1))
  all.filter(state => List.filled_by(fixed.size, at => fixed[at] else state[at]) == state)
}

// For each state that obeys the holds, the final patterns that it can end in, each of them sorted.
pub fn Model.endings(self) -> Map<State, Set<List<State>>> {
  next_states = Map.of(states_with(@held), state => (state, @next_states(state)))
  reach = Map.of(next_states.keys(), start => {
    var seen = Set.of([start]), todo: List<State> = [start]
    while todo.pop() is some(state) {
      for next in next_states[state] {
        if seen.add(next) { todo.push(next) }
      }
    }

    (start, seen)
  })

  // A state is in a final pattern if the network can come back to it from wherever it goes.
  finals = reach.filter((start, seen) => seen.all(state => reach[state].has(start)))
  patterns = Set.of(finals.map((_, seen) => seen.keys().sorted()))
  Map.of(reach.keys(), start => (start, patterns.filter(pattern => reach[start].has(pattern[0]))))
}

pub fn Model.patterns(self) -> Set<List<State>> {
  Set.of(@endings().values().flat_map(patterns => patterns.keys()))
}

// The held nodes, and then each node that gets the same value from every state that's left.
pub fn Model.forced(self) -> List<Bool?> {
  var fixed = copy @held
  for _ in @parts {
    states = states_with(fixed)
    for node, _ in @parts {
      values = Set.of(states.map(state => @value(state, node)))
      if values.size == 1 { fixed[node] = values.has(true) }
    }
  }

  fixed
}

// Makes a start that names about half of the nodes. Its starting states are returned with it.
pub fn Model.random_start(self, seed: Int) -> (Start, List<State>) {
  var rng = random.stream(seed, 1), values = List<Bool?>()
  var start = Start { rest: if rng.chance(0.5) { :off } else { :unknown } }
  for node, held in @held {
    value: Bool? = if rng.chance(0.5) { rng.chance(0.5) } else { none }
    if value == true { start.on.push("n{node}") }
    if value == false { start.off.push("n{node}") }
    rest: Bool? = if start.rest is :off { false } else { none }
    values.push(held else value else rest)
  }

  (start, states_with(values))
}

// The fewest updates from any of the starts, for each state that they can reach.
pub fn Model.distances(self, starts: [State]) -> Map<State, Int> {
  var distances = Map.of(starts, state => (state, 0)), todo = Deque<State>()
  for state in starts { todo.push_back(state) }
  while todo.pop_front() is some(state) {
    for next in @next_states(state) {
      if distances.has(next) { continue }
      distances[next] = distances[state] + 1
      todo.push_back(next)
    }
  }

  distances
}

// The chance of ending in each of the model's patterns from these starts, which are equally likely.
// It squares the table of one step's chances, until that stands for 2^40 steps.
pub fn Model.chances(self, starts: [State]) -> Map<List<State>, F64> {
  states = Set.of(@distances(starts).keys())
  var table = states.map(state => {
    next_states = @next_states(state)
    states.map(other => F64(next_states.count(next => next == other)) / F64(next_states.size))
  })

  for _ in 0..40 {
    table = table.map(row => {
      var sums = List.filled(row.size, 0.0)
      for via, first in row {
        if first == 0.0 { continue }
        for to, second in table[via] { sums[to] += first * second }
      }

      total = sums.sum()  // Scaling by this keeps the rounding from growing.
      sums.map(sum => sum / total)
    })
  }

  reached = @patterns().keys().filter(pattern => states.has(pattern[0]))
  Map.of(reached, pattern => {
    var total = 0.0
    for row in table[..starts.size] {
      for to, chance in row {
        if pattern.has(states.key_at(to)) { total += chance }
      }
    }

    (pattern, total / F64(starts.size))
  })
}

// The chance of ending in a pattern that has this value for the node in all of its states.
pub fn Model.chance_of(self, starts: [State], node: Size, is_on: Bool) -> F64 {
  var total = 0.0
  for pattern, chance in @chances(starts) {
    if pattern.all(state => state[node] == is_on) { total += chance }
  }

  total
}
