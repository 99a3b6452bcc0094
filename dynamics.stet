// The updates that a network allows, once its holds and its way of updating are chosen.

import ./networks { Network }
import ./reach { leads_to }
import ./rules { Rule, State, agrees }

pub type Update = together | one_at_a_time

// Keeps a node on or off, whatever its rule says.
pub data Hold { node: Text, is_on: Bool }

pub fn Hold.on(node: Str) -> Hold { Hold { node, is_on: true } }
pub fn Hold.off(node: Str) -> Hold { Hold { node, is_on: false } }

pub Hold is Shown {
  fn text(self) -> Text { "{@node} {if @is_on { "on" } else { "off" }}" }
}

pub type HoldError = unknown_node(Text) | held_both_ways(Text)

pub HoldError is Shown {
  fn text(self) -> Text {
    match self {
      :unknown_node(name) => "can't hold {name}, which isn't a node"
      :held_both_ways(name) => "can't hold {name} both on and off"
    }
  }
}

// `held` has the value of each node that's held, and none for the others.
pub data Dynamics { rules: List<Rule>, held: List<Bool?>, update: Update }
  where held.size == rules.size

pub fn Dynamics.new(network: Network, holds: [Hold], update: Update) -> Dynamics fails HoldError {
  claim fails == any hold in holds {
    not network.names.has(hold.node) or holds.has(Hold { ..hold, is_on: not hold.is_on })
  }

  claim if succeeds { result.rules == network.rules and result.update == update }

  // Every hold is applied, and no other node is held.
  claim if succeeds {
    every hold in holds {
      network.names.find(hold.node) is some(at) and result.held[at] == hold.is_on
    }
  }

  claim if succeeds {
    every at, name in network.names {
      result.held[at] is none or holds.any(hold => hold.node == name)
    }
  }

  claim if succeeds {
    every at, value in result.held {
      value is none
        or any hold in holds { network.names.find(hold.node) == at and value == hold.is_on }
    }
  }

  var held = List<Bool?>.filled(network.rules.size, none)
  for hold in holds {
    at = network.names.find(hold.node) else fail :unknown_node(hold.node)
    if held[at] == not hold.is_on { fail :held_both_ways(hold.node) }
    held[at] = hold.is_on
  }

  Dynamics { rules: network.rules, held, update }
}

// Whether a node would change if it were updated now.
pub fn Dynamics.is_unsettled(self, state: [Bool], node: Size) -> Bool {
  @held[node] is none and @rules[node].next(state) != state[node]
}

// Returns a turn for each different way that the state can change. A turn is the position of the
// node that updates. If nodes update together, any node's turn is everyone's.
pub fn Dynamics.turns(self, state: [Bool]) -> List<Size> {
  require state.size == @rules.size
  claim every turn in result { turn < state.size }
  claim every node in 0..state.size {
    @updated_node(state, node) == state[node]
      or result.has(node)
      or (@update is :together and not result.is_empty())
  }

  // One at a time, each node that would change is listed once.
  claim if @update is :one_at_a_time {
    result == range_list(0, state.size).filter(node => @updated_node(state, node) != state[node])
  }

  var turns = List<Size>()
  for node in 0..state.size {
    if not @is_unsettled(state, node) { continue }
    turns.push(node)
    if @update is :together { break }
  }

  turns
}

// Returns the state after a turn.
pub fn Dynamics.after(self, state: [Bool], turn: Size) -> State {
  require state.size == @rules.size, turn < state.size
  claim result == @updated(state, turn)

  var next = copy state
  match @update {
    :together => for node in 0..state.size {
      next[node] = state[node] != @is_unsettled(state, node)
    }
    :one_at_a_time => next[turn] = state[turn] != @is_unsettled(state, turn)
  }

  next
}

// Returns the state with each held node at its held value.
pub fn Dynamics.with_holds(self, state: [Bool]) -> State {
  require state.size == @rules.size
  claim agrees(result, @held)

  List.filled_by(state.size, node => @held[node] else state[node])
}

// Returns the states that the network goes through, from `start` with the holds applied.
pub fn Dynamics.route(self, start: [Bool], turns: [Size]) -> List<State> {
  claim result.size == turns.size + 1 and @is_route(result)
  claim every state in result { agrees(state, @held) }
  claim if agrees(start, @held) {
    result[0] == start and result[turns.size] == @end_of(start, turns)
  }

  var route: List<State> = [@with_holds(start)]
  for at, turn in turns { route.push(@after(route[at], turn)) }

  route
}

// Returns `start` and every state that it can lead to, nearest first.
pub fn Dynamics.reachable(self, start: State) -> List<State> {
  proved require agrees(start, @held)
  claim result.first() == start and @is_closed(result)
  claim every state in result { agrees(state, @held) and leads_to(self, start, state) }
  claim result.all_distinct(state => state)

  var seen = Set.of([start]), done: Size = 0
  while done < seen.size {
    invariant done <= seen.size and seen.keys().first() == start
    invariant every state in seen { agrees(state, @held) and leads_to(self, start, state) }
    invariant every at in 0..done { @stays_in(seen, seen.keys()[at]) }

    spec from = seen.keys()[done]
    prove every next: State {
      if leads_to(self, from, next) { leads_to(self, start, next) }
    } by {
      reach.leads_through(self, start, from, next)
    }

    @add_successors(edit seen, copy seen.key_at(done))
    done += 1
  }

  spec found = seen
  states = seen.into_list()
  prove states == found.keys()
  prove every state in states { @stays_in(found, state) }
  prove every state in found { states.has(state) }
  states
}

fn Dynamics.add_successors(self, edit seen: Set<State>, state: State) {
  proved require agrees(state, @held) and seen.has(state)
  claim (old seen).keys().is_prefix_of(seen.keys()) and @stays_in(seen, state)
  claim every next in old seen { seen.has(next) }
  claim every next in seen {
    (old seen).has(next) or (agrees(next, @held) and leads_to(self, state, next))
  }

  spec before = seen
  turns = @turns(state)
  for at, turn in turns {
    invariant before.keys().is_prefix_of(seen.keys()) and seen.has(state)
    invariant every done in turns[..at] { seen.has(@updated(state, done)) }
    invariant every next in seen {
      before.has(next) or (agrees(next, @held) and leads_to(self, state, next))
    }

    proof reach.leads_by_turn(self, state, turn)
    seen.put(@after(state, turn))
  }
}

spec fn Dynamics.stays_in(self, seen: Set<State>, state: [Bool]) -> Bool {
  state.size == @rules.size and every turn in 0..state.size { seen.has(@updated(state, turn)) }
}

// The rest of this file defines the terms that the claims use.

// A held node stays as it is, and any other does what its rule says.
pub spec fn Dynamics.updated_node(self, state: [Bool], node: Int) -> Bool {
  require state.size == @rules.size, 0 <= node < state.size

  if @held[node] is none { @rules[node].says(state) } else { state[node] }
}

pub spec fn Dynamics.updated(self, state: [Bool], turn: Int) -> [Bool] {
  require state.size == @rules.size

  range_list(0, state.size).map(node => if @update is :together or node == turn {
    @updated_node(state, node)
  } else {
    state[node]
  })
}

// The state after these turns.
pub spec fn Dynamics.end_of(self, start: [Bool], turns: [Size]) -> [Bool] {
  require start.size == @rules.size
  claim result.size == start.size

  last = turns.last() else return start
  @updated(@end_of(start, turns[..turns.size - 1]), last)
}

// No allowed update leads out of these states.
pub spec fn Dynamics.is_closed(self, states: [State]) -> Bool {
  every state in states {
    state.size == @rules.size and every turn in 0..state.size { states.has(@updated(state, turn)) }
  }
}

// Each state comes from the one before it by an allowed update.
pub spec fn Dynamics.is_route(self, states: [State]) -> Bool {
  every at in 1..states.size {
    states[at - 1].size == @rules.size
      and any turn in 0..@rules.size { states[at] == @updated(states[at - 1], turn) }
  }
}
