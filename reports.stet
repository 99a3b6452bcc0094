// What an exploration returns.

import ./dynamics { Dynamics }
import ./reach { is_final, leads_to }
import ./rules { State, agrees }

// A number of starting states. It's exact only if every starting state was explored.
pub type Count = exact(Size) | sampled(Size)

pub fn Count.number(self) -> Size {
  match self {
    :exact(number) | :sampled(number) => number
  }
}

// A set of states that the network can never leave, and in which each state leads to all the
// others.
pub data Pattern {
  // If nodes update together, these are in the order of the cycle.
  states: List<State>,

  // An example of a way in, one update at a time. Its last state is the first of `states`.
  route: List<State>,

  // If exact, the starting states that can end nowhere else, its own states included. If sampled,
  // the runs that ended here.
  starts: Count,
}

pub fn Pattern.is_steady(self) -> Bool { @states.size == 1 }

// The value that a node has throughout the pattern, or none if it varies.
pub fn Pattern.value_of(self, node: Size) -> Bool? { value_throughout(@states, node) }

pub fn value_throughout(states: [State], node: Size) -> Bool? {
  is_on = states[0][node]
  if states.all(state => state[node] == is_on) { is_on } else { none }
}

// Every starting state was explored. An undecided one can end in more than one pattern, depending
// on the order of updates.
pub data Complete { starts: Size, undecided: Size }

// The budget only allowed runs from some random starting states, so patterns may be missing. An
// unfinished run used up its share of the budget before it had found all of a pattern. `explored`
// adds up the states that each run was in.
pub data Sample { runs: Size, unfinished: Size, explored: Size }

pub type Coverage = complete(Complete) | sample(Sample)

pub data Report {
  // A State has a value for each of these nodes, in this order.
  names: List<Text>,

  // The value that each node has in every starting state, or none if it's free.
  fixed: List<Bool?>,

  // Those with the most starts come first.
  patterns: List<Pattern>,
  coverage: Coverage,
}

pub Count is Shown {
  fn text(self) -> Text {
    match self {
      :exact(number) => "exactly {number.with_noun("start", "starts")}"
      :sampled(number) => number.with_noun("sampled run", "sampled runs")
    }
  }
}

pub Coverage is Shown {
  fn text(self) -> Text {
    match self {
      :complete(complete) => {
        all = "Explored every starting state ({complete.starts.with_commas()})."
        if complete.undecided == 0 { return all }
        "{all} The order of updates decides the outcome for {complete.undecided.with_commas()} of them."
      }
      :sample(sample) => "A sample of {sample.runs.with_noun("run", "runs")} ({sample.unfinished.with_commas()} unfinished). Patterns may be missing."
    }
  }
}

// A summary, with a line for each pattern.
pub Report is Shown {
  fn text(self) -> Text {
    var lines: List<Text> = ["{@coverage}"]
    if @fixed.any(value => value is not none) {
      (on, off) = (names_with(true, @names, @fixed), names_with(false, @names, @fixed))
      lines.push("Fixed on: {on}. Fixed off: {off}.")
    }

    for pattern in @patterns { lines.push("- {pattern.starts}: {@describe(pattern)}") }
    lines.join("\n")
  }
}

// Says which nodes are on throughout one of this report's patterns, and which vary.
pub fn Report.describe(self, pattern: Pattern) -> Text { describe(@names, pattern.states) }

pub fn describe(names: [Text], states: [State]) -> Text {
  values = List.filled_by(names.size, node => value_throughout(states, node))
  on = "{names_with(true, names, values)} on"
  if states.size == 1 { return "steady with {on}" }
  "cycles through {states.size.with_commas()} states with {on} and {names_with(none, names, values)} varying"
}

fn names_with(wanted: Bool?, names: [Text], values: [Bool?]) -> Text {
  var found = List<Str>()
  for node, name in names {
    if values[node] == wanted { found.push(name) }
  }

  if found.is_empty() { "nothing" } else { found.join(", ") }
}

// A search's way of naming a final pattern: these turns lead into it from `start`.
pub data Finding { start: State, turns: List<Size>, count: Size }

// The state where the turns end.
pub spec fn Finding.entry(self, dynamics: Dynamics) -> [Bool] {
  opaque

  claim result.size == @start.size

  if @start.size == dynamics.rules.size { dynamics.end_of(@start, @turns) } else { @start }
}

// Each finding leads from a starting state into a final pattern, and no two into the same one.
pub spec fn are_patterns(dynamics: Dynamics, fixed: [Bool?], findings: [Finding]) -> Bool {
  (every finding in findings {
    agrees(finding.start, fixed) and is_final(dynamics, finding.entry(dynamics))
  })
    and every i, one in findings {
      every j, other in findings {
        i == j or not leads_to(dynamics, one.entry(dynamics), other.entry(dynamics))
      }
    }
}
