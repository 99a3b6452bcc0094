// What an exploration returns.

import ./patterns { describe, names_with, value_throughout }
import ./rules { State }
import ./samples { Sample }

// A number of starting states. It's exact only if every starting state was explored.
pub type Count = exact(Size) | sampled(Size)

pub fn Count.number(self) -> Size {
  match self {
    :exact(number) | :sampled(number) => number
  }
}

// A set of states that the network can never leave, and in which each state leads to all the
// others.
pub data Pattern {
  // If nodes update together, these are in the order of the cycle.
  states: List<State>,

  // An example of a way in, one update at a time. Its last state is the first of `states`.
  route: List<State>,

  // If exact, the starting states that can end nowhere else, its own states included. If sampled,
  // the runs that ended here.
  starts: Count,
}

pub fn Pattern.is_steady(self) -> Bool { @states.size == 1 }

// The value that a node has throughout the pattern, or none if it varies.
pub fn Pattern.value_of(self, node: Size) -> Bool? { value_throughout(@states, node) }

// Every starting state was explored. An undecided one can end in more than one pattern, depending
// on the order of updates.
pub data Complete { starts: Size, undecided: Size }

pub type Coverage = complete(Complete) | sample(Sample)

pub data Report {
  // A State has a value for each of these nodes, in this order.
  names: List<Text>,

  // The value that each node has in every starting state, or none if it's free.
  fixed: List<Bool?>,

  // Those with the most starts come first.
  patterns: List<Pattern>,
  coverage: Coverage,
}

pub Count is Shown {
  fn text(self) -> Text {
    match self {
      :exact(number) => "exactly {number.with_noun("start", "starts")}"
      :sampled(number) => number.with_noun("sampled run", "sampled runs")
    }
  }
}

pub Coverage is Shown {
  fn text(self) -> Text {
    match self {
      :complete(complete) => {
        all = "Explored every starting state ({complete.starts.with_commas()})."
        if complete.undecided == 0 { return all }
        "{all} The order of updates decides the outcome for {complete.undecided.with_commas()} of them."
      }
      :sample(sample) => sample.summary()
    }
  }
}

// A summary, with a line for each pattern.
pub Report is Shown {
  fn text(self) -> Text {
    var lines: List<Text> = ["{@coverage}"]
    if @fixed.any(value => value is not none) {
      (on, off) = (names_with(true, @names, @fixed), names_with(false, @names, @fixed))
      lines.push("Fixed on: {on}. Fixed off: {off}.")
    }

    for pattern in @patterns { lines.push("- {pattern.starts}: {@describe(pattern)}") }
    lines.join("\n")
  }
}

// Says which nodes are on throughout one of this report's patterns, and which vary.
pub fn Report.describe(self, pattern: Pattern) -> Text { describe(@names, pattern.states) }
