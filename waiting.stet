// Says which rules are worth another look once a node has been fixed.

import ./rules { Rule }

// A node that isn't forced yet, and the position of one of its rule's inputs.
pub data Reader { node: Size, at: Size }

// The lowest and highest totals that a threshold's inputs can still have.
data Totals { lowest: i128 = 0, highest: i128 = 0 }

// Each node has the readers that are waiting for it to be fixed, and its own rule's totals.
pub type Waiting { readers: List<List<Reader>>, totals: List<Totals> }

pub fn Waiting.new(size: Size) -> Waiting {
  claim result.count() == 0

  Waiting { readers: List.filled(size, []), totals: List.filled(size, Totals {}) }
}

// Has a node wait for each of its rule's inputs that isn't fixed. The readers of every fixed node
// must have been told already, or its weight would be counted twice.
pub fn Waiting.add(edit self, node: Size, rule: Rule, fixed: [Bool?]) {
  claim @count() <= (old self).count() + rule.inputs.size

  for at, input in rule.inputs {
    if fixed[input] is none { @readers[input].push(Reader { node, at }) }
    if rule.logic is :threshold(threshold) {
      weight = threshold.weights[at]
      if fixed[input] else (weight < 0) { @totals[node].lowest += weight }
      if fixed[input] else (weight > 0) { @totals[node].highest += weight }
    }
  }
}

pub fn Waiting.take_readers(edit self, node: Size) -> List<Reader> {
  claim @count() + result.size == (old self).count()

  replace(edit @readers[node], [])
}

// Takes in the value that a reader's input was fixed at, and returns whether that may have forced
// the reader. A threshold can only be forced by a total that moves to its level or past it. Looking
// at all of its inputs again for each one that's fixed would be slow if it has thousands.
pub fn Waiting.may_force(edit self, reader: Reader, rule: Rule, is_on: Bool) -> Bool {
  claim @count() == (old self).count()

  :threshold(threshold) = rule.logic else return true
  weight = i128(threshold.weights[reader.at])
  if weight == 0 { return false }

  edit totals = @totals[reader.node]
  if (weight > 0) == is_on {
    totals.lowest += weight.abs()
    totals.lowest >= threshold.level
  } else {
    totals.highest -= weight.abs()
    totals.highest <= threshold.level
  }
}

// How many readers are waiting.
pub spec fn Waiting.count(self) -> Int { @readers.sum(readers => readers.size) }
