// Compares the package with the model, on random networks.

import settle { Complete, Coverage, Hold, Options, Report, State, Update }
import ./model { Model, states_with }

fn sorted_patterns(report: Report) -> List<List<State>> {
  report.patterns.map(pattern => pattern.states.sorted())
}

// What has to hold of any report, exact or not.
fn expect_true_patterns(model: Model, report: Report) {
  found = sorted_patterns(report)
  expect Set.of(found).size == found.size and model.patterns().has_all(Set.of(found))
  expect report.patterns.map(pattern => -pattern.starts.number()).is_sorted()

  for pattern in report.patterns {
    (route, states) = (pattern.route, pattern.states)
    expect states_with(report.fixed).has(route[0]) and route.last() == states[0]
    expect Set.of(route).size == route.size
    for at in 1..route.size {
      expect model.next_states(route[at - 1]).has(route[at]) and not states.has(route[at - 1])
    }

    if model.update is :together {
      for at, state in states {
        expect model.next_states(state) == [states[(at + 1) % states.size]]
      }
    }
  }
}

test "a complete report has the model's patterns and counts" (
  seed: Int,
  update: Update,
  fix_forced: Bool,
) {
  model = Model.random(seed, update)
  report = settle.explore(model.network(), Options { ..model.options(), fix_forced })
  expect_true_patterns(model, report)
  expect report.fixed == if fix_forced { model.forced() } else { model.held }
  expect Set.of(sorted_patterns(report)) == model.patterns()

  all_endings = model.endings()
  endings = states_with(report.fixed).map(start => all_endings[start])
  undecided = endings.count(ends => ends.size > 1)
  expect report.coverage == :complete(Complete { starts: endings.size, undecided })
  for pattern in report.patterns {
    states = pattern.states.sorted()
    expect pattern.starts == :exact(endings.count(ends => ends.keys() == [states]))

    // A route starts outside its pattern, unless nothing there leads in.
    expect (pattern.route.size > 1) == (endings.count(ends => ends.has(states)) > states.size)
  }
}

test "a report is complete only if the budget covers every start" (
  seed: Int,
  update: Update,
  spare: u8,
) {
  model = Model.random(seed, update)
  budget = 1 + spare % 64
  report =
    settle.explore(model.network(), Options { ..model.options(), budget, seed, fix_forced: false })
  expect_true_patterns(model, report)

  is_covered = states_with(model.held).size <= budget
  expect (report.coverage is :complete(_)) == is_covered
  expect report.patterns.all(pattern => (pattern.starts is :exact(_)) == is_covered)
  expect report.patterns.sum(pattern => pattern.states.size) <= budget
}

// The patterns' states with one node left out.
fn without(node: Size, patterns: [List<State>]) -> List<List<State>> {
  patterns.map(
    states => Set.of(states.map(state => state[..node] + state[node + 1..])).keys().sorted()
  )
}

fn positions_missing(patterns: [List<State>], others: [List<State>]) -> List<Size> {
  List<Size>.filled_by(patterns.size, at => at).filter(at => not others.has(patterns[at]))
}

test "a hold loses and gains what the model says, with any budget" (
  seed: Int,
  update: Update,
  spare: u8,
) {
  model = Model.random(seed, update)
  comparison =
    settle.try_every_hold(model.network(), Options { ..model.options(), budget: 1 + spare % 32 })
  expect comparison.effects.size == 2 * model.held.count(value => value is none)

  true_patterns = model.patterns().keys()
  for effect in comparison.effects {
    node = comparison.baseline.names.find(effect.hold.node) else panic("it's one of the nodes")
    var held_model = copy model
    held_model.held[node] = effect.hold.is_on
    expect_true_patterns(held_model, effect.report)

    (before, after) = (without(node, true_patterns), without(node, held_model.patterns().keys()))
    expect effect.lost
      == positions_missing(without(node, sorted_patterns(comparison.baseline)), after)
    expect effect.gained == positions_missing(without(node, sorted_patterns(effect.report)), before)
    match effect.verdict {
      :changed => expect Set.of(before) != Set.of(after)
      :unchanged => expect Set.of(before) == Set.of(after)
      :no_change_found =>
        expect [comparison.baseline, effect.report].any(report => report.coverage is :sample(_))
    }
  }
}

// Expects a warning if the text lists fewer patterns than there really are, and none if every
// start was explored. Each sample's own summary says how many of its runs finished.
fn expect_gaps_admitted(text: Str, is_short: Bool, coverages: [Coverage]) {
  is_warned = text.contains("may be missing")
  if is_short { expect is_warned }
  if coverages.all(coverage => coverage is :complete(_)) { expect not is_warned }
  for coverage in coverages {
    if coverage is :sample(_) { expect text.contains("{coverage}") }
  }
}

test "no text leaves out a pattern without a warning" (seed: Int, update: Update, spare: u8) {
  model = Model.random(seed, update)
  (network, true_patterns) = (model.network(), model.patterns().keys())
  options = Options { ..model.options(), budget: 1 + spare % 32, seed }
  report = settle.explore(network, options)
  expect_gaps_admitted("{report}", report.patterns.size < true_patterns.size, [report.coverage])

  for node, name in network.names {
    if model.held[node] is not none { continue }
    for is_on in [false, true] {
      var held_model = copy model
      held_model.held[node] = is_on
      (before, after) = (without(node, true_patterns), without(node, held_model.patterns().keys()))
      changes = positions_missing(before, after).size + positions_missing(after, before).size

      comparison = settle.try_holds(network, options, [Hold { node: name, is_on }])
      text = "{comparison}"
      listed = text.count("- lost: ") + text.count("- gained: ")
      coverages = [report.coverage, comparison.effects[0].report.coverage]
      expect_gaps_admitted(text, listed < changes, coverages)
    }
  }
}
