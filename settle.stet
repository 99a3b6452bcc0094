// Finds where a network of on/off nodes settles: its steady states and cycles, routes into them,
// what holding a node changes, and how likely each ending is from a chosen start.

pub module

import ./chances
import ./dynamics
import ./effects
import ./exploring
import ./forecasts
import ./goals
import ./networks
import ./options as job_options { every_hold }
import ./rankings
import ./reports
import ./rules
import ./samples
import ./starts

pub type State = rules.State
pub type Tie = rules.Tie
pub type Node = networks.Node
pub type Network = networks.Network
pub type NetworkError = networks.NetworkError
pub type Link = networks.Link
pub type TableSize = networks.TableSize

pub type Update = dynamics.Update
pub type Hold = dynamics.Hold
pub type HoldError = dynamics.HoldError
pub type Budget = job_options.Budget
pub type Options = job_options.Options

pub type Report = reports.Report
pub type Pattern = reports.Pattern
pub type Count = reports.Count
pub type Coverage = reports.Coverage
pub type Complete = reports.Complete
pub type Sample = samples.Sample

pub type Comparison = effects.Comparison
pub type Effect = effects.Effect
pub type Verdict = effects.Verdict

pub type Start = starts.Start
pub type Rest = starts.Rest
pub type StartError = starts.StartError
pub type Forecast = forecasts.Forecast
pub type Outcome = forecasts.Outcome
pub type ForecastCoverage = forecasts.ForecastCoverage
pub type Reached = forecasts.Reached
pub type Chance = chances.Chance
pub type Range = chances.Range
pub type Share = chances.Share

pub type Goal = goals.Goal
pub type GoalError = goals.GoalError
pub type Ranking = rankings.Ranking
pub type Prospect = rankings.Prospect
pub type RankedHold = rankings.RankedHold
pub type Shift = rankings.Shift
pub type Margin = rankings.Margin
pub type RankingWithMargin = rankings.RankingWithMargin

// Returns the patterns that the network can never leave, each with a route into it and a count of
// the starting states that end there.
pub fn explore(network: Network, options: Options) -> Report fails HoldError {
  claim same as exploring.explore  // The rules of a report are claimed there.

  exploring.explore(network, options)
}

// Explores the network as the options say, and then once more with each of these holds added by
// itself. Each exploration gets the whole budget.
pub fn try_holds(network: Network, options: Options, holds: [Hold]) -> Comparison fails HoldError {
  claim same as effects.try_holds  // The rules of a comparison are claimed there.

  effects.try_holds(network, options, holds)
}

// Tries holding each node off and on, apart from those that the options hold already.
pub fn try_every_hold(network: Network, options: Options) -> Comparison fails HoldError {
  claim if effects.try_holds(network, options, every_hold(network, options)) returns tried {
    succeeds and result == tried
  }

  claim if succeeds {
    result == effects.try_holds(network, options, every_hold(network, options))
  }

  try_holds(network, options, every_hold(network, options))
}

// Returns the patterns that the start can end in, likeliest first, each with its chance and a route
// into it. Only the held nodes are fixed, whatever `fix_forced` says.
pub fn forecast(network: Network, options: Options, start: Start) -> Forecast
    fails HoldError | StartError {
  claim same as forecasts.forecast  // The rules of a forecast are claimed there.

  forecasts.forecast(network, options, start)
}

// Forecasts as the options say, and then once more with each of these holds added by itself, and
// lists the holds by their chance of meeting the goal. Each forecast gets the whole budget.
pub fn rank_holds(
  network: Network,
  options: Options,
  start: Start,
  goal: Goal,
  holds: [Hold],
) -> Ranking fails HoldError | StartError | GoalError {
  claim same as rankings.rank_holds  // The rules of a ranking are claimed there.

  rankings.rank_holds(network, options, start, goal, holds)
}

// Ranks holding each node off and on, apart from those that are held already or are in the goal.
pub fn rank_every_hold(network: Network, options: Options, start: Start, goal: Goal) -> Ranking
    fails HoldError | StartError | GoalError {
  claim if succeeds {
    result == rankings.rank_holds(
      network,
      options,
      start,
      goal,
      rankings.every_hold_outside_goal(network, options, goal),
    )
  }

  rank_holds(
    network,
    options,
    start,
    goal,
    rankings.every_hold_outside_goal(network, options, goal),
  )
}
