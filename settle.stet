// Finds where a network of on/off nodes settles: its steady states and cycles, routes into them,
// and what holding a node changes.

pub module

import ./networks
import ./rules

pub type State = rules.State
pub type Tie = rules.Tie
pub type Node = networks.Node
pub type Network = networks.Network
pub type NetworkError = networks.NetworkError
pub type Link = networks.Link
pub type TableSize = networks.TableSize
