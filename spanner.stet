// Thins a weighted graph into a spanner: a subset of its edges in which no trip grows by more than
// a chosen factor.

pub module

import ./src/graphs
import ./src/stretches

pub type Edge = graphs.Edge
pub type Graph = graphs.Graph
pub type GraphError = graphs.GraphError
pub type BadEnd = graphs.BadEnd
pub type Stretch = stretches.Stretch
pub type BadStretch = stretches.BadStretch
