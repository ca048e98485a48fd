// Thins a weighted graph into a spanner: a subset of its edges in which no trip grows by more than
// a chosen factor.

pub module

import ./src/graphs
import ./src/greedy
import ./src/stretches

pub type Edge = graphs.Edge
pub type Graph = graphs.Graph
pub type GraphError = graphs.GraphError
pub type BadEnd = graphs.BadEnd
pub type Stretch = stretches.Stretch
pub type BadStretch = stretches.BadStretch

// Returns the indexes of the edges to keep, in the order that they were accepted: the required ones
// as they were given, and then the others from shortest to longest, with ties as they were given.
pub fn select(graph: Graph, stretch: Stretch) -> List<Size> { greedy.select(graph, stretch) }
