// Dijkstra's algorithm at its plainest, to check graphs that are too large for the model. It shares
// no logic with the package.

import spanner { Edge, Graph }

// Some of a graph's edges and their indexes, listed at both of their ends.
pub type Roads { edges_at: List<List<(Size, Edge)>> }

pub fn Roads.new(graph: Graph, indexes: [Size]) -> Roads {
  var roads = Roads { edges_at: List.filled(graph.node_count, List<(Size, Edge)>()) }
  for index in indexes { roads.add(index, graph.edges[index]) }
  roads
}

pub fn Roads.add(edit self, index: Size, edge: Edge) {
  @edges_at[edge.from].push((index, edge))
  @edges_at[edge.to].push((index, edge))
}

// The distance between an edge's ends, or none if they aren't connected without `lost`.
pub fn Roads.distance_across(self, goal: Edge, lost: Size? = none) -> i128? {
  var is_done = List.filled(@edges_at.size, false), queue = Heap<(i128, Int)>()
  queue.push((0, goal.from), (a, b) => a < b)
  while queue.pop((a, b) => a < b) is some((distance, node)) {
    if node == goal.to { return distance }
    if is_done[node] { continue }
    is_done[node] = true
    for (index, edge) in @edges_at[node] {
      if index == lost { continue }
      next = edge.from + edge.to - node
      if not is_done[next] { queue.push((distance + edge.length, next), (a, b) => a < b) }
    }
  }

  none
}
