// An undirected graph with a length on each edge.

// Nodes are numbered from 0. An edge can be traveled in both directions, and is known by its index
// in the list that its graph was made from.
pub data Edge { from: Int, to: Int, length: Int, is_required: Bool = false }

// Where this edge leads from one of its ends.
pub fn Edge.other_end(self, end: Int) -> Int {
  if end == @from { @to } else { @from }
}

pub type Graph { pub readonly node_count: Size, pub readonly edges: List<Edge> }
  claim every edge in @edges { fits(edge, @node_count) }

spec fn is_node_count(count: Int) -> Bool { 0 <= count <= 1 << 56 }

spec fn fits(edge: Edge, node_count: Int) -> Bool {
  0 <= edge.from < node_count and 0 <= edge.to < node_count and edge.length >= 0
}

pub type GraphError = no_such_node(BadEnd) | negative_length(Size) | bad_node_count(Int)

pub data BadEnd { edge: Size, node: Int }

// Whether this names a count that's really bad, or the first edge that doesn't fit and something
// that's really wrong with it.
spec fn GraphError.is_true_of(self, node_count: Int, edges: [Edge]) -> Bool {
  match self {
    :no_such_node(end) => {
      is_first_misfit(edges, node_count, end.edge)
        and (end.node == edges[end.edge].from or end.node == edges[end.edge].to)
        and not 0 <= end.node < node_count
    }
    :negative_length(index) => is_first_misfit(edges, node_count, index) and edges[index].length < 0
    :bad_node_count(count) => count == node_count and not is_node_count(count)
  }
}

spec fn is_first_misfit(edges: [Edge], node_count: Int, index: Int) -> Bool {
  edges.find_where(edge => not fits(edge, node_count)) is some(first) and first == index
}

GraphError is Shown {
  fn text(self) -> Text {
    match self {
      :no_such_node(end) => "edge {end.edge} ends at node {end.node}, which isn't in the graph"
      :negative_length(edge) => "edge {edge} has a negative length"
      :bad_node_count(count) => "a graph can't have {count} nodes"
    }
  }
}

// Fails for a count that isn't from 0 to 2^56, or else for the first edge that has a negative
// length, or an end outside `0..node_count`. Loops, parallel edges, lengths of 0 and separate
// components are all allowed.
pub fn Graph.new(node_count: Int, take edges: List<Edge>) -> Graph fails GraphError {
  claim succeeds
    == (is_node_count(node_count) and every edge in old edges { fits(edge, node_count) })
  claim if succeeds {
    result.node_count == node_count and result.edges == old edges
  }

  claim if fails error { error.is_true_of(node_count, old edges) }

  // A bad count is reported in preference to any bad edge.
  claim if not is_node_count(node_count) { fails :bad_node_count(_) }

  count = Size.of(node_count) else fail :bad_node_count(node_count)
  for index, edge in edges {
    for node in [edge.from, edge.to] {
      if not 0 <= node < count { fail :no_such_node(BadEnd { edge: index, node }) }
    }

    if edge.length < 0 { fail :negative_length(index) }
  }

  Graph { node_count: count, edges }
}

pub fn Graph.edge_indexes(self) -> List<Size> {
  claim result.size == @edges.size and every i, index in result { index == i }

  List.filled_by(@edges.size, index => index)
}

pub data NoSuchEdge { index: Int }

NoSuchEdge is Shown {
  fn text(self) -> Text { "the graph has no edge {@index}" }
}

pub spec fn are_edges(graph: Graph, indexes: [Int]) -> Bool {
  every index in indexes { 0 <= index < graph.edges.size }
}

// Whether this names one of the indexes, and it's really bad.
pub spec fn NoSuchEdge.is_true_of(self, graph: Graph, indexes: [Int]) -> Bool {
  indexes.has(@index) and not 0 <= @index < graph.edges.size
}

// Fails for the first index that isn't an edge's.
pub fn check_indexes(graph: Graph, indexes: [Int]) fails NoSuchEdge {
  claim succeeds == are_edges(graph, indexes)
  claim if fails error { error.is_true_of(graph, indexes) }

  for index in indexes {
    if not 0 <= index < graph.edges.size { fail NoSuchEdge { index } }
  }
}

// Whether each of the graph's edges is one of these.
pub fn marks(graph: Graph, indexes: [Int]) -> List<Bool> {
  proved require are_edges(graph, indexes)
  claim result.size == graph.edges.size
  claim every index, is_marked in result { is_marked == indexes.has(index) }

  var is_marked = List.filled(graph.edges.size, false)
  for index in indexes { is_marked[index] = true }
  is_marked
}
