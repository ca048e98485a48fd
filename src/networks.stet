// Some of a graph's edges, arranged for searching.

import ./graphs { Graph }

// An edge as it's seen from one end. It repeats the length, so a search never reads the graph.
pub data Link { edge: Size, to: Size, length: Int }

pub type Network {
  pub readonly graph: read Graph,
  // The edges in the order that they were added.
  pub readonly edges: List<Size>,
  // The links that leave each node.
  pub readonly links: List<List<Link>>,
}

// A network that has all of the graph's nodes, and none of its edges.
pub fn Network.new(graph: Graph) -> Network {
  Network { graph, edges: [], links: List.filled(graph.node_count, List<Link>()) }
}

pub fn Network.add(edit self, index: Size) {
  require index < @graph.edges.size

  edge = @graph.edges[index]
  @edges.push(index)
  @links[edge.from].push(Link { edge: index, to: edge.to, length: edge.length })
  @links[edge.to].push(Link { edge: index, to: edge.from, length: edge.length })
}
