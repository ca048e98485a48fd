// Some of a graph's edges, arranged for searching.

import ./graphs { Graph, are_edges }
import ./losses { Unprotected, is_possible }
import ./routes { edge_length, joins }

// An edge as it's seen from one end. It repeats the length, so a search never reads the graph.
pub data Link { edge: Size, to: Size, length: Int }

pub type Network {
  pub readonly graph: read Graph,
  // Those of the graph's edges that can be lost, whether or not they've been added.
  pub readonly unprotected: Unprotected,
  // The edges in the order that they were added.
  pub readonly edges: List<Size>,
  // The links that leave each node.
  pub readonly links: List<List<Link>>,
  // No edge that leads to another node is shorter than this.
  pub readonly least_length: Int,
  // Whether an unprotected edge has been added. Until then, no loss changes any route.
  pub readonly has_unprotected_edge: Bool,
}
  claim @links.size == @graph.node_count
  claim every index in @edges { index < @graph.edges.size }
  claim @least_length >= 0 and every index in @edges {
    @graph.edges[index].from == @graph.edges[index].to
      or @least_length <= @graph.edges[index].length
  }
  claim @has_unprotected_edge
    or every index in @edges { not is_possible(@unprotected.can_lose(), index) }
  // Every link is one of the edges.
  claim every node, links in @links {
    every link in links {
      @edges.has(link.edge)
        and joins(@graph, link.edge, node, link.to)
        and link.length == edge_length(@graph, link.edge)
    }
  }
  // Every edge has a link at both of its ends.
  claim every index in @edges {
    has_link(@links[@graph.edges[index].from], index)
      and has_link(@links[@graph.edges[index].to], index)
  }

pub spec fn has_link(links: [Link], index: Int) -> Bool {
  any link in links { link.edge == index }
}

// A network that has all of the graph's nodes, and none of its edges.
pub fn Network.new(graph: Graph, unprotected: Unprotected = losses.no_edges) -> Network {
  from graph

  claim result.graph == graph and result.unprotected == unprotected and result.edges.is_empty()

  links = List.filled(graph.node_count, List<Link>())
  Network {
    graph,
    unprotected,
    edges: [],
    links,
    least_length: Int.max_value(),
    has_unprotected_edge: false,
  }
}

pub fn Network.of(graph: Graph, edges: [Int]) -> Network {
  proved require are_edges(graph, edges)
  claim result.graph == graph and result.edges == edges

  var network = Network.new(graph)
  for index in edges { network.add(index) }

  network
}

pub fn Network.add(edit self, index: Size) {
  require index < @graph.edges.size
  claim @graph == old @graph and @unprotected == old @unprotected and @edges == old @edges + [index]
  claim every node, links in @links {
    every link in links { link.edge == index or (old @links)[node].has(link) }
  }

  edge = @graph.edges[index]
  if @unprotected.has(index) { @has_unprotected_edge = true }
  @edges.push(index)
  if edge.from != edge.to { @least_length = min(@least_length, edge.length) }
  @links[edge.from].push(Link { edge: index, to: edge.to, length: edge.length })
  @links[edge.to].push(Link { edge: index, to: edge.from, length: edge.length })
}
