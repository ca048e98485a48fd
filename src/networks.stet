// Some of a graph's edges, arranged for searching.

import ./graphs { Graph }
import ./routes { edge_length, joins }

// An edge as it's seen from one end. It repeats the length, so a search never reads the graph.
pub data Link { edge: Size, to: Size, length: Int }

pub type Network {
  pub readonly graph: read Graph,
  // The edges in the order that they were added.
  pub readonly edges: List<Size>,
  // The links that leave each node.
  pub readonly links: List<List<Link>>,
}
  claim @links.size == @graph.node_count
  claim every index in @edges { index < @graph.edges.size }
  // Every link is one of the edges.
  claim every node, links in @links {
    every link in links {
      @edges.has(link.edge)
        and joins(@graph, link.edge, node, link.to)
        and link.length == edge_length(@graph, link.edge)
    }
  }
  // Every edge has a link at both of its ends.
  claim every index in @edges {
    has_link(@links[@graph.edges[index].from], index)
      and has_link(@links[@graph.edges[index].to], index)
  }

pub spec fn has_link(links: [Link], index: Int) -> Bool {
  any link in links { link.edge == index }
}

// A network that has all of the graph's nodes, and none of its edges.
pub fn Network.new(graph: Graph) -> Network {
  claim result.graph == graph and result.edges.is_empty()

  Network { graph, edges: [], links: List.filled(graph.node_count, List<Link>()) }
}

pub fn Network.add(edit self, index: Size) {
  require index < @graph.edges.size
  claim @graph == old @graph and @edges == old @edges + [index]
  claim every node, links in @links {
    every link in links { link.edge == index or (old @links)[node].has(link) }
  }

  edge = @graph.edges[index]
  @edges.push(index)
  @links[edge.from].push(Link { edge: index, to: edge.to, length: edge.length })
  @links[edge.to].push(Link { edge: index, to: edge.from, length: edge.length })
}
