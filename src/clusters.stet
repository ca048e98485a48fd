// Groups the nodes that edges of length 0 join.
//
// A search can't tell which way to go among such nodes, so it may visit them all. Merging each
// cluster into one node spares it that, and changes no distance.

import ./graphs { Edge, Graph }
import ./routes { Walk, edge_length, joins, leads, length_of, previous_node, reaches }

part proofs/clusters

pub type Clusters {
  // For each node, the one that stands for its cluster.
  pub readonly leaders: List<Size>,
  // For each leader, the rest of its cluster.
  followers: List<List<Size>>,
}
  claim @followers.size == @leaders.size
  claim every node, leader in @leaders {
    leader < @leaders.size
      and @leaders[leader] == leader
      and (leader == node or @followers[leader].has(node))
  }
  claim every leader, nodes in @followers {
    every node in nodes { @leaders.get(node) == leader }
  }

// Whether each node is at no distance from its leader, and no edge of length 0 leaves a cluster.
pub spec fn Clusters.is_true_of(self, graph: Graph, kept: [Int]) -> Bool {
  @leaders.size == graph.node_count
    and (every node, leader in @leaders { reaches(graph, kept, node, leader, 0) })
    and every index in kept {
      graph.edges.get(index) is some(edge)
        and (edge.length > 0 or @leaders[edge.from] == @leaders[edge.to])
    }
}

// Every node is alone at first.
pub fn Clusters.new(graph: Graph) -> Clusters {
  claim result.is_true_of(graph, [])

  Clusters {
    leaders: List.filled_by(graph.node_count, node => node),
    followers: List.filled(graph.node_count, List<Size>()),
  }
}

// Whether an edge's ends are in one cluster.
pub fn Clusters.hold(self, edge: Edge) -> Bool {
  proved require 0 <= edge.from < @leaders.size and 0 <= edge.to < @leaders.size

  @leaders[edge.from] == @leaders[edge.to]
}

// Keeps an edge, which joins its ends' clusters if its length is 0.
pub fn Clusters.keep(edit self, graph: Graph, edit kept: List<Size>, index: Size) {
  proved require @is_true_of(graph, kept) and index < graph.edges.size
  claim kept == old kept + [index] and @is_true_of(graph, kept)

  kept.push(index)
  edge = graph.edges[index]
  proof leaders_stay_near(self, graph, old kept, kept)
  if edge.length > 0 or @hold(edge) { return }
  (a, b) = (@leaders[edge.from], @leaders[edge.to])
  proof edge_joins_clusters(self, graph, kept, index)

  // The smaller cluster moves, so no node does that more than a logarithmic number of times.
  if @followers[a].size < @followers[b].size { @move(a, b) } else { @move(b, a) }
}

// Moves one leader's cluster to another's.
fn Clusters.move(edit self, from: Size, to: Size) {
  proved require @leaders.get(from) == from and @leaders.get(to) == to and from != to
  claim @leaders.size == old @leaders.size and every node, leader in old @leaders {
    @leaders[node] == if leader == from { to } else { leader }
  }

  moved = replace(edit @followers[from], []) + [from]
  for done, node in moved {
    invariant @leaders.size == old @leaders.size and every other, leader in old @leaders {
      @leaders[other] == if moved[..done].has(other) { to } else { leader }
    }

    @leaders[node] = to
  }

  @followers[to].extend(moved)
}

// The same edges with the same indexes, but between their ends' leaders.
pub fn Clusters.merge(self, graph: Graph) -> Graph {
  proved require @leaders.size == graph.node_count
  claim @is_merger(graph, result)

  edges = graph.edges.map(edge => Edge { ..edge, from: @leaders[edge.from], to: @leaders[edge.to] })
  Graph.new(graph.node_count, edges) catch _ { never }
}
