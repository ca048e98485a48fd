// Why clusters tell which nodes are at no distance, and why merging them changes no distance.

part of clusters

spec fn Clusters.leader(self, node: Int) -> Int { @leaders.get(node) else node }

pub spec fn Clusters.is_merger(self, graph: Graph, merged: Graph) -> Bool {
  merged.edges.size == graph.edges.size and every index, edge in graph.edges {
    merged.edges[index].from == @leader(edge.from)
      and merged.edges[index].to == @leader(edge.to)
      and merged.edges[index].length == edge.length
      and merged.edges[index].is_required == edge.is_required
  }
}

spec fn Clusters.are_near_leaders(self, graph: Graph, kept: [Int]) -> Bool {
  @leaders.size == graph.node_count
    and every node, leader in @leaders { reaches(graph, kept, node, leader, 0) }
}

proof fn leaders_stay_near(clusters: Clusters, graph: Graph, kept: [Int], more: [Int]) {
  require clusters.are_near_leaders(graph, kept), every index in kept { more.has(index) }
  claim clusters.are_near_leaders(graph, more)

  prove every node, leader in clusters.leaders { reaches(graph, more, node, leader, 0) } by {
    routes.reach_survives(graph, kept, more, node, leader, 0)
  }
}

// Two nodes are as near as their leaders are.
proof fn leaders_stand_in(
  clusters: Clusters,
  graph: Graph,
  kept: [Int],
  a: Int,
  b: Int,
  limit: Int,
) {
  spec first = clusters.leader(a)
  spec second = clusters.leader(b)

  require clusters.are_near_leaders(graph, kept),
    0 <= a < graph.node_count,
    0 <= b < graph.node_count

  claim reaches(graph, kept, a, b, limit) == reaches(graph, kept, first, second, limit)

  routes.reach_is_mutual(graph, kept, a, first, 0)
  if reaches(graph, kept, a, b, limit) {
    routes.reach_adds_up(graph, kept, first, a, b, 0, limit)
    routes.reach_adds_up(graph, kept, first, b, second, limit, 0)
  }

  if reaches(graph, kept, first, second, limit) {
    routes.reach_adds_up(graph, kept, a, first, second, 0, limit)
    routes.reach_adds_up(graph, kept, a, second, b, limit, 0)
  }
}

// An edge of length 0 puts each node of one end's cluster at no distance from the other's leader.
proof fn edge_joins_clusters(clusters: Clusters, graph: Graph, kept: [Int], index: Int) {
  require clusters.are_near_leaders(graph, kept), kept.has(index), 0 <= index < graph.edges.size
  require graph.edges[index].length == 0

  spec a = clusters.leader(graph.edges[index].from)
  spec b = clusters.leader(graph.edges[index].to)
  claim every node, leader in clusters.leaders {
    if leader == a or leader == b {
      reaches(graph, kept, node, a, 0) and reaches(graph, kept, node, b, 0)
    }
  } by {
    if leader == a { routes.reach_adds_up(graph, kept, node, a, b, 0, 0) }
    if leader == b { routes.reach_adds_up(graph, kept, node, b, a, 0, 0) }
  }

  edge = graph.edges[index]
  routes.one_edge_leads(graph, kept, index, edge.from, edge.to)
  leaders_stand_in(clusters, graph, kept, edge.from, edge.to, 0)
  routes.reach_is_mutual(graph, kept, a, b, 0)
}

proof fn free_route_stays_inside(
  clusters: Clusters,
  graph: Graph,
  kept: [Int],
  route: [Int],
  from: Int,
  to: Int,
) {
  require clusters.is_true_of(graph, kept), leads(graph, kept, route, from, to)
  require length_of(graph, route) <= 0
  decreases route.size
  claim clusters.leader(from) == clusters.leader(to)

  if route.last() is some(last) {
    free_route_stays_inside(
      clusters,
      graph,
      kept,
      route[..route.size - 1],
      from,
      previous_node(graph, last, to),
    )
  }
}

pub proof fn clusters_decide(clusters: Clusters, graph: Graph, kept: [Int], index: Int) {
  require clusters.is_true_of(graph, kept), 0 <= index < graph.edges.size

  spec edge = graph.edges[index]
  claim clusters.hold(edge) == reaches(graph, kept, edge.from, edge.to, 0)

  leaders_stand_in(clusters, graph, kept, edge.from, edge.to, 0)
  prove every walk: Walk {
    if leads(graph, kept, walk.edges, edge.from, edge.to) and length_of(graph, walk.edges) <= 0 {
      clusters.hold(edge)
    }
  } by {
    free_route_stays_inside(clusters, graph, kept, walk.edges, edge.from, edge.to)
  }
}

proof fn route_is_merged(
  clusters: Clusters,
  graph: Graph,
  merged: Graph,
  kept: [Int],
  route: [Int],
  from: Int,
  to: Int,
) {
  require clusters.is_merger(graph, merged), leads(graph, kept, route, from, to)
  decreases route.size
  claim leads(merged, kept, route, clusters.leader(from), clusters.leader(to))
  claim length_of(merged, route) == length_of(graph, route)

  if route.last() is some(last) {
    route_is_merged(
      clusters,
      graph,
      merged,
      kept,
      route[..route.size - 1],
      from,
      previous_node(graph, last, to),
    )
  }
}

// Each edge of a merged route stands for one that's as long, with free ways to and from its ends.
proof fn merged_route_is_real(
  clusters: Clusters,
  graph: Graph,
  merged: Graph,
  kept: [Int],
  route: [Int],
  from: Int,
  to: Int,
) {
  require clusters.is_merger(graph, merged), clusters.are_near_leaders(graph, kept)
  require leads(merged, kept, route, from, to)
  decreases route.size
  claim reaches(graph, kept, from, to, length_of(merged, route))

  last = route.last() else {
    routes.route_reaches(graph, kept, [], from, to, 0)
    return
  }

  rest = route[..route.size - 1]
  previous = previous_node(merged, last, to)
  merged_route_is_real(clusters, graph, merged, kept, rest, from, previous)
  edge = graph.edges[last]
  (a, b) = if merged.edges[last].to == to { (edge.from, edge.to) } else { (edge.to, edge.from) }
  routes.one_edge_leads(graph, kept, last, a, b)
  leaders_stand_in(clusters, graph, kept, a, b, edge.length)
  routes.reach_adds_up(graph, kept, from, previous, to, length_of(merged, rest), edge.length)
}

// This holds for the edges that the clusters were made from, and for any more.
pub proof fn merging_changes_no_distance(
  clusters: Clusters,
  graph: Graph,
  merged: Graph,
  first: [Int],
  kept: [Int],
  index: Int,
  limit: Int,
) {
  require clusters.is_merger(graph, merged), clusters.is_true_of(graph, first)
  require every other in first { kept.has(other) }
  require 0 <= index < graph.edges.size

  spec edge = graph.edges[index]
  spec image = merged.edges[index]
  claim reaches(graph, kept, edge.from, edge.to, limit)
    == reaches(merged, kept, image.from, image.to, limit)

  leaders_stay_near(clusters, graph, first, kept)
  leaders_stand_in(clusters, graph, kept, edge.from, edge.to, limit)
  prove every walk: Walk {
    if leads(graph, kept, walk.edges, edge.from, edge.to)
        and length_of(graph, walk.edges) <= limit {
      reaches(merged, kept, image.from, image.to, limit)
    }
  } by {
    route_is_merged(clusters, graph, merged, kept, walk.edges, edge.from, edge.to)
  }

  prove every walk: Walk {
    if leads(merged, kept, walk.edges, image.from, image.to)
        and length_of(merged, walk.edges) <= limit {
      reaches(graph, kept, image.from, image.to, limit)
    }
  } by {
    merged_route_is_real(clusters, graph, merged, kept, walk.edges, image.from, image.to)
  }
}
