import spanner {
  Backup, ResilientAudit, ResilientOmission, ResilientSpanner, Route, Stretch, Trip,
  audit_resilient, select, select_resilient, thin_resilient,
}
import ../src/model { SmallEdge, SmallExcess, free_triangle, graph_of, kite, triplets }
import ./helpers { check_thinning }

test "a triangle needs all of its sides to survive a loss" {
  graph = graph_of(3, [(0, 1, 3), (1, 2, 4), (0, 2, 5)])
  expect select(graph, Stretch.new(3, 2)) == [0, 1]
  expect select_resilient(graph, Stretch.new(3, 2)) == [0, 1, 2]
  expect thin_resilient(graph, Stretch.new(3, 2))
    == ResilientSpanner { kept: [0, 1, 2], omissions: [], weak_edges: [] }
}

test "parallel edges are lost separately" {
  expect select_resilient(graph_of(2, triplets), Stretch.new(3, 2)) == [0, 1]
}

test "a protected edge is never lost, but can be omitted" {
  expect select_resilient(graph_of(2, triplets), Stretch.new(3, 2), protected: [0, 0]) == [0]
  expect select_resilient(graph_of(2, triplets), Stretch.new(3, 2), protected: [2]) == [0, 1]
}

test "a required edge is never omitted, but can be lost" {
  expect select_resilient(graph_of(2, triplets, required: [2]), Stretch.new(3, 2)) == [2, 0]
}

test "a detour that's exactly at the limit after a loss is acceptable" {
  expect select_resilient(graph_of(4, kite), Stretch.new(3, 2)) == [0, 1, 2, 3]
  expect select_resilient(graph_of(4, kite), Stretch.new(7, 5)) == [0, 1, 2, 3, 4]
}

test "edges of length 0 need spares too, unless they're protected" {
  graph = graph_of(4, free_triangle)
  expect select_resilient(graph, Stretch.new(1)) == [0, 1, 2, 3, 4]
  expect select_resilient(graph, Stretch.new(1), protected: model.all_edges(graph)) == [0, 1, 3]
}

test "an edge that the graph doesn't have can't be protected" {
  index = each(Int.min_value(), -1, 3, Int.max_value())
  expect select_resilient(graph_of(2, triplets), Stretch.new(2), protected: [0, index]) fails error
    and "{error}" == "the graph has no edge {index}"
  expect thin_resilient(graph_of(2, triplets), Stretch.new(2), protected: [index]) fails refusal
    and refusal.index == index
}

fn backup(lost: Size, edges: [Size], length: i128) -> Backup {
  Backup { lost, route: Route { edges, length } }
}

fn omitted(edge: Size, detour: [Size], length: i128, backups: [Backup]) -> ResilientOmission {
  ResilientOmission { edge, detour: Route { edges: detour, length }, backups }
}

test "a parallel edge can be a backup, whether or not the omitted one is protected" {
  thinned = thin_resilient(graph_of(2, triplets), Stretch.new(3, 2), List.filled(each(0, 1), 2))
  expect thinned.kept == [0, 1]
  expect thinned.omissions == [omitted(2, [0], 10, [backup(0, [1], 12)])]
}

test "a protected edge on a detour needs no backup" {
  thinned = thin_resilient(graph_of(2, triplets), Stretch.new(3, 2), protected: [0])
  expect thinned.omissions == [omitted(1, [0], 10, []), omitted(2, [0], 10, [])]
}

test "a required edge can be a backup" {
  thinned = thin_resilient(graph_of(2, triplets, required: [2]), Stretch.new(3, 2))
  expect thinned.omissions == [omitted(1, [0], 10, [backup(0, [2], 14)])]
}

test "one route can back up several edges" {
  expect thin_resilient(graph_of(4, kite), Stretch.new(3, 2)).omissions
    == [omitted(4, [0, 1], 4, [backup(0, [2, 3], 6), backup(1, [2, 3], 6)])]
}

test "backups can share edges, and follow the detour's order and direction" {
  edges = [(0, 1, 1), (0, 1, 3), (1, 2, 1), (1, 2, 3), (2, 3, 1), (2, 3, 3), (3, 0, 5)]
  thinned = thin_resilient(graph_of(4, edges), Stretch.new(1))
  backups = [backup(4, [5, 2, 0], 5), backup(2, [4, 3, 0], 5), backup(0, [4, 2, 1], 5)]
  expect thinned.kept == [0, 2, 4, 1, 3, 5]
  expect thinned.omissions == [omitted(6, [4, 2, 0], 3, backups)]
}

test "a detour that's partly protected has backups for the rest, and an audit agrees" {
  graph = graph_of(4, [(0, 1, 2), (1, 2, 2), (1, 2, 5), (2, 3, 2), (3, 0, 6)])
  protected = [3, 0]
  spare = backup(1, [3, 2, 0], 9)
  thinned = thin_resilient(graph, Stretch.new(3, 2), protected)
  expect thinned.kept == [0, 1, 3, 2] and thinned.weak_edges.is_empty()
  expect thinned.omissions == [omitted(4, [3, 1, 0], 6, [spare])]

  trip = Trip { edge: 4, length: 6, detour: spare.route }
  expect audit_resilient(graph, thinned.kept, protected)
    == ResilientAudit { verdict: :stretched(trip), lost: 1 }
  expect thin_resilient(graph, Stretch.new(7, 5), protected).kept == [0, 1, 3, 2, 4]
}

test "the largest lengths neither overflow nor round" {
  most = Int.max_value()
  graph = graph_of(4, [(0, 1, most), (1, 2, most), (2, 3, most), (3, 0, most), (0, 2, most)])
  thinned = thin_resilient(graph, Stretch.new(2))
  twice: i128 = 18_446_744_073_709_551_614
  expect thinned.kept == [0, 1, 2, 3]
  expect thinned.omissions is [omission]
    and omission.detour.length == twice
    and omission.backups.map(other => other.route.length) == [twice, twice]

  expect thin_resilient(graph, Stretch.new(most, 4_611_686_018_427_387_904)).kept == [0, 1, 2, 3, 4]
}

test "a required edge can be weak, but a protected one or a loop can't" {
  edges = [(0, 1, 3), (1, 2, 4), (0, 2, 5), (2, 3, 9), (3, 4, 1), (4, 4, 2)]
  graph = graph_of(6, edges, required: [3])
  thinned = thin_resilient(graph, Stretch.new(2), protected: [4])
  expect thinned.kept == [3, 4, 0, 1, 2] and thinned.weak_edges == [3]
  expect thinned.omissions == [omitted(5, [], 0, [])]
  found = audit_resilient(graph, thinned.kept, protected: [4])
  expect found.verdict is :unchanged and found.lost is none

  expect thin_resilient(graph_of(6, edges, required: [5]), Stretch.new(2)).weak_edges == [3, 4]
}

test "a network that's already built keeps every edge, and has its weak ones named" {
  edges: List<(Int, Int, Int)> = [
    (0, 1, 4),
    (1, 2, 4),
    (2, 0, 4),
    (2, 3, 0),
    (3, 4, 5),
    (3, 4, 5),
    (4, 5, 1),
    (5, 5, 2),
    (6, 7, 3),
  ]
  all: List<Size> = [0, 1, 2, 3, 4, 5, 6, 7, 8]
  expect thin_resilient(graph_of(8, edges, required: all), Stretch.new(2), protected: [6])
    == ResilientSpanner { kept: all, omissions: [], weak_edges: [3, 8] }
}

test "a graph with no nodes has nothing to report" {
  expect thin_resilient(graph_of(0, []), Stretch.new(2))
    == ResilientSpanner { kept: [], omissions: [], weak_edges: [] }
}

test "a small graph is thinned as the model says" (
  edges: List<(SmallEdge, Bool)>,
  excess: SmallExcess,
) {
  graph = model.small_graph(edges.map(((edge, _)) => edge))
  protected = model.all_edges(graph).filter(index => edges[index].1)
  check_thinning(:resilient([]), graph, model.small_stretch(excess))
  check_thinning(:resilient(protected), graph, model.small_stretch(excess))
}

test "a medium graph is thinned as the model says" {
  seed = each(0..20)
  graph = model.medium_graph(seed)
  protected = model.some_edges(graph, each(0, 3), seed)
  check_thinning(:resilient(protected), graph, model.small_stretch(each(0, 2, 12)))
}
