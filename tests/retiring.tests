import spanner {
  Backup, CannotRetire, Graph, NoSuchEdge, Omission, ResilientOmission, ResilientSpanner, Route,
  Spanner, Stretch, audit, select, select_resilient_retiring, select_retiring, thin,
  thin_resilient_retiring, thin_retiring,
}
import ../src/model { SmallEdge, SmallExcess, free_triangle, graph_of, triplets }
import ./helpers { Calls, as_resilient, check_plan, is_harmless }

const sides = [(0, 1, 3), (1, 2, 4), (0, 2, 5)]

// Edge 4 is required.
fn crossed_square() -> Graph {
  edges = [(0, 1, 4), (2, 1, 6), (2, 3, 4), (3, 0, 7), (0, 2, 9), (3, 3, 2), (1, 3, 7)]
  graph_of(4, edges, required: [4])
}

test "a longer edge is kept in place of a retired one" {
  expect select_retiring(graph_of(3, sides), Stretch.new(3), []) == [0, 1]
  expect select_retiring(graph_of(3, sides), Stretch.new(3), [1]) == [0, 2]
  expect select(crossed_square(), Stretch.new(2)) == [4, 0, 2, 1]
  expect select_retiring(crossed_square(), Stretch.new(2), [5, 1]) == [4, 0, 2, 6]
}

test "retired edges may be in any order, and may repeat" {
  graph = graph_of(2, triplets)
  expect select_retiring(graph, Stretch.new(3, 2), [0]) == [1]
  expect select_retiring(graph, Stretch.new(3, 2), [1, 0, 1]) == [2]
  expect select_retiring(graph, Stretch.new(3, 2), [2]) == [0]
}

test "an edge that the graph doesn't have can't be retired" {
  graph = graph_of(3, sides)
  expect select_retiring(graph, Stretch.new(3), [3]) fails error
    and "{error}" == "the graph has no edge 3"
  expect select_retiring(graph, Stretch.new(3), [1, -1]) fails refusal
    and "{refusal}" == "the graph has no edge -1"
  expect thin_retiring(graph, Stretch.new(3), [3]) fails NoSuchEdge { index: 3 }
  expect thin_retiring(graph, Stretch.new(3), [1, -1]) fails NoSuchEdge { index: -1 }
}

test "a bad index is reported in preference to an edge that can't be spared" {
  index = each(Int.min_value(), 3, Int.max_value())
  graph = graph_of(3, sides, required: [0])
  expect select_retiring(graph, Stretch.new(3), [0, 1, index]) fails NoSuchEdge(error)
    and error.index == index
}

test "a required edge can't be retired, even if it's a loop" {
  expect select_retiring(crossed_square(), Stretch.new(9), [4]) fails error
    and "{error}" == "edge 4 can't be retired, since it's required"
  expect select_retiring(graph_of(1, [(0, 0, 1)], required: [0]), Stretch.new(2), [
    0,
  ]) fails CannotRetire(:required(0))
}

test "retiring can't cut nodes apart" {
  expect select_retiring(graph_of(2, triplets), Stretch.new(Int.max_value()), [2, 1, 0]) fails error
    and "{error}" == "edge 0 can't be retired, since the plan needs it to meet the stretch"
}

test "a retired edge's detour may be exactly at the limit, but no longer" {
  expect select_retiring(graph_of(3, sides), Stretch.new(2), [1]) == [0, 2]
  expect select_retiring(graph_of(3, sides), Stretch.new(1_999_999, 1_000_000), [
    1,
  ]) fails CannotRetire(:needed(1))
  expect select_retiring(graph_of(2, [(0, 1, 0), (0, 1, 1)]), Stretch.new(Int.max_value()), [
    0,
  ]) fails CannotRetire(:needed(0))
}

test "no extra edge is kept for a retired one's sake, unless it's required" {
  edges = [(0, 1, 10), (0, 1, 12), (0, 1, 16)]
  expect select_retiring(graph_of(2, edges, required: [2]), Stretch.new(3, 2), [
    0,
  ]) fails CannotRetire(:needed(0))
  expect select_retiring(graph_of(2, edges, required: [1, 2]), Stretch.new(3, 2), [0]) == [1, 2]
}

test "a larger stretch can cause a refusal" {
  graph = graph_of(3, [(0, 1, 10), (0, 1, 11), (0, 2, 8), (2, 1, 8)])
  expect select_retiring(graph, Stretch.new(6, 5), [0]) == [2, 3, 1]
  expect select_retiring(graph, Stretch.new(3, 2), [0]) fails CannotRetire(:needed(0))
  expect select_retiring(graph, Stretch.new(2), [0]) == [2, 3]
}

test "of several edges that can't be spared, the one whose turn is first is named" {
  graph = graph_of(5, [(0, 1, 9), (1, 2, 2), (2, 3, 2), (3, 4, 20)], required: [3])
  expect select_retiring(graph, Stretch.new(2), [0, 2, 1]) fails CannotRetire(:needed(1))
  expect select_retiring(graph, Stretch.new(2), [0, 2, 1, 3]) fails CannotRetire(:required(3))
}

fn omitted(edge: Size, detour: [Size], length: i128) -> Omission {
  Omission { edge, detour: Route { edges: detour, length } }
}

test "a retired edge has a detour, and an audit still counts its trip" {
  graph = graph_of(3, sides)
  expect thin_retiring(graph, Stretch.new(3), [1])
    == Spanner { kept: [0, 2], omissions: [omitted(1, [0, 2], 8)] }
  expect audit(graph, [0, 2]) is :stretched(trip)
    and trip.edge == 1
    and trip.length == 4
    and trip.detour == Route { edges: [0, 2], length: 8 }
}

test "a retired edge's detour can be a parallel edge" {
  graph = graph_of(2, triplets)
  stretch = Stretch.new(3, 2)
  expect thin_retiring(graph, stretch, [0])
    == Spanner { kept: [1], omissions: [omitted(0, [1], 12), omitted(2, [1], 12)] }
  expect thin_retiring(graph, stretch, [1, 0, 1])
    == Spanner { kept: [2], omissions: [omitted(0, [2], 14), omitted(1, [2], 14)] }
  expect thin_retiring(graph, stretch, [2])
    == Spanner { kept: [0], omissions: thin(graph, stretch).omissions }
}

test "retired edges are among the other omissions, in the graph's order" {
  thinned = thin_retiring(crossed_square(), Stretch.new(2), [5, 1])
  expect thinned.kept == [4, 0, 2, 6]
  expect thinned.omissions == [omitted(1, [2, 6], 11), omitted(3, [6, 0], 11), omitted(5, [], 0)]
}

test "a retired edge's detour can be longer than the largest Int" {
  most = Int.max_value()
  graph = graph_of(3, [(0, 1, most), (1, 2, most), (0, 2, most)])
  expect thin_retiring(graph, Stretch.new(3), [0])
    == Spanner { kept: [1, 2], omissions: [omitted(0, [2, 1], 18_446_744_073_709_551_614)] }
}

test "an edge of length 0 can be retired only while others of length 0 go round it" {
  graph = graph_of(4, free_triangle)
  omissions: List<Omission> = [omitted(0, [2, 1], 0), omitted(4, [3, 2], 5), omitted(5, [1, 2], 0)]
  expect thin_retiring(graph, Stretch.new(1), [0]) == Spanner { kept: [1, 2, 3], omissions }
  expect thin_retiring(graph, Stretch.new(1), [1, 0]) fails CannotRetire(:needed(0))
}

// The last edge is the only way to node 2.
const spur = [(0, 1, 10), (0, 1, 12), (0, 1, 14), (1, 2, 6)]

test "a retired edge has backups, whether or not it's protected" {
  protected = List.filled(each(0, 1), 0)
  backups: List<Backup> = [Backup { lost: 1, route: Route { edges: [2], length: 14 } }]
  omission = ResilientOmission { edge: 0, detour: Route { edges: [1], length: 12 }, backups }
  graph = graph_of(3, spur)
  expect select_resilient_retiring(graph, Stretch.new(3, 2), [0], protected) == [3, 1, 2]
  expect thin_resilient_retiring(graph, Stretch.new(3, 2), [0], protected)
    == ResilientSpanner { kept: [3, 1, 2], omissions: [omission], weak_edges: [3] }
}

test "one protected edge can stand in for a retired one" {
  thinned = thin_resilient_retiring(graph_of(3, spur), Stretch.new(3, 2), [0], protected: [1])
  expect thinned.kept == [3, 1] and thinned.weak_edges == [3]
  expect thinned.omissions.map(omission => omission.edge) == [0, 2]
  expect thinned.omissions.all(
    omission => omission.detour.edges == [1] and omission.backups.is_empty()
  )
}

test "a resilient plan can't retire an edge that would have no acceptable backup" {
  graph = graph_of(3, spur)
  expect select_retiring(graph, Stretch.new(13, 10), [0]) == [3, 1]
  expect select_resilient_retiring(graph, Stretch.new(13, 10), [0]) fails CannotRetire(:needed(0))
  expect thin_resilient_retiring(graph, Stretch.new(9), [0, 1], protected: [
    0, 1,
  ]) fails CannotRetire(:needed(0))
  expect thin_resilient_retiring(graph, Stretch.new(9), [3], protected: [3]) fails CannotRetire(
    :needed(3)
  )
}

test "a resilient plan can only swap an edge for a protected twin, or for two" {
  graph = graph_of(2, [(0, 1, 10), (0, 1, 10)])
  expect select_retiring(graph, Stretch.new(1), [0]) == [1]
  expect select_resilient_retiring(graph, Stretch.new(1000), [0]) fails CannotRetire(:needed(0))
  expect select_resilient_retiring(graph, Stretch.new(1), [0], protected: [1]) == [1]

  with_spare = graph_of(2, [(0, 1, 10), (0, 1, 10), (0, 1, 10)])
  expect select_resilient_retiring(with_spare, Stretch.new(1), [0]) == [1, 2]
}

test "the resilient calls refuse a bad index in either list" {
  graph = graph_of(3, sides)
  bad = each(3, -1)
  indexes: List<Int> = if bad == 3 { [3] } else { [1, -1] }
  (retired, protected) = each((indexes, List<Int>()), (List.filled(1, 0), indexes))
  expect select_resilient_retiring(graph, Stretch.new(3), retired, protected) fails error
    and "{error}" == "the graph has no edge {bad}"
  expect thin_resilient_retiring(graph, Stretch.new(3), retired, protected) fails refusal
    and "{refusal}" == "the graph has no edge {bad}"
}

// The refusal that's due if these edges are kept, after trying every loss for every retired edge.
fn refusal_of(
  graph: Graph,
  stretch: Stretch,
  retired: [Int],
  kept: [Size],
  losses: [Size?],
) -> CannotRetire? {
  listed = model.all_edges(graph).filter(index => retired.has(index))
  if listed.first_where(index => graph.edges[index].is_required) is some(index) {
    return :required(index)
  }

  for index in listed.sorted_by(index => (graph.edges[index].length, index)) {
    edge = graph.edges[index]
    for lost in losses {
      detour = model.distances(graph, model.without(kept, lost), edge.from)[edge.to]
      if detour is some(length) and model.is_acceptable(stretch, edge.length, length) { continue }
      return :needed(index)
    }
  }

  none
}

fn select_by(calls: Calls, graph: Graph, stretch: Stretch, retired: [Int]) -> List<Size> {
  match calls {
    :ordinary => select_retiring(graph, stretch, retired)
    :resilient(protected) => select_resilient_retiring(graph, stretch, retired, protected)
  }
}

fn thin_by(calls: Calls, graph: Graph, stretch: Stretch, retired: [Int]) -> ResilientSpanner {
  match calls {
    :ordinary => as_resilient(thin_retiring(graph, stretch, retired))
    :resilient(protected) => thin_resilient_retiring(graph, stretch, retired, protected)
  }
}

// Returns whether the edges could be retired.
fn check_retiring(calls: Calls, graph: Graph, stretch: Stretch, retired: [Int]) -> Bool {
  kept = calls.due(graph, stretch, retired)
  shuffled = retired.reversed() + retired
  refusal = refusal_of(graph, stretch, retired, kept, calls.losses(graph))
  expect (refusal is none) == is_harmless(calls, graph, stretch, kept)
  if refusal is some(due) {
    expect select_by(calls, graph, stretch, retired) fails CannotRetire(error) and error == due
    expect thin_by(calls, graph, stretch, shuffled) fails CannotRetire(again) and again == due
    return false
  }

  expect select_by(calls, graph, stretch, retired) == kept
  check_plan(calls, graph, thin_by(calls, graph, stretch, shuffled), kept)
  true
}

// Most lists are refused, so this also tries ever fewer of the edges, until they can be retired.
fn check_until_accepted(calls: Calls, graph: Graph, stretch: Stretch, retired: [Int]) {
  var left = copy retired
  while not check_retiring(calls, graph, stretch, left) { expect left.pop() is not none }
}

test "a small graph's edges are retired as the model says" (
  edges: List<(SmallEdge, Bool)>,
  excess: SmallExcess,
) {
  graph = model.small_graph(edges.map(((edge, _)) => edge))
  retired = model.all_edges(graph).filter(index => edges[index].1)
  check_until_accepted(:ordinary, graph, model.small_stretch(excess), retired)
}

test "a medium graph's edges are retired as the model says" {
  seed = each(0..20)
  graph = model.medium_graph(seed)
  stretch = model.small_stretch(each(0, 4, 12))
  check_until_accepted(:ordinary, graph, stretch, model.some_edges(graph, 1, seed))
}

test "a small graph's edges are retired resiliently as the model says" (
  edges: List<(SmallEdge, Bool, Bool)>,
  excess: SmallExcess,
) {
  graph = model.small_graph(edges.map(((edge, _, _)) => edge))
  retired = model.all_edges(graph).filter(index => edges[index].1)
  protected = model.all_edges(graph).filter(index => edges[index].2)
  check_until_accepted(:resilient(protected), graph, model.small_stretch(excess), retired)
}

test "a medium graph's edges are retired resiliently as the model says" {
  seed = each(0..10)
  graph = model.medium_graph(seed)
  stretch = model.small_stretch(each(2, 12))
  protected = model.some_edges(graph, 3, seed + 1)
  check_until_accepted(:resilient(protected), graph, stretch, model.some_edges(graph, 1, seed))
}
