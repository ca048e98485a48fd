// Thins graphs that are too large for the model. It checks each detour on its own terms, and a
// sample of the decisions against a plain search. Then it spoils each spanner, for audits to
// notice. It does the same with resilient spanners, and their backups. A plan that retires edges is
// compared with that of a second graph, which lacks them.

import big
import random
import spanner { Audit, Edge, Graph, ResilientSpanner, Route, Spanner, Stretch }
import ../bench/shapes { Shape }
import ./checks { ensure }
import ./inputs
import ./plain { Roads }

// About how many kept edges of each graph get a plain search, and how many omitted ones.
const sample_size = 40

// What's done to a shape's edges.
type Twist =
  | as_given
  // One edge in this many has a length of 0, and as many are near the largest Int. A quarter as
  // many are required.
  | mixed(Int)
  // Every length is near the largest Int, so any two of them overflow one.
  | huge

fn twisted(graph: Graph, twist: Twist) -> Graph {
  var edges = copy graph.edges, rng = random.new(2)
  for edit edge in edges {
    match twist {
      :as_given => {}
      :mixed(rarity) => {
        edge.is_required = rng.below(4 * rarity) == 0
        edge.length = match rng.below(rarity) {
          0 => 0
          1 => Int.max_value() - edge.length
          else => edge.length
        }
      }
      :huge => edge.length = Int.max_value() - edge.length
    }
  }

  Graph.new(graph.node_count, edges)
}

fn is_acceptable(stretch: Stretch, edge: Edge, distance: i128?) -> Bool {
  distance is some(length) and length * stretch.denominator <= i128(edge.length) * stretch.numerator
}

fn check_detour(graph: Graph, is_kept: [Bool], omitted: Edge, detour: Route) {
  var at = omitted.from, total: i128 = 0, visited = Set.of([omitted.from])
  for index in detour.edges {
    edge = graph.edges[index]
    ensure(is_kept[index] and (at == edge.from or at == edge.to), "a detour is broken")
    at = edge.from + edge.to - at
    ensure(visited.add(at), "a detour visits a node twice")
    total += edge.length
  }

  ensure(at == omitted.to and total == detour.length, "a detour's end or length is wrong")
}

fn check_omissions(graph: Graph, stretch: Stretch, thinned: Spanner, is_kept: [Bool]) {
  omitted = inputs.first(graph.edges.size).filter(index => not is_kept[index])
  ensure(thinned.omissions.map(omission => omission.edge) == omitted, "the omissions are wrong")

  roads = Roads.new(graph, thinned.kept)
  for count, omission in thinned.omissions {
    edge = graph.edges[omission.edge]
    check_detour(graph, is_kept, edge, omission.detour)
    ensure(not edge.is_required, "a required edge was left out")
    ensure(is_acceptable(stretch, edge, omission.detour.length), "a detour is too long")
    if is_sampled(count, omitted.size) {
      ensure(roads.distance_across(edge) == omission.detour.length, "a detour isn't the shortest")
    }
  }
}

// Goes through the edges in their turns, and makes some of the decisions again.
fn check_decisions(graph: Graph, kept: [Size], is_kept: [Bool], is_spare: fn(Roads, Edge) -> Bool) {
  required = inputs.first(graph.edges.size).filter(index => graph.edges[index].is_required)
  optional = inputs.first(graph.edges.size).filter(index => not graph.edges[index].is_required)
  turns = optional.sorted_by(index => (graph.edges[index].length, index))
  accepted = turns.filter(index => is_kept[index])
  ensure(kept == required + accepted, "the kept edges are out of order")

  var roads = Roads.new(graph, required), accepted_count = 0
  for turn, index in turns {
    edge = graph.edges[index]
    if is_kept[index] {
      if is_sampled(accepted_count, accepted.size) {
        ensure(not is_spare(roads, edge), "an edge is needless")
      }

      roads.add(index, edge)
      accepted_count += 1
    } else if is_sampled(turn - accepted_count, turns.size - accepted.size) {
      ensure(is_spare(roads, edge), "an omission came too soon")
    }
  }
}

// Audits a subgraph, and checks the edge that's reported against a plain search.
fn checked_audit(graph: Graph, kept: [Size]) -> Audit {
  found = spanner.audit(graph, kept)
  roads = Roads.new(graph, kept)
  match found {
    :unchanged => {}
    :stretched(trip) | :unbounded(trip) => {
      edge = graph.edges[trip.edge]
      check_detour(graph, marks(graph, kept), edge, trip.detour)
      ensure(roads.distance_across(edge) == trip.detour.length, "the audit exaggerates a trip")
      ensure(edge.length == trip.length < trip.detour.length, "the audit's trip hasn't grown")
    }
    :disconnected(index) =>
      ensure(roads.distance_across(graph.edges[index]) is none, "the audit invents a cut")
  }

  found
}

fn product(a: i128, b: Int) -> big.Integer { big.Integer.from_i128(a).mul(big.Integer.from_int(b)) }

fn check_worst_stretch(graph: Graph, stretch: Stretch, thinned: Spanner) {
  found = checked_audit(graph, thinned.kept)
  ensure(found.is_within(stretch), "the audit rejects the spanner")
  worst: (i128, Int) = if found is :stretched(trip) {
    (trip.detour.length, trip.length)
  } else {
    (1, 1)
  }

  for omission in thinned.omissions {
    grown = product(omission.detour.length, worst.1)
    allowed = product(worst.0, graph.edges[omission.edge].length)
    ensure(grown.compare(allowed) <= 0, "the audit misses a worse trip")
  }
}

fn check_spoiled_subgraphs(graph: Graph, stretch: Stretch, kept: [Size]) {
  // The last edge was accepted because all of the others offered no acceptable detour.
  found = checked_audit(graph, kept[..kept.size - 1])
  ensure(not found.is_within(stretch), "the audit misses a needed edge")

  node = graph.node_count / 2
  others = inputs.first(graph.edges.size)
    .filter(i => graph.edges[i].from != node and graph.edges[i].to != node)
  ensure(checked_audit(graph, others) is :disconnected(_), "the audit misses a node that's cut off")

  // Likewise, no other kept edges of length 0 can stand in for the last optional one.
  free = kept.filter(index => graph.edges[index].length == 0)
  if free.is_empty() { return }
  costly = inputs.first(graph.edges.size).filter(index => graph.edges[index].length > 0)
  ensure(
    checked_audit(graph, costly + free[..free.size - 1]) is :unbounded(_),
    "the audit misses a trip of length 0 that has grown",
  )
}

fn marks(graph: Graph, indexes: [Size]) -> List<Bool> {
  var is_marked = List.filled(graph.edges.size, false)
  for index in indexes { is_marked[index] = true }
  is_marked
}

// The sample is evenly spaced, and includes the last item.
fn is_sampled(position: Int, count: Int) -> Bool {
  (count - 1 - position) % count.ceil_div(sample_size) == 0
}

fn check(shape: Shape, node_count: Size, twist: Twist, stretch: Stretch) {
  Log.line("checking {shape}, {twist}")
  graph = twisted(shapes.generate(shape, node_count), twist)
  thinned = spanner.thin(graph, stretch)
  is_kept = marks(graph, thinned.kept)
  check_omissions(graph, stretch, thinned, is_kept)
  check_decisions(graph, thinned.kept, is_kept, (roads, edge) => {
    is_acceptable(stretch, edge, roads.distance_across(edge))
  })

  check_worst_stretch(graph, stretch, thinned)
  check_spoiled_subgraphs(graph, stretch, thinned.kept)
}

fn check_backups(graph: Graph, stretch: Stretch, thinned: ResilientSpanner, is_protected: [Bool]) {
  is_kept = marks(graph, thinned.kept)
  roads = Roads.new(graph, thinned.kept)
  for count, omission in thinned.omissions {
    edge = graph.edges[omission.edge]
    unprotected = omission.detour.edges.filter(index => not is_protected[index])
    ensure(
      omission.backups.map(backup => backup.lost) == unprotected,
      "the backups are for the wrong losses",
    )
    for backup in omission.backups {
      check_detour(graph, is_kept, edge, backup.route)
      ensure(not backup.route.edges.has(backup.lost), "a backup uses its lost edge")
      ensure(is_acceptable(stretch, edge, backup.route.length), "a backup is too long")
      if is_sampled(count, thinned.omissions.size) {
        ensure(
          roads.distance_across(edge, backup.lost) == backup.route.length,
          "a backup isn't the shortest",
        )
      }
    }
  }
}

// The audit's stretch has to be exactly that of the worst detour or backup.
fn check_worst_loss(graph: Graph, stretch: Stretch, thinned: ResilientSpanner, protected: [Size]) {
  var worst: (i128, Int) = (1, 1)
  for omission in thinned.omissions {
    longest = omission.backups.map(backup => backup.route.length).max() else omission.detour.length
    length = graph.edges[omission.edge].length
    if product(longest, worst.1).compare(product(worst.0, length)) > 0 { worst = (longest, length) }
  }

  found = spanner.audit_resilient(graph, thinned.kept, protected)
  ensure(
    found.verdict is :stretched(trip)
      and product(trip.detour.length, worst.1).compare(product(worst.0, trip.length)) == 0,
    "the audit's stretch isn't the worst",
  )

  spoiled = spanner.audit_resilient(graph, thinned.kept[..thinned.kept.size - 1], protected)
  ensure(not spoiled.is_within(stretch), "the audit misses a needed edge")
}

// One edge in seven is protected.
fn check_resilient(shape: Shape, node_count: Size, twist: Twist, stretch: Stretch) {
  Log.line("checking {shape}, {twist}, resiliently")
  graph = twisted(shapes.generate(shape, node_count), twist)
  protected = inputs.first(graph.edges.size).filter(index => index % 7 == 0)
  is_protected = marks(graph, protected)
  thinned = spanner.thin_resilient(graph, stretch, protected)
  is_kept = marks(graph, thinned.kept)
  omissions = thinned.omissions.map(omission => spanner.Omission {
    edge: omission.edge,
    detour: omission.detour,
  })

  check_omissions(graph, stretch, Spanner { kept: thinned.kept, omissions }, is_kept)
  check_backups(graph, stretch, thinned, is_protected)
  check_worst_loss(graph, stretch, thinned, protected)
  check_decisions(graph, thinned.kept, is_kept, (roads, edge) => {
    is_acceptable(stretch, edge, roads.distance_across(edge))
      and thinned.kept.all(
        lost => is_protected[lost]
          or is_acceptable(stretch, edge, roads.distance_across(edge, lost))
      )
  })
}

// Every fifth optional edge is worn out, and two new ones are built beside it. So whatever is lost,
// it can be retired.
fn renewed(graph: Graph) -> (Graph, List<Size>) {
  worn = inputs.first(graph.edges.size)
    .filter(index => index % 5 == 0 and not graph.edges[index].is_required)
  twins = worn.map(index => graph.edges[index])
  (Graph.new(graph.node_count, graph.edges + twins + twins), worn)
}

// A second graph without these edges, and the index that each of its edges had in the first.
fn without(graph: Graph, retired: [Size]) -> (Graph, List<Size>) {
  is_retired = marks(graph, retired)
  others = inputs.first(graph.edges.size).filter(index => not is_retired[index])
  (Graph.new(graph.node_count, others.map(index => graph.edges[index])), others)
}

fn check_retiring(shape: Shape, node_count: Size, twist: Twist, stretch: Stretch) {
  Log.line("checking {shape}, {twist}, with retired edges")
  (graph, retired) = renewed(twisted(shapes.generate(shape, node_count), twist))
  (rest, numbers) = without(graph, retired)
  thinned = spanner.thin_retiring(graph, stretch, retired)
  expected = spanner.select(rest, stretch).map(index => numbers[index])
  ensure(thinned.kept == expected, "the wrong edges replace the retired ones")
  check_omissions(graph, stretch, thinned, marks(graph, thinned.kept))
  check_worst_stretch(graph, stretch, thinned)
}

fn check_resilient_retiring(shape: Shape, node_count: Size, twist: Twist, stretch: Stretch) {
  Log.line("checking {shape}, {twist}, resiliently, with retired edges")
  (graph, retired) = renewed(twisted(shapes.generate(shape, node_count), twist))
  (rest, numbers) = without(graph, retired)
  thinned = spanner.thin_resilient_retiring(graph, stretch, retired)
  expected = spanner.select_resilient(rest, stretch).map(index => numbers[index])
  ensure(thinned.kept == expected, "the wrong edges replace the retired ones")
  check_backups(graph, stretch, thinned, marks(graph, []))
  check_worst_loss(graph, stretch, thinned, [])
}

// A depot's links to the stops of a double track have more detour edges than the package looks at
// in one batch. Only the last stop's second track is long, so only its link is needed.
fn check_double_track() {
  last = 2000
  var edges = List<Edge>()
  for stop in 1..=last {
    edges.push(Edge { from: stop - 1, to: stop, length: 1, is_required: true })
    edges.push(Edge {
      from: stop - 1,
      to: stop,
      length: if stop == last { 2 * last } else { 2 },
      is_required: true,
    })
  }

  tracks = inputs.first(edges.size)
  for stop in 1..=last { edges.push(Edge { from: 0, to: stop, length: stop }) }
  graph = Graph.new(last + 1, edges)
  needed = graph.edges.size - 1
  ensure(
    spanner.select_resilient(graph, Stretch.new(2)) == tracks + [needed],
    "the wrong links are kept",
  )
  found = spanner.audit_resilient(graph, tracks)
  ensure(
    found.verdict is :stretched(trip) and trip.edge == needed and found.lost == tracks.size - 2,
    "the audit misses the last stop",
  )
}

fn main() {
  check(:plane, 1000, :as_given, Stretch.new(3, 2))
  check(:dense, 1000, :as_given, Stretch.new(3))
  for twist in [Twist.as_given, :mixed(16)] {
    check(:grid, 100_000, twist, Stretch.new(3))
    check(:sparse, 5000, twist, Stretch.new(3))
    check(:wheel, 200_000, twist, Stretch.new(2))
  }

  // In a dense graph, edges of length 0 join all the nodes unless they're very rare.
  for rarity in [16, 1000] {
    check(:plane, 500, :mixed(rarity), Stretch.new(3, 2))
    check(:dense, 500, :mixed(rarity), Stretch.new(3))
  }

  // These stretches are whole numbers of edges, so that the lengths' last digits decide.
  check(:dense, 300, :huge, Stretch.new(2))
  check(:grid, 100_000, :huge, Stretch.new(3))
  check(:sparse, 5000, :huge, Stretch.new(4))

  for twist in [Twist.as_given, :mixed(200)] {
    check_resilient(:plane, 120, twist, Stretch.new(3, 2))
  }

  check_resilient(:grid, 900, :mixed(16), Stretch.new(3))
  check_resilient(:sparse, 400, :huge, Stretch.new(4))
  check_double_track()

  check_retiring(:plane, 500, :mixed(1000), Stretch.new(3, 2))
  check_retiring(:grid, 100_000, :mixed(16), Stretch.new(3))
  check_resilient_retiring(:plane, 100, :as_given, Stretch.new(3, 2))
  check_resilient_retiring(:grid, 900, :mixed(16), Stretch.new(3))
}
