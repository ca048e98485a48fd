// Finds the worst stretch in any subgraph.
//
// A trip is a series of edges, so it can't grow by a larger factor than the worst of them does.
// That leaves only the omitted edges to look at, and not every pair of nodes. If their
// detours turn out to be long, a survey rules out most of them too.

import ./detours { Subgraph, is_detour }
import ./graphs { Graph, NoSuchEdge, are_edges }
import ./growths { Growth, allowance }
import ./losses { is_lost, survivors }
import ./promises { connects_ends, covers, is_spanner, stays_connected }
import ./routers { Route, Router }
import ./routes { is_distance, is_end }
import ./stretches { Stretch }
import ./surveys { Survey }

part proofs/audits

// Roughly what a survey costs, in a router's units of work: this much for each node and edge of the
// graph, and then this much for each edge that it estimates. These only affect speed.
const survey_setup_cost = 2
const estimate_cost = 64

// The trip between the ends of an omitted edge. It used to take `length`, and now takes the detour.
pub data Trip { edge: Size, length: Int, detour: Route } where length >= 0

pub type Audit =
  // No distance has grown.
  | unchanged
  // The worst stretch is `detour.length / length`, which is more than 1.
  | stretched(Trip)
  // Nothing is cut apart, but a trip of length 0 has grown, which no factor allows.
  | unbounded(Trip)
  // No route joins the ends of this edge any more.
  | disconnected(Size)

// Whether this is an edge's real length and its shortest detour, and the detour is longer.
spec fn Trip.has_grown(self, graph: Graph, kept: [Int], lost: Size?) -> Bool {
  is_detour(graph, survivors(kept, lost), @edge, @detour)
    and not is_lost(@edge, lost)
    and @length == graph.edges[@edge].length
    and @detour.length > @length
}

// What each verdict promises, with nothing lost.
pub spec fn Audit.is_true_of(self, graph: Graph, kept: [Int]) -> Bool {
  @is_real(graph, kept, none) and @hides_nothing(graph, kept, none)
}

// Whether the trip or the edge that's reported survives this loss, and is then as it's said to be.
pub spec fn Audit.is_real(self, graph: Graph, kept: [Int], lost: Size?) -> Bool {
  match self {
    :unchanged => true
    :stretched(trip) => trip.has_grown(graph, kept, lost) and trip.length > 0
    :unbounded(trip) => trip.has_grown(graph, kept, lost) and trip.length == 0
    :disconnected(index) => {
      index < graph.edges.size
        and not is_lost(index, lost)
        and not connects_ends(graph, survivors(kept, lost), index)
    }
  }
}

// Whether no trip fares worse than this verdict says, after this loss.
pub spec fn Audit.hides_nothing(self, graph: Graph, kept: [Int], lost: Size?) -> Bool {
  match self {
    :unchanged => is_spanner(graph, kept, 1, 1, lost)
    :stretched(trip) => {
      trip.length > 0 and is_spanner(graph, kept, trip.detour.length, trip.length, lost)
    }
    :unbounded(_) => stays_connected(graph, kept, lost)
    :disconnected(_) => true
  }
}

// Whether the subgraph that was audited is a spanner with this stretch.
pub fn Audit.is_within(self, stretch: Stretch) -> Bool {
  match self {
    :unchanged => true
    :stretched(trip) => trip.detour.length <= stretch.limit(trip.length)
    :unbounded(_) | :disconnected(_) => false
  }
}

pub fn audit(graph: Graph, kept: [Int]) -> Audit fails NoSuchEdge {
  claim succeeds == are_edges(graph, kept)
  claim if fails error { error.is_true_of(graph, kept) }
  claim if succeeds { result.is_true_of(graph, kept) }

  graphs.check_indexes(graph, kept)
  var subgraph = Subgraph.new(graph, kept), worst: Growth? = none, survey: Survey? = none
  for done, index in subgraph.omitted {
    invariant if worst is some(known) { known.is_measured(graph, kept) and known.lost is none }
    invariant every i in 0..done { is_no_worse(graph, kept, subgraph.omitted[i], none, worst) }
    invariant if survey is some(made) { made.is_true_of(graph, kept) }

    if survey is none and is_struggling(subgraph.router, done) {
      made = surveys.survey(subgraph.router.network, subgraph.omitted[done..], subgraph.starts)
      if made.suspect is some(suspect) {
        _ = measure(edit subgraph.router, suspect, subgraph.starts[suspect], none, edit worst)
      }

      survey = made
    }

    if survey is some(made) and made.is_within(index, allowance(graph.edges[index].length, worst)) {
      proof allowed_detour_is_no_worse(graph, kept, index, none, worst)
      continue
    }

    if not measure(edit subgraph.router, index, subgraph.starts[index], none, edit worst) {
      return :disconnected(index)
    }
  }

  proof worst_edge_is_worst_trip(graph, kept, worst, none)
  growth = worst else return :unchanged
  verdict_on(edit subgraph.router, growth)
}

// Whether the searches for this many edges have cost more than a survey of them would have.
fn is_struggling(router: Router, edge_count: Size) -> Bool {
  graph_size = router.network.graph.node_count + router.network.graph.edges.size
  router.work > survey_setup_cost * graph_size + estimate_cost * edge_count
}

// Measures an edge's detour after a loss, by searching from `start`, and keeps `worst` up to date.
// It returns false if there's no detour.
pub fn measure(
  edit router: Router,
  index: Size,
  start: Size,
  lost: Size?,
  edit worst: Growth?,
) -> Bool {
  spec graph = (old router).network.graph
  spec kept = (old router).network.edges

  proved require is_end(graph, index, start) and not is_lost(index, lost)
  proved require if worst is some(known) { known.is_measured(graph, kept) }
  claim worst == old worst
    or (worst is some(growth)
      and growth.is_measured(graph, kept)
      and growth.exceeds(old worst)
      and growth.lost == lost)
  claim if result {
    is_no_worse(graph, kept, index, lost, worst)
  } else {
    not connects_ends(graph, survivors(kept, lost), index)
  }

  claim every loss: Size? {
    every other in 0..graph.edges.size {
      if is_no_worse(graph, kept, other, loss, old worst) {
        is_no_worse(graph, kept, other, loss, worst)
      }
    }
  }

  edge = router.network.graph.edges[index]
  end = edge.other_end(start)

  // Most detours are no worse, and showing that takes less than finding the shortest.
  limit = allowance(edge.length, worst)
  if router.is_within(start, end, limit, lost) {
    proof routes.reach_is_mutual(graph, survivors(kept, lost), start, end, limit)
    proof allowed_detour_is_no_worse(graph, kept, index, lost, worst)
    return true
  }

  proof routes.distance_is_mutual(graph, survivors(kept, lost), edge.from, edge.to)
  detour_length = router.distance(start, end, lost) else return false
  growth = Growth { edge: index, length: edge.length, detour_length, lost }
  proof detour_is_measured(graph, kept, growth, worst)
  if growth.is_new_worst(worst) {
    proof worse_growth_takes_over(graph, kept, worst, growth)
    worst = growth
  }

  true
}

// Only the worst trip's detour is listed, since listing them all can take far longer than the
// searches do.
pub fn verdict_on(edit router: Router, growth: Growth) -> Audit {
  spec graph = (old router).network.graph
  spec kept = (old router).network.edges

  proved require growth.is_measured(graph, kept)
  claim result.is_real(graph, kept, growth.lost) and reports(result, growth)

  edge = router.network.graph.edges[growth.edge]
  detour = router.shortest_route(edge.from, edge.to, growth.lost) else never
  trip = Trip { edge: growth.edge, length: growth.length, detour }
  if trip.length == 0 { :unbounded(trip) } else { :stretched(trip) }
}
