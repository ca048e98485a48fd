// The edges that have been accepted so far, and which others they make needless.
//
// One search from a node can settle many of its edges before their turns, which is called looking
// ahead. This module decides when that's worth doing. Those choices only affect speed.

import ./graphs { Graph, are_edges }
import ./losses { Unprotected }
import ./routers { Router }
import ./rule { has_acceptable_way }
import ./spares { are_marks_right, is_optional_at, is_spare, look_ahead }
import ./stretches { Stretch }

// How much searching it's worth to settle one edge early.
const effort_per_edge = 16

// A node with fewer optional edges than this isn't worth treating as a hub.
const hub_size = 8

pub type Plan {
  pub readonly router: Router,
  pub readonly stretch: Stretch,
  // Whether looking ahead has settled each of the graph's edges.
  has_detour: List<Bool>,
  // The optional edges at each node.
  edges_at: List<List<Size>>,
  // For each hub, how many searches toward it have found a detour.
  search_counts: List<Int>,
  // The node that has the most optional edges.
  depot: Size?,
  // What the router's work has to reach before the next look from the depot.
  next_depot_look: i128,
}
  claim are_marks_right(
    @router.network.graph,
    @router.network.edges,
    @stretch,
    @router.network.unprotected.can_lose(),
    @has_detour,
  )
  claim @edges_at.size == @search_counts.size == @router.network.graph.node_count
  claim every node, indexes in @edges_at {
    every index in indexes { is_optional_at(@router.network.graph, node, index) }
  }

pub fn Plan.new(graph: Graph, stretch: Stretch, unprotected: Unprotected, kept: [Size]) -> Plan {
  proved require are_edges(graph, kept)
  claim result.router.network.graph == graph and result.router.network.edges == kept
  claim result.router.network.unprotected == unprotected and result.stretch == stretch

  var router = Router.of(graph, kept, unprotected)
  edges_at = edges_by_node(graph)
  depot = edges_at.find_max_by(indexes => indexes.size)
  if depot is some(node) { router.set_depot(node) }
  has_detour = List.filled(graph.edges.size, false)
  search_counts = List.filled(graph.node_count, 0)
  Plan { router, stretch, has_detour, edges_at, search_counts, depot, next_depot_look: 0 }
}

fn edges_by_node(graph: Graph) -> List<List<Size>> {
  claim every node, indexes in result {
    every index in indexes { is_optional_at(graph, node, index) }
  }

  var edges_at = List.filled(graph.node_count, List<Size>())
  for index, edge in graph.edges {
    if edge.is_required { continue }
    edges_at[edge.from].push(index)
    edges_at[edge.to].push(index)
  }

  edges_at
}

pub fn Plan.accept(edit self, index: Size) {
  spec before = (old @router).network

  proved require index < before.graph.edges.size
  claim @router.network.graph == before.graph and @router.network.unprotected == before.unprotected
  claim @router.network.edges == before.edges + [index]

  proof rule.accepting_spoils_nothing(
    before.graph,
    before.edges,
    @stretch,
    before.unprotected.can_lose(),
    index,
  )
  @router.add(index)
}

// Whether an edge is optional, and has an acceptable detour whatever is lost.
pub fn Plan.can_omit(edit self, index: Size) -> Bool {
  spec network = (old @router).network

  proved require index < network.graph.edges.size and not network.edges.has(index)
  claim result
    == (not network.graph.edges[index].is_required
      and has_acceptable_way(
        network.graph,
        network.edges,
        @stretch,
        network.unprotected.can_lose(),
        index,
      ))

  if @has_detour[index] { return true }
  edge = @router.network.graph.edges[index]
  if edge.is_required { return false }

  // Looking ahead costs time for each edge at a node, so `near` is the end that has fewer.
  near = if @edges_at[edge.from].size <= @edges_at[edge.to].size { edge.from } else { edge.to }
  far = edge.other_end(near)
  if not is_spare(edit @router, @stretch, index, near) { return false }

  // Other edges at the same ends are then likely to be spare too.
  @look_from_near_end(near)
  @look_from_hub(far)
  if far == @depot { @look_from_depot(far) }
  true
}

// Carries on a little with the search that was just made. With losses to try, that costs too much
// to do after every search.
fn Plan.look_from_near_end(edit self, node: Size) {
  proved require @router.has_node(node)

  if not @router.network.has_unprotected_edge { @look_from(node, effort_per_edge) }
}

// At a hub, one search could settle a great many edges. Looking ahead from it is costly, so each
// look waits for twice as many searches as the last, and goes twice as far.
fn Plan.look_from_hub(edit self, node: Size) {
  proved require @router.has_node(node)

  if @edges_at[node].size < hub_size { return }
  count = @search_counts[node].saturating_add(1)
  @search_counts[node] = count
  if count.is_power_of_two() { @look_from(node, count.saturating_mul(effort_per_edge)) }
}

// The router's distances from the depot don't allow for losses, so then each link that's kept calls
// for another full look. Those wait until other searches have done as much work as the last one.
fn Plan.look_from_depot(edit self, depot: Size) {
  proved require @router.has_node(depot)

  if not @router.network.has_unprotected_edge or @router.work < @next_depot_look { return }
  work_before = @router.work
  @look_from(depot, effort_each: Int.max_value())

  // The router counts the searches that tried losses, but not the first sweep of the whole graph.
  sweep_cost = @router.network.graph.node_count + @router.network.graph.edges.size
  look_cost = i128(@router.work) - work_before + sweep_cost
  @next_depot_look = @router.work + look_cost
}

fn Plan.look_from(edit self, node: Size, effort_each: Int) {
  proved require @router.has_node(node)

  look_ahead(edit @router, @stretch, node, @edges_at[node], effort_each, edit @has_detour)
}
