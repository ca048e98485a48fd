// Puts a ceiling on the detours of many edges at once, so that an audit needn't search for those
// that can't be the worst.

import ./audits { Growth, is_new_worst, is_no_worse }
import ./detours { has_an_end_of_each_edge }
import ./graphs { Graph, are_edges }
import ./networks { Network }
import ./routes { reaches }
import ./shortcuts { Shortcuts }
import ./waves { Distance, out_of_reach }

pub type Survey {
  // For each of the graph's edges, the length of some detour, or `out_of_reach` if none is known.
  ceilings: List<Distance>,
  // The edge whose ceiling is the worst. Once that's measured, the others are seldom worse.
  pub readonly suspect: Size?,
}

pub spec fn Survey.is_true_of(self, graph: Graph, kept: [Int]) -> Bool {
  are_real_ceilings(graph, kept, @ceilings)
    and if @suspect is some(index) { index < graph.edges.size }
}

spec fn are_real_ceilings(graph: Graph, kept: [Int], ceilings: [Distance]) -> Bool {
  ceilings.size == graph.edges.size and every index, edge in graph.edges {
    ceilings[index] == out_of_reach or reaches(graph, kept, edge.from, edge.to, ceilings[index])
  }
}

// Surveys some edges that a network lacks. `starts` says which end a router would search from.
pub fn survey(network: Network, omitted: [Size], starts: [Size]) -> Survey {
  proved require are_edges(network.graph, omitted)
  proved require has_an_end_of_each_edge(network.graph, starts)
  claim result.is_true_of(network.graph, network.edges)

  graph = network.graph
  var counts = List.filled(graph.node_count, 0)
  for index in omitted { counts[starts[index]] += 1 }

  var shortcuts = Shortcuts.new(network), worst: Growth? = none
  var ceilings = List<Distance>.filled(graph.edges.size, out_of_reach)
  for index in omitted {
    invariant shortcuts.network == network and are_real_ceilings(graph, network.edges, ceilings)
    invariant if worst is some(known) {
      known.edge < graph.edges.size and 0 <= known.length < known.detour_length
    }

    // One full search would serve all of the edges at a start, so each is only worth its share.
    effort = (graph.node_count + 2 * network.edges.size) / counts[starts[index]]
    edge = graph.edges[index]
    match shortcuts.estimate(edge.from, edge.to, allowance(edge.length, worst), effort) {
      :at_most(ceiling) => {
        ceilings[index] = ceiling
        growth = growth_to(graph, index, ceiling)
        if is_new_worst(growth, worst) { worst = growth }
      }
      // The audit will end at this edge.
      :no_route => break
      :too_costly => {}
    }
  }

  Survey { ceilings, suspect: worst?.edge }
}

// The longest detour that an edge of this length can have, and be no worse than `worst`.
fn allowance(length: Int, worst: Growth?) -> i128 {
  proved require length >= 0 and if worst is some(known) { 0 <= known.length < known.detour_length }

  known = worst else return length
  if known.length == 0 { return out_of_reach }

  // A result that's too large for an i128 is more than any detour.
  known.detour_length.mul_div(length, known.length, :floor) else out_of_reach
}

// Whether an edge is known to fare no worse than `worst`.
pub fn Survey.clears(self, graph: Graph, index: Size, worst: Growth?) -> Bool {
  proved require @ceilings.size == graph.edges.size and index < graph.edges.size
  proved require if worst is some(known) { 0 <= known.length < known.detour_length }

  ceiling = @ceilings[index]
  ceiling != out_of_reach and not is_new_worst(growth_to(graph, index, ceiling), worst)
}

pub proof fn cleared_edge_is_no_worse(
  graph: Graph,
  kept: [Int],
  made: Survey,
  index: Size,
  worst: Growth?,
) {
  require made.is_true_of(graph, kept), index < graph.edges.size
  require if worst is some(known) { known.has_grown(graph, kept) }
  require made.clears(graph, index, worst)
  claim is_no_worse(graph, kept, index, none, worst)
}

fn growth_to(graph: Graph, index: Size, detour_length: i128) -> Growth {
  proved require index < graph.edges.size

  Growth { edge: index, length: graph.edges[index].length, detour_length }
}
