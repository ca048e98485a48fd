// Puts a ceiling on the detours of many edges at once, so that an audit needn't search for those
// that can't be the worst.

import ./detours { has_an_end_of_each_edge }
import ./distances { Distance, out_of_reach }
import ./graphs { Graph, are_edges }
import ./growths { Growth, allowance }
import ./networks { Network }
import ./routes { reaches }
import ./shortcuts { Shortcuts }

pub type Survey {
  // For each of the graph's edges, the length of some detour, or `out_of_reach` if none is known.
  ceilings: List<Distance>,
  // The edge whose ceiling is the worst. Once that's measured, the others are seldom worse.
  pub readonly suspect: Size?,
}

pub spec fn Survey.is_true_of(self, graph: Graph, kept: [Int]) -> Bool {
  are_real_ceilings(graph, kept, @ceilings)
    and if @suspect is some(index) { index < graph.edges.size }
}

spec fn are_real_ceilings(graph: Graph, kept: [Int], ceilings: [Distance]) -> Bool {
  ceilings.size == graph.edges.size and every index, edge in graph.edges {
    ceilings[index] == out_of_reach or reaches(graph, kept, edge.from, edge.to, ceilings[index])
  }
}

// Surveys some edges that a network lacks. `starts` says which end a router would search from.
pub fn survey(network: Network, omitted: [Size], starts: [Size]) -> Survey {
  proved require are_edges(network.graph, omitted)
  proved require has_an_end_of_each_edge(network.graph, starts)
  claim result.is_true_of(network.graph, network.edges)

  graph = network.graph
  var counts = List.filled(graph.node_count, 0)
  for done, index in omitted {
    invariant counts.size == graph.node_count and every count in counts { 0 <= count <= done }
    invariant every i in 0..done { counts[starts[omitted[i]]] > 0 }

    counts[starts[index]] += 1
  }

  var shortcuts = Shortcuts.new(network), worst: Growth? = none
  var ceilings = List<Distance>.filled(graph.edges.size, out_of_reach)
  for index in omitted {
    invariant shortcuts.network == network and are_real_ceilings(graph, network.edges, ceilings)

    // One full search would serve all of the edges at a start, so each is only worth its share.
    effort = (graph.node_count + 2 * network.edges.size) / counts[starts[index]]
    edge = graph.edges[index]
    match shortcuts.estimate(edge.from, edge.to, allowance(edge.length, worst), effort) {
      :at_most(ceiling) => {
        ceilings[index] = ceiling
        if ceiling <= edge.length { continue }
        growth = Growth { edge: index, length: edge.length, detour_length: ceiling }
        if growth.is_new_worst(worst) { worst = growth }
      }
      // The audit will end at this edge.
      :no_route => break
      :too_costly => {}
    }
  }

  Survey { ceilings, suspect: worst?.edge }
}

// Whether an edge is known to have a detour within the limit.
pub fn Survey.is_within(self, index: Size, limit: i128) -> Bool {
  proved require index < @ceilings.size

  @ceilings[index] != out_of_reach and @ceilings[index] <= limit
}
