// Limits the time of finding the weak edges of a network that's already built.

import random
import spanner { Edge, Graph, Stretch }
import ../bench/shapes
import ./checks { ensure }
import ./inputs
import ./timing { patience, within }

// Thins a graph resiliently with every edge required, and returns its weak edges.
fn weak_edges(name: Str, graph: Graph) -> List<Size> {
  built = Graph.new(graph.node_count, graph.edges.map(edge => Edge { ..edge, is_required: true }))
  plan = within(patience, "thinning {name}", () => spanner.thin_resilient(built, Stretch.new(2)))
  ensure(plan.kept == built.edge_indexes() and plan.omissions.is_empty(), "{name} loses an edge")
  plan.weak_edges
}

const core_size = 90_000
const spur_count = 10_000

// Ways to join the core's nodes, so that no one loss separates them. Their cycles are of all sizes.
type Layout = railway | grid | ring | nested_loops | tangle

fn core(layout: Layout, edit rng: random.Rng) -> List<Edge> {
  line = inputs.line(core_size, () => 1)
  across = List.filled_by(core_size / 2, from => Edge { from, to: core_size - 1 - from, length: 1 })
  match layout {
    :railway => inputs.railway(core_size).edges
    :grid => shapes.grid(core_size, () => 1)
    :ring => line + across[..1]
    :nested_loops => line + across
    :tangle => line + across[..1] + shapes.tangle(core_size, 2 * core_size, edit rng, _ => 1)
  }
}

// Each node outside the core hangs from an earlier one, so its edge is weak, and no other is.
fn check_spurs(name: Str, graph: Graph) {
  spurs = graph.edge_indexes().filter(i => max(graph.edges[i].from, graph.edges[i].to) >= core_size)
  ensure(weak_edges(name, graph) == spurs, "{name} has the wrong weak edges")
}

fn main() {
  ensure(
    weak_edges("the railway", inputs.railway(100_000)).is_empty(),
    "the railway is called weak",
  )

  var rng = random.new(1)
  node_count = core_size + spur_count
  for layout in Layout.all {
    for longest in [0, 1000] {
      var edges = core(layout, edit rng)
      for from in core_size..node_count {
        edges.push(Edge { from, to: rng.below(from), length: 1 })
      }

      for edit edge in edges { edge.length = rng.between(0, longest) }
      check_spurs("a {layout}, up to {longest}", Graph.new(node_count, copy edges))
      check_spurs(
        "a scrambled {layout}, up to {longest}",
        inputs.scrambled(node_count, edges, edit rng),
      )
    }
  }
}
