// Limits the time of finding the weak edges of a network that's already built.

import spanner { Edge, Graph, Stretch }
import ./checks { ensure }
import ./inputs
import ./timing { patience, within }

// Thins a graph resiliently with every edge required, and returns its weak edges.
fn weak_edges(name: Str, graph: Graph) -> List<Size> {
  built = Graph.new(graph.node_count, graph.edges.map(edge => Edge { ..edge, is_required: true }))
  plan = within(patience, "thinning {name}", () => spanner.thin_resilient(built, Stretch.new(2)))
  ensure(plan.kept == built.edge_indexes() and plan.omissions.is_empty(), "{name} loses an edge")
  plan.weak_edges
}

fn main() {
  ensure(
    weak_edges("the railway", inputs.railway(100_000)).is_empty(),
    "the railway is called weak",
  )
}
