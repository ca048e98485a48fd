// Thins graphs that are too large for the model, and checks each detour on its own terms.

import spanner { Graph, Omission, Stretch }
import ../bench/shapes { Shape }

data Wrong { shape: Shape, problem: Text }

Wrong is Shown {
  fn text(self) -> Text { "{@shape}: {@problem}" }
}

fn is_acceptable(graph: Graph, stretch: Stretch, is_kept: [Bool], omission: Omission) -> Bool {
  omitted = graph.edges[omission.edge]
  var at = omitted.from, total = 0
  for index in omission.detour.edges {
    edge = graph.edges[index]
    if not is_kept[index] or (at != edge.from and at != edge.to) { return false }
    at = edge.from + edge.to - at
    total += edge.length
  }

  at == omitted.to
    and total == omission.detour.length
    and total * stretch.denominator <= omitted.length * stretch.numerator
}

fn check(shape: Shape, node_count: Size, stretch: Stretch) {
  graph = shapes.generate(shape, node_count)
  thinned = spanner.thin(graph, stretch)
  var is_kept = List.filled(graph.edges.size, false)
  for index in thinned.kept { is_kept[index] = true }
  if thinned.kept.size + thinned.omissions.size != graph.edges.size {
    fail Wrong { shape, problem: "the edges don't add up" }
  }

  if not thinned.omissions.all(omission => is_acceptable(graph, stretch, is_kept, omission)) {
    fail Wrong { shape, problem: "a detour isn't acceptable" }
  }

  if not spanner.audit(graph, thinned.kept).is_within(stretch) {
    fail Wrong { shape, problem: "the audit rejects the spanner" }
  }
}

fn main() {
  check(:plane, 1000, Stretch.new(3, 2))
  check(:dense, 1000, Stretch.new(3))
  check(:grid, 100_000, Stretch.new(3))
  check(:sparse, 5000, Stretch.new(3))
  check(:wheel, 200_000, Stretch.new(2))
}
