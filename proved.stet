// The package as a caller sees it. Its own claims take each argument's type for granted, so they
// can't see a call that panics on the way in. This function starts from plain Ints, as a program
// that reads a file does. It's only here to be proved, and users can't import it.

import ./spanner { Edge, Graph, Stretch }

// Whatever the numbers are, each call gives an answer or a failure that can be caught.
pub fn thin_and_audit(
  node_count: Int,
  edges: [(Int, Int, Int, Bool)],
  numerator: Int,
  denominator: Int,
  kept: [Int],
  protected: [Int],
  retired: [Int],
) {
  claim never panics
  claim terminates

  graph = Graph.new(node_count, edges.map(((from, to, length, is_required)) => {
    Edge { from, to, length, is_required }
  }))

  stretch = Stretch.new(numerator, denominator)
  _ = spanner.select(graph, stretch)
  _ = spanner.thin(graph, stretch)

  // Each failure is caught, so that bad indexes reach the calls after it too.
  _ = spanner.audit(graph, kept).is_within(stretch) catch _ {}
  _ = spanner.select_resilient(graph, stretch, protected) catch _ {}
  _ = spanner.thin_resilient(graph, stretch, protected) catch _ {}
  _ = spanner.audit_resilient(graph, kept, protected).is_within(stretch) catch _ {}
  _ = spanner.select_retiring(graph, stretch, retired) catch _ {}
  _ = spanner.thin_retiring(graph, stretch, retired) catch _ {}
  _ = spanner.select_resilient_retiring(graph, stretch, retired, protected) catch _ {}
  _ = spanner.thin_resilient_retiring(graph, stretch, retired, protected) catch _ {}
}
