// The package as a caller sees it. These functions are only here to be proved, and users can't
// import them.

import ./spanner { CannotRetire, Edge, Graph, Stretch, is_spanner_retiring }
import ./src/graphs { are_edges }
import ./src/losses { all_but }
import ./src/routes { Walk }
import ./src/rule

// Whatever the numbers are, each call gives an answer or a failure that can be caught. The
// package's own claims take each argument's type for granted, so they can't see a call that panics
// on the way in. This starts from plain Ints, as a program that reads a file does.
pub fn thin_and_audit(
  node_count: Int,
  edges: [(Int, Int, Int, Bool)],
  numerator: Int,
  denominator: Int,
  kept: [Int],
  protected: [Int],
  retired: [Int],
) {
  claim never panics
  claim terminates

  graph = Graph.new(node_count, edges.map(((from, to, length, is_required)) => {
    Edge { from, to, length, is_required }
  }))

  stretch = Stretch.new(numerator, denominator)
  _ = spanner.select(graph, stretch)
  _ = spanner.thin(graph, stretch)

  // Each failure is caught, so that bad indexes reach the calls after it too.
  _ = spanner.audit(graph, kept).is_within(stretch) catch _ {}
  _ = spanner.select_resilient(graph, stretch, protected) catch _ {}
  _ = spanner.thin_resilient(graph, stretch, protected) catch _ {}
  _ = spanner.audit_resilient(graph, kept, protected).is_within(stretch) catch _ {}
  _ = spanner.select_retiring(graph, stretch, retired) catch _ {}
  _ = spanner.thin_retiring(graph, stretch, retired) catch _ {}
  _ = spanner.select_resilient_retiring(graph, stretch, retired, protected) catch _ {}
  _ = spanner.thin_resilient_retiring(graph, stretch, retired, protected) catch _ {}
}

// With nothing retired, each call gives the answer of the one that takes no such list.
pub fn retiring_nothing_changes_nothing(graph: Graph, stretch: Stretch, protected: [Int]) -> Bool {
  proved require are_edges(graph, protected)
  claim succeeds and result

  spanner.select_retiring(graph, stretch, []) == spanner.select(graph, stretch)
    and spanner.thin_retiring(graph, stretch, []) == spanner.thin(graph, stretch)
    and spanner.select_resilient_retiring(graph, stretch, [], protected)
      == spanner.select_resilient(graph, stretch, protected)
    and spanner.thin_resilient_retiring(graph, stretch, [], protected)
      == spanner.thin_resilient(graph, stretch, protected)
}

// Selecting and thinning keep the same edges, or both refuse, whatever the list's order or repeats.
pub fn order_is_ignored(graph: Graph, stretch: Stretch, retired: [Int], same: [Int]) -> Bool {
  proved require retired.all(index => same.has(index)) and same.all(index => retired.has(index))
  claim result

  selected: List<Size>? = spanner.select_retiring(graph, stretch, retired) catch _ { none }
  thinned: List<Size>? = spanner.thin_retiring(graph, stretch, same).kept catch _ { none }
  proof if selected is some(kept) { one_answer(graph, kept, stretch, [], retired, same) }
  proof if thinned is some(kept) { one_answer(graph, kept, stretch, [], same, retired) }
  selected == thinned
}

// The same for the resilient calls.
pub fn order_is_ignored_resiliently(
  graph: Graph,
  stretch: Stretch,
  retired: [Int],
  same: [Int],
  protected: [Int],
) -> Bool {
  spec can_lose = all_but(graph, protected)

  proved require retired.all(index => same.has(index)) and same.all(index => retired.has(index))
  claim result

  selected: List<Size>? = spanner.select_resilient_retiring(
    graph, stretch, retired, protected,
  ) catch _ {
    none
  }

  thinned: List<Size>? = spanner.thin_resilient_retiring(
    graph, stretch, same, protected,
  ).kept catch _ {
    none
  }

  proof if selected is some(kept) { one_answer(graph, kept, stretch, can_lose, retired, same) }
  proof if thinned is some(kept) { one_answer(graph, kept, stretch, can_lose, same, retired) }
  selected == thinned
}

// A plan for one list settles the answer for any other list of the same edges.
proof fn one_answer(
  graph: Graph,
  kept: [Int],
  stretch: Stretch,
  can_lose: [Bool],
  retired: [Int],
  same: [Int],
) {
  require retired.all(index => same.has(index)) and same.all(index => retired.has(index))
  require are_edges(graph, retired), is_spanner_retiring(graph, kept, stretch, can_lose, retired)
  claim every plan: Walk {
    if is_spanner_retiring(graph, plan.edges, stretch, can_lose, same) { plan.edges == kept }
  }

  claim every refusal: CannotRetire { not refusal.is_true_of(graph, stretch, can_lose, same) }

  rule.only_one_plan_follows_the_rule(graph, kept, stretch, can_lose, same)
  rule.spanner_has_acceptable_ways(graph, kept, stretch, can_lose)
}
