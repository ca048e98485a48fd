// Thins a weighted graph into a spanner: a subset of its edges in which no trip grows by more than
// a chosen factor.

pub module

must not panic
must terminate
must be proved

import ./src/audits
import ./src/backups
import ./src/detours
import ./src/graphs { are_edges }
import ./src/greedy
import ./src/losses { Unprotected, all_but, is_possible }
import ./src/promises { is_resilient, is_spanner, stays_connected }
import ./src/resilient_audits
import ./src/routers
import ./src/rule
import ./src/stretches
import ./src/weak

pub type Edge = graphs.Edge
pub type Graph = graphs.Graph
pub type GraphError = graphs.GraphError
pub type BadEnd = graphs.BadEnd
pub type Stretch = stretches.Stretch
pub type BadStretch = stretches.BadStretch
pub type Route = routers.Route
pub type Omission = detours.Omission
pub type Audit = audits.Audit
pub type Trip = audits.Trip
pub type NoSuchEdge = graphs.NoSuchEdge
pub type CannotRetire = greedy.CannotRetire
pub type Backup = backups.Backup
pub type ResilientOmission = backups.ResilientOmission
pub type ResilientAudit = resilient_audits.ResilientAudit

// Each of the graph's edges is in exactly one of these lists. `kept` is in the order that `select`
// gives, and `omissions` is in the graph's order.
pub data Spanner { kept: List<Size>, omissions: List<Omission> }

// The same for a spanner that survives a loss. `weak_edges` has the unprotected edges whose loss
// separates their ends even in the full graph, in the graph's order. No plan can back those up.
pub data ResilientSpanner {
  kept: List<Size>,
  omissions: List<ResilientOmission>,
  weak_edges: List<Size>,
}

// What's promised of the edges that are kept by the ordinary calls, where nothing can be lost.
pub spec fn is_greedy_spanner(graph: Graph, kept: [Int], stretch: Stretch) -> Bool {
  is_resilient_spanner(graph, kept, stretch, [])
}

// What's promised of the edges that are kept, with nothing lost and after each possible loss.
pub spec fn is_resilient_spanner(
  graph: Graph,
  kept: [Int],
  stretch: Stretch,
  can_lose: [Bool],
) -> Bool {
  is_spanner_retiring(graph, kept, stretch, can_lose, [])
}

// The same when some edges are retired. Trips are still compared with those in the whole graph.
pub spec fn is_spanner_retiring(
  graph: Graph,
  kept: [Int],
  stretch: Stretch,
  can_lose: [Bool],
  retired: [Int],
) -> Bool {
  // No trip grows by more than the stretch, and connected nodes stay connected.
  is_resilient(graph, kept, stretch, can_lose)
    and (every lost: Size? {
      if is_possible(can_lose, lost) { stays_connected(graph, kept, lost) }
    })
    // Required edges always remain.
    and (every index, edge in graph.edges {
      if edge.is_required { kept.has(index) }
    })
    // Retired edges never do.
    and (every index in retired { not kept.has(index) })
    // An optional edge is kept only if those accepted before it offered no acceptable detour.
    and rule.is_in_order(graph, kept)
    and rule.has_no_needless_edge(graph, kept, stretch, can_lose)
    // And unless it's retired, it's left out only if they did offer one.
    and rule.has_no_early_omission(graph, kept, stretch, can_lose, retired)
}

// Thins a graph, and finds the shortest detour for each edge that's left out. On a large graph the
// detours can take most of the time and memory, so call `select` if you don't need them.
pub fn thin(graph: Graph, stretch: Stretch) -> Spanner {
  claim never panics
  claim terminates
  claim is_greedy_spanner(graph, result.kept, stretch)

  // Each edge that's left out has its shortest detour reported, and that's within the stretch.
  claim detours.explains(graph, result.kept, result.omissions)
  claim every omission in result.omissions {
    omission.detour.length * stretch.denominator
      <= graph.edges[omission.edge].length * stretch.numerator
  }

  thin_retiring(graph, stretch, retired: []) catch _ { never }
}

// Keeps the edges that `select_retiring` does, and fails when it does. Each retired edge is among
// the omissions, with its detour.
pub fn thin_retiring(graph: Graph, stretch: Stretch, retired: [Int]) -> Spanner
    fails NoSuchEdge | CannotRetire {
  claim never panics
  claim terminates
  claim (fails NoSuchEdge) == not are_edges(graph, retired)
  claim if fails NoSuchEdge(error) { error.is_true_of(graph, retired) }
  claim if fails CannotRetire(error) { error.is_true_of(graph, stretch, [], retired) }
  claim if succeeds {
    is_spanner_retiring(graph, result.kept, stretch, [], retired)
  }

  claim if succeeds {
    detours.explains(graph, result.kept, result.omissions) and every omission in result.omissions {
      omission.detour.length * stretch.denominator
        <= graph.edges[omission.edge].length * stretch.numerator
    }
  }

  kept = select_retiring(graph, stretch, retired)
  proof promises.spanner_covers_its_edges(graph, kept, stretch.numerator, stretch.denominator, none)
  Spanner { kept, omissions: detours.omissions(graph, kept) }
}

// Returns the indexes of the edges to keep, in the order that they were accepted: the required ones
// as they were given, and then the others from shortest to longest, with ties as they were given.
pub fn select(graph: Graph, stretch: Stretch) -> List<Size> {
  claim never panics
  claim terminates
  claim is_greedy_spanner(graph, result, stretch)

  select_retiring(graph, stretch, retired: []) catch _ { never }
}

// Like `select`, but leaves out the `retired` edges, whose indexes may be in any order and may
// repeat. The others take their turns as if those weren't there. It fails if a retired edge is
// required, or if the finished plan has no acceptable detour for one.
pub fn select_retiring(graph: Graph, stretch: Stretch, retired: [Int]) -> List<Size>
    fails NoSuchEdge | CannotRetire {
  claim never panics
  claim terminates
  claim (fails NoSuchEdge) == not are_edges(graph, retired)
  claim if fails NoSuchEdge(error) { error.is_true_of(graph, retired) }
  claim if fails CannotRetire(error) { error.is_true_of(graph, stretch, [], retired) }
  claim if succeeds { is_spanner_retiring(graph, result, stretch, [], retired) }

  graphs.check_indexes(graph, retired)
  kept = greedy.select(graph, stretch, losses.no_edges, retired)
  proof rule.acceptable_ways_make_a_spanner(graph, kept, stretch, [])
  kept
}

// Finds the worst stretch between any two nodes if only these edges are kept. The indexes may be in
// any order, and may repeat.
pub fn audit(graph: Graph, kept: [Int]) -> Audit fails NoSuchEdge {
  claim never panics
  claim terminates
  claim succeeds == are_edges(graph, kept)
  claim if fails error { error.is_true_of(graph, kept) }
  claim if succeeds { result.is_true_of(graph, kept) }

  // A subgraph passes for just those stretches that every trip stays within.
  claim if succeeds {
    every stretch: Stretch {
      result.is_within(stretch)
        == is_spanner(graph, kept, stretch.numerator, stretch.denominator, none)
    }
  } by {
    audits.verdict_decides(graph, kept, result, stretch)
  }

  audits.audit(graph, kept)
}

// Keeps the edges that `select_resilient` does, and finds the detour and the backups of each one
// that's left out. A detour of n edges has up to n backups, so they can take a lot of memory.
pub fn thin_resilient(graph: Graph, stretch: Stretch, protected: [Int] = []) -> ResilientSpanner
    fails NoSuchEdge {
  claim never panics
  claim terminates
  claim succeeds == are_edges(graph, protected)
  claim if fails error { error.is_true_of(graph, protected) }
  claim if succeeds {
    is_resilient_spanner(graph, result.kept, stretch, all_but(graph, protected))
  }

  // Each edge that's left out has its shortest detour and backups, and they're within the stretch.
  claim if succeeds {
    backups.explains(graph, result.kept, all_but(graph, protected), result.omissions)
      and every omission in result.omissions { backups.is_acceptable(graph, stretch, omission) }
  }

  claim if succeeds {
    weak.are_the_weak_edges(graph, all_but(graph, protected), result.weak_edges)
  }

  thin_resilient_retiring(graph, stretch, [], protected) catch CannotRetire(_) { never }
}

// Keeps the edges that `select_resilient_retiring` does, and fails when it does. Each retired edge
// is among the omissions, with its detour and backups. Weak edges are those of the whole graph.
pub fn thin_resilient_retiring(
  graph: Graph,
  stretch: Stretch,
  retired: [Int],
  protected: [Int] = [],
) -> ResilientSpanner fails NoSuchEdge | CannotRetire {
  spec can_lose = all_but(graph, protected)

  claim never panics
  claim terminates
  claim (fails NoSuchEdge) == not (are_edges(graph, retired) and are_edges(graph, protected))
  claim if fails NoSuchEdge(error) {
    error.is_true_of(graph, retired) or error.is_true_of(graph, protected)
  }

  claim if fails CannotRetire(error) { error.is_true_of(graph, stretch, can_lose, retired) }
  claim if succeeds {
    is_spanner_retiring(graph, result.kept, stretch, can_lose, retired)
  }

  claim if succeeds {
    backups.explains(graph, result.kept, can_lose, result.omissions)
      and every omission in result.omissions { backups.is_acceptable(graph, stretch, omission) }
  }

  claim if succeeds { weak.are_the_weak_edges(graph, can_lose, result.weak_edges) }

  kept = select_resilient_retiring(graph, stretch, retired, protected)
  unprotected = Unprotected.new(graph, protected)
  omissions = backups.omissions(graph, kept, unprotected)
  proof backups.routes_are_acceptable(graph, kept, stretch, can_lose, omissions)
  ResilientSpanner { kept, omissions, weak_edges: weak.weak_edges(graph, kept, unprotected) }
}

// Like `select`, but the stretch is also met after the loss of any one edge. `protected` has the
// indexes of the edges that are never lost, in any order.
pub fn select_resilient(graph: Graph, stretch: Stretch, protected: [Int] = []) -> List<Size>
    fails NoSuchEdge {
  claim never panics
  claim terminates
  claim succeeds == are_edges(graph, protected)
  claim if fails error { error.is_true_of(graph, protected) }
  claim if succeeds {
    is_resilient_spanner(graph, result, stretch, all_but(graph, protected))
  }

  select_resilient_retiring(graph, stretch, [], protected) catch CannotRetire(_) { never }
}

// Like `select_retiring`, but the stretch is also met after the loss of any one unprotected edge.
// So it also fails if some loss would leave a retired edge with no acceptable detour.
pub fn select_resilient_retiring(
  graph: Graph,
  stretch: Stretch,
  retired: [Int],
  protected: [Int] = [],
) -> List<Size> fails NoSuchEdge | CannotRetire {
  spec can_lose = all_but(graph, protected)

  claim never panics
  claim terminates
  claim (fails NoSuchEdge) == not (are_edges(graph, retired) and are_edges(graph, protected))
  claim if fails NoSuchEdge(error) {
    error.is_true_of(graph, retired) or error.is_true_of(graph, protected)
  }

  claim if fails CannotRetire(error) { error.is_true_of(graph, stretch, can_lose, retired) }
  claim if succeeds {
    is_spanner_retiring(graph, result, stretch, can_lose, retired)
  }

  graphs.check_indexes(graph, retired)
  unprotected = Unprotected.new(graph, protected)
  kept = greedy.select(graph, stretch, unprotected, retired)
  proof rule.acceptable_ways_make_a_spanner(graph, kept, stretch, can_lose)
  kept
}

// Like `audit`, but finds the worst verdict over no loss and the loss of each edge that isn't
// protected.
pub fn audit_resilient(graph: Graph, kept: [Int], protected: [Int] = []) -> ResilientAudit
    fails NoSuchEdge {
  claim never panics
  claim terminates
  claim succeeds == (are_edges(graph, kept) and are_edges(graph, protected))
  claim if fails error {
    error.is_true_of(graph, kept) or error.is_true_of(graph, protected)
  }

  claim if succeeds { result.is_true_of(graph, kept, all_but(graph, protected)) }

  // A subgraph passes for just those stretches that every trip stays within, whatever is lost.
  claim if succeeds {
    every stretch: Stretch {
      result.is_within(stretch) == is_resilient(graph, kept, stretch, all_but(graph, protected))
    }
  } by {
    resilient_audits.verdict_decides(graph, kept, all_but(graph, protected), result, stretch)
  }

  resilient_audits.audit(graph, kept, Unprotected.new(graph, protected))
}
