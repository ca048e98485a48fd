// What stays true as backups are filled in, and why they're within the stretch.

part of backups

spec fn is_in(found: [ResilientOmission], slot: Slot) -> Bool {
  slot.omission < found.size and slot.backup < found[slot.omission].backups.size
}

// Whether two omissions differ only in their backups' routes.
spec fn is_alike(a: ResilientOmission, b: ResilientOmission) -> Bool {
  a.edge == b.edge
    and a.detour == b.detour
    and a.backups.size == b.backups.size
    and every i, backup in a.backups { backup.lost == b.backups[i].lost }
}

// A shortest route is no longer than the acceptable one that a resilient spanner has.
pub proof fn routes_are_acceptable(
  graph: Graph,
  kept: [Int],
  stretch: Stretch,
  can_lose: [Bool],
  found: [ResilientOmission],
) {
  require is_resilient(graph, kept, stretch, can_lose), explains(graph, kept, can_lose, found)
  claim every i, omission in found { is_acceptable(graph, stretch, omission) } by {
    prove found.map(other => without_backups(other))[i] == without_backups(omission)
    promises.spanner_covers_its_edges(graph, kept, stretch.numerator, stretch.denominator, none)
    prove every backup in omission.backups {
      backup.route.length * stretch.denominator
        <= graph.edges[omission.edge].length * stretch.numerator
    } by {
      promises.spanner_covers_its_edges(
        graph, kept, stretch.numerator, stretch.denominator, backup.lost,
      )
    }
  }
}
