// Finds another way round each omitted edge, for each loss that would break its detour.

import ./detours { Omission, Subgraph, is_detour }
import ./graphs { Graph, are_edges }
import ./losses { Unprotected, is_possible, survivors }
import ./promises { is_resilient, stays_connected }
import ./routers { Route }
import ./routes
import ./stretches { Stretch }

part proofs/backups

// A shortest route from an omitted edge's `from` to its `to`, over the kept edges other than
// `lost`.
pub data Backup { lost: Size, route: Route }

// An omission, with a backup for each unprotected edge of its detour, in the detour's order.
pub data ResilientOmission { edge: Size, detour: Route, backups: List<Backup> }

// Where a backup is in a list of omissions.
type Slot { omission: Size, backup: Size }

// Whether the omissions and their detours are as an ordinary spanner's would be, and each has the
// right backups.
pub spec fn explains(
  graph: Graph,
  kept: [Int],
  can_lose: [Bool],
  omissions: [ResilientOmission],
) -> Bool {
  detours.explains(graph, kept, omissions.map(omission => without_backups(omission)))
    and every omission in omissions {
      names_each_loss(omission, can_lose)
        and every backup in omission.backups { is_backup(graph, kept, omission.edge, backup) }
    }
}

spec fn without_backups(omission: ResilientOmission) -> Omission {
  Omission { edge: omission.edge, detour: omission.detour }
}

spec fn names_each_loss(omission: ResilientOmission, can_lose: [Bool]) -> Bool {
  wanted = omission.detour.edges.filter(index => is_possible(can_lose, index))
  omission.backups.size == wanted.size
    and every i, backup in omission.backups { backup.lost == wanted[i] }
}

// Whether this is the shortest way round an edge once a kept one is lost.
spec fn is_backup(graph: Graph, kept: [Int], index: Int, backup: Backup) -> Bool {
  kept.has(backup.lost) and is_detour(graph, survivors(kept, backup.lost), index, backup.route)
}

// Whether an omission's detour and all of its backups are within the stretch.
pub spec fn is_acceptable(graph: Graph, stretch: Stretch, omission: ResilientOmission) -> Bool {
  graph.edges.get(omission.edge) is some(edge)
    and omission.detour.length * stretch.denominator <= edge.length * stretch.numerator
    and every backup in omission.backups {
      backup.route.length * stretch.denominator <= edge.length * stretch.numerator
    }
}

// The edges that a resilient spanner leaves out, in the order that they were given.
pub fn omissions(graph: Graph, kept: [Size], unprotected: Unprotected) -> List<ResilientOmission> {
  spec can_lose = unprotected.can_lose()

  proved require are_edges(graph, kept)
  proved require every lost: Size? {
    if is_possible(can_lose, lost) { stays_connected(graph, kept, lost) }
  }

  claim explains(graph, kept, can_lose, result)

  proof promises.ends_stay_connected(graph, kept, none)
  plain = detours.omissions(graph, kept)
  prove every omission in plain {
    every index in omission.detour.edges { kept.has(index) }
  } by {
    edge = graph.edges[omission.edge]
    routes.route_is_usable(graph, kept, omission.detour.edges, edge.from, edge.to)
  }

  var found = plain.map(omission => with_blank_backups(omission, unprotected))
  spec blank = found
  prove every omission in blank {
    every backup in omission.backups {
      kept.has(backup.lost) and is_possible(can_lose, backup.lost)
    }
  }

  var subgraph = Subgraph.new(graph, kept)
  slots = search_order(found, subgraph.starts)
  for done, slot in slots {
    // Only the backups' routes change.
    invariant found.size == blank.size
      and every i, omission in found { is_alike(omission, blank[i]) }
    invariant every filled in slots[..done] {
      is_backup(
        graph,
        kept,
        found[filled.omission].edge,
        found[filled.omission].backups[filled.backup],
      )
    }

    edit omission = found[slot.omission]
    lost = omission.backups[slot.backup].lost
    proof promises.ends_stay_connected(graph, kept, lost)
    route =
      detours.detour(edit subgraph.router, omission.edge, subgraph.starts[omission.edge], lost)
    omission.backups[slot.backup].route = route
  }

  prove found.map(omission => without_backups(omission)) == plain
  found
}

fn with_blank_backups(omission: Omission, unprotected: Unprotected) -> ResilientOmission {
  claim without_backups(result) == omission and names_each_loss(result, unprotected.can_lose())

  backups = omission.detour.edges
    .filter(index => unprotected.has(index))
    .map(lost => Backup { lost, route: Route { edges: [], length: 0 } })
  ResilientOmission { edge: omission.edge, detour: omission.detour, backups }
}

// Every backup's slot. Those with the same start and loss are together, so they can share a
// search.
fn search_order(found: [ResilientOmission], starts: [Size]) -> List<Slot> {
  proved require every omission in found { omission.edge < starts.size }
  claim every slot in result { is_in(found, slot) }
  claim every omission in 0..found.size {
    every backup in 0..found[omission].backups.size { result.has(Slot { omission, backup }) }
  }

  var slots = List<Slot>()
  for omission in 0..found.size {
    for backup in 0..found[omission].backups.size { slots.push(Slot { omission, backup }) }
  }

  slots.sort_by_int(slot => found[slot.omission].backups[slot.backup].lost)
  slots.sort_by_int(slot => starts[found[slot.omission].edge])
  slots
}
