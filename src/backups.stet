// Finds another way round each omitted edge, for each loss that would break its detour.

import ./detours { Omission, Subgraph }
import ./graphs { Graph }
import ./losses { exposed }
import ./routers { Route }

// A shortest route from an omitted edge's `from` to its `to`, over the kept edges other than
// `lost`.
pub data Backup { lost: Size, route: Route }

// An omission, with a backup for each unprotected edge of its detour, in the detour's order.
pub data ResilientOmission { edge: Size, detour: Route, backups: List<Backup> }

// Where a backup is in a list of omissions.
type Place { omission: Size, backup: Size }

// The edges that a resilient spanner leaves out, in the order that they were given.
pub fn omissions(graph: Graph, kept: [Size], can_lose: [Bool]) -> List<ResilientOmission> {
  var found = detours.omissions(graph, kept).map(omission => with_blank_backups(omission, can_lose))
  var subgraph = Subgraph.new(graph, kept)
  for place in search_order(found, subgraph.starts) {
    edit omission = found[place.omission]
    lost = omission.backups[place.backup].lost
    route =
      detours.detour(edit subgraph.router, omission.edge, subgraph.starts[omission.edge], lost)
    omission.backups[place.backup].route = route
  }

  found
}

fn with_blank_backups(omission: Omission, can_lose: [Bool]) -> ResilientOmission {
  backups = exposed(omission.detour.edges, can_lose)
    .map(lost => Backup { lost, route: Route { edges: [], length: 0 } })
  ResilientOmission { edge: omission.edge, detour: omission.detour, backups }
}

// Every backup's place. Those with the same start and loss are together, so they can share a
// search.
fn search_order(found: [ResilientOmission], starts: [Size]) -> List<Place> {
  var places = List<Place>()
  for omission in 0..found.size {
    for backup in 0..found[omission].backups.size { places.push(Place { omission, backup }) }
  }

  places.sort_by_int(place => found[place.omission].backups[place.backup].lost)
  places.sort_by_int(place => starts[found[place.omission].edge])
  places
}
