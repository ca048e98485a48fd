// Limits the time of the resilient calls when long detours are protected.

import spanner { Graph, Stretch }
import ./checks { ensure }
import ./inputs
import ./timing { patience, within }

fn check_known_answers(name: Str, railway: Graph, track: [Size], protected: [Size]) {
  kept = within(patience, "selecting with {name} protected", () => {
    spanner.select_resilient(railway, Stretch.new(2), protected)
  })

  ensure(kept == track, "more than the track is kept")
  found = within(patience, "auditing with {name} protected", () => {
    spanner.audit_resilient(railway, track, protected)
  })

  ensure(
    found.lost is none
      and found.verdict is :stretched(trip)
      and (trip.edge, trip.length, trip.detour.length) == (399_997, 1_799_993, 1_999_990),
    "the wrong trip is the worst",
  )
}

fn main() {
  railway = inputs.railway(200_000)
  track = inputs.first(199_999)
  check_known_answers("every edge", railway, track, railway.edge_indexes())
  check_known_answers("the track", railway, track, track)
}
