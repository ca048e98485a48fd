# Notes

## Open questions
- Does the limit of 10 s for lengths of 0 cover a large random graph in which few lengths are 0, and the rest are uneven? It's taken not to. With 100,000 nodes, 300,000 edges, lengths up to 1,000 and under about a sixth of them 0, selecting takes 10 to 25 s. It takes as long with none, so the zeros aren't the cause. With 25,000 nodes, or with a quarter or more of them 0, it takes 2 s at most.

## What must always hold
1. No trip grows by more than the factor that I allowed, with no rounding or overflow in the comparison.
2. Nodes that were connected stay connected.
3. An edge that I required is never dropped.
4. Edges are considered from shortest to longest, and an optional one that isn't retired is kept if and only if those accepted before it offered no acceptable detour.
5. Every edge that's left out is reported once, with a real detour over kept edges, at its true length and with no node twice.
6. An audit neither hides nor exaggerates the worst stretch, and tells me if nodes were cut apart.
7. No graph or stretch that I give makes a call panic or run forever, so long as it fits in memory.
8. Making a graph fails exactly when its count, an end or a length is bad, and the failure names something that's really wrong.
9. In a resilient spanner, with nothing lost or after any one loss, no trip exceeds the stretch times its distance in the full graph after that loss, and nodes connected there stay connected. A loss takes one unprotected edge out of both the full graph and the kept edges.
10. Resilient selecting goes in the order of rule 4, and omits an optional edge that isn't retired if and only if those accepted before it offer an acceptable detour with nothing lost, and also after each possible loss.
11. Every backup is a real route that avoids its lost edge.
12. A resilient audit neither hides nor exaggerates the worst that one loss can do.
13. No plan has an edge that I retired.
14. With nothing retired, every answer is that of the call that takes no such list.
15. Selecting and thinning keep the same edges for the same list of retired edges, whatever its order or repeats.

Rules 1 to 3, 5 and 7 cover the resilient calls too. Rules 1 to 3, 5, 7, 9 and 11 cover plans that retire edges, and are about the whole graph, with the retired edges in it.

## Other rules
- If several trips tie for the worst stretch, or several detours for the shortest, one of them is reported. The same input always gives the same one.
- If several losses tie for the worst, a resilient audit names one of them, and always the same one for the same input. It names none if the subgraph is as bad with nothing lost.
- If several retired edges can't be spared, the failure names the first in the order of their turns: required ones as they were given, and then the others from shortest to longest. An index that isn't an edge's is reported in preference to any of them.
- An audit is only about distances, so it doesn't object if a required edge is missing.
- Each of these takes at most 10 s on one core, at the sizes in README.md's last table, in any order or direction of the edges: selecting with one depot at a tight stretch, auditing a tree or one with a few more edges, selecting when lengths are 0, resilient thinning when every edge is required, and resilient selecting and auditing when the detours are protected.
- Decided by the owner: required edges are accepted before any optional edge, whatever their length.
- Decided by the owner: the detour that's reported is the shortest in the finished spanner, so it may use edges that were accepted after the omission.
- Decided by the owner: networks with several large hubs needn't be faster than they are. README.md lists them among the slow cases.
- Decided by the owner: protection is a list of indexes, and isn't marked on the edge.
- Decided by the owner: a retired edge that can't be spared is refused. The stretch is still measured against the whole graph, in the resilient calls too.
- Decided by the owner: no extra edge is kept for a retired one's sake. So a list can be refused though another choice of edges would do.
