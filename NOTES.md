# Notes

## Open questions
- What should happen when a retired edge can't be spared? You asked that it be left out, but that breaks rule 3 if it's required, rules 2 and 5 if nothing else joins its ends, and rule 1 or 9 if its detour or a backup is too long. Those rules come first, so for just those lists the call fails and names the edge. It could instead keep that edge, or measure the stretch against the graph without the retired edges.
- Should a plan keep extra edges to give a retired one its detour? Today it doesn't, since the others take their turns as if the retired ones weren't there. So a list can be refused though another choice of edges would do. At 3/2, with parallel edges of 10, 12 and a required one of 16, retiring the 10 is refused, because the 12 is omitted for the 16. Requiring the 12 mends that.

## What must always hold
1. No trip grows by more than the factor that I allowed, with no rounding or overflow in the comparison.
2. Nodes that were connected stay connected.
3. An edge that I required is never dropped.
4. Edges are considered from shortest to longest, and an optional one that isn't retired is kept if and only if those accepted before it offered no acceptable detour.
5. Every edge that's left out is reported once, with a real detour over kept edges, at its true length and with no node twice.
6. An audit neither hides nor exaggerates the worst stretch, and tells me if nodes were cut apart.
7. No graph or stretch that I give makes a call panic or run forever, so long as it fits in memory.
8. Making a graph fails exactly when its count, an end or a length is bad, and the failure names something that's really wrong.
9. In a resilient spanner, with nothing lost or after any one loss, no trip exceeds the stretch times its distance in the full graph after that loss, and nodes connected there stay connected. A loss takes one unprotected edge out of both the full graph and the kept edges.
10. Resilient selecting goes in the order of rule 4, and omits an optional edge that isn't retired if and only if those accepted before it offer an acceptable detour with nothing lost, and also after each possible loss.
11. Every backup is a real route that avoids its lost edge.
12. A resilient audit neither hides nor exaggerates the worst that one loss can do.
13. No plan has an edge that I retired.
14. With nothing retired, every answer is that of the call that takes no such list.
15. Selecting and thinning keep the same edges for the same list of retired edges, whatever its order or repeats.

Rules 1 to 3, 5 and 7 cover the resilient calls too. Rules 1 to 3, 5, 7, 9 and 11 cover plans that retire edges, and are about the whole graph, with the retired edges in it.

## Other rules
- If several trips tie for the worst stretch, or several detours for the shortest, one of them is reported. The same input always gives the same one.
- If several losses tie for the worst, a resilient audit names one of them, and always the same one for the same input. It names none if the subgraph is as bad with nothing lost.
- If several retired edges can't be spared, the failure names the first in the order of their turns: required ones as they were given, and then the others from shortest to longest. An index that isn't an edge's is reported in preference to any of them.
- An audit is only about distances, so it doesn't object if a required edge is missing.
- Decided by the owner: required edges are accepted before any optional edge, whatever their length.
- Decided by the owner: the detour that's reported is the shortest in the finished spanner, so it may use edges that were accepted after the omission.
- Decided by the owner: networks with several large hubs needn't be faster than they are. README.md lists them among the slow cases.
- Decided by the owner: protection is a list of indexes, and isn't marked on the edge.
