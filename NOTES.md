# Notes

## Open questions
None.

## What must always hold
1. No trip grows by more than the factor that I allowed, with no rounding or overflow in the comparison.
2. Nodes that were connected stay connected.
3. An edge that I required is never dropped.
4. Edges are considered from shortest to longest, and an optional one is kept if and only if those accepted before it offered no acceptable detour.
5. Every edge that's left out is reported once, with a real detour over kept edges, at its true length and with no node twice.
6. An audit neither hides nor exaggerates the worst stretch, and tells me if nodes were cut apart.
7. No graph or stretch that I give makes a call panic or run forever, so long as it fits in memory.
8. Making a graph fails exactly when its count, an end or a length is bad, and the failure names something that's really wrong.

## Other rules
- If several trips tie for the worst stretch, or several detours for the shortest, one of them is reported. The same input always gives the same one.
- An audit is only about distances, so it doesn't object if a required edge is missing.
- Decided by the owner: required edges are accepted before any optional edge, whatever their length.
- Decided by the owner: the detour that's reported is the shortest in the finished spanner, so it may use edges that were accepted after the omission.
- Decided by the owner: networks with several large hubs needn't be faster than they are. README.md lists them among the slow cases.
