# Notes

## Open questions
- **When are required edges accepted?** SPEC.md doesn't say. They're accepted before any optional edge, whatever their length, since they'll be there anyway and can serve as detours. Taking each at its place in the order would keep edges that nobody needs.
- **Which detour is reported?** The shortest one in the finished spanner, since that's the trip that people will make. It may use edges that were accepted after the omission, and is never longer than the detour that justified it.
- **Must networks with several large hubs be fast?** SPEC.md sets no speed. Today, an edge whose detour passes through two hubs can cost a look at every edge of one of them, so time grows with the square of the size. README.md has an example. The alternative is a second kind of search that stores distances to the hubs, with more memory and a proof of its own.

## What must always hold
1. No trip grows by more than the factor that I allowed, with no rounding or overflow in the comparison.
2. Nodes that were connected stay connected.
3. An edge that I required is never dropped.
4. Edges are considered from shortest to longest, and an optional one is kept if and only if those accepted before it offered no acceptable detour.
5. Every edge that's left out is reported once, with a real detour over kept edges, at its true length and with no node twice.
6. An audit neither hides nor exaggerates the worst stretch, and tells me if nodes were cut apart.
7. No graph or stretch that I give makes a call panic or run forever, so long as it fits in memory.

## Other rules
- If several trips tie for the worst stretch, or several detours for the shortest, one of them is reported. The same input always gives the same one.
- An audit is only about distances, so it doesn't object if a required edge is missing.
