# Notes

## What must always hold
A *loss* takes one unprotected edge out of both the full graph and the kept edges. "Whatever is lost" means with nothing lost and, for a resilient call, also after any one loss. The full graph includes any retired edges.

1. Whatever is lost, no trip exceeds the stretch times its distance in the full graph, with no rounding or overflow in the comparison, and nodes that are connected there stay connected.
2. A plan has every required edge, and no retired one.
3. Required edges are accepted first, and the others are considered from shortest to longest. One that isn't retired is left out if and only if those accepted before it offer an acceptable detour, whatever is lost.
4. Every edge that's left out is reported once. Its detour and any backups are real routes over kept edges, at their true lengths and with no node twice, and each backup avoids its lost edge.
5. An audit neither hides nor exaggerates the worst stretch, whatever is lost, and says if nodes are cut apart.
6. Selecting and thinning keep the same edges for the same retired ones, whatever the list's order or repeats. An empty list gives the same answer as no list.
7. Making a graph fails exactly when its count, an end or a length is bad, and the failure names something that's really wrong.
8. No input makes a call panic or run forever, so long as it fits in memory.

## Other rules
- If several trips or losses tie for the worst, or several detours for the shortest, one of them is reported. The same input always gives the same one.
- If several retired edges can't be spared, the failure names the first in the order of their turns: required ones as they were given, and then the others from shortest to longest. An index that isn't an edge's is reported in preference to any of them.
- Each of these takes at most 10 s on one core, at the size that README.md gives for it, in any order or direction of the edges: selecting with one depot at a tight stretch, auditing a tree or one with a few more edges, selecting when lengths are 0, resilient thinning when every edge is required, and resilient selecting and auditing when the detours are protected. The limit doesn't cover a graph that's as slow without its lengths of 0.
