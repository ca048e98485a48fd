# Reviews

## 2027-01-08, at 016e591
I found no wrong answer and no panic, but three inputs on which a resilient call takes minutes where seconds would do.

### What I tried
All of it went through a separate program that imports the package.
- All ten calls on 8,000 random graphs of up to 9 nodes, against a model of my own in exact fractions. They had ties, loops, parallel and required edges, lengths of 0, lengths and stretches near the largest Int, and lists with repeats. Every plan, detour, backup, weak edge, verdict and refusal agreed, including which retired edge is named.
- The ticket's six cases, README.md's three examples, an empty graph, and bad counts, ends, lengths, stretches and indexes.
- Times on lines, rings, stars, wheels, grids and complete graphs of up to half a million edges, changing one thing at a time: the lengths, or what's required, protected or retired. A few ran at once, so the times are rough.

### Bugs, worst first
Two of them use the *railway* of test/speed.stet, at stretch 2. For each i from 0 to n - 2, it has a track edge from i to i + 1 of length 10. After those, for each such i, it has a direct link from 0 to i + 1 of length 9i + 11.

1. **`thin_resilient` takes four minutes when every edge is required.**
   - Input: a railway of 100,000 stops, with every edge required and none protected.
   - Right: every edge kept, no omissions and no weak edges, in about a second at most. There's nothing to choose or list, and a graph's weak edges can be found in one pass. `thin`, `select_resilient` and `audit_resilient` each take under 15 ms here, so this isn't README.md's depot, where selecting is slow.
   - Seen: 252 s. With 50,000 stops it took 58 s, and with 25,000, 13 s. It needs no depot: with 100,000 nodes and 300,000 random required edges, it took 42 s, and `select_resilient` 34 ms.
2. **Resilient selecting and auditing take minutes even when nothing can be lost.**
   - Input: a railway of 200,000 stops, with every edge optional and protected. Call `select_resilient`, or `audit_resilient` on the track.
   - Right: the answers of `select` and `audit`, in about their time, which is 30 ms each. README.md puts the extra cost at a search for each *unprotected* edge of a detour, and there are none.
   - Seen: 104 s and 105 s. With 100,000 stops each took 26 s. Protecting only the track is as slow, and so is `select_resilient_retiring` with the direct links retired.
3. **`select_resilient` takes minutes on a modest grid if half of its lengths are 0.**
   - Input: a grid of 250 by 250 nodes, numbered by rows, at stretch 3, with nothing required or protected. For each node in turn, list its edge to the right and then its edge downward. Starting from x = 1, for each edge set x = 48271x mod 2147483647, and give it the length x mod 2.
   - Right: a plan in seconds. Lengths of 0 are allowed, and README.md gives 10 s for a grid 16 times as large. With 1 added to each length, the call takes 0.1 s.
   - Seen: 217 s, where `select` took 2.3 s. At 200 by 200 it took 65 s, and at 300 by 300 I stopped it after seven minutes. With a third of the lengths 0, it took 0.6 s.

### Known gaps, for the owner to decide
README.md or NOTES.md allows each of these, but they could hurt a user.
- **Allowing a larger stretch can get a retirement refused.** Take 0–1 10, 0–1 11, 0–2 8 and 2–1 8, all optional, and retire edge 0. `select_retiring` gives [2, 3, 1] at 6/5 and [2, 3] at 2. At 3/2 it says that "the plan needs it to meet the stretch", though its replacement of 11 would do. This is NOTES.md's second open question. In my random runs, 178 of 13,954 refusals could have been avoided by keeping other edges.
- **One long link can cost a resilient call minutes.** Take a line of 100,000 stops, with two edges of 10 between neighbors, at 3/2. `select_resilient` takes 21 ms, but 139 s after adding one edge of 1,000,000 from end to end. That's the search for each edge of a detour.
- **Retiring a required edge is only refused after the whole plan is made.** `select_resilient_retiring` took 31 s to say so, on 20,000 nodes with 100,000 random edges.
- **Running out of memory ends the caller's program.** `thin` needs 3 GB on a railway of just 20,000 stops, whose detours grow with the square of that number. `Graph.new` accepts 2^56 nodes and no edges, and `select` then stops the program.
- **An audit passes a subgraph that lacks a required edge,** since it's only about distances.
- **A caller can't always prove that it never panics.** `claim never panics` is proved for eight of the calls, but not for `thin_resilient` or `thin_resilient_retiring`. A file that says `must not panic` can't be released with even a call of `select`.
