# Reviews

## 2027-01-08, at 016e591
I found no wrong answer and no panic, but three inputs on which a resilient call takes minutes where seconds would do.

### What I tried
All of it went through a separate program that imports the package.
- All ten calls on 8,000 random graphs of up to 9 nodes, against a model of my own in exact fractions. They had ties, loops, parallel and required edges, lengths of 0, lengths and stretches near the largest Int, and lists with repeats. Every plan, detour, backup, weak edge, verdict and refusal agreed, including which retired edge is named.
- The ticket's six cases, README.md's three examples, an empty graph, and bad counts, ends, lengths, stretches and indexes.
- Times on lines, rings, stars, wheels, grids and complete graphs of up to half a million edges, changing one thing at a time: the lengths, or what's required, protected or retired. A few ran at once, so the times are rough.

### Bugs, worst first
Two of them use the *railway* of test/speed.stet, at stretch 2. For each i from 0 to n - 2, it has a track edge from i to i + 1 of length 10. After those, for each such i, it has a direct link from 0 to i + 1 of length 9i + 11.

1. **`thin_resilient` takes four minutes when every edge is required.**
   - Input: a railway of 100,000 stops, with every edge required and none protected.
   - Right: every edge kept, no omissions and no weak edges, in about a second at most. There's nothing to choose or list, and a graph's weak edges can be found in one pass. `thin`, `select_resilient` and `audit_resilient` each take under 15 ms here, so this isn't README.md's depot, where selecting is slow.
   - Seen: 252 s. With 50,000 stops it took 58 s, and with 25,000, 13 s. It needs no depot: with 100,000 nodes and 300,000 random required edges, it took 42 s, and `select_resilient` 34 ms.
2. **Resilient selecting and auditing take minutes even when nothing can be lost.**
   - Input: a railway of 200,000 stops, with every edge optional and protected. Call `select_resilient`, or `audit_resilient` on the track.
   - Right: the answers of `select` and `audit`, in about their time, which is 30 ms each. README.md puts the extra cost at a search for each *unprotected* edge of a detour, and there are none.
   - Seen: 104 s and 105 s. With 100,000 stops each took 26 s. Protecting only the track is as slow, and so is `select_resilient_retiring` with the direct links retired.
3. **`select_resilient` takes minutes on a modest grid if half of its lengths are 0.**
   - Input: a grid of 250 by 250 nodes, numbered by rows, at stretch 3, with nothing required or protected. For each node in turn, list its edge to the right and then its edge downward. Starting from x = 1, for each edge set x = 48271x mod 2147483647, and give it the length x mod 2.
   - Right: a plan in seconds. Lengths of 0 are allowed, and README.md gives 10 s for a grid 16 times as large. With 1 added to each length, the call takes 0.1 s.
   - Seen: 217 s, where `select` took 2.3 s. At 200 by 200 it took 65 s, and at 300 by 300 I stopped it after seven minutes. With a third of the lengths 0, it took 0.6 s.

### Known gaps, for the owner to decide
README.md or NOTES.md allows each of these, but they could hurt a user.
- **Allowing a larger stretch can get a retirement refused.** Take 0–1 10, 0–1 11, 0–2 8 and 2–1 8, all optional, and retire edge 0. `select_retiring` gives [2, 3, 1] at 6/5 and [2, 3] at 2. At 3/2 it says that "the plan needs it to meet the stretch", though its replacement of 11 would do. This is NOTES.md's second open question. In my random runs, 178 of 13,954 refusals could have been avoided by keeping other edges.
- **One long link can cost a resilient call minutes.** Take a line of 100,000 stops, with two edges of 10 between neighbors, at 3/2. `select_resilient` takes 21 ms, but 139 s after adding one edge of 1,000,000 from end to end. That's the search for each edge of a detour.
- **Retiring a required edge is only refused after the whole plan is made.** `select_resilient_retiring` took 31 s to say so, on 20,000 nodes with 100,000 random edges.
- **Running out of memory ends the caller's program.** `thin` needs 3 GB on a railway of just 20,000 stops, whose detours grow with the square of that number. `Graph.new` accepts 2^56 nodes and no edges, and `select` then stops the program.
- **An audit passes a subgraph that lacks a required edge,** since it's only about distances.
- **A caller can't always prove that it never panics.** `claim never panics` is proved for eight of the calls, but not for `thin_resilient` or `thin_resilient_retiring`. A file that says `must not panic` can't be released with even a call of `select`.

## 2027-01-08, at 50e502f
I found no wrong answer and no panic, but four inputs on which an *ordinary* call takes minutes where seconds would do. The code hasn't changed since the review above, so its bugs stand too.

### What I tried
All of it went through a separate program that imports the package.
- Times of the ordinary calls, changing just the stretch, the lengths, the retired list or the subgraph that's audited. Up to four jobs ran at once, so the times are rough.
- `thin_retiring` and `thin_resilient_retiring` on 300 shuffled graphs of 25 to 49 nodes, with depots, hubs, doubled edges, ties and huge lengths, against a model of my own that tries every loss. All 337 plans and 263 refusals agreed.
- Sixteen tasks thinning one graph, which gave the same answers as calls made in turn. Catching each kind of refusal to retire, `stet prove deps` and `stet release` all work in a caller.
- Reading the claims' definitions of a spanner, a refusal, a verdict, a backup and a weak edge, for a bad answer that they'd permit. I found none that README.md doesn't mention.

### Bugs, worst first
To *draw* x, set x = 48271x mod 2147483647, starting from x = 1 for each graph. The railway, and the order of a grid's edges, are as above. No edge is required.

1. **`audit` takes 14 minutes on a grid's minimum spanning tree.**
   - Input: a grid of 1,000 by 1,000 nodes. For each edge, draw x, and give it the length 1 + x mod 1000. Audit its minimum spanning tree, taking tied edges in order. That's the cheapest plan, so it's the obvious one to compare with a spanner.
   - Right: `:stretched`, with edge 1587281 growing from 516 to 1665872, in seconds. A plain Python script of mine finds that in 7 s. SPEC.md offers to audit any subgraph, and selecting from this grid at stretch 3 and auditing that plan take 9 s together.
   - Seen: that answer, after 864 s. At 500 by 500 it took 49 s, where README.md's table has 0.1 s for auditing a spanner. README.md does warn of "a huge stretch on a large sparse graph", but an audit is given no stretch, and its user can't know the answer beforehand.
2. **`select` takes minutes on a network with one depot, if trips may only grow by 5% or 10%.**
   - Input: a railway of 200,000 stops, at 21/20.
   - Right: the track and 18 direct links, in seconds at most. It takes 40 ms at 11/10. This is none of README.md's slow cases, since the graph is sparse and has only one hub, and README.md names depots among the networks whose time is tested.
   - Seen: 221 s.
   - It needn't be a line. Take a grid of 300 by 300 with every length 100, and then link node 0 to each other node by the straight distance, rounded down. That took 31 ms at 3/2, and 277 s at 11/10, to keep just 58 more edges.
3. **`select` takes over ten minutes on 300,000 edges of length 0.**
   - Input: 100,000 nodes, at stretch 3. For each edge, draw x for its `from` and then for its `to`, and take each mod 100,000. Every length is 0, as it might be for links that cost nothing.
   - Right: a spanning forest of 99,765 edges, since any detour is acceptable. Python finds it in 0.4 s, and with every length 1, `select` takes 1 s. The stretch is modest, and no edge is long.
   - Seen: I stopped it after 600 s. With 25,000 nodes and 75,000 edges it took 13 s. This is like the third bug above, but needs no resilient call.
4. **Retiring edges that the plan already omits makes `select` 50 times slower.**
   - Input: 1,000,000 nodes, at stretch 2. First comes 0–1 1. Then each node v from 2 up has an edge from v mod 2, of length 1 if v < 40,002, and otherwise 100. Last come 20,000 edges of length 3, from each even v from 2 to 40,000 to v + 1. Retire those 20,000.
   - Right: the plan of `select`, which omits them all, in about its time of 1.9 s. README.md says that "a retired edge costs about as much as any other omitted one".
   - Seen: 103 s. The graph has two hubs, which the owner has excused, so this one matters least. But it's only slow with the list.

### Known gaps, for the owner to decide
- **A resilient call can refuse to swap a worn link for an identical new one.** Take two nodes with 0–1 10 twice, and retire edge 0. `select_resilient_retiring` says that "the plan needs it to meet the stretch", even at the largest stretch, since the retired link still counts as a spare in the full graph. Yet the network is as good as it was with the worn link alone, which is accepted and called weak. This bears on NOTES.md's first open question.
- **A depot slows `select_resilient` even when nearly all of its links are omitted.** README.md only warns of one whose links are all kept. Take the first bug's grid at 141 by 141, and link node 0 to each other node, drawing the length 1,000,000,000 + x mod 1000. At 3/2 it took 33 s, where `select` took 30 ms, and twice the nodes take four times as long.
- **Repeats in an audit's list slow its searches.** The first bug's audit at 200 by 200 took 1.5 s, and 20 s with the list given 100 times over. A user could get such a list by joining many routes.
