# Notes

## Open questions
None.

## Rules that must always hold
1. A node that I'm reading stays mine to read. Its slot is never reused while any reader's span overlaps its lifetime, whoever retired it, and whether they've since left, stalled or been stopped.
2. A sweep frees every candidate whose lifetime overlaps no reader's span. Where calls don't overlap, a full sweep's candidates are all the retired nodes, whatever has become of their members, and an ordinary sweep's are all but those in other members' batches. So allocating then fails only if too few slots are free after a full sweep, when the rest are live, held back by a span, or out of generations.
3. No slot is freed twice or given out twice, and none is lost beyond what rule 7 allows, however many members leave and sweep for each other at once. Live, retired and free slots add up to the capacity.
4. A stale handle is always rejected.
5. Garbage stays small. A reader that falls asleep holds back only the nodes that were alive during its span, and newer ones keep being recycled. README.md's formulas give enough slots when they're followed word for word, however the members are spread over threads and tasks, though they needn't cover a chain of stalls.
6. Joining, leaving, sweeping and failing to allocate are cheap to repeat. Their time doesn't grow with the capacity, or with the number of nodes held back by readers that are still in the same `read`. A node may cost some work when it's first swept, and again each time a reader that held it ends its `read`. A group's time may grow with its size.
7. No call on the pool waits for a stalled member, and one that's stopped counts as stalled for good. Wherever it stands, it keeps only its seat, what its span holds back, the slots of the node or group that it's making, and `batch + threads + 256` more. One that's between calls keeps only its seat and its span.
8. Unless it's stopped, a group makes all of its nodes, each with the values that it was given, or makes none. If it fails, the slots that were free are still free, and so are those that its sweep freed. One that's larger than the capacity never takes a free slot, even for a moment, but still makes its full sweep before it fails.
9. A report changes nothing, needs no seat, and never fails or waits. It's exact where calls don't overlap.
10. The sorted list behaves as a set, however many threads use it at once.

## Other rules
- A slot that has used its last generation stays retired for good, since rule 4 outranks rule 2. That takes 2^42 reuses of one slot in a pool of a million.
- A group that loses a race for the last free slots puts back those that it took, and that uses a generation of each. So one that was in its last stays retired, since rule 3 outranks rule 8.
- A stack of held nodes counts its changes in as many bits as a slot has for its generations, and that count does start over. To be fooled, a member would have to stall for an exact multiple of 2^42 changes in a pool of a million, and wake with the same slot on top.
- The epoch advances once at every sweep, ordinary or full, and whenever a member has made a batch of nodes since it last advanced it, even partway through a group.
- A member sweeps when it has retired a batch since its own last sweep, ordinary or full. Another member's full sweep doesn't put that off.
- A member sweeps and leaves even if its work fails. One that panics or is stopped by a limit doesn't, since it may have left the structure half changed.
- `allocate` takes another thread's free slot before it sweeps. After its sweep, it looks again if another thread freed slots while it was looking, but doesn't wait for another's sweep to finish.
- A group with the wrong number of values for any node panics before it takes a slot or sweeps, even if it wouldn't have fit.
- A member's own span holds slots back like any other, so `allocate` can fail inside one `read` and succeed in the next.
- A span lasts until its outermost `read` ends. A `read` inside another shares it, even one that fails, and so do threads that a `read` lends its reader to.
- A census that's taken while threads work counts each slot once, but not all at the same moment.
- A reader that already has a node can use it until its `read` ends, though the handle is stale as soon as the node is retired.
- Inserting a key that's already in a sorted list needs no slot.
- A traversal of the list visits each key that's there throughout, once and in order. It may or may not visit one that's inserted or removed meanwhile.
- A list's call starts a new span for each try, and a traversal for each key, unless it's made inside another `read`.
