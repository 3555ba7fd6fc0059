# Notes

## Open questions
None.

## Rules that must always hold
1. A node that I'm reading stays mine to read: its slot is never reused while any reader's span overlaps its lifetime, whoever retired it, and whether or not they've left.
2. A sweep frees every candidate whose lifetime overlaps no reader's span. Where calls don't overlap, a full sweep's candidates are all the retired nodes, whether their members are idle, asleep in a `read`, stopped between calls or gone. An ordinary sweep's are all but those that another member has retired and no sweep has looked at.
3. No slot is freed twice or given out twice, and none is lost beyond what rule 8 allows, however many members leave and sweep for each other at once: live, retired and free slots add up to the capacity.
4. A stale handle is always rejected.
5. A reader that falls asleep holds back only the nodes that were alive during its span. Newer ones keep being recycled, so garbage stays small.
6. The sorted list behaves as a set, however many threads use it at once.
7. Joining, leaving, sweeping and failing to allocate are cheap to repeat. Their time doesn't grow with the capacity, or with the number of nodes held back by readers that are still in the same `read`. A node may cost some work when it's first swept, and again each time a reader that held it ends its `read`. A group's time may grow with its size.
8. No call on the pool waits for a stalled member, and one that's stopped counts as stalled for good. Wherever it stands, it keeps only its seat, what its span holds back, the slots of the node or group that it's making, and `batch + threads + 256` more. One that's between calls keeps only its seat and its span. No node is freed early or twice on its account.
9. Where calls don't overlap, allocating a node fails only if every slot is live, held back by a span, or out of generations. A group fails only if it's larger than the number of slots that are free or that a full sweep would free.
10. A report changes nothing, needs no seat, and never fails or waits. It's exact where calls don't overlap.
11. README.md's formulas give enough slots when they're followed word for word, however the members are spread over threads and tasks. The one for overlapping calls needn't cover a chain of stalls, in which one stalled member hands extra nodes to another that then stalls too.
12. Unless it's stopped, a group makes all of its nodes, each with the values that it was given, or makes none. If it fails, the slots that were free are still free, and so are those that its sweep freed.
13. A group that's larger than the capacity never takes a free slot, even for a moment. It still makes its full sweep before it fails.

## Other rules
- A slot that has used its last generation stays retired for good, since rule 4 outranks rule 2. That takes 2^42 reuses of one slot in a pool of a million.
- A group that loses a race for the last free slots puts back those that it took, and that uses a generation of each. So one that was in its last stays retired, since rule 3 outranks rule 12.
- A stack of orphans counts its changes in as many bits as a slot has for its generations, and that count does start over. To be fooled, a member would have to stall for an exact multiple of 2^42 changes in a pool of a million, and wake with the same slot on top.
- A handle is stale once its node is retired, and not just once its slot is freed. A reader that already has the node keeps it until it stops reading.
- Using the right pool and the right `Ram` is the caller's duty, so that the package needs no grants and handles keep their bits.
- A member that panics or is stopped by a limit doesn't leave, since it may have left the structure half changed. Each one costs a seat for good, and after `threads` of them, every `join` fails.
- The epoch advances once at every sweep, ordinary or full, and whenever a member has made a batch of nodes since it last advanced it, even partway through a group.
- A member sweeps as it leaves, even by a failure.
- A member sweeps when it has retired a batch since its own last sweep, ordinary or full. Another member's full sweep doesn't put that off.
- `allocate` takes another thread's free slot, and then makes a full sweep, before it fails with `Full`. It looks again if another thread freed slots while it was looking, but doesn't wait for another's sweep to finish.
- A group with the wrong number of values for any node panics before it takes a slot or sweeps, even if it wouldn't have fit.
- A member's own span holds slots back like any other, so `allocate` can fail inside one `read` and succeed in the next.
- A span lasts until its outermost `read` ends. A `read` inside another shares it, even one that fails, and so do threads that a `read` lends its reader to.
- A census that's taken while threads work counts each slot once, but not all at the same moment.
- A sorted list takes one slot for its head. Inserting a key that's already there needs no slot.
- A traversal of the list visits each key that's there throughout, once and in order. It may or may not visit one that's inserted or removed meanwhile.
- A list's call starts a new span for each try, and a traversal for each key, unless it's made inside another `read`.
