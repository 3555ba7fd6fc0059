# Notes

## Open questions
- **Should the formula for capacity cover a late leaver followed by a stalled adopter?** It doesn't, and README.md says so. A sweep takes a whole stack of orphans at once, so one that stalls just then can hold two reads' nodes for one seat. Covering that would take more slots, or adopting one node at a time, which would likely need a full `set` at the end of every `read`.

## Rules that must always hold
1. A node that I'm reading stays mine to read: its slot is never reused while any reader's span overlaps its lifetime, whoever retired it, and whether or not they've left.
2. A sweep frees every candidate whose lifetime overlaps no reader's span. Where calls don't overlap, that includes each node that a departed member left and no present member has adopted.
3. No slot is lost or given out twice, even when members leave and sweep at once: live, retired and free slots add up to the capacity.
4. A stale handle is always rejected.
5. A reader that falls asleep holds back only the nodes that were alive during its span. Newer ones keep being recycled, so garbage stays small.
6. The sorted list behaves as a set, however many threads use it at once.
7. Leaving is cheap. The time to join, sweep and leave doesn't grow with the number of nodes that departed members left, while the readers that hold them back are still in the same `read`. A node may cost some work when it's first left, and again each time a reader that held it ends its `read`.
8. No call on the pool waits for a stalled member.

## Other rules
- A slot that has used its last generation stays retired for good, since rule 4 outranks rule 2. That takes 2^42 reuses of one slot in a pool of a million.
- A handle is stale once its node is retired, and not just once its slot is freed. A reader that already has the node keeps it until it stops reading.
- Using the right pool and the right `Ram` is the caller's duty, so that the package needs no grants and handles keep their bits.
- A member that panics doesn't leave, since it may have left the structure half changed. Each one costs a seat for good, and after `threads` of them, every `join` fails.
- The epoch advances at every sweep, and whenever a member has made a batch of nodes since it last advanced it.
- A member sweeps as it leaves, even by a failure. Each node that's still held back is left to one of the reads that hold it, and the first sweep after that read ends adopts it.
- `allocate` takes another thread's free slot, and then sweeps, before it fails with `Full`. It looks again if another thread freed slots while it was looking. It can't free what's waiting in another member's batch, and doesn't wait for another's sweep to finish.
- A member's own span holds slots back like any other, so `allocate` can fail inside one `read` and succeed in the next.
- A span lasts until its outermost `read` ends. A `read` inside another shares it, even one that fails, and so do threads that a `read` lends its reader to.
- A census that's taken while threads work counts each slot once, but not all at the same moment.
- A sorted list takes one slot for its head. Inserting a key that's already there needs no slot.
- A traversal of the list visits each key that's there throughout, once and in order. It may or may not visit one that's inserted or removed meanwhile.
- A list's call starts a new span for each try, and a traversal for each key, unless it's made inside another `read`.
