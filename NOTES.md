# Notes

## Open questions
- **What if a slot runs out of generations?** "A stale handle is always rejected" and "a sweep frees every candidate that overlaps none" can't both hold forever with handles of 64 bits. The first wins: a slot that has used its last generation stays retired for good. That takes 2^42 reuses of one slot in a pool of a million.
- **Is a handle stale once its node is retired, or only once its slot is freed?** Here it's once the node is retired. A span that's widened after a sweep has read it protects nothing that was already retired, so accepting such a handle wouldn't be safe. A reader that already has the node keeps it until it stops reading.
- **Should using the wrong pool, or the wrong `Ram`, be caught?** Neither is. Two new pools give out the same handles, so a key that's inserted through the wrong pool's member lands in another list. A pool that's used inside a second `with Ram` reads and writes the words of a pool that was made there. A random id would catch the wrong `Ram`, but every user would have to grant `Random`. Catching the wrong pool would also take bits from a handle's generation.
- **Should a member that panics leave?** It doesn't, so where a program outlives a panic, as a server does, each one costs a seat for good. After `threads` of them, every `join` fails. A `cleanup` can't name the pool's memory type or see the member's garbage, and the panic may have left a node locked. The alternative is a call that evicts a seat, with the garbage kept in shared memory.
- **Should leaving be cheap while a reader sleeps?** Each member that leaves adopts all the orphans and leaves them again, so many short joins take quadratic time: 20,000 that each retire a node that's held back take 7 s. If leaving didn't adopt, it would be quick, but short-lived members would then free no orphans until one of them swept.

## Rules that must always hold
1. A node that I'm reading stays mine to read: its slot is never reused while any reader's span overlaps its lifetime.
2. A sweep frees every candidate whose lifetime overlaps no reader's span.
3. No slot is lost or given out twice, even when threads leave: live, retired and free slots add up to the capacity.
4. A stale handle is always rejected.
5. A reader that falls asleep holds back only the nodes that were alive during its span. Newer ones keep being recycled, so garbage stays small.
6. The sorted list behaves as a set, however many threads use it at once.

## Other rules
- The epoch advances at every sweep, and whenever a member has made a batch of nodes since it last advanced it.
- A member sweeps as it leaves, even by a failure. What's left stays retired until another member's next sweep.
- `allocate` takes another thread's free slot, and then sweeps, before it fails with `Full`. It looks again if another thread freed slots while it was looking. It can't free what's waiting in another member's batch, and doesn't wait for another's sweep to finish.
- A member's own span holds slots back like any other, so `allocate` can fail inside one `read` and succeed in the next.
- A `read` inside another shares the outer one's span, and so do threads that a `read` lends its reader to.
- A census that's taken while threads work counts each slot once, but not all at the same moment.
- A sorted list takes one slot for its head. Inserting a key that's already there needs no slot.
- A traversal of the list visits each key that's there throughout, once and in order. It may or may not visit one that's inserted or removed meanwhile.
- A list's call starts a new span for each try, and a traversal for each key, unless it's made inside another `read`.
