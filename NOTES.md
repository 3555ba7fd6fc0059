# Notes

## Open questions
- **What if a slot runs out of generations?** "A stale handle is always rejected" and "a sweep frees every candidate that overlaps none" can't both hold forever with handles of 64 bits. The first wins: a slot that has used its last generation stays retired for good. That takes 2^42 reuses of one slot in a pool of a million.
- **Is a handle stale once its node is retired, or only once its slot is freed?** Here it's once the node is retired. A span that's widened after a sweep has read it protects nothing that was already retired, so accepting such a handle wouldn't be safe. A reader that already has the node keeps it until it stops reading.

## Rules that must always hold
1. A node that I'm reading stays mine to read: its slot is never reused while any reader's span overlaps its lifetime.
2. A sweep frees every candidate whose lifetime overlaps no reader's span.
3. No slot is lost or given out twice, even when threads leave: live, retired and free slots add up to the capacity.
4. A stale handle is always rejected.
5. A reader that falls asleep holds back only the nodes that were alive during its span. Newer ones keep being recycled, so garbage stays small.
6. The sorted list behaves as a set, however many threads use it at once.
