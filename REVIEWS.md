# Reviews

## 2027-01-07, at b0b24b1
I found no lost slot, no node that changed under its reader and no stale handle that was accepted. I found one slow case, and one place where README.md gives too few slots.

### What I tried
All of it ran in built programs that added the package with `stet add`, on four cores.
- 30,000 random runs of 400 steps, with nested joins and reads, groups, sweeps and made-up handles. The pools had 1 to 33 slots, 1 to 9 fields, 1 to 6 seats and batches of 1 to 64. Every census, `Full` and full sweep's count agreed with the live nodes and the report just before it.
- Four threads that joined, made groups, swapped them into shared links, swept and reported, in pools of 9, 16 and 200 slots. Four more shared a sorted list in a tight pool, with the smallest and largest Int as keys.
- README.md's stack, 30 times with five running at once, and the demo. Both print what it says.
- Groups against single nodes, with 4 to 4,096 seats, and the gaps that are listed below.

### Bugs
1. **Filling a pool by groups gets slower with every seat, even if only one is taken.**
   - Input: `Pool.new(memory.new_words, capacity: 18_000_000, fields: 2, threads: 4096)`. One member calls `allocate_group([[1, 2], [3, 4], [5, 6]])` 6,000,000 times, and retires nothing.
   - Right answer: about 3 s, as the same nodes take through `allocate`. The ticket lets a group's time grow with its size, and README.md has a group of 3 costing about three single nodes. It sets no limit on `threads`, and suggests a join for each task.
   - What it did: it took 114 s. The census was right. It takes hundreds of seats to notice, and with 4,096, a pool of 1,200,000 shows it too: 9 s against 0.2 s.

     | `threads` | 4 | 256 | 1,024 | 4,096 |
     |-|-:|-:|-:|-:|
     | By `allocate` | 3.0 s | 3.0 s | 3.0 s | 3.1 s |
     | By groups of 3 | 3.2 s | 9.3 s | 31 s | 114 s |

2. **README.md's smaller formula gives too few slots for the very case that it names.** It's offered for "when one thread runs several members", but `readers` and `writers` are defined as numbers of threads.
   - Input: one thread runs three members, with 10 live nodes and a batch of 1. So `readers` and `writers` are 1, and the formula gives 21 slots. B begins a read, and A retires and replaces each node. C begins a read, and A does so again.
   - Right answer: no `Full`, by rule 11 of NOTES.md.
   - What it did: A's `allocate` failed with `Full`. With the 32 slots that you get by counting members, it succeeds.

### For the owner to decide
- **A group that can't fit can make others fail in a nearly empty pool.** This is NOTES.md's open question. A pool had 10,000 slots, a batch of 1 and at most 3 live nodes. One thread kept asking for a group of 10,001, while three each allocated and retired one node at a time. In 2 s, 125 of their 1.4 million calls failed with `Full`. With a batch of 64, none did. So even a request that's larger than the whole pool can take every free slot for a moment.
- **Two groups can both fail where either would fit.** Two threads each asked an empty pool of 100,000 for 60,000 nodes at once, and both got `Full` in 82 of 100 tries. No slot was lost, and threads that tried again got through. The ticket allows it, but README.md says only that each gets "all or none".
- **`Full` can give a false message.** A group of 11 in an empty pool of 10 prints "the pool has no free slot".
- **A reader that keeps touching new nodes can fill any pool,** as README.md says. One `read` did so to 1,000 slots, with at most one node live.

Earlier tickets settled the other gaps. These two behave as README.md warns:
- A handle from another pool, or a pool under another `Ram`, silently read the wrong node. The handle retired it too.
- One panic inside a `read` held all 10 slots of a pool for good, and two panics used up both of its seats.

I didn't set up a chain of stalls.
