# Reviews

## 2027-01-07, at b0b24b1
I found no lost slot, no node that changed under its reader and no stale handle that was accepted. I found one slow case, and one place where README.md gives too few slots.

### What I tried
All of it ran in built programs that added the package with `stet add`, on four cores.
- 30,000 random runs of 400 steps, with nested joins and reads, groups, sweeps and made-up handles. The pools had 1 to 33 slots, 1 to 9 fields, 1 to 6 seats and batches of 1 to 64. Every census, `Full` and full sweep's count agreed with the live nodes and the report just before it.
- Four threads that joined, made groups, swapped them into shared links, swept and reported, in pools of 9, 16 and 200 slots. Four more shared a sorted list in a tight pool, with the smallest and largest Int as keys.
- README.md's stack, 30 times with five running at once, and the demo. Both print what it says.
- Groups against single nodes, with 4 to 4,096 seats, and the gaps that are listed below.

### Bugs
1. **Filling a pool by groups gets slower with every seat, even if only one is taken.**
   - Input: `Pool.new(memory.new_words, capacity: 18_000_000, fields: 2, threads: 4096)`. One member calls `allocate_group([[1, 2], [3, 4], [5, 6]])` 6,000,000 times, and retires nothing.
   - Right answer: about 3 s, as the same nodes take through `allocate`. The ticket lets a group's time grow with its size, and README.md has a group of 3 costing about three single nodes. It sets no limit on `threads`, and suggests a join for each task.
   - What it did: it took 114 s. The census was right. It takes hundreds of seats to notice, and with 4,096, a pool of 1,200,000 shows it too: 9 s against 0.2 s.

     | `threads` | 4 | 256 | 1,024 | 4,096 |
     |-|-:|-:|-:|-:|
     | By `allocate` | 3.0 s | 3.0 s | 3.0 s | 3.1 s |
     | By groups of 3 | 3.2 s | 9.3 s | 31 s | 114 s |

2. **README.md's smaller formula gives too few slots for the very case that it names.** It's offered for "when one thread runs several members", but `readers` and `writers` are defined as numbers of threads.
   - Input: one thread runs three members, with 10 live nodes and a batch of 1. So `readers` and `writers` are 1, and the formula gives 21 slots. B begins a read, and A retires and replaces each node. C begins a read, and A does so again.
   - Right answer: no `Full`, by rule 11 of NOTES.md.
   - What it did: A's `allocate` failed with `Full`. With the 32 slots that you get by counting members, it succeeds.

### For the owner to decide
- **A group that can't fit can make others fail in a nearly empty pool.** This is NOTES.md's open question. A pool had 10,000 slots, a batch of 1 and at most 3 live nodes. One thread kept asking for a group of 10,001, while three each allocated and retired one node at a time. In 2 s, 125 of their 1.4 million calls failed with `Full`. With a batch of 64, none did. So even a request that's larger than the whole pool can take every free slot for a moment.
- **Two groups can both fail where either would fit.** Two threads each asked an empty pool of 100,000 for 60,000 nodes at once, and both got `Full` in 82 of 100 tries. No slot was lost, and threads that tried again got through. The ticket allows it, but README.md says only that each gets "all or none".
- **`Full` can give a false message.** A group of 11 in an empty pool of 10 prints "the pool has no free slot".
- **A reader that keeps touching new nodes can fill any pool,** as README.md says. One `read` did so to 1,000 slots, with at most one node live.

Earlier tickets settled the other gaps. These two behave as README.md warns:
- A handle from another pool, or a pool under another `Ram`, silently read the wrong node. The handle retired it too.
- One panic inside a `read` held all 10 slots of a pool for good, and two panics used up both of its seats.

I didn't set up a chain of stalls.

## 2027-01-07, a second look, at 7d068db
I looked where the review above didn't. I found that a task that's stopped by a limit can lose slots for good, and one slow case. No node changed under its reader, and no stale handle was accepted. The code hasn't changed, so the two bugs above are still open.

### What I tried
All of it ran in programs that added the package with `stet add`, on four cores.
- Members that are tasks, with limits on memory and CPU time, and up to 1,000 of them asleep in a `read` at once.
- The sorted list and README.md's stack on up to 64 threads, and 20,000 pools of mixed shapes under one `Ram`, made by four threads at once.
- A `Memory` of my own, which stalls tasks at random accesses. With it, 20,000 runs had five tasks share a list's four seats in a tight pool, and 20,000 raced groups for slots that I'd aged to their last generations. The answers and the counts were right, and no handle came twice.
- Seven ways to keep a node or a member too long, such as in a failure, a Map or a port, or by a swap between two reads. The compiler refused each.

### Bugs
1. **A task that's stopped by a limit inside a call loses slots for good, even ones that it never used.**
   - Input: a pool has 1,000,000 slots, 1 field and 4 seats. A allocates them all, and B begins a read. A retires them all and sweeps, and B ends its read. Then a task joins and does nothing: `tasks.isolated(limits: tasks.Limits { memory: 32 << 20 }, () => pool.join((edit _member) => {}))`. A then makes a full sweep, and allocates.
   - Right answer: the task may be stopped, but the slots end up free, and `allocate` succeeds. No slot is lost (rule 3 of NOTES.md), and a full sweep reaches every retired node, even after a panic (rules 2 and 9). A limit stops a task just as a panic does. Rule 8 lets a stalled member keep nodes until it wakes, but this one is gone. README.md suggests a join for each task, and doesn't mention limits.
   - What it did: the task was stopped as it left. The census was then 0, 1,000,000, 0, and the report had no readers and a `freeable` of 1,000,000. But `full_sweep` returned 0, and `allocate` failed with `Full`.
   - `cpu: :total(50ms)` does the same. So do 256 MiB or 250 ms, which are a server's default limits for a request, with 5,000,000 slots.
   - A group loses slots too. One of 1,000,000 in an empty pool of that size was stopped after 50 ms, and made no node. The census had every slot free, but only 354,372 could be allocated. By rule 12, they all should be.

2. **The sorted list slows to a crawl when there are more threads than cores.**
   - Input: a pool has 2,000,000 slots and a seat for each thread. The threads of `cores.each` share 1,000,000 calls on one list, each an `insert` or a `remove` of a random key.
   - Right answer: a few seconds, since the work is the same with any number of threads. README.md's stack takes that long on the same kind of pool. README.md says that four threads get less done than one, but not that it keeps getting worse.
   - What it did: with 64 threads and 8 keys, it took 95 s.

     | Threads, on four cores | 4 | 16 | 64 |
     |-|-:|-:|-:|
     | A list of up to 8 keys | 1.4 s | 9.2 s | 95 s |
     | A list of up to 256 keys | 3.1 s | 10 s | 31 s |
     | The stack, with 1,000,000 pushes and pops | 2.2 s | 2.3 s | 2.5 s |

### For the owner to decide
- **A task that's stopped inside `insert` or `remove` can lock the list for good.** One that kept inserting and removing key 1 was stopped by a CPU limit of 50 ms. In 15 of 100 tries, the next `insert` then spun until its own limit stopped it. NOTES.md allows that a panic may leave a structure half changed, but README.md warns only of the seat and the span.
- **Readers that hold the same nodes can each pay for all of them.** A million retired nodes were held by 1,000 tasks, which ended their reads and left in the order that they had joined. That took 104 s, and 10 s with 100 tasks. Rule 7 allows it, and the ticket accepts the time to free held nodes. But README.md's "Speed" says that such a node is "walked once more".
- **I couldn't make a chain of stalls fill a pool by chance.** In 10,000 runs with random stalls, two or three writers and one to three readers, the larger formula was always enough. That says little about the worst case, since four fifths of it was enough too in the one setup where I tried that.
