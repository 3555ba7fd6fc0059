// Lets the package's tests interleave several members' reads, which closures can only nest.

internal fn arrive<M: Memory>(pool: Pool<M>) -> Member<M> { pool.arrive() }
internal fn leave<M: Memory>(take member: Member<M>) { member.leave() }

internal fn begin_read<M: Memory>(edit member: Member<M>) {
  if member.reading_since is none { member.begin_reading() }
}

internal fn end_read<M: Memory>(edit member: Member<M>) { member.end_reading(member.seat) }

// With a small handful, a few nodes are enough to make a sweep take several turns.
internal fn with_handful<M: Memory>(take pool: Pool<M>, handful: Count) -> Pool<M> {
  Pool { ..take pool, handful }
}
