// Threads that use one pool at the same time, switching at any access to its memory.
import cores
import ../memory { FakeWords, fake_words }
import ../reclaim { Full, Handle, Member, Pool, Reader, Stale }
import ./helpers { expect_no_slot_lost }

with memory

const rounds = 12

// Sweeping at every retirement, with few slots, reuses a slot as early as the pool ever would.
fn new_pool(capacity: reclaim.Capacity) -> Pool<FakeWords> {
  Pool.new(fake_words, capacity, fields: 1, threads: 3, batch: 1)
}

// Returns a root node, which links to a node of its own.
fn new_root(pool: Pool<FakeWords>) -> Handle {
  pool.join((edit member) => member.allocate([member.allocate([1]).bits]))
}

// Points the root at a new node, and retires the one before.
fn replace_target(edit member: Member<FakeWords>, root: Handle, value: u64) {
  fresh = member.allocate([value]) catch Full {} { return }
  replaced = member.read((reader, _) => {
    node = reader.protect(root) else panic("the root is never retired")
    loop {
      link = node.get(0)
      if node.compare_swap(0, link, fresh.bits) { return link }
    }
  })

  member.retire(Handle.from_link(replaced) else panic("the root always has a target"))
}

fn watch_targets(edit member: Member<FakeWords>, root: Handle, count: Int) {
  member.read((reader, _) => watch_targets_with(reader, root, count))
}

// Nobody changes a target's value, so it could only change by the slot being freed or reused.
fn watch_targets_with(reader: Reader<FakeWords>, root: Handle, count: Int) {
  node = reader.protect(root) else panic("the root is never retired")
  for _ in 0..count {
    link = Handle.from_link(node.get(0)) else panic("the root always has a target")
    target = reader.protect(link) else continue
    value = target.get(0)
    expect 1 <= value <= rounds and target.get(0) == value
  }
}

test "a node never changes under its reader" (_order: u64) {
  pool = new_pool(4)
  root = new_root(pool)
  simulate(only: [], () => cores.each(2, thread => pool.join((edit member) => {
    for round in 2..=rounds {
      if thread == 0 {
        replace_target(edit member, root, u64(round))
      } else {
        watch_targets(edit member, root, 2)
      }
    }
  })))

  expect_no_slot_lost(pool, 4, live: 2)
}

test "threads that come and go leave every node safe and lose no slot" (_order: u64) {
  pool = new_pool(5)
  root = new_root(pool)
  simulate(only: [], () => cores.each(3, thread => {
    for round in 2..=rounds {
      pool.join((edit member) => {
        if thread > 0 { replace_target(edit member, root, u64(round)) }
        watch_targets(edit member, root, 1)
      })
    }
  }))

  expect_no_slot_lost(pool, 5, live: 2)
}

// Nobody retires a whole batch, so slots are freed only when an allocation finds none.
test "threads that free each other's batches leave every node safe and lose no slot" (_order: u64) {
  pool = Pool.new(fake_words, capacity: 5, fields: 1, threads: 3)
  root = new_root(pool)
  simulate(only: [], () => cores.each(3, _ => pool.join((edit member) => {
    for round in 2..=rounds {
      replace_target(edit member, root, u64(round))
      watch_targets(edit member, root, 1)
    }
  })))

  expect_no_slot_lost(pool, 5, live: 2)
}

// The reader holds the handles already, so it can arrive at any point of their retirement.
test "a node that's protected just as it's retired is either rejected or kept" (_order: u64) {
  pool = new_pool(rounds)
  nodes = pool.join((edit member) => List.filled_by(rounds, _ => member.allocate([1])))
  simulate(only: [], () => cores.each(2, thread => pool.join((edit member) => {
    for handle in nodes {
      if thread == 0 {
        member.retire(handle)
        continue
      }

      member.sweep()
      member.read((reader, _) => {
        node = reader.protect(handle) else return
        while reader.protect(handle) is not none { node.pause() }
        for _ in 0..3 { node.pause() }
        expect node.get(0) == 1
      })
    }
  })))

  expect_no_slot_lost(pool, rounds, live: 0)
}

// The span is older than every target, so each has to be reached by widening it.
test "a node never changes under any of the threads that share a reader" (_order: u64) {
  pool = new_pool(2 * rounds)
  root = new_root(pool)
  pool.join((edit lender) => lender.read((reader, _) => {
    simulate(only: [], () => cores.each(4, thread => {
      if thread == 0 {
        pool.join((edit writer) => {
          for round in 2..=rounds { replace_target(edit writer, root, u64(round)) }
        })
      } else {
        watch_targets_with(reader, root, 3 * rounds)
      }
    }))
  }))

  expect_no_slot_lost(pool, 2 * rounds, live: 2)
}

test "of threads that retire the same node, exactly one succeeds" (_order: u64) {
  pool = new_pool(1)
  node = pool.join((edit member) => member.allocate([1]))
  results = simulate(only: [], () => cores.map([0, 1, 2], _ => pool.join((edit member) => {
    member.retire(node) catch Stale {} { return false }
    _ = member.allocate([2]) catch Full {} { return true }
    true
  })))

  expect results.count(succeeded => succeeded) == 1
  expect pool.census().live <= 1
}
