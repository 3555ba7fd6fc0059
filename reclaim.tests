import ./memory { FakeWords, fake_words }

with memory

fn new_pool(capacity: Capacity, batch: Count = 64) -> Pool<FakeWords> {
  Pool.new(fake_words, capacity, fields: 1, threads: 3, batch: batch)
}

fn Member.value_of(edit self, node: Handle) -> u64? {
  @read((reader, _) => reader.protect(node)?.get(0))
}

test "a node's fields can be read and changed" {
  pool = Pool.new(fake_words, capacity: 2, fields: 2, threads: 1)
  pool.join((edit member) => {
    first = member.allocate([1, 2])
    second = member.allocate([3, 4])
    member.read((reader, _) => {
      a = reader.protect(first) else panic("it's live")
      b = reader.protect(second) else panic("it's live")
      a.set(0, 5)
      a.set_soon(1, 6)
      expect b.compare_swap(0, 3, 7) and not b.compare_swap(1, 3, 8)
      expect [a.get(0), a.get(1), b.get(0), b.get(1)] == [5, 6, 7, 4]
    })
  })
}

test "a stale handle is rejected before and after its slot is reused" {
  new_pool(1).join((edit member) => {
    old_node = member.allocate([1])
    member.retire(old_node)
    expect member.value_of(old_node) is none
    expect member.retire(old_node) fails Stale {}

    new_node = member.allocate([2])
    expect member.value_of(old_node) is none
    expect member.retire(old_node) fails Stale {}
    expect member.value_of(new_node) == 2
  })
}

test "a reader keeps its node, while the one other slot is recycled again and again" {
  pool = new_pool(2, batch: 1)
  var sleeper = pool.arrive(), worker = pool.arrive()
  kept = worker.allocate([7])
  worker.retire(worker.allocate([0]))
  sleeper.read((reader, _) => {
    node = reader.protect(kept) else panic("it's live")
    worker.retire(kept)
    for value in 0..100 { worker.retire(worker.allocate([u64(value)])) }
    expect node.get(0) == 7
    expect pool.census() == Census { live: 0, retired: 1, free: 1 }
  })

  worker.sweep()
  expect pool.census() == Census { live: 0, retired: 0, free: 2 }
}

test "a reader can keep a node that was born after it began" {
  pool = new_pool(1, batch: 1)
  var slow = pool.arrive(), worker = pool.arrive()
  slow.read((reader, _) => {
    worker.sweep()
    late = worker.allocate([7])
    node = reader.protect(late) else panic("it's live")
    worker.retire(late)
    expect worker.allocate([8]) fails Full {}
    expect node.get(0) == 7
  })

  expect worker.allocate([8]) succeeds
}

// This is the known trap for interval schemes: the link is older than the span's end.
test "a link out of a removed node doesn't lead a late reader into a reused slot" {
  pool = new_pool(2, batch: 1)
  var sleeper = pool.arrive(), worker = pool.arrive()
  first = worker.allocate([0])
  sleeper.read((reader, _) => {
    node = reader.protect(first) else panic("it's live")
    worker.sweep()
    second = worker.allocate([0])
    node.set(0, second.bits)
    worker.retire(first)
    worker.retire(second)
    expect reader.protect(worker.allocate([9])) is not none
    expect Handle.from_link(node.get(0)) is some(next) and reader.protect(next) is none
  })
}

test "a member sweeps once for each batch" {
  pool = new_pool(30, batch: 3)
  pool.join((edit member) => {
    for count in 1..=7 {
      member.retire(member.allocate([0]))
      expect member.garbage_count() == count % 3
    }
  })

  expect pool.census().free == 30
}

data Abandoned {}

test "a member's garbage is adopted, whether it returns or fails" {
  pool = new_pool(1)
  gives_up = each(false, true)
  var stayer = pool.arrive()
  kept = stayer.allocate([7])
  stayer.read((_, edit member) => {
    pool.join((edit leaver) => {
      leaver.retire(kept)
      if gives_up { fail Abandoned {} }
    }) catch Abandoned {} {}

    member.sweep()
    expect member.garbage_count() == 1 and pool.census().retired == 1
  })

  expect stayer.allocate([8]) succeeds
}

test "a span ends with the outermost read, even one that fails" {
  pool = new_pool(1)
  pool.join((edit member) => {
    node = member.allocate([7])
    member.read((_, edit outer) => {
      outer.read((_, edit inner) => inner.retire(node))
      outer.sweep()
      expect outer.garbage_count() == 1
      fail Abandoned {}
    }) catch Abandoned {} {}

    member.sweep()
    expect member.garbage_count() == 0
  })
}

test "a pool refuses one thread too many, until another departs" {
  pool = Pool.new(fake_words, capacity: 1, fields: 1, threads: 1)
  first = pool.arrive()
  expect pool.join(_ => {}) fails TooManyThreads { threads: 1 }
  first.depart()
  expect pool.join(_ => {}) succeeds
}
