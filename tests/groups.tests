// A group gets all of its nodes or none. No calls overlap here.
import sim
import tasks { StopReport }
import ../memory { FakeWords, fake_words }
import ../reclaim { Capacity, Census, Count, Full, Handle, Member, Pool, Stale }
import ./helpers { allocate_many }

with memory

fn new_pool(capacity: Capacity, threads: Count) -> Pool<FakeWords> {
  Pool.new(fake_words, capacity, fields: 2, threads: threads)
}

fn group_of(size: Size) -> List<List<u64>> { List.filled_by(size, at => [u64(at), 7]) }

fn values_of(edit member: Member<FakeWords>, node: Handle) -> (u64, u64)? {
  member.read((reader, _) => reader.protect(node)?.get_pair(0))
}

test "a group's nodes hold their values in order, and each is retired by itself" {
  pool = new_pool(10, threads: 1)
  pool.join((edit a) => {
    nodes = a.allocate_group([[1, 2], [3, 4], [5, 6]])
    expect nodes.map(node => values_of(edit a, node)) == [(1, 2), (3, 4), (5, 6)]
    expect pool.census() == Census { live: 3, retired: 0, free: 7 }

    a.retire(nodes[1])
    expect a.retire(nodes[1]) fails Stale {}
    expect nodes.map(node => values_of(edit a, node)) == [(1, 2), none, (5, 6)]
    expect pool.census() == Census { live: 2, retired: 1, free: 7 }
  })
}

test "a group that doesn't fit makes no node, and an empty one never fails or sweeps" {
  pool = new_pool(10, threads: 1)
  pool.join((edit a) => {
    nodes = allocate_many(edit a, 7, [0, 0])
    expect a.allocate_group(group_of(4)) fails Full {}
    expect pool.census() == Census { live: 7, retired: 0, free: 3 }
    expect a.allocate_group(group_of(3)) succeeds
    expect pool.census() == Census { live: 10, retired: 0, free: 0 }

    a.retire(nodes[0])
    expect a.allocate_group([]) == []
    expect pool.census() == Census { live: 9, retired: 1, free: 0 }
  })
}

test "a group sweeps for an idle member only if too few slots are free" {
  pool = new_pool(10, threads: 2)
  pool.join((edit a) => pool.join((edit b) => {
    for node in allocate_many(edit a, 8, [0, 0]).first_items(5) { a.retire(node) }
    expect b.allocate_group(group_of(2)) succeeds
    expect pool.census() == Census { live: 5, retired: 5, free: 0 }
    expect b.allocate_group(group_of(5)) succeeds
    expect pool.census() == Census { live: 10, retired: 0, free: 0 }
  }))
}

test "what a failed group's sweep freed stays free, for a group inside a read" {
  pool = new_pool(10, threads: 2)
  pool.join((edit a) => pool.join((edit b) => {
    for node in allocate_many(edit a, 8, [0, 0]).first_items(5) { a.retire(node) }
    expect b.allocate_group(group_of(8)) fails Full {}
    expect pool.census() == Census { live: 3, retired: 0, free: 7 }
    b.read((_, edit inside) => {
      expect inside.allocate_group(group_of(7)) succeeds
      expect pool.census() == Census { live: 10, retired: 0, free: 0 }
    })
  }))
}

test "a group gets no slot that a reader holds back, until its read ends" {
  pool = new_pool(10, threads: 2)
  pool.join((edit a) => pool.join((edit b) => {
    nodes = allocate_many(edit a, 6, [0, 0])
    b.read((_, _) => {
      for node in nodes { a.retire(node) }
      expect a.allocate_group(group_of(5)) fails Full {}
      expect pool.census() == Census { live: 0, retired: 6, free: 4 }
    })

    expect a.allocate_group(group_of(10)) succeeds
    expect pool.census() == Census { live: 10, retired: 0, free: 0 }
  }))
}

test "a group can take every seat's slots, but no more than the capacity" {
  pool = new_pool(12, threads: 4)
  pool.join((edit a) => {
    expect a.allocate_group(group_of(13)) fails Full {}
    expect pool.census() == Census { live: 0, retired: 0, free: 12 }
    nodes = a.allocate_group(group_of(12))
    expect nodes.size == 12 and Set.of(nodes.map(node => node.bits)).size == 12
    expect pool.census() == Census { live: 12, retired: 0, free: 0 }
  })
}

test "groups find the last slots among thousands of seats that have none" {
  pool = new_pool(12, threads: 4096)
  pool.join((edit a) => {
    for _ in 0..3 { expect a.allocate_group(group_of(3)) succeeds }
    expect a.allocate_group(group_of(4)) fails Full {}
    expect pool.census() == Census { live: 9, retired: 0, free: 3 }
    expect a.allocate_group(group_of(3)) succeeds
    expect pool.census() == Census { live: 12, retired: 0, free: 0 }
  })
}

test "a group that's larger than the capacity sweeps before it fails" {
  pool = new_pool(2, threads: 1)
  pool.join((edit a) => {
    a.retire(a.allocate([0, 0]))
    expect a.allocate_group(group_of(3)) fails Full {}
    expect pool.census() == Census { live: 0, retired: 0, free: 2 }
  })
}

fn ask_for(pool: Pool<FakeWords>, group: [List<u64>]) {
  pool.join((edit a) => { _ = a.allocate_group(group) })
}

test "the wrong number of values for a group's last node panics before any slot is taken" {
  pool = new_pool(3, threads: 2)
  var group = group_of(each(0, 2, 3))
  group.push(List.filled(each(0, 1, 3), 0))
  sim.allow_panics(1)
  expect tasks.isolated(() => ask_for(pool, group)) fails StopReport { reason: :panic, .. }
  expect pool.census() == Census { live: 0, retired: 0, free: 3 }
  expect ask_for(pool, group_of(3)) succeeds
}
