// A full sweep frees what other members have retired, whatever has become of them.
import sim
import tasks { StopReport }
import ../memory { FakeWords, Memory, fake_words }
import ../reclaim { Census, Full, Handle, Member, Pool }
import ../sorted_list { SortedList }
import ./helpers { allocate_many, expect_room_for }

with memory

fn retire_all<M: Memory>(edit member: Member<M>, nodes: [Handle]) {
  for node in nodes { member.retire(node) }
}

test "allocating frees an idle member's batch, which that member doesn't free again" {
  pool = Pool.new(fake_words, capacity: 60, fields: 1, threads: 2)
  pool.join((edit b) => {
    pool.join((edit a) => {
      retire_all(edit a, allocate_many(edit a, 60, [7]))
      expect a.garbage_count() == 60
      expect b.allocate([8]) succeeds
      expect pool.census() == Census { live: 1, retired: 0, free: 59 }
      expect a.garbage_count() == 0
      a.sweep()
    })

    expect_room_for(edit b, 59)
  })
}

fn retire_then_panic(pool: Pool<FakeWords>) {
  pool.join((edit a) => {
    retire_all(edit a, allocate_many(edit a, 60, [7]))
    panic("it stops here")
  })
}

test "allocating frees the batch of a member that panicked, which keeps its seat" {
  pool = Pool.new(fake_words, capacity: 60, fields: 1, threads: 2)
  sim.allow_panics(1)
  expect tasks.isolated(() => retire_then_panic(pool)) fails StopReport { reason: :panic, .. }
  pool.join((edit b) => {
    expect b.allocate([8]) succeeds
    expect pool.census() == Census { live: 1, retired: 0, free: 59 }
    expect_room_for(edit b, 59)
    expect pool.join(_ => {}) fails reclaim.TooManyThreads { threads: 2 }
  })
}

test "a full sweep frees what an idle member's sweep couldn't, once the read has ended" {
  pool = Pool.new(fake_words, capacity: 10_000, fields: 1, threads: 3)
  pool.join((edit a) => pool.join((edit b) => pool.join((edit c) => {
    nodes = allocate_many(edit a, 10_000, [7])
    b.read((_, _) => {
      retire_all(edit a, nodes)
      a.sweep()
      expect c.full_sweep() == 0
      expect c.allocate([8]) fails Full {}
    })

    expect c.full_sweep() == 10_000
    expect pool.census() == Census { live: 0, retired: 0, free: 10_000 }
  })))
}

test "a full sweep frees what a sleeping reader retired, apart from what its own span holds" {
  pool = Pool.new(fake_words, capacity: 60, fields: 1, threads: 2)
  pool.join((edit a) => pool.join((edit b) => {
    early = allocate_many(edit a, 10, [7])
    a.read((reader, edit inside) => {
      node = reader.protect(early[0]) else panic("it's live")
      b.sweep()
      late = allocate_many(edit inside, 50, [7])
      retire_all(edit inside, early + late)
      expect b.full_sweep() == 50
      expect pool.census() == Census { live: 0, retired: 10, free: 50 }
      expect_room_for(edit b, 50)
      expect node.get(0) == 7
    })
  }))
}

test "a list with no slot to spare takes back each key that another member removes" {
  set_time_limit(120s)
  pool = Pool.new(fake_words, capacity: 101, fields: sorted_list.fields, threads: 2)
  pool.join((edit a) => pool.join((edit b) => {
    list = SortedList.new(edit a)
    for key in 0..100 { expect list.insert(edit a, key) }
    for turn in 0..10_000 {
      expect list.remove(edit a, turn % 100)
      expect list.insert(edit b, turn % 100)
    }

    expect pool.census() == Census { live: 101, retired: 0, free: 0 }
  }))
}
