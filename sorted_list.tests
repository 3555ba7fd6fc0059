import concurrency_check { Timing }
import cores
import random
import ./memory { FakeWords, fake_words }
import ./reclaim { Capacity, Census, Count, Holder, Pool }
import ./tests/helpers { new_list }

with memory

fn new_pool(capacity: Capacity, batch: Count) -> Pool<FakeWords> {
  Pool.new(fake_words, capacity, fields, threads: 3, batch: batch)
}

fn SortedList.keys_seen_by(self, edit member: Member<FakeWords>) -> List<Int> {
  var keys = List<Int>()
  @each(edit member, key => keys.push(key))
  keys
}

fn SortedList.keys(self, pool: Pool<FakeWords>) -> List<Int> {
  pool.join((edit member) => @keys_seen_by(edit member))
}

test "keys are kept in order, including the extremes" {
  pool = new_pool(6, batch: 64)
  keys = [0, Int.max_value(), -1, Int.min_value(), 1]
  expect new_list(pool, keys).keys(pool) == keys.sorted()
}

test "a full pool refuses only new keys, and takes one as soon as another is removed" {
  pool = new_pool(3, batch: 64)
  list = new_list(pool, [1, 2])
  pool.join((edit member) => {
    expect list.insert(edit member, 3) fails Full {}
    expect not list.insert(edit member, 2)
    expect list.remove(edit member, 2) and list.insert(edit member, 3)
  })

  expect list.keys(pool) == [1, 3]
}

data Abandoned {}

test "a visitor's failure is passed on, and leaves no read open" {
  pool = Pool.new(fake_words, capacity: 4, fields: fields, threads: 1)
  list = new_list(pool, [1, 2, 3])
  pool.join((edit a) => {
    var visited = List<Int>()
    expect list.each(edit a, key => {
      visited.push(key)
      if key == 2 { fail Abandoned {} }
    }) fails Abandoned {}

    expect visited == [1, 2] and pool.report().readers == []
    expect list.remove(edit a, 2) and list.insert(edit a, 4)
    expect list.keys_seen_by(edit a) == [1, 3, 4]
    expect pool.census() == Census { live: 4, retired: 0, free: 0 }
  })
}

test "two lists share a pool's slots, but not their keys" {
  pool = Pool.new(fake_words, capacity: 4, fields: fields, threads: 1)
  pool.join((edit a) => {
    first = SortedList.new(edit a)
    second = SortedList.new(edit a)
    expect first.insert(edit a, 5) and second.insert(edit a, 5)
    expect SortedList.new(edit a) fails Full {}
    expect second.insert(edit a, 6) fails Full {}
    expect first.remove(edit a, 5) and second.insert(edit a, 6)
    expect first.keys_seen_by(edit a) == [] and second.keys_seen_by(edit a) == [5, 6]
    expect pool.census() == Census { live: 4, retired: 0, free: 0 }
  })
}

test "a key that's removed inside a read keeps its slot until that read ends" {
  pool = Pool.new(fake_words, capacity: 3, fields: fields, threads: 1)
  list = new_list(pool, [1, 2])
  pool.join((edit a) => {
    a.read((_, edit inside) => {
      expect list.remove(edit inside, 2)
      expect list.insert(edit inside, 3) fails Full {}
      expect pool.census() == Census { live: 2, retired: 1, free: 0 }
      expect pool.report().readers == [Holder { seat: inside.seat, held: 1, held_alone: 1 }]
    })

    expect list.insert(edit a, 3)
    expect pool.census() == Census { live: 3, retired: 0, free: 0 }
  })
}

type Key = u8 where it < 4
type Request = insert(Key) | remove(Key) | has(Key)

fn SortedList.answer(self, edit member: Member<FakeWords>, request: Request) -> Bool {
  match request {
    :insert(key) => @insert(edit member, key)
    :remove(key) => @remove(edit member, key)
    :has(key) => @has(edit member, key)
  }
}

fn answer_from_set(edit set: Set<Int>, request: Request) -> Bool {
  (:insert(key) | :remove(key) | :has(key)) = request
  was_there = set.has(key)
  if request is :insert(_) { _ = set.add(key) }
  if request is :remove(_) { _ = set.swap_remove(key) }
  if request is :insert(_) { not was_there } else { was_there }
}

test "it answers as a Set does, with no slot to spare" (requests: List<Request>) {
  pool = new_pool(5, batch: 2)
  list = new_list(pool, [])
  var set = Set<Int>()
  pool.join((edit member) => {
    for request in requests {
      expect list.answer(edit member, request) == answer_from_set(edit set, request)
    }
  })

  expect list.keys(pool) == set.keys().sorted()
  expect pool.census() == Census { live: 1 + set.size, retired: 0, free: 4 - set.size }
}

test "threads get answers that some order of their calls explains" (seed: u64) {
  pool = new_pool(32, batch: 1)
  list = new_list(pool, [1, 2])
  calls = simulate(only: [], () => cores.map([0, 1, 2], thread => {
    var rng = random.new(seed +% u64(thread))
    List.filled_by(8, _ => {
      key = u8(rng.below(4))
      requests: List<Request> = [:insert(key), :remove(key), :has(key)]
      concurrency_check.call(
        requests[rng.below(3)],
        Timing {},
        request => pool.join((edit member) => list.answer(edit member, request)),
      )
    })
  }))

  violation = concurrency_check.find_violation(
    Set.of([1, 2]),
    concurrency_check.merge(calls),
    (edit set, call) => call.result == answer_from_set(edit set, call.request),
  )

  expect violation is none
  pool.join((edit member) => member.sweep())
  live = 1 + list.keys(pool).size
  expect pool.census() == Census { live, retired: 0, free: 32 - live }
}

test "a traversal sees each lasting key once, in order, while others come and go" (_order: u64) {
  pool = new_pool(32, batch: 1)
  list = new_list(pool, [0, 1, 2, 3, 4, 5, 6])
  simulate(only: [], () => cores.each(3, thread => {
    for _ in 0..3 {
      if thread == 0 {
        keys = list.keys(pool)
        expect keys.is_sorted() and Set.of(keys).size == keys.size
        expect keys.filter(key => key % 3 == 0) == [0, 3, 6]
      } else {
        pool.join((edit member) => {
          for key in [thread, thread + 3] {
            expect list.remove(edit member, key) and list.insert(edit member, key)
          }
        })
      }
    }
  }))
}

test "garbage stays small while a reader sleeps in the middle of a traversal" {
  size = 20
  batch: Count = each(1, 4, 16)
  pool = new_pool(200, batch)
  keys = List.filled_by(size, key => key)
  list = new_list(pool, keys)
  var visited = List<Int>()
  pool.join((edit sleeper) => list.each(edit sleeper, key => {
    visited.push(key)
    if key != size / 2 { return }
    pool.join((edit writer) => {
      for turn in 0..1000 {
        expect list.remove(edit writer, turn % size) and list.insert(edit writer, turn % size)

        // The nodes that the sleeper could reach, those born in its last epoch, and one batch.
        expect pool.census().retired <= size + batch + batch
      }
    })
  }))

  expect visited == keys
  pool.join((edit member) => member.sweep())
  expect pool.census() == Census { live: 1 + size, retired: 0, free: 199 - size }
}
