import concurrency_check { Timing }
import cores
import random
import ./memory { FakeWords, fake_words }
import ./reclaim { Capacity, Census, Count, Pool }

with memory

fn new_pool(capacity: Capacity, batch: Count) -> Pool<FakeWords> {
  Pool.new(fake_words, capacity, fields, threads: 3, batch: batch)
}

fn new_list(pool: Pool<FakeWords>, keys: [Int]) -> SortedList {
  pool.join((edit member) => {
    list = SortedList.new(edit member)
    for key in keys { expect list.insert(edit member, key) }
    list
  })
}

fn SortedList.keys(self, pool: Pool<FakeWords>) -> List<Int> {
  var keys = List<Int>()
  pool.join((edit member) => @each(edit member, key => keys.push(key)))
  keys
}

test "keys are kept in order, including the extremes" {
  pool = new_pool(6, batch: 64)
  keys = [0, Int.max_value(), -1, Int.min_value(), 1]
  expect new_list(pool, keys).keys(pool) == keys.sorted()
}

test "a full pool refuses only new keys, and takes one as soon as another is removed" {
  pool = new_pool(3, batch: 64)
  list = new_list(pool, [1, 2])
  pool.join((edit member) => {
    expect list.insert(edit member, 3) fails Full {}
    expect not list.insert(edit member, 2)
    expect list.remove(edit member, 2) and list.insert(edit member, 3)
  })

  expect list.keys(pool) == [1, 3]
}

type Key = u8 where it < 4
type Request = insert(Key) | remove(Key) | has(Key)

fn SortedList.answer(self, edit member: Member<FakeWords>, request: Request) -> Bool {
  match request {
    :insert(key) => @insert(edit member, key)
    :remove(key) => @remove(edit member, key)
    :has(key) => @has(edit member, key)
  }
}

fn answer_from_set(edit set: Set<Int>, request: Request) -> Bool {
  (:insert(key) | :remove(key) | :has(key)) = request
  was_there = set.has(key)
  if request is :insert(_) { _ = set.add(key) }
  if request is :remove(_) { _ = set.swap_remove(key) }
  if request is :insert(_) { not was_there } else { was_there }
}

test "it answers as a Set does, with no slot to spare" (requests: List<Request>) {
  pool = new_pool(5, batch: 2)
  list = new_list(pool, [])
  var set = Set<Int>()
  pool.join((edit member) => {
    for request in requests {
      expect list.answer(edit member, request) == answer_from_set(edit set, request)
    }
  })

  expect list.keys(pool) == set.keys().sorted()
  expect pool.census() == Census { live: 1 + set.size, retired: 0, free: 4 - set.size }
}

test "threads get answers that some order of their calls explains" (seed: u64) {
  pool = new_pool(32, batch: 1)
  list = new_list(pool, [1, 2])
  calls = simulate(only: [], () => cores.map([0, 1, 2], thread => {
    var rng = random.new(seed +% u64(thread))
    List.filled_by(8, _ => {
      key = u8(rng.below(4))
      requests: List<Request> = [:insert(key), :remove(key), :has(key)]
      concurrency_check.call(
        requests[rng.below(3)],
        Timing {},
        request => pool.join((edit member) => list.answer(edit member, request)),
      )
    })
  }))

  violation = concurrency_check.find_violation(
    Set.of([1, 2]),
    concurrency_check.merge(calls),
    (edit set, call) => call.result == answer_from_set(edit set, call.request),
  )

  expect violation is none
  pool.join((edit member) => member.sweep())
  live = 1 + list.keys(pool).size
  expect pool.census() == Census { live, retired: 0, free: 32 - live }
}

test "a traversal sees each lasting key once, in order, while others come and go" (_order: u64) {
  pool = new_pool(32, batch: 1)
  list = new_list(pool, [0, 1, 2, 3, 4, 5, 6])
  simulate(only: [], () => cores.each(3, thread => {
    for _ in 0..3 {
      if thread == 0 {
        keys = list.keys(pool)
        expect keys.is_sorted() and Set.of(keys).size == keys.size
        expect keys.filter(key => key % 3 == 0) == [0, 3, 6]
      } else {
        pool.join((edit member) => {
          for key in [thread, thread + 3] {
            expect list.remove(edit member, key) and list.insert(edit member, key)
          }
        })
      }
    }
  }))
}

test "garbage stays small while a reader sleeps in the middle of a traversal" {
  size = 20
  batch: Count = each(1, 4, 16)
  pool = new_pool(200, batch)
  keys = List.filled_by(size, key => key)
  list = new_list(pool, keys)
  var visited = List<Int>()
  pool.join((edit sleeper) => list.each(edit sleeper, key => {
    visited.push(key)
    if key != size / 2 { return }
    pool.join((edit writer) => {
      for turn in 0..1000 {
        expect list.remove(edit writer, turn % size) and list.insert(edit writer, turn % size)

        // The nodes that the sleeper could reach, those born in its last epoch, and one batch.
        expect pool.census().retired <= size + batch + batch
      }
    })
  }))

  expect visited == keys
  pool.join((edit member) => member.sweep())
  expect pool.census() == Census { live: 1 + size, retired: 0, free: 199 - size }
}
