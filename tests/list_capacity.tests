// Checks that README.md's larger formula gives a sorted list enough slots.
import cores
import sim
import ../memory { Memory, fake_words }
import ../reclaim { Member, Pool }
import ../sorted_list { SortedList }
import ./formulas { Load }
import ./helpers { new_list }
import ./pacing { Pace, Steady, paced_words }

with memory
with Pace = Steady {}

fn replace_key<M: Memory>(list: SortedList, edit writer: Member<M>, key: Int) {
  expect list.remove(edit writer, key)
  expect list.insert(edit writer, key)
}

test "a list has room while one removal stalls, and the next key's removal waits for it" {
  stall_at = each(1..30)
  capacity = Load { live: 5 + 1 + 3, writers: 3, readers: 3, batch: 1 }.larger_capacity()
  pool = Pool.new(paced_words, capacity, sorted_list.fields, threads: 3, batch: 1)
  list = new_list(pool, [0, 1, 2, 3, 4])
  cores.each(3, thread => {
    with Pace = Steady { stall_at: if thread == 0 { stall_at } else { none }, stall_for: 3h } {
      sim.sleep(1m * thread)
      pool.join((edit member) => match thread {
        0 => { expect list.remove(edit member, 3) }
        1 => { expect list.remove(edit member, 4) }
        else => for _ in 0..capacity { replace_key(list, edit member, 0) }
      })
    }
  })
}

test "a list has room while its visitor is slow at every key" {
  size = 20
  capacity = Load { live: size + 1 + 1, writers: 1, readers: 2, batch: 1 }.larger_capacity()
  pool = Pool.new(fake_words, capacity, sorted_list.fields, threads: 2, batch: 1)
  keys = List.filled_by(size, key => key)
  list = new_list(pool, keys)
  var visited = List<Int>()
  pool.join((edit writer) => pool.join((edit slow) => list.each(edit slow, key => {
    visited.push(key)
    for other in 0..size { replace_key(list, edit writer, other) }
  })))

  expect visited == keys
}

type Call = insert(Int) | remove(Int) | has(Int) | visit_all

fn Call.make<M: Memory>(self, list: SortedList, edit member: Member<M>) {
  match self {
    :insert(key) => _ = list.insert(edit member, key)
    :remove(key) => _ = list.remove(edit member, key)
    :has(key) => _ = list.has(edit member, key)
    :visit_all => list.each(edit member, _ => {})
  }
}

// The list is 0, 1, 2, 3 and 5. Thread 0 stalls, thread 1 works next to it and may have to wait,
// and thread 2 keeps replacing the first key, which both have to pass.
test "garbage stays small wherever a list's call stalls, and whatever waits for it" {
  stalled: Call = each(:insert(4), :remove(3), :has(3), :visit_all)
  neighbor: Call = each(:insert(3), :insert(4), :remove(2), :remove(3), :remove(5), :visit_all)
  stall_at = each(1..70)
  load = Load { live: 6 + 1 + 3, writers: 3, readers: 3, batch: 1 }
  pool = Pool.new(paced_words, load.larger_capacity(), sorted_list.fields, threads: 3, batch: 1)
  list = new_list(pool, [0, 1, 2, 3, 5])
  start = Clock.monotonic()
  cores.each(3, thread => {
    with Pace = Steady { stall_at: if thread == 0 { stall_at } else { none } } {
      sim.sleep(2m * thread)
      pool.join((edit member) => match thread {
        0 => stalled.make(list, edit member)
        1 => neighbor.make(list, edit member)
        else => {
          for _ in 0..=load.garbage_per_writer() { replace_key(list, edit member, 0) }
          expect Clock.monotonic() - start < 1h  // So thread 0 hasn't woken yet.
          expect pool.census().retired <= load.garbage_per_writer()
        }
      })
    }
  })
}
