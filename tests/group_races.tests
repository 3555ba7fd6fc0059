// Groups that are asked for while other calls are under way.
import cores
import sim
import ../memory { Memory, fake_words }
import ../reclaim { Capacity, Full, Handle, Member, Pool }
import ./helpers { expect_no_slot_lost, expect_values }
import ./pacing { Access, Pace, Steady, paced_words }

with memory
with Pace = Steady {}

// Asks for nodes whose values count up from `first`. Returns no handles if the pool is full.
fn ask<M: Memory>(edit member: Member<M>, size: Size, first: Int) -> List<Handle> {
  nodes = member.allocate_group(List.filled_by(size, at => [u64(first + at)])) catch Full {} {
    return []
  }

  expect nodes.size == size
  nodes
}

test "groups that compete for too few slots each get all or none, and lose no slot" (_order: u64) {
  pool = Pool.new(fake_words, capacity: 5, fields: 1, threads: 3, batch: 2)
  simulate(only: [], () => cores.each(3, thread => pool.join((edit member) => {
    for _ in 0..3 {
      nodes = ask(edit member, 2 + thread, 100 * thread)
      expect_values(edit member, nodes, 100 * thread)
      for node in nodes { member.retire(node) }
    }
  })))

  expect_no_slot_lost(pool, 5, live: 0)
}

// The larger formula gives 9 slots for 6 live nodes, 3 writers, no readers and a batch of 1.
test "no group fails in a pool that has the larger formula's capacity" (_order: u64) {
  pool = Pool.new(fake_words, capacity: 9, fields: 1, threads: 3, batch: 1)
  simulate(only: [], () => cores.each(3, thread => pool.join((edit member) => {
    for _ in 0..4 {
      nodes = ask(edit member, 1 + thread, 0)
      expect nodes.size == 1 + thread
      for node in nodes { member.retire(node) }
    }
  })))

  expect_no_slot_lost(pool, 9, live: 0)
}

// No group below makes this many accesses.
const many = 130

// Of 5 slots, 4 are free. One member asks for a group and stalls, and another then asks for its
// own. Returns how many nodes each got.
fn ask_during_stall(stalled_size: Size, stall_at: Int, other_size: Size) -> List<Int> {
  pool = Pool.new(paced_words, capacity: 5, fields: 1, threads: 2)
  _ = pool.join((edit member) => member.allocate([7]))
  start = Clock.monotonic()
  counts = cores.map([0, 1], thread => with Pace = Steady {} {
    pool.join((edit member) => {
      var pace = Steady { stall_at: if thread == 0 { stall_at } else { none }, stall_for: 2h }
      sim.sleep(1h * thread)
      nodes = with Pace = edit pace {
        ask(edit member, if thread == 0 { stalled_size } else { other_size }, 100 * thread)
      }

      expect pace.accesses < many
      if thread == 1 { expect Clock.monotonic() - start < 2h }
      sim.sleep(3h)
      expect_values(edit member, nodes, 100 * thread)
      nodes.size
    })
  })

  expect_no_slot_lost(pool, 5, live: 1 + counts.sum())
  counts
}

test "wherever a group stalls, another doesn't wait for it, and just one gets the last slots" {
  expect ask_during_stall(3, each(1..many), 2) is [3, 0] | [0, 2]
}

test "wherever a group that can't fit stalls, it keeps no slot from another" {
  other_size = each(1, 4)
  expect ask_during_stall(each(5, 6), each(1..many), other_size) == [0, other_size]
}

// The group is slow, and the other member frees a slot after every few of its accesses.
test "a group that's larger than the capacity never makes a busy member fail" {
  rest = 1m * each(1..8)
  pool = Pool.new(paced_words, capacity: 4, fields: 1, threads: 2, batch: 1)
  cores.each(2, thread => with Pace = Steady {} {
    pool.join((edit member) => if thread == 0 {
      with Pace = Slow {} { expect ask(edit member, 5, 0) == [] }
    } else {
      for _ in 0..50 {
        member.retire(member.allocate([7]))
        sim.sleep(rest)
      }
    })
  })

  expect_no_slot_lost(pool, 4, live: 0)
}

// A slot that was taken and put back would have a later handle than in an undisturbed pool.
test "a group that's larger than the capacity takes no slot, even while the stack changes" (
  _order: u64,
) {
  undisturbed = Pool.new(fake_words, capacity: 6, fields: 1, threads: 2)
  expected = undisturbed.join((edit member) => ask(edit member, 6, 0)).map(node => node.bits)
  pool = Pool.new(fake_words, capacity: 6, fields: 1, threads: 2)
  made = simulate(only: [], () => cores.map([0, 1], thread => pool.join((edit member) => {
    List.filled_by(3, _ => ask(edit member, if thread == 0 { 7 } else { 1 }, 0)).flatten()
  })))

  expect made.map(nodes => nodes.size) == [0, 3]
  rest = pool.join((edit member) => ask(edit member, 3, 0))
  expect Set.of((made[1] + rest).map(node => node.bits)) == Set.of(expected)
}

data Slow {}

Slow is Pace {
  fn stall(self, _access: Access) -> Duration { 1m }
}

// The group is one slot short until the second seat's member frees one, behind the group's count.
test "wherever a group stalls, it misses only a slot that's freed at the very end" {
  stall_at = each(1..many)
  pool = Pool.new(paced_words, capacity: 3, fields: 1, threads: 3, batch: 1)
  nodes = pool.join((edit member) => ask(edit member, 2, 0))
  cores.each(2, thread => with Pace = Steady {} {
    sim.sleep(1m * thread)
    pool.join((edit member) => {
      sim.sleep(10m * (1 + thread))
      if thread == 1 { return member.retire(nodes[0]) }

      var pace = Steady { stall_at }
      found = with Pace = edit pace { ask(edit member, 2, 0) }
      expect pace.accesses < many
      expect found.is_empty() == (stall_at >= pace.accesses)
    })
  })
}

// Each takes half of the slots, puts them back, and tries again just as the other does.
test "two groups that keep in step both come to an end" {
  pool = Pool.new(paced_words, capacity: 4, fields: 1, threads: 2)
  counts = cores.map([0, 1], thread => with Pace = Steady {} {
    pool.join((edit member) => {
      sim.sleep(1m - 1s * member.seat)
      ask(edit member, 3, 100 * thread).size
    })
  })

  expect_no_slot_lost(pool, 4, live: counts.sum())
}

// Returns how many accesses a group of 3 makes to fail with 2 slots free, after the first sweep.
fn cost_of_failing(held: Size, capacity: Capacity) -> Int {
  pool = Pool.new(paced_words, capacity, fields: 1, threads: 1)
  pool.join((edit member) => {
    nodes = ask(edit member, capacity - 2, 0)
    member.read((_, edit inside) => {
      for node in nodes[..held] { inside.retire(node) }
      inside.full_sweep()
      before = Pace.accesses
      expect ask(edit inside, 3, 0) == []
      Pace.accesses - before
    })
  })
}

test "a group costs no more to fail in a larger pool, or with more nodes held back" {
  expect cost_of_failing(each(2, 200), each(202, 500)) == cost_of_failing(1, 3)
}

fn cost_of_succeeding(capacity: Capacity, threads: reclaim.Count) -> Int {
  Pool.new(paced_words, capacity, fields: 1, threads: threads).join((edit member) => {
    before = Pace.accesses
    expect ask(edit member, 3, 0).size == 3
    Pace.accesses - before
  })
}

test "a group that its own stack can fill costs no more for more free slots or seats" {
  expect cost_of_succeeding(500, each(1, 16)) == cost_of_succeeding(3, 1)
}

// One of two members makes some nodes, and may then retire them and sweep.
data Turn { is_second: Bool, size: Few, gives_back: Bool }

type Few = u8 where it < 6

// Returns how many accesses each turn makes to allocate, in a pool with just enough slots.
fn costs_of_filling(turns: [Turn], threads: reclaim.Count, by_groups: Bool) -> List<Int> {
  pool = Pool.new(paced_words, 1 + turns.sum(turn => Int(turn.size)), fields: 1, threads: threads)
  var members = List.filled_by(2, _ => reclaim.arrive(pool))
  turns.map(turn => {
    edit member = members[Int(turn.is_second)]
    before = Pace.accesses
    nodes = if by_groups {
      ask(edit member, turn.size, 0)
    } else {
      List.filled_by(turn.size, _ => member.allocate([0]))
    }

    cost = Pace.accesses - before
    expect nodes.size == turn.size
    if turn.gives_back {
      for node in nodes { member.retire(node) }
      member.sweep()
    }

    cost
  })
}

test "a group costs at most twice what its nodes do singly, wherever the free slots are" (
  turns: List<Turn>,
) {
  threads = each(2, 7, 100)
  singly = costs_of_filling(turns, threads, by_groups: false)
  for at, cost in costs_of_filling(turns, threads, by_groups: true) {
    expect cost <= 2 * singly[at] + 1  // An empty group looks at one stack.
  }
}
