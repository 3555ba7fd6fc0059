// Runs the pool on real threads, which the simulated tests can't.
import cores
import random
import ../memory { Ram }
import ../reclaim { Census, Full, Handle, Member, Pool }
import ../sorted_list { SortedList }
import ./checks { Broken, check, check_census }

const threads = 4

// Expects that a sweep leaves no garbage, and that every slot that isn't live can be allocated.
fn check_no_slot_lost(pool: Pool, capacity: Int, live: Int) {
  pool.join((edit member) => {
    member.sweep()
    check_census(pool, Census { live, retired: 0, free: capacity - live })
    for _ in live..capacity { _ = member.allocate([0, 0]) }
  })
}

// Replaces the root's target, or reads it. A target's fields are a number and its complement.
fn take_turn(edit member: Member, root_handle: Handle, is_writer: Bool, number: u64) {
  member.read((reader, edit inside) => {
    root = reader.protect(root_handle) else panic("the root is never retired")
    link = root.get(0)
    handle = Handle.from_link(link) else panic("the root always has a target")
    target = reader.protect(handle) else return
    seen = target.get(0)
    if is_writer {
      fresh = inside.allocate([number, ~number]) catch Full {} { return }
      inside.retire(if root.compare_swap(0, link, fresh.bits) { handle } else { fresh })
    }

    check(target.get(1) == ~seen and target.get(0) == seen, "a node never changes under its reader")
  })
}

// With a sweep at every retirement and few slots, each is reused as early as it ever would be. With
// a larger batch than the pool, threads keep making full sweeps for each other.
fn readers_keep_their_nodes(batch: Int) {
  pool = Pool.new(memory.new_words, capacity: 16, fields: 2, threads: threads, batch: batch)
  root = pool.join((edit member) => member.allocate([member.allocate([0, ~u64(0)]).bits, 0]))
  cores.each(threads, thread => {
    var rng = random.new(u64(thread))
    for _ in 0..20_000 {
      pool.join((edit member) => {
        for _ in 0..20 {
          take_turn(edit member, root, rng.below(2) == 0, u64(rng.below(1 << 60)))
        }
      })
    }
  })

  check_no_slot_lost(pool, 16, live: 2)
}

// The threads want more slots than there are, so groups keep putting back what they've taken.
fn groups_compete(batch: Int) {
  pool = Pool.new(memory.new_words, capacity: 8, fields: 2, threads: threads, batch: batch)
  cores.each(threads, thread => pool.join((edit member) => {
    group: List<List<u64>> = List.filled_by(2 + thread, at => [u64(thread), u64(at)])
    for _ in 0..50_000 {
      nodes = member.allocate_group(group) catch Full {} { continue }
      check_group(edit member, nodes, group)
      for node in nodes { member.retire(node) }
    }
  }))

  check_no_slot_lost(pool, 8, live: 0)
}

fn check_group(edit member: Member, nodes: [Handle], group: [List<u64>]) {
  check(nodes.size == group.size, "a group makes all of its nodes")
  member.read((reader, _) => {
    for at, values in group {
      check(reader.protect(nodes[at])?.get_pair(0) == (values[0], values[1]), "each has its values")
    }
  })
}

// Three threads replace a node at a time in a pool that's half free, and the fourth asks for too
// many.
fn oversized_groups_harm_nobody() {
  capacity = 10_000
  pool = Pool.new(memory.new_words, capacity, fields: 1, threads: threads, batch: 8)
  _ = pool.join((edit member) => member.allocate_group(List.filled(5000, [0])))
  group: List<List<u64>> = List.filled(capacity + 1, [0])
  end = Clock.monotonic() + 2s
  cores.each(threads, thread => pool.join((edit member) => {
    while Clock.monotonic() < end {
      if thread == 0 {
        _ = member.allocate_group(group) catch Full {} { continue }
        check(false, "a group that's larger than the capacity fails")
      } else {
        member.retire(member.allocate([0]) catch Full {} {
          fail Broken { rule: "a single node fits" }
        })
      }
    }
  }))
}

fn large_group_fits_just_once() {
  size = 1_000_000
  capacity = 2 * size - 1
  pool = Pool.new(memory.new_words, capacity, fields: 2, threads: threads)
  group: List<List<u64>> = List.filled_by(size, at => [u64(at), 7])
  pool.join((edit member) => {
    check_group(edit member, member.allocate_group(group), group)
    _ = member.allocate_group(group) catch Full {} { return }
    check(false, "a group that's one slot short fails")
  })

  check_no_slot_lost(pool, capacity, live: size)
}

// Returns how many more times this thread inserted each key than it removed it.
fn churn(pool: Pool, list: SortedList, keys: Int, seed: Int) -> List<Int> {
  var rng = random.new(u64(seed)), balances = List.filled(keys, 0)
  pool.join((edit member) => {
    for _ in 0..200_000 {
      key = rng.below(keys)
      balances[key] += if rng.below(2) == 0 {
        Int(list.insert(edit member, key))
      } else {
        -Int(list.remove(edit member, key))
      }
    }
  })

  balances
}

// The pool has room for at most a fiftieth of the nodes that are made while the reader sleeps, and
// no insert may fail.
fn list_outlasts_a_sleeper(keys: Int, batch: Int, capacity: Int) {
  pool = Pool.new(memory.new_words, capacity, sorted_list.fields, threads + 1, batch)
  live = pool.join((edit member) => {
    list = SortedList.new(edit member)
    for key in 0..keys { _ = list.insert(edit member, key) }
    var balances = List<List<Int>>()
    list.each(edit member, key => {
      if key != keys / 2 { return }
      balances =
        cores.map(List.filled_by(threads, seed => seed), seed => churn(pool, list, keys, seed))
      pool.join((edit adopter) => adopter.sweep())
      check(
        pool.census().retired <= keys + threads * batch,
        "a sleeper holds only its own span's nodes",
      )
    })

    var size = 0
    for key in 0..keys {
      copies = 1 + balances.sum(balance => balance[key])
      check(
        copies == Int(list.has(edit member, key)),
        "the list has what was inserted and not removed",
      )
      size += copies
    }

    1 + size
  })

  check_no_slot_lost(pool, capacity, live)
}

fn large_pool_is_recycled() {
  share = 1_000_000
  pool = Pool.new(memory.new_words, share * threads, fields: 2, threads: threads)
  cores.each(threads, _ => pool.join((edit member) => {
    for node in List.filled_by(share, _ => member.allocate([0, 0])) { member.retire(node) }
  }))

  check_no_slot_lost(pool, share * threads, live: 0)
}

// Two reads hold every node, and the first ends. The threads then move its nodes to the second, a
// handful at a time, while their own reads come and go. They free them once that one has ended too.
fn sweeps_share_an_ended_read() {
  capacity = 400_000
  pool = Pool.new(memory.new_words, capacity, fields: 2, threads: threads + 2)
  pool.join((edit first) => pool.join((edit second) => {
    nodes = first.allocate_group(List.filled(capacity, [7, 7]))
    second.read((reader, _) => {
      watched = nodes.filter_map(node => reader.protect(node))
      first.read((_, edit inside) => {
        for node in nodes { inside.retire(node) }
      })

      cores.each(threads, _ => pool.join((edit member) => member.read((_, edit inside) => {
        check(inside.full_sweep() == 0, "a held slot isn't freed")
      })))

      check(watched.all(node => node.get(0) == 7), "a node never changes under its reader")
    })

    cores.each(threads, _ => pool.join(_ => {}))
  }))

  check_no_slot_lost(pool, capacity, live: 0)
}

fn main() {
  with Ram = memory.new_ram() {
    readers_keep_their_nodes(batch: 1)
    readers_keep_their_nodes(batch: 64)
    list_outlasts_a_sleeper(keys: 64, batch: 16, capacity: 4000)
    list_outlasts_a_sleeper(keys: 8, batch: 1, capacity: 357)  // The example in README.md.
    large_pool_is_recycled()
    sweeps_share_an_ended_read()
    groups_compete(batch: 1)
    groups_compete(batch: 64)
    oversized_groups_harm_nobody()
    large_group_fits_just_once()
  }
}
