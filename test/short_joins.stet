// Times many short joins while a reader sleeps on nodes whose members have left.
import ../memory { Ram }
import ../reclaim { Capacity, Census, Handle, Pool, Reader }
import ./checks { check_census, check_time }

fn new_pool(capacity: Capacity) -> Pool {
  Pool.new(memory.new_words, capacity, fields: 1, threads: 2)
}

// A member allocates `count` nodes, and stays in one read for the whole of `work`.
fn under_sleeper<E>(pool: Pool, count: Size, work: fn(Reader, [Handle]) fails E) {
  pool.join((edit sleeper) => {
    nodes = List.filled_by(count, _ => sleeper.allocate([0]))
    sleeper.read((reader, _) => work(reader, nodes))
  })
}

fn each_retires_a_held_node() {
  pool = new_pool(41_000)
  pool.join((edit sleeper) => {
    nodes = List.filled_by(40_000, _ => sleeper.allocate([0]))
    sleeper.read((_, _) => {
      check_time("40,000 joins that each retire a held node", 1s, () => {
        for node in nodes { pool.join((edit member) => member.retire(node)) }
      })

      check_census(pool, Census { live: 0, retired: 40_000, free: 1000 })
    })

    pool.join(_ => {})
    check_census(pool, Census { live: 0, retired: 0, free: 41_000 })
  })
}

fn the_sleeper_widens_after_each() {
  pool = new_pool(81_000)
  under_sleeper(pool, 40_000, (reader, nodes) => {
    check_time("40,000 joins that each widen the sleeper's span", 1s, () => {
      for node in nodes {
        fresh = pool.join((edit member) => {
          member.retire(node)
          member.allocate([0])
        })

        if reader.protect(fresh) is none { panic("it's live") }
      }
    })

    check_census(pool, Census { live: 40_000, retired: 40_000, free: 1000 })
  })
}

fn a_million_were_left() {
  pool = new_pool(1_001_000)
  under_sleeper(pool, 1_000_000, (_, nodes) => {
    pool.join((edit member) => {
      for node in nodes { member.retire(node) }
    })

    check_time("10,000 joins of 100 nodes each, with a million held", 2s, () => {
      for _ in 0..10_000 {
        pool.join((edit member) => {
          for _ in 0..100 { member.retire(member.allocate([0])) }
        })
      }
    })

    check_census(pool, Census { live: 0, retired: 1_000_000, free: 1000 })
  })
}

fn main() {
  with Ram = memory.new_ram() {
    each_retires_a_held_node()
    the_sleeper_widens_after_each()
    a_million_were_left()
  }
}
