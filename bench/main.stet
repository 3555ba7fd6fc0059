// Times the pool by itself and under the sorted list, with and without a sleeping reader.
import cores
import random
import ../memory { Ram }
import ../reclaim { Member, Pool }
import ../sorted_list { SortedList }

// Runs `work` on each of the threads, where it takes `turns` turns.
fn time<E: Copy>(
  label: Str,
  pool: Pool,
  threads: Int,
  turns: Int,
  work: concurrent fn(edit Member, Int) fails E,
) {
  start = Clock.monotonic()
  cores.each(threads, thread => pool.join((edit member) => work(edit member, thread)))
  nanoseconds = (Clock.monotonic() - start).float_seconds() * 1e9 / F64(turns)
  Console.print(
    "{label.pad_end(44)} {threads.with_noun("thread", "threads").pad_end(9)} "
      + "{nanoseconds.to_fixed(1).pad_start(8)} ns a turn"
  )
}

fn time_reads(pool: Pool, threads: Int) {
  turns = 2_000_000
  node = pool.join((edit member) => member.allocate([1, 2]))
  time("read one node", pool, threads, turns, (edit member, _) => {
    for _ in 0..turns {
      if member.read((reader, _) => reader.protect(node)?.get(0)) != 1 { panic("the node changed") }
    }
  })
}

fn time_recycling(label: Str, pool: Pool, threads: Int) {
  turns = 1_000_000
  time(label, pool, threads, turns, (edit member, _) => {
    for _ in 0..turns { member.retire(member.allocate([1, 2])) }
  })
}

fn time_groups(pool: Pool, threads: Int) {
  turns = 300_000
  group: List<List<u64>> = [[1, 2], [3, 4], [5, 6]]
  time("allocate a group of 3, and retire each", pool, threads, turns, (edit member, _) => {
    for _ in 0..turns {
      for node in member.allocate_group(group) { member.retire(node) }
    }
  })
}

// Half the turns are searches, and the rest are inserts and removals.
fn time_list(label: Str, pool: Pool, list: SortedList, threads: Int, keys: Int) {
  turns = 100_000
  time(label, pool, threads, turns, (edit member, thread) => {
    var rng = random.new(u64(thread))
    for _ in 0..turns {
      key = rng.below(keys)
      _ = match rng.below(4) {
        0 => list.insert(edit member, key)
        1 => list.remove(edit member, key)
        else => list.has(edit member, key)
      }
    }
  })
}

fn time_everything() {
  held = 1_000_000
  for threads in [1, 4] {
    pool = Pool.new(memory.new_words, 2 * held, sorted_list.fields, threads: threads + 1)
    time_reads(pool, threads)
    time_recycling("allocate and retire", pool, threads)
    time_groups(pool, threads)
    pool.join((edit sleeper) => {
      list = SortedList.new(edit sleeper)
      time_list("list of about 128", pool, list, threads, 256)
      sleeper.read(
        (_, _) => time_list("list of about 128, with a sleeper", pool, list, threads, 256)
      )

      nodes = List.filled_by(held, _ => sleeper.allocate([1, 2]))
      sleeper.read((_, _) => {
        pool.join((edit member) => {
          for node in nodes { member.retire(node) }
        })

        time_recycling("allocate and retire, with a million held", pool, threads)
      })
    })
  }
}

fn main() {
  with Ram = memory.new_ram() { time_everything() }
}
