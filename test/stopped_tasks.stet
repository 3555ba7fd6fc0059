// Stops a task by a real limit, just after a read that held back a million slots has ended.
import tasks { Limits, StopReport }
import ../memory { Ram }
import ../reclaim { Full, Member, Pool }

const capacity = 1_000_000

data SlotsLost { allocated: Int }

fn allocate_all(edit member: Member) -> Int {
  var count = 0
  loop {
    _ = member.allocate([0]) catch Full {} { return count }
    count += 1
  }
}

fn join_under(label: Str, limits: Limits) {
  pool = Pool.new(memory.new_words, capacity, fields: 1, threads: 4)
  pool.join((edit a) => pool.join((edit b) => {
    nodes = List.filled_by(capacity, _ => a.allocate([0]))
    b.read((_, _) => {
      for node in nodes { a.retire(node) }
      a.sweep()
    })

    tasks.isolated(limits: limits, () => pool.join(_ => {})) catch StopReport(_) {
      Console.print("a task with {label} was stopped")
    }

    allocated = allocate_all(edit a)
    Console.print("after a task with {label}, {allocated.with_commas()} slots could be allocated")
    if allocated < 999_000 { fail SlotsLost { allocated } }
  }))
}

fn main() {
  with Ram = memory.new_ram() {
    join_under("32 MiB", Limits { memory: 32 << 20 })
    join_under("50 ms", Limits { cpu: :total(50ms) })
  }
}
