// A member that's stalled or stopped keeps only a few slots from the others.
import cores
import sim
import ../memory { Memory }
import ../reclaim { Census, Full, Handle, Member, Pool }
import ./pacing { Pace, Steady, paced_words }

with memory
with Pace = Steady {}

const capacity = 3000

// Allocates until the pool is full.
fn allocate_all<M: Memory>(edit member: Member<M>, value: u64) -> List<Handle> {
  var nodes = List<Handle>()
  loop {
    nodes.push(member.allocate([value]) catch Full {} { return nodes })
  }
}

const week = 168h

fn sleep_until(time: MonotonicTime) { sim.sleep(time - Clock.monotonic()) }

// B's read and C's both hold every node, and B's ends. D's full sweep then stalls for two weeks.
fn allocate_during_stall(stall_at: Int) {
  pool = Pool.new(paced_words, capacity, fields: 1, threads: 4)
  start = Clock.monotonic()
  cores.each(2, thread => with Pace = Steady {} {
    if thread == 1 {
      sleep_until(start + week)
      pool.join((edit d) => with Pace = Steady { stall_at, stall_for: week * 2 } {
        _ = d.full_sweep()
      })

      return
    }

    pool.join((edit a) => pool.join((edit b) => pool.join((edit c) => {
      nodes = allocate_all(edit a, 7)
      c.read((reader, _) => {
        watched = [0, 1500, 2999].filter_map(at => reader.protect(nodes[at]))
        b.read((other, _) => {
          expect other.protect(nodes[1]) is not none
          for node in nodes { a.retire(node) }
          a.sweep()
        })

        sleep_until(start + week * 2)
        expect a.allocate([8]) fails Full {}
        expect watched.map(node => node.get(0)) == [7, 7, 7]
      })

      early = allocate_all(edit a, 8).size
      expect early >= 2000 and Clock.monotonic() < start + week * 3
      sleep_until(start + week * 4)
      expect allocate_all(edit a, 8).size == capacity - early
      expect pool.census() == Census { live: capacity, retired: 0, free: 0 }
    })))
  })
}

test "while a full sweep is stalled among 3,000 nodes, others can allocate 2,000 of their slots" {
  allocate_during_stall(each(1, 12, 20, 300, 700, 1200, 4000, 8000))
}
