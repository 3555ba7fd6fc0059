// A `read` may start threads of its own, which then share its reader and its span.
import cores
import sim
import ../memory
import ../reclaim { Full, Pool }
import ./pacing { Pace, Steady, paced_words }

with memory
with Pace = Steady {}

test "a thread that stalls in `protect` isn't fooled by another that widens their span" {
  stall_at = each(1..8)
  pool = Pool.new(paced_words, capacity: 1, fields: 1, threads: 2, batch: 1)
  pool.join((edit lender) => lender.read((reader, edit inside) => {
    inside.sweep()
    late = inside.allocate([7])
    cores.each(2, thread => {
      if thread == 0 {
        with Pace = Steady { stall_at } {
          if reader.protect(late) is some(node) { expect node.get(0) == 7 }
        }
      } else {
        with Pace = Steady {} {
          sim.sleep(1m)
          pool.join((edit writer) => {
            writer.retire(late)
            expect reader.protect(writer.allocate([8]) catch Full {} { return }) is not none
          })
        }
      }
    })
  }))
}
