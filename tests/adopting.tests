// A sweep has to judge a node by spans that it read after adopting it.
import cores
import sim
import ../memory
import ../reclaim { Census, Full, Pool }
import ./pacing { Pace, Steady, paced_words }

with memory
with Pace = Steady {}

// No sweep below makes this many accesses.
const many = 64

// The sweep begins while nobody is reading. While it's stalled, the only node is retired under two
// reads, of which one then ends. The member that retires it leaves, or idles with it in its batch.
fn sweep_past_new_readers(stall_at: Int, is_brief_first: Bool, is_full: Bool, leaves: Bool) {
  pool = Pool.new(paced_words, capacity: 1, fields: 1, threads: 4)
  handle = pool.join((edit member) => member.allocate([7]))
  cores.each(2, thread => with Pace = Steady {} {
    if thread == 0 {
      pool.join((edit sweeper) => {
        var pace = Steady { stall_at, stall_for: 1h }
        with Pace = edit pace {
          if is_full { sweeper.full_sweep() } else { sweeper.sweep() }
        }

        expect pace.accesses < many
        sim.sleep(1h)
        expect pool.census() == Census { live: 0, retired: 1, free: 0 }
        expect sweeper.allocate([8]) fails Full {}
      })

      return
    }

    sim.sleep(10m)
    pool.join((edit brief) => pool.join((edit slow) => {
      if not is_brief_first { swap(edit brief, edit slow) }
      slow.read((reader, _) => {
        node = reader.protect(handle) else panic("it's live")
        brief.read((_, edit inside) => if leaves {
          pool.join((edit retirer) => retirer.retire(handle))
        } else {
          inside.retire(handle)
        })

        sim.sleep(3h)
        expect node.get(0) == 7
      })
    }))
  })
}

test "wherever a sweep stalls, it frees no node under a reader that began meanwhile" {
  sweep_past_new_readers(
    stall_at: each(1..many),
    is_brief_first: each(false, true),
    is_full: each(false, true),
    leaves: each(false, true),
  )
}
