// Members that sweep for each other at the same time.
import cores
import sim
import ../memory { fake_words }
import ../reclaim { Capacity, Census, Full, Pool }
import ./helpers { expect_room_for }
import ./pacing { Pace, Steady, paced_words }

with memory
with Pace = Steady {}

// No full sweep below makes this many accesses.
const many = 280

test "wherever a full sweep stalls, other sweeps don't wait for it, and each slot is freed once" {
  stall_at = each(1..many)
  pool = Pool.new(paced_words, capacity: 60, fields: 1, threads: 3)
  start = Clock.monotonic()
  cores.each(3, thread => with Pace = Steady {} {
    pool.join((edit member) => {
      if thread == 0 {
        for node in List.filled_by(60, _ => member.allocate([7])) { member.retire(node) }
        sim.sleep(2h)
        member.sweep()
      } else if thread == 1 {
        var pace = Steady { stall_at, stall_for: 3h }
        sim.sleep(1h)
        with Pace = edit pace { member.full_sweep() }
        expect pace.accesses < many
      } else {
        sim.sleep(2h + 15m)
        member.full_sweep()
      }

      if thread != 1 { expect Clock.monotonic() - start < 3h }
      sim.sleep(6h)
      if thread == 1 {
        expect pool.census() == Census { live: 0, retired: 0, free: 60 }
        expect_room_for(edit member, 60)
      }
    })
  })
}

// Nobody retires a whole batch, so each node is first swept by whoever gets to it.
test "members that sweep for each other free nothing early, and count each slot once" (
  _order: u64,
) {
  pool = Pool.new(fake_words, capacity: 9, fields: 1, threads: 4)
  nodes = pool.join((edit member) => List.filled_by(9, _ => member.allocate([7])))
  pool.join((edit last) => {
    counts = simulate(only: [], () => cores.map([0, 1, 2], thread => pool.join((edit member) => {
      var count = 0
      for at in thread..9 by 3 {
        member.read((reader, edit inside) => {
          watched = reader.protect(nodes[(at + 1) % 9])
          inside.retire(nodes[at])
          count += inside.full_sweep()
          if watched is some(node) { expect node.get(0) == 7 }
        })

        count += member.full_sweep()
      }

      // Leaving would sweep too, without saying how many it freed.
      sim.sleep(1h * (1 + thread))
      count + member.full_sweep()
    })))

    expect counts.sum() == 9
    expect_room_for(edit last, 9)
  })
}

// Returns how many accesses a full sweep and a failed allocation make, after the first sweep of
// nodes that an idle member retired. Two readers hold them, and one of those keeps starting anew.
fn costs_when_full(held: Size, capacity: Capacity) -> List<Int> {
  pool = Pool.new(paced_words, capacity, fields: 1, threads: 3)
  pool.join((edit brief) => pool.join((edit idler) => pool.join((edit sleeper) => {
    nodes = List.filled_by(capacity, _ => sleeper.allocate([0]))
    sleeper.read((_, edit inside) => {
      _ = brief.read((_, _) => {
        for node in nodes[..held] { idler.retire(node) }
        inside.full_sweep()
      })

      inside.full_sweep()
      List.filled_by(4, turn => {
        before = Pace.accesses
        brief.read((_, edit busy) => if turn % 2 == 0 {
          expect busy.full_sweep() == 0
        } else {
          expect busy.allocate([0]) fails Full {}
        })

        Pace.accesses - before
      })
    })
  })))
}

test "failing to allocate costs no more for a larger pool, or for more nodes that are held back" {
  expect costs_when_full(each(2, 63, 64, 200), each(200, 500)) == costs_when_full(1, 1)
}
