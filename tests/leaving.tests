// What becomes of a member's retired nodes once it has left, and what they cost the others.
import cores
import sim
import ../memory { Memory, fake_words }
import ../reclaim { Census, Handle, Member, Pool, Reader }
import ./helpers { allocate_many, expect_no_slot_lost }
import ./pacing { Pace, PacedWords, Steady, paced_words }

with memory
with Pace = Steady {}

fn retire_and_leave<M: Memory>(pool: Pool<M>, nodes: [Handle]) {
  pool.join((edit member) => {
    for node in nodes { member.retire(node) }
  })
}

test "a member's held node is freed once the read that held it ends, though another begins" {
  pool = Pool.new(fake_words, capacity: 1000, fields: 1, threads: 2)
  pool.join((edit sleeper) => {
    nodes = allocate_many(edit sleeper, 1000, [0])
    sleeper.read((_, _) => retire_and_leave(pool, nodes))
    sleeper.read((_, _) => pool.join((edit newcomer) => {
      expect newcomer.allocate([0]) succeeds
      expect pool.census() == Census { live: 1, retired: 0, free: 999 }
    }))
  })
}

type Few = u8 where it < 6

// A passing reader holds back some nodes of its own, which are piled while it reads.
type Step = join(Few) | sweep | widen(Few) | pass_by(Few)

fn Step.run(
  self,
  pool: Pool<PacedWords>,
  sleeper: Reader<PacedWords>,
  edit stayer: Member<PacedWords>,
) {
  match self {
    :join(count) => pool.join((edit member) => {
      for _ in 0..count { member.retire(member.allocate([0])) }
    })
    :sweep => stayer.sweep()
    :widen(count) => {
      nodes = allocate_many(edit stayer, count, [0])
      for node in nodes { expect sleeper.protect(node) is not none }
      retire_and_leave(pool, nodes)
    }
    :pass_by(count) => {
      nodes = allocate_many(edit stayer, count, [0])
      stayer.read((_, _) => retire_and_leave(pool, nodes))
    }
  }
}

const most_held = 30

// Returns how many accesses each step makes, once `held` nodes have been piled for a sleeper.
// Another reader held them too at first, from an earlier seat or a later one.
fn costs(steps: [Step], held: Size, is_sleeper_first: Bool) -> List<Int> {
  pool = Pool.new(paced_words, most_held + 6 * steps.size, fields: 1, threads: 3, batch: 4)
  pool.join((edit sleeper) => pool.join((edit stayer) => {
    if not is_sleeper_first { swap(edit sleeper, edit stayer) }
    nodes = allocate_many(edit sleeper, most_held, [0])
    sleeper.read((reader, _) => {
      stayer.read((_, _) => retire_and_leave(pool, nodes[..held]))
      pool.join(_ => {})
      steps.map(step => {
        before = Pace.accesses
        step.run(pool, reader, edit stayer)
        Pace.accesses - before
      })
    })
  }))
}

test "no call costs more for the number of nodes that a sleeper holds back" (
  steps: List<Step>,
  is_sleeper_first: Bool,
) {
  expect costs(steps, most_held, is_sleeper_first) == costs(steps, 1, is_sleeper_first)
}

// No join below makes this many accesses as it arrives and leaves.
const many = 96

// Only arriving and leaving go at the caller's pace.
fn retire_then_stall(pool: Pool<PacedWords>, nodes: [Handle]) {
  pool.join((edit member) => with Pace = Steady {} {
    for node in nodes { member.retire(node) }
  })
}

// A member stalls on its way out, with two nodes that a read held. They're its own, or else ones
// that it's adopting. Meanwhile that read ends, and the next at that seat gets `held` nodes.
// Returns how many accesses the stalled member makes, and how many an empty join does afterward.
fn costs_after_stall(stall_at: Int, is_adopting: Bool, held: Size) -> List<Int> {
  pool = Pool.new(paced_words, 2 + most_held, fields: 1, threads: 3)
  (early, late) = pool.join(
    (edit member) => (
      allocate_many(edit member, 2, [0]),
      allocate_many(edit member, most_held, [0]),
    )
  )
  cores.map([0, 1], thread => {
    with Pace = Steady {} {
      if thread == 0 {
        var pace = Steady { stall_at, stall_for: 3h }
        sim.sleep(10m)
        with Pace = edit pace {
          retire_then_stall(pool, if is_adopting { [] } else { early })
        }

        expect pace.accesses < many
        return pace.accesses
      }

      pool.join((edit sleeper) => {
        sleeper.read((_, _) => if is_adopting {
          retire_and_leave(pool, early)
        } else {
          sim.sleep(1h)
        })

        if is_adopting { sim.sleep(1h) }
        sleeper.sweep()
        sleeper.read((_, _) => {
          // This doesn't wait for the stalled member.
          start = Clock.monotonic()
          retire_and_leave(pool, late[..held])
          expect Clock.monotonic() - start < 1h
          sim.sleep(4h)

          var pace = Steady {}
          with Pace = edit pace {
            pool.join(_ => {})
          }

          expect pool.census() == Census { live: most_held - held, retired: held, free: 2 }
          pace.accesses
        })
      })
    }
  })
}

test "wherever a leaving member stalls, its nodes are freed, and the next read's are left alone" {
  stall_at = each(3..many)  // Before that, it's looking for a seat, and has retired nothing.
  is_adopting = each(false, true)
  expect costs_after_stall(stall_at, is_adopting, most_held)
    == costs_after_stall(stall_at, is_adopting, 1)
}

// The stalled member has one node for the sleeper, and one for a read that ends meanwhile. A third
// node is then piled for the next read at that seat, which ends too, while another still holds it.
test "wherever a leaving member stalls, no node is freed under a reader, or freed twice" {
  stall_at = each(5..many)  // Before that, it's looking for a seat.
  pool = Pool.new(paced_words, capacity: 3, fields: 1, threads: 5)
  pool.join((edit sleeper) => {
    first = sleeper.allocate([7])
    sleeper.read((_, edit inside) => {
      inside.sweep()
      second = inside.allocate([7])
      cores.each(2, thread => with Pace = Steady {} {
        if thread == 0 {
          var pace = Steady { stall_at, stall_for: 3h }
          sim.sleep(10m)
          with Pace = edit pace { retire_then_stall(pool, [first, second]) }
          expect pace.accesses < many
          return
        }

        pool.join((edit brief) => pool.join((edit slow) => {
          brief.read((_, _) => sim.sleep(1h))
          brief.sweep()
          third = brief.allocate([7])
          slow.read((reader, _) => {
            node = reader.protect(third) else panic("it's live")
            brief.read((_, _) => retire_and_leave(pool, [third]))
            sim.sleep(4h)
            pool.join(_ => {})
            expect node.get(0) == 7
            expect pool.census() == Census { live: 0, retired: 2, free: 1 }
          })
        }))
      })
    })
  })

  expect_no_slot_lost(pool, 3, live: 0)
}

// Three members pile nodes for one read just as it ends, and more are piled for the next.
test "members that leave as one read follows another free nothing early, and nothing late" (
  _order: u64,
) {
  pool = Pool.new(fake_words, capacity: 9, fields: 1, threads: 5)
  nodes = pool.join((edit member) => List.filled_by(9, _ => member.allocate([7])))
  simulate(only: [], () => cores.each(4, thread => pool.join((edit member) => {
    if thread < 3 {
      sim.sleep(1m)
      for node in nodes[2 * thread..2 * thread + 2] { member.retire(node) }
      sim.sleep(59m + 200ms * thread)
      return
    }

    member.read((_, edit inside) => {
      sim.sleep(30m)
      inside.sweep()  // So the next read begins in a later epoch than those retirements.
      sim.sleep(30m)
    })

    member.read((reader, _) => {
      held = nodes[6..].filter_map(node => reader.protect(node))
      for node in held { retire_and_leave(pool, [node.handle]) }
      sim.sleep(1h)
      pool.join(_ => {})
      expect pool.census() == Census { live: 0, retired: 3, free: 6 }
      expect held.map(node => node.get(0)) == [7, 7, 7]
    })
  })))

  expect_no_slot_lost(pool, 9, live: 0)
}
