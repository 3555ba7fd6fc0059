// `allocate` looks at one stack at a time, while other threads move the free slots between them.
import cores
import sim { Sim }
import ../memory
import ../reclaim { Capacity, Full, Member, Pool }
import ./pacing { Access, Pace, PacedWords, Steady, paced_words }

with memory

data SlowGets { time: Duration }

SlowGets is Pace {
  fn stall(self, access: Access) -> Duration {
    if access is :get { @time } else { 0s }
  }
}

// A slot goes to the stack of the member that retires it.
fn move_free_slots(edit from: Member<PacedWords>, edit to: Member<PacedWords>, count: Size) {
  for _ in 0..count { to.retire(from.allocate([0])) }
}

fn search_among_moving_slots(capacity: Capacity, group_size: Size?) {
  with Pace = SlowGets { time: 0s } {
    pool = Pool.new(paced_words, capacity, fields: 1, threads: 3, batch: 1)
    simulate(only: [], () => cores.each(2, thread => {
      if thread == 0 {
        with Pace = SlowGets { time: 1m } {
          pool.join((edit slow) => if group_size is some(size) {
            expect slow.allocate_group(List.filled(size, [0])) succeeds
          } else {
            expect slow.allocate([0]) succeeds
          })
        }
      } else {
        pool.join((edit left) => pool.join((edit right) => {
          for _ in 0..if group_size is none { 4 } else { 16 } {
            move_free_slots(edit left, edit right, capacity)
            sim.sleep(1m * (1 + Sim.below(4)))
            move_free_slots(edit right, edit left, capacity)
            sim.sleep(1m * (1 + Sim.below(4)))
          }
        }))
      }
    }))
  }
}

// The larger formula gives 5 slots for 2 live nodes, 3 writers, no readers and a batch of 1.
test "a slow thread finds a free slot, though they keep moving between stacks" (_order: u64) {
  search_among_moving_slots(5, group_size: none)
}

test "a slow group finds its slots, though they keep moving between stacks" (_order: u64) {
  search_among_moving_slots(6, group_size: 2)
}

const threads = 2

// No call below makes this many accesses.
const many = 48

data Search { is_full: Bool, accesses: Int }

// One member retires the only node, and stalls. The other then allocates, and if it stalls too, it
// wakes after the first has returned. The first to join gets the first stack.
fn search_during_sweep(sweeper_stall: Int, searcher_stall: Int?, sweeper_joins: Int) -> Search {
  with Pace = Steady {} {
    pool = Pool.new(paced_words, capacity: 1, fields: 1, threads: threads, batch: 1)
    node = pool.join((edit member) => member.allocate([7]))
    searches = cores.map([0, 1], thread => {
      with Pace = Steady {} {
        sim.sleep(1m * thread)
        pool.join((edit member) => {
          if thread == sweeper_joins {
            var pace = Steady { stall_at: sweeper_stall, stall_for: 1h }
            sim.sleep(5m)
            with Pace = edit pace { member.retire(node) }
            expect pace.accesses < many
            sim.sleep(3h)
            return none
          }

          var pace = Steady { stall_at: searcher_stall, stall_for: 2h }, is_full = false
          sim.sleep(10m)
          with Pace = edit pace {
            _ = member.allocate([8]) catch Full {} { is_full = true }
          }

          expect pace.accesses < many
          some(Search { is_full, accesses: pace.accesses })
        })
      }
    })

    searches[1 - sweeper_joins] else panic("that thread searched")
  }
}

test "`allocate` looks again if a slot is freed just after it has looked at the last stack" {
  sweeper_joins = each(0, 1)

  // This is the sweep's last access before the slot can be taken.
  var sweeper_stall = 1
  while search_during_sweep(sweeper_stall + 1, none, sweeper_joins).is_full { sweeper_stall += 1 }

  // A search ends by reading each stack's count of pushes.
  missed = search_during_sweep(sweeper_stall, none, sweeper_joins)
  expect missed.is_full
  searcher_stall = missed.accesses - threads + 1
  expect not search_during_sweep(sweeper_stall, searcher_stall, sweeper_joins).is_full
}

test "wherever a search and a sweep stall, only a slot that's freed at the very end is missed" {
  searcher_stall = each(1..many)
  search = search_during_sweep(each(1..many), searcher_stall, each(0, 1))

  // It had started its last count of the pushes before the sweep woke, or had already returned.
  if search.is_full { expect search.accesses - searcher_stall + 1 < threads }
}
