// `allocate` looks at one stack at a time, while other threads move the free slots between them.
import cores
import sim { Sim }
import ../memory
import ../reclaim { Member, Pool }
import ./pacing { Access, Pace, PacedWords, paced_words }

with memory

data SlowGets { time: Duration }

SlowGets is Pace {
  fn stall(self, access: Access) -> Duration {
    if access is :get { @time } else { 0s }
  }
}

// README.md's formula gives this for 2 live nodes, 3 writers, no readers and a batch of 1.
const capacity = 5

// A slot goes to the stack of the member that retires it.
fn move_free_slots(edit from: Member<PacedWords>, edit to: Member<PacedWords>) {
  for _ in 0..capacity { to.retire(from.allocate([0])) }
}

test "a slow thread finds a free slot, though they keep moving between stacks" (_order: u64) {
  with Pace = SlowGets { time: 0s } {
    pool = Pool.new(paced_words, capacity, fields: 1, threads: 3, batch: 1)
    simulate(only: [], () => cores.each(2, thread => {
      if thread == 0 {
        with Pace = SlowGets { time: 1m } {
          pool.join((edit slow) => { expect slow.allocate([0]) succeeds })
        }
      } else {
        pool.join((edit left) => pool.join((edit right) => {
          for _ in 0..4 {
            move_free_slots(edit left, edit right)
            sim.sleep(1m * (1 + Sim.below(4)))
            move_free_slots(edit right, edit left)
            sim.sleep(1m * (1 + Sim.below(4)))
          }
        }))
      }
    }))
  }
}
