// `allocate` looks at one stack at a time, while other threads move the free slots between them.
import cores
import sim { Sim }
import ../memory { Buffered, FakeWords, Memory, fake_words }
import ../reclaim { Member, Pool }

with memory

// How long the calling thread stalls before each read.
port Pace {
  stall() -> Duration
}

data Stalls { time: Duration }

Stalls is Pace {
  fn stall(self) -> Duration { @time }
}

data PacedWords { words: FakeWords }

PacedWords is Memory {
  fn get(self, at: Int) -> u64 uses Buffered, Pace, Sim {
    sim.sleep(Pace.stall())
    @words.get(at)
  }

  fn get_pair(self, at: Int) -> (u64, u64) uses Buffered, Sim { @words.get_pair(at) }
  fn set(self, at: Int, value: u64) uses Buffered, Sim { @words.set(at, value) }
  fn set_soon(self, at: Int, value: u64) uses Buffered, Sim { @words.set_soon(at, value) }
  fn increment(self, at: Int) uses Buffered, Sim { @words.increment(at) }

  fn compare_swap(self, at: Int, expected: u64, value: u64) -> Bool uses Buffered, Sim {
    @words.compare_swap(at, expected, value)
  }

  fn pause(self) uses Buffered, Sim { @words.pause() }
}

fn paced_words(size: Size) -> PacedWords? { PacedWords { words: try fake_words(size) } }

// README.md's formula gives this for 2 live nodes, 3 writers, no readers and a batch of 1.
const capacity = 5

// A slot goes to the stack of the member that retires it.
fn move_free_slots(edit from: Member<PacedWords>, edit to: Member<PacedWords>) {
  for _ in 0..capacity { to.retire(from.allocate([0])) }
}

test "a slow thread finds a free slot, though they keep moving between stacks" (_order: u64) {
  with Pace = Stalls { time: 0s } {
    pool = Pool.new(paced_words, capacity, fields: 1, threads: 3, batch: 1)
    simulate(only: [], () => cores.each(2, thread => {
      if thread == 0 {
        with Pace = Stalls { time: 1m } {
          pool.join((edit slow) => { expect slow.allocate([0]) succeeds })
        }
      } else {
        pool.join((edit left) => pool.join((edit right) => {
          for _ in 0..4 {
            move_free_slots(edit left, edit right)
            sim.sleep(1m * (1 + Sim.below(4)))
            move_free_slots(edit right, edit left)
            sim.sleep(1m * (1 + Sim.below(4)))
          }
        }))
      }
    }))
  }
}
