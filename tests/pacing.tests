// A memory that lets a test say just when each thread stalls, with `with Pace = …`.
import sim { Sim }
import ../memory { Buffered, FakeWords, Memory, fake_words }

pub type Access = get | pause | other

// How long the calling thread stalls before this access.
pub port Pace {
  stall(access: Access) -> Duration
}

// Takes a second for each access, but `stall_for` before the one that's numbered `stall_at`.
pub data Steady { stall_at: Int? = none, stall_for: Duration = 1h, accesses: Int = 0 }

pub Steady is Pace {
  fn stall(edit self, _access: Access) -> Duration {
    @accesses += 1
    if @accesses == @stall_at { @stall_for } else { 1s }
  }
}

pub fn sleep_until(time: MonotonicTime) { sim.sleep(time - Clock.monotonic()) }

pub type PacedWords { words: FakeWords }

pub fn paced_words(size: Size) -> PacedWords? { PacedWords { words: try fake_words(size) } }

fn PacedWords.after_stall(self, access: Access) -> FakeWords {
  sim.sleep(Pace.stall(access))
  @words
}

pub PacedWords is Memory {
  fn get(self, at: Int) -> u64 uses Buffered, Pace, Sim { @after_stall(:get).get(at) }

  fn get_pair(self, at: Int) -> (u64, u64) uses Buffered, Pace, Sim {
    @after_stall(:other).get_pair(at)
  }

  fn set(self, at: Int, value: u64) uses Buffered, Pace, Sim { @after_stall(:other).set(at, value) }

  fn set_soon(self, at: Int, value: u64) uses Buffered, Pace, Sim {
    @after_stall(:other).set_soon(at, value)
  }

  fn increment(self, at: Int) uses Buffered, Pace, Sim { @after_stall(:other).increment(at) }

  fn compare_swap(self, at: Int, expected: u64, value: u64) -> Bool uses Buffered, Pace, Sim {
    @after_stall(:other).compare_swap(at, expected, value)
  }

  fn pause(self) uses Buffered, Pace, Sim { @after_stall(:pause).pause() }
}
