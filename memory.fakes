// The weakest memory that the trait allows, for a test that says `with memory`. Inside `simulate`,
// the threads of `cores.each` may switch or fall asleep at any access, and a `set_soon` may stay
// hidden from the other threads for a while, as it does in a processor's store buffer.
import sim { Sim }

pub type FakeWords { start: Size, size: Size }

// Stands in for `new_words`.
pub fn fake_words(size: Size) -> FakeWords? uses Buffered {
  FakeWords { start: Buffered.reserve(size), size }
}

fn FakeWords.access(self, at: Int) -> Access {
  require 0 <= at < @size

  // Switching alone keeps threads nearly in step. Most bugs here need one to fall far behind.
  if Sim.is_varied() and Sim.below(12) == 0 { sim.sleep(1ms * (1 << Sim.below(8))) }
  Access { thread: Sim.caller(), address: @start + at }
}

pub FakeWords is Memory {
  fn get(self, at: Int) -> u64 uses Buffered, Sim { Buffered.get(@access(at)) }
  fn get_pair(self, at: Int) -> (u64, u64) uses Buffered, Sim { (@get(at), @get(at + 1)) }
  fn set(self, at: Int, value: u64) uses Buffered, Sim { Buffered.set(@access(at), value) }

  fn set_soon(self, at: Int, value: u64) uses Buffered, Sim {
    if Sim.is_varied() and Sim.below(4) > 0 {
      Buffered.buffer(@access(at), value)
    } else {
      Buffered.set(@access(at), value)
    }
  }

  fn increment(self, at: Int) uses Buffered, Sim { Buffered.increment(@access(at)) }

  fn compare_swap(self, at: Int, expected: u64, value: u64) -> Bool uses Buffered, Sim {
    Buffered.compare_swap(@access(at), expected, value)
  }

  fn pause(self) uses Buffered, Sim {
    Buffered.flush_all()
    sim.sleep(1ms)
  }
}

pub locked port Buffered = FakeRam

pub data Access { thread: Int, address: Int }

pub port type FakeRam { words: List<u64> = [], buffered: List<(Access, u64)> = [] }

pub fn FakeRam.new() -> FakeRam { FakeRam {} }

internal fn FakeRam.reserve(edit self, size: Size) -> Size {
  start = @words.size
  @words.grow_by(size, 0)
  start
}

// Goes back to an earlier copy of the words.
internal fn FakeRam.restore(edit self, words: [u64]) { @words = copy words }

internal fn FakeRam.get(self, access: Access) -> u64 {
  (_, value) = @buffered.last_where(store => store.0 == access) else return @words[access.address]
  value
}

internal fn FakeRam.set(edit self, access: Access, value: u64) {
  @flush(access.thread)
  @words[access.address] = value
}

internal fn FakeRam.buffer(edit self, access: Access, value: u64) {
  @buffered.push((access, value))
}

internal fn FakeRam.increment(edit self, access: Access) { @set(access, @get(access) + 1) }

internal fn FakeRam.compare_swap(edit self, access: Access, expected: u64, value: u64) -> Bool {
  @flush(access.thread)
  if @words[access.address] != expected { return false }
  @words[access.address] = value
  true
}

internal fn FakeRam.flush_all(edit self) {
  for (access, value) in @buffered { @words[access.address] = value }
  @buffered.clear()
}

fn FakeRam.flush(edit self, thread: Int) {
  for (access, value) in @buffered {
    if access.thread == thread { @words[access.address] = value }
  }

  @buffered.retain(store => store.0.thread != thread)
}

with Buffered = FakeRam.new()
