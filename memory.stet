// The atomic words that a pool lives in. A program uses `shared_memory.Words`, and a test uses the
// `FakeWords` in memory.fakes, since a test has no real shared memory.

pub module

import shared_memory { SharedWords, Words }

// Words that start at zero, and that any thread may use. All threads see the calls in one order,
// except that a `set_soon` may take effect after its own thread's later `get`s.
pub trait Memory: Owned {
  get(self, at: Int) -> u64
  set(self, at: Int, value: u64)
  set_soon(self, at: Int, value: u64)
  increment(self, at: Int)
  compare_swap(self, at: Int, expected: u64, value: u64) -> Bool

  // Called while spinning until another thread changes a word.
  pause(self)
}

Words is Memory {
  fn get(self, at: Int) -> u64 uses SharedWords { @get(at) }
  fn set(self, at: Int, value: u64) uses tasks { @set(at, value) }
  fn set_soon(self, at: Int, value: u64) uses tasks { @set_soon(at, value) }
  fn increment(self, at: Int) uses tasks { _ = @add(at, 1) }

  fn compare_swap(self, at: Int, expected: u64, value: u64) -> Bool uses tasks {
    @compare_swap(at, expected, value)
  }

  fn pause(self) uses SharedWords { shared_memory.pause() }
}

pub data OutOfMemory {}

OutOfMemory is Shown {
  fn text(self) -> Text { "there isn't enough memory for the pool" }
}

// Words this far apart never share a cache line, or a pair of lines that's fetched together.
internal const line_words = 16

// Makes enough words for `extra` and then `count` records of `width` each.
internal fn reserve<M: Memory>(make: fn(Size) -> M?, extra: Int, count: Size, width: Int) -> M {
  size = Size.of(i128(count) * width + extra) else fail OutOfMemory {}
  make(size) else fail OutOfMemory {}
}

// Pushes a private chain of links onto the stack whose top is at `top`. `first` is the link to the
// chain, and `end` is where its last link goes.
internal fn push_chain<M: Memory>(words: M, top: Int, first: u64, end: Int) {
  loop {
    below = words.get(top)
    words.set_soon(end, below)
    if words.compare_swap(top, below, first) { return }
  }
}
