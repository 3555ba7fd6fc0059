// The atomic words that a pool lives in. `Words` has them behind many small locks, and a pool can
// use any other type that meets `Memory`.

pub module

// Words that start at zero, and that any thread may use. All threads see the calls in one order,
// except that a `set_soon` may take effect after its own thread's later `get`s.
pub trait Memory: Owned {
  get(self, at: Int) -> u64

  // Gets a word and then the next one. It may be cheaper than two calls, but needn't be atomic.
  get_pair(self, at: Int) -> (u64, u64)

  set(self, at: Int, value: u64)
  set_soon(self, at: Int, value: u64)
  increment(self, at: Int)
  compare_swap(self, at: Int, expected: u64, value: u64) -> Bool

  // Called while spinning until another thread changes a word. That thread may be waiting for a
  // core, so this should give one up.
  pause(self)
}

// Words are dealt out to the stripes a row at a time, so that a small node is mostly in one.
const stripes = 128
const row_words = 8

// One more stripe has no words, and threads that pause queue for its lock. Stet may have it share
// that lock with another stripe, which would only cost time. test/crowded_list.stet checks the
// time.
const waiting_room = stripes

// This takes tens of microseconds, which is long enough for the threads in the queue to fall
// asleep.
const pause_steps = 30_000

// Holds the words of every pool that's made under it. Provide it around the call that starts the
// threads, as in `with Ram = memory.new_ram() { … }`. The memory is released when that block ends.
pub locked port Ram = Stripe

pub port type Stripe { words: List<u64> = [], noise: u64 = 1 }

pub fn new_ram() -> List<Stripe> { List.filled_by(stripes + 1, _ => Stripe {}) }

// Each operation's first argument picks the stripe.
internal fn Stripe.extend(edit self, _stripe: Int, count: Size) -> Size {
  @words.grow_by(count, 0)
  @words.size
}

internal fn Stripe.grow_to(edit self, _stripe: Int, size: Size) {
  if @words.size < size { @words.grow_to(size, 0) }
}

internal fn Stripe.get(self, _stripe: Int, index: Int) -> u64 { @words[index] }

internal fn Stripe.get_pair(self, _stripe: Int, index: Int) -> (u64, u64) {
  (@words[index], @words[index + 1])
}

internal fn Stripe.set(edit self, _stripe: Int, index: Int, value: u64) { @words[index] = value }
internal fn Stripe.increment(edit self, _stripe: Int, index: Int) { @words[index] += 1 }

internal fn Stripe.compare_swap(
  edit self,
  _stripe: Int,
  index: Int,
  expected: u64,
  value: u64,
) -> Bool {
  if @words[index] != expected { return false }
  @words[index] = value
  true
}

// Keeps the lock for a while, by work that the compiler can't skip.
internal fn Stripe.linger(edit self, _stripe: Int) {
  for _ in 0..pause_steps { @noise = (@noise ^ (@noise >> 7)) *% 0x9e37_79b9_7f4a_7c15 }
}

// A block of words in the Ram that it was made under. It begins at `start` in every stripe.
pub type Words { start: Size, size: Size }

pub fn new_words(size: Size) -> Words? uses Ram {
  share = size.ceil_div(stripes * row_words) * row_words

  // The first stripe decides where the block goes, in case another thread is making one too.
  end = Ram.extend(0, share)
  for stripe in 1..stripes { Ram.grow_to(stripe, end) }
  Words { start: end - share, size }
}

fn stripe_of(at: Size) -> Int { at / row_words % stripes }

fn Words.index(self, at: Size) -> Int {
  require at < @size

  @start + at / (row_words * stripes) * row_words + at % row_words
}

pub Words is Memory {
  fn get(self, at: Int) -> u64 uses Ram { Ram.get(stripe_of(at), @index(at)) }

  fn get_pair(self, at: Int) -> (u64, u64) uses Ram {
    if (at + 1) % row_words == 0 { return (@get(at), @get(at + 1)) }
    Ram.get_pair(stripe_of(at), @index(at + 1) - 1)
  }

  fn set(self, at: Int, value: u64) uses Ram { Ram.set(stripe_of(at), @index(at), value) }
  fn set_soon(self, at: Int, value: u64) uses Ram { Ram.set(stripe_of(at), @index(at), value) }
  fn increment(self, at: Int) uses Ram { Ram.increment(stripe_of(at), @index(at)) }

  fn compare_swap(self, at: Int, expected: u64, value: u64) -> Bool uses Ram {
    Ram.compare_swap(stripe_of(at), @index(at), expected, value)
  }

  // Sleeping would need a grant, but a thread that waits for a lock sleeps without one. So however
  // many threads pause, only one of them keeps its core.
  fn pause(self) uses Ram { Ram.linger(waiting_room) }
}

pub data OutOfMemory {}

OutOfMemory is Shown {
  fn text(self) -> Text { "there isn't enough memory for the pool" }
}

// Words this far apart never share a cache line, or a pair of lines that's fetched together.
internal const line_words = 16

// Makes enough words for `extra` and then `count` records of `width` each.
internal fn reserve<M: Memory>(make: fn(Size) -> M?, extra: Int, count: Size, width: Int) -> M {
  size = Size.of(i128(count) * width + extra) else fail OutOfMemory {}
  make(size) else fail OutOfMemory {}
}

// Pushes a private chain of links onto the stack whose top is at `top`. `first` is the link to the
// chain, and `end` is where its last link goes. Returns the link to what's below it.
internal fn push_chain<M: Memory>(words: M, top: Int, first: u64, end: Int) -> ignorable u64 {
  loop {
    below = words.get(top)
    words.set_soon(end, below)
    if words.compare_swap(top, below, first) { return below }
  }
}
