// The current epoch, and a seat for each thread, where it publishes the span of epochs that it has
// touched.
import ../memory { Memory, line_words }
import ./garbage { Epoch, Span }
import ./proofs/solo { SoloRam, SoloWords }

// The epoch has the first line to itself, and each seat has one of the rest.
const epoch_word = 0

// A seat's words.
const taken_word = 0
const first_word = 1
const last_word = 2

// The first epoch of a seat that isn't reading. Real epochs start at 1.
const idle: Epoch = 0

pub type Seats<M: Memory> { pub readonly words: M, pub readonly count: Size }

pub fn Seats.new(make: fn(Size) -> M?, count: Size) -> Seats<M> {
  words = memory.reserve(make, line_words, count, line_words)
  words.set(epoch_word, 1)
  Seats { words, count }
}

fn start(seat: Size) -> Int { (seat + 1) * line_words }

pub fn Seats.epoch(self) -> Epoch { @words.get(epoch_word) }
pub fn Seats.advance_epoch(self) { @words.increment(epoch_word) }

pub fn Seats.occupy(self) -> Size? {
  for seat in 0..@count {
    if @words.compare_swap(start(seat) + taken_word, 0, 1) { return seat }
  }

  none
}

pub fn Seats.vacate(self, seat: Size) { @words.set(start(seat) + taken_word, 0) }

// Publishes a span of just the current epoch, and returns that epoch.
pub fn Seats.open_span(self, seat: Size) -> ignorable Epoch {
  now = @epoch()
  @words.set_soon(start(seat) + last_word, now)

  // This can't be a `set_soon`, since sweeps have to see the span before its reader sees any node.
  @words.set(start(seat) + first_word, now)
  now
}

pub fn Seats.close_span(self, seat: Size) { @words.set_soon(start(seat) + first_word, idle) }

pub fn Seats.last_epoch(self, seat: Size) -> Epoch { @words.get(start(seat) + last_word) }

// Stretches a span to the current epoch. It never shrinks, even if a reader lends it to others.
pub fn Seats.widen_span(self, seat: Size) {
  now = @epoch()
  loop {
    last = @last_epoch(seat)
    if last >= now or @words.compare_swap(start(seat) + last_word, last, now) { return }
  }
}

// A seat's last epoch only grows, and is read second. So if the reader moves on between the two
// reads, the result is too wide and never too narrow.
pub fn Seats.span(self, seat: Size) -> Span? {
  (first, last) = @words.get_pair(start(seat) + first_word)
  if first == idle { none } else { Span { first, last } }
}

// The current epoch, for claims to name.
pub spec fn epoch_in(seats: Seats<SoloWords>, ram: SoloRam) -> Epoch {
  ram.word(seats.words, epoch_word)
}

// The last epoch of a seat's latest span, even if that has ended, for claims to name.
pub spec fn last_epoch_at(seats: Seats<SoloWords>, ram: SoloRam, seat: Int) -> Epoch {
  ram.word(seats.words, (seat + 1) * line_words + last_word)
}

// The span that's published at a seat, for claims to name.
pub spec fn span_at(seats: Seats<SoloWords>, ram: SoloRam, seat: Int) -> Span? {
  first = ram.word(seats.words, (seat + 1) * line_words + first_word)
  if first == idle { none } else { Span { first, last: last_epoch_at(seats, ram, seat) } }
}
