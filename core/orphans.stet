// The retired nodes that no member is keeping, and any may adopt. Each seat has two stacks of them.
// One holds what one of its reads holds back, which nobody looks through until that read has ended.
// The other is its batch, which its member has retired and no sweep has looked at.
//
// A read is known by its first epoch. A seat's last epoch only grows, so while its first stays the
// same, its span still overlaps all that it did.
import ../memory { Memory, line_words }
import ./garbage { Candidate, Epoch, Garbage, Span, copies }
import ./handle { Handle }
import ./proofs/solo { Solo, SoloRam, SoloWords }
import ./seats { Seats, span_at }
import ./slots { Slots, birth_of, other_blocks_are_apart }

part proofs/adoption

// A slot's words. A reader may still be using an orphan's fields, so they can't hold these.
const next_word = 0
const retirement_word = 1  // It's set when the node joins a batch, and lasts until it's freed.
const read_word = 2        // For the top of a stack, the read that the stack was left to.
const slot_words = 3

// The words hold the slots, after a line for the top of each stack. The reads' stacks come first,
// and have the numbers of their seats.
pub type Orphans<M: Memory> { pub readonly words: M, pub readonly threads: Size }

pub fn Orphans.new(make: fn(Size) -> M?, capacity: Size, threads: Size) -> Orphans<M> {
  Orphans { words: memory.reserve(make, capacity * slot_words, threads, 2 * line_words), threads }
}

fn top_word(stack: Int) -> Int { (stack + 1) * line_words - 1 }

pub fn Orphans.batch_stack(self, seat: Size) -> Int { @threads + seat }

fn Orphans.start(self, slots: Slots<M>, handle: Handle) -> Int {
  @threads * 2 * line_words + Int(slots.index(handle)) * slot_words
}

// Adds a node that the seat's member has just retired. Returns whether the batch was empty.
pub fn Orphans.add_to_batch(
  self,
  slots: Slots<M>,
  seat: Size,
  handle: Handle,
  retirement: Epoch,
) -> ignorable Bool {
  at = @start(slots, handle)
  @words.set_soon(at + retirement_word, retirement)
  memory.push_chain(@words, top_word(@batch_stack(seat)), handle.bits, at + next_word) == 0
}

pub fn Orphans.has_batch(self, seat: Size) -> Bool { @words.get(top_word(@batch_stack(seat))) != 0 }

// Passes each candidate in a seat's batch to `keep`.
pub fn Orphans.adopt_batch(self, slots: Slots<M>, seat: Size, keep: fn(Candidate)) {
  @recall_chain(slots, @take_batch(seat), keep)
}

// Takes the whole batch in one step, and returns the link to it, or 0.
fn Orphans.take_batch(self, seat: Size) -> u64 {
  at = top_word(@batch_stack(seat))
  loop {
    top = @words.get(at)
    if top == 0 or @words.compare_swap(at, top, 0) { return top }
  }
}

// Chains together adopted candidates that a seat's read holds back, and pushes them in one step.
// Returns false, and leaves none, if the stack is another read's. One of the two reads has then
// ended, and if they shared a stack, adopting its nodes would mean going through the other's too.
//
// The top may be adopted and left again between the test and the push, but only to the same read or
// a later one. If it's later, this read has ended, and so the next sweep adopts the whole stack.
pub fn Orphans.leave(
  self,
  slots: Slots<M>,
  seat: Size,
  first_epoch: Epoch,
  candidates: [Candidate],
) -> Bool {
  bottom = candidates.first() else return true
  var top = bottom.handle  // The bottom links to itself until the push.
  for candidate in candidates {
    @link(slots, candidate.handle, top.bits)
    top = candidate.handle
  }

  @words.set_soon(@start(slots, top) + read_word, first_epoch)
  loop {
    below = @words.get(top_word(seat))
    if Handle.from_link(below) is some(other) and @read_of(slots, other) != first_epoch {
      return false
    }

    @words.set_soon(@start(slots, bottom.handle) + next_word, below)
    if @words.compare_swap(top_word(seat), below, top.bits) { return true }
  }
}

// If the read that a seat's stack was left to has ended, passes each of its candidates to `keep`.
//
// `seen` is the seat's span when the caller judged its own garbage. What's been left to a later
// read stays, or a slow caller could be keeping the nodes of both.
pub fn Orphans.adopt(
  self,
  slots: Slots<M>,
  seats: Seats<M>,
  seat: Size,
  seen: Span?,
  keep: fn(Candidate),
) {
  @recall_chain(slots, @take_if_ended(slots, seats, seat, seen), keep)
}

// Takes the whole stack in one step, and returns the link to it, or 0.
fn Orphans.take_if_ended(self, slots: Slots<M>, seats: Seats<M>, seat: Size, seen: Span?) -> u64 {
  loop {
    top = Handle.from_link(@words.get(top_word(seat))) else return 0
    first_epoch = @read_of(slots, top)

    // If the seat was idle, it may be that the stack's read hadn't begun yet.
    if (seen else seats.span(seat)) is some(span) and span.first <= first_epoch { return 0 }
    if @words.compare_swap(top_word(seat), top.bits, 0) { return top.bits }
  }
}

fn Orphans.read_of(self, slots: Slots<M>, top: Handle) -> Epoch {
  @words.get(@start(slots, top) + read_word)
}

fn Orphans.link(self, slots: Slots<M>, handle: Handle, next: u64) {
  @words.set_soon(@start(slots, handle) + next_word, next)
}

fn Orphans.recall_chain(self, slots: Slots<M>, top: u64, keep: fn(Candidate)) {
  var link = top
  while Handle.from_link(link) is some(handle) {
    (orphan, next) = @recall(slots, handle)
    link = next
    keep(orphan)
  }
}

// Returns the candidate and the link that were recorded for this handle.
pub fn Orphans.recall(self, slots: Slots<M>, handle: Handle) -> (Candidate, u64) {
  (next, retirement) = @words.get_pair(@start(slots, handle) + next_word)
  (Candidate { handle, lifetime: Span { first: slots.birth(handle), last: retirement } }, next)
}
