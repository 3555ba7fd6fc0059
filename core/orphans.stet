// An orphan is a retired node that's waiting in the pool, where any member's sweep may adopt it.
// It waits on one of three kinds of stack:
// - A seat's batch has the nodes that its member has retired and no sweep has looked at.
// - A seat's pile has nodes that one of its reads holds back. Nobody looks through it until that
//   read has ended.
// - The overflow is one more pile, which is no read's. It has the held nodes that couldn't go on a
//   seat's pile, because that was still another read's.
//
// A batch is small, and is taken whole. A pile may hold most of the pool, so it's taken a few nodes
// at a time, and the rest stay where others can reach them if the taker never wakes.
//
// A read is known by its first epoch. A seat's last epoch only grows, so while its first stays the
// same, its span still overlaps all that it did.
import ../memory { Memory, line_words }
import ./garbage { Candidate, Epoch, Garbage, Span, copies }
import ./handle { Handle }
import ./proofs/solo { Solo, SoloRam, SoloWords }
import ./seats { Seats, span_at }
import ./slots { Slots, birth_of, handle_of, is_stamped, other_blocks_are_apart }

part proofs/adoption

// A slot's words. A reader may still be using an orphan's fields, so they can't hold these.
const next_word = 0
const retirement_word = 1  // It's set when the node joins a batch, and lasts until it's freed.
const read_word = 2        // The read that the node was last piled for.
const slot_words = 3

// The words have a line for each stack, and then the slots.
pub type Orphans<M: Memory> { pub readonly words: M, pub readonly threads: Size }

pub fn Orphans.new(make: fn(Size) -> M?, capacity: Size, threads: Size) -> Orphans<M> {
  words = memory.reserve(make, line_words + capacity * slot_words, threads, 2 * line_words)
  Orphans { words, threads }
}

fn last_word_of(line: Int) -> Int { (line + 1) * line_words - 1 }

// A pile's word is a head, which counts the pile's changes, since the same node may come back to
// the top with others under it.
fn pile_head_word(seat: Size) -> Int { last_word_of(seat) }
fn Orphans.overflow_head_word(self) -> Int { last_word_of(@threads) }

// A batch's word is a plain link to its top, since it's only ever taken whole.
fn Orphans.batch_link_word(self, seat: Size) -> Int { last_word_of(@threads + 1 + seat) }

fn Orphans.start(self, slots: Slots<M>, handle: Handle) -> Int {
  (@threads * 2 + 1) * line_words + Int(slots.index(handle)) * slot_words
}

// Adds a node that the seat's member has just retired. Returns whether the batch was empty.
pub fn Orphans.add_to_batch(
  self,
  slots: Slots<M>,
  seat: Size,
  handle: Handle,
  retirement: Epoch,
) -> ignorable Bool {
  at = @start(slots, handle)
  @words.set_soon(at + retirement_word, retirement)
  memory.push_chain(@words, @batch_link_word(seat), handle.bits, at + next_word) == 0
}

pub fn Orphans.has_batch(self, seat: Size) -> Bool { @words.get(@batch_link_word(seat)) != 0 }

// Passes each candidate in a seat's batch to `keep`.
pub fn Orphans.adopt_batch(self, slots: Slots<M>, seat: Size, keep: fn(Candidate)) {
  var link = @take_batch(seat)
  while Handle.from_link(link) is some(handle) {
    (orphan, next) = @recall(slots, handle)
    link = next
    keep(orphan)
  }
}

// Takes the whole batch in one step, and returns the link to it, or 0.
fn Orphans.take_batch(self, seat: Size) -> u64 {
  at = @batch_link_word(seat)
  loop {
    top = @words.get(at)
    if top == 0 or @words.compare_swap(at, top, 0) { return top }
  }
}

// Chains together adopted candidates that a seat's read holds back, and pushes them in one step.
//
// If the pile is another read's, they go to the overflow instead, and it returns false. One of the
// two reads has then ended, and if they shared a pile, adopting its nodes would mean going through
// the other's too.
pub fn Orphans.add_to_pile(
  self,
  slots: Slots<M>,
  seat: Size,
  first_epoch: Epoch,
  candidates: [Candidate],
) -> Bool {
  bottom = candidates.first() else return true
  var top = bottom.handle  // The bottom links to itself until the push.
  for candidate in candidates {
    @link(slots, candidate.handle, top.bits)
    @words.set_soon(@start(slots, candidate.handle) + read_word, first_epoch)
    top = candidate.handle
  }

  if @push_on_pile(slots, seat, first_epoch, top, bottom.handle) { return true }
  @push_on_overflow(slots, top, bottom.handle)
  false
}

// Returns false, and pushes nothing, if the pile has another read's nodes.
fn Orphans.push_on_pile(
  self,
  slots: Slots<M>,
  seat: Size,
  first_epoch: Epoch,
  top: Handle,
  bottom: Handle,
) -> Bool {
  loop {
    head = @head_at(slots, pile_head_word(seat))
    if head.top is some(other) and @read_of(slots, other) != first_epoch { return false }
    if @try_push(slots, head, top, bottom) { return true }
  }
}

fn Orphans.push_on_overflow(self, slots: Slots<M>, top: Handle, bottom: Handle) {
  loop {
    head = @head_at(slots, @overflow_head_word())
    if @try_push(slots, head, top, bottom) { return }
  }
}

// Passes up to `limit` candidates from a seat's pile to `keep`, and returns how many. It gives none
// until its read has ended.
//
// `seen` is the seat's span when the caller judged its own garbage. What's been piled for a later
// read stays, or a slow caller could be keeping the nodes of both.
pub fn Orphans.adopt_pile(
  self,
  slots: Slots<M>,
  seats: Seats<M>,
  seat: Size,
  seen: Span?,
  limit: Size,
  keep: fn(Candidate),
) -> Size {
  @recall_chain(slots, @take_from_pile(slots, seats, seat, seen, limit), limit, keep)
}

// Passes up to `limit` candidates from the overflow to `keep`, and returns how many.
pub fn Orphans.adopt_overflow(self, slots: Slots<M>, limit: Size, keep: fn(Candidate)) -> Size {
  @recall_chain(slots, @take_from_overflow(slots, limit), limit, keep)
}

// This and the next take up to `limit` nodes in one step, and return the link to them, or 0. Until
// that step, others may take and reuse them, but then the head has changed, and what was read is
// thrown away.
fn Orphans.take_from_pile(
  self,
  slots: Slots<M>,
  seats: Seats<M>,
  seat: Size,
  seen: Span?,
  limit: Size,
) -> u64 {
  loop {
    head = @head_at(slots, pile_head_word(seat))
    top = head.top else return 0
    first_epoch = @read_of(slots, top)

    // If the seat was idle, it may be that the pile's read hadn't begun yet.
    if (seen else seats.span(seat)) is some(span) and span.first <= first_epoch {
      // If the top has moved on, that epoch may say nothing about the nodes that are left.
      if @words.get(head.at) == head.bits { return 0 }
    } else if @try_set_top(slots, head, @skip(slots, top, limit)) {
      return top.bits
    }
  }
}

fn Orphans.take_from_overflow(self, slots: Slots<M>, limit: Size) -> u64 {
  loop {
    head = @head_at(slots, @overflow_head_word())
    top = head.top else return 0
    if @try_set_top(slots, head, @skip(slots, top, limit)) { return top.bits }
  }
}

// A pile's head as it was read: where it is, what it held, and the node that it named.
data Head { at: Int, bits: u64, top: Handle? }

inline fn Orphans.head_at(self, slots: Slots<M>, at: Int) -> Head {
  bits = @words.get(at)
  Head { at, bits, top: top_of(slots, bits) }
}

// This and the next return false if the pile has changed since its head was read.
fn Orphans.try_set_top(self, slots: Slots<M>, head: Head, top: Handle?) -> Bool {
  @words.compare_swap(head.at, head.bits, slots.format.next_head(head.bits, top))
}

fn Orphans.try_push(self, slots: Slots<M>, head: Head, top: Handle, bottom: Handle) -> Bool {
  @link(slots, bottom, head.top?.bits else 0)
  @try_set_top(slots, head, top)
}

// The node that's `count` below this one, or none if the pile ends first.
fn Orphans.skip(self, slots: Slots<M>, top: Handle, count: Size) -> Handle? {
  var handle = top
  for _ in 0..count {
    handle = try Handle.from_link(@words.get(@start(slots, handle) + next_word))
  }

  handle
}

fn top_of<M: Memory>(slots: Slots<M>, head: u64) -> Handle? {
  slots.handle_at(try slots.format.top_index(head))
}

fn Orphans.read_of(self, slots: Slots<M>, top: Handle) -> Epoch {
  @words.get(@start(slots, top) + read_word)
}

fn Orphans.link(self, slots: Slots<M>, handle: Handle, next: u64) {
  @words.set_soon(@start(slots, handle) + next_word, next)
}

// Passes up to `limit` of a chain's candidates to `keep`, and returns how many.
fn Orphans.recall_chain(self, slots: Slots<M>, top: u64, limit: Size, keep: fn(Candidate)) -> Size {
  var link = top, count: Size = 0
  while count < limit and Handle.from_link(link) is some(handle) {
    (orphan, next) = @recall(slots, handle)
    link = next
    keep(orphan)
    count += 1
  }

  count
}

// Returns the candidate and the link that were recorded for this handle.
pub fn Orphans.recall(self, slots: Slots<M>, handle: Handle) -> (Candidate, u64) {
  (next, retirement) = @words.get_pair(@start(slots, handle) + next_word)
  (Candidate { handle, lifetime: Span { first: slots.birth(handle), last: retirement } }, next)
}
