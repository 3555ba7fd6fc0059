// An orphan is a retired node that's waiting in the pool, where any member's sweep may adopt it.
// It waits on one of three kinds of stack:
// - A seat's batch has the nodes that its member has retired and no sweep has looked at.
// - A seat's pile has nodes that one of its reads holds back. Nobody looks through it until that
//   read has ended.
// - The overflow is one more pile, which is no read's. It has the held nodes that couldn't go on a
//   seat's pile, because that was still another read's.
//
// A batch is small, and is taken whole. A pile may hold most of the pool, so it's taken a few nodes
// at a time, and the rest stay where others can reach them if the taker never wakes.
//
// A read is known by its first epoch. A seat's last epoch only grows, so while its first stays the
// same, its span still overlaps all that it did.
import ../memory { Memory, line_words }
import ./garbage { Candidate, Epoch, Garbage, Span, copies }
import ./handle { Handle }
import ./proofs/solo { Solo, SoloRam, SoloWords }
import ./seats { Seats, span_at }
import ./slots { Slots, birth_of, handle_of, is_stamped, other_blocks_are_apart }

part proofs/adoption

// A slot's words. A reader may still be using an orphan's fields, so they can't hold these.
const next_word = 0
const retirement_word = 1  // It's set when the node joins a batch, and lasts until it's freed.
const read_word = 2        // The read that the node was last piled for.
const slot_words = 3

// The words hold the slots, after a line for the top of each stack. The seats' piles come first,
// and have the numbers of their seats. Their words and the overflow's are heads, and a batch's is a
// plain link.
pub type Orphans<M: Memory> { pub readonly words: M, pub readonly threads: Size }

pub fn Orphans.new(make: fn(Size) -> M?, capacity: Size, threads: Size) -> Orphans<M> {
  words = memory.reserve(make, line_words + capacity * slot_words, threads, 2 * line_words)
  Orphans { words, threads }
}

fn top_word(stack: Int) -> Int { (stack + 1) * line_words - 1 }

pub fn Orphans.overflow(self) -> Size { @threads }
pub fn Orphans.batch_stack(self, seat: Size) -> Int { @threads + 1 + seat }

fn Orphans.start(self, slots: Slots<M>, handle: Handle) -> Int {
  (@threads * 2 + 1) * line_words + Int(slots.index(handle)) * slot_words
}

// Adds a node that the seat's member has just retired. Returns whether the batch was empty.
pub fn Orphans.add_to_batch(
  self,
  slots: Slots<M>,
  seat: Size,
  handle: Handle,
  retirement: Epoch,
) -> ignorable Bool {
  at = @start(slots, handle)
  @words.set_soon(at + retirement_word, retirement)
  memory.push_chain(@words, top_word(@batch_stack(seat)), handle.bits, at + next_word) == 0
}

pub fn Orphans.has_batch(self, seat: Size) -> Bool { @words.get(top_word(@batch_stack(seat))) != 0 }

// Passes each candidate in a seat's batch to `keep`.
pub fn Orphans.adopt_batch(self, slots: Slots<M>, seat: Size, keep: fn(Candidate)) {
  @recall_chain(slots, @take_batch(seat), none, keep)
}

// Takes the whole batch in one step, and returns the link to it, or 0.
fn Orphans.take_batch(self, seat: Size) -> u64 {
  at = top_word(@batch_stack(seat))
  loop {
    top = @words.get(at)
    if top == 0 or @words.compare_swap(at, top, 0) { return top }
  }
}

// Chains together adopted candidates that a seat's read holds back, and pushes them in one step.
//
// If the pile is another read's, they go to the overflow instead, and it returns false. One of the
// two reads has then ended, and if they shared a pile, adopting its nodes would mean going through
// the other's too.
pub fn Orphans.add_to_pile(
  self,
  slots: Slots<M>,
  seat: Size,
  first_epoch: Epoch,
  candidates: [Candidate],
) -> Bool {
  bottom = candidates.first() else return true
  var top = bottom.handle  // The bottom links to itself until the push.
  for candidate in candidates {
    @link(slots, candidate.handle, top.bits)
    @words.set_soon(@start(slots, candidate.handle) + read_word, first_epoch)
    top = candidate.handle
  }

  if @push(slots, seat, top, bottom.handle, first_epoch) { return true }
  _ = @push(slots, @overflow(), top, bottom.handle, none)
  false
}

// Pushes a chain, unless a read is given and the stack has nodes that were piled for another.
fn Orphans.push(
  self,
  slots: Slots<M>,
  stack: Size,
  top: Handle,
  bottom: Handle,
  first_epoch: Epoch?,
) -> Bool {
  loop {
    head = @words.get(top_word(stack))
    below = top_of(slots, head)
    if first_epoch is some(ours) and below is some(other) and @read_of(slots, other) != ours {
      return false
    }

    @link(slots, bottom, below?.bits else 0)
    if @words.compare_swap(top_word(stack), head, slots.format.next_head(head, top)) { return true }
  }
}

// Passes up to `limit` of a stack's candidates to `keep`, and returns how many. A seat's pile
// gives none until its read has ended.
//
// `seen` is the seat's span when the caller judged its own garbage. What's been piled for a later
// read stays, or a slow caller could be keeping the nodes of both.
pub fn Orphans.adopt(
  self,
  slots: Slots<M>,
  seats: Seats<M>,
  stack: Size,
  seen: Span?,
  limit: Size,
  keep: fn(Candidate),
) -> Size {
  @recall_chain(slots, @take_if_ended(slots, seats, stack, seen, limit), limit, keep)
}

// Takes up to `limit` nodes in one step, and returns the link to them, or 0. Until that step,
// others may take and reuse them, but then the head has changed, and what was read is thrown away.
fn Orphans.take_if_ended(
  self,
  slots: Slots<M>,
  seats: Seats<M>,
  stack: Size,
  seen: Span?,
  limit: Size,
) -> u64 {
  loop {
    head = @words.get(top_word(stack))
    top = top_of(slots, head) else return 0
    if stack != @overflow() {
      first_epoch = @read_of(slots, top)

      // If the seat was idle, it may be that the pile's read hadn't begun yet.
      if (seen else seats.span(stack)) is some(span) and span.first <= first_epoch {
        // If the top has moved on, that epoch may say nothing about the nodes that are left.
        if @words.get(top_word(stack)) == head { return 0 }
        continue
      }
    }

    next_head = slots.format.next_head(head, @skip(slots, top, limit))
    if @words.compare_swap(top_word(stack), head, next_head) { return top.bits }
  }
}

// The node that's `count` below this one, or none if the stack ends first.
fn Orphans.skip(self, slots: Slots<M>, top: Handle, count: Size) -> Handle? {
  var handle = top
  for _ in 0..count {
    handle = try Handle.from_link(@words.get(@start(slots, handle) + next_word))
  }

  handle
}

fn top_of<M: Memory>(slots: Slots<M>, head: u64) -> Handle? {
  slots.handle_at(try slots.format.top_index(head))
}

fn Orphans.read_of(self, slots: Slots<M>, top: Handle) -> Epoch {
  @words.get(@start(slots, top) + read_word)
}

fn Orphans.link(self, slots: Slots<M>, handle: Handle, next: u64) {
  @words.set_soon(@start(slots, handle) + next_word, next)
}

// Passes a chain's candidates to `keep`, up to any limit, and returns how many.
fn Orphans.recall_chain(
  self,
  slots: Slots<M>,
  top: u64,
  limit: Size?,
  keep: fn(Candidate),
) -> ignorable Size {
  var link = top, count: Size = 0
  while count != limit and Handle.from_link(link) is some(handle) {
    (orphan, next) = @recall(slots, handle)
    link = next
    keep(orphan)
    count += 1
  }

  count
}

// Returns the candidate and the link that were recorded for this handle.
pub fn Orphans.recall(self, slots: Slots<M>, handle: Handle) -> (Candidate, u64) {
  (next, retirement) = @words.get_pair(@start(slots, handle) + next_word)
  (Candidate { handle, lifetime: Span { first: slots.birth(handle), last: retirement } }, next)
}
