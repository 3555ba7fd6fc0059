// A pool of node slots for shared linked structures, which reuses a removed node's slot once no
// reader can be using it.
//
// Time is divided into numbered epochs. A node's lifetime runs from the epoch of its birth to that
// of its retirement, and each reader publishes the span of epochs that it has touched. A slot is
// freed when its lifetime overlaps no span, so a reader that falls asleep doesn't hold back the
// nodes that are born afterward.
//
// This file has the public calls, and their private steps are in steps/. proofs/README.md is a map
// of the proofs.

pub module

import ./core/garbage { Candidate, Epoch, Garbage, Span, copies, holds_back }
import ./core/handle
import ./core/orphans { Orphans, Pile }
import ./core/proofs/ledger { Ledger }
import ./core/proofs/solo { Solo, SoloRam, SoloWords }
import ./core/report { Tally }
import ./core/seats { Seats }
import ./core/slots { Slots }
import ./memory { Memory, Words }

part steps/joining, steps/allocating, steps/sweeping
part proofs/books, proofs/protection, proofs/sweeping, proofs/members, proofs/groups

pub type Capacity = handle.Capacity
pub type Census = slots.Census
pub type Count = slots.Count
pub type FieldCount = slots.FieldCount
pub type Handle = handle.Handle
pub type Holder = report.Holder
pub type Report = report.Report

// Too few slots are free. The rest are live, held back by a reader, out of generations, or in the
// hands of another thread's call.
pub data Full {}

// The handle's node was retired already, or never existed.
pub data Stale {}

pub data TooManyThreads { threads: Int }

Full is Shown {
  fn text(self) -> Text { "the pool has too few free slots" }
}

Stale is Shown {
  fn text(self) -> Text { "the handle is stale" }
}

TooManyThreads is Shown {
  fn text(self) -> Text {
    "the pool is already in use by as many as its `threads: {@threads}`"
  }
}

// All threads share the one pool, and each uses it through its own Member.
pub type Pool<M: Memory = Words> {
  slots: Slots<M>,
  seats: Seats<M>,
  orphans: Orphans<M>,
  batch: Count,
  handful: Count,  // The most nodes that a sweep adopts from the piles at a time.
}

// Makes `capacity` slots of `fields` words each, for up to `threads` members at a time. For `make`,
// pass `memory.new_words`. A member sweeps after every `batch` retirements, so a smaller
// batch leaves less garbage and takes more time.
pub fn Pool.new(
  make: fn(Size) -> M?,
  capacity: Capacity,
  fields: FieldCount,
  threads: Count,
  batch: Count = 64,
) -> Pool<M> fails memory.OutOfMemory {
  Pool {
    slots: Slots.new(make, capacity, fields, threads),
    seats: Seats.new(make, threads),
    orphans: Orphans.new(make, capacity, threads),
    batch,
    handful: handful_for(threads),
  }
}

// Looks at every slot. If other threads are at work, each slot is counted as it was when its turn
// came.
pub fn Pool.census(self) -> Census { @slots.census() }

// Says which readers are holding retired nodes back, by looking at every slot. It takes no seat and
// changes nothing. If other threads are at work, its counts may be off.
pub fn Pool.report(self) -> Report {
  var tally = Tally.new()
  for seat in 0..@seats.count {
    if @seats.span(seat) is some(span) { tally.add_reader(seat, span) }
  }

  @slots.each_reusable(handle => {
    (node, _) = @orphans.recall(@slots, handle)
    tally.add_node(node)
  })

  tally.report
}

// Runs `work` as a member of the pool. When it returns or fails, the member sweeps.
pub fn Pool.join<M: Memory, R: Owned, E>(self, work: fn(edit Member<M>) -> R fails E) -> R
    fails E | TooManyThreads {
  var member = @arrive()
  outcome = work(edit member) catch e {
    member.leave()
    fail e
  }

  member.leave()
  outcome
}

// One thread's access to a pool. It's unique because a copy would share its seat and its span.
pub unique type Member<M: Memory = Words> {
  pool: read Pool<M>,
  pub readonly seat: Size,  // Its number in a report.
  donor: Size,              // Whose stack last had a slot to spare.
  births: Size = 0,         // Since this member last advanced the epoch.
  retirements: Size = 0,    // Since its last sweep.
  batch_size: Size = 0,     // As of its last retirement. A sweep may have emptied the batch since.
  reading_since: Epoch? = none,
  garbage: Garbage,  // It holds no node between calls, as the member may go idle for good.
}

// Makes a node with a value for each field. If no slot is free, it makes a full sweep before it
// gives up. Inside `read`, the member's own span holds slots back like any other, so a call that
// fails there may succeed in the next `read`.
pub fn Member.allocate(edit self, values: [u64]) -> Handle fails Full {
  require values.size == @pool.slots.fields

  node = @take_in_one_pass() else {
    @full_sweep()
    @take_with_retries() else fail Full {}
  }

  @make_node(node, values)
  node
}

// Makes a node for each list of values, and returns their handles in the same order. If too few
// slots are free even after a full sweep, it makes none.
pub fn Member.allocate_group(edit self, group: [List<u64>]) -> List<Handle> fails Full {
  require group.all(values => values.size == @pool.slots.fields)

  // Whatever other threads do to the words meanwhile, a group that can never fit takes no slot.
  claim if group.size > old @pool.slots.capacity { Slots.pop_free never called }

  nodes = @take_sweeping_if_short(group.size) else fail Full {}
  for at, node in nodes { @make_node(node, group[at]) }
  nodes
}

// Gives up a node, which makes its handle stale. Unlink it first, or readers that follow a link to
// it will keep starting over. Those that already have the node can go on using it.
pub fn Member.retire(edit self, node: Handle) fails Stale {
  retirement = @pool.end_life(node) else fail Stale {}
  is_first = @pool.orphans.add_to_batch(@pool.slots, @seat, node, retirement)
  @batch_size = if is_first { 1 } else { @batch_size + 1 }
  @retirements += 1
  if @retirements >= @pool.batch { @sweep() }
}

// Frees each retired node whose lifetime overlaps no reader's span, apart from those that are still
// in other members' batches. `retire` does this once per batch.
pub fn Member.sweep(edit self) { @ordinary_sweep() }

// Frees each retired node whose lifetime overlaps no reader's span, whoever retired it. Returns how
// many slots it made free. A member that's stalled or stopped inside a call may keep a few.
pub fn Member.full_sweep(edit self) -> ignorable Int {
  var count = @ordinary_sweep()

  // It settles each batch before it takes the next, so that if it stalls, it keeps only one.
  for seat in 0..@pool.seats.count {
    @adopt_batch(seat)
    if not @garbage.loose.is_empty() { count += @settle() }
  }

  count
}

// How many of the nodes that this member has retired no sweep has looked at yet.
pub fn Member.garbage_count(self) -> Int {
  if @pool.orphans.has_batch(@seat) { @batch_size } else { 0 }
}

// Runs `work` with a span published. It gets this member back too, so that it can allocate and
// retire, and mustn't swap it for another. A `read` inside another shares the outer one's span.
pub fn Member.read<M: Memory, R: Owned, E>(
  edit self,
  work: fn(Reader<M>, edit Member<M>) -> R fails E,
) -> R fails E {
  is_outermost = @reading_since is none
  first_epoch = @reading_since else @begin_reading()
  reader = Reader { slots: @pool.slots, seats: @pool.seats, seat: @seat, first_epoch }
  outcome = work(reader, edit self) catch e {
    if is_outermost { @end_reading(reader.seat) }
    fail e
  }

  if is_outermost { @end_reading(reader.seat) }
  outcome
}

// Turns handles into nodes, for the length of one `read`. Threads that the `read` starts may share
// it.
pub unique type Reader<M: Memory = Words> {
  slots: read Slots<M>,
  seats: read Seats<M>,
  seat: Size,
  first_epoch: Epoch,
}

// Returns the node, whose slot won't be reused until the `read` ends, or none if the handle is
// stale. In a traversal, none means that the node was removed meanwhile, so start over.
pub inline fn Reader.protect(self, node: Handle) -> Node<M>? {
  // A node is safe if it's live at a moment when the span reaches its birth, since any sweep that
  // could free it comes later, and sees that span. Widening alone isn't enough: a sweep may have
  // read the narrower span already. That's so even if the span turns out to be wide enough, since
  // another thread that shares this reader may only just have widened it.
  birth = try @slots.birth_if_live(node)
  if birth > @first_epoch {
    if birth > @seats.last_epoch(@seat) { @seats.widen_span(@seat) }
    if not @slots.is_live(node) { return none }
  }

  Node {
    handle: node,
    reader: self,
    words: @slots.words,
    start: @slots.fields_start(node),
    fields: @slots.fields,
  }
}

// A protected node, whose fields are atomic words that are numbered from 0. It borrows from its
// Reader, so the compiler refuses any use of it after the `read`.
pub type Node<M: Memory = Words> {
  pub readonly handle: Handle,
  // `words` alone wouldn't tie the node to its `read`, since they last as long as the pool.
  reader: read Reader<M>,
  words: read M,
  start: slots.Start,
  fields: FieldCount,
}

fn Node.address(self, field: Size) -> Int {
  require field < @fields

  @start + field
}

pub fn Node.get(self, field: Size) -> u64 { @words.get(@address(field)) }

// Gets a field and then the next one. It's cheaper than two `get`s, and no more atomic.
pub fn Node.get_pair(self, field: Size) -> (u64, u64) { @words.get_pair(@address(field + 1) - 1) }

pub fn Node.set(self, field: Size, value: u64) { @words.set(@address(field), value) }

// A cheaper `set`, which is enough to publish a node or release a lock. Other threads may see it
// only after this thread's later `get`s.
pub fn Node.set_soon(self, field: Size, value: u64) { @words.set_soon(@address(field), value) }

// Sets the field and returns true if it holds `expected`.
pub fn Node.compare_swap(self, field: Size, expected: u64, value: u64) -> Bool {
  @words.compare_swap(@address(field), expected, value)
}

// Call this while spinning on a field, such as a lock. It may take a while, so hold no other lock.
pub fn Node.pause(self) { @words.pause() }
