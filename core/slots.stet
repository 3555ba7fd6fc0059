// The table of slots, and the stacks of free ones. A slot goes from free to live to retired, and is
// then freed under a new handle. Deciding when that's safe is up to the caller.
import ../memory { Memory, line_words }
import ./garbage { Candidate, Epoch }
import ./handle { Capacity, Format, Handle, tag_bits }
import ./proofs/ledger { Entry, Ledger }
import ./proofs/solo { Solo, SoloRam, SoloWords }

part proofs/stamps, proofs/stacks, proofs/accounts, proofs/freeing, proofs/dealing
part proofs/counting, proofs/taking

// A slot's words. Its stamp is its current handle, with its state in the tag bits, so that one
// comparison tests both.
const stamp_word = 0
const birth_word = 1
const first_field = 2

// Nobody reads a free slot's fields, so the first of them links it into its stack.
const next_free_word = first_field

const free: u64 = 0
const live: u64 = 1
const retired: u64 = 2

pub type Count = Size where it >= 1

// The limits keep the address of any word of any slot within a Size, so that a traversal needn't
// test for overflow.
pub type FieldCount = Int where 1 <= it <= 1 << 22
pub type Start = Int where 0 <= it <= 1 << 55

pub data Census { live: Int, retired: Int, free: Int }

// The words hold the slots, and then a line for each stack, with its count of pushes and its top.
pub type Slots<M: Memory> {
  pub readonly words: M,
  pub readonly format: Format,
  pub readonly capacity: Capacity,
  pub readonly fields: FieldCount,
  pub readonly stacks: Count,
}

pub fn Slots.new(
  make: fn(Size) -> M?,
  capacity: Capacity,
  fields: FieldCount,
  stacks: Count,
) -> Slots<M> {
  words = memory.reserve(make, capacity * (first_field + fields), stacks, line_words)
  slots = Slots { words, format: Format.new(capacity), capacity, fields, stacks }
  slots.deal_out()
  slots
}

// Gives each stack an equal run of neighboring slots.
fn Slots.deal_out(self) {
  share = @capacity.ceil_div(@stacks)
  for stack in 0..@capacity.ceil_div(share) {
    var top: u64 = 0
    for index in reverse stack * share..min((stack + 1) * share, @capacity) {
      top = @mark_free(@format.first_handle(u32(index)), top)
    }

    @words.set(@top_word(stack), top)
  }
}

fn Slots.top_word(self, stack: Size) -> Int {
  @capacity * (first_field + @fields) + (stack + 1) * line_words - 1
}

fn Slots.pushes_word(self, stack: Size) -> Int { @top_word(stack) - 1 }

fn Slots.start_of(self, index: u32) -> Int { index * (first_field + @fields) }

pub fn Slots.index(self, handle: Handle) -> u32 { @format.index(handle) }

fn Slots.start(self, handle: Handle) -> Int { @start_of(@index(handle)) }

// Where the slot's fields begin in `words`.
pub fn Slots.fields_start(self, handle: Handle) -> Start { @start(handle) + first_field }

// A handle can be made from any number, so its index may be past the end.
fn Slots.has_slot(self, handle: Handle) -> Bool { @index(handle) < @capacity }

pub fn Slots.is_live(self, handle: Handle) -> Bool { @birth_if_live(handle) is not none }

// Returns the node's birth, or none if it isn't live. If the slot is reused during the call, the
// result may be the birth of a later node.
pub fn Slots.birth_if_live(self, handle: Handle) -> Epoch? {
  if not @has_slot(handle) { return none }
  (stamp, birth) = @words.get_pair(@start(handle) + stamp_word)
  if stamp == handle.bits | live { birth } else { none }
}

// For a node that the caller has retired or adopted.
pub fn Slots.birth(self, handle: Handle) -> Epoch { @words.get(@start(handle) + birth_word) }

// The handle that a slot has now.
pub fn Slots.handle_at(self, index: u32) -> Handle? {
  Handle.from_link(@words.get(@start_of(index) + stamp_word))
}

// Takes a slot from any thread's stack, and returns the handle that it will have.
//
// A slot is freed only once under each handle, and its link doesn't change while it's free. So if
// the top is still the same handle, the link that was read is still right.
pub fn Slots.pop_free(self, stack: Size) -> Handle? {
  loop {
    top = try Handle.from_link(@words.get(@top_word(stack)))
    next = @words.get(@start(top) + next_free_word)
    if @words.compare_swap(@top_word(stack), top.bits, next) { return top }
  }
}

// Counts the stacked slots without taking any, until it has seen enough. It looks at the `own`
// stack and then at the rest from `donor` on. It also returns true if a stack changes while it's
// being counted.
pub fn Slots.may_have_free(self, wanted: Size, own: Size, donor: Size) -> Bool {
  var seen = @height(own, wanted) else return true
  for turn in 0..@stacks {
    if seen == wanted { return true }
    stack = (donor + turn) % @stacks
    if stack != own { seen += @height(stack, wanted - seen) else return true }
  }

  seen == wanted
}

// How many slots a stack has, up to `limit`, or none if its top changes meanwhile.
fn Slots.height(self, stack: Size, limit: Size) -> Size? {
  top = @words.get(@top_word(stack))
  var link = top
  for height in 0..limit {
    handle = Handle.from_link(link) else return height
    link = @words.get(@start(handle) + next_free_word)

    // If the slot has been taken, that word may be a node's field by now.
    if @words.get(@top_word(stack)) != top { return none }
  }

  limit
}

// Returns a slot that came from `pop_free` and wasn't used. It needs its next handle, or a thread
// that stalled in `pop_free` could install a link that's out of date. If it has no generation left,
// it's retired for good.
pub fn Slots.put_back(self, stack: Size, taken: Handle) {
  if @format.next_handle(taken) is some(handle) {
    @push(stack, @mark_free(handle, 0), handle)
  } else {
    @words.set(@start(taken) + stamp_word, taken.bits | retired)
  }
}

// Fills in a slot that came from `pop_free`.
pub fn Slots.make_live(self, handle: Handle, birth: Epoch, values: [u64]) {
  require values.size == @fields

  start = @start(handle)
  @words.set_soon(start + birth_word, birth)
  for field, value in values { @words.set_soon(start + first_field + field, value) }

  // This comes last, so that whoever sees the node as live also sees its birth.
  @words.set_soon(start + stamp_word, handle.bits | live)
}

// Returns false if the handle's node isn't live. Of several threads that try, only one succeeds.
pub fn Slots.retire(self, handle: Handle) -> Bool {
  @has_slot(handle)
    and @words.compare_swap(@start(handle) + stamp_word, handle.bits | live, handle.bits | retired)
}

// Frees retired slots, and pushes them all in one step. A slot that has no generation left stays
// retired for good. Returns how many were freed.
pub fn Slots.push_free(self, stack: Size, candidates: [Candidate]) -> ignorable Int {
  var top: u64 = 0, bottom: Handle? = none, count = 0
  for candidate in candidates {
    handle = @format.next_handle(candidate.handle) else continue
    if bottom is none { bottom = handle }
    top = @mark_free(handle, top)
    count += 1
  }

  if bottom is some(handle) { @push(stack, top, handle) }
  count
}

fn Slots.push(self, stack: Size, top: u64, bottom: Handle) {
  memory.push_chain(@words, @top_word(stack), top, @start(bottom) + next_free_word)
  @words.increment(@pushes_word(stack))
}

// How many times slots have been pushed. A push is counted only once its slots can be taken.
pub fn Slots.push_count(self) -> u64 {
  var count: u64 = 0
  for stack in 0..@stacks { count += @words.get(@pushes_word(stack)) }
  count
}

// Returns a link to the slot.
fn Slots.mark_free(self, handle: Handle, next: u64) -> u64 {
  start = @start(handle)
  @words.set_soon(start + stamp_word, handle.bits | free)
  @words.set_soon(start + next_free_word, next)
  handle.bits
}

pub fn Slots.census(self) -> Census {
  var counts = [0; 4]
  for index in 0..@capacity {
    counts[@words.get(@start_of(u32(index)) + stamp_word) & tag_bits] += 1
  }

  Census { live: counts[live], retired: counts[retired], free: counts[free] }
}

// Looks at every slot, and visits each retired node whose slot has a generation left.
pub fn Slots.each_reusable(self, visit: fn(Handle)) {
  for index in 0..@capacity {
    stamp = @words.get(@start_of(u32(index)) + stamp_word)
    if stamp & tag_bits == retired
        and Handle.from_link(stamp) is some(handle)
        and @format.next_handle(handle) is not none {
      visit(handle)
    }
  }
}
