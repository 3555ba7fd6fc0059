// A handle names one use of one slot, and fits in a word so that it can be a link.
//
// From the top down, its bits are the slot's generation, the slot's index, and two that are always
// zero. The index is only as wide as the pool needs, which leaves the most room for generations.

// The bits of a link that a handle leaves free, for a structure's own marks and locks.
pub const tag_bits: u64 = 3

// An index of up to 32 bits leaves at least 30 for the generation.
pub type Capacity = Int where 1 <= it <= 1 << 32

// Refers to a node. Nothing ties it to one pool, so use it only with the pool that it came from.
pub type Handle { pub readonly bits: u64 }
  claim @bits != 0 and @bits & tag_bits == 0

pub Handle is Equal

// Returns the handle in a link, without its tags. A link of 0 has none.
pub fn Handle.from_link(link: u64) -> Handle? {
  bits = link & ~tag_bits
  if bits == 0 { none } else { Handle { bits } }
}

// How one pool divides a handle's bits. The mask covers everything below the generation.
pub type Format { mask: u64 } where mask < 1 << 34
  claim @mask >= tag_bits and @mask & (@mask + 1) == 0

pub fn Format.new(capacity: Capacity) -> Format {
  claim result.has_room_for(capacity)

  Format { mask: (u64(4) << u64(capacity - 1).bit_width()) - 1 }
}

pub spec fn Format.has_room_for(self, capacity: Int) -> Bool { (capacity - 1) * 4 <= @mask }

// Generations start at 1, so that no handle is 0.
pub fn Format.first_handle(self, index: u32) -> Handle {
  require u64(index) * 4 <= @mask
  claim @index(result) == index

  Handle { bits: @mask + 1 + u64(index) * 4 }
}

pub fn Format.index(self, handle: Handle) -> u32 { u32((handle.bits & @mask) >> 2) }

// Returns the handle for the slot's next use, or none after its last generation. Starting over
// would bring stale handles back to life.
pub fn Format.next_handle(self, handle: Handle) -> Handle? {
  // A slot's handles only rise, so none of them comes round again.
  claim if result is some(next) { next.bits > handle.bits and @index(next) == @index(handle) }
  claim (result is none) == (handle.bits | @mask == u64.max_value())

  Handle { bits: try handle.bits.checked_add(@mask + 1) }
}

// A head names the top slot of a stack whose nodes may be taken off and pushed again under the same
// handle. In place of a generation it counts the stack's changes, so a compare-and-swap can tell.
const is_not_empty: u64 = 1

// The index of a head's top slot, or none if its stack is empty. A new stack's head is 0.
pub fn Format.top_index(self, head: u64) -> u32? {
  if head & is_not_empty == 0 { none } else { u32((head & @mask) >> 2) }
}

// The head that follows this one, once the stack has a new top.
pub fn Format.next_head(self, head: u64, top: Handle?) -> u64 {
  claim @top_index(result) == top.map(handle => @index(handle))

  // Heads only rise, until the count has used all of its bits.
  claim result > head or head | @mask == u64.max_value()

  count = (head | @mask) +% 1
  if top is some(handle) { count | (handle.bits & @mask) | is_not_empty } else { count }
}
