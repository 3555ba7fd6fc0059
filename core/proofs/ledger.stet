// A plain account of where each slot is, which only proofs use. It knows nothing of memory.
import ../handle { Format, Handle }

// A free slot has a stack, and a number of slots that are under it there.
pub spec type State = free(Int, Int) | live | retired

pub spec data Entry { handle: Handle, state: State }

// There's an entry for each slot. A stack lists its slots from the bottom up.
pub spec data Ledger { format: Format, entries: List<Entry>, stacks: List<List<Handle>> }

pub spec fn Ledger.has(self, handle: Handle, state: State) -> Bool {
  index = @format.index(handle)
  index < @entries.size and @entries[index] == Entry { handle, state }
}

pub spec fn Ledger.is_free(self, handle: Handle) -> Bool {
  @entries.get(@format.index(handle)) is some(entry)
    and entry.handle == handle
    and entry.state is :free(_, _)
}

// The handle's node was retired, and its slot may have moved on to a later handle.
pub spec fn Ledger.is_stale(self, handle: Handle) -> Bool {
  index = @format.index(handle)
  @has(handle, :retired) or (index < @entries.size and @entries[index].handle.bits > handle.bits)
}

pub spec fn Ledger.keeps_stale(self, earlier: Ledger) -> Bool {
  every handle: Handle {
    if earlier.is_stale(handle) { @is_stale(handle) }
  }
}

// Each free slot is in exactly one place on the stacks, and no other slot is on them. The live,
// retired and stacked slots add up to the capacity.
pub spec fn Ledger.is_balanced(self) -> Bool {
  @stacks_every_free_slot() and @stacks_only_free_slots() and @total() == @entries.size
}

spec fn Ledger.stacks_every_free_slot(self) -> Bool {
  every index, entry in @entries {
    @format.index(entry.handle) == index
      and if entry.state is :free(stack, height) {
        0 <= stack < @stacks.size
          and 0 <= height < @stacks[stack].size
          and @stacks[stack][height] == entry.handle
      }
  }
}

spec fn Ledger.stacks_only_free_slots(self) -> Bool {
  every stack, handles in @stacks {
    every height, handle in handles { @has(handle, :free(stack, height)) }
  }
}

pub spec fn Ledger.live_count(self) -> Int { @entries.count(entry => entry.state is :live) }
pub spec fn Ledger.retired_count(self) -> Int { @entries.count(entry => entry.state is :retired) }
pub spec fn Ledger.stacked_count(self) -> Int { @stacks.sum(handles => handles.size) }

spec fn Ledger.total(self) -> Int { @live_count() + @retired_count() + @stacked_count() }

// Makes the top slot of a stack live.
pub spec fn Ledger.allocate(self, stack: Int) -> Ledger {
  require @is_balanced(), 0 <= stack < @stacks.size, @stacks[stack].size > 0
  claim result.is_balanced() and result.keeps_stale(self)

  height = @stacks[stack].size - 1
  handle = @stacks[stack][height]
  Ledger {
    ..self,
    entries: @entries.with_item_at(@format.index(handle), Entry { handle, state: :live }),
    stacks: @stacks.with_item_at(stack, @stacks[stack][..height]),
  }
}

pub spec fn Ledger.retire(self, handle: Handle) -> Ledger {
  claim if @is_balanced() { result.is_balanced() }
  claim result.keeps_stale(self)
  claim if @has(handle, :live) { result.is_stale(handle) }

  if not @has(handle, :live) { return self }
  Ledger {
    ..self,
    entries: @entries.with_item_at(@format.index(handle), Entry { handle, state: :retired }),
  }
}

pub spec fn Ledger.can_free(self, stack: Int, handle: Handle) -> Bool {
  index = @format.index(handle)
  0 <= stack < @stacks.size and index < @entries.size and @entries[index].state is :retired
}

// Puts a retired slot on top of a stack, under its next handle.
pub spec fn Ledger.free(self, stack: Int, handle: Handle) -> Ledger {
  claim if @is_balanced() { result.is_balanced() }
  claim if not @is_stale(handle) { result.keeps_stale(self) }

  if not @can_free(stack, handle) { return self }
  state = State.free(stack, @stacks[stack].size)
  Ledger {
    ..self,
    entries: @entries.with_item_at(@format.index(handle), Entry { handle, state }),
    stacks: @stacks.with_item_at(stack, @stacks[stack] + [handle]),
  }
}

// The node is retired, and its slot has a generation left.
pub spec fn Ledger.can_recycle(self, handle: Handle) -> Bool {
  @has(handle, :retired) and @format.next_handle(handle) is not none
}

// The slot is free under the handle that follows this one. If none does, it stays retired.
pub spec fn Ledger.has_recycled(self, handle: Handle) -> Bool {
  next = @format.next_handle(handle) else return @has(handle, :retired)
  @entries.get(@format.index(handle)) is some(entry)
    and entry.handle == next
    and entry.state is :free(_, _)
}
