// Ties the words of a table to a balanced ledger, and shows that one thread's calls keep them so.
part of slots

spec fn Slots.start_at(self, index: Int) -> Int { index * (first_field + @fields) }

spec fn stamp_of(slots: Slots<SoloWords>, ram: SoloRam, index: Int) -> u64 {
  opaque
  ram.word(slots.words, slots.start_at(index) + stamp_word)
}

pub spec fn birth_of(slots: Slots<SoloWords>, ram: SoloRam, index: Int) -> Epoch {
  opaque
  ram.word(slots.words, slots.start_at(index) + birth_word)
}

spec fn link_of(slots: Slots<SoloWords>, ram: SoloRam, index: Int) -> u64 {
  opaque
  ram.word(slots.words, slots.start_at(index) + next_free_word)
}

spec fn top_of(slots: Slots<SoloWords>, ram: SoloRam, stack: Int) -> u64 {
  opaque
  ram.word(slots.words, slots.top_at(stack))
}

// The link to the lowest `height` slots of a stack.
spec fn link_to(ledger: Ledger, stack: Int, height: Int) -> u64 {
  if 0 <= stack < ledger.stacks.size and 0 < height <= ledger.stacks[stack].size {
    ledger.stacks[stack][height - 1].bits
  } else {
    0
  }
}

spec fn stamp_for(entry: Entry) -> u64 {
  claim (result & tag_bits == live) == (entry.state is :live)
  claim (result & tag_bits == retired) == (entry.state is :retired)

  match entry.state {
    :free(_, _) => entry.handle.bits
    :live => entry.handle.bits | live
    :retired => entry.handle.bits | retired
  }
}

spec fn fits(slots: Slots<SoloWords>, ledger: Ledger) -> Bool {
  ledger.format == slots.format
    and ledger.entries.size == slots.capacity
    and ledger.stacks.size == slots.stacks
    and ledger.is_balanced()
}

spec fn stamps_agree(slots: Slots<SoloWords>, ram: SoloRam, ledger: Ledger) -> Bool {
  every index, entry in ledger.entries { stamp_of(slots, ram, index) == stamp_for(entry) }
}

// The bottom of a chain is `unlinked` until the chain is pushed.
spec fn links_agree(
  slots: Slots<SoloWords>,
  ram: SoloRam,
  ledger: Ledger,
  unlinked: Handle?,
) -> Bool {
  every index, entry in ledger.entries {
    if entry.state is :free(stack, height) and unlinked != entry.handle {
      link_of(slots, ram, index) == link_to(ledger, stack, height)
    }
  }
}

spec fn tops_agree(slots: Slots<SoloWords>, ram: SoloRam, ledger: Ledger) -> Bool {
  every stack, handles in ledger.stacks {
    top_of(slots, ram, stack) == link_to(ledger, stack, handles.size)
  }
}

// The ledger is balanced, and the stamps and the links in memory say just what it does.
pub spec fn is_accounted(slots: Slots<SoloWords>, ram: SoloRam, ledger: Ledger) -> Bool {
  fits(slots, ledger)
    and stamps_agree(slots, ram, ledger)
    and links_agree(slots, ram, ledger, none)
    and tops_agree(slots, ram, ledger)
}

// A write to the seats or the orphans doesn't disturb the table.
pub proof fn other_blocks_are_apart(slots: Slots<SoloWords>, before: SoloRam, after: SoloRam) {
  require after.blocks[slots.words.block] == before.blocks[slots.words.block]
  claim every index: Int {
    birth_of(slots, after, index) == birth_of(slots, before, index)
  }

  claim every index: Int {
    stamp_of(slots, after, index) == stamp_of(slots, before, index)
  }

  claim every index: Int {
    link_of(slots, after, index) == link_of(slots, before, index)
  }

  claim every stack: Int { top_of(slots, after, stack) == top_of(slots, before, stack) }
}

proof fn slots_are_apart(slots: Slots<SoloWords>, index: Int) {
  claim every other in 0..index {
    slots.start_at(other) + first_field + slots.fields <= slots.start_at(index)
  }

  claim every other in index + 1..slots.capacity + 1 {
    slots.start_at(index) + first_field + slots.fields <= slots.start_at(other)
  }
}

// No birth has changed, and nor has any word outside the table.
pub spec fn keeps_births(slots: Slots<SoloWords>, before: SoloRam, after: SoloRam) -> Bool {
  after.differs_only_in(before, slots.words) and every index in 0..slots.capacity {
    birth_of(slots, after, index) == birth_of(slots, before, index)
  }
}

// No other slot's stamp or link has changed, and nor has the top of any stack.
spec fn changes_only(slots: Slots<SoloWords>, before: SoloRam, after: SoloRam, index: Int) -> Bool {
  (every other in 0..slots.capacity {
    other == index
      or (stamp_of(slots, after, other) == stamp_of(slots, before, other)
        and link_of(slots, after, other) == link_of(slots, before, other))
  })
    and every stack in 0..slots.stacks {
      top_of(slots, after, stack) == top_of(slots, before, stack)
    }
}

// The node has this birth. No other birth has changed, and nor has any word outside the table.
pub spec fn is_born(
  slots: Slots<SoloWords>,
  before: SoloRam,
  after: SoloRam,
  handle: Handle,
  birth: Epoch,
) -> Bool {
  after.differs_only_in(before, slots.words) and every index in 0..slots.capacity {
    birth_of(slots, after, index)
      == if index == slots.index(handle) { birth } else { birth_of(slots, before, index) }
  }
}

fn make_live_alone(
  slots: Slots<SoloWords>,
  edit ram: SoloRam,
  handle: Handle,
  birth: Epoch,
  values: [u64],
) {
  proved require slots.index(handle) < slots.capacity
  claim stamp_of(slots, ram, slots.index(handle)) == handle.bits | live
  claim is_born(slots, old ram, ram, handle, birth)
  claim changes_only(slots, old ram, ram, slots.index(handle))
  claim holds(slots, ram, handle, values)
  claim every at: Int {
    0 <= at - slots.stamp_at(handle) < first_field + slots.fields
      or ram.word(slots.words, at) == (old ram).word(slots.words, at)
  }

  with Solo = edit ram { slots.make_live(handle, birth, values) }
}

fn pop_free_by_slot(slots: Slots<SoloWords>, edit ram: SoloRam, stack: Size) -> Handle? {
  claim result == Handle.from_link(top_of(slots, old ram, stack))
  claim keeps_births(slots, old ram, ram)
  claim if result is some(taken) {
    top_of(slots, ram, stack) == link_of(slots, old ram, slots.index(taken))
  } else {
    ram == old ram
  }

  claim every other in 0..slots.stacks {
    other == stack or top_of(slots, ram, other) == top_of(slots, old ram, other)
  }

  claim every index in 0..slots.capacity {
    stamp_of(slots, ram, index) == stamp_of(slots, old ram, index)
      and link_of(slots, ram, index) == link_of(slots, old ram, index)
  }

  pop_free_alone(slots, edit ram, stack)
}

pub fn pop_free_then_make_live_accounted(
  slots: Slots<SoloWords>,
  edit ram: SoloRam,
  stack: Size,
  birth: Epoch,
  values: [u64],
  ledger: ProofOnly<Ledger>,
) -> Handle? {
  proved require is_accounted(slots, ram, ledger), stack < slots.stacks

  // The top slot becomes live, unless the stack is empty.
  claim result == ledger.stacks[stack].last()
  claim if result is none {
    ram == old ram
  } else {
    is_accounted(slots, ram, ledger.allocate(stack))
  }

  claim if result is some(node) { is_born(slots, old ram, ram, node, birth) }

  handle = try pop_free_by_slot(slots, edit ram, stack)
  make_live_alone(slots, edit ram, handle, birth, values)
  handle
}

pub fn retire_accounted(
  slots: Slots<SoloWords>,
  edit ram: SoloRam,
  handle: Handle,
  ledger: ProofOnly<Ledger>,
) -> Bool {
  proved require is_accounted(slots, ram, ledger)

  // A live node becomes retired, and any other handle changes nothing.
  claim result == ledger.has(handle, :live)
  claim if result { is_accounted(slots, ram, ledger.retire(handle)) } else { ram == old ram }
  claim keeps_births(slots, old ram, ram)

  was_live = with Solo = edit ram { slots.retire(handle) }
  prove changes_only(slots, old ram, ram, slots.index(handle)) by {
    slots_are_apart(slots, slots.index(handle))
  }

  prove was_live
    == (slots.index(handle) < slots.capacity
      and stamp_of(slots, old ram, slots.index(handle)) == handle.bits | live)
  prove if was_live {
    stamp_of(slots, ram, slots.index(handle)) == handle.bits | retired
  }

  was_live
}

pub fn is_live_accounted(
  slots: Slots<SoloWords>,
  edit ram: SoloRam,
  handle: Handle,
  ledger: ProofOnly<Ledger>,
) -> Bool {
  proved require is_accounted(slots, ram, ledger)

  // A live node's handle is accepted, and a stale one is rejected.
  claim result == ledger.has(handle, :live)
  claim if ledger.is_stale(handle) { not result }

  with Solo = edit ram { slots.is_live(handle) }
}

pub fn census_accounted(
  slots: Slots<SoloWords>,
  edit ram: SoloRam,
  ledger: ProofOnly<Ledger>,
) -> Census {
  proved require is_accounted(slots, ram, ledger)

  // The census adds up to the capacity, and the slots that it calls free are all on the stacks.
  claim result.live + result.retired + result.free == slots.capacity
  claim result.live == ledger.live_count() and result.retired == ledger.retired_count()
  claim result.free == ledger.stacked_count()

  proof tags_agree(slots, ram, ledger, slots.capacity)
  census_alone(slots, edit ram)
}

fn census_alone(slots: Slots<SoloWords>, edit ram: SoloRam) -> Census {
  claim result.live == tag_count(slots, old ram, slots.capacity, live)
  claim result.retired == tag_count(slots, old ram, slots.capacity, retired)
  claim result.free == tag_count(slots, old ram, slots.capacity, free)

  with Solo = edit ram { slots.census() }
}

spec fn tag_count(slots: Slots<SoloWords>, ram: SoloRam, end: Int, tag: u64) -> Int {
  range_list(0, end).count(index => ram.word(slots.words, slots.start_at(index)) & tag_bits == tag)
}

proof fn tags_agree(slots: Slots<SoloWords>, ram: SoloRam, ledger: Ledger, end: Int) {
  require stamps_agree(slots, ram, ledger), 0 <= end <= ledger.entries.size
  claim tag_count(slots, ram, end, live)
    == ledger.entries[..end].count(entry => entry.state is :live)
  claim tag_count(slots, ram, end, retired)
    == ledger.entries[..end].count(entry => entry.state is :retired)
  claim tag_count(slots, ram, end, live)
      + tag_count(slots, ram, end, retired)
      + tag_count(slots, ram, end, free)
    == end

  if end > 0 {
    tags_agree(slots, ram, ledger, end - 1)
    prove stamp_of(slots, ram, end - 1) == stamp_for(ledger.entries[end - 1])
    prove ram.word(slots.words, slots.start_at(end - 1)) == stamp_of(slots, ram, end - 1)
    prove ledger.entries[..end] == ledger.entries[..end - 1] + [ledger.entries[end - 1]]
  }
}

// The slot's stamp names this handle.
pub spec fn is_stamped(slots: Slots<SoloWords>, ram: SoloRam, handle: Handle) -> Bool {
  handle_of(slots, ram, slots.index(handle)) == handle
}

pub spec fn handle_of(slots: Slots<SoloWords>, ram: SoloRam, index: Int) -> Handle? {
  Handle.from_link(stamp_of(slots, ram, index))
}

pub proof fn retired_are_stamped(slots: Slots<SoloWords>, ram: SoloRam, ledger: Ledger) {
  require is_accounted(slots, ram, ledger)
  claim every handle: Handle {
    if ledger.has(handle, :retired) { is_stamped(slots, ram, handle) }
  }
}
