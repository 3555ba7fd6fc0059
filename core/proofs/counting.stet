// The law for counting free slots, for one thread.
part of slots

fn height_alone(slots: Slots<SoloWords>, edit ram: SoloRam, stack: Size, limit: Size) -> Size? {
  with Solo = edit ram { slots.height(stack, limit) }
}

fn height_accounted(
  slots: Slots<SoloWords>,
  edit ram: SoloRam,
  stack: Size,
  limit: Size,
  ledger: ProofOnly<Ledger>,
) -> Size? {
  proved require is_accounted(slots, ram, ledger), stack < slots.stacks
  claim same as height_alone
  claim ram == old ram
  claim result is some(found) and found == min(limit, ledger.stacks[stack].size)

  top = read_top(slots, edit ram, stack)
  var link = top
  for height in 0..limit {
    invariant ram == old ram, height <= ledger.stacks[stack].size
    invariant link == link_to(ledger, stack, ledger.stacks[stack].size - height)

    handle = Handle.from_link(link) else return height
    link = read_link(slots, edit ram, handle)
    if read_top(slots, edit ram, stack) != top { return none }
  }

  limit
}

fn read_top(slots: Slots<SoloWords>, edit ram: SoloRam, stack: Size) -> u64 {
  claim ram == old ram and result == top_of(slots, ram, stack)

  with Solo = edit ram { slots.words.get(slots.top_word(stack)) }
}

fn read_link(slots: Slots<SoloWords>, edit ram: SoloRam, handle: Handle) -> u64 {
  claim ram == old ram and result == link_of(slots, ram, slots.index(handle))

  with Solo = edit ram { slots.words.get(slots.start(handle) + next_free_word) }
}

pub fn may_have_free_alone(
  slots: Slots<SoloWords>,
  edit ram: SoloRam,
  wanted: Size,
  own: Size,
  donor: Size,
) -> Bool {
  with Solo = edit ram { slots.may_have_free(wanted, own, donor) }
}

pub fn may_have_free_accounted(
  slots: Slots<SoloWords>,
  edit ram: SoloRam,
  wanted: Size,
  own: Size,
  donor: Size,
  ledger: ProofOnly<Ledger>,
) -> Bool {
  proved require is_accounted(slots, ram, ledger), own < slots.stacks, donor < slots.stacks
  claim same as may_have_free_alone

  // The answer is exact, and no word changes.
  claim result == (wanted <= ledger.stacked_count())
  claim ram == old ram

  var seen = height_accounted(slots, edit ram, own, wanted, ledger) else return true
  for turn in 0..slots.stacks {
    invariant ram == old ram, seen == min(wanted, counted(ledger, own, donor, turn))

    proof counts_none_twice(ledger, own, donor, turn)
    if seen == wanted { return true }
    stack = (donor + turn) % slots.stacks
    prove stack
      == if donor + turn < slots.stacks { donor + turn } else { donor + turn - slots.stacks }
    if stack != own {
      seen += height_accounted(slots, edit ram, stack, wanted - seen, ledger) else return true
    }
  }

  seen == wanted
}

// How many slots are on the own stack or on this many others, going round from the donor.
spec fn counted(ledger: Ledger, own: Int, donor: Int, turns: Int) -> Int {
  has_passed_own = donor <= own < donor + turns or own < donor + turns - ledger.stacks.size
  stacked_from(ledger, donor, turns) + if has_passed_own { 0 } else { stacked_from(ledger, own, 1) }
}

proof fn counts_none_twice(ledger: Ledger, own: Int, donor: Int, turns: Int) {
  require 0 <= own < ledger.stacks.size, 0 <= donor < ledger.stacks.size
  require 0 <= turns <= ledger.stacks.size
  claim counted(ledger, own, donor, turns) <= ledger.stacked_count()
}

// How many slots are on this many stacks, going round from the first.
spec fn stacked_from(ledger: Ledger, first: Int, turns: Int) -> Int {
  if first + turns <= ledger.stacks.size {
    stacked_below(ledger, first + turns) - stacked_below(ledger, first)
  } else {
    ledger.stacked_count()
      - stacked_below(ledger, first)
      + stacked_below(ledger, first + turns - ledger.stacks.size)
  }
}

spec fn stacked_below(ledger: Ledger, end: Int) -> Int {
  ledger.stacks[..end.clamp(0, ledger.stacks.size)].sum(handles => handles.size)
}
