// The law for counting free slots, for one thread.
part of slots

fn height_alone(slots: Slots<SoloWords>, edit ram: SoloRam, stack: Size, limit: Size) -> Size? {
  with Solo = edit ram { slots.height(stack, limit) }
}

// This and `count_accounted` repeat the real code's loops with invariants.
fn height_accounted(
  slots: Slots<SoloWords>,
  edit ram: SoloRam,
  stack: Size,
  limit: Size,
  ledger: ProofOnly<Ledger>,
) -> Size? {
  proved require is_accounted(slots, ram, ledger), stack < slots.stacks
  claim same as height_alone
  claim ram == old ram
  claim result is some(found) and found == min(limit, ledger.stacks[stack].size)

  top = read_top(slots, edit ram, stack)
  var link = top
  for height in 0..limit {
    invariant ram == old ram, height <= ledger.stacks[stack].size
    invariant link == link_to(ledger, stack, ledger.stacks[stack].size - height)

    handle = Handle.from_link(link) else return height
    link = read_link(slots, edit ram, handle)
    if read_top(slots, edit ram, stack) != top { return none }
  }

  limit
}

fn read_top(slots: Slots<SoloWords>, edit ram: SoloRam, stack: Size) -> u64 {
  claim ram == old ram and result == top_of(slots, ram, stack)

  with Solo = edit ram { slots.words.get(slots.top_word(stack)) }
}

fn read_link(slots: Slots<SoloWords>, edit ram: SoloRam, handle: Handle) -> u64 {
  claim ram == old ram and result == link_of(slots, ram, slots.index(handle))

  with Solo = edit ram { slots.words.get(slots.start(handle) + next_free_word) }
}

pub fn count_alone(slots: Slots<SoloWords>, edit ram: SoloRam, wanted: Size, first: Size) -> Bool {
  with Solo = edit ram { slots.may_have_free(wanted, first) }
}

pub fn count_accounted(
  slots: Slots<SoloWords>,
  edit ram: SoloRam,
  wanted: Size,
  first: Size,
  ledger: ProofOnly<Ledger>,
) -> Bool {
  proved require is_accounted(slots, ram, ledger), first < slots.stacks
  claim same as count_alone

  // The answer is exact, and no word changes.
  claim result == (wanted <= ledger.stacked_count())
  claim ram == old ram

  if wanted > slots.capacity { return false }

  var seen = 0
  for turn in 0..slots.stacks {
    invariant ram == old ram, turn == 0 or seen < wanted
    invariant seen == stacked_from(ledger, first, turn)

    proof one_more_stack(ledger, first, turn)
    seen += height_accounted(slots, edit ram, (first + turn) % slots.stacks, wanted - seen, ledger)
      else return true
    if seen == wanted { return true }
  }

  false
}

// How many slots are on this many stacks, going round from the first.
spec fn stacked_from(ledger: Ledger, first: Int, turns: Int) -> Int {
  if first + turns <= ledger.stacks.size {
    stacked_below(ledger, first + turns) - stacked_below(ledger, first)
  } else {
    ledger.stacked_count()
      - stacked_below(ledger, first)
      + stacked_below(ledger, first + turns - ledger.stacks.size)
  }
}

spec fn stacked_below(ledger: Ledger, end: Int) -> Int {
  ledger.stacks[..end.clamp(0, ledger.stacks.size)].sum(handles => handles.size)
}

proof fn one_more_stack(ledger: Ledger, first: Int, turn: Int) {
  require 0 <= first < ledger.stacks.size, 0 <= turn < ledger.stacks.size
  claim stacked_from(ledger, first, turn + 1)
    == stacked_from(ledger, first, turn) + ledger.stacks[(first + turn) % ledger.stacks.size].size
  claim stacked_from(ledger, first, turn + 1) <= ledger.stacked_count()

  prove (first + turn) % ledger.stacks.size
    == if first + turn < ledger.stacks.size {
      first + turn
    } else {
      first + turn - ledger.stacks.size
    }
}
