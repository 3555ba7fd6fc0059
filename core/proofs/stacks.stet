// Laws about free slots, for one thread. Each runs the real code on any contents of memory.
part of slots

spec fn Slots.top_at(self, stack: Int) -> Int {
  @capacity * (first_field + @fields) + (stack + 1) * line_words - 1
}

pub fn pop_free_alone(slots: Slots<SoloWords>, edit ram: SoloRam, stack: Size) -> Handle? {
  spec top = slots.top_at(stack)

  // The top slot is taken, the one below it becomes the top, and no other word changes.
  claim result == Handle.from_link((old ram).word(slots.words, top))
  claim if result is some(taken) {
    below = (old ram).word(slots.words, slots.stamp_at(taken) + next_free_word)
    every at: Int {
      ram.word(slots.words, at) == if at == top { below } else { (old ram).word(slots.words, at) }
    }
  } else {
    ram == old ram
  }

  with Solo = edit ram { slots.pop_free(stack) }
}

pub fn mark_free_alone(
  slots: Slots<SoloWords>,
  edit ram: SoloRam,
  handle: Handle,
  next: u64,
) -> u64 {
  spec start = slots.stamp_at(handle)

  // The slot is stamped as free and linked to the next, and no other word changes.
  claim result == handle.bits and stamp(slots, ram, handle) == handle.bits
  claim ram.word(slots.words, start + next_free_word) == next
  claim every at: Int {
    at == start
      or at == start + next_free_word
      or ram.word(slots.words, at) == (old ram).word(slots.words, at)
  }

  // All of the slot's earlier handles are stale.
  claim every earlier: Handle {
    if slots.index(earlier) == slots.index(handle) and earlier.bits < handle.bits {
      is_stale(slots, ram, earlier)
    }
  }

  with Solo = edit ram { slots.mark_free(handle, next) }
}

pub fn push_chain_alone(words: SoloWords, edit ram: SoloRam, top: Int, first: u64, end: Int) {
  // The chain goes on top, what was there hangs from its end, and no other word changes.
  claim every at: Int {
    ram.word(words, at)
      == if at == top {
        first
      } else {
        (old ram).word(words, if at == end { top } else { at })
      }
  }

  with Solo = edit ram { _ = memory.push_chain(words, top, first, end) }
}
