// The law for freeing a batch of slots, for one thread.
part of slots

// Each candidate is a retired node, and none is listed twice.
pub spec fn are_retired(ledger: Ledger, candidates: [Candidate]) -> Bool {
  every at, candidate in candidates {
    ledger.has(candidate.handle, :retired)
      and every earlier in 0..at { candidates[earlier].handle != candidate.handle }
  }
}

// Each candidate's slot is on the stack under its next handle, unless it has no generation left.
// Every other slot is as it was.
pub spec fn frees_just(before: Ledger, after: Ledger, stack: Int, candidates: [Candidate]) -> Bool {
  after.entries.size == before.entries.size and every index, entry in before.entries {
    now = after.entries[index]
    if (any candidate in candidates { candidate.handle == entry.handle })
        and before.format.next_handle(entry.handle) is some(next) {
      now.handle == next and now.state is :free(home, _) and home == stack
    } else {
      now == entry
    }
  }
}

pub fn push_free_alone(
  slots: Slots<SoloWords>,
  edit ram: SoloRam,
  stack: Size,
  candidates: [Candidate],
) -> Int {
  with Solo = edit ram { slots.push_free(stack, candidates) }
}

pub fn push_free_accounted(
  slots: Slots<SoloWords>,
  edit ram: SoloRam,
  stack: Size,
  candidates: [Candidate],
  edit ledger: ProofOnly<Ledger>,
) -> Int {
  proved require is_accounted(slots, ram, ledger),
    stack < slots.stacks,
    are_retired(ledger, candidates)
  claim same as push_free_alone except [ledger]

  // The slots that are freed are the ones that were picked, and no stale handle comes back.
  claim is_accounted(slots, ram, ledger)
  claim frees_just(old ledger, ledger, stack, candidates)
  claim result == ledger.stacked_count() - (old ledger).stacked_count()
  claim ledger.keeps_stale(old ledger)
  claim keeps_births(slots, old ram, ram)

  var top: u64 = 0, bottom: Handle? = none, count = 0
  for done, candidate in candidates {
    invariant fits(slots, ledger),
      stamps_agree(slots, ram, ledger),
      tops_agree(slots, ram, old ledger)
    invariant frees_just(old ledger, ledger, stack, candidates[..done])
    invariant every at in done..candidates.size { ledger.has(candidates[at].handle, :retired) }
    invariant ledger.keeps_stale(old ledger), keeps_births(slots, old ram, ram)
    invariant is_chain(old ledger, ledger, stack, top, bottom)
    invariant links_agree(slots, ram, ledger, bottom)
    invariant count == ledger.stacked_count() - (old ledger).stacked_count()

    handle = slots.format.next_handle(candidate.handle) else continue
    prove ledger.has(candidate.handle, :retired)
    prove ledger.format.index(handle) == ledger.format.index(candidate.handle)
    if bottom is none { bottom = handle }
    top = mark_free_by_slot(slots, edit ram, handle, top)
    count += 1
    ledger = proof_only(ledger.free(stack, handle))
  }

  if bottom is some(handle) { push_by_slot(slots, edit ram, stack, top, handle) }
  count
}

// The later ledger has a chain from `top` to `bottom` on one stack, over what was there before.
spec fn is_chain(before: Ledger, after: Ledger, stack: Int, top: u64, bottom: Handle?) -> Bool {
  require 0 <= stack < before.stacks.size, after.stacks.size == before.stacks.size

  base = before.stacks[stack].size
  height = after.stacks[stack].size
  (every other, handles in before.stacks { other == stack or after.stacks[other] == handles })
    and link_to(after, stack, base) == link_to(before, stack, base)
    and if bottom is some(handle) {
      height > base
        and after.has(handle, :free(stack, base))
        and top == link_to(after, stack, height)
    } else {
      height == base and top == 0
    }
}

fn mark_free_by_slot(slots: Slots<SoloWords>, edit ram: SoloRam, handle: Handle, next: u64) -> u64 {
  proved require slots.index(handle) < slots.capacity
  claim result == handle.bits and stamp_of(slots, ram, slots.index(handle)) == handle.bits
  claim link_of(slots, ram, slots.index(handle)) == next
  claim changes_only(slots, old ram, ram, slots.index(handle))
  claim keeps_births(slots, old ram, ram)

  mark_free_alone(slots, edit ram, handle, next)
}

fn push_by_slot(slots: Slots<SoloWords>, edit ram: SoloRam, stack: Size, top: u64, bottom: Handle) {
  proved require slots.index(bottom) < slots.capacity
  claim keeps_births(slots, old ram, ram)
  claim every other in 0..slots.stacks {
    top_of(slots, ram, other) == if other == stack { top } else { top_of(slots, old ram, other) }
  }

  claim every index in 0..slots.capacity {
    stamp_of(slots, ram, index) == stamp_of(slots, old ram, index)
      and link_of(slots, ram, index)
        == if index == slots.index(bottom) {
          top_of(slots, old ram, stack)
        } else {
          link_of(slots, old ram, index)
        }
  }

  proof slots_are_apart(slots, slots.index(bottom))
  proof slots_are_apart(slots, slots.capacity)
  push_chain_alone(
    slots.words,
    edit ram,
    slots.top_word(stack),
    top,
    slots.start(bottom) + next_free_word,
  )
  with Solo = edit ram { slots.words.increment(slots.pushes_word(stack)) }
}
