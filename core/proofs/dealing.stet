// The law for a new table, where the accounts begin.
part of slots

pub fn new_alone(
  edit ram: SoloRam,
  words: SoloWords,
  capacity: Capacity,
  fields: FieldCount,
  stacks: Count,
) -> Slots<SoloWords> {
  with Solo = edit ram { Slots.new(_ => some(words), capacity, fields, stacks) }
}

// This is `Slots.new`, with the loops of `deal_out` written out.
pub fn new_accounted(
  edit ram: SoloRam,
  words: SoloWords,
  capacity: Capacity,
  fields: FieldCount,
  stacks: Count,
  edit ledger: ProofOnly<Ledger>,
) -> Slots<SoloWords> {
  proved require every at: Int { ram.word(words, at) == 0 }
  claim same as new_alone except [ledger]

  // Every slot starts free, and on exactly one stack.
  claim if succeeds {
    is_accounted(result, ram, ledger)
      and every entry in ledger.entries { entry.state is :free(_, _) }
  }

  claim if succeeds { result.words == words }
  claim ram.differs_only_in(old ram, words)

  _ = memory.reserve(_ => some(words), capacity * (first_field + fields), stacks, line_words)
  slots = Slots { words, format: Format.new(capacity), capacity, fields, stacks }
  ledger = proof_only(undealt(slots))
  share = capacity.ceil_div(stacks)
  prove capacity.ceil_div(share) <= stacks
  for stack in 0..capacity.ceil_div(share) {
    invariant fits(slots, ledger),
      links_agree(slots, ram, ledger, none),
      tops_agree(slots, ram, ledger)
    invariant ram.differs_only_in(old ram, words)
    invariant every later in stack..stacks { ledger.stacks[later].size == 0 }
    invariant every index in 0..capacity {
      is_dealt(slots, ram, ledger, index, index < stack * share)
    }

    spec before = ledger
    spec end = min((stack + 1) * share, capacity)
    var top: u64 = 0
    for index in reverse stack * share..min((stack + 1) * share, capacity) {
      invariant fits(slots, ledger),
        links_agree(slots, ram, ledger, none),
        tops_agree(slots, ram, before)
      invariant ram.differs_only_in(old ram, words)
      invariant top == link_to(ledger, stack, ledger.stacks[stack].size)
      invariant every other in 0..stacks {
        other == stack or ledger.stacks[other] == before.stacks[other]
      }

      invariant every other in 0..capacity {
        is_dealt(slots, ram, ledger, other, other < stack * share or index <= other < end)
      }

      handle = slots.format.first_handle(u32(index))
      top = mark_free_by_slot(slots, edit ram, handle, top)
      ledger = proof_only(ledger.free(stack, handle))
    }

    set_top(slots, edit ram, stack, top)
  }

  slots
}

// Until it's dealt, a slot is like a retired one, since it's on no stack and nobody uses it.
spec fn undealt(slots: Slots<SoloWords>) -> Ledger {
  claim if slots.format.has_room_for(slots.capacity) { fits(slots, result) }

  format = slots.format
  if not format.has_room_for(slots.capacity) { return Ledger { format, entries: [], stacks: [] } }
  Ledger {
    format,
    entries: range_list(0, slots.capacity)
      .map(index => Entry { handle: format.first_handle(u32(index)), state: :retired }),
    stacks: range_list(0, slots.stacks).map(_ => List<Handle>()),
  }
}

spec fn is_dealt(
  slots: Slots<SoloWords>,
  ram: SoloRam,
  ledger: Ledger,
  index: Int,
  expected: Bool,
) -> Bool {
  ledger.entries.get(index) is some(entry)
    and if expected {
      entry.state is :free(_, _) and stamp_of(slots, ram, index) == stamp_for(entry)
    } else {
      entry.state is :retired
    }
}

fn set_top(slots: Slots<SoloWords>, edit ram: SoloRam, stack: Size, top: u64) {
  claim ram.differs_only_in(old ram, slots.words)
  claim every other in 0..slots.stacks {
    top_of(slots, ram, other) == if other == stack { top } else { top_of(slots, old ram, other) }
  }

  claim every index in 0..slots.capacity {
    stamp_of(slots, ram, index) == stamp_of(slots, old ram, index)
      and link_of(slots, ram, index) == link_of(slots, old ram, index)
  }

  with Solo = edit ram { slots.words.set(slots.top_word(stack), top) }
}
