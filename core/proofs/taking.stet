// The laws for taking several slots and then filling each in, for one thread.
part of slots

// The ledger says that the pending slots are live, but they've only been taken off their stacks.
pub spec fn is_accounted_except(
  slots: Slots<SoloWords>,
  ram: SoloRam,
  ledger: Ledger,
  pending: [Handle],
) -> Bool {
  fits(slots, ledger)
    and links_agree(slots, ram, ledger, none)
    and tops_agree(slots, ram, ledger)
    and every index, entry in ledger.entries {
      pending.has(entry.handle) or stamp_of(slots, ram, index) == stamp_for(entry)
    }
}

// These are different slots that were free and are now live. Every other slot is as it was.
pub spec fn takes_just(before: Ledger, after: Ledger, taken: [Handle]) -> Bool {
  after.format == before.format
    and after.entries.size == before.entries.size
    and after.stacked_count() == before.stacked_count() - taken.size
    and (every at, node in taken {
      after.has(node, :live)
        and before.is_free(node)
        and every earlier in 0..at { taken[earlier] != node }
    })
    and every index, entry in before.entries {
      taken.has(entry.handle) or after.entries[index] == entry
    }
}

pub proof fn takes_one_more(before: Ledger, after: Ledger, taken: [Handle], stack: Int) {
  require takes_just(before, after, taken), before.is_balanced(), after.is_balanced()
  require 0 <= stack < after.stacks.size, after.stacks[stack].size > 0
  claim takes_just(
    before,
    after.allocate(stack),
    taken + [after.stacks[stack][after.stacks[stack].size - 1]],
  )
}

pub fn pop_free_accounted(
  slots: Slots<SoloWords>,
  edit ram: SoloRam,
  stack: Size,
  ledger: ProofOnly<Ledger>,
  pending: ProofOnly<List<Handle>>,
) -> Handle? {
  proved require is_accounted_except(slots, ram, ledger, pending), stack < slots.stacks
  claim result == ledger.stacks[stack].last()
  claim keeps_births(slots, old ram, ram)
  claim if result is some(node) {
    is_accounted_except(slots, ram, ledger.allocate(stack), pending + [node])
  } else {
    ram == old ram
  }

  pop_free_by_slot(slots, edit ram, stack)
}

spec fn field_of(slots: Slots<SoloWords>, ram: SoloRam, index: Int, field: Int) -> u64 {
  ram.word(slots.words, slots.start_at(index) + first_field + field)
}

// The node's fields hold these values.
pub spec fn holds(slots: Slots<SoloWords>, ram: SoloRam, node: Handle, values: [u64]) -> Bool {
  values.size == slots.fields
    and every field, value in values { field_of(slots, ram, slots.index(node), field) == value }
}

// The node has these values, and no other slot's fields have changed.
pub spec fn fills_just(
  slots: Slots<SoloWords>,
  before: SoloRam,
  after: SoloRam,
  node: Handle,
  values: [u64],
) -> Bool {
  holds(slots, after, node, values) and every index in 0..slots.capacity {
    every field in 0..slots.fields {
      index == slots.index(node)
        or field_of(slots, after, index, field) == field_of(slots, before, index, field)
    }
  }
}

pub fn make_live_accounted(
  slots: Slots<SoloWords>,
  edit ram: SoloRam,
  node: Handle,
  birth: Epoch,
  values: [u64],
  ledger: ProofOnly<Ledger>,
  rest: ProofOnly<List<Handle>>,
) {
  proved require is_accounted_except(slots, ram, ledger, [node] + rest), ledger.has(node, :live)
  claim is_accounted_except(slots, ram, ledger, rest)
  claim is_born(slots, old ram, ram, node, birth)
  claim fills_just(slots, old ram, ram, node, values)

  make_live_alone(slots, edit ram, node, birth, values)
}
