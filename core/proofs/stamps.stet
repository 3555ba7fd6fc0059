// Laws about stamps, for one thread. Each runs the real code on any contents of memory.
part of slots

spec fn Slots.stamp_at(self, handle: Handle) -> Int { @index(handle) * (first_field + @fields) }

spec fn stamp(slots: Slots<SoloWords>, ram: SoloRam, handle: Handle) -> u64 {
  ram.word(slots.words, slots.stamp_at(handle))
}

spec fn is_current(slots: Slots<SoloWords>, ram: SoloRam, handle: Handle) -> Bool {
  slots.index(handle) < slots.capacity and stamp(slots, ram, handle) == handle.bits | live
}

// A stamp rises from free to live to retired, and then to the next generation.
spec fn is_stale(slots: Slots<SoloWords>, ram: SoloRam, handle: Handle) -> Bool {
  stamp(slots, ram, handle) > handle.bits | live
}

pub fn birth_if_live_alone(slots: Slots<SoloWords>, edit ram: SoloRam, handle: Handle) -> Epoch? {
  // A stale handle is rejected, and a live one is accepted.
  claim if is_stale(slots, ram, handle) { result is none }
  claim (result is not none) == is_current(slots, ram, handle)
  claim ram == old ram

  with Solo = edit ram { slots.birth_if_live(handle) }
}

pub fn retire_alone(slots: Slots<SoloWords>, edit ram: SoloRam, handle: Handle) -> Bool {
  // Just a live node can be retired. Its handle is then stale, and a refusal changes nothing.
  claim result == is_current(slots, old ram, handle)
  claim if result { is_stale(slots, ram, handle) } else { ram == old ram }
  claim every other: Handle {
    if is_stale(slots, old ram, other) { is_stale(slots, ram, other) }
  }

  with Solo = edit ram { slots.retire(handle) }
}
