// A law about adoption, for one thread. It runs the real code on any contents of memory.
part of orphans

// Records two orphans in different slots, and returns whether the first is read back as it was.
pub fn record_then_recall(
  orphans: Orphans<SoloWords>,
  slots: Slots<SoloWords>,
  edit ram: SoloRam,
  handle: Handle,
  retirement: u64,
  below: u64,
  other: Candidate,
) -> Bool {
  require orphans.words.block != slots.words.block, slots.index(other.handle) != slots.index(handle)

  // An adopted node keeps its lifetime, and its link to the rest of the stack.
  claim result

  with Solo = edit ram {
    orphan = Candidate { handle, lifetime: Span { first: slots.birth(handle), last: retirement } }
    orphans.record(slots, orphan, below)
    orphans.record(slots, other, handle.bits)
    orphans.recall(slots, handle) == (orphan, below)
  }
}
