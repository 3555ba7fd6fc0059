// Laws about adoption, for one thread.
part of orphans

// Records two orphans in different slots, and returns whether the first is read back as it was.
pub fn record_then_recall(
  orphans: Orphans<SoloWords>,
  slots: Slots<SoloWords>,
  edit ram: SoloRam,
  handle: Handle,
  retirement: u64,
  below: u64,
  other: Candidate,
) -> Bool {
  require orphans.words.block != slots.words.block, slots.index(other.handle) != slots.index(handle)

  // An adopted node keeps its lifetime, and its link to the rest of the stack.
  claim result

  with Solo = edit ram {
    orphan = Candidate { handle, lifetime: Span { first: slots.birth(handle), last: retirement } }
    orphans.record(slots, orphan, below)
    orphans.record(slots, other, handle.bits)
    orphans.recall(slots, handle) == (orphan, below)
  }
}

// The link to the lowest `height` orphans of a pile, which lists the stack from the bottom up.
spec fn link_to(pile: [Candidate], height: Int) -> u64 {
  if 0 < height <= pile.size { pile[height - 1].handle.bits } else { 0 }
}

spec fn word_of(
  orphans: Orphans<SoloWords>,
  slots: Slots<SoloWords>,
  ram: SoloRam,
  orphan: Candidate,
  word: Int,
) -> u64 {
  ram.word(orphans.words, line_words + slots.index(orphan.handle) * slot_words + word)
}

// Each orphan's words hold its retirement and a link to the one before. The first links to `below`.
spec fn is_chained(
  orphans: Orphans<SoloWords>,
  slots: Slots<SoloWords>,
  ram: SoloRam,
  pile: [Candidate],
  height: Int,
  below: u64,
) -> Bool {
  every at, orphan in pile {
    if at < height {
      word_of(orphans, slots, ram, orphan, retirement_word) == orphan.lifetime.last
        and word_of(orphans, slots, ram, orphan, next_word)
          == if at == 0 { below } else { link_to(pile, at) }
    }
  }
}

pub spec fn have_births(slots: Slots<SoloWords>, ram: SoloRam, candidates: [Candidate]) -> Bool {
  every candidate in candidates {
    birth_of(slots, ram, slots.index(candidate.handle)) == candidate.lifetime.first
  }
}

// The stack in memory holds just these orphans, with these lifetimes.
pub spec fn is_piled(
  orphans: Orphans<SoloWords>,
  slots: Slots<SoloWords>,
  ram: SoloRam,
  pile: [Candidate],
) -> Bool {
  orphans.words.block != slots.words.block
    and ram.word(orphans.words, top_word) == link_to(pile, pile.size)
    and is_chained(orphans, slots, ram, pile, pile.size, 0)
    and have_births(slots, ram, pile)
}

pub fn leave_alone(
  orphans: Orphans<SoloWords>,
  slots: Slots<SoloWords>,
  edit ram: SoloRam,
  candidates: [Candidate],
) {
  with Solo = edit ram { orphans.leave(slots, candidates) }
}

// This repeats the loop of `leave` with invariants, and is proved to leave the same words.
pub fn leave_accounted(
  orphans: Orphans<SoloWords>,
  slots: Slots<SoloWords>,
  edit ram: SoloRam,
  candidates: [Candidate],
  pile: ProofOnly<List<Candidate>>,
) {
  proved require is_piled(orphans, slots, ram, pile), have_births(slots, ram, candidates)
  proved require every at, candidate in candidates {
    index = slots.index(candidate.handle)
    (every orphan in pile { slots.index(orphan.handle) != index })
      and every earlier in 0..at { slots.index(candidates[earlier].handle) != index }
  }

  claim same as leave_alone

  // Every candidate joins the orphans, and those that were there stay.
  claim is_piled(orphans, slots, ram, pile + candidates)
  claim ram.differs_only_in(old ram, orphans.words)

  bottom = candidates.first() else return
  var top: u64 = 0
  for done, candidate in candidates {
    invariant ram.differs_only_in(old ram, orphans.words), top == link_to(candidates, done)
    invariant ram.word(orphans.words, top_word) == link_to(pile, pile.size)

    // The orphans that were there are left alone.
    invariant is_chained(orphans, slots, ram, pile, pile.size, 0)

    // The candidates so far make a chain of their own.
    invariant is_chained(orphans, slots, ram, candidates, done, 0)

    with Solo = edit ram { orphans.record(slots, candidate, top) }
    top = candidate.handle.bits
  }

  with Solo = edit ram {
    memory.push_chain(orphans.words, top_word, top, start(slots.index(bottom.handle)) + next_word)
  }

  proof other_blocks_are_apart(slots, old ram, ram)
  prove is_chained(orphans, slots, ram, pile, pile.size, 0)
  prove is_chained(orphans, slots, ram, candidates, candidates.size, link_to(pile, pile.size))
}

pub fn adopt_alone(
  orphans: Orphans<SoloWords>,
  slots: Slots<SoloWords>,
  edit ram: SoloRam,
  edit garbage: Garbage,
) {
  with Solo = edit ram { orphans.adopt(slots, orphan => garbage.add(orphan)) }
}

// This does the same for `adopt`.
pub fn adopt_accounted(
  orphans: Orphans<SoloWords>,
  slots: Slots<SoloWords>,
  edit ram: SoloRam,
  edit garbage: Garbage,
  pile: ProofOnly<List<Candidate>>,
) {
  proved require is_piled(orphans, slots, ram, pile)
  claim same as adopt_alone

  // Every orphan is adopted once, with the lifetime that it was left with.
  claim every candidate: Candidate {
    garbage.copies_of(candidate) == (old garbage).copies_of(candidate) + copies(pile, candidate)
  }

  claim is_piled(orphans, slots, ram, []) and ram.differs_only_in(old ram, orphans.words)

  with Solo = edit ram {
    words = orphans.words
    var link = words.get(top_word)
    while link != 0 and not words.compare_swap(top_word, link, 0) {
      invariant ram == old ram, link == link_to(pile, pile.size)

      link = words.get(top_word)
    }

    spec emptied = ram
    spec var left = pile.size
    prove is_chained(orphans, slots, ram, pile, pile.size, 0), have_births(slots, ram, pile)
    while Handle.from_link(link) is some(handle) {
      invariant ram == emptied, 0 <= left <= pile.size, link == link_to(pile, left)
      invariant every candidate: Candidate {
        garbage.copies_of(candidate)
          == (old garbage).copies_of(candidate) + copies(pile[left..], candidate)
      }

      (orphan, next) = orphans.recall(slots, handle)
      prove left > 0 and orphan == pile[left - 1]
      prove pile[left - 1..] == [orphan] + pile[left..]
      link = next
      garbage.add(orphan)
      spec left -= 1
    }
  }
}
