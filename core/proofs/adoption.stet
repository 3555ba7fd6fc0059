// Laws about adoption, for one thread.
part of orphans

// Records two orphans in different slots, and returns whether the first is read back as it was.
pub fn record_then_recall(
  orphans: Orphans<SoloWords>,
  slots: Slots<SoloWords>,
  edit ram: SoloRam,
  seat: Size,
  handle: Handle,
  retirement: u64,
  below: u64,
  other: Candidate,
) -> Bool {
  require orphans.words.block != slots.words.block, slots.index(other.handle) != slots.index(handle)
  require seat < orphans.threads

  // An adopted node keeps its lifetime, and its link to the rest of the stack.
  claim result

  with Solo = edit ram {
    orphan = Candidate { handle, lifetime: Span { first: slots.birth(handle), last: retirement } }
    orphans.add_to_batch(slots, seat, handle, retirement)
    orphans.link(slots, handle, below)
    orphans.add_to_batch(slots, seat, other.handle, other.lifetime.last)
    orphans.link(slots, other.handle, handle.bits)
    orphans.recall(slots, handle) == (orphan, below)
  }
}

// One seat's stack from the bottom up, and the first epoch of the read that it was left to.
pub spec data Pile { first_epoch: Epoch, nodes: List<Candidate> }

// The read that the pile was left to is the one that has this span.
pub spec fn Pile.is_left_to(self, span: Span?) -> Bool {
  span is some(current) and current.first == @first_epoch
}

// The read that the pile was left to isn't a later one than has this span.
pub spec fn Pile.is_not_after(self, span: Span?) -> Bool {
  if span is some(current) { @first_epoch <= current.first }
}

// The link to the lowest `height` of these orphans.
spec fn link_to(nodes: [Candidate], height: Int) -> u64 {
  if 0 < height <= nodes.size { nodes[height - 1].handle.bits } else { 0 }
}

spec fn word_of(orphans: Orphans<SoloWords>, ram: SoloRam, index: Int, word: Int) -> u64 {
  ram.word(orphans.words, orphans.threads * 2 * line_words + index * slot_words + word)
}

// Each orphan's words hold its retirement and a link to the one before. The first links to `below`.
spec fn is_chained(
  orphans: Orphans<SoloWords>,
  slots: Slots<SoloWords>,
  ram: SoloRam,
  nodes: [Candidate],
  height: Int,
  below: u64,
) -> Bool {
  every at, orphan in nodes {
    if at < height {
      word_of(orphans, ram, slots.index(orphan.handle), retirement_word) == orphan.lifetime.last
        and word_of(orphans, ram, slots.index(orphan.handle), next_word)
          == if at == 0 { below } else { link_to(nodes, at) }
    }
  }
}

pub spec fn have_births(slots: Slots<SoloWords>, ram: SoloRam, candidates: [Candidate]) -> Bool {
  every candidate in candidates {
    birth_of(slots, ram, slots.index(candidate.handle)) == candidate.lifetime.first
  }
}

// The seat's stack in memory holds just these orphans, with these retirements, for this read.
pub spec fn is_piled(
  orphans: Orphans<SoloWords>,
  slots: Slots<SoloWords>,
  ram: SoloRam,
  seat: Int,
  pile: Pile,
) -> Bool {
  ram.word(orphans.words, seat) == link_to(pile.nodes, pile.nodes.size)
    and is_chained(orphans, slots, ram, pile.nodes, pile.nodes.size, 0)
    and if pile.nodes.last() is some(top) {
      word_of(orphans, ram, slots.index(top.handle), read_word) == pile.first_epoch
    }
}

pub spec fn are_piled(
  orphans: Orphans<SoloWords>,
  slots: Slots<SoloWords>,
  ram: SoloRam,
  piles: [Pile],
) -> Bool {
  piles.size == 2 * orphans.threads
    and every seat, pile in piles { is_piled(orphans, slots, ram, seat, pile) }
}

pub fn leave_alone(
  orphans: Orphans<SoloWords>,
  slots: Slots<SoloWords>,
  edit ram: SoloRam,
  seat: Size,
  first_epoch: Epoch,
  candidates: [Candidate],
) -> Bool {
  with Solo = edit ram { orphans.leave(slots, seat, first_epoch, candidates) }
}

// This repeats the loops of `leave` with invariants, and is proved to leave the same words.
pub fn leave_accounted(
  orphans: Orphans<SoloWords>,
  slots: Slots<SoloWords>,
  edit ram: SoloRam,
  seat: Size,
  first_epoch: Epoch,
  candidates: [Candidate],
  piles: ProofOnly<List<Pile>>,
) -> Bool {
  proved require are_piled(orphans, slots, ram, piles), seat < piles.size
  proved require piles[seat].nodes == [] or piles[seat].first_epoch == first_epoch
  proved require every at, candidate in candidates {
    index = slots.index(candidate.handle)
    (every pile in piles {
      every orphan in pile.nodes { slots.index(orphan.handle) != index }
    }) and every earlier in 0..at { slots.index(candidates[earlier].handle) != index }
  }

  claim same as leave_alone

  // Every candidate joins the seat's orphans, and all those that were there stay.
  claim result
  claim are_piled(orphans, slots, ram, piles.with_item_at(seat, Pile {
    first_epoch,
    nodes: piles[seat].nodes + candidates,
  }))

  claim ram.differs_only_in(old ram, orphans.words)

  spec under = piles[seat].nodes
  bottom = candidates.first() else return true
  var top = bottom.handle
  for done, candidate in candidates {
    invariant top == candidates[max(done - 1, 0)].handle

    // The orphans that were there are left alone.
    invariant are_piled(orphans, slots, ram, piles)

    // The candidates so far make a chain of their own.
    invariant is_chained(orphans, slots, ram, candidates, done, bottom.handle.bits)

    with Solo = edit ram { orphans.link(slots, candidate.handle, top.bits) }
    top = candidate.handle
  }

  with Solo = edit ram {
    words = orphans.words
    words.set_soon(orphans.start(slots, top) + read_word, first_epoch)
    spec chained = ram
    prove are_piled(orphans, slots, ram, piles)
    loop {
      invariant ram == chained

      below = words.get(seat)
      prove below == link_to(under, under.size)
      if Handle.from_link(below) is some(other) and orphans.read_of(slots, other) != first_epoch {
        return false
      }

      words.set_soon(orphans.start(slots, bottom.handle) + next_word, below)
      prove are_piled(orphans, slots, ram, piles)
      if words.compare_swap(seat, below, top.bits) {
        prove is_piled(orphans, slots, ram, seat, Pile { first_epoch, nodes: under + candidates })

        return true
      }
    }
  }
}

fn take_alone(
  orphans: Orphans<SoloWords>,
  slots: Slots<SoloWords>,
  seats: Seats<SoloWords>,
  edit ram: SoloRam,
  seat: Size,
  seen: Span?,
  pile: ProofOnly<Pile>,
) -> u64 {
  proved require seen == span_at(seats, ram, seat), pile.is_not_after(seen)
  proved require is_piled(orphans, slots, ram, seat, pile)
  claim if pile.is_left_to(seen) {
    result == 0 and ram == old ram
  } else {
    result == link_to(pile.nodes, pile.nodes.size) and ram.word(orphans.words, seat) == 0
  }

  claim ram.differs_only_in(old ram, orphans.words)
  claim every at: Int {
    at == seat or ram.word(orphans.words, at) == (old ram).word(orphans.words, at)
  }

  with Solo = edit ram { orphans.take_if_ended(slots, seats, seat, seen) }
}

pub fn adopt_alone(
  orphans: Orphans<SoloWords>,
  slots: Slots<SoloWords>,
  seats: Seats<SoloWords>,
  edit ram: SoloRam,
  seat: Size,
  seen: Span?,
  edit garbage: Garbage,
) {
  with Solo = edit ram {
    orphans.adopt(slots, seats, seat, seen, orphan => garbage.add(orphan))
  }
}

// This does the same for `adopt`.
pub fn adopt_accounted(
  orphans: Orphans<SoloWords>,
  slots: Slots<SoloWords>,
  seats: Seats<SoloWords>,
  edit ram: SoloRam,
  seat: Size,
  seen: Span?,
  edit garbage: Garbage,
  piles: ProofOnly<List<Pile>>,
) {
  spec pile = piles[seat]
  spec nodes = piles[seat].nodes

  proved require are_piled(orphans, slots, ram, piles), seat < piles.size
  proved require orphans.words.block != slots.words.block, have_births(slots, ram, nodes)
  proved require seen == span_at(seats, ram, seat), pile.is_not_after(seen)
  claim same as adopt_alone

  // While its read lasts, the stack is left alone. After that, each of its orphans is adopted once,
  // with the lifetime that it was left with.
  claim if pile.is_left_to(seen) {
    ram == old ram and garbage == old garbage
  } else {
    are_piled(orphans, slots, ram, piles.with_item_at(seat, Pile { ..pile, nodes: [] }))
      and every candidate: Candidate {
        garbage.copies_of(candidate)
          == (old garbage).copies_of(candidate) + copies(nodes, candidate)
      }
  }

  claim ram.differs_only_in(old ram, orphans.words)
  claim garbage == old garbage or garbage.unswept_count() > 0

  var link = take_alone(orphans, slots, seats, edit ram, seat, seen, proof_only(pile))
  spec emptied = ram
  spec taken = if pile.is_left_to(seen) { 0 } else { nodes.size }
  spec var left = taken
  proof other_blocks_are_apart(slots, old ram, ram)
  prove is_chained(orphans, slots, ram, nodes, nodes.size, 0), have_births(slots, ram, nodes)
  while Handle.from_link(link) is some(handle) {
    invariant ram == emptied, 0 <= left <= taken, link == link_to(nodes, left)
    invariant if left == taken { garbage == old garbage } else { garbage.unswept_count() > 0 }
    invariant every candidate: Candidate {
      garbage.copies_of(candidate)
        == (old garbage).copies_of(candidate) + copies(nodes[left..taken], candidate)
    }

    (orphan, next) = with Solo = edit ram { orphans.recall(slots, handle) }
    prove left > 0 and orphan == nodes[left - 1]
    link = next
    garbage.add(orphan)
    spec left -= 1
  }
}
