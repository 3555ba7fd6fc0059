// Laws about adoption, for one thread.
part of orphans

// Records two orphans in different slots, and returns whether the first is read back as it was.
pub fn record_then_recall(
  orphans: Orphans<SoloWords>,
  slots: Slots<SoloWords>,
  edit ram: SoloRam,
  seat: Size,
  handle: Handle,
  retirement: u64,
  below: u64,
  other: Candidate,
) -> Bool {
  require orphans.words.block != slots.words.block, slots.index(other.handle) != slots.index(handle)
  require seat < orphans.threads

  // An adopted node keeps its lifetime, and its link to the rest of the stack.
  claim result

  with Solo = edit ram {
    orphan = Candidate { handle, lifetime: Span { first: slots.birth(handle), last: retirement } }
    orphans.add_to_batch(slots, seat, handle, retirement)
    orphans.link(slots, handle, below)
    orphans.add_to_batch(slots, seat, other.handle, other.lifetime.last)
    orphans.link(slots, other.handle, handle.bits)
    orphans.recall(slots, handle) == (orphan, below)
  }
}

// One seat's stack from the bottom up, and the first epoch of the read that it was left to.
pub spec data Pile { first_epoch: Epoch, nodes: List<Candidate> }

// The read that the pile was left to is the one that has this span.
pub spec fn Pile.is_left_to(self, span: Span?) -> Bool {
  span is some(current) and current.first == @first_epoch
}

// The read that the pile was left to isn't a later one than has this span.
pub spec fn Pile.is_not_after(self, span: Span?) -> Bool {
  if span is some(current) { @first_epoch <= current.first }
}

// The link to the lowest `height` of these orphans.
spec fn link_to(nodes: [Candidate], height: Int) -> u64 {
  if 0 < height <= nodes.size { nodes[height - 1].handle.bits } else { 0 }
}

spec fn word_of(orphans: Orphans<SoloWords>, ram: SoloRam, index: Int, word: Int) -> u64 {
  ram.word(orphans.words, orphans.threads * 2 * line_words + index * slot_words + word)
}

pub spec fn retirement_of(orphans: Orphans<SoloWords>, ram: SoloRam, index: Int) -> Epoch {
  word_of(orphans, ram, index, retirement_word)
}

// No retirement has changed, and nor has any word outside the orphans'.
pub spec fn keeps_retirements(
  orphans: Orphans<SoloWords>,
  before: SoloRam,
  after: SoloRam,
) -> Bool {
  after.differs_only_in(before, orphans.words) and every index: u32 {
    retirement_of(orphans, after, index) == retirement_of(orphans, before, index)
  }
}

// Each orphan's words hold a link to the one before. The first links to `below`.
spec fn is_chained(
  orphans: Orphans<SoloWords>,
  slots: Slots<SoloWords>,
  ram: SoloRam,
  nodes: [Candidate],
  height: Int,
  below: u64,
) -> Bool {
  every at, orphan in nodes {
    if at < height {
      word_of(orphans, ram, slots.index(orphan.handle), next_word)
        == if at == 0 { below } else { link_to(nodes, at) }
    }
  }
}

// The candidate's lifetime is the one in memory.
pub spec fn has_lifetime(
  orphans: Orphans<SoloWords>,
  slots: Slots<SoloWords>,
  ram: SoloRam,
  candidate: Candidate,
) -> Bool {
  birth_of(slots, ram, slots.index(candidate.handle)) == candidate.lifetime.first
    and retirement_of(orphans, ram, slots.index(candidate.handle)) == candidate.lifetime.last
}

// The stack in memory holds just these orphans.
spec fn is_stacked(
  orphans: Orphans<SoloWords>,
  slots: Slots<SoloWords>,
  ram: SoloRam,
  stack: Int,
  nodes: [Candidate],
) -> Bool {
  ram.word(orphans.words, top_at(stack)) == link_to(nodes, nodes.size)
    and is_chained(orphans, slots, ram, nodes, nodes.size, 0)
}

spec fn top_at(stack: Int) -> Int { (stack + 1) * line_words - 1 }

// The seat's stack in memory holds just these orphans, for this read.
pub spec fn is_piled(
  orphans: Orphans<SoloWords>,
  slots: Slots<SoloWords>,
  ram: SoloRam,
  seat: Int,
  pile: Pile,
) -> Bool {
  is_stacked(orphans, slots, ram, seat, pile.nodes)
    and if pile.nodes.last() is some(top) {
      word_of(orphans, ram, slots.index(top.handle), read_word) == pile.first_epoch
    }
}

pub spec fn are_piled(
  orphans: Orphans<SoloWords>,
  slots: Slots<SoloWords>,
  ram: SoloRam,
  piles: [Pile],
) -> Bool {
  piles.size == orphans.threads
    and every seat, pile in piles { is_piled(orphans, slots, ram, seat, pile) }
}

// Each seat's batch in memory holds just these orphans, from the bottom up.
pub spec fn are_batched(
  orphans: Orphans<SoloWords>,
  slots: Slots<SoloWords>,
  ram: SoloRam,
  batches: [List<Candidate>],
) -> Bool {
  batches.size == orphans.threads and every seat, batch in batches {
    is_stacked(orphans, slots, ram, orphans.threads + seat, batch)
  }
}

// No orphan has this slot.
pub spec fn is_unlisted(
  slots: Slots<SoloWords>,
  piles: [Pile],
  batches: [List<Candidate>],
  index: Int,
) -> Bool {
  (every pile in piles {
    every orphan in pile.nodes { slots.index(orphan.handle) != index }
  })
    and every batch in batches {
      every orphan in batch { slots.index(orphan.handle) != index }
    }
}

pub fn add_accounted(
  orphans: Orphans<SoloWords>,
  slots: Slots<SoloWords>,
  edit ram: SoloRam,
  seat: Size,
  handle: Handle,
  retirement: Epoch,
  added: ProofOnly<Candidate>,
  piles: ProofOnly<List<Pile>>,
  batches: ProofOnly<List<List<Candidate>>>,
) -> Bool {
  proved require are_piled(orphans, slots, ram, piles), are_batched(orphans, slots, ram, batches)
  proved require seat < batches.size, is_unlisted(slots, piles, batches, slots.index(handle))
  proved require added.handle == handle

  // The node joins the seat's batch with its retirement, and every other orphan stays as it was.
  claim result == (batches[seat] == [])
  claim are_piled(orphans, slots, ram, piles)
  claim are_batched(orphans, slots, ram, batches.with_item_at(seat, batches[seat] + [added]))
  claim ram.differs_only_in(old ram, orphans.words)
  claim every index: u32 {
    retirement_of(orphans, ram, index)
      == if index == slots.index(handle) {
        retirement
      } else {
        retirement_of(orphans, old ram, index)
      }
  }

  with Solo = edit ram { orphans.add_to_batch(slots, seat, handle, retirement) }
}

pub fn leave_alone(
  orphans: Orphans<SoloWords>,
  slots: Slots<SoloWords>,
  edit ram: SoloRam,
  seat: Size,
  first_epoch: Epoch,
  candidates: [Candidate],
) -> Bool {
  with Solo = edit ram { orphans.leave(slots, seat, first_epoch, candidates) }
}

// This repeats the loops of `leave` with invariants, and is proved to leave the same words.
pub fn leave_accounted(
  orphans: Orphans<SoloWords>,
  slots: Slots<SoloWords>,
  edit ram: SoloRam,
  seat: Size,
  first_epoch: Epoch,
  candidates: [Candidate],
  piles: ProofOnly<List<Pile>>,
  batches: ProofOnly<List<List<Candidate>>>,
) -> Bool {
  proved require are_piled(orphans, slots, ram, piles), seat < piles.size
  proved require are_batched(orphans, slots, ram, batches)
  proved require piles[seat].nodes == [] or piles[seat].first_epoch == first_epoch
  proved require every at, candidate in candidates {
    index = slots.index(candidate.handle)
    is_unlisted(slots, piles, batches, index)
      and every earlier in 0..at { slots.index(candidates[earlier].handle) != index }
  }

  claim same as leave_alone

  // Every candidate joins the seat's orphans, and all those that were there stay.
  claim result
  claim are_piled(orphans, slots, ram, piles.with_item_at(seat, Pile {
    first_epoch,
    nodes: piles[seat].nodes + candidates,
  }))

  claim are_batched(orphans, slots, ram, batches) and keeps_retirements(orphans, old ram, ram)

  spec under = piles[seat].nodes
  bottom = candidates.first() else return true
  var top = bottom.handle
  for done, candidate in candidates {
    invariant top == candidates[max(done - 1, 0)].handle

    // The orphans that were there are left alone.
    invariant are_piled(orphans, slots, ram, piles), are_batched(orphans, slots, ram, batches)

    // The candidates so far make a chain of their own.
    invariant is_chained(orphans, slots, ram, candidates, done, bottom.handle.bits)

    with Solo = edit ram { orphans.link(slots, candidate.handle, top.bits) }
    top = candidate.handle
  }

  with Solo = edit ram {
    words = orphans.words
    words.set_soon(orphans.start(slots, top) + read_word, first_epoch)
    spec chained = ram
    prove are_piled(orphans, slots, ram, piles)
    loop {
      invariant ram == chained

      below = words.get(top_word(seat))
      prove below == link_to(under, under.size)
      if Handle.from_link(below) is some(other) and orphans.read_of(slots, other) != first_epoch {
        return false
      }

      words.set_soon(orphans.start(slots, bottom.handle) + next_word, below)
      prove are_piled(orphans, slots, ram, piles)
      if words.compare_swap(top_word(seat), below, top.bits) {
        prove is_piled(orphans, slots, ram, seat, Pile { first_epoch, nodes: under + candidates })

        return true
      }
    }
  }
}

fn take_alone(
  orphans: Orphans<SoloWords>,
  slots: Slots<SoloWords>,
  seats: Seats<SoloWords>,
  edit ram: SoloRam,
  seat: Size,
  seen: Span?,
  pile: ProofOnly<Pile>,
) -> u64 {
  proved require seen == span_at(seats, ram, seat), pile.is_not_after(seen)
  proved require is_piled(orphans, slots, ram, seat, pile)
  claim if pile.is_left_to(seen) {
    result == 0 and ram == old ram
  } else {
    result == link_to(pile.nodes, pile.nodes.size) and ram.word(orphans.words, top_at(seat)) == 0
  }

  claim ram.differs_only_in(old ram, orphans.words)
  claim every at: Int {
    at == top_at(seat) or ram.word(orphans.words, at) == (old ram).word(orphans.words, at)
  }

  with Solo = edit ram { orphans.take_if_ended(slots, seats, seat, seen) }
}

pub fn adopt_alone(
  orphans: Orphans<SoloWords>,
  slots: Slots<SoloWords>,
  seats: Seats<SoloWords>,
  edit ram: SoloRam,
  seat: Size,
  seen: Span?,
  edit garbage: Garbage,
) {
  with Solo = edit ram {
    orphans.adopt(slots, seats, seat, seen, orphan => garbage.add(orphan))
  }
}

pub fn adopt_accounted(
  orphans: Orphans<SoloWords>,
  slots: Slots<SoloWords>,
  seats: Seats<SoloWords>,
  edit ram: SoloRam,
  seat: Size,
  seen: Span?,
  edit garbage: Garbage,
  piles: ProofOnly<List<Pile>>,
  batches: ProofOnly<List<List<Candidate>>>,
) {
  spec pile = piles[seat]
  spec nodes = piles[seat].nodes

  proved require are_piled(orphans, slots, ram, piles), seat < piles.size
  proved require are_batched(orphans, slots, ram, batches), orphans.words.block != slots.words.block
  proved require every orphan in nodes { has_lifetime(orphans, slots, ram, orphan) }
  proved require seen == span_at(seats, ram, seat), pile.is_not_after(seen)
  claim same as adopt_alone

  // While its read lasts, the stack is left alone. After that, each of its orphans is adopted once,
  // with the lifetime that it was left with.
  claim if pile.is_left_to(seen) {
    ram == old ram and garbage == old garbage
  } else {
    are_piled(orphans, slots, ram, piles.with_item_at(seat, Pile { ..pile, nodes: [] }))
      and every candidate: Candidate {
        garbage.copies_of(candidate)
          == (old garbage).copies_of(candidate) + copies(nodes, candidate)
      }
  }

  claim are_batched(orphans, slots, ram, batches) and keeps_retirements(orphans, old ram, ram)
  claim garbage == old garbage or garbage.unswept_count() > 0

  top = take_alone(orphans, slots, seats, edit ram, seat, seen, proof_only(pile))
  proof other_blocks_are_apart(slots, old ram, ram)
  spec taken = if pile.is_left_to(seen) { [] } else { nodes }
  recall_accounted(orphans, slots, edit ram, top, edit garbage, proof_only(taken))
}

pub fn adopt_batch_alone(
  orphans: Orphans<SoloWords>,
  slots: Slots<SoloWords>,
  edit ram: SoloRam,
  seat: Size,
  edit garbage: Garbage,
) {
  with Solo = edit ram {
    orphans.adopt_batch(slots, seat, orphan => garbage.add(orphan))
  }
}

pub fn adopt_batch_accounted(
  orphans: Orphans<SoloWords>,
  slots: Slots<SoloWords>,
  edit ram: SoloRam,
  seat: Size,
  edit garbage: Garbage,
  piles: ProofOnly<List<Pile>>,
  batches: ProofOnly<List<List<Candidate>>>,
) {
  spec nodes = batches[seat]

  proved require are_batched(orphans, slots, ram, batches), seat < batches.size
  proved require are_piled(orphans, slots, ram, piles), orphans.words.block != slots.words.block
  proved require every orphan in nodes { has_lifetime(orphans, slots, ram, orphan) }
  claim same as adopt_batch_alone

  // Each node in the batch is adopted once, with its lifetime, and no other stack changes.
  claim are_batched(orphans, slots, ram, batches.with_item_at(seat, []))
  claim every candidate: Candidate {
    garbage.copies_of(candidate) == (old garbage).copies_of(candidate) + copies(nodes, candidate)
  }

  claim are_piled(orphans, slots, ram, piles) and keeps_retirements(orphans, old ram, ram)
  claim if nodes == [] { garbage == old garbage } else { garbage.unswept_count() > 0 }

  top = take_batch_alone(orphans, edit ram, seat)
  recall_accounted(orphans, slots, edit ram, top, edit garbage, proof_only(nodes))
}

fn take_batch_alone(orphans: Orphans<SoloWords>, edit ram: SoloRam, seat: Size) -> u64 {
  spec top = top_at(orphans.threads + seat)

  claim result == (old ram).word(orphans.words, top)
  claim ram.differs_only_in(old ram, orphans.words)
  claim every at: Int {
    ram.word(orphans.words, at) == if at == top { 0 } else { (old ram).word(orphans.words, at) }
  }

  with Solo = edit ram { orphans.take_batch(seat) }
}

fn recall_alone(
  orphans: Orphans<SoloWords>,
  slots: Slots<SoloWords>,
  edit ram: SoloRam,
  top: u64,
  edit garbage: Garbage,
) {
  with Solo = edit ram {
    orphans.recall_chain(slots, top, orphan => garbage.add(orphan))
  }
}

// This repeats the loop of `recall_chain` with invariants.
fn recall_accounted(
  orphans: Orphans<SoloWords>,
  slots: Slots<SoloWords>,
  edit ram: SoloRam,
  top: u64,
  edit garbage: Garbage,
  nodes: ProofOnly<List<Candidate>>,
) {
  proved require top == link_to(nodes, nodes.size),
    is_chained(orphans, slots, ram, nodes, nodes.size, 0)
  proved require every orphan in nodes { has_lifetime(orphans, slots, ram, orphan) }
  claim same as recall_alone
  claim ram == old ram
  claim if nodes == [] { garbage == old garbage } else { garbage.unswept_count() > 0 }
  claim every candidate: Candidate {
    garbage.copies_of(candidate) == (old garbage).copies_of(candidate) + copies(nodes, candidate)
  }

  var link = top
  spec var left = nodes.size
  while Handle.from_link(link) is some(handle) {
    invariant ram == old ram, 0 <= left <= nodes.size, link == link_to(nodes, left)
    invariant if left == nodes.size { garbage == old garbage } else { garbage.unswept_count() > 0 }
    invariant every candidate: Candidate {
      garbage.copies_of(candidate)
        == (old garbage).copies_of(candidate) + copies(nodes[left..], candidate)
    }

    (orphan, next) = with Solo = edit ram { orphans.recall(slots, handle) }
    prove left > 0 and orphan == nodes[left - 1]
    link = next
    garbage.add(orphan)
    spec left -= 1
  }
}
