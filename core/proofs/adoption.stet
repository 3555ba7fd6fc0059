// Laws about batches, piles and the overflow, for one thread.
part of orphans

// Records two orphans in different slots, and returns whether the first is read back as it was.
// Unlike the laws below, it holds for any contents of memory, and for any link.
pub fn record_then_recall(
  orphans: Orphans<SoloWords>,
  slots: Slots<SoloWords>,
  edit ram: SoloRam,
  seat: Size,
  handle: Handle,
  retirement: u64,
  below: u64,
  other: Candidate,
) -> Bool {
  require orphans.words.block != slots.words.block, slots.index(other.handle) != slots.index(handle)
  require seat < orphans.threads

  // An adopted node keeps its lifetime, and its link to the rest of the stack.
  claim result

  with Solo = edit ram {
    orphan = Candidate { handle, lifetime: Span { first: slots.birth(handle), last: retirement } }
    orphans.add_to_batch(slots, seat, handle, retirement)
    orphans.link(slots, handle, below)
    orphans.add_to_batch(slots, seat, other.handle, other.lifetime.last)
    orphans.link(slots, other.handle, handle.bits)
    orphans.recall(slots, handle) == (orphan, below)
  }
}

// A pile from the bottom up, and the first epoch of its read. The overflow's epoch means nothing.
pub spec data Pile { first_epoch: Epoch, nodes: List<Candidate> }

// The pile's read is the one that has this span.
pub spec fn Pile.is_for(self, span: Span?) -> Bool {
  span is some(current) and current.first == @first_epoch
}

// The pile's read isn't a later one than has this span.
pub spec fn Pile.is_not_after(self, span: Span?) -> Bool {
  if span is some(current) { @first_epoch <= current.first }
}

// The link to the lowest `height` of these orphans.
spec fn link_to(nodes: [Candidate], height: Int) -> u64 {
  if 0 < height <= nodes.size { nodes[height - 1].handle.bits } else { 0 }
}

spec fn word_of(orphans: Orphans<SoloWords>, ram: SoloRam, index: Int, word: Int) -> u64 {
  ram.word(orphans.words, (orphans.threads * 2 + 1) * line_words + index * slot_words + word)
}

pub spec fn retirement_of(orphans: Orphans<SoloWords>, ram: SoloRam, index: Int) -> Epoch {
  word_of(orphans, ram, index, retirement_word)
}

// No retirement has changed, and nor has any word outside the orphans'.
pub spec fn keeps_retirements(
  orphans: Orphans<SoloWords>,
  before: SoloRam,
  after: SoloRam,
) -> Bool {
  after.differs_only_in(before, orphans.words) and every index: u32 {
    retirement_of(orphans, after, index) == retirement_of(orphans, before, index)
  }
}

// Each orphan's words hold a link to the one before. The first links to `below`.
spec fn is_chained(
  orphans: Orphans<SoloWords>,
  slots: Slots<SoloWords>,
  ram: SoloRam,
  nodes: [Candidate],
  height: Int,
  below: u64,
) -> Bool {
  every at, orphan in nodes {
    if at < height {
      word_of(orphans, ram, slots.index(orphan.handle), next_word)
        == if at == 0 { below } else { link_to(nodes, at) }
    }
  }
}

// The candidate's lifetime is the one in memory.
pub spec fn has_lifetime(
  orphans: Orphans<SoloWords>,
  slots: Slots<SoloWords>,
  ram: SoloRam,
  candidate: Candidate,
) -> Bool {
  birth_of(slots, ram, slots.index(candidate.handle)) == candidate.lifetime.first
    and retirement_of(orphans, ram, slots.index(candidate.handle)) == candidate.lifetime.last
}

spec fn top_at(stack: Int) -> Int { (stack + 1) * line_words - 1 }

// The index of the highest of these orphans.
spec fn top_index(slots: Slots<SoloWords>, nodes: [Candidate]) -> u32? {
  if nodes.size > 0 { slots.index(nodes[nodes.size - 1].handle) } else { none }
}

spec fn are_for_read(
  orphans: Orphans<SoloWords>,
  slots: Slots<SoloWords>,
  ram: SoloRam,
  nodes: [Candidate],
  first_epoch: Epoch,
) -> Bool {
  every orphan in nodes {
    word_of(orphans, ram, slots.index(orphan.handle), read_word) == first_epoch
  }
}

// The stack in memory holds just these orphans, and if it's a seat's, they're for this read.
pub spec fn is_piled(
  orphans: Orphans<SoloWords>,
  slots: Slots<SoloWords>,
  ram: SoloRam,
  stack: Int,
  pile: Pile,
) -> Bool {
  slots.format.top_index(ram.word(orphans.words, top_at(stack))) == top_index(slots, pile.nodes)
    and is_chained(orphans, slots, ram, pile.nodes, pile.nodes.size, 0)
    and (stack == orphans.threads
      or are_for_read(orphans, slots, ram, pile.nodes, pile.first_epoch))
}

pub spec fn are_piled(
  orphans: Orphans<SoloWords>,
  slots: Slots<SoloWords>,
  ram: SoloRam,
  piles: [Pile],
) -> Bool {
  piles.size == orphans.threads + 1
    and every stack, pile in piles { is_piled(orphans, slots, ram, stack, pile) }
}

// Each seat's batch in memory holds just these orphans, from the bottom up.
pub spec fn are_batched(
  orphans: Orphans<SoloWords>,
  slots: Slots<SoloWords>,
  ram: SoloRam,
  batches: [List<Candidate>],
) -> Bool {
  batches.size == orphans.threads and every seat, batch in batches {
    ram.word(orphans.words, top_at(orphans.threads + 1 + seat)) == link_to(batch, batch.size)
      and is_chained(orphans, slots, ram, batch, batch.size, 0)
  }
}

// Each pile's nodes have the handles that their stamps give.
pub spec fn are_stamped(slots: Slots<SoloWords>, ram: SoloRam, piles: [Pile]) -> Bool {
  every pile in piles {
    every orphan in pile.nodes { is_stamped(slots, ram, orphan.handle) }
  }
}

// No orphan has this slot.
pub spec fn is_unlisted(
  slots: Slots<SoloWords>,
  piles: [Pile],
  batches: [List<Candidate>],
  index: Int,
) -> Bool {
  (every pile in piles {
    every orphan in pile.nodes { slots.index(orphan.handle) != index }
  })
    and every batch in batches {
      every orphan in batch { slots.index(orphan.handle) != index }
    }
}

pub fn add_to_batch_accounted(
  orphans: Orphans<SoloWords>,
  slots: Slots<SoloWords>,
  edit ram: SoloRam,
  seat: Size,
  handle: Handle,
  retirement: Epoch,
  added: ProofOnly<Candidate>,
  piles: ProofOnly<List<Pile>>,
  batches: ProofOnly<List<List<Candidate>>>,
) -> Bool {
  proved require are_piled(orphans, slots, ram, piles), are_batched(orphans, slots, ram, batches)
  proved require seat < batches.size, is_unlisted(slots, piles, batches, slots.index(handle))
  proved require added.handle == handle

  // The node joins the seat's batch with its retirement, and every other orphan stays as it was.
  claim result == (batches[seat] == [])
  claim are_piled(orphans, slots, ram, piles)
  claim are_batched(orphans, slots, ram, batches.with_item_at(seat, batches[seat] + [added]))
  claim ram.differs_only_in(old ram, orphans.words)
  claim every index: u32 {
    retirement_of(orphans, ram, index)
      == if index == slots.index(handle) {
        retirement
      } else {
        retirement_of(orphans, old ram, index)
      }
  }

  with Solo = edit ram { orphans.add_to_batch(slots, seat, handle, retirement) }
}

pub fn add_to_pile_alone(
  orphans: Orphans<SoloWords>,
  slots: Slots<SoloWords>,
  edit ram: SoloRam,
  seat: Size,
  first_epoch: Epoch,
  candidates: [Candidate],
) -> Bool {
  with Solo = edit ram { orphans.add_to_pile(slots, seat, first_epoch, candidates) }
}

// The piles once these candidates are piled for a seat's read. They join its pile, unless that has
// another read's nodes.
pub spec fn after_piling(
  piles: [Pile],
  seat: Int,
  first_epoch: Epoch,
  nodes: [Candidate],
) -> List<Pile> {
  require 0 <= seat < piles.size - 1

  stack = if piles[seat].has_room_for(first_epoch) { seat } else { piles.size - 1 }
  piles.with_item_at(stack, Pile { first_epoch, nodes: piles[stack].nodes + nodes })
}

pub spec fn Pile.has_room_for(self, first_epoch: Epoch) -> Bool {
  @nodes.size == 0 or @first_epoch == first_epoch
}

// No two of these candidates have the same slot, and none has an orphan's.
pub spec fn are_unlisted(
  slots: Slots<SoloWords>,
  piles: [Pile],
  batches: [List<Candidate>],
  candidates: [Candidate],
) -> Bool {
  every at, candidate in candidates {
    index = slots.index(candidate.handle)
    is_unlisted(slots, piles, batches, index)
      and every earlier in 0..at { slots.index(candidates[earlier].handle) != index }
  }
}

pub fn add_to_pile_accounted(
  orphans: Orphans<SoloWords>,
  slots: Slots<SoloWords>,
  edit ram: SoloRam,
  seat: Size,
  first_epoch: Epoch,
  candidates: [Candidate],
  piles: ProofOnly<List<Pile>>,
  batches: ProofOnly<List<List<Candidate>>>,
) -> Bool {
  proved require are_piled(orphans, slots, ram, piles), seat < orphans.threads
  proved require are_batched(orphans, slots, ram, batches), are_stamped(slots, ram, piles)
  proved require orphans.words.block != slots.words.block
  proved require are_unlisted(slots, piles, batches, candidates)
  claim same as add_to_pile_alone

  // Every candidate joins the seat's pile or the overflow, and all those that were there stay.
  claim result == (candidates.size == 0 or piles[seat].has_room_for(first_epoch))
  claim are_piled(orphans, slots, ram, after_piling(piles, seat, first_epoch, candidates))
  claim are_batched(orphans, slots, ram, batches) and keeps_retirements(orphans, old ram, ram)

  bottom = candidates.first() else return true
  var top = bottom.handle
  for done, candidate in candidates {
    invariant top == candidates[max(done - 1, 0)].handle, keeps_retirements(orphans, old ram, ram)

    // The orphans that were there are left alone.
    invariant are_piled(orphans, slots, ram, piles), are_batched(orphans, slots, ram, batches)

    // The candidates so far make a chain of their own.
    invariant is_chained(orphans, slots, ram, candidates, done, bottom.handle.bits)

    with Solo = edit ram {
      orphans.link(slots, candidate.handle, top.bits)
      orphans.words.set_soon(orphans.start(slots, candidate.handle) + read_word, first_epoch)
    }

    top = candidate.handle
  }

  proof other_blocks_are_apart(slots, old ram, ram)
  spec chained = ram
  spec added = Pile { first_epoch, nodes: candidates }
  if push_on_pile_accounted(orphans, slots, edit ram, seat, first_epoch, top, bottom.handle) {
    proof chain_joins_pile(orphans, slots, chained, ram, seat, added, piles, batches)
    return true
  }

  push_on_overflow_accounted(orphans, slots, edit ram, top, bottom.handle)
  proof chain_joins_pile(orphans, slots, chained, ram, orphans.threads, added, piles, batches)
  false
}

proof fn chain_joins_pile(
  orphans: Orphans<SoloWords>,
  slots: Slots<SoloWords>,
  before: SoloRam,
  after: SoloRam,
  stack: Int,
  added: Pile,
  piles: [Pile],
  batches: [List<Candidate>],
) {
  spec nodes = added.nodes

  require are_piled(orphans, slots, before, piles), 0 <= stack < piles.size
  require are_batched(orphans, slots, before, batches), are_stamped(slots, before, piles)
  require are_unlisted(slots, piles, batches, nodes), nodes.size > 0
  require is_chained(orphans, slots, before, nodes, nodes.size, nodes[0].handle.bits)
  require are_for_read(orphans, slots, before, nodes, added.first_epoch)
  require stack == orphans.threads or piles[stack].has_room_for(added.first_epoch)
  require is_pushed(
    orphans,
    slots,
    before,
    after,
    stack,
    nodes[nodes.size - 1].handle,
    nodes[0].handle,
  )

  claim are_piled(orphans, slots, after, piles.with_item_at(stack, Pile {
    ..added,
    nodes: piles[stack].nodes + nodes,
  }))

  claim are_batched(orphans, slots, after, batches) and keeps_retirements(orphans, before, after)
}

// The top node of a pile, as memory gives it.
spec fn top_in(
  orphans: Orphans<SoloWords>,
  slots: Slots<SoloWords>,
  ram: SoloRam,
  stack: Int,
) -> Handle? {
  handle_of(slots, ram, try slots.format.top_index(ram.word(orphans.words, top_at(stack))))
}

// The pile has a new top, the chain's bottom links to the old one, and no other word has changed.
spec fn is_pushed(
  orphans: Orphans<SoloWords>,
  slots: Slots<SoloWords>,
  before: SoloRam,
  after: SoloRam,
  stack: Int,
  top: Handle,
  bottom: Handle,
) -> Bool {
  end = (orphans.threads * 2 + 1) * line_words + slots.index(bottom) * slot_words + next_word
  after.differs_only_in(before, orphans.words)
    and slots.format.top_index(after.word(orphans.words, top_at(stack))) == slots.index(top)
    and after.word(orphans.words, end) == (top_in(orphans, slots, before, stack)?.bits else 0)
    and every at: Int {
      at == top_at(stack)
        or at == end
        or after.word(orphans.words, at) == before.word(orphans.words, at)
    }
}

fn push_on_pile_alone(
  orphans: Orphans<SoloWords>,
  slots: Slots<SoloWords>,
  edit ram: SoloRam,
  seat: Size,
  first_epoch: Epoch,
  top: Handle,
  bottom: Handle,
) -> Bool {
  with Solo = edit ram { orphans.push_on_pile(slots, seat, first_epoch, top, bottom) }
}

fn push_on_pile_accounted(
  orphans: Orphans<SoloWords>,
  slots: Slots<SoloWords>,
  edit ram: SoloRam,
  seat: Size,
  first_epoch: Epoch,
  top: Handle,
  bottom: Handle,
) -> Bool {
  spec under = top_in(orphans, slots, old ram, seat)

  proved require seat < orphans.threads, orphans.words.block != slots.words.block
  claim same as push_on_pile_alone
  claim result
    == not (under is some(other)
      and word_of(orphans, old ram, slots.index(other), read_word) != first_epoch)
  claim if result {
    is_pushed(orphans, slots, old ram, ram, seat, top, bottom)
  } else {
    ram == old ram
  }

  loop {
    invariant ram == old ram

    head = head_at_alone(orphans, slots, edit ram, pile_head_word(seat))
    with Solo = edit ram {
      if head.top is some(other) and orphans.read_of(slots, other) != first_epoch { return false }
      if orphans.try_push(slots, head, top, bottom) { return true }
    }
  }
}

fn push_on_overflow_alone(
  orphans: Orphans<SoloWords>,
  slots: Slots<SoloWords>,
  edit ram: SoloRam,
  top: Handle,
  bottom: Handle,
) {
  with Solo = edit ram { orphans.push_on_overflow(slots, top, bottom) }
}

fn push_on_overflow_accounted(
  orphans: Orphans<SoloWords>,
  slots: Slots<SoloWords>,
  edit ram: SoloRam,
  top: Handle,
  bottom: Handle,
) {
  proved require orphans.words.block != slots.words.block
  claim same as push_on_overflow_alone
  claim is_pushed(orphans, slots, old ram, ram, orphans.threads, top, bottom)

  loop {
    invariant ram == old ram

    head = head_at_alone(orphans, slots, edit ram, orphans.overflow_head_word())
    with Solo = edit ram {
      if orphans.try_push(slots, head, top, bottom) { return }
    }
  }
}

fn skip_alone(
  orphans: Orphans<SoloWords>,
  slots: Slots<SoloWords>,
  edit ram: SoloRam,
  top: Handle,
  count: Size,
) -> Handle? {
  with Solo = edit ram { orphans.skip(slots, top, count) }
}

fn skip_accounted(
  orphans: Orphans<SoloWords>,
  slots: Slots<SoloWords>,
  edit ram: SoloRam,
  top: Handle,
  count: Size,
  nodes: ProofOnly<List<Candidate>>,
) -> Handle? {
  proved require nodes.size > 0, top == nodes[nodes.size - 1].handle
  proved require is_chained(orphans, slots, ram, nodes, nodes.size, 0)
  claim same as skip_alone
  claim ram == old ram
  claim result == if count < nodes.size { some(nodes[nodes.size - 1 - count].handle) } else { none }

  var handle = top
  for done in 0..count {
    invariant ram == old ram, done < nodes.size, handle == nodes[nodes.size - 1 - done].handle

    link = with Solo = edit ram { orphans.words.get(orphans.start(slots, handle) + next_word) }
    handle = try Handle.from_link(link)
  }

  handle
}

// How many of a pile's nodes a sweep takes: none while its read lasts, and then all that it may.
pub spec fn Pile.takings(self, span: Span?, limit: Int) -> Int {
  if @is_for(span) { 0 } else { min(max(limit, 0), @nodes.size) }
}

// The span of the read at a stack's seat. The overflow has none.
pub spec fn read_at(seats: Seats<SoloWords>, ram: SoloRam, stack: Int) -> Span? {
  if stack < seats.count { span_at(seats, ram, stack) } else { none }
}

// The pile's head names the top of these nodes, and no other word has changed.
spec fn is_cut_to(
  orphans: Orphans<SoloWords>,
  slots: Slots<SoloWords>,
  before: SoloRam,
  after: SoloRam,
  stack: Int,
  rest: [Candidate],
) -> Bool {
  after.differs_only_in(before, orphans.words)
    and slots.format.top_index(after.word(orphans.words, top_at(stack))) == top_index(slots, rest)
    and every at: Int {
      at == top_at(stack) or after.word(orphans.words, at) == before.word(orphans.words, at)
    }
}

fn take_from_pile_alone(
  orphans: Orphans<SoloWords>,
  slots: Slots<SoloWords>,
  seats: Seats<SoloWords>,
  edit ram: SoloRam,
  seat: Size,
  seen: Span?,
  limit: Size,
) -> u64 {
  with Solo = edit ram { orphans.take_from_pile(slots, seats, seat, seen, limit) }
}

fn take_from_pile_accounted(
  orphans: Orphans<SoloWords>,
  slots: Slots<SoloWords>,
  seats: Seats<SoloWords>,
  edit ram: SoloRam,
  seat: Size,
  seen: Span?,
  limit: Size,
  pile: ProofOnly<Pile>,
) -> u64 {
  spec rest = pile.nodes[..pile.nodes.size - pile.takings(seen, limit)]

  proved require seat < orphans.threads, is_piled(orphans, slots, ram, seat, pile)
  proved require seen == span_at(seats, ram, seat), pile.is_not_after(seen)
  proved require every orphan in pile.nodes { is_stamped(slots, ram, orphan.handle) }
  claim same as take_from_pile_alone
  claim result == if pile.is_for(seen) { 0 } else { link_to(pile.nodes, pile.nodes.size) }
  claim is_cut_to(orphans, slots, old ram, ram, seat, rest)

  loop {
    invariant ram == old ram

    head = head_at_alone(orphans, slots, edit ram, pile_head_word(seat))
    top = head.top else return 0
    with Solo = edit ram {
      first_epoch = orphans.read_of(slots, top)
      if (seen else seats.span(seat)) is some(span) and span.first <= first_epoch {
        if orphans.words.get(head.at) == head.bits { return 0 }
        continue
      }
    }

    below = skip_accounted(orphans, slots, edit ram, top, limit, proof_only(pile.nodes))
    with Solo = edit ram {
      if orphans.try_set_top(slots, head, below) { return top.bits }
    }
  }
}

fn take_from_overflow_alone(
  orphans: Orphans<SoloWords>,
  slots: Slots<SoloWords>,
  edit ram: SoloRam,
  limit: Size,
) -> u64 {
  with Solo = edit ram { orphans.take_from_overflow(slots, limit) }
}

fn take_from_overflow_accounted(
  orphans: Orphans<SoloWords>,
  slots: Slots<SoloWords>,
  edit ram: SoloRam,
  limit: Size,
  pile: ProofOnly<Pile>,
) -> u64 {
  spec rest = pile.nodes[..pile.nodes.size - pile.takings(none, limit)]

  proved require is_piled(orphans, slots, ram, orphans.threads, pile)
  proved require every orphan in pile.nodes { is_stamped(slots, ram, orphan.handle) }
  claim same as take_from_overflow_alone
  claim result == link_to(pile.nodes, pile.nodes.size)
  claim is_cut_to(orphans, slots, old ram, ram, orphans.threads, rest)

  loop {
    invariant ram == old ram

    head = head_at_alone(orphans, slots, edit ram, orphans.overflow_head_word())
    top = head.top else return 0
    below = skip_accounted(orphans, slots, edit ram, top, limit, proof_only(pile.nodes))
    with Solo = edit ram {
      if orphans.try_set_top(slots, head, below) { return top.bits }
    }
  }
}

fn head_at_alone(
  orphans: Orphans<SoloWords>,
  slots: Slots<SoloWords>,
  edit ram: SoloRam,
  at: Int,
) -> Head {
  claim ram == old ram and result.at == at and result.bits == ram.word(orphans.words, at)
  claim result.top
    == if slots.format.top_index(result.bits) is some(index) {
      handle_of(slots, ram, index)
    } else {
      none
    }

  with Solo = edit ram { orphans.head_at(slots, at) }
}

// The proofs list the overflow after the seats' piles, so that one law can cover both calls.
pub fn adopt_pile_or_overflow_alone(
  orphans: Orphans<SoloWords>,
  slots: Slots<SoloWords>,
  seats: Seats<SoloWords>,
  edit ram: SoloRam,
  stack: Size,
  seen: Span?,
  limit: Size,
  edit garbage: Garbage,
) -> Size {
  with Solo = edit ram {
    if stack < orphans.threads {
      orphans.adopt_pile(slots, seats, stack, seen, limit, orphan => garbage.add(orphan))
    } else {
      orphans.adopt_overflow(slots, limit, orphan => garbage.add(orphan))
    }
  }
}

pub fn adopt_pile_or_overflow_accounted(
  orphans: Orphans<SoloWords>,
  slots: Slots<SoloWords>,
  seats: Seats<SoloWords>,
  edit ram: SoloRam,
  stack: Size,
  seen: Span?,
  limit: Size,
  edit garbage: Garbage,
  piles: ProofOnly<List<Pile>>,
  batches: ProofOnly<List<List<Candidate>>>,
) -> Size {
  spec pile = piles[stack]
  spec nodes = piles[stack].nodes
  spec height = nodes.size - pile.takings(seen, limit)

  proved require are_piled(orphans, slots, ram, piles), stack < piles.size
  proved require are_batched(orphans, slots, ram, batches), orphans.words.block != slots.words.block
  proved require seats.count == orphans.threads, are_stamped(slots, ram, piles)
  proved require every orphan in nodes { has_lifetime(orphans, slots, ram, orphan) }
  proved require seen == read_at(seats, ram, stack), pile.is_not_after(seen)
  claim same as adopt_pile_or_overflow_alone

  // While its read lasts, the pile is left alone. After that, up to `limit` of its orphans are
  // adopted, once each and with the lifetimes that they were piled with, and the rest stay.
  claim result == pile.takings(seen, limit)
  claim are_piled(orphans, slots, ram, piles.with_item_at(stack, Pile {
    ..pile,
    nodes: nodes[..height],
  }))

  claim every candidate: Candidate {
    garbage.copies_of(candidate)
      == (old garbage).copies_of(candidate) + copies(nodes[height..], candidate)
  }

  claim are_batched(orphans, slots, ram, batches) and keeps_retirements(orphans, old ram, ram)
  claim garbage.spans == old garbage.spans
  claim if result == 0 { garbage == old garbage } else { garbage.loose.size > 0 }

  top = if stack < orphans.threads {
    take_from_pile_accounted(orphans, slots, seats, edit ram, stack, seen, limit, proof_only(pile))
  } else {
    take_from_overflow_accounted(orphans, slots, edit ram, limit, proof_only(pile))
  }

  proof other_blocks_are_apart(slots, old ram, ram)
  spec offered = if pile.is_for(seen) { [] } else { nodes }
  recall_chain_accounted(orphans, slots, edit ram, top, limit, edit garbage, proof_only(offered))
}

pub fn adopt_batch_alone(
  orphans: Orphans<SoloWords>,
  slots: Slots<SoloWords>,
  edit ram: SoloRam,
  seat: Size,
  edit garbage: Garbage,
) {
  with Solo = edit ram {
    orphans.adopt_batch(slots, seat, orphan => garbage.add(orphan))
  }
}

pub fn adopt_batch_accounted(
  orphans: Orphans<SoloWords>,
  slots: Slots<SoloWords>,
  edit ram: SoloRam,
  seat: Size,
  edit garbage: Garbage,
  piles: ProofOnly<List<Pile>>,
  batches: ProofOnly<List<List<Candidate>>>,
) {
  spec nodes = batches[seat]

  proved require are_batched(orphans, slots, ram, batches), seat < batches.size
  proved require are_piled(orphans, slots, ram, piles), orphans.words.block != slots.words.block
  proved require every orphan in nodes { has_lifetime(orphans, slots, ram, orphan) }
  claim same as adopt_batch_alone

  // Each node in the batch is adopted once, with its lifetime, and no other stack changes.
  claim are_batched(orphans, slots, ram, batches.with_item_at(seat, []))
  claim every candidate: Candidate {
    garbage.copies_of(candidate) == (old garbage).copies_of(candidate) + copies(nodes, candidate)
  }

  claim are_piled(orphans, slots, ram, piles) and keeps_retirements(orphans, old ram, ram)
  claim garbage.spans == old garbage.spans
  claim if nodes == [] { garbage == old garbage } else { garbage.loose.size > 0 }

  var link = take_batch_alone(orphans, edit ram, seat)
  spec emptied = ram
  spec var left = nodes.size
  proof other_blocks_are_apart(slots, old ram, ram)
  while Handle.from_link(link) is some(handle) {
    invariant ram == emptied, 0 <= left <= nodes.size, link == link_to(nodes, left)
    invariant if left == nodes.size { garbage == old garbage } else { garbage.loose.size > 0 }

    // The nodes that it has passed are the ones that it has adopted.
    invariant every candidate: Candidate {
      garbage.copies_of(candidate)
        == (old garbage).copies_of(candidate) + copies(nodes[left..], candidate)
    }

    (orphan, next) = with Solo = edit ram { orphans.recall(slots, handle) }
    prove left > 0 and orphan == nodes[left - 1]
    link = next
    garbage.add(orphan)
    spec left -= 1
  }

  prove left == 0 and nodes[left..] == nodes
}

fn take_batch_alone(orphans: Orphans<SoloWords>, edit ram: SoloRam, seat: Size) -> u64 {
  spec top = top_at(orphans.threads + 1 + seat)

  claim result == (old ram).word(orphans.words, top)
  claim ram.differs_only_in(old ram, orphans.words)
  claim every at: Int {
    ram.word(orphans.words, at) == if at == top { 0 } else { (old ram).word(orphans.words, at) }
  }

  with Solo = edit ram { orphans.take_batch(seat) }
}

fn recall_chain_alone(
  orphans: Orphans<SoloWords>,
  slots: Slots<SoloWords>,
  edit ram: SoloRam,
  top: u64,
  limit: Size,
  edit garbage: Garbage,
) -> Size {
  with Solo = edit ram {
    orphans.recall_chain(slots, top, limit, orphan => garbage.add(orphan))
  }
}

fn recall_chain_accounted(
  orphans: Orphans<SoloWords>,
  slots: Slots<SoloWords>,
  edit ram: SoloRam,
  top: u64,
  limit: Size,
  edit garbage: Garbage,
  nodes: ProofOnly<List<Candidate>>,
) -> Size {
  proved require top == link_to(nodes, nodes.size),
    is_chained(orphans, slots, ram, nodes, nodes.size, 0)
  proved require every orphan in nodes { has_lifetime(orphans, slots, ram, orphan) }
  claim same as recall_chain_alone
  claim ram == old ram and result == min(limit, nodes.size)
  claim garbage.spans == old garbage.spans
  claim if result == 0 { garbage == old garbage } else { garbage.loose.size > 0 }
  claim every candidate: Candidate {
    garbage.copies_of(candidate)
      == (old garbage).copies_of(candidate) + copies(nodes[nodes.size - result..], candidate)
  }

  var link = top, count: Size = 0
  while count < limit and Handle.from_link(link) is some(handle) {
    spec left = nodes.size - count

    invariant ram == old ram, count <= nodes.size, link == link_to(nodes, left)
    invariant if count == 0 { garbage == old garbage } else { garbage.loose.size > 0 }

    // The nodes that it has passed are the ones that it has adopted.
    invariant every candidate: Candidate {
      garbage.copies_of(candidate)
        == (old garbage).copies_of(candidate) + copies(nodes[left..], candidate)
    }

    (orphan, next) = with Solo = edit ram { orphans.recall(slots, handle) }
    prove left > 0 and orphan == nodes[left - 1]
    link = next
    garbage.add(orphan)
    count += 1
  }

  count
}
