// The law for a whole sweep, from the spans in memory to the stacks of free slots, for one thread.
part of reclaim

// The member's last sweep read the spans that are published now, and filed its garbage by them.
spec fn is_swept(member: Member<SoloWords>, ram: SoloRam) -> Bool {
  member.garbage.is_filed() and member.garbage.loose == [] and has_read_spans(member, ram)
}

spec fn has_read_spans(member: Member<SoloWords>, ram: SoloRam) -> Bool {
  every seat, span in member.garbage.spans { span == seats.span_at(member.pool.seats, ram, seat) }
}

// Each of these piles is empty, or its read is still going.
spec fn are_lasting(pool: Pool<SoloWords>, ram: SoloRam, piles: [Pile], end: Int) -> Bool {
  every stack, pile in piles {
    stack >= end or pile.nodes.size == 0 or pile.is_for(orphans.read_at(pool.seats, ram, stack))
  }
}

// The candidate is on a pile if a span overlaps its lifetime. If none does, its slot is freed,
// unless that has no generation left.
spec fn Books.have_settled(
  self,
  pool: Pool<SoloWords>,
  ram: SoloRam,
  candidate: Candidate,
) -> Bool {
  if is_held_back(pool, ram, candidate) {
    @piled(candidate) == 1 and @ledger.has(candidate.handle, :retired)
  } else {
    @ledger.has_recycled(candidate.handle)
  }
}

// Each pile whose read is still going is as it was, under any nodes that have been added.
spec fn keeps_lasting(pool: Pool<SoloWords>, ram: SoloRam, before: [Pile], after: [Pile]) -> Bool {
  after.size == before.size and every seat, pile in before {
    if pile.is_for(orphans.read_at(pool.seats, ram, seat)) {
      after[seat].first_epoch == pile.first_epoch
        and after[seat].nodes.size >= pile.nodes.size
        and every at, orphan in pile.nodes { after[seat].nodes[at] == orphan }
    }
  }
}

fn ordinary_sweep_alone(edit member: Member<SoloWords>, edit ram: SoloRam) -> Int {
  with Solo = edit ram { member.ordinary_sweep() }
}

fn ordinary_sweep_accounted(
  edit member: Member<SoloWords>,
  edit ram: SoloRam,
  edit books: ProofOnly<Books>,
) -> ignorable Int {
  spec before = old books
  spec own = old member.garbage

  proved require books.are_kept(member.pool, ram, member.garbage), is_seated(member)
  claim same as ordinary_sweep_alone except [books]
  claim identical(member.pool, old member.pool) and member.seat == old member.seat
  claim is_seated(member) and keeps_spans(member.pool, old ram, ram)
  claim books.are_kept(member.pool, ram, member.garbage) and is_empty(member.garbage)
  claim result == books.ledger.stacked_count() - before.ledger.stacked_count()

  // It takes its own batch and no other, and leaves the piles of lasting reads as they are.
  claim books.batches == before.batches.with_item_at(member.seat, [])
  claim keeps_lasting(member.pool, old ram, before.piles, books.piles)

  // Each of the member's candidates, and each that was on a pile, is kept if a span overlaps
  // its lifetime, and freed if none does.
  claim every candidate: Candidate {
    if own.copies_of(candidate)
          + copies(before.batches[member.seat], candidate)
          + before.piled(candidate)
        > 0 {
      books.have_settled(member.pool, old ram, candidate)
    }
  }

  claim every candidate: Candidate {
    if books.piled(candidate) > 0 { is_held_back(member.pool, old ram, candidate) }
  }

  // No live node's slot is freed, and nor is one that's in another member's batch or hands.
  claim books.follow(before)
  claim every candidate: Candidate {
    if books.batched(candidate) + copies(before.others, candidate) > 0 {
      books.ledger.has(candidate.handle, :retired)
    }
  }

  advance_epoch_accounted(edit member, edit ram, books)
  member.retirements = 0
  adopt_batch_accounted(edit member, edit ram, member.seat, edit books)
  proof same_spans_hold_the_same(member.pool, old ram, ram)
  settle_accounted(edit member, edit ram, edit books)
}

fn full_sweep_alone(edit member: Member<SoloWords>, edit ram: SoloRam) -> Int {
  with Solo = edit ram { member.full_sweep() }
}

fn full_sweep_accounted(
  edit member: Member<SoloWords>,
  edit ram: SoloRam,
  edit books: ProofOnly<Books>,
) -> Int {
  spec before = old books
  spec own = old member.garbage

  proved require books.are_kept(member.pool, ram, member.garbage), is_seated(member)
  claim same as full_sweep_alone except [books]
  claim identical(member.pool, old member.pool) and keeps_spans(member.pool, old ram, ram)
  claim books.are_kept(member.pool, ram, member.garbage) and is_empty(member.garbage)
  claim books.follow(before)

  // It returns how many slots it made free.
  claim result == books.ledger.stacked_count() - before.ledger.stacked_count()

  // Whoever retired a candidate, it's kept if a span overlaps its lifetime, and freed if none does.
  claim every candidate: Candidate {
    if own.copies_of(candidate) + before.batched(candidate) + before.piled(candidate) > 0 {
      books.have_settled(member.pool, old ram, candidate)
    }
  }

  claim every batch in books.batches { batch == [] }

  // So unless another member has some in hand, each slot that's still retired is held back by a
  // span, or has no generation left.
  claim if before.others == [] { books.retain_only_held(member.pool, ram) }

  var count = ordinary_sweep_accounted(edit member, edit ram, edit books)
  for seat in 0..member.pool.seats.count {
    invariant identical(member.pool, old member.pool), is_seated(member)
    invariant keeps_spans(member.pool, old ram, ram)
    invariant books.are_kept(member.pool, ram, member.garbage), is_empty(member.garbage)
    invariant books.follow(before)
    invariant count == books.ledger.stacked_count() - before.ledger.stacked_count()
    invariant every done in 0..seat { books.batches[done] == [] }
    invariant every candidate: Candidate {
      if own.copies_of(candidate) + before.batched(candidate) + before.piled(candidate) > 0 {
        books.batched(candidate) > 0 or books.have_settled(member.pool, old ram, candidate)
      }
    }

    invariant every candidate: Candidate {
      if books.piled(candidate) > 0 { is_held_back(member.pool, old ram, candidate) }
    }

    adopt_batch_accounted(edit member, edit ram, seat, edit books)
    proof same_spans_hold_the_same(member.pool, old ram, ram)
    if not member.garbage.loose.is_empty() {
      count += settle_accounted(edit member, edit ram, edit books)
    }
  }

  proof same_spans_hold_the_same(member.pool, old ram, ram)
  proof only_the_held_remain(books, member.pool, ram, member.garbage)
  count
}

// A span overlaps the lifetime of each retired node whose slot has a generation left.
spec fn Books.retain_only_held(self, pool: Pool<SoloWords>, ram: SoloRam) -> Bool {
  every handle: Handle {
    if @ledger.can_recycle(handle) {
      index = pool.slots.index(handle)
      first = slots.birth_of(pool.slots, ram, index)
      last = orphans.retirement_of(pool.orphans, ram, index)
      is_held_back(pool, ram, Candidate { handle, lifetime: Span { first, last } })
    }
  }
}

proof fn only_the_held_remain(books: Books, pool: Pool<SoloWords>, ram: SoloRam, own: Garbage) {
  require books.miss_none(own), books.have_lifetimes(pool, ram, own), is_empty(own)
  require every batch in books.batches { batch == [] }
  require every candidate: Candidate {
    if books.piled(candidate) > 0 { is_held_back(pool, ram, candidate) }
  }

  claim if books.others == [] { books.retain_only_held(pool, ram) }
}

fn adopt_batch_alone(edit member: Member<SoloWords>, edit ram: SoloRam, seat: Size) {
  with Solo = edit ram { member.adopt_batch(seat) }
}

fn adopt_batch_accounted(
  edit member: Member<SoloWords>,
  edit ram: SoloRam,
  seat: Size,
  edit books: ProofOnly<Books>,
) {
  spec before = old books
  spec own = old member.garbage

  proved require books.are_kept(member.pool, ram, member.garbage), seat < member.pool.seats.count
  claim same as adopt_batch_alone except [books]
  claim identical(member.pool, old member.pool) and member.seat == old member.seat
  claim member.garbage.spans == old member.garbage.spans and keeps_spans(member.pool, old ram, ram)
  claim books.are_kept(member.pool, ram, member.garbage)
  claim books == Books { ..before, batches: before.batches.with_item_at(seat, []) }
  claim if before.batches[seat] == [] {
    member.garbage == own
  } else {
    member.garbage.loose.size > 0
  }

  claim every candidate: Candidate {
    moved = copies(before.batches[seat], candidate)
    member.garbage.copies_of(candidate) == own.copies_of(candidate) + moved
      and books.batched(candidate) == before.batched(candidate) - moved
  }

  pool = member.pool
  proof listed_are_waiting(before)
  orphans.adopt_batch_accounted(
    pool.orphans,
    pool.slots,
    edit ram,
    seat,
    edit member.garbage,
    proof_only(books.piles),
    proof_only(books.batches),
  )
  books = proof_only(Books { ..books, batches: books.batches.with_item_at(seat, []) })
  proof slots.other_blocks_are_apart(pool.slots, old ram, ram)
  prove every candidate: Candidate {
    books.waiting(member.garbage, candidate) == before.waiting(own, candidate)
  }
}

fn settle_alone(edit member: Member<SoloWords>, edit ram: SoloRam) -> Int {
  with Solo = edit ram { member.settle() }
}

fn settle_accounted(
  edit member: Member<SoloWords>,
  edit ram: SoloRam,
  edit books: ProofOnly<Books>,
) -> Int {
  spec before = old books
  spec own = old member.garbage

  proved require books.are_kept(member.pool, ram, member.garbage), is_seated(member)
  claim same as settle_alone except [books]
  claim identical(member.pool, old member.pool) and member.seat == old member.seat
  claim is_seated(member) and keeps_spans(member.pool, old ram, ram)
  claim books.are_kept(member.pool, ram, member.garbage) and is_empty(member.garbage)
  claim books.follow(before) and books.batches == before.batches
  claim result == books.ledger.stacked_count() - before.ledger.stacked_count()
  claim keeps_lasting(member.pool, old ram, before.piles, books.piles)
  claim every candidate: Candidate {
    if own.copies_of(candidate) + before.piled(candidate) > 0 {
      books.have_settled(member.pool, old ram, candidate)
    }
  }

  claim every candidate: Candidate {
    if books.piled(candidate) > 0 { is_held_back(member.pool, old ram, candidate) }
  }

  var count = free_unheld_accounted(edit member, edit ram, edit books)
  loop {
    invariant books.follow(before), books.batches == before.batches
    invariant count == books.ledger.stacked_count() - before.ledger.stacked_count()
    invariant keeps_lasting(member.pool, old ram, before.piles, books.piles)

    // Between turns, each candidate is still waiting, or else was rightly freed.
    invariant every candidate: Candidate {
      if own.copies_of(candidate) + before.piled(candidate) > 0 {
        member.garbage.copies_of(candidate) + books.piled(candidate) > 0
          or (not is_held_back(member.pool, old ram, candidate)
            and books.ledger.has_recycled(candidate.handle))
      }
    }

    proof same_spans_hold_the_same(member.pool, old ram, ram)
    has_adopted_all = adopt_handful_accounted(edit member, edit ram, edit books)
    proof same_spans_hold_the_same(member.pool, old ram, ram)
    if not member.garbage.loose.is_empty() {
      count += free_unheld_accounted(edit member, edit ram, edit books)
    }

    proof same_spans_hold_the_same(member.pool, old ram, ram)
    if pile_held_accounted(edit member, edit ram, edit books) and has_adopted_all { return count }
  }
}

fn advance_epoch_accounted(
  edit member: Member<SoloWords>,
  edit ram: SoloRam,
  books: ProofOnly<Books>,
) {
  proved require books.are_kept(member.pool, ram, member.garbage)
  claim identical(member.pool, old member.pool) and member.seat == old member.seat
  claim member.garbage == old member.garbage
  claim books.are_kept(member.pool, ram, member.garbage)
  claim keeps_spans(member.pool, old ram, ram)

  with Solo = edit ram { member.advance_epoch() }
  proof slots.other_blocks_are_apart(member.pool.slots, old ram, ram)
}

fn adopt_handful_alone(edit member: Member<SoloWords>, edit ram: SoloRam) -> Bool {
  with Solo = edit ram { member.adopt_handful() }
}

// Some orphans have moved into the member's hands, and none has come off a lasting read's pile.
spec fn Books.have_given(self, before: Books, own: Garbage, earlier: Garbage) -> Bool {
  self == Books { ..before, piles: @piles }
    and (own == earlier or own.loose.size > 0)
    and every candidate: Candidate {
      own.copies_of(candidate) + @piled(candidate)
          == earlier.copies_of(candidate) + before.piled(candidate)
        and own.copies_of(candidate) >= earlier.copies_of(candidate)
    }
}

fn adopt_handful_accounted(
  edit member: Member<SoloWords>,
  edit ram: SoloRam,
  edit books: ProofOnly<Books>,
) -> Bool {
  spec before = old books
  spec own = old member.garbage

  proved require books.are_kept(member.pool, ram, member.garbage)
  proved require member.garbage.spans.size == member.pool.seats.count, is_swept(member, ram)
  claim same as adopt_handful_alone except [books]
  claim identical(member.pool, old member.pool) and member.seat == old member.seat
  claim member.garbage.spans == old member.garbage.spans and keeps_spans(member.pool, old ram, ram)
  claim books.are_kept(member.pool, ram, member.garbage)
  claim books.have_given(before, member.garbage, own)
  claim keeps_lasting(member.pool, old ram, before.piles, books.piles)

  // Unless its hands are full, each orphan that it passes over is held back.
  claim if result {
    every candidate: Candidate {
      if books.piled(candidate) > 0 { is_held_back(member.pool, old ram, candidate) }
    }
  }

  var room: Size = member.pool.handful
  for seat in 0..member.garbage.spans.size {
    invariant keeps_lasting(member.pool, old ram, before.piles, books.piles)
    invariant are_lasting(member.pool, old ram, books.piles, seat)

    room -= adopt_pile_or_overflow_accounted(edit member, edit ram, seat, room, edit books)
    if room == 0 { return false }
  }

  count = adopt_pile_or_overflow_accounted(
    edit member,
    edit ram,
    member.pool.seats.count,
    room,
    edit books,
  )
  proof same_spans_hold_the_same(member.pool, old ram, ram)
  if count < room {
    proof lasting_are_held(books, member.pool, ram)
  }

  count < room
}

proof fn lasting_are_held(books: Books, pool: Pool<SoloWords>, ram: SoloRam) {
  require are_reached(pool.seats, ram, books.piles),
    are_lasting(pool, ram, books.piles, books.piles.size)
  claim every candidate: Candidate {
    if books.piled(candidate) > 0 { is_held_back(pool, ram, candidate) }
  }
}

fn adopt_pile_or_overflow_alone(
  edit member: Member<SoloWords>,
  edit ram: SoloRam,
  stack: Size,
  limit: Size,
) -> Size {
  with Solo = edit ram {
    if stack < member.pool.seats.count {
      member.adopt_pile(stack, limit)
    } else {
      member.adopt_overflow(limit)
    }
  }
}

fn adopt_pile_or_overflow_accounted(
  edit member: Member<SoloWords>,
  edit ram: SoloRam,
  stack: Size,
  limit: Size,
  edit books: ProofOnly<Books>,
) -> Size {
  spec before = old books
  spec own = old member.garbage
  spec pile = before.piles[stack]
  spec taken = pile.takings(orphans.read_at((old member).pool.seats, old ram, stack), limit)
  spec height = pile.nodes.size - taken

  proved require books.are_kept(member.pool, ram, member.garbage), stack <= member.pool.seats.count
  proved require member.garbage.spans.size == member.pool.seats.count, has_read_spans(member, ram)
  claim same as adopt_pile_or_overflow_alone except [books]
  claim identical(member.pool, old member.pool) and member.seat == old member.seat
  claim member.garbage.spans == old member.garbage.spans and keeps_spans(member.pool, old ram, ram)
  claim books.are_kept(member.pool, ram, member.garbage)
  claim books.have_given(before, member.garbage, own) and result == taken
  claim books.piles
    == before.piles.with_item_at(stack, Pile { ..pile, nodes: pile.nodes[..height] })

  pool = member.pool
  proof listed_are_waiting(before)
  proof slots.retired_are_stamped(pool.slots, ram, before.ledger)
  seen = if stack < pool.seats.count { member.garbage.spans[stack] } else { none }
  count = orphans.adopt_pile_or_overflow_accounted(
    pool.orphans,
    pool.slots,
    pool.seats,
    edit ram,
    stack,
    seen,
    limit,
    edit member.garbage,
    proof_only(books.piles),
    proof_only(books.batches),
  )
  books = proof_only(
    Books {
      ..books,
      piles: books.piles.with_item_at(stack, Pile { ..pile, nodes: pile.nodes[..height] }),
    }
  )
  proof slots.other_blocks_are_apart(pool.slots, old ram, ram)
  prove every candidate: Candidate {
    books.waiting(member.garbage, candidate) == before.waiting(own, candidate)
  }

  count
}

fn free_unheld_alone(edit member: Member<SoloWords>, edit ram: SoloRam) -> Int {
  with Solo = edit ram { member.free_unheld() }
}

fn free_unheld_accounted(
  edit member: Member<SoloWords>,
  edit ram: SoloRam,
  edit books: ProofOnly<Books>,
) -> Int {
  spec before = old books
  spec own = old member.garbage

  proved require books.are_kept(member.pool, ram, member.garbage), is_seated(member)
  claim same as free_unheld_alone except [books]
  claim identical(member.pool, old member.pool) and member.seat == old member.seat
  claim member.garbage.spans.size == old member.garbage.spans.size
  claim ram.differs_only_in(old ram, member.pool.slots.words)
  claim books.are_kept(member.pool, ram, member.garbage) and is_swept(member, ram)
  claim books.piles == before.piles and books.batches == before.batches and books.follow(before)
  claim result == books.ledger.stacked_count() - before.ledger.stacked_count()
  claim every candidate: Candidate {
    if own.copies_of(candidate) == 0 or is_held_back(member.pool, old ram, candidate) {
      member.garbage.copies_of(candidate) == own.copies_of(candidate)
    } else {
      member.garbage.copies_of(candidate) == 0 and books.ledger.has_recycled(candidate.handle)
    }
  }

  pool = member.pool
  read_spans_alone(edit member, edit ram)
  member.garbage.judge()
  spec picked = member.garbage.loose
  proof picked_are_retired(before, own, picked)

  var ledger: ProofOnly<Ledger> = proof_only(books.ledger)
  count =
    slots.push_free_accounted(pool.slots, edit ram, member.seat, member.garbage.loose, edit ledger)
  member.garbage.forget_loose()
  books = proof_only(Books { ..books, ledger })
  proof the_rest_stay_retired(before, books, own, member.garbage, picked, member.seat)
  prove books.have_lifetimes(pool, ram, member.garbage)
  count
}

fn read_spans_alone(edit member: Member<SoloWords>, edit ram: SoloRam) {
  claim identical(member.pool, old member.pool) and member.seat == old member.seat
  claim member.garbage.spans.size == old member.garbage.spans.size
  claim ram == old ram and has_read_spans(member, ram)
  claim every candidate: Candidate {
    member.garbage.copies_of(candidate) == (old member.garbage).copies_of(candidate)
  }

  with Solo = edit ram { member.read_spans() }
}

// The member's candidates are now either kept or picked.
spec fn is_split(own: Garbage, kept: Garbage, picked: [Candidate]) -> Bool {
  every candidate: Candidate {
    kept.copies_of(candidate) + copies(picked, candidate) == own.copies_of(candidate)
  }
}

proof fn the_rest_stay_retired(
  before: Books,
  after: Books,
  own: Garbage,
  kept: Garbage,
  picked: [Candidate],
  stack: Int,
) {
  require before.have_retired(own), is_split(own, kept, picked)
  require after.piles == before.piles,
    after.batches == before.batches,
    after.others == before.others,
    after.ledger.format == before.ledger.format
  require slots.frees_just(before.ledger, after.ledger, stack, picked),
    slots.are_retired(before.ledger, picked)
  claim after.have_retired(kept)
  claim if before.miss_none(own) { after.miss_none(kept) }
  claim every candidate: Candidate {
    after.waiting(kept, candidate) <= before.waiting(own, candidate)
  }

  claim every candidate: Candidate {
    if copies(picked, candidate) > 0 { after.ledger.has_recycled(candidate.handle) }
  }

  claim every handle: Handle {
    after.ledger.has(handle, :live) == before.ledger.has(handle, :live)
  }

  claim every handle: Handle {
    if before.ledger.has_recycled(handle) { after.ledger.has_recycled(handle) }
  }

  claim every handle: Handle {
    if before.ledger.is_free(handle) { after.ledger.is_free(handle) }
  }

  prove every candidate in picked {
    before.waiting(own, candidate) == 1 and after.waiting(kept, candidate) == 0
  }
}

fn pile_held_alone(edit member: Member<SoloWords>, edit ram: SoloRam) -> Bool {
  with Solo = edit ram { member.pile_held() }
}

fn pile_held_accounted(
  edit member: Member<SoloWords>,
  edit ram: SoloRam,
  edit books: ProofOnly<Books>,
) -> Bool {
  spec before = old books
  spec own = old member.garbage

  proved require books.are_kept(member.pool, ram, member.garbage), is_swept(member, ram)
  proved require member.garbage.spans.size == member.pool.seats.count
  claim same as pile_held_alone except [books]
  claim identical(member.pool, old member.pool) and member.seat == old member.seat
  claim member.garbage.spans == old member.garbage.spans and keeps_spans(member.pool, old ram, ram)
  claim books.are_kept(member.pool, ram, member.garbage) and is_swept(member, ram)
  claim books == Books { ..before, piles: books.piles }
  claim keeps_lasting(member.pool, old ram, before.piles, books.piles)
  claim every candidate: Candidate {
    member.garbage.copies_of(candidate) == 0
      and books.piled(candidate) == before.piled(candidate) + own.copies_of(candidate)
  }

  claim every candidate: Candidate {
    if own.copies_of(candidate) > 0 { is_held_back(member.pool, old ram, candidate) }
  }

  pool = member.pool
  var has_placed_all = true
  for seat in 0..member.garbage.spans.size {
    invariant orphans.keeps_retirements(pool.orphans, old ram, ram)
    invariant books == Books { ..before, piles: books.piles }
    invariant orphans.are_batched(pool.orphans, pool.slots, ram, books.batches)
    invariant orphans.are_piled(pool.orphans, pool.slots, ram, books.piles)
    invariant are_reached(pool.seats, old ram, books.piles)
    invariant member.garbage.is_filed(), member.garbage.loose == []
    invariant member.garbage.spans == own.spans
    invariant every done in 0..seat { member.garbage.filed_under(done) == [] }
    invariant every candidate: Candidate {
      books.waiting(member.garbage, candidate) == before.waiting(own, candidate)
    }

    holder = member.garbage.spans[seat] else continue
    held = member.garbage.held_by(seat)
    spec piles = orphans.after_piling(books.piles, seat, holder.first, held)
    proof held_are_apart(books, member.garbage, held)
    proof listed_are_waiting(books)
    proof slots.other_blocks_are_apart(pool.slots, old ram, ram)
    proof slots.retired_are_stamped(pool.slots, old ram, books.ledger)
    if not orphans.add_to_pile_accounted(
      pool.orphans,
      pool.slots,
      edit ram,
      seat,
      holder.first,
      held,
      proof_only(books.piles),
      proof_only(books.batches),
    ) {
      has_placed_all = false
    }

    member.garbage.forget_held(seat)
    books = proof_only(Books { ..books, piles })
  }

  proof slots.other_blocks_are_apart(pool.slots, old ram, ram)
  has_placed_all
}

// No two of these candidates have the same slot, and none has an orphan's.
proof fn held_are_apart(books: Books, own: Garbage, held: [Candidate]) {
  require books.have_retired(own)
  require every candidate: Candidate { copies(held, candidate) <= own.copies_of(candidate) }
  claim every at, candidate in held {
    index = books.ledger.format.index(candidate.handle)
    (every pile in books.piles {
      every orphan in pile.nodes { books.ledger.format.index(orphan.handle) != index }
    })
      and (every batch in books.batches {
        every orphan in batch { books.ledger.format.index(orphan.handle) != index }
      })
      and every earlier in 0..at { books.ledger.format.index(held[earlier].handle) != index }
  }

  picked_are_retired(books, own, held)
  listed_are_waiting(books)
}
