// The law for a whole sweep, from the spans in memory to the stacks of free slots, for one thread.
part of reclaim

// Where the slots are, which orphans each seat has, and what the other members have retired.
spec data Books { ledger: Ledger, piles: List<Pile>, others: List<Candidate> }

spec fn Books.orphaned(self, candidate: Candidate) -> Int {
  claim result >= 0

  @piles.sum(pile => copies(pile.nodes, candidate))
}

// How many times a candidate is waiting for a sweep, by this member or any other.
spec fn Books.waiting(self, own: Garbage, candidate: Candidate) -> Int {
  own.copies_of(candidate) + @orphaned(candidate) + copies(@others, candidate)
}

// The books agree with memory. Each candidate is a retired node with its true birth, and is waiting
// in just one place.
spec fn Books.are_kept(self, pool: Pool<SoloWords>, ram: SoloRam, own: Garbage) -> Bool {
  pool.seats.words.block != pool.slots.words.block
    and pool.seats.words.block != pool.orphans.words.block
    and pool.slots.words.block != pool.orphans.words.block
    and @piles.size == pool.seats.count
    and slots.is_accounted(pool.slots, ram, @ledger)
    and orphans.are_piled(pool.orphans, pool.slots, ram, @piles)
    and are_reached(pool.seats, ram, @piles)
    and @have_retired(own)
    and @have_births(pool, ram, own)
}

// No orphan was retired before its pile's read began, or born after its seat's last epoch. So that
// read holds it back for as long as it lasts. Nothing is from the future.
spec fn are_reached(table: Seats<SoloWords>, ram: SoloRam, piles: [Pile]) -> Bool {
  every seat, pile in piles {
    span = seats.span_at(table, ram, seat)
    last = seats.last_epoch_at(table, ram, seat)
    max(pile.first_epoch, max(span?.first else 0, last)) <= seats.epoch_in(table, ram)
      and pile.is_not_after(span)
      and every orphan in pile.nodes {
        pile.first_epoch <= orphan.lifetime.last and orphan.lifetime.first <= last
      }
  }
}

spec fn Books.have_retired(self, own: Garbage) -> Bool {
  every candidate: Candidate {
    if @waiting(own, candidate) > 0 {
      @waiting(own, candidate) == 1
        and @ledger.has(candidate.handle, :retired)
        and every other: Candidate {
          if @waiting(own, other) > 0 and other.handle == candidate.handle { other == candidate }
        }
    }
  }
}

spec fn Books.have_births(self, pool: Pool<SoloWords>, ram: SoloRam, own: Garbage) -> Bool {
  every candidate: Candidate {
    if @waiting(own, candidate) > 0 {
      slots.birth_of(pool.slots, ram, pool.slots.index(candidate.handle))
        == candidate.lifetime.first
    }
  }
}

spec fn is_held_back(pool: Pool<SoloWords>, ram: SoloRam, candidate: Candidate) -> Bool {
  any seat in 0..pool.seats.count { holds_back(seats.span_at(pool.seats, ram, seat), candidate) }
}

// The member's last sweep read the spans that are published now, and filed its garbage by them.
spec fn is_swept(member: Member<SoloWords>, ram: SoloRam) -> Bool {
  member.garbage.is_filed_by(member.spans)
    and every seat, span in member.spans { span == seats.span_at(member.pool.seats, ram, seat) }
}

// The piles whose reads have ended are emptied, and the rest are as they were.
spec fn without_ended(
  pool: Pool<SoloWords>,
  ram: SoloRam,
  before: [Pile],
  after: [Pile],
  end: Int,
) -> Bool {
  after.size == before.size and every seat, pile in before {
    after[seat]
      == if seat >= end or pile.is_left_to(seats.span_at(pool.seats, ram, seat)) {
        pile
      } else {
        Pile { ..pile, nodes: [] }
      }
  }
}

fn sweep_alone(edit member: Member<SoloWords>, edit ram: SoloRam) {
  with Solo = edit ram { member.sweep() }
}

// This takes the steps of `Member.sweep` with the books beside them, and is proved to leave the
// same member and the same words as the real code.
fn sweep_accounted(
  edit member: Member<SoloWords>,
  edit ram: SoloRam,
  edit books: ProofOnly<Books>,
) {
  spec before = old books
  spec own = old member.garbage

  proved require books.are_kept(member.pool, ram, member.garbage)
  proved require member.seat < member.pool.slots.stacks,
    member.spans.size == member.pool.seats.count
  claim same as sweep_alone except [books]
  claim identical(member.pool, old member.pool) and member.seat == old member.seat
  claim member.spans.size == old member.spans.size
  claim books.are_kept(member.pool, ram, member.garbage) and is_swept(member, ram)
  claim books.others == before.others and books.ledger.keeps_stale(before.ledger)
  claim every seat in 0..member.pool.seats.count {
    seats.span_at(member.pool.seats, ram, seat) == seats.span_at(member.pool.seats, old ram, seat)
  }

  // It adopts the orphans whose reads have ended, and leaves the rest where they are.
  claim without_ended(member.pool, old ram, before.piles, books.piles, before.piles.size)

  // Each of the member's candidates, and each orphan, is kept if a span overlaps its lifetime. If
  // none does, its slot is freed, unless that has no generation left.
  claim every candidate: Candidate {
    if own.copies_of(candidate) + before.orphaned(candidate) > 0 {
      if is_held_back(member.pool, old ram, candidate) {
        member.garbage.copies_of(candidate) + books.orphaned(candidate) == 1
          and member.garbage.copies_of(candidate) >= own.copies_of(candidate)
          and books.ledger.has(candidate.handle, :retired)
      } else {
        books.ledger.has_recycled(candidate.handle)
      }
    }
  }

  // No live node's slot is freed, and nor is one that another member is keeping.
  claim every handle: Handle {
    books.ledger.has(handle, :live) == before.ledger.has(handle, :live)
  }

  claim every candidate in before.others { books.ledger.has(candidate.handle, :retired) }

  advance_accounted(edit member, edit ram, books)
  free_accounted(edit member, edit ram, edit books)
  adopt_accounted(edit member, edit ram, edit books)
  prove every seat in 0..member.pool.seats.count {
    seats.span_at(member.pool.seats, ram, seat) == seats.span_at(member.pool.seats, old ram, seat)
  }

  prove every candidate: Candidate {
    is_held_back(member.pool, ram, candidate) == is_held_back(member.pool, old ram, candidate)
  }

  if member.garbage.unswept_count() > 0 { free_accounted(edit member, edit ram, edit books) }
}

fn advance_accounted(edit member: Member<SoloWords>, edit ram: SoloRam, books: ProofOnly<Books>) {
  proved require books.are_kept(member.pool, ram, member.garbage)
  claim identical(member.pool, old member.pool) and member.seat == old member.seat
  claim member.garbage == old member.garbage and member.spans == old member.spans
  claim books.are_kept(member.pool, ram, member.garbage)
  claim every seat in 0..member.pool.seats.count {
    seats.span_at(member.pool.seats, ram, seat) == seats.span_at(member.pool.seats, old ram, seat)
  }

  with Solo = edit ram { member.advance_epoch() }
  proof slots.other_blocks_are_apart(member.pool.slots, old ram, ram)
}

fn adopt_alone(edit member: Member<SoloWords>, edit ram: SoloRam) {
  with Solo = edit ram { member.adopt_orphans() }
}

fn adopt_accounted(
  edit member: Member<SoloWords>,
  edit ram: SoloRam,
  edit books: ProofOnly<Books>,
) {
  spec before = old books
  spec own = old member.garbage

  proved require books.are_kept(member.pool, ram, member.garbage)
  proved require member.spans.size == member.pool.seats.count, is_swept(member, ram)
  claim same as adopt_alone except [books]
  claim identical(member.pool, old member.pool) and member.seat == old member.seat
  claim member.spans == old member.spans and ram.differs_only_in(old ram, member.pool.orphans.words)
  claim books.are_kept(member.pool, ram, member.garbage)
  claim books.ledger == before.ledger and books.others == before.others
  claim without_ended(member.pool, old ram, before.piles, books.piles, before.piles.size)
  claim member.garbage == own or member.garbage.unswept_count() > 0
  claim every candidate: Candidate {
    books.waiting(member.garbage, candidate) == before.waiting(own, candidate)
      and member.garbage.copies_of(candidate) >= own.copies_of(candidate)
  }

  // Each orphan that it passes over is held back.
  claim every candidate: Candidate {
    if books.orphaned(candidate) > 0 { is_held_back(member.pool, old ram, candidate) }
  }

  pool = member.pool
  for seat, seen in member.spans {
    invariant ram.differs_only_in(old ram, pool.orphans.words)
    invariant books.ledger == before.ledger, books.others == before.others
    invariant without_ended(pool, old ram, before.piles, books.piles, seat)
    invariant orphans.are_piled(pool.orphans, pool.slots, ram, books.piles)
    invariant every candidate: Candidate {
      books.waiting(member.garbage, candidate) == before.waiting(own, candidate)
        and member.garbage.copies_of(candidate) >= own.copies_of(candidate)
    }

    spec pile = books.piles[seat]
    proof slots.other_blocks_are_apart(pool.slots, old ram, ram)
    proof piled_are_orphaned(before)
    orphans.adopt_accounted(
      pool.orphans,
      pool.slots,
      pool.seats,
      edit ram,
      seat,
      seen,
      edit member.garbage,
      proof_only(books.piles),
    )
    books = proof_only(
      if pile.is_left_to(seen) {
        books
      } else {
        Books { ..books, piles: books.piles.with_item_at(seat, Pile { ..pile, nodes: [] }) }
      }
    )
  }

  proof slots.other_blocks_are_apart(pool.slots, old ram, ram)
  proof piled_are_orphaned(books)
}

proof fn piled_are_orphaned(books: Books) {
  claim every pile in books.piles {
    every orphan in pile.nodes { books.orphaned(orphan) > 0 }
  }

  claim every candidate: Candidate {
    if books.orphaned(candidate) > 0 {
      any pile in books.piles { pile.nodes.has(candidate) }
    }
  }
}

fn free_alone(edit member: Member<SoloWords>, edit ram: SoloRam) {
  with Solo = edit ram { _ = member.free_unheld() }
}

fn free_accounted(edit member: Member<SoloWords>, edit ram: SoloRam, edit books: ProofOnly<Books>) {
  spec before = old books
  spec own = old member.garbage

  proved require books.are_kept(member.pool, ram, member.garbage)
  proved require member.seat < member.pool.slots.stacks,
    member.spans.size == member.pool.seats.count
  claim same as free_alone except [books]
  claim identical(member.pool, old member.pool) and member.seat == old member.seat
  claim member.spans.size == old member.spans.size
  claim ram.differs_only_in(old ram, member.pool.slots.words)
  claim books.are_kept(member.pool, ram, member.garbage) and is_swept(member, ram)
  claim books.piles == before.piles
    and books.others == before.others
    and books.ledger.keeps_stale(before.ledger)

  claim every candidate: Candidate {
    if own.copies_of(candidate) == 0 or is_held_back(member.pool, old ram, candidate) {
      member.garbage.copies_of(candidate) == own.copies_of(candidate)
    } else {
      books.ledger.has_recycled(candidate.handle)
    }
  }

  claim every handle: Handle {
    books.ledger.has(handle, :live) == before.ledger.has(handle, :live)
      and if before.ledger.has_recycled(handle) { books.ledger.has_recycled(handle) }
  }

  pool = member.pool
  read_spans(edit member, edit ram)

  member.garbage.sweep(member.spans, edit member.freed)
  spec picked = member.freed

  proof picked_are_retired(before, own, picked)

  var ledger: ProofOnly<Ledger> = proof_only(books.ledger)
  slots.push_free_accounted(pool.slots, edit ram, member.seat, member.freed, edit ledger)
  member.freed.clear()
  books = proof_only(Books { ..books, ledger })
  proof the_rest_stay_retired(before, books, own, member.garbage, picked, member.seat)
  prove books.have_births(pool, ram, member.garbage)
}

fn read_spans(edit member: Member<SoloWords>, edit ram: SoloRam) {
  claim identical(member.pool, old member.pool) and member.seat == old member.seat
  claim member.garbage == old member.garbage and member.spans.size == old member.spans.size
  claim ram == old ram
  claim every seat, span in member.spans { span == seats.span_at(member.pool.seats, old ram, seat) }

  with Solo = edit ram {
    for seat, edit span in member.spans { span = member.pool.seats.span(seat) }
  }
}

// The member's candidates are now either kept or picked.
spec fn is_split(own: Garbage, kept: Garbage, picked: [Candidate]) -> Bool {
  every candidate: Candidate {
    kept.copies_of(candidate) + copies(picked, candidate) == own.copies_of(candidate)
  }
}

proof fn the_rest_stay_retired(
  before: Books,
  after: Books,
  own: Garbage,
  kept: Garbage,
  picked: [Candidate],
  stack: Int,
) {
  require before.have_retired(own), is_split(own, kept, picked)
  require after.piles == before.piles,
    after.others == before.others,
    after.ledger.format == before.ledger.format
  require slots.frees_just(before.ledger, after.ledger, stack, picked),
    slots.are_retired(before.ledger, picked)
  claim after.have_retired(kept)
  claim every candidate: Candidate {
    after.waiting(kept, candidate) <= before.waiting(own, candidate)
  }

  claim every candidate: Candidate {
    if copies(picked, candidate) > 0 { after.ledger.has_recycled(candidate.handle) }
  }

  claim every handle: Handle {
    after.ledger.has(handle, :live) == before.ledger.has(handle, :live)
  }

  claim every handle: Handle {
    if before.ledger.has_recycled(handle) { after.ledger.has_recycled(handle) }
  }

  prove every candidate in picked {
    before.waiting(own, candidate) == 1 and after.waiting(kept, candidate) == 0
  }
}

proof fn picked_are_retired(books: Books, own: Garbage, picked: [Candidate]) {
  require books.have_retired(own)
  require every candidate: Candidate { copies(picked, candidate) <= books.waiting(own, candidate) }
  claim slots.are_retired(books.ledger, picked)
}
