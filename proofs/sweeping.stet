// The law for a whole sweep, from the spans in memory to the stacks of free slots, for one thread.
part of reclaim

// Where the slots are, which nodes are orphans, and what the other members have retired.
spec data Books { ledger: Ledger, pile: List<Candidate>, others: List<Candidate> }

// How many times a candidate is waiting for a sweep, by this member or any other.
spec fn Books.waiting(self, own: Garbage, candidate: Candidate) -> Int {
  own.copies_of(candidate) + copies(@pile, candidate) + copies(@others, candidate)
}

// The books agree with memory. Each candidate is a retired node with its true birth, and is waiting
// in just one place.
spec fn Books.are_kept(self, pool: Pool<SoloWords>, ram: SoloRam, own: Garbage) -> Bool {
  pool.seats.words.block != pool.slots.words.block
    and pool.seats.words.block != pool.orphans.words.block
    and slots.is_accounted(pool.slots, ram, @ledger)
    and orphans.is_piled(pool.orphans, pool.slots, ram, @pile)
    and @have_retired(own)
    and @have_births(pool, ram, own)
}

spec fn Books.have_retired(self, own: Garbage) -> Bool {
  every candidate: Candidate {
    if @waiting(own, candidate) > 0 {
      @waiting(own, candidate) == 1
        and @ledger.has(candidate.handle, :retired)
        and every other: Candidate {
          if @waiting(own, other) > 0 and other.handle == candidate.handle { other == candidate }
        }
    }
  }
}

spec fn Books.have_births(self, pool: Pool<SoloWords>, ram: SoloRam, own: Garbage) -> Bool {
  every candidate: Candidate {
    if @waiting(own, candidate) > 0 {
      slots.birth_of(pool.slots, ram, pool.slots.index(candidate.handle))
        == candidate.lifetime.first
    }
  }
}

spec fn is_held_back(pool: Pool<SoloWords>, ram: SoloRam, candidate: Candidate) -> Bool {
  any seat in 0..pool.seats.count { holds_back(seats.span_at(pool.seats, ram, seat), candidate) }
}

fn sweep_alone(edit member: Member<SoloWords>, edit ram: SoloRam) {
  with Solo = edit ram { member.sweep() }
}

// This takes the steps of `Member.sweep` with the books beside them, and is proved to leave the
// same member and the same words as the real code.
fn sweep_accounted(
  edit member: Member<SoloWords>,
  edit ram: SoloRam,
  edit books: ProofOnly<Books>,
) {
  spec before = old books
  spec own = old member.garbage

  proved require books.are_kept(member.pool, ram, member.garbage)
  proved require member.seat < member.pool.slots.stacks,
    member.spans.size == member.pool.seats.count
  claim same as sweep_alone except [books]
  claim identical(member.pool, old member.pool)
  claim books.are_kept(member.pool, ram, member.garbage)
  claim books.pile == []
    and books.others == before.others
    and books.ledger.keeps_stale(before.ledger)

  // Each of the member's candidates, and each orphan, is kept if a span overlaps its lifetime. If
  // none does, its slot is freed, unless that has no generation left.
  claim every candidate: Candidate {
    if own.copies_of(candidate) + copies(before.pile, candidate) > 0 {
      if is_held_back(member.pool, old ram, candidate) {
        member.garbage.copies_of(candidate) == 1 and books.ledger.has(candidate.handle, :retired)
      } else {
        books.ledger.has_recycled(candidate.handle)
      }
    }
  }

  // No live node's slot is freed, and nor is one that another member is keeping.
  claim every handle: Handle {
    books.ledger.has(handle, :live) == before.ledger.has(handle, :live)
  }

  claim every candidate in before.others { books.ledger.has(candidate.handle, :retired) }

  pool = member.pool
  orphans.adopt_accounted(
    pool.orphans,
    pool.slots,
    edit ram,
    edit member.garbage,
    proof_only(books.pile),
  )
  read_spans(edit member, edit ram)
  prove every seat in 0..pool.seats.count {
    member.spans[seat] == seats.span_at(pool.seats, old ram, seat)
  }

  proof slots.other_blocks_are_apart(pool.slots, old ram, ram)

  member.garbage.sweep(member.spans, edit member.freed)
  spec picked = member.freed

  proof picked_are_retired(before, own, picked)

  var ledger: ProofOnly<Ledger> = proof_only(books.ledger)
  slots.push_free_accounted(pool.slots, edit ram, member.seat, member.freed, edit ledger)
  member.freed.clear()
  books = proof_only(Books { ledger, pile: [], others: books.others })
  proof the_rest_stay_retired(before, books, own, member.garbage, picked, member.seat)
  prove books.have_births(pool, ram, member.garbage)
}

fn read_spans(edit member: Member<SoloWords>, edit ram: SoloRam) {
  claim identical(member.pool, old member.pool) and member.seat == old member.seat
  claim member.garbage == old member.garbage and member.spans.size == old member.spans.size
  claim ram.differs_only_in(old ram, member.pool.seats.words)
  claim every seat, span in member.spans { span == seats.span_at(member.pool.seats, old ram, seat) }

  with Solo = edit ram {
    member.advance_epoch()
    for seat, edit span in member.spans { span = member.pool.seats.span(seat) }
  }
}

// The member's candidates and the orphans are now either kept or picked.
spec fn is_split(before: Books, own: Garbage, kept: Garbage, picked: [Candidate]) -> Bool {
  every candidate: Candidate {
    kept.copies_of(candidate) + copies(picked, candidate)
      == own.copies_of(candidate) + copies(before.pile, candidate)
  }
}

proof fn the_rest_stay_retired(
  before: Books,
  after: Books,
  own: Garbage,
  kept: Garbage,
  picked: [Candidate],
  stack: Int,
) {
  require before.have_retired(own), is_split(before, own, kept, picked)
  require after.pile == [],
    after.others == before.others,
    after.ledger.format == before.ledger.format
  require slots.frees_just(before.ledger, after.ledger, stack, picked),
    slots.are_retired(before.ledger, picked)
  claim after.have_retired(kept)
  claim every candidate: Candidate {
    after.waiting(kept, candidate) <= before.waiting(own, candidate)
  }

  claim every candidate: Candidate {
    if copies(picked, candidate) > 0 { after.ledger.has_recycled(candidate.handle) }
  }

  claim every handle: Handle {
    after.ledger.has(handle, :live) == before.ledger.has(handle, :live)
  }

  claim every candidate in before.others { after.ledger.has(candidate.handle, :retired) }

  prove every candidate in picked {
    before.waiting(own, candidate) == 1 and after.waiting(kept, candidate) == 0
  }
}

proof fn picked_are_retired(books: Books, own: Garbage, picked: [Candidate]) {
  require books.have_retired(own)
  require every candidate: Candidate { copies(picked, candidate) <= books.waiting(own, candidate) }
  claim slots.are_retired(books.ledger, picked)
}
