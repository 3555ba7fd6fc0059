// The books that the laws about whole calls keep beside the code, and the terms that they share.
part of reclaim

// Where the slots are, which orphans each seat has in its pile and in its batch, and any candidates
// that other members have in hand. The last pile is the overflow.
spec data Books {
  ledger: Ledger,
  piles: List<Pile>,
  batches: List<List<Candidate>>,
  others: List<Candidate>,
}

spec fn Books.piled(self, candidate: Candidate) -> Int {
  claim result >= 0

  @piles.sum(pile => copies(pile.nodes, candidate))
}

spec fn Books.batched(self, candidate: Candidate) -> Int {
  claim result >= 0

  @batches.sum(batch => copies(batch, candidate))
}

// How many times a candidate is waiting for a sweep, by this member or any other.
spec fn Books.waiting(self, own: Garbage, candidate: Candidate) -> Int {
  own.copies_of(candidate) + @piled(candidate) + @batched(candidate) + copies(@others, candidate)
}

// The books agree with memory.
spec fn Books.are_kept(self, pool: Pool<SoloWords>, ram: SoloRam, own: Garbage) -> Bool {
  slots.is_accounted(pool.slots, ram, @ledger) and @list_the_retired(pool, ram, own)
}

// Each candidate is a retired node with its true lifetime, and is waiting in just one place.
spec fn Books.list_the_retired(self, pool: Pool<SoloWords>, ram: SoloRam, own: Garbage) -> Bool {
  pool.seats.words.block != pool.slots.words.block
    and pool.seats.words.block != pool.orphans.words.block
    and pool.slots.words.block != pool.orphans.words.block
    and pool.orphans.threads == pool.seats.count
    and orphans.are_piled(pool.orphans, pool.slots, ram, @piles)
    and orphans.are_batched(pool.orphans, pool.slots, ram, @batches)
    and are_reached(pool.seats, ram, @piles)
    and @have_retired(own)
    and @miss_none(own)
    and @have_lifetimes(pool, ram, own)
}

// No orphan was retired before its pile's read began, or born after its seat's last epoch. So that
// read holds it back for as long as it lasts. Nothing is from the future.
spec fn are_reached(table: Seats<SoloWords>, ram: SoloRam, piles: [Pile]) -> Bool {
  every seat, pile in piles {
    span = seats.span_at(table, ram, seat)
    last = seats.last_epoch_at(table, ram, seat)
    seat == table.count
      or (max(pile.first_epoch, max(span?.first else 0, last)) <= seats.epoch_in(table, ram)
        and pile.is_not_after(span)
        and every orphan in pile.nodes {
          pile.first_epoch <= orphan.lifetime.last and orphan.lifetime.first <= last
        })
  }
}

spec fn Books.have_retired(self, own: Garbage) -> Bool {
  every candidate: Candidate {
    if @waiting(own, candidate) > 0 {
      @waiting(own, candidate) == 1
        and @ledger.has(candidate.handle, :retired)
        and every other: Candidate {
          if @waiting(own, other) > 0 and other.handle == candidate.handle { other == candidate }
        }
    }
  }
}

// Every retired node is waiting for a sweep, unless its slot has no generation left.
spec fn Books.miss_none(self, own: Garbage) -> Bool {
  every handle: Handle {
    if @ledger.can_recycle(handle) {
      any candidate: Candidate { candidate.handle == handle and @waiting(own, candidate) > 0 }
    }
  }
}

spec fn Books.have_lifetimes(self, pool: Pool<SoloWords>, ram: SoloRam, own: Garbage) -> Bool {
  every candidate: Candidate {
    if @waiting(own, candidate) > 0 {
      orphans.has_lifetime(pool.orphans, pool.slots, ram, candidate)
    }
  }
}

spec fn is_held_back(pool: Pool<SoloWords>, ram: SoloRam, candidate: Candidate) -> Bool {
  any seat in 0..pool.seats.count { holds_back(seats.span_at(pool.seats, ram, seat), candidate) }
}

spec fn is_empty(own: Garbage) -> Bool {
  every candidate: Candidate { own.copies_of(candidate) == 0 }
}

spec fn keeps_spans(pool: Pool<SoloWords>, before: SoloRam, after: SoloRam) -> Bool {
  every seat in 0..pool.seats.count {
    seats.span_at(pool.seats, after, seat) == seats.span_at(pool.seats, before, seat)
  }
}

// No live node's slot is freed, no other member's candidate is touched, no stale handle comes back,
// and each free slot stays free.
spec fn Books.follow(self, before: Books) -> Bool {
  @others == before.others and @ledger.keeps_stale(before.ledger) and every handle: Handle {
    @ledger.has(handle, :live) == before.ledger.has(handle, :live)
      and (if before.ledger.is_free(handle) { @ledger.is_free(handle) })
      and if before.ledger.has_recycled(handle) { @ledger.has_recycled(handle) }
  }
}

spec fn is_seated(member: Member<SoloWords>) -> Bool {
  member.seat < member.pool.slots.stacks
    and member.seat < member.pool.seats.count
    and member.garbage.spans.size == member.pool.seats.count
}

proof fn same_spans_hold_the_same(pool: Pool<SoloWords>, before: SoloRam, after: SoloRam) {
  require keeps_spans(pool, before, after)
  claim every candidate: Candidate {
    is_held_back(pool, after, candidate) == is_held_back(pool, before, candidate)
  }
}

proof fn listed_are_waiting(books: Books) {
  claim every pile in books.piles {
    every orphan in pile.nodes { books.piled(orphan) > 0 }
  }

  claim every batch in books.batches {
    every orphan in batch { books.batched(orphan) > 0 }
  }

  claim every candidate: Candidate {
    if books.piled(candidate) > 0 {
      any pile in books.piles { pile.nodes.has(candidate) }
    }
  }
}

proof fn picked_are_retired(books: Books, own: Garbage, picked: [Candidate]) {
  require books.have_retired(own)
  require every candidate: Candidate { copies(picked, candidate) <= books.waiting(own, candidate) }
  claim slots.are_retired(books.ledger, picked)
}
