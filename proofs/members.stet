// The books that a sweep relies on start out right, and a member's other calls keep them so.
part of reclaim

// These are the three parts that `Pool.new` makes, each in a block of its own.
fn new_pool_accounted(
  edit ram: SoloRam,
  capacity: Capacity,
  fields: FieldCount,
  threads: Count,
  batch: Count,
  edit ledger: ProofOnly<Ledger>,
) -> Pool<SoloWords> {
  proved require every block in ram.blocks {
    every word in block { word == 0 }
  }

  claim if succeeds {
    Books {
      ledger,
      piles: range_list(0, threads + 1).map(_ => Pile { first_epoch: 0, nodes: [] }),
      batches: range_list(0, threads).map(_ => List<Candidate>()),
      others: [],
    }.are_kept(result, ram, Garbage.new(threads))
  }

  table =
    slots.new_accounted(edit ram, SoloWords { block: 0 }, capacity, fields, threads, edit ledger)
  spec dealt = ram
  pool = with Solo = edit ram {
    Pool {
      slots: table,
      seats: Seats.new(_ => some(SoloWords { block: 1 }), threads),
      orphans: Orphans.new(_ => some(SoloWords { block: 2 }), capacity, threads),
      batch,
      handful: handful_for(threads),
    }
  }

  proof slots.other_blocks_are_apart(pool.slots, dealt, ram)
  pool
}

// These are the two steps of `Member.allocate` that change the table, for any stack that it picks.
fn allocate_from_stack(
  member: Member<SoloWords>,
  edit ram: SoloRam,
  stack: Size,
  birth: Epoch,
  values: [u64],
  books: ProofOnly<Books>,
) -> Handle? {
  proved require books.are_kept(member.pool, ram, member.garbage), stack < member.pool.slots.stacks
  claim if result is not none {
    Books { ..books, ledger: books.ledger.allocate(stack) }.are_kept(
      member.pool, ram, member.garbage,
    )
  }

  // A new node never gets the slot of one that's live or retired.
  claim every used: Handle {
    if result is some(node)
        and (books.ledger.has(used, :live) or books.ledger.has(used, :retired)) {
      member.pool.slots.index(node) != member.pool.slots.index(used)
    }
  }

  slots.pop_free_then_make_live_accounted(
    member.pool.slots,
    edit ram,
    stack,
    birth,
    values,
    proof_only(books.ledger),
  )
}

// The books tie each seat's span to its pile. So this and the next two cover the ways that a
// reader changes its span.
fn begin_reading_accounted(
  edit member: Member<SoloWords>,
  edit ram: SoloRam,
  books: ProofOnly<Books>,
) {
  proved require books.are_kept(member.pool, ram, member.garbage)
  claim books.are_kept(member.pool, ram, member.garbage)

  with Solo = edit ram { member.begin_reading() }
  proof slots.other_blocks_are_apart(member.pool.slots, old ram, ram)
}

fn protect_accounted(
  member: Member<SoloWords>,
  edit ram: SoloRam,
  first_epoch: Epoch,
  node: Handle,
  books: ProofOnly<Books>,
) {
  proved require books.are_kept(member.pool, ram, member.garbage)
  claim books.are_kept(member.pool, ram, member.garbage)

  pool = member.pool
  reader = Reader { slots: pool.slots, seats: pool.seats, seat: member.seat, first_epoch }
  with Solo = edit ram { _ = reader.protect(node) }
  prove ram.differs_only_in(old ram, pool.seats.words)
  prove seats.epoch_in(pool.seats, ram) == seats.epoch_in(pool.seats, old ram)

  // A span keeps its first epoch, and its last only grows, as far as the current one.
  prove every seat in 0..pool.seats.count {
    last = seats.last_epoch_at(pool.seats, old ram, seat)
    seats.span_at(pool.seats, ram, seat)?.first == seats.span_at(pool.seats, old ram, seat)?.first
      and last <= seats.last_epoch_at(pool.seats, ram, seat)
      and seats.last_epoch_at(pool.seats, ram, seat) <= max(last, seats.epoch_in(pool.seats, ram))
  }

  proof slots.other_blocks_are_apart(member.pool.slots, old ram, ram)
}

fn end_reading_accounted(
  edit member: Member<SoloWords>,
  edit ram: SoloRam,
  books: ProofOnly<Books>,
) {
  proved require books.are_kept(member.pool, ram, member.garbage)
  claim books.are_kept(member.pool, ram, member.garbage)

  with Solo = edit ram { member.end_reading(member.seat) }
  proof slots.other_blocks_are_apart(member.pool.slots, old ram, ram)
}

fn retire_alone(edit member: Member<SoloWords>, edit ram: SoloRam, node: Handle) {
  with Solo = edit ram { member.retire(node) }
}

fn retire_accounted(
  edit member: Member<SoloWords>,
  edit ram: SoloRam,
  node: Handle,
  edit books: ProofOnly<Books>,
) {
  spec retiree = retired_now(old member.pool, old ram, node)

  proved require books.are_kept(member.pool, ram, member.garbage), is_seated(member)
  claim same as retire_alone except [books]
  claim books.are_kept(member.pool, ram, member.garbage)

  // The member keeps nothing that another couldn't sweep.
  claim if is_empty(old member.garbage) { is_empty(member.garbage) }

  // Just a live node can be retired. Its handle is then stale, and no other comes back.
  claim succeeds == (old books).ledger.has(node, :live)
  claim if succeeds { books.ledger.is_stale(node) }
  claim books.ledger.keeps_stale((old books).ledger) and books.others == (old books).others

  // No slot is lost: the node, and each that was waiting, is now freed or waiting for a sweep.
  claim if succeeds { books.tracks(member.garbage, retiree) }
  claim every candidate: Candidate {
    if (old books).waiting(old member.garbage, candidate) > 0 {
      books.tracks(member.garbage, candidate)
    }
  }

  // No reader loses a node: none is freed while a span overlaps its lifetime, or while it's live.
  claim every candidate: Candidate {
    if ((old books).waiting(old member.garbage, candidate) > 0
          or (succeeds and candidate == retiree))
        and is_held_back(old member.pool, old ram, candidate) {
      books.waiting(member.garbage, candidate) == 1
    }
  }

  claim every other: Handle {
    other == node or books.ledger.has(other, :live) == (old books).ledger.has(other, :live)
  }

  is_first = end_life_then_add_to_batch_accounted(
    member.pool,
    edit ram,
    member.seat,
    node,
    proof_only(member.garbage),
    edit books,
  ) else fail Stale {}
  member.batch_size = if is_first { 1 } else { member.batch_size + 1 }
  member.retirements += 1
  proof same_spans_hold_the_same(member.pool, old ram, ram)
  if member.retirements >= member.pool.batch {
    ordinary_sweep_accounted(edit member, edit ram, edit books)
  }
}

// The node, with a lifetime that runs from its birth to the current epoch.
spec fn retired_now(pool: Pool<SoloWords>, ram: SoloRam, node: Handle) -> Candidate {
  birth = slots.birth_of(pool.slots, ram, pool.slots.index(node))
  Candidate { handle: node, lifetime: Span { first: birth, last: seats.epoch_in(pool.seats, ram) } }
}

spec fn Books.tracks(self, own: Garbage, candidate: Candidate) -> Bool {
  @waiting(own, candidate) == 1 or @ledger.has_recycled(candidate.handle)
}

fn end_life_then_add_to_batch_alone(
  pool: Pool<SoloWords>,
  edit ram: SoloRam,
  seat: Size,
  node: Handle,
) -> Bool? {
  with Solo = edit ram {
    retirement = try pool.end_life(node)
    pool.orphans.add_to_batch(pool.slots, seat, node, retirement)
  }
}

// Returns whether the seat's batch was empty, or none if the node wasn't live.
fn end_life_then_add_to_batch_accounted(
  pool: Pool<SoloWords>,
  edit ram: SoloRam,
  seat: Size,
  node: Handle,
  own: ProofOnly<Garbage>,
  edit books: ProofOnly<Books>,
) -> Bool? {
  spec before = old books
  spec retiree = retired_now(pool, old ram, node)

  proved require books.are_kept(pool, ram, own), seat < pool.seats.count
  claim same as end_life_then_add_to_batch_alone except [books]
  claim result
    == if before.ledger.has(node, :live) { some(before.batches[seat] == []) } else { none }
  claim books.are_kept(pool, ram, own) and keeps_spans(pool, old ram, ram)
  claim books.ledger == before.ledger.retire(node)
  claim books.piles == before.piles and books.others == before.others
  claim every candidate: Candidate {
    books.batched(candidate)
      == before.batched(candidate) + Int(result is not none and candidate == retiree)
  }

  if not slots.retire_accounted(pool.slots, edit ram, node, proof_only(books.ledger)) {
    return none
  }

  retirement = with Solo = edit ram { pool.seats.epoch() }
  spec stamped = ram
  proof listed_are_waiting(before)
  is_first = orphans.add_to_batch_accounted(
    pool.orphans,
    pool.slots,
    edit ram,
    seat,
    node,
    retirement,
    proof_only(retiree),
    proof_only(books.piles),
    proof_only(books.batches),
  )
  books = proof_only(
    Books {
      ..books,
      ledger: books.ledger.retire(node),
      batches: books.batches.with_item_at(seat, books.batches[seat] + [retiree]),
    }
  )

  proof slots.other_blocks_are_apart(pool.slots, stamped, ram)
  prove every candidate: Candidate {
    books.batched(candidate) == before.batched(candidate) + Int(candidate == retiree)
  }

  is_first
}

fn leave_alone(take member: Member<SoloWords>, edit ram: SoloRam) {
  with Solo = edit ram { member.leave() }
}

fn leave_accounted(
  take member: Member<SoloWords>,
  edit ram: SoloRam,
  edit books: ProofOnly<Books>,
) {
  proved require books.are_kept(member.pool, ram, member.garbage), is_seated(member)
  claim same as leave_alone except [books]
  claim books.are_kept(old member.pool, ram, Garbage.new(0))
  claim books.follow(old books)

  // Its batch is left empty. Each of its candidates, and each that was on a pile, is on a pile
  // if a span overlaps its lifetime, and freed if none does.
  claim books.batches == (old books).batches.with_item_at(old member.seat, [])
  claim every candidate: Candidate {
    if (old member.garbage).copies_of(candidate)
          + copies((old books).batches[old member.seat], candidate)
          + (old books).piled(candidate)
        > 0 {
      books.have_settled(old member.pool, old ram, candidate)
    }
  }

  ordinary_sweep_accounted(edit member, edit ram, edit books)
  vacate_accounted(member.pool, edit ram, member.seat, proof_only(member.garbage), books)
}

fn vacate_accounted(
  pool: Pool<SoloWords>,
  edit ram: SoloRam,
  seat: Size,
  emptied: ProofOnly<Garbage>,
  books: ProofOnly<Books>,
) {
  proved require books.are_kept(pool, ram, emptied)
  proved require is_empty(emptied)
  claim books.are_kept(pool, ram, Garbage.new(0))

  with Solo = edit ram { pool.seats.vacate(seat) }
  proof slots.other_blocks_are_apart(pool.slots, old ram, ram)
}
