// The law for allocating a group, for one thread. `allocate_group_accounted` states it, at the end.
part of reclaim

// The books are kept, except that the pending slots have been taken and not yet filled in.
spec fn Books.are_kept_except(
  self,
  member: Member<SoloWords>,
  ram: SoloRam,
  pending: [Handle],
) -> Bool {
  slots.is_accounted_except(member.pool.slots, ram, @ledger, pending)
    and @list_the_retired(member.pool, ram, member.garbage)
}

fn take_in_one_pass_alone(edit member: Member<SoloWords>, edit ram: SoloRam) -> Handle? {
  with Solo = edit ram { member.take_in_one_pass() }
}

// It sets `stack` to the one that the slot came from.
fn take_in_one_pass_accounted(
  edit member: Member<SoloWords>,
  edit ram: SoloRam,
  ledger: ProofOnly<Ledger>,
  pending: ProofOnly<List<Handle>>,
  edit stack: ProofOnly<Int>,
) -> Handle? {
  proved require slots.is_accounted_except(member.pool.slots, ram, ledger, pending)
  proved require is_seated(member), member.donor < member.pool.slots.stacks
  claim same as take_in_one_pass_alone except [stack]
  claim identical(member, Member { ..old member, donor: member.donor })
  claim member.donor < member.pool.slots.stacks
  claim slots.keeps_births(member.pool.slots, old ram, ram)

  // It takes the top slot of some stack, unless they're all empty.
  claim if result is some(node) {
    0 <= stack < ledger.stacks.size
      and ledger.stacks[stack].last() == node
      and slots.is_accounted_except(
        member.pool.slots,
        ram,
        ledger.allocate(stack),
        pending + [node],
      )
  } else {
    ledger.stacked_count() == 0
  }

  table = member.pool.slots
  stack = proof_only(member.seat)
  if slots.pop_free_accounted(table, edit ram, member.seat, ledger, pending) is some(own) {
    return own
  }

  for turn in 0..table.stacks {
    spec start = (old member).donor

    invariant member.donor
      == if start + turn < table.stacks { start + turn } else { start + turn - table.stacks }
    invariant every other, handles in ledger.stacks {
      if start <= other < start + turn or other < start + turn - table.stacks { handles.size == 0 }
    }

    stack = proof_only(member.donor)
    if slots.pop_free_accounted(table, edit ram, member.donor, ledger, pending) is some(spare) {
      return spare
    }

    member.donor = (member.donor + 1) % table.stacks
  }

  none
}

fn take_with_retries_alone(edit member: Member<SoloWords>, edit ram: SoloRam) -> Handle? {
  with Solo = edit ram { member.take_with_retries() }
}

fn take_all_or_none_alone(
  edit member: Member<SoloWords>,
  edit ram: SoloRam,
  count: Size,
) -> List<Handle>? {
  with Solo = edit ram { member.take_all_or_none(count) }
}

fn take_all_or_none_accounted(
  edit member: Member<SoloWords>,
  edit ram: SoloRam,
  count: Size,
  edit books: ProofOnly<Books>,
) -> List<Handle>? {
  spec before = old books

  proved require books.are_kept(member.pool, ram, member.garbage)
  proved require is_seated(member), member.donor < member.pool.slots.stacks
  proved require count <= books.ledger.stacked_count()
  claim same as take_all_or_none_alone except [books]
  claim identical(member, Member { ..old member, donor: member.donor })
  claim books == Books { ..before, ledger: books.ledger }
  claim result is some(nodes)
    and nodes.size == count
    and slots.takes_just(before.ledger, books.ledger, nodes)
    and books.are_kept_except(member, ram, nodes)

  var taken = List<Handle>()
  var ledger: ProofOnly<Ledger> = proof_only(books.ledger), stack: ProofOnly<Int> = proof_only(0)
  for done in 0..count {
    invariant member.donor < member.pool.slots.stacks, taken.size == done
    invariant slots.keeps_births(member.pool.slots, old ram, ram)
    invariant slots.is_accounted_except(member.pool.slots, ram, ledger, taken)
    invariant slots.takes_just(before.ledger, ledger, taken)

    found = take_in_one_pass_accounted(edit member, edit ram, ledger, proof_only(taken), edit stack)

    // With one thread, the slots that were counted are all still there.
    prove found is not none
    slot = (found else take_with_retries_alone(edit member, edit ram)) else {
      with Solo = edit ram {
        for unused in taken { member.pool.slots.put_back(member.seat, unused) }
      }

      return none
    }

    proof slots.takes_one_more(before.ledger, ledger, taken, stack)
    ledger = proof_only(ledger.allocate(stack))
    taken.push(slot)
  }

  books = proof_only(Books { ..books, ledger })
  taken
}

fn take_sweeping_if_short_alone(
  edit member: Member<SoloWords>,
  edit ram: SoloRam,
  count: Size,
) -> List<Handle>? {
  with Solo = edit ram { member.take_sweeping_if_short(count) }
}

// `swept` is the books after its full sweep, or as they were if it makes none.
fn take_sweeping_if_short_accounted(
  edit member: Member<SoloWords>,
  edit ram: SoloRam,
  count: Size,
  edit books: ProofOnly<Books>,
  edit swept: ProofOnly<Books>,
) -> List<Handle>? {
  spec before = old books

  proved require books.are_kept(member.pool, ram, member.garbage)
  proved require is_seated(member), member.donor < member.pool.slots.stacks
  claim same as take_sweeping_if_short_alone except [books, swept]
  claim identical(member.pool, old member.pool)
  claim books == Books { ..swept, ledger: books.ledger } and swept.follow(before)
  claim if count <= before.ledger.stacked_count() { swept == before }
  claim swept.ledger.is_balanced()
  claim (result is none) == (count > swept.ledger.stacked_count())
  claim if result is some(nodes) {
    nodes.size == count
      and slots.takes_just(swept.ledger, books.ledger, nodes)
      and books.are_kept_except(member, ram, nodes)
  } else {
    books == swept
      and books.are_kept(member.pool, ram, member.garbage)
      and if before.others == [] { books.retain_only_held(member.pool, ram) }
  }

  table = member.pool.slots
  if count > table.capacity {
    _ = full_sweep_accounted(edit member, edit ram, edit books)
    swept = books
    return none
  }

  swept = books
  if slots.may_have_free_accounted(
    table,
    edit ram,
    count,
    member.seat,
    member.donor,
    proof_only(books.ledger),
  ) and take_all_or_none_accounted(edit member, edit ram, count, edit books) is some(found) {
    return found
  }

  _ = full_sweep_accounted(edit member, edit ram, edit books)
  swept = books
  pushes = push_count_alone(table, edit ram)
  if not slots.may_have_free_accounted(
    table,
    edit ram,
    count,
    member.seat,
    member.donor,
    proof_only(books.ledger),
  ) and push_count_alone(table, edit ram) == pushes {
    return none
  }

  take_all_or_none_accounted(edit member, edit ram, count, edit books)
}

fn push_count_alone(table: Slots<SoloWords>, edit ram: SoloRam) -> u64 {
  claim ram == old ram

  with Solo = edit ram { table.push_count() }
}

fn make_node_alone(edit member: Member<SoloWords>, edit ram: SoloRam, node: Handle, values: [u64]) {
  with Solo = edit ram { member.make_node(node, values) }
}

fn make_node_accounted(
  edit member: Member<SoloWords>,
  edit ram: SoloRam,
  node: Handle,
  values: [u64],
  books: ProofOnly<Books>,
  rest: ProofOnly<List<Handle>>,
) {
  proved require books.are_kept_except(member, ram, [node] + rest), books.ledger.has(node, :live)
  claim same as make_node_alone
  claim identical(member.pool, old member.pool) and books.are_kept_except(member, ram, rest)
  claim slots.fills_just(member.pool.slots, old ram, ram, node, values)

  pool = member.pool
  birth = with Solo = edit ram { pool.seats.epoch() }
  slots.make_live_accounted(
    pool.slots,
    edit ram,
    node,
    birth,
    values,
    proof_only(books.ledger),
    rest,
  )
  spec filled = ram
  prove books.list_the_retired(pool, ram, member.garbage)
  member.births += 1
  if member.births == pool.batch {
    with Solo = edit ram { member.advance_epoch() }
    proof slots.other_blocks_are_apart(pool.slots, filled, ram)
  }
}

fn allocate_group_alone(
  edit member: Member<SoloWords>,
  edit ram: SoloRam,
  group: [List<u64>],
) -> List<Handle> {
  with Solo = edit ram { member.allocate_group(group) }
}

// This is the whole call. `swept` is as in `take_sweeping_if_short_accounted`.
fn allocate_group_accounted(
  edit member: Member<SoloWords>,
  edit ram: SoloRam,
  group: [List<u64>],
  edit books: ProofOnly<Books>,
  edit swept: ProofOnly<Books>,
) -> List<Handle> {
  spec before = old books

  proved require books.are_kept(member.pool, ram, member.garbage)
  proved require is_seated(member), member.donor < member.pool.slots.stacks
  claim same as allocate_group_alone except [books, swept]
  claim books.are_kept(member.pool, ram, member.garbage)

  // Nothing is swept if enough slots are free. A sweep leaves the live and the free ones alone.
  claim if group.size <= before.ledger.stacked_count() { swept == before }
  claim swept.follow(before) and books == Books { ..swept, ledger: books.ledger }

  // It makes all of its nodes, each in a slot that was free and with its own values, or none.
  claim if succeeds {
    result.size == group.size
      and slots.takes_just(swept.ledger, books.ledger, result)
      and every at, node in result { slots.holds(member.pool.slots, ram, node, group[at]) }
  } else {
    books == swept
  }

  // It fails only if too few slots are free, and no sweep could free another.
  claim fails == (group.size > swept.ledger.stacked_count())
  claim if fails and before.others == [] { books.retain_only_held(member.pool, ram) }

  nodes = take_sweeping_if_short_accounted(
    edit member,
    edit ram,
    group.size,
    edit books,
    edit swept,
  ) else fail Full {}
  for at, node in nodes {
    invariant books.are_kept_except(member, ram, nodes[at..])
    invariant every done in 0..at {
      slots.holds(member.pool.slots, ram, nodes[done], group[done])
    }

    make_node_accounted(edit member, edit ram, node, group[at], books, proof_only(nodes[at + 1..]))
  }

  nodes
}
