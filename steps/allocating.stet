// The private steps of allocating, which take free slots and make nodes in them.
part of reclaim

// Takes a free slot, looking at its own stack and then once at each in turn. It takes from others
// so that a sleeping thread can't hoard free slots.
fn Member.take_in_one_pass(edit self) -> Handle? {
  if @pool.slots.pop_free(@seat) is some(own) { return own }
  for _ in 0..@pool.slots.stacks {
    if @pool.slots.pop_free(@donor) is some(spare) { return spare }
    @donor = (@donor + 1) % @pool.slots.stacks
  }

  none
}

// While one pass goes round, other threads may use up the stacks ahead of it and refill those
// behind. So it only gives up after a pass during which no push of free slots finished.
fn Member.take_with_retries(edit self) -> Handle? {
  loop {
    pushes = @pool.slots.push_count()
    if @take_in_one_pass() is some(found) { return found }
    if @pool.slots.push_count() == pushes { return none }
  }
}

// Takes `count` free slots or none, and makes a full sweep if there seem to be too few.
//
// It counts before it takes, since slots that it can't use would be kept from other threads for a
// while, and would each lose a generation by being put back. It counts in the order that it takes,
// so it doesn't go back over the stacks that it has emptied.
fn Member.take_sweeping_if_short(edit self, count: Size) -> List<Handle>? {
  // Counting may be too hopeful while others work, and this group must never take a slot.
  if count > @pool.slots.capacity {
    @full_sweep()
    return none
  }

  if @pool.slots.may_have_free(count, @seat, @donor) and @take_all_or_none(count) is some(found) {
    return found
  }

  @full_sweep()

  // If slots are pushed during the count, it may miss some that moved between stacks.
  pushes = @pool.slots.push_count()
  if not @pool.slots.may_have_free(count, @seat, @donor) and @pool.slots.push_count() == pushes {
    return none
  }

  @take_all_or_none(count)
}

fn Member.take_all_or_none(edit self, count: Size) -> List<Handle>? {
  var taken = List<Handle>()
  for _ in 0..count {
    // Retrying begins by reading every stack's count of pushes, which a slot seldom needs.
    slot = (@take_in_one_pass() else @take_with_retries()) else {
      for unused in taken { @pool.slots.put_back(@seat, unused) }
      return none
    }

    taken.push(slot)
  }

  taken
}

inline fn Member.make_node(edit self, node: Handle, values: [u64]) {
  @pool.slots.make_live(node, @pool.seats.epoch(), values)
  @births += 1
  if @births == @pool.batch { @advance_epoch() }
}
