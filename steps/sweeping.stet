// The private steps of retiring and sweeping.
part of reclaim

// Stamps a node as retired and returns the last epoch of its lifetime, or none if it wasn't live.
fn Pool.end_life(self, node: Handle) -> Epoch? {
  if not @slots.retire(node) { return none }

  // The epoch is read after the stamp has changed. So it's no earlier than the first epoch of any
  // reader that saw the node as live.
  @seats.epoch()
}

// A stopped member keeps its handful, so it's small. But each handful means reading every seat, so
// it has a node for each, and enough more that the other costs hardly count.
fn handful_for(threads: Count) -> Count { threads + 256 }

// Settles the member's own batch, and the pile of every read that has ended. Returns how many slots
// it made free.
fn Member.ordinary_sweep(edit self) -> ignorable Int {
  // Readers that start from here on can't hold back these candidates.
  @advance_epoch()
  @retirements = 0
  @adopt_batch(@seat)
  @settle()
}

fn Member.advance_epoch(edit self) {
  @pool.seats.advance_epoch()
  @births = 0
}

fn Member.adopt_batch(edit self, seat: Size) {
  @pool.orphans.adopt_batch(@pool.slots, seat, orphan => @garbage.add(orphan))
}

// Frees each candidate in hand, or else piles it for a read that holds it back. It does the same
// for the piles of reads that have ended, and returns how many slots it made free.
//
// Its hands are empty after each turn, so it never has more than a batch and a handful.
fn Member.settle(edit self) -> Int {
  // What's in hand goes first, or a member that stalled here would keep a handful as well.
  var count = @free_unheld()
  loop {
    has_adopted_all = @adopt_handful()
    if not @garbage.loose.is_empty() { count += @free_unheld() }
    if @pile_held() and has_adopted_all { return count }
  }
}

// Adopts up to a handful of the nodes that were piled for reads that have since ended, and returns
// false if there may be more. The overflow comes last, since its nodes wait for those piles to
// be emptied.
fn Member.adopt_handful(edit self) -> Bool {
  var room: Size = @pool.handful
  for seat in 0..@garbage.spans.size {
    room -= @adopt_pile(seat, room)
    if room == 0 { return false }
  }

  @adopt_overflow(room) < room
}

fn Member.adopt_pile(edit self, seat: Size, limit: Size) -> Size {
  pool = @pool
  seen = @garbage.spans[seat]
  pool.orphans.adopt_pile(pool.slots, pool.seats, seat, seen, limit, orphan => @garbage.add(orphan))
}

fn Member.adopt_overflow(edit self, limit: Size) -> Size {
  @pool.orphans.adopt_overflow(@pool.slots, limit, orphan => @garbage.add(orphan))
}

// Frees the candidates in hand that no span overlaps, and returns how many slots that made free.
fn Member.free_unheld(edit self) -> Int {
  // Spans say nothing about a node that's retired after they're read, so they're read afresh.
  @read_spans()
  @garbage.judge()
  count = @pool.slots.push_free(@seat, @garbage.loose)
  @garbage.forget_loose()
  count
}

fn Member.read_spans(edit self) {
  for seat in 0..@garbage.spans.size { @garbage.set_span(seat, @pool.seats.span(seat)) }
}

// Piles the candidates that were kept for the reads that hold them back. Returns false if some had
// to go to the overflow.
fn Member.pile_held(edit self) -> Bool {
  var has_placed_all = true
  for seat in 0..@garbage.spans.size {
    holder = @garbage.spans[seat] else continue
    if not @pool.orphans.add_to_pile(@pool.slots, seat, holder.first, @garbage.held_by(seat)) {
      has_placed_all = false
    }

    @garbage.forget_held(seat)
  }

  has_placed_all
}
