// The law that ties a reader's span to a node's lifetime, for one thread.
part of reclaim

// Protects a node and then retires it, on any contents of memory. Returns none if the reader or the
// node is from a later epoch than the pool's, or if the node isn't live.
fn protect_then_retire(
  pool: Pool<SoloWords>,
  edit ram: SoloRam,
  seat: Size,
  node: Handle,
  is_retired_later: Bool,
) -> Bool? {
  require pool.slots.words.block != pool.seats.words.block

  // A live node can be protected, and its lifetime then overlaps its reader's span.
  claim result != false

  with Solo = edit ram {
    opened = try pool.seats.span(seat)
    birth = try pool.slots.birth_if_live(node)
    if opened.first > opened.last or max(opened.last, birth) > pool.seats.epoch() { return none }

    reader = Reader { slots: pool.slots, seats: pool.seats, seat, first_epoch: opened.first }
    if reader.protect(node) is none { return false }
    if is_retired_later { pool.seats.advance_epoch() }
    retirement = pool.end_life(node) else return false
    lifetime = Span { first: pool.slots.birth(node), last: retirement }
    pool.seats.span(seat) is some(span)
      and lifetime == Span { first: birth, last: pool.seats.epoch() }
      and max(span.first, lifetime.first) <= min(span.last, lifetime.last)
  }
}

// Returns whether `protect` accepted the handle exactly if its node was live.
fn protect_any_handle(
  pool: Pool<SoloWords>,
  edit ram: SoloRam,
  seat: Size,
  first_epoch: Epoch,
  node: Handle,
) -> Bool {
  require pool.slots.words.block != pool.seats.words.block
  claim result

  reader = Reader { slots: pool.slots, seats: pool.seats, seat, first_epoch }
  with Solo = edit ram {
    pool.slots.is_live(node) == (reader.protect(node) is not none)
  }
}

// Returns whether a new span is just the current epoch, as `protect_then_retire` needs. Real epochs
// start at 1.
fn open_any_span(seats: Seats<SoloWords>, edit ram: SoloRam, seat: Size) -> Bool {
  claim result

  with Solo = edit ram {
    now = seats.epoch()
    now == 0
      or (seats.open_span(seat) == now and seats.span(seat) == Span { first: now, last: now })
  }
}
