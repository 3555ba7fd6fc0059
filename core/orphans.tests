import cores
import sim
import ../memory { fake_words }
import ../tests/pacing { Pace, Steady, paced_words }

with memory

// Returns a candidate for each slot, each with a lifetime of its own.
fn candidates_in<M: Memory>(slots: Slots<M>) -> List<Candidate> {
  var candidates = List<Candidate>()
  while slots.pop_free(0) is some(handle) {
    birth = u64(candidates.size + 1)
    slots.make_live(handle, birth, [7])
    candidates.push(Candidate { handle, lifetime: Span { first: birth, last: birth * 10 } })
  }

  candidates
}

// The same, once they've been through a batch, as any on a pile have.
fn Orphans.swept_from(self, slots: Slots<M>) -> List<Candidate> {
  candidates = candidates_in(slots)
  for candidate in candidates { @add(slots, 0, candidate) }
  expect by_birth(@adopted_batch(slots, 0)) == candidates
  candidates
}

fn Orphans.adopted_pile(
  self,
  slots: Slots<M>,
  seats: Seats<M>,
  seat: Size,
  limit: Size = 100,
) -> List<Candidate> {
  var adopted = List<Candidate>()
  count = @adopt_pile(slots, seats, seat, seats.span(seat), limit, orphan => adopted.push(orphan))
  expect count == adopted.size and count <= limit
  adopted
}

fn Orphans.adopted_overflow(self, slots: Slots<M>, limit: Size = 100) -> List<Candidate> {
  var adopted = List<Candidate>()
  count = @adopt_overflow(slots, limit, orphan => adopted.push(orphan))
  expect count == adopted.size and count <= limit
  adopted
}

fn Orphans.add(self, slots: Slots<M>, seat: Size, candidate: Candidate) -> ignorable Bool {
  @add_to_batch(slots, seat, candidate.handle, candidate.lifetime.last)
}

fn Orphans.adopted_batch(self, slots: Slots<M>, seat: Size) -> List<Candidate> {
  var adopted = List<Candidate>()
  @adopt_batch(slots, seat, candidate => adopted.push(candidate))
  adopted
}

fn by_birth(candidates: [Candidate]) -> List<Candidate> {
  candidates.sorted_by(candidate => candidate.lifetime.first)
}

test "orphans are adopted once, with their lifetimes, when their read has ended" {
  slots = Slots.new(fake_words, 3, 1, 1)
  seats = Seats.new(fake_words, 2)
  orphans = Orphans.new(fake_words, 3, 2)
  candidates = orphans.swept_from(slots)
  split = each(0..4)
  first_epoch = seats.open_span(1)
  expect orphans.add_to_pile(slots, 1, first_epoch, candidates[..split])
  seats.advance_epoch()
  seats.widen_span(1)
  expect orphans.add_to_pile(slots, 1, first_epoch, candidates[split..])
  expect orphans.adopted_pile(slots, seats, 1) == []

  seats.close_span(1)
  if each(false, true) { seats.open_span(1) }
  expect orphans.adopted_pile(slots, seats, 0) == []
  expect by_birth(orphans.adopted_pile(slots, seats, 1)) == candidates
  expect orphans.adopted_pile(slots, seats, 1) == []
}

test "the orphans of two reads don't share a pile" {
  slots = Slots.new(fake_words, 3, 1, 1)
  orphans = Orphans.new(fake_words, 3, 1)
  candidates = orphans.swept_from(slots)
  expect orphans.add_to_pile(slots, 0, 2, candidates[..1])
  expect not orphans.add_to_pile(slots, 0, each(1, 3), candidates[1..])
  seats = Seats.new(fake_words, 1)
  expect orphans.adopted_pile(slots, seats, 0) == candidates[..1]
  expect by_birth(orphans.adopted_overflow(slots)) == candidates[1..]
}

test "what an adoption passes over stays on the pile, and is still its read's" {
  slots = Slots.new(fake_words, 4, 1, 1)
  seats = Seats.new(fake_words, 1)
  orphans = Orphans.new(fake_words, 4, 1)
  candidates = orphans.swept_from(slots)
  limit = each(0..4)
  expect orphans.add_to_pile(slots, 0, 1, candidates)
  taken = orphans.adopted_pile(slots, seats, 0, limit)
  expect taken.size == limit
  expect orphans.add_to_pile(slots, 0, 2, taken) == taken.is_empty()
  expect by_birth(orphans.adopted_pile(slots, seats, 0) + orphans.adopted_overflow(slots))
    == candidates
}

// The other thread takes the top node, piles it for any read at either seat, and does no more.
test "wherever an adoption stalls, it passes over no node of a read that has ended"
    with Pace = Steady {} {
  slots = Slots.new(paced_words, 3, 1, 1)
  seats = Seats.new(paced_words, 2)
  orphans = Orphans.new(paced_words, 3, 2)
  expect orphans.add_to_pile(slots, 0, 1, orphans.swept_from(slots))
  seats.advance_epoch()
  seats.open_span(0)
  (stall_at, seat, first_epoch) = (each(1..16), each(0, 1), u64(each(1, 2, 3)))
  counts = cores.map(
    [0, 1],
    thread => with Pace = Steady { stall_at: if thread == 0 { stall_at } else { none } } {
      if thread == 0 { return orphans.adopted_pile(slots, seats, 0).size }

      sim.sleep(10m)
      taken = orphans.adopted_pile(slots, seats, 0, 1)
      _ = orphans.add_to_pile(slots, seat, first_epoch, taken)
      taken.size
    },
  )

  expect counts[0] >= 3 - counts[1] and orphans.adopted_pile(slots, seats, 0) == []
}

// The same node keeps coming back to the top, with others under it.
test "threads that adopt a few orphans and pile them again neither lose nor share one" (
  _order: u64,
) {
  slots = Slots.new(fake_words, 4, 1, 1)
  seats = Seats.new(fake_words, 1)
  orphans = Orphans.new(fake_words, 4, 1)
  candidates = orphans.swept_from(slots)
  expect orphans.add_to_pile(slots, 0, 1, candidates)
  simulate(only: [], () => cores.each(3, thread => {
    for turn in 0..6 {
      taken = orphans.adopted_pile(slots, seats, 0, 1 + thread) + orphans.adopted_overflow(slots, 1)
      _ = orphans.add_to_pile(slots, 0, if turn == 2 * thread { 2 } else { 1 }, taken)
    }
  }))

  expect by_birth(orphans.adopted_pile(slots, seats, 0) + orphans.adopted_overflow(slots))
    == candidates
}

test "threads that pile and adopt at once neither lose an orphan nor share one" (_order: u64) {
  slots = Slots.new(fake_words, 6, 1, 1)
  seats = Seats.new(fake_words, 1)
  orphans = Orphans.new(fake_words, 6, 1)
  candidates = orphans.swept_from(slots)
  adopted = simulate(only: [], () => cores.map([0, 2, 4], from => {
    expect orphans.add_to_pile(slots, 0, 1, candidates[from..from + 2])
    expect orphans.add_to_pile(slots, 0, 1, orphans.adopted_pile(slots, seats, 0))
    orphans.adopted_pile(slots, seats, 0)
  }))

  expect by_birth(adopted.flatten()) == candidates
}

test "a batch is adopted once, with its lifetimes, and apart from every other stack" {
  slots = Slots.new(fake_words, 4, 1, 1)
  orphans = Orphans.new(fake_words, 4, 2)
  candidates = orphans.swept_from(slots)
  expect orphans.add(slots, 1, candidates[0]) and not orphans.add(slots, 1, candidates[1])
  expect orphans.add(slots, 0, candidates[2]) and orphans.add_to_pile(slots, 1, 1, candidates[3..])
  expect by_birth(orphans.adopted_batch(slots, 1)) == candidates[..2]
  expect not orphans.has_batch(1) and orphans.adopted_batch(slots, 1) == []
  expect orphans.has_batch(0) and orphans.adopted_batch(slots, 0) == candidates[2..3]
  expect orphans.adopted_pile(slots, Seats.new(fake_words, 2), 1) == candidates[3..]
}

test "threads that adopt a batch as it grows neither lose a node nor share one" (_order: u64) {
  slots = Slots.new(fake_words, 6, 1, 1)
  orphans = Orphans.new(fake_words, 6, 1)
  candidates = candidates_in(slots)
  adopted = simulate(only: [], () => cores.map([0, 1, 2], thread => {
    if thread == 0 {
      for candidate in candidates { orphans.add(slots, 0, candidate) }
    }

    orphans.adopted_batch(slots, 0) + orphans.adopted_batch(slots, 0)
  }))

  expect by_birth(adopted.flatten()) == candidates
}
