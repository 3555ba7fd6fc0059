import cores
import ../memory { fake_words }

with memory

// Returns a candidate for each slot, each with a lifetime of its own.
fn candidates_in<M: Memory>(slots: Slots<M>) -> List<Candidate> {
  var candidates = List<Candidate>()
  while slots.pop_free(0) is some(handle) {
    birth = u64(candidates.size + 1)
    slots.make_live(handle, birth, [7])
    candidates.push(Candidate { handle, lifetime: Span { first: birth, last: birth * 10 } })
  }

  candidates
}

fn Orphans.adopted(self, slots: Slots<M>) -> List<Candidate> {
  var adopted = List<Candidate>()
  @adopt(slots, candidate => adopted.push(candidate))
  adopted
}

fn by_birth(candidates: [Candidate]) -> List<Candidate> {
  candidates.sorted_by(candidate => candidate.lifetime.first)
}

test "orphans are adopted once, with their lifetimes" {
  slots = Slots.new(fake_words, 3, 1, 1)
  orphans = Orphans.new(fake_words, 3)
  candidates = candidates_in(slots)
  split = each(0..4)
  orphans.leave(slots, candidates[..split])
  orphans.leave(slots, candidates[split..])
  expect by_birth(orphans.adopted(slots)) == candidates
  expect orphans.adopted(slots) == []
}

test "threads that leave and adopt at once neither lose an orphan nor share one" (_order: u64) {
  slots = Slots.new(fake_words, 6, 1, 1)
  orphans = Orphans.new(fake_words, 6)
  candidates = candidates_in(slots)
  adopted = simulate(only: [], () => cores.map([0, 2, 4], from => {
    orphans.leave(slots, candidates[from..from + 2])
    orphans.leave(slots, orphans.adopted(slots))
    orphans.adopted(slots)
  }))

  expect by_birth(adopted.flatten()) == candidates
}
