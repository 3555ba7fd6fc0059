// The retired nodes that departed threads have left behind, on a stack until another adopts them.
import ../memory { Memory, line_words }
import ./garbage { Candidate, Garbage, Span, copies }
import ./handle { Handle }
import ./proofs/solo { Solo, SoloRam, SoloWords }
import ./slots { Slots, birth_of, other_blocks_are_apart }

part proofs/adoption

// The top of the stack has the first line to itself.
const top_word = 0

// A slot's words. A reader may still be using an orphan's fields, so they can't hold these.
const next_word = 0
const retirement_word = 1
const slot_words = 2

pub type Orphans<M: Memory> { pub readonly words: M }

pub fn Orphans.new(make: fn(Size) -> M?, capacity: Size) -> Orphans<M> {
  Orphans { words: memory.reserve(make, line_words, capacity, slot_words) }
}

fn start(index: u32) -> Int { line_words + Int(index) * slot_words }

// Chains the candidates together, and pushes them in one step.
pub fn Orphans.leave(self, slots: Slots<M>, candidates: [Candidate]) {
  bottom = candidates.first() else return
  var top: u64 = 0
  for candidate in candidates {
    @record(slots, candidate, top)
    top = candidate.handle.bits
  }

  memory.push_chain(@words, top_word, top, start(slots.index(bottom.handle)) + next_word)
}

// Takes the whole stack in one step, and passes each of its candidates to `keep`.
pub fn Orphans.adopt(self, slots: Slots<M>, keep: fn(Candidate)) {
  var link = @words.get(top_word)
  while link != 0 and not @words.compare_swap(top_word, link, 0) { link = @words.get(top_word) }

  while Handle.from_link(link) is some(handle) {
    (orphan, next) = @recall(slots, handle)
    link = next
    keep(orphan)
  }
}

fn Orphans.record(self, slots: Slots<M>, candidate: Candidate, next: u64) {
  at = start(slots.index(candidate.handle))
  @words.set_soon(at + next_word, next)
  @words.set_soon(at + retirement_word, candidate.lifetime.last)
}

// Returns the candidate and the link that were recorded for this handle.
fn Orphans.recall(self, slots: Slots<M>, handle: Handle) -> (Candidate, u64) {
  at = start(slots.index(handle))
  lifetime = Span { first: slots.birth(handle), last: @words.get(at + retirement_word) }
  (Candidate { handle, lifetime }, @words.get(at + next_word))
}
