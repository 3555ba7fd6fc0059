// Decides which of the nodes in one sweep's hands can be freed. Nothing here touches shared memory.
import ./handle { Handle }

pub type Epoch = u64

// The epochs from first to last, including both.
pub data Span { first: Epoch, last: Epoch }

pub fn Span.overlaps(self, other: Span) -> Bool { @first <= other.last and other.first <= @last }

// A retired node, whose lifetime runs from its birth to its retirement.
pub data Candidate { handle: Handle, lifetime: Span }

// A sweep's scratch space: the candidates in its hands, and the spans that it judges them by. It
// has no candidate between sweeps, and is only kept so that its lists needn't be made again.
pub type Garbage {
  pub readonly spans: List<Span?>,      // Each seat's, or none if it wasn't reading.
  held: List<List<Candidate>>,          // Filed under a seat whose span holds them back.
  pub readonly loose: List<Candidate>,  // Not judged yet, or else judged and held back by no span.
}
  claim @held.size == @spans.size

pub fn Garbage.new(seats: Size) -> Garbage {
  claim every candidate: Candidate { result.copies_of(candidate) == 0 }

  Garbage { spans: List.filled(seats, none), held: List.filled(seats, []), loose: [] }
}

pub fn Garbage.add(edit self, candidate: Candidate) {
  claim @spans == old @spans
  claim every other: Candidate {
    @copies_of(other) == (old self).copies_of(other) + Int(other == candidate)
  }

  @loose.push(candidate)
}

pub fn Garbage.set_span(edit self, seat: Size, span: Span?) { @spans[seat] = span }

// Files each candidate under a seat whose span overlaps it, and leaves the rest loose, to be freed.
pub fn Garbage.judge(edit self) {
  claim @spans == old @spans and @is_filed()

  // Exactly the candidates that overlap no span are loose, and the rest are filed. None is lost,
  // and none is there twice.
  claim every candidate: Candidate {
    had = (old self).copies_of(candidate)
    is_held = any span in @spans { holds_back(span, candidate) }
    @copies_of(candidate) == had and copies(@loose, candidate) == if is_held { 0 } else { had }
  }

  // No reader has touched an epoch in which a loose node was alive.
  claim every candidate in @loose {
    every span in @spans {
      every epoch: Epoch {
        not (span is some(touched)
          and includes(touched, epoch)
          and includes(candidate.lifetime, epoch))
      }
    }
  }

  // A sweep judges its batch again along with its first handful, and a read may have ended since.
  for seat in 0..@spans.size {
    invariant @held.size == @spans.size
    invariant every done in 0..seat {
      every candidate in @held[done] { holds_back(@spans[done], candidate) }
    }

    invariant every candidate: Candidate {
      @copies_of(candidate) == (old self).copies_of(candidate)
    }

    release(@spans[seat], edit @held[seat], edit @loose)
  }

  for seat in 0..@spans.size {
    invariant @is_filed()
    invariant every candidate in @loose {
      every done in 0..seat { not holds_back(@spans[done], candidate) }
    }

    invariant every candidate: Candidate {
      @copies_of(candidate) == (old self).copies_of(candidate)
    }

    hold(@spans[seat], edit @held[seat], edit @loose)
  }
}

fn is_held_by(span: Span?, candidate: Candidate) -> Bool {
  span is some(touched) and touched.overlaps(candidate.lifetime)
}

// Moves the candidates that the span doesn't overlap from `held` to `loose`.
fn release(span: Span?, edit held: List<Candidate>, edit loose: List<Candidate>) {
  claim every candidate in held { holds_back(span, candidate) }
  claim every candidate: Candidate {
    copies(held, candidate) + copies(loose, candidate)
      == copies(old held, candidate) + copies(old loose, candidate)
  }

  for candidate in held {
    if not is_held_by(span, candidate) { loose.push(candidate) }
  }

  held.retain(candidate => is_held_by(span, candidate))
}

// Moves the candidates that the span overlaps from `loose` to `held`.
fn hold(span: Span?, edit held: List<Candidate>, edit loose: List<Candidate>) {
  claim every candidate in held { (old held).has(candidate) or holds_back(span, candidate) }
  claim every candidate in loose {
    (old loose).has(candidate) and not holds_back(span, candidate)
  }

  claim every candidate: Candidate {
    copies(held, candidate) + copies(loose, candidate)
      == copies(old held, candidate) + copies(old loose, candidate)
  }

  touched = span else return
  for candidate in loose {
    if touched.overlaps(candidate.lifetime) { held.push(candidate) }
  }

  loose.retain(candidate => not touched.overlaps(candidate.lifetime))
}

// Drops the loose candidates, once they've been freed.
pub fn Garbage.forget_loose(edit self) {
  claim @spans == old @spans and @loose == []
  claim every candidate: Candidate {
    @copies_of(candidate) == (old self).copies_of(candidate) - copies(old @loose, candidate)
  }

  @loose.clear()
}

// The candidates that are filed under this seat.
pub fn Garbage.held_by(self, seat: Size) -> [Candidate] {
  claim result == @filed_under(seat)
  claim every candidate: Candidate { copies(result, candidate) <= @copies_of(candidate) }

  @held[seat]
}

// Drops those candidates, once they've been piled.
pub fn Garbage.forget_held(edit self, seat: Size) {
  claim every candidate: Candidate {
    @copies_of(candidate)
      == (old self).copies_of(candidate) - copies((old self).filed_under(seat), candidate)
  }

  @held[seat].clear()
}

// The claims above are written in these terms, which are never compiled.

spec fn includes(span: Span, epoch: Epoch) -> Bool { span.first <= epoch <= span.last }

// A reader holds a node back unless it began after the node's retirement, or stopped short of its
// birth.
pub spec fn holds_back(span: Span?, candidate: Candidate) -> Bool {
  span is some(touched)
    and not (touched.first > candidate.lifetime.last or touched.last < candidate.lifetime.first)
}

pub spec fn copies(candidates: [Candidate], wanted: Candidate) -> Int {
  candidates.count(candidate => candidate == wanted)
}

pub spec fn Garbage.filed_under(self, seat: Int) -> List<Candidate> {
  if 0 <= seat < @held.size { @held[seat] } else { [] }
}

// Each candidate that's filed is under a seat whose span holds it back.
pub spec fn Garbage.is_filed(self) -> Bool {
  @held.size == @spans.size and every seat, candidates in @held {
    every candidate in candidates { holds_back(@spans[seat], candidate) }
  }
}

pub spec fn Garbage.copies_of(self, wanted: Candidate) -> Int {
  claim result >= 0

  copies(@loose, wanted) + @held.sum(candidates => copies(candidates, wanted))
}
