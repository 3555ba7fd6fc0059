// Decides which of the nodes in one sweep's hands can be freed. Nothing here touches shared memory.
import ./handle { Handle }

pub type Epoch = u64

// The epochs from first to last, including both.
pub data Span { first: Epoch, last: Epoch }

pub fn Span.overlaps(self, other: Span) -> Bool { @first <= other.last and other.first <= @last }
fn Span.covers(self, other: Span) -> Bool { @first <= other.first and other.last <= @last }

// A retired node, whose lifetime runs from its birth to its retirement.
pub data Candidate { handle: Handle, lifetime: Span }

// The candidates that one reader's span overlapped at the last sweep.
type Pin { span: Span? = none, held: List<Candidate> = [] }
  claim every candidate in @held { holds_back(@span, candidate) }

// A candidate that survives a sweep is filed under a reader that holds it back, ready for that
// read's pile. Meanwhile it isn't looked at again unless that reader moves on.
pub type Garbage { unswept: List<Candidate>, pins: List<Pin> }

pub fn Garbage.new(readers: Size) -> Garbage {
  claim every candidate: Candidate { result.copies_of(candidate) == 0 }

  Garbage { unswept: [], pins: List.filled(readers, Pin {}) }
}

pub fn Garbage.add(edit self, candidate: Candidate) {
  claim every other: Candidate {
    @copies_of(other) == (old self).copies_of(other) + Int(other == candidate)
  }

  @unswept.push(candidate)
}

pub fn Garbage.unswept_count(self) -> Size { @unswept.size }

// The candidates that the last sweep filed under this reader.
pub fn Garbage.held_by(self, reader: Size) -> [Candidate] {
  claim result == @filed_under(reader)
  claim every candidate: Candidate { copies(result, candidate) <= @copies_of(candidate) }

  @pins[reader].held
}

// Drops those candidates, once they've been piled.
pub fn Garbage.forget(edit self, reader: Size) {
  claim every candidate: Candidate {
    @copies_of(candidate)
      == (old self).copies_of(candidate) - copies((old self).filed_under(reader), candidate)
  }

  @pins[reader].held.clear()
}

// Moves the candidates that overlap no span to `freed`, which starts empty. Each reader has its own
// place in `spans`, which is none while it isn't reading.
pub fn Garbage.sweep(edit self, spans: [Span?], edit freed: List<Candidate>) {
  require spans.size == @pins.size, freed.is_empty()

  // Exactly the candidates that overlap no span are freed, and the rest stay. None is lost, and
  // none is freed twice.
  claim every candidate: Candidate {
    had = (old self).copies_of(candidate)
    if any span in spans { holds_back(span, candidate) } {
      @copies_of(candidate) == had and copies(freed, candidate) == 0
    } else {
      @copies_of(candidate) == 0 and copies(freed, candidate) == had
    }
  }

  // No reader has touched an epoch in which a freed node was alive.
  claim every candidate in freed {
    every span in spans {
      every epoch: Epoch {
        not (span is some(touched)
          and includes(touched, epoch)
          and includes(candidate.lifetime, epoch))
      }
    }
  }

  claim @is_filed_by(spans)

  for reader in 0..spans.size {
    invariant @pins.size == spans.size

    @pins[reader].move_to(spans[reader], edit @unswept)
  }

  for reader in 0..spans.size {
    invariant every other in 0..spans.size { @pins[other].span == spans[other] }
    invariant every candidate in @unswept {
      every done in 0..reader { not holds_back(spans[done], candidate) }
    }

    invariant every candidate: Candidate {
      @copies_of(candidate) == (old self).copies_of(candidate)
    }

    @pins[reader].hold_overlapping(edit @unswept)
  }

  freed.extend(@unswept)
  @unswept.clear()
}

// Follows the reader to its current span. Unless that covers the old one, the candidates that it
// held have to be judged again.
fn Pin.move_to(edit self, span: Span?, edit unswept: List<Candidate>) {
  claim @span == span
  claim every candidate: Candidate {
    copies(@held, candidate) + copies(unswept, candidate)
      == copies(old @held, candidate) + copies(old unswept, candidate)
  }

  if not (span is some(current) and @span is some(previous) and current.covers(previous)) {
    unswept.extend(@held)
    @held.clear()
  }

  @span = span
}

fn Pin.hold_overlapping(edit self, edit unswept: List<Candidate>) {
  claim @span == old @span
  claim every candidate in unswept {
    (old unswept).has(candidate) and not holds_back(@span, candidate)
  }

  claim every candidate: Candidate {
    copies(@held, candidate) + copies(unswept, candidate)
      == copies(old @held, candidate) + copies(old unswept, candidate)
  }

  span = @span else return
  for candidate in unswept {
    if span.overlaps(candidate.lifetime) { @held.push(candidate) }
  }

  unswept.retain(candidate => not span.overlaps(candidate.lifetime))
}

// The claims above are written in these terms, which are never compiled.

spec fn includes(span: Span, epoch: Epoch) -> Bool { span.first <= epoch <= span.last }

// A reader holds a node back unless it began after the node's retirement, or stopped short of its
// birth.
pub spec fn holds_back(span: Span?, candidate: Candidate) -> Bool {
  span is some(touched)
    and not (touched.first > candidate.lifetime.last or touched.last < candidate.lifetime.first)
}

pub spec fn copies(candidates: [Candidate], wanted: Candidate) -> Int {
  candidates.count(candidate => candidate == wanted)
}

pub spec fn Garbage.filed_under(self, reader: Int) -> List<Candidate> {
  if 0 <= reader < @pins.size { @pins[reader].held } else { [] }
}

// Each candidate is filed under a reader whose span holds it back.
pub spec fn Garbage.is_filed_by(self, spans: [Span?]) -> Bool {
  @unswept == [] and @pins.size == spans.size and every reader, pin in @pins {
    every candidate in pin.held { holds_back(spans[reader], candidate) }
  }
}

pub spec fn Garbage.copies_of(self, wanted: Candidate) -> Int {
  claim result >= 0

  copies(@unswept, wanted) + @pins.sum(pin => copies(pin.held, wanted))
}
