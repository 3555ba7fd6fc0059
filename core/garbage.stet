// Decides which of one thread's retired nodes can be freed. Nothing here touches shared memory.
import ./handle { Handle }

pub type Epoch = u64

// The epochs from first to last, including both.
pub data Span { first: Epoch, last: Epoch }

fn Span.overlaps(self, other: Span) -> Bool { @first <= other.last and other.first <= @last }
fn Span.covers(self, other: Span) -> Bool { @first <= other.first and other.last <= @last }

// A retired node, whose lifetime runs from its birth to its retirement.
pub data Candidate { handle: Handle, lifetime: Span }

// The candidates that one reader's span overlapped at the last sweep.
type Pin { span: Span? = none, held: List<Candidate> = [] }

// A candidate that survives a sweep is filed under a reader that holds it back, and isn't looked at
// again until that reader moves on. So a sleeper doesn't slow sweeps down, however much it holds.
pub type Garbage { unswept: List<Candidate>, pins: List<Pin> }

pub fn Garbage.new(readers: Size) -> Garbage {
  Garbage { unswept: [], pins: List.filled(readers, Pin {}) }
}

pub fn Garbage.add(edit self, candidate: Candidate) { @unswept.push(candidate) }

pub fn Garbage.unswept_count(self) -> Size { @unswept.size }

pub fn Garbage.size(self) -> Int { @unswept.size + @pins.sum(pin => pin.held.size) }

// Moves the candidates that overlap no span to `freed`. Each reader has its own place in `spans`,
// which is none while it isn't reading.
pub fn Garbage.sweep(edit self, spans: [Span?], edit freed: List<Candidate>) {
  require spans.size == @pins.size

  for reader, edit pin in @pins { pin.move_to(spans[reader], edit @unswept) }
  for edit pin in @pins { pin.hold_overlapping(edit @unswept) }
  freed.extend(@unswept)
  @unswept.clear()
}

// Follows the reader to its current span. Unless that covers the old one, the candidates that it
// held have to be judged again.
fn Pin.move_to(edit self, span: Span?, edit unswept: List<Candidate>) {
  if not (span is some(current) and @span is some(previous) and current.covers(previous)) {
    unswept.extend(@held)
    @held.clear()
  }

  @span = span
}

fn Pin.hold_overlapping(edit self, edit unswept: List<Candidate>) {
  span = @span else return
  for candidate in unswept {
    if span.overlaps(candidate.lifetime) { @held.push(candidate) }
  }

  unswept.retain(candidate => not span.overlaps(candidate.lifetime))
}
