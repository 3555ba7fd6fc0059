// Counts which readers hold the retired nodes back. Nothing here touches shared memory.
import ./garbage { Candidate, Span, holds_back }

// `held` is how many retired nodes the reader's span overlaps. `held_alone` is how many of those no
// other span does, which is what ending its read would release.
pub data Holder { seat: Size, held: Int, held_alone: Int }

// The members that are reading, in order of seat, and how many slots a full sweep would free. No
// count includes a slot that has no generation left.
pub data Report { readers: List<Holder>, freeable: Int }

// A report so far, and the span of each of its readers.
pub type Tally { pub readonly report: Report, spans: List<Span> }
  claim @spans.size == @report.readers.size

pub fn Tally.new() -> Tally {
  Tally { report: Report { readers: [], freeable: 0 }, spans: [] }
}

// Add the readers before any node.
pub fn Tally.add_reader(edit self, seat: Size, span: Span) {
  @report.readers.push(Holder { seat, held: 0, held_alone: 0 })
  @spans.push(span)
}

pub fn Tally.add_node(edit self, node: Candidate) {
  spec before = old @report

  // The node counts for each reader that holds it back, and as held alone if no other does. It's
  // freeable if none does.
  claim @spans == old @spans
  claim @report.freeable
    == before.freeable + Int(every span in @spans { not holds_back(span, node) })
  claim every at, reader in before.readers {
    holds = holds_back(@spans[at], node)
    is_alone = every other, span in @spans { other == at or not holds_back(span, node) }
    @report.readers[at].seat == reader.seat
      and @report.readers[at].held == reader.held + Int(holds)
      and @report.readers[at].held_alone == reader.held_alone + Int(holds and is_alone)
  }

  first = @spans.find_where(span => span.overlaps(node.lifetime)) else {
    @report.freeable += 1
    return
  }

  if @spans.find_last_where(span => span.overlaps(node.lifetime)) == first {
    @report.readers[first].held_alone += 1
  }

  for at, span in @spans {
    if span.overlaps(node.lifetime) { @report.readers[at].held += 1 }
  }
}
