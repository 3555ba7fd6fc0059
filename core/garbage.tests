fn node(id: Size, born: Epoch, retired: Epoch) -> Candidate {
  handle = Handle.from_link(u64(id + 1) * 4) else panic("the link isn't 0")
  Candidate { handle, lifetime: Span { first: born, last: retired } }
}

fn Garbage.size(self) -> Int { @loose.size + @held.sum(held => held.size) }

fn Garbage.freed_by(edit self, spans: [Span?]) -> List<Candidate> {
  for seat, span in spans { @set_span(seat, span) }
  @judge()
  freed = @loose.sorted_by(candidate => candidate.handle.bits)
  @forget_loose()
  freed
}

fn is_freed(born: Epoch, retired: Epoch) -> Bool {
  var garbage = Garbage.new(1)
  garbage.add(node(0, born, retired))
  not garbage.freed_by([Span { first: 4, last: 6 }]).is_empty()
}

// Sharing even one epoch with the span from 4 to 6 keeps a node.
test is_freed {
  1, 3 => true
  1, 4 => false
  5, 5 => false
  1, 9 => false
  6, 9 => false
  7, 9 => true
}

test "what a sleeper holds is set aside, and freed when it moves on" {
  var garbage = Garbage.new(2)
  garbage.add(node(0, 1, 5))
  garbage.add(node(1, 3, 5))
  expect garbage.freed_by([none, Span { first: 2, last: 2 }]) == [node(1, 3, 5)]
  expect garbage.size() == 1 and garbage.held_by(1) == [node(0, 1, 5)]
  expect garbage.freed_by([none, Span { first: 2, last: 7 }]) == []
  expect garbage.freed_by([none, Span { first: 6, last: 7 }]) == [node(0, 1, 5)]
}

// With so few epochs, spans often share just an end.
type Few = u8 where it < 6
type Reader = u8 where it < 3
type Step = retire(Few, Few) | read(Reader, Few, Few) | stop(Reader) | sweep

fn span_between(a: Few, b: Few) -> Span { Span { first: min(a, b), last: max(a, b) } }

fn has_epoch(span: Span?, epoch: Int) -> Bool { span is some(s) and s.first <= epoch <= s.last }

fn shares_an_epoch(lifetime: Span, spans: [Span?]) -> Bool {
  [0, 1, 2, 3, 4, 5].any(
    epoch => has_epoch(lifetime, epoch) and spans.any(span => has_epoch(span, epoch))
  )
}

test "it frees what a plain list would, by trying each epoch" (steps: List<Step>) {
  var garbage = Garbage.new(3), model = List<Candidate>(), spans = List<Span?>.filled(3, none)
  for id, step in steps {
    match step {
      :retire(a, b) => {
        candidate = node(id, min(a, b), max(a, b))
        garbage.add(candidate)
        model.push(candidate)
      }
      :read(reader, a, b) => spans[reader] = span_between(a, b)
      :stop(reader) => spans[reader] = none
      :sweep => {
        expect garbage.freed_by(spans) == model.filter(c => not shares_an_epoch(c.lifetime, spans))
        model.retain(c => shares_an_epoch(c.lifetime, spans))
      }
    }

    expect garbage.size() == model.size
  }

  expect garbage.freed_by([none, none, none]) == model
}
