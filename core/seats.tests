import cores
import ../memory { fake_words }

with memory

test "a span grows only when its reader widens it" {
  seats = Seats.new(fake_words, 2)
  seats.advance_epoch()
  seats.open_span(1)
  seats.advance_epoch()
  expect seats.span(0) is none and seats.span(1) == Span { first: 2, last: 2 }

  seats.widen_span(1)
  expect seats.span(1) == Span { first: 2, last: 3 }

  seats.close_span(1)
  expect seats.span(1) is none

  seats.open_span(1)
  expect seats.span(1) == Span { first: 3, last: 3 }
}

test "a seat holds one thread at a time" (_order: u64) {
  seats = Seats.new(fake_words, 2)
  taken = simulate(only: [], () => cores.map([0, 1, 2], _ => seats.occupy()))
  expect taken.filter_map(seat => seat).sorted() == [0, 1]

  seats.vacate(1)
  expect seats.occupy() == 1
}

test "threads that widen one span at once all end up inside it" (_order: u64) {
  seats = Seats.new(fake_words, 1)
  seats.open_span(0)
  simulate(only: [], () => cores.each(2, _ => {
    seats.advance_epoch()
    seats.widen_span(0)
  }))

  expect seats.span(0) == Span { first: 1, last: 3 }
}
