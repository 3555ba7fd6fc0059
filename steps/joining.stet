// The private steps that give a member its seat and its span, and take them back.
part of reclaim

fn Pool.arrive(self) -> Member<M> {
  seat = @seats.occupy() else fail TooManyThreads { threads: @seats.count }
  Member { pool: self, seat, donor: seat, garbage: Garbage.new(@seats.count) }
}

fn Member.leave(take self) {
  // The seat's next thread would overwrite the span of a member that was swapped out of its `read`.
  require @reading_since is none

  @sweep()
  @pool.seats.vacate(@seat)
}

fn Member.begin_reading(edit self) -> ignorable Epoch {
  first_epoch = @pool.seats.open_span(@seat)
  @reading_since = first_epoch
  first_epoch
}

// If `work` swapped its member for another, this would end a span that's still in use.
fn Member.end_reading(edit self, seat: Size) {
  require seat == @seat

  @pool.seats.close_span(@seat)
  @reading_since = none
}
