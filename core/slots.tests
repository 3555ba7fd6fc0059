import cores
import ../memory { Buffered, FakeWords, OutOfMemory, fake_words }
import ./garbage { Span }

with memory

fn Slots.allocate(self, stack: Size) -> Handle? {
  handle = try @pop_free(stack)
  @make_live(handle, 1, [7])
  handle
}

fn Slots.recycle(self, stack: Size, handles: [Handle]) -> ignorable Int {
  for handle in handles { expect @retire(handle) }
  @push_free(stack, handles.map(handle => Candidate {
    handle,
    lifetime: Span { first: 1, last: 1 },
  }))
}

// Empties every stack, and returns the indexes of the slots that were there.
fn Slots.drain(self) -> List<Int> {
  var indexes = List<Int>()
  for stack in 0..@stacks {
    while @allocate(stack) is some(handle) { indexes.push(@format.index(handle)) }
  }

  indexes.sorted()
}

test "every slot starts on exactly one stack" {
  capacity: Capacity = each(1, 2, 7, 8, 9)
  slots = Slots.new(fake_words, capacity, 1, each(1, 2, 3, 12))
  expect slots.census() == Census { live: 0, retired: 0, free: capacity }
  expect slots.drain() == List.filled_by(capacity, index => index)
}

test "a slot comes back under a new handle, and the old one stays stale" {
  slots = Slots.new(fake_words, 1, 1, 1)
  first = try slots.allocate(0)
  expect slots.is_live(first) and slots.birth(first) == 1
  slots.recycle(0, [first])
  expect not slots.is_live(first) and not slots.retire(first)

  second = try slots.allocate(0)
  expect slots.is_live(second) and not slots.is_live(first) and not slots.retire(first)
  expect slots.retire(second) and not slots.retire(second) and not slots.is_live(second)
  expect slots.census() == Census { live: 0, retired: 1, free: 0 }
}

test "a made-up handle is rejected" (link: u64) {
  slots = Slots.new(fake_words, 5, 1, 1)
  real = try slots.allocate(0)
  if Handle.from_link(link) is some(handle) and handle != real {
    expect not slots.is_live(handle) and not slots.retire(handle)
  }
}

// No run would get this far, so the slot starts in its last generation.
test "a slot with no generation left stays retired, and the rest of its batch is freed" {
  slots = Slots.new(fake_words, 2, 1, 1)
  _ = try slots.pop_free(0)
  worn = try Handle.from_link(0xffff_ffff_ffff_fff8)
  slots.make_live(worn, 1, [7])
  other = try slots.allocate(0)
  expect slots.recycle(0, each([worn, other], [other, worn])) == 1
  expect slots.census() == Census { live: 0, retired: 1, free: 1 }
  expect slots.drain() == [1]
}

test "counting the free slots is exact from any stack, and takes none" {
  slots = Slots.new(fake_words, 7, 1, each(1, 3, 9))
  var free_count = 7
  for _ in 0..each(0, 1, 7) {
    if slots.allocate(0) is not none { free_count -= 1 }
  }

  before = copy Buffered.words
  for wanted in 0..=8 {
    for own in 0..slots.stacks {
      for donor in 0..slots.stacks {
        expect slots.may_have_free(wanted, own, donor) == (wanted <= free_count)
      }
    }
  }

  expect Buffered.words == before
}

// A node's field takes the place of its slot's link, and 0 looks like the bottom of the stack.
test "a count isn't cut short by slots that are taken under it" (_order: u64) {
  slots = Slots.new(fake_words, 6, 1, 1)
  simulate(only: [], () => cores.each(2, thread => {
    for _ in 0..3 {
      if thread == 0 {
        expect slots.may_have_free(3, 0, 0)
      } else {
        slots.make_live(slots.pop_free(0) else panic("only this thread takes any"), 1, [0])
      }
    }
  }))
}

test "a slot that's put back is free under a new handle, unless it has no generation left" {
  slots = Slots.new(fake_words, 2, 1, 1)
  _ = try slots.pop_free(0)
  worn = try Handle.from_link(0xffff_ffff_ffff_fff8)
  other = try slots.pop_free(0)
  slots.put_back(0, worn)
  slots.put_back(0, other)
  expect slots.census() == Census { live: 0, retired: 1, free: 1 }
  expect slots.allocate(0) is some(again) and again.bits > other.bits
  expect slots.drain() == []
}

fn no_words(_size: Size) -> FakeWords? { none }

test "a table that can't be made is refused" {
  expect Slots.new(no_words, 1, 1, 1) fails OutOfMemory {}
  expect Slots.new(fake_words, 1 << 32, 1 << 22, 1 << 56) fails OutOfMemory {}
}

test "threads that share a stack neither lose a slot nor get the same one" (_order: u64) {
  slots = Slots.new(fake_words, 4, 1, 1)
  simulate(only: [], () => cores.each(3, _ => {
    for _ in 0..2 {
      handles = [slots.allocate(0), slots.allocate(0)].filter_map(handle => handle)
      slots.recycle(0, handles)
    }
  }))

  expect slots.drain() == [0, 1, 2, 3]
}

test "threads that put slots back neither lose a slot nor get the same one" (_order: u64) {
  slots = Slots.new(fake_words, 4, 1, 1)
  simulate(only: [], () => cores.each(3, _ => {
    for _ in 0..2 {
      handles = [slots.pop_free(0), slots.pop_free(0)].filter_map(handle => handle)
      for handle in handles { slots.put_back(0, handle) }
    }
  }))

  expect slots.drain() == [0, 1, 2, 3]
}
