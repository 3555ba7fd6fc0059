import cores

with memory

test "each block of words starts at zero, and is apart from the others" {
  first = try fake_words(2)
  second = try fake_words(2)
  first.set(1, 7)
  first.increment(1)
  expect not first.compare_swap(1, 7, 0) and first.compare_swap(1, 8, 9)
  expect [first.get(0), first.get(1), second.get(0), second.get(1)] == [0, 9, 0, 0]
}

test "of two threads that each set a flag, at least one sees the other's" (_order: u64) {
  flags = try fake_words(2)
  seen = simulate(only: [], () => cores.map([0, 1], me => {
    flags.set(me, 1)
    flags.get(1 - me)
  }))

  expect seen != [0, 0]
}

test "a thread sees its own set_soon at once" (_order: u64) {
  flags = try fake_words(2)
  seen = simulate(only: [], () => cores.map([0, 1], me => {
    flags.set_soon(me, 1)
    flags.get(me)
  }))

  expect seen == [1, 1]
}

test "real words start at zero, and no two of them overlap" with Ram = new_ram() {
  sizes: List<Size> = [1, stripes * row_words - 1, stripes * row_words, stripes * row_words + 1]
  blocks = sizes.filter_map(size => new_words(size))
  for number, block in blocks {
    for at in 0..sizes[number] {
      expect block.compare_swap(at, 0, u64(number * 10_000 + at + 1))
    }
  }

  for number, block in blocks {
    for at in 0..sizes[number] { expect block.get(at) == u64(number * 10_000 + at + 1) }
    for at in 0..sizes[number] - 1 {
      expect block.get_pair(at) == (block.get(at), block.get(at + 1))
    }
  }
}

test "threads can make and change real words at once" (_order: u64) with Ram = new_ram() {
  counter = try new_words(1)
  blocks = simulate(only: [], () => cores.map([1, 2], me => {
    own = new_words(16) else panic("there's room")
    own.set(0, u64(me))
    own.set_soon(15, u64(me))
    counter.increment(0)
    own
  }))

  expect blocks.map(own => own.get(0) + own.get(15)) == [2, 4]
  expect not counter.compare_swap(0, 1, 9) and counter.get(0) == 2
}
