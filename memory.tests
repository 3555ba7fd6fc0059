import cores

with memory

test "each block of words starts at zero, and is apart from the others" {
  first = try fake_words(2)
  second = try fake_words(2)
  first.set(1, 7)
  first.increment(1)
  expect not first.compare_swap(1, 7, 0) and first.compare_swap(1, 8, 9)
  expect [first.get(0), first.get(1), second.get(0), second.get(1)] == [0, 9, 0, 0]
}

test "of two threads that each set a flag, at least one sees the other's" (_order: u64) {
  flags = try fake_words(2)
  seen = simulate(only: [], () => cores.map([0, 1], me => {
    flags.set(me, 1)
    flags.get(1 - me)
  }))

  expect seen != [0, 0]
}

test "a thread sees its own set_soon at once" (_order: u64) {
  flags = try fake_words(2)
  seen = simulate(only: [], () => cores.map([0, 1], me => {
    flags.set_soon(me, 1)
    flags.get(me)
  }))

  expect seen == [1, 1]
}
