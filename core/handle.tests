test "a slot keeps its index from one generation to the next" (capacity: Capacity, pick: u32) {
  format = Format.new(capacity)
  index = u32(Int(pick) % capacity)
  first = format.first_handle(index)
  second = try format.next_handle(first)
  expect format.index(first) == index and format.index(second) == index
  expect 0 < first.bits < second.bits
}

test "the last slot fits, at and around a power of two" {
  capacity: Capacity = each(1, 2, 3, 4, 5, 1023, 1024, 1025, 1 << 32)
  format = Format.new(capacity)
  expect format.index(format.first_handle(u32(capacity - 1))) == capacity - 1
}

test "a link's tags don't change its handle" {
  handle = Format.new(8).first_handle(0)
  tags = u64(each(0..4))
  expect Handle.from_link(handle.bits | tags) == handle
  expect Handle.from_link(tags) is none
}

test "generations end and don't start over" {
  format = Format.new(8)
  last = try format.next_handle(Handle { bits: 0xffff_ffff_ffff_ffc4 })
  expect format.index(last) == 1
  expect format.next_handle(last) is none
}

test "a head names its top slot, and differs from the last one that did" (
  capacity: Capacity,
  pick: u32,
) {
  format = Format.new(capacity)
  index = u32(Int(pick) % capacity)
  pushed = format.next_head(each(0, u64.max_value() - 3), format.first_handle(index))
  emptied = format.next_head(pushed, none)
  again = format.next_head(emptied, format.first_handle(index))
  expect [0, pushed, emptied, again].map(head => format.top_index(head))
    == [none, index, none, index]
  expect again != pushed
}
