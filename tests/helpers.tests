// Steps and checks that the tests of several files share.
import ../memory { Memory }
import ../reclaim { Census, Full, Handle, Member, Pool }
import ../sorted_list { SortedList }

pub fn allocate_many<M: Memory>(
  edit member: Member<M>,
  count: Size,
  values: [u64],
) -> List<Handle> {
  List.filled_by(count, _ => member.allocate(values))
}

pub fn new_list<M: Memory>(pool: Pool<M>, keys: [Int]) -> SortedList {
  pool.join((edit member) => {
    list = SortedList.new(edit member)
    for key in keys { expect list.insert(edit member, key) }
    list
  })
}

// Expects that the nodes' values count up from `first`.
pub fn expect_values<M: Memory>(edit member: Member<M>, nodes: [Handle], first: Int) {
  member.read((reader, _) => {
    for at, node in nodes { expect reader.protect(node)?.get(0) == u64(first + at) }
  })
}

// Expects that just `count` more nodes fit, and that no two get the same slot. They have one field.
// Half are made singly and the rest as a group, since each way finds its slots differently.
pub fn expect_room_for<M: Memory>(edit member: Member<M>, count: Size) {
  first = 1000  // No test's own nodes have these values.
  values: List<List<u64>> = List.filled_by(count, at => [u64(first + at)])
  singles = values[..count / 2].map(value => member.allocate(value))
  nodes = singles + member.allocate_group(values[count / 2..])
  expect nodes.size == count and member.allocate([0]) fails Full {}
  expect_values(edit member, nodes, first)
}

// Expects that an ordinary sweep leaves nothing retired, and that each slot that isn't live can
// then be allocated just once.
pub fn expect_no_slot_lost<M: Memory>(pool: Pool<M>, capacity: Size, live: Size) {
  pool.join((edit member) => {
    member.sweep()
    expect pool.census() == Census { live, retired: 0, free: capacity - live }
    expect_room_for(edit member, capacity - live)
    expect pool.census() == Census { live: capacity, retired: 0, free: 0 }
  })
}
