// What a caller is told when the pool refuses a call, and what a caller's mistake leaves behind.
import sim
import tasks { StopReport }
import ../memory { FakeWords, fake_words }
import ../reclaim { Census, Handle, Pool }

with memory

// Returns the failure's text, if the call fails.
fn text_of<E: Shown>(call: fn() fails E) -> Text? {
  call() catch e { return "{e}" }
  none
}

test "a second retirement and a join too many each say what's wrong" {
  pool = Pool.new(fake_words, capacity: 1, fields: 2, threads: 1)
  pool.join((edit a) => {
    node = a.allocate([1, 2])
    a.retire(node)
    expect text_of(() => a.retire(node)) == "the handle is stale"
    expect text_of(() => pool.join(_ => {}))
      == "the pool is already in use by as many as its `threads: 1`"
  })
}

test "every failure as full says that too few slots are free" {
  pool = Pool.new(fake_words, capacity: 10, fields: 1, threads: 2)
  pool.join((edit a) => pool.join((edit b) => {
    for node in List.filled_by(8, _ => a.allocate([0])).first_items(5) { a.retire(node) }
    too_few = "the pool has too few free slots"
    expect text_of(() => { _ = b.allocate_group(List.filled(11, [0])) }) == too_few
    expect pool.census() == Census { live: 3, retired: 0, free: 7 }
    expect b.allocate_group(List.filled(7, [0])) succeeds
    expect text_of(() => { _ = b.allocate([0]) }) == too_few
  }))
}

test "a pool isn't made if any one of its three requests for words is refused" {
  refused = each(1, 2, 3)
  var requests = 0
  text = text_of(() => {
    _ = Pool.new(size => {
      requests += 1
      if requests == refused { none } else { fake_words(size) }
    }, capacity: 1, fields: 2, threads: 1)
  })

  expect text == "there isn't enough memory for the pool"
}

type FieldCall = get | set | set_soon | compare_swap | get_pair

// Each call reaches one word past a node that has 2 fields.
fn FieldCall.overreach(self, pool: Pool<FakeWords>, handle: Handle) {
  pool.join((edit a) => a.read((reader, _) => {
    node = reader.protect(handle) else return
    match self {
      :get => _ = node.get(2)
      :set => node.set(2, 9)
      :set_soon => node.set_soon(2, 9)
      :compare_swap => _ = node.compare_swap(2, 3, 9)
      :get_pair => _ = node.get_pair(1)
    }
  }))
}

test "reaching past a node's last field panics, and changes no node" {
  call = each(FieldCall.all)
  pool = Pool.new(fake_words, capacity: 2, fields: 2, threads: 2)
  nodes = pool.join((edit a) => a.allocate_group([[1, 2], [3, 4]]))
  sim.allow_panics(1)
  expect tasks.isolated(() => call.overreach(pool, nodes[0])) fails StopReport {
    reason: :panic,
    ..,
  }

  pool.join((edit b) => b.read((reader, _) => {
    expect nodes.map(node => reader.protect(node)?.get_pair(0)) == [(1, 2), (3, 4)]
  }))
}

test "the wrong number of values for a node panics before its slot is taken" {
  values = List<u64>.filled(each(1, 3), 7)
  pool = Pool.new(fake_words, capacity: 2, fields: 2, threads: 2)
  sim.allow_panics(1)
  expect tasks.isolated(() => pool.join((edit a) => a.allocate(values))) fails StopReport {
    reason: :panic,
    ..,
  }

  expect pool.census() == Census { live: 0, retired: 0, free: 2 }
  pool.join((edit b) => {
    for _ in 0..2 { expect b.allocate([1, 2]) succeeds }
  })
}
