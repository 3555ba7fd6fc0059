// Checks README.md's formula for a pool's capacity.
import ../memory { FakeWords, fake_words }
import ../reclaim { Count, Full, Handle, Member, Pool }

with memory

const readme: [u8] = embed "../README.md"

data Load { live: Int, writers: Int, readers: Int, batch: Count }

fn Load.capacity(self) -> Int {
  @live + @writers * (@batch + @readers * (@live + @writers * @batch))
}

test "the formula here is the README's" {
  expect readme.contains("live + writers × (batch + readers × (live + writers × batch))")
  expect readme.contains("{Load { live: 13, writers: 4, readers: 5, batch: 1 }.capacity()} slots")
}

fn replace_node(edit writer: Member<FakeWords>, edit node: Handle) {
  writer.retire(node)
  node = writer.allocate([0])
}

// Readers fall asleep one by one, and the writer replaces every node under each.
fn replace_under_sleepers(
  pool: Pool<FakeWords>,
  edit writer: Member<FakeWords>,
  edit nodes: List<Handle>,
  sleepers: Int,
) {
  if sleepers == 0 { return }
  pool.join((edit sleeper) => sleeper.read((_, _) => {
    for turn in 0..40 { replace_node(edit writer, edit nodes[turn % nodes.size]) }
    replace_under_sleepers(pool, edit writer, edit nodes, sleepers - 1)
  }))
}

// Each writer in turn collects all that the readers can hold back, and then stalls with it.
fn stall_writers(pool: Pool<FakeWords>, edit nodes: List<Handle>, writers: Int, readers: Int) {
  if writers == 0 { return }
  pool.join((edit writer) => {
    replace_under_sleepers(pool, edit writer, edit nodes, readers)
    stall_writers(pool, edit nodes, writers - 1, readers)
  })
}

fn Load.run_worst_case(self, capacity: Int) {
  pool = Pool.new(fake_words, capacity, fields: 1, threads: @writers + @readers, batch: @batch)
  var nodes = pool.join((edit member) => List.filled_by(@live, _ => member.allocate([0])))
  stall_writers(pool, edit nodes, @writers, @readers)
}

test "the formula's capacity is enough when every reader and every writer stalls" {
  load = Load { live: each(1, 9), writers: each(1, 4), readers: each(1, 3), batch: each(1, 4) }
  expect load.run_worst_case(load.capacity()) succeeds
}

test "two thirds of the formula's capacity can be too few" {
  load = Load { live: 13, writers: 4, readers: 5, batch: 1 }
  expect load.run_worst_case(load.capacity() * 2 / 3) fails Full {}
}

test "a reader that keeps touching new nodes holds back more each time" {
  pool = Pool.new(fake_words, capacity: 50, fields: 1, threads: 2, batch: 1)
  pool.join((edit writer) => pool.join((edit slow) => slow.read((reader, _) => {
    var node = writer.allocate([0])
    for touches in 1..50 {
      expect reader.protect(node) is not none
      replace_node(edit writer, edit node)
      expect writer.garbage_count() == touches
    }
  })))
}
