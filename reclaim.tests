import random
import sim
import tasks { StopReport }
import ./memory { FakeWords, fake_words }
import ./tests/helpers { expect_no_slot_lost }

with memory

fn new_pool(capacity: Capacity, batch: Count = 64) -> Pool<FakeWords> {
  Pool.new(fake_words, capacity, fields: 1, threads: 4, batch: batch)
}

fn Member.value_of(edit self, node: Handle) -> u64? {
  @read((reader, _) => reader.protect(node)?.get(0))
}

test "a node's fields can be read and changed" {
  pool = Pool.new(fake_words, capacity: 2, fields: 2, threads: 1)
  pool.join((edit member) => {
    first = member.allocate([1, 2])
    second = member.allocate([3, 4])
    member.read((reader, _) => {
      a = reader.protect(first) else panic("it's live")
      b = reader.protect(second) else panic("it's live")
      a.set(0, 5)
      a.set_soon(1, 6)
      expect b.compare_swap(0, 3, 7) and not b.compare_swap(1, 3, 8)
      expect [a.get(0), a.get(1), b.get(0), b.get(1)] == [5, 6, 7, 4]
      expect b.get_pair(0) == (7, 4)
    })
  })
}

test "a stale handle is rejected before and after its slot is reused" {
  new_pool(1).join((edit member) => {
    old_node = member.allocate([1])
    member.retire(old_node)
    expect member.value_of(old_node) is none
    expect member.retire(old_node) fails Stale {}

    new_node = member.allocate([2])
    expect member.value_of(old_node) is none
    expect member.retire(old_node) fails Stale {}
    expect member.value_of(new_node) == 2
  })
}

test "a reader keeps its node, while the one other slot is recycled again and again" {
  pool = new_pool(2, batch: 1)
  var sleeper = pool.arrive(), worker = pool.arrive()
  kept = worker.allocate([7])
  worker.retire(worker.allocate([0]))
  sleeper.read((reader, _) => {
    node = reader.protect(kept) else panic("it's live")
    worker.retire(kept)
    for value in 0..100 { worker.retire(worker.allocate([u64(value)])) }
    expect node.get(0) == 7
    expect pool.census() == Census { live: 0, retired: 1, free: 1 }
  })

  worker.sweep()
  expect pool.census() == Census { live: 0, retired: 0, free: 2 }
}

test "a sleeper holds at most a batch of newer nodes, even if none is retired for a long time" {
  pool = new_pool(100, batch: 4)
  var sleeper = pool.arrive()
  sleeper.read((_, _) => pool.join((edit worker) => {
    nodes = List.filled_by(100, _ => worker.allocate([0]))
    for node in nodes { worker.retire(node) }
    expect pool.census() == Census { live: 0, retired: 4, free: 96 }
  }))
}

test "a reader can keep a node that was born after it began" {
  pool = new_pool(1, batch: 1)
  var slow = pool.arrive(), worker = pool.arrive()
  slow.read((reader, _) => {
    worker.sweep()
    late = worker.allocate([7])
    node = reader.protect(late) else panic("it's live")
    worker.retire(late)
    expect worker.allocate([8]) fails Full {}
    expect node.get(0) == 7
  })

  expect worker.allocate([8]) succeeds
}

// This is the known trap for interval schemes: the link is older than the span's end.
test "a link out of a removed node doesn't lead a late reader into a reused slot" {
  pool = new_pool(2, batch: 1)
  var sleeper = pool.arrive(), worker = pool.arrive()
  first = worker.allocate([0])
  sleeper.read((reader, _) => {
    node = reader.protect(first) else panic("it's live")
    worker.sweep()
    second = worker.allocate([0])
    node.set(0, second.bits)
    worker.retire(first)
    worker.retire(second)
    expect reader.protect(worker.allocate([9])) is not none
    expect Handle.from_link(node.get(0)) is some(next) and reader.protect(next) is none
  })
}

test "a member sweeps once for each batch" {
  pool = new_pool(30, batch: 3)
  pool.join((edit member) => {
    for count in 1..=7 {
      member.retire(member.allocate([0]))
      expect member.garbage_count() == count % 3
    }
  })

  expect pool.census().free == 30
}

data Abandoned {}

test "a member's garbage is adopted, whether it returns or fails" {
  pool = new_pool(1)
  gives_up = each(false, true)
  var stayer = pool.arrive()
  kept = stayer.allocate([7])
  stayer.read((_, edit member) => {
    pool.join((edit leaver) => {
      leaver.retire(kept)
      if gives_up { fail Abandoned {} }
    }) catch Abandoned {} {}

    member.sweep()
    expect member.garbage_count() == 0 and pool.census().retired == 1
  })

  expect stayer.allocate([8]) succeeds
}

test "a member whose work fails still leaves, so it sweeps and gives up its seat" {
  pool = Pool.new(fake_words, capacity: 10, fields: 2, threads: 1)
  expect pool.join((edit a) => {
    a.retire(a.allocate([1, 2]))
    fail Abandoned {}
  }) fails Abandoned {}

  expect pool.census() == Census { live: 0, retired: 0, free: 10 }
  expect pool.join(_ => {}) succeeds
}

test "what a read held back is freed by another's sweep, while the member that retired it idles" {
  pool = new_pool(3)
  var idler = pool.arrive(), other = pool.arrive()
  nodes = List.filled_by(3, _ => idler.allocate([7]))
  other.read((_, _) => {
    for node in nodes { idler.retire(node) }
    idler.sweep()
  })

  expect pool.census() == Census { live: 0, retired: 3, free: 0 }
  other.sweep()
  expect pool.census() == Census { live: 0, retired: 0, free: 3 }
}

test "an empty join frees each held node once the last read that held it has ended" {
  pool = Pool.new(fake_words, capacity: 2000, fields: 1, threads: 3)
  var a = pool.arrive(), b = pool.arrive()
  held_by_both = List.filled_by(1000, _ => a.allocate([0]))
  a.begin_reading()
  b.sweep()
  held_by_b = List.filled_by(1000, _ => b.allocate([0]))
  b.begin_reading()
  pool.join((edit c) => {
    for node in held_by_both + held_by_b { c.retire(node) }
  })

  b_ends_first = each(false, true)
  if b_ends_first { swap(edit a, edit b) }
  a.end_reading(a.seat)
  pool.join(_ => {})
  freed = if b_ends_first { 1000 } else { 0 }
  expect pool.census() == Census { live: 0, retired: 2000 - freed, free: freed }

  b.end_reading(b.seat)
  pool.join(_ => {})
  expect pool.census() == Census { live: 0, retired: 0, free: 2000 }
}

test "a span ends with the outermost read, even one that fails" {
  pool = new_pool(1)
  pool.join((edit member) => {
    node = member.allocate([7])
    member.read((_, edit outer) => {
      outer.read((_, edit inner) => inner.retire(node))
      outer.sweep()
      expect pool.census().retired == 1
      fail Abandoned {}
    }) catch Abandoned {} {}

    member.sweep()
    expect pool.census().retired == 0
  })
}

test "a span outlasts an inner read that fails" {
  pool = Pool.new(fake_words, capacity: 1, fields: 1, threads: 2, batch: 1)
  var a = pool.arrive(), b = pool.arrive()
  kept = a.allocate([7])
  a.read((reader, edit outer) => {
    node = reader.protect(kept) else panic("it's live")
    expect outer.read((_, edit inner) => inner.allocate([8])) fails Full {}
    b.retire(kept)
    expect b.allocate([8]) fails Full {}
    expect node.get(0) == 7
  })

  expect b.allocate([8]) succeeds
}

// Swaps a member out of its read, and has its span ended by another read or by its leaving. Returns
// what's then in a node that was protected while it held 7.
fn read_after_swap(pool: Pool<FakeWords>, leaves: Bool) -> u64? {
  pool.join((edit member) => member.read((reader, edit inside) => {
    node = try reader.protect(inside.allocate([7]))
    inside.retire(node.handle)
    inside.sweep()
    pool.join((edit other) => if leaves {
      swap(edit inside, edit other)
    } else {
      other.read((_, edit theirs) => swap(edit inside, edit theirs))
    })

    pool.join((edit next) => {
      next.read((_, _) => {})
      _ = next.allocate([8])
    })

    some(node.get(0))
  }))
}

// The compiler can't refuse this, since a closure may swap any value that it can edit.
test "swapping a member out of its read panics before a node can change" {
  leaves = each(false, true)
  pool = new_pool(1)
  sim.allow_panics(1)
  expect tasks.isolated(() => read_after_swap(pool, leaves)) fails StopReport { reason: :panic, .. }
  expect pool.census() == Census { live: 0, retired: 1, free: 0 }
}

test "a pool refuses one thread too many, until another leaves" {
  pool = Pool.new(fake_words, capacity: 1, fields: 1, threads: 1)
  first = pool.arrive()
  expect pool.join(_ => {}) fails TooManyThreads { threads: 1 }
  first.leave()
  expect pool.join(_ => {}) succeeds
}

// No run would get this far, so the slot starts in its last generation.
test "a slot with no generation left is counted by neither a report nor a full sweep" {
  pool = new_pool(2)
  var a = pool.arrive(), b = pool.arrive()
  _ = try pool.slots.pop_free(0)
  worn = try Handle.from_link(0xffff_ffff_ffff_fff8)
  pool.slots.make_live(worn, 1, [7])
  b.read((_, _) => {
    for node in [worn, a.allocate([7])] { a.retire(node) }
    expect pool.report()
      == Report { readers: [Holder { seat: 1, held: 1, held_alone: 1 }], freeable: 0 }
  })

  expect pool.report() == Report { readers: [], freeable: 1 }
  expect b.full_sweep() == 1
  expect pool.report().freeable == 0 and b.full_sweep() == 0
  expect pool.census() == Census { live: 0, retired: 1, free: 1 }
}

test "a group that fails leaves a slot free, even in its last generation" {
  pool = new_pool(3)
  _ = try pool.slots.pop_free(0)
  pool.slots.put_back(0, try Handle.from_link(0xffff_ffff_ffff_ffe0))
  pool.slots.make_live(try pool.slots.pop_free(2), 1, [7])
  pool.join((edit member) => {
    expect member.allocate_group([[1], [2], [3]]) fails Full {}
    expect pool.census() == Census { live: 1, retired: 0, free: 2 }
    expect member.allocate_group([[1], [2]])[0].bits == 0xffff_ffff_ffff_fff0
  })
}

// The rest of this file checks the pool against a plain model of SPEC.md and NOTES.md. The model
// keeps its own epoch, and takes nothing from the pool but the handles.

type Who = u8 where it < 3

const everyone: List<Who> = [0, 1, 2]

// A number picks one of the nodes that were ever made, whether or not it's stale.
type Action =
  | allocate
  | allocate_group(u8)
  | retire(u8)
  | begin_read
  | touch(u8)
  | end_read
  | brief_read(Bool)
  | sweep
  | full_sweep
  | replace_thread

// A retired node belongs to the member that retired it, until a sweep looks at it.
type Status = live | retired(u64, Who?) | freed

data ModelNode { handle: Handle, birth: u64, status: Status = :live }
data ModelReader { first: u64, last: u64, touched: List<Size> = [] }

type Model {
  nodes: List<ModelNode> = [],
  readers: List<ModelReader?> = [none, none, none],
  seats: [Size; 3] = [0, 1, 2],
  unswept: [Int; 3] = [0; 3],
  epoch: u64 = 1,
  births: [Int; 3] = [0; 3],  // Since each member last advanced the epoch.
}

fn holders(readers: [ModelReader?], birth: u64, death: u64) -> List<Who> {
  everyone.filter(who => readers[who] is some(r) and max(r.first, birth) <= min(r.last, death))
}

fn Model.advance_epoch(edit self, who: Who) {
  @epoch += 1
  @births[who] = 0
}

fn Model.add_node(edit self, who: Who, node: Handle) {
  expect @nodes.all(other => other.handle != node)
  @nodes.push(ModelNode { handle: node, birth: @epoch })
  @births[who] += 1
  if @births[who] == model_batch { @advance_epoch(who) }
}

fn Model.sweep(edit self, who: Who, is_full: Bool = false) {
  @advance_epoch(who)
  @unswept[who] = 0
  for edit node in @nodes {
    if node.status is :retired(death, owner) and (is_full or owner is none or owner == who) {
      node.status = if holders(@readers, node.birth, death).is_empty() {
        :freed
      } else {
        :retired(death, none)
      }
    }
  }
}

fn Model.census(self) -> Census {
  live = @nodes.count(node => node.status is :live)
  retired = @nodes.count(node => node.status is :retired(_, _))
  Census { live, retired, free: model_capacity - live - retired }
}

fn Model.report(self) -> Report {
  groups = @nodes.filter_map(node => if node.status is :retired(death, _) {
    holders(@readers, node.birth, death)
  } else {
    none
  })

  readers = everyone.filter(who => @readers[who] is not none).map(who => Holder {
    seat: @seats[who],
    held: groups.count(group => group.has(who)),
    held_alone: groups.count(group => group == [who]),
  })

  Report {
    readers: readers.sorted_by(reader => reader.seat),
    freeable: groups.count(group => group.is_empty()),
  }
}

// The slots that hold no live or retired node.
fn Model.free_indexes(self, pool: Pool<FakeWords>) -> List<Int> {
  List
    .filled_by(model_capacity, index => index)
    .filter(
      index => @nodes.all(node => node.status is :freed or pool.slots.index(node.handle) != index)
    )
}

const model_capacity = 5
const model_batch = 2

// Takes one step in both the member and the model. A node's one field holds its place in `nodes`.
fn Model.take_step(edit self, edit member: Member<FakeWords>, who: Who, action: Action) {
  pool = member.pool
  match action {
    :allocate => {
      if @census().free == 0 { @sweep(who, is_full: true) }
      if @census().free == 0 {
        expect member.allocate([0]) fails Full {}
      } else {
        @add_node(who, member.allocate([u64(@nodes.size)]))
      }
    }
    :allocate_group(pick) => {
      size = Int(pick) % (model_capacity + 2)
      group: List<List<u64>> = List.filled_by(size, at => [u64(@nodes.size + at)])
      if @census().free < size { @sweep(who, is_full: true) }
      if @census().free < size {
        expect member.allocate_group(group) fails Full {}
      } else {
        nodes = member.allocate_group(group)
        expect nodes.size == size
        for node in nodes { @add_node(who, node) }
      }
    }
    :retire(pick) => if @picked(pick) is some(id) {
      if @nodes[id].status is :live {
        @nodes[id].status = :retired(@epoch, who)
        member.retire(@nodes[id].handle)
        @unswept[who] += 1
        if @unswept[who] == model_batch { @sweep(who) }
      } else {
        expect member.retire(@nodes[id].handle) fails Stale {}
      }
    }
    :begin_read => if @readers[who] is none {
      @readers[who] = ModelReader { first: @epoch, last: @epoch }
      member.begin_reading()
    }
    :touch(pick) => if @picked(pick) is some(id) and edit @readers[who] is some(reader) {
      node = @nodes[id]
      expect member.value_of(node.handle) == if node.status is :live { u64(id) } else { none }
      if node.status is :live {
        reader.touched.push(id)
        if node.birth > reader.last { reader.last = @epoch }
      }
    }
    :end_read => {
      @readers[who] = none
      member.end_reading(member.seat)
    }
    // Whether it returns or fails, and inside another read or not, it leaves the span as it was.
    :brief_read(gives_up) => member.read((_, _) => {
      if gives_up { fail Abandoned {} }
    }) catch Abandoned {} {}
    :sweep => {
      @sweep(who)
      member.sweep()
    }
    :full_sweep => {
      were_free = @census().free
      @sweep(who, is_full: true)
      expect member.full_sweep() == @census().free - were_free
    }
    :replace_thread => if @readers[who] is none {
      @sweep(who)
      @seats[who] = 0 + 1 + 2 + 3 - @seats.sum()  // The one that's vacant.
      replace(edit member, pool.arrive()).leave()
    }
  }
}

// Recent nodes are picked most, since generated numbers are mostly small.
fn Model.picked(self, pick: u8) -> Size? {
  if @nodes.is_empty() { none } else { @nodes.size - 1 - Int(pick) % @nodes.size }
}

// How many piled nodes a sweep takes at a time makes no difference to the model.
type Handful = Int where 1 <= it <= model_capacity + 1

fn check_against_model(steps: [(Who, Action)], handful: Handful) {
  pool = with_handful(new_pool(model_capacity, batch: model_batch), handful)
  var model = Model {}
  var members: List<Member<FakeWords>> = [pool.arrive(), pool.arrive(), pool.arrive()]
  for (who, action) in steps {
    model.take_step(edit members[who], who, action)
    expect pool.report() == model.report()
    expect pool.census() == model.census()
    expect slots.stacked_indexes(pool.slots) == model.free_indexes(pool)
    expect pool.seats.epoch() == model.epoch
    for owner, member in members {
      expect member.seat == model.seats[owner]
      expect pool.seats.span(member.seat)
        == model.readers[owner].map(reader => Span { first: reader.first, last: reader.last })
      expect member.garbage_count()
        == model.nodes.count(node => node.status is :retired(_, some(keeper)) and keeper == owner)
    }

    // Whatever the epochs say, no reader sees a node's field change under it.
    for id in model.readers.flat_map(reader => reader?.touched else []) {
      expect pool.slots.words.get(pool.slots.fields_start(model.nodes[id].handle)) == u64(id)
    }
  }

  // No slot was lost: once everyone has gone, all but the live ones can be allocated.
  for edit member in members { member.end_reading(member.seat) }
  for member in take members { member.leave() }
  expect_no_slot_lost(pool, model_capacity, model.census().live)
}

test "the pool agrees with the model" (steps: List<(Who, Action)>, handful: Handful) {
  check_against_model(steps, handful)
}

// Generated lists are short, and seldom reuse a slot.
test "the pool agrees with the model over a long run" (seed: u64, handful: Handful) {
  var rng = random.new(seed)
  check_against_model(
    List.filled_by(300, _ => {
      pick = u8(rng.below(4))
      actions: List<Action> = [
        :allocate,
        :allocate,
        :allocate_group(u8(rng.below(model_capacity + 2))),
        :retire(pick),
        :retire(pick),
        :touch(pick),
        :touch(pick),
        :begin_read,
        :end_read,
        :brief_read(pick % 2 == 0),
        :sweep,
        :full_sweep,
        :replace_thread,
      ]

      (u8(rng.below(3)), actions[rng.below(actions.size)])
    }),
    handful,
  )
}
