// Checks that README.md's two formulas give a pool enough slots.
import cores
import sim
import ../memory { Memory, FakeWords, fake_words }
import ../reclaim { Full, Handle, Member, Pool }
import ./formulas { Load }
import ./pacing { Access, Pace, Steady, paced_words, sleep_until }

with memory
with Pace = Steady {}

fn replace_node<M: Memory>(edit writer: Member<M>, edit node: Handle) {
  writer.retire(node)
  node = writer.allocate([0])
}

// Readers fall asleep one by one, and the writer replaces every node under each.
fn replace_under_sleepers(
  pool: Pool<FakeWords>,
  edit writer: Member<FakeWords>,
  edit nodes: List<Handle>,
  sleepers: Int,
) {
  if sleepers == 0 { return }
  pool.join((edit sleeper) => sleeper.read((_, _) => {
    for turn in 0..40 { replace_node(edit writer, edit nodes[turn % nodes.size]) }
    replace_under_sleepers(pool, edit writer, edit nodes, sleepers - 1)
  }))
}

// Each writer in turn retires all that the readers can hold back, and then idles.
fn write_then_idle(pool: Pool<FakeWords>, edit nodes: List<Handle>, writers: Int, readers: Int) {
  if writers == 0 { return }
  pool.join((edit writer) => {
    replace_under_sleepers(pool, edit writer, edit nodes, readers)
    write_then_idle(pool, edit nodes, writers - 1, readers)
  })
}

fn Load.run_with_idle_writers(self, capacity: Int) {
  pool = Pool.new(fake_words, capacity, fields: 1, threads: @writers + @readers, batch: @batch)
  var nodes = pool.join((edit member) => List.filled_by(@live, _ => member.allocate([0])))
  write_then_idle(pool, edit nodes, @writers, @readers)
}

test "both formulas' capacities are enough when readers sleep and writers idle" {
  load = Load {
    live: each(1, 9),
    writers: each(1, 4),
    readers: each(0, 1, 3),
    batch: each(1, 4, 64),
  }

  expect load.run_with_idle_writers(each(load.smaller_capacity(), load.larger_capacity())) succeeds
}

// Each reader gets as much as it can: it falls asleep as an epoch begins, both writers make one
// node short of a batch in that epoch, and then every node is replaced.
fn Load.fill_spans(
  self,
  pool: Pool<FakeWords>,
  edit first: Member<FakeWords>,
  edit second: Member<FakeWords>,
  edit nodes: List<Handle>,
  sleepers: Int,
) {
  if sleepers == 0 { return }
  first.sweep()
  second.sweep()
  pool.join((edit sleeper) => sleeper.read((_, _) => {
    for _ in 1..@batch {
      replace_node(edit first, edit nodes[0])
      replace_node(edit second, edit nodes[0])
    }

    first.sweep()
    for edit node in nodes { replace_node(edit first, edit node) }
    @fill_spans(pool, edit first, edit second, edit nodes, sleepers - 1)
  }))
}

fn Load.run_with_full_spans(self, capacity: Int) {
  pool = Pool.new(fake_words, capacity, fields: 1, threads: 2 + @readers, batch: @batch)
  pool.join((edit first) => pool.join((edit second) => {
    var nodes = List.filled_by(@live, _ => first.allocate([0]))
    @fill_spans(pool, edit first, edit second, edit nodes, @readers)
  }))
}

test "the smaller formula has at most a slot to spare for each writer and reader" {
  load = Load { live: each(1, 9), writers: 2, readers: each(1, 3), batch: each(1, 4, 16) }
  expect load.run_with_full_spans(load.smaller_capacity()) succeeds
  expect load.run_with_full_spans(load.smaller_capacity() - 2 * load.readers - 1) fails Full {}
}

fn replace_under_two_reads(capacity: Int) {
  pool = Pool.new(fake_words, capacity, fields: 1, threads: 3, batch: 1)
  pool.join((edit a) => pool.join((edit b) => pool.join((edit c) => {
    var nodes = List.filled_by(10, _ => a.allocate([0]))
    b.read((_, _) => {
      for edit node in nodes { replace_node(edit a, edit node) }
      c.read((_, _) => {
        for edit node in nodes { replace_node(edit a, edit node) }
      })
    })
  })))
}

test "the smaller formula's capacity is enough when one thread runs a writer and two readers" {
  load = Load { live: 10, writers: 1, readers: 2, batch: 1 }
  expect load.smaller_capacity() == 32
  expect replace_under_two_reads(32) succeeds
}

type Who = u8 where it < 4
type Move = replace_all | replace_one | begin_read | end_read | sweep | rejoin

// The members make their moves on one thread, and any may leave for another to join.
fn make_moves(moves: [(Who, Move)], load: Load, capacity: Int) {
  pool = Pool.new(fake_words, capacity, fields: 1, threads: 4, batch: load.batch)
  var nodes = pool.join((edit member) => member.allocate_group(List.filled(load.live, [0])))
  var members = List.filled_by(4, _ => reclaim.arrive(pool))
  for (who, move) in moves {
    edit member = members[who]
    match move {
      :replace_all => for edit node in nodes { replace_node(edit member, edit node) }
      :replace_one => replace_node(edit member, edit nodes[0])
      :begin_read => reclaim.begin_read(edit member)
      :end_read => reclaim.end_read(edit member)
      :sweep => member.sweep()
      :rejoin => {
        reclaim.end_read(edit member)
        reclaim.leave(members.remove(who))
        members.insert(who, reclaim.arrive(pool))
      }
    }
  }
}

fn members_that(moves: [(Who, Move)], test: fn(Move) -> Bool) -> Int {
  Set.of(moves.filter(((_, move)) => test(move)).map(((who, _)) => who)).size
}

test "both formulas' capacities are enough for any moves by one thread's members" (
  moves: List<(Who, Move)>,
) {
  load = Load {
    live: each(1, 10),
    writers: max(1, members_that(moves, move => move is not :begin_read | :end_read)),
    readers: members_that(moves, move => move is :begin_read),
    batch: each(1, 3),
  }

  expect make_moves(moves, load, each(load.smaller_capacity(), load.larger_capacity())) succeeds
}

// A round is a day. Readers fall asleep an hour apart, and one writer replaces every node under
// each. They all wake, and one of the other writers sweeps, and stalls until after the last round.
fn Load.stall_sweeps(self, capacity: Int, stall_at: Int, is_full: Bool = false) {
  pool = Pool.new(paced_words, capacity, fields: 1, threads: @writers + @readers, batch: @batch)
  start = Clock.monotonic()
  cores.each(@writers + @readers, thread => with Pace = Steady {} {
    pool.join((edit member) => {
      if thread == 0 {
        var nodes = List.filled_by(@live, _ => member.allocate([0]))
        for round in 0..@writers {
          for reader in 0..@readers {
            sleep_until(start + 24h * round + 1h * (1 + reader) + 1m)
            for edit node in nodes { replace_node(edit member, edit node) }
          }
        }
      } else if thread < @writers {
        sleep_until(start + 24h * thread - 1h)
        var pace = Steady { stall_at, stall_for: 24h * @writers }
        with Pace = edit pace {
          if is_full { member.full_sweep() } else { member.sweep() }
        }

        expect pace.accesses < @many_accesses()
      } else {
        for round in 0..@writers {
          sleep_until(start + 24h * round + 1h * (1 + thread - @writers))
          member.read((_, _) => sleep_until(start + 24h * round + 12h))
        }
      }

      sleep_until(start + 24h * @writers)
    })
  })
}

fn Load.many_accesses(self) -> Int { 50 + 6 * @live * @readers }

test "the larger formula's capacity is enough wherever all the other writers' sweeps stall" {
  load = Load { live: 8, writers: each(2, 3), readers: each(1, 2), batch: 1 }
  expect load.stall_sweeps(
    load.larger_capacity(),
    each(1..load.many_accesses()),
    is_full: each(false, true),
  ) succeeds
}

test "two thirds of the larger formula's capacity can be too few" {
  load = Load { live: 13, writers: 4, readers: 5, batch: 1 }

  // By this access, a sweep has adopted from every reader, and freed nothing.
  expect load.stall_sweeps(load.larger_capacity() * 2 / 3, stall_at: 235) fails Full {}
}

// Each day, every writer that's awake retires one node short of a batch. Then one of them makes a
// full sweep, and stalls until after the last day.
test "the larger formula's capacity is enough wherever full sweeps stall among others' batches" {
  stall_at = each(1..200)
  load = Load { live: 1, writers: 4, readers: 0, batch: 8 }
  pool = Pool.new(
    paced_words,
    load.larger_capacity(),
    fields: 1,
    threads: load.writers,
    batch: load.batch,
  )
  start = Clock.monotonic()
  cores.each(load.writers, thread => with Pace = Steady {} {
    pool.join((edit member) => {
      for day in 0..=thread {
        sleep_until(start + 24h * day + 1h * thread)
        if thread == day {
          member.full_sweep()
          expect pool.census().retired <= day * load.batch  // That's one for each stalled sweep.
        }

        for _ in 1..load.batch { member.retire(member.allocate([0])) }
      }

      sleep_until(start + 24h * thread + 12h)
      var pace = Steady { stall_at, stall_for: 24h * load.writers }
      with Pace = edit pace { member.full_sweep() }
      expect pace.accesses < 200
    })
  })
}

// Like `replace_under_sleepers`, but the writer then leaves, and `idler` adopts what's held back
// and piles it again. That's because the nodes are first piled for a read of its own, which ends.
fn adopt_under_sleepers(
  pool: Pool<FakeWords>,
  edit idler: Member<FakeWords>,
  edit nodes: List<Handle>,
  sleepers: Int,
) {
  if sleepers == 0 { return }
  pool.join((edit sleeper) => sleeper.read((_, _) => {
    idler.read((_, _) => pool.join((edit writer) => {
      for turn in 0..40 { replace_node(edit writer, edit nodes[turn % nodes.size]) }
    }))

    idler.sweep()
    expect pool.census().retired >= nodes.size
    adopt_under_sleepers(pool, edit idler, edit nodes, sleepers - 1)
  }))
}

// Each idler in turn sweeps all that the readers can hold back, and then idles.
fn sweep_then_idle(pool: Pool<FakeWords>, edit nodes: List<Handle>, idlers: Int, readers: Int) {
  if idlers == 0 { return }
  pool.join((edit idler) => {
    adopt_under_sleepers(pool, edit idler, edit nodes, readers)
    sweep_then_idle(pool, edit nodes, idlers - 1, readers)
  })
}

test "the larger formula's capacity is enough when members only sweep, and then go idle" {
  idlers = each(1, 2, 5)
  load = Load { live: 9, writers: 1 + idlers, readers: each(1, 3), batch: 1 }
  threads = load.writers + load.readers
  pool = Pool.new(fake_words, load.larger_capacity(), fields: 1, threads: threads, batch: 1)
  var nodes = pool.join((edit member) => List.filled_by(load.live, _ => member.allocate([0])))
  expect sweep_then_idle(pool, edit nodes, idlers, load.readers) succeeds
}

// Stalls for 3 hours at one access, and for 10 at another.
data TwoStalls { short_at: Int?, long_at: Int, accesses: Int = 0 }

TwoStalls is Pace {
  fn stall(edit self, _access: Access) -> Duration {
    @accesses += 1
    if @accesses == @long_at { 10h } else if @accesses == @short_at { 3h } else { 1s }
  }
}

// Three reads in turn each hold back every node. A member retires the nodes that the first holds,
// and later sweeps. The second read comes before that sweep, or during a short stall in it, and the
// third during a long one.
fn sweep_between_reads(short_at: Int?, long_at: Int) {
  load = Load { live: 8, writers: 2, readers: 1, batch: 1 }
  pool = Pool.new(paced_words, load.larger_capacity(), fields: 1, threads: 3, batch: 1)
  cores.each(2, thread => {
    with Pace = Steady {} {
      pool.join((edit member) => if thread == 0 {
        nodes = List.filled_by(load.live, _ => member.allocate([0]))
        sim.sleep(2h)
        for node in nodes { member.retire(node) }
        if short_at is none { sim.sleep(3h) }

        var pace = TwoStalls { short_at, long_at }
        with Pace = edit pace { member.sweep() }
        expect pace.accesses < 100
      } else {
        sim.sleep(1h)
        member.read((_, _) => sim.sleep(2h))
        var nodes = List.filled_by(load.live, _ => member.allocate([0]))
        for _ in 0..2 {
          member.read((_, _) => pool.join((edit writer) => {
            for edit node in nodes { replace_node(edit writer, edit node) }
          }))

          sim.sleep(4h)
        }
      })
    }
  })
}

test "the larger formula's capacity is enough wherever a sweep stalls" {
  expect sweep_between_reads(none, each(1..100)) succeeds
}

// The short stall is in the sweep's first few accesses, which last until it looks at the piles.
test "the larger formula's capacity is enough if a sweep stalls, and then stalls again" {
  short_at = each(1..10)
  expect sweep_between_reads(short_at, short_at + each(1..40)) succeeds
}

test "a reader that keeps touching new nodes holds back more each time" {
  pool = Pool.new(fake_words, capacity: 50, fields: 1, threads: 2, batch: 1)
  pool.join((edit writer) => pool.join((edit slow) => slow.read((reader, _) => {
    var node = writer.allocate([0])
    for touches in 1..50 {
      expect reader.protect(node) is not none
      replace_node(edit writer, edit node)
      expect pool.census().retired == touches
    }
  })))
}
