// A member that's stalled or stopped keeps only a few slots from the others.
import cores
import random { Rng }
import sim
import tasks { StopReport }
import ../memory { Buffered, Memory, fake_words }
import ../reclaim { Census, Full, Handle, Member, Pool }
import ./pacing { Access, Pace, PacedWords, Steady, paced_words, sleep_until }

with memory
with Pace = Steady {}

// Allocates until the pool is full.
fn allocate_all<M: Memory>(edit member: Member<M>, value: u64) -> List<Handle> {
  var nodes = List<Handle>()
  loop {
    nodes.push(member.allocate([value]) catch Full {} { return nodes })
  }
}

const week = 168h

// B's read and C's both hold every node, and B's ends. D's full sweep then stalls for two weeks.
fn allocate_during_stall(stall_at: Int) {
  capacity = 3000
  pool = Pool.new(paced_words, capacity, fields: 1, threads: 4)
  start = Clock.monotonic()
  cores.each(2, thread => with Pace = Steady {} {
    if thread == 1 {
      sleep_until(start + week)
      pool.join((edit d) => with Pace = Steady { stall_at, stall_for: week * 2 } {
        _ = d.full_sweep()
      })

      return
    }

    pool.join((edit a) => pool.join((edit b) => pool.join((edit c) => {
      nodes = allocate_all(edit a, 7)
      c.read((reader, _) => {
        watched = [0, 1500, 2999].filter_map(at => reader.protect(nodes[at]))
        b.read((other, _) => {
          expect other.protect(nodes[1]) is not none
          for node in nodes { a.retire(node) }
          a.sweep()
        })

        sleep_until(start + week * 2)
        expect a.allocate([8]) fails Full {}
        expect watched.map(node => node.get(0)) == [7, 7, 7]
      })

      early = allocate_all(edit a, 8).size
      expect early >= 2000 and Clock.monotonic() < start + week * 3
      sleep_until(start + week * 4)
      expect allocate_all(edit a, 8).size == capacity - early
      expect pool.census() == Census { live: capacity, retired: 0, free: 0 }
    })))
  })
}

test "while a full sweep is stalled among 3,000 nodes, others can allocate 2,000 of their slots" {
  allocate_during_stall(each(1, 12, 20, 300, 700, 1200, 4000, 8000))
}

// Stops its task before one access, as a limit may.
data Stop { stop_at: Int, accesses: Int = 0 }

Stop is Pace {
  fn stall(edit self, _access: Access) -> Duration {
    @accesses += 1
    if @accesses == @stop_at { panic("it stops here") }
    0s
  }
}

type Call = leave | sweep | full_sweep | retire | allocate | allocate_group

const group_size = 5

// Joins, makes the call and leaves. What it makes, it retires.
fn Call.make(self, pool: Pool<PacedWords>, spare: [Handle]) {
  pool.join((edit member) => {
    made: List<Handle> = match self {
      :allocate => [member.allocate([0]) catch Full {} { return }]
      :allocate_group => member.allocate_group(List.filled(group_size, [0])) catch Full {} {
        return
      }
      :retire => spare
      else => []
    }

    for node in made { member.retire(node) }
    if self is :sweep { member.sweep() }
    if self is :full_sweep { member.full_sweep() }
  })
}

// Each member may begin a read, end one, or do both.
fn change_reads(edit members: List<Member<PacedWords>>, edit rng: Rng) {
  for edit member in members {
    if rng.below(2) == 0 { reclaim.end_read(edit member) }
    if rng.below(2) == 0 { reclaim.begin_read(edit member) }
  }
}

// Three members fill the pool and retire it all, while their reads come and go. A fourth is then
// stopped in a call. Returns how many slots it keeps, apart from its own nodes.
fn kept_after_stop(pool: Pool<PacedWords>, call: Call, stop_at: Int, seed: u64) -> Int {
  var rng = random.new(seed), members = List.filled_by(3, _ => reclaim.arrive(pool))
  nodes = allocate_all(edit members[0], 7)
  spare = if call is :retire { nodes.first_items(nodes.size / 10) } else { [] }
  for part in nodes[spare.size..].chunks(nodes.size / (1 + rng.below(3))) {
    change_reads(edit members, edit rng)
    for node in part { members[rng.below(3)].retire(node) }
  }

  change_reads(edit members, edit rng)
  sim.allow_panics(1)
  tasks.isolated(() => with Pace = Stop { stop_at } {
    call.make(pool, spare)
  }) catch StopReport(_) {}

  // Whatever it left behind, the others go on as usual.
  change_reads(edit members, edit rng)
  members[0].full_sweep()
  for edit member in members { reclaim.end_read(edit member) }
  fresh = allocate_all(edit members[0], 8)
  live = members[0].read((reader, _) => {
    // A slot that was freed twice would have been given out twice.
    expect fresh.all(node => reader.protect(node)?.compare_swap(0, 8, 9) == true)
    fresh.size + spare.count(node => reader.protect(node) is not none)
  })

  making = if call is :allocate_group { group_size } else { Int(call is :allocate) }
  nodes.size - live - making
}

const readme: [u8] = embed "../README.md"

// The most slots that README.md lets a member keep, with a batch of 64 and 4 seats.
const most_kept = 64 + 4 + 256

test "the number here is the README's" {
  expect readme.contains("    batch + threads + 256\n") and readme.contains("{most_kept} slots")
}

test "wherever a member is stopped, and whatever was held back, it keeps few slots" (
  call: Call,
  seed: u64,
) {
  pool = Pool.new(paced_words, capacity: 800, fields: 1, threads: 4)
  var rng = random.new(seed)
  expect kept_after_stop(pool, call, 1 + rng.below(1 << (4 + rng.below(9))), seed) <= most_kept
}

test "at every access of a call that takes many turns, it has at most a batch and a handful" {
  pool = Pool.new(paced_words, capacity: 20, fields: 1, threads: 4, batch: 2)
  call: Call = each(:full_sweep, :retire)
  expect kept_after_stop(reclaim.with_handful(pool, 2), call, each(1..300), each(1, 2, 3, 4))
    <= 2 + 2
}

// Three members in turn each retire 200 nodes under a read of their own. Then the reads all end.
fn members_after_three_reads(pool: Pool<PacedWords>) -> List<Member<PacedWords>> {
  var members = List.filled_by(3, _ => reclaim.arrive(pool))
  for edit member in members {
    nodes = List.filled_by(200, _ => member.allocate([7, 7]))
    reclaim.begin_read(edit member)
    for node in nodes { member.retire(node) }
    member.sweep()
  }

  expect pool.report().readers.map(reader => reader.held_alone) == [200, 200, 200]
  for edit member in members { reclaim.end_read(edit member) }
  members
}

// Filling the pool takes most of the time, so each run tries 50 stops from the same words.
test "wherever a member is stopped, it has one handful in all from several ended reads" {
  many = 3200  // Joining and leaving take fewer accesses than this.
  first_stop = 1 + 50 * each(0..many / 50)
  pool = Pool.new(paced_words, capacity: 600, fields: 2, threads: 4)
  var members = members_after_three_reads(pool)
  words = copy Buffered.words
  sim.allow_panics(50)
  for stop_at in first_stop..first_stop + 50 {
    Buffered.restore(words)
    tasks.isolated(() => with Pace = Stop { stop_at } {
      pool.join(_ => {})
    }) catch StopReport(_) {
      expect stop_at < many
    }

    for _ in 0..600 - most_kept { expect members[0].allocate([8, 8]) succeeds }
  }
}

// Every node is piled for a read that then ends, and two other reads hold them all too. Three
// members sweep a few at a time, while one of those reads ends, and the next at its seat gets some.
test "members that share out an ended read's nodes free none early, and each once" (_order: u64) {
  pool = reclaim.with_handful(Pool.new(fake_words, capacity: 9, fields: 1, threads: 6), 2)
  pool.join((edit first) => pool.join((edit second) => pool.join((edit last) => {
    nodes = allocate_all(edit first, 7)
    last.read((reader, _) => {
      watched = nodes.filter_map(node => reader.protect(node))
      reclaim.begin_read(edit second)
      first.read((_, edit inside) => {
        for node in nodes[3..] { inside.retire(node) }
        inside.sweep()
      })

      reclaim.begin_read(edit first)
      simulate(
        only: [],
        () => tasks.all(
          () => {
            sim.sleep(100ms)
            reclaim.end_read(edit second)
            reclaim.begin_read(edit second)
          },
          () => cores.each(3, thread => pool.join((edit member) => {
            member.retire(nodes[thread])
            _ = member.full_sweep()
          })),
        ),
      )

      expect watched.map(node => node.get(0)) == List.filled(9, 7)
      expect pool.census() == Census { live: 0, retired: 9, free: 0 }
    })

    reclaim.end_read(edit first)
    reclaim.end_read(edit second)
    expect last.full_sweep() == 9 and allocate_all(edit last, 8).size == 9
  })))
}
