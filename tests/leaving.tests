// What becomes of the nodes that departed members leave, and what they cost the other members.
import ../memory { Memory, fake_words }
import ../reclaim { Census, Handle, Member, Pool, Reader }
import ./pacing { Pace, PacedWords, Steady, paced_words }

with memory
with Pace = Steady {}

fn allocate_many<M: Memory>(edit member: Member<M>, count: Size) -> List<Handle> {
  List.filled_by(count, _ => member.allocate([0]))
}

fn retire_and_leave<M: Memory>(pool: Pool<M>, nodes: [Handle]) {
  pool.join((edit member) => {
    for node in nodes { member.retire(node) }
  })
}

test "a node that was left is freed once the read that held it ends, though another begins" {
  pool = Pool.new(fake_words, capacity: 1000, fields: 1, threads: 2)
  pool.join((edit sleeper) => {
    nodes = allocate_many(edit sleeper, 1000)
    sleeper.read((_, _) => retire_and_leave(pool, nodes))
    sleeper.read((_, _) => pool.join((edit newcomer) => {
      expect newcomer.allocate([0]) succeeds
      expect pool.census() == Census { live: 1, retired: 0, free: 999 }
    }))
  })
}

type Few = u8 where it < 6

// A passing reader holds back some nodes of its own, which are left while it reads.
type Step = join(Few) | sweep | widen(Few) | pass_by(Few)

fn Step.run(
  self,
  pool: Pool<PacedWords>,
  sleeper: Reader<PacedWords>,
  edit stayer: Member<PacedWords>,
) {
  match self {
    :join(count) => pool.join((edit member) => {
      for _ in 0..count { member.retire(member.allocate([0])) }
    })
    :sweep => stayer.sweep()
    :widen(count) => {
      nodes = allocate_many(edit stayer, count)
      for node in nodes { expect sleeper.protect(node) is not none }
      retire_and_leave(pool, nodes)
    }
    :pass_by(count) => {
      nodes = allocate_many(edit stayer, count)
      stayer.read((_, _) => retire_and_leave(pool, nodes))
    }
  }
}

const most_left = 30

// Returns how many accesses each step makes, once `left` nodes have been left to a sleeper. Another
// reader held them too at first, from an earlier seat or a later one.
fn costs(steps: [Step], left: Size, is_sleeper_first: Bool) -> List<Int> {
  pool = Pool.new(paced_words, most_left + 6 * steps.size, fields: 1, threads: 3, batch: 4)
  pool.join((edit sleeper) => pool.join((edit stayer) => {
    if not is_sleeper_first { swap(edit sleeper, edit stayer) }
    nodes = allocate_many(edit sleeper, most_left)
    sleeper.read((reader, _) => {
      stayer.read((_, _) => retire_and_leave(pool, nodes[..left]))
      pool.join(_ => {})
      steps.map(step => {
        before = Pace.accesses
        step.run(pool, reader, edit stayer)
        Pace.accesses - before
      })
    })
  }))
}

test "no call costs more for the number of nodes that were left to a sleeper" (
  steps: List<Step>,
  is_sleeper_first: Bool,
) {
  expect costs(steps, most_left, is_sleeper_first) == costs(steps, 1, is_sleeper_first)
}
