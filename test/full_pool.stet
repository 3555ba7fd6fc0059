// Times allocations that fail while a reader holds back all of a million slots.
import ../memory { Ram }
import ../reclaim { Census, Full, Holder, Member, Pool, Report }
import ./checks { check, check_census, check_time }

const capacity = 1_000_000

fn is_full(edit member: Member) -> Bool {
  _ = member.allocate([0]) catch Full {} { return true }
  false
}

fn main() {
  with Ram = memory.new_ram() {
    pool = Pool.new(memory.new_words, capacity, fields: 1, threads: 3)
    pool.join((edit a) => pool.join((edit b) => pool.join((edit c) => {
      nodes = List.filled_by(capacity, _ => a.allocate([0]))
      holder = Holder { seat: a.seat, held: capacity, held_alone: capacity }
      a.read((_, _) => {
        for node in nodes { b.retire(node) }
        check_time("100,000 allocations that fail, with a million held", 1s, () => {
          for _ in 0..100_000 { check(is_full(edit c), "a held slot isn't reused") }
        })

        check(pool.report() == Report { readers: [holder], freeable: 0 }, "the reader is to blame")
      })

      a.read((_, _) => {
        check(not is_full(edit c), "the next read holds nothing back")
        check_census(pool, Census { live: 1, retired: 0, free: capacity - 1 })
      })
    })))
  }
}
