// Times one member as it fills a pool that has thousands of seats by small groups.
import ../memory { Ram }
import ../reclaim { Census, Pool }
import ./checks { check_census, check_time }

const capacity = 1_200_000

fn main() {
  with Ram = memory.new_ram() {
    pool = Pool.new(memory.new_words, capacity, fields: 1, threads: 4096)
    group: List<List<u64>> = [[1], [2], [3]]
    check_time("400,000 groups of 3, with 4,096 seats", 2s, () => pool.join((edit member) => {
      for _ in 0..capacity / 3 { _ = member.allocate_group(group) }
    }))

    check_census(pool, Census { live: capacity, retired: 0, free: 0 })
  }
}
