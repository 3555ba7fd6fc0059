// Times one member as it fills a pool that has thousands of seats by small groups.
import ../memory { Ram }
import ../reclaim { Census, Pool }

const capacity = 1_200_000

data TooSlow { took: Duration }
data WrongCensus { found: Census }

fn main() {
  with Ram = memory.new_ram() {
    pool = Pool.new(memory.new_words, capacity, fields: 1, threads: 4096)
    group: List<List<u64>> = [[1], [2], [3]]
    start = Clock.monotonic()
    pool.join((edit member) => {
      for _ in 0..capacity / 3 { _ = member.allocate_group(group) }
    })

    took = Clock.monotonic() - start
    Console.print("400,000 groups of 3, with 4,096 seats: {took}")
    if took >= 2s { fail TooSlow { took } }

    found = pool.census()
    if found != (Census { live: capacity, retired: 0, free: 0 }) { fail WrongCensus { found } }
  }
}
