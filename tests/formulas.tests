// README.md's two formulas for a pool's capacity, and checks that it still gives them.
import ../reclaim { Count }

const readme: [u8] = embed "../README.md"

pub data Load { live: Int, writers: Int, readers: Int, batch: Count }

// This is enough if calls never overlap.
pub fn Load.smaller_capacity(self) -> Int { @live + @readers * (@live + @writers * @batch) }

// This is enough even if they do.
pub fn Load.larger_capacity(self) -> Int { @live + @writers * @garbage_per_writer() }
pub fn Load.garbage_per_writer(self) -> Int { @batch + @readers * (@live + @writers * @batch) }

test "the formulas here are the README's" {
  expect readme.contains("    live + readers × (live + writers × batch)\n")
  expect readme.contains(
    "{Load { live: 13, writers: 4, readers: 5, batch: 1 }.smaller_capacity()} slots"
  )
  expect readme.contains("live + writers × (batch + readers × (live + writers × batch))")
  expect readme.contains(
    "{Load { live: 13, writers: 4, readers: 5, batch: 1 }.larger_capacity()} slots"
  )
}

test "the README counts members, as the tests here do" {
  term = each("writers", "readers")
  expect readme.contains("`{term}` is the number of members that")
}

test "the README's stack has the capacity that the larger formula asks for" {
  load = Load { live: 1 + 4, writers: 4, readers: 4, batch: 64 }
  expect readme.contains("capacity: {load.larger_capacity()}, fields: 2, threads: 4)")
}

test "the README's one thread gets the capacity that the smaller formula asks for" {
  load = Load { live: 10, writers: 1, readers: 2, batch: 1 }
  expect readme.contains("needs {load.smaller_capacity()} slots")
}
