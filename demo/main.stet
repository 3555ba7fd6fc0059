// A reader stops halfway along a sorted list, and stays there while four threads replace the list's
// nodes 200,000 times. The pool has only a few thousand slots.
import cores
import random
import ../memory { Ram }
import ../reclaim { Pool }
import ../sorted_list { SortedList }

const keys = 100
const capacity = 4096
const writers = 4
const rounds = 5
const turns = 10_000

// Gives random keys new nodes. Each writer has keys of its own, so that none ends up missing.
fn churn(pool: Pool, list: SortedList, writer: Int, seed: Int) {
  var rng = random.new(u64(seed))
  pool.join((edit member) => {
    for _ in 0..turns {
      key = rng.below(keys / writers) * writers + writer
      if list.remove(edit member, key) { _ = list.insert(edit member, key) }
    }
  })
}

fn print_row(label: Str, cells: [Text]) {
  Console.print(label.pad_end(28) + cells.map(cell => cell.pad_start(9)).join(""))
}

fn print_census(label: Str, pool: Pool) {
  census = pool.census()
  print_row(label, [census.live, census.retired, census.free].map(count => count.with_commas()))
}

fn sleep_through_churn() {
  pool = Pool.new(memory.new_words, capacity, sorted_list.fields, threads: writers + 1)
  pool.join((edit member) => {
    list = SortedList.new(edit member)
    for key in 0..keys { _ = list.insert(edit member, key) }

    print_row("", ["live", "retired", "free"])
    var visited = 0
    list.each(edit member, key => {
      visited += 1
      if key != keys / 2 { return }

      print_census("reader asleep at key {key}", pool)
      for round in 1..=rounds {
        cores.each(writers, writer => churn(pool, list, writer, round * writers + writer))
        print_census("{(round * writers * turns).with_commas()} nodes replaced", pool)
      }
    })

    member.sweep()
    print_census("reader done, with {visited} keys", pool)
  })
}

fn main() {
  with Ram = memory.new_ram() { sleep_through_churn() }
}
