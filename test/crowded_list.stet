// Times one short list that's shared by far more threads than there are cores.
import cores
import random
import ../memory { Ram }
import ../reclaim { Pool }
import ../sorted_list { SortedList }
import ./checks { check_time }

const threads = 64

data WrongSize { found: Int, expected: Int }

// Returns how many more keys this thread inserted than it removed.
fn churn(pool: Pool, list: SortedList, seed: Int) -> Int {
  var rng = random.new(u64(seed)), balance = 0
  pool.join((edit member) => {
    for _ in 0..5000 {
      key = rng.below(8)
      balance += if rng.below(2) == 0 {
        Int(list.insert(edit member, key))
      } else {
        -Int(list.remove(edit member, key))
      }
    }
  })

  balance
}

// `cores.map` would start only a thread for each core, so each thread puts its balance here.
type Balance { keys: Int = 0 }

fn Balance.add(edit self, keys: Int) { @keys += keys }
fn Balance.total(self) -> Int { @keys }

locked port Inserted = Balance { add, total }

fn main() {
  with Ram = memory.new_ram(), Inserted = Balance {} {
    pool =
      Pool.new(memory.new_words, capacity: 2_000_000, fields: sorted_list.fields, threads: threads)
    list = pool.join((edit member) => SortedList.new(edit member))
    check_time("5,000 calls from each of {threads} threads, on 8 keys", 6s, () => {
      cores.each(threads, seed => Inserted.add(churn(pool, list, seed)))
    })

    var found = 0
    pool.join((edit member) => list.each(edit member, _ => { found += 1 }))
    if found != Inserted.total() { fail WrongSize { found, expected: Inserted.total() } }
  }
}
