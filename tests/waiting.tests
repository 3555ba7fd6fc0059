// A list's call that waits for another has to give up its core, and make nobody else wait for it.
import cores
import sim
import ../memory
import ../reclaim { Member, Pool }
import ../sorted_list { SortedList }
import ./helpers { new_list }
import ./pacing { Access, Pace, PacedWords, Steady, paced_words }

with memory
with Pace = Steady {}

// No call below makes this many accesses unless it waits.
const many = 80

// Each pause lasts for hours, as if the system had given the core to other threads.
data Waiter { accesses_in_a_row: Int = 0 }

Waiter is Pace {
  fn stall(edit self, access: Access) -> Duration {
    if access is :pause {
      @accesses_in_a_row = 0
      return 10h
    }

    @accesses_in_a_row += 1
    if @accesses_in_a_row == many { panic("it spins, and never pauses") }
    1s
  }
}

type Key = Int where 0 <= it <= 6
type Change = insert(Key) | remove(Key)

fn Change.make(self, list: SortedList, edit member: Member<PacedWords>) {
  _ = match self {
    :insert(key) => list.insert(edit member, key)
    :remove(key) => list.remove(edit member, key)
  }
}

// The list is 1, 3 and 5. One change stalls for an hour, and another is made meanwhile. Once the
// first has ended, a third thread empties the list, while the second may still be in a pause.
fn change_during_stall(stalled: Change, stall_at: Int, other: Change) {
  pool = Pool.new(paced_words, capacity: 6, fields: sorted_list.fields, threads: 3)
  list = new_list(pool, [1, 3, 5])
  start = Clock.monotonic()
  cores.each(3, thread => with Pace = Steady {} {
    pool.join((edit member) => match thread {
      0 => with Pace = Steady { stall_at } { stalled.make(list, edit member) }
      1 => {
        sim.sleep(10m)
        with Pace = Waiter {} { other.make(list, edit member) }
      }
      else => {
        sim.sleep(2h)
        for key in 0..=6 { _ = list.remove(edit member, key) }
        expect Clock.monotonic() - start < 3h
      }
    })
  })
}

test "wherever a change stalls, one that waits for it pauses, and holds no lock meanwhile" {
  stalled: Change = each(:insert(4), :remove(3))
  key: Key = each(0..7)
  change_during_stall(stalled, each(1..40), each(Change.insert(key), Change.remove(key)))
}
