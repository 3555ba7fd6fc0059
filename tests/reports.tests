// A report says which reader is to blame for the retired slots.
import cores
import sim
import tasks { StopReport }
import ../memory { Buffered, FakeWords, fake_words }
import ../reclaim { Census, Full, Holder, Pool, Report }

with memory

test "a report says what each reader holds, and holds alone, while every seat is taken" {
  pool = Pool.new(fake_words, capacity: 2000, fields: 1, threads: 3)
  pool.join((edit a) => pool.join((edit b) => pool.join((edit c) => {
    (a_seat, b_seat) = (a.seat, b.seat)
    var nodes = List.filled_by(1000, _ => a.allocate([0]))
    a.read((_, _) => {
      b.sweep()
      nodes += List.filled_by(600, _ => b.allocate([0]))
      b.read((_, _) => {
        c.sweep()
        nodes += List.filled_by(30, _ => c.allocate([0]))
        for node in nodes { c.retire(node) }
        expect pool.census() == Census { live: 0, retired: 1630, free: 370 }

        words = copy Buffered.words
        expect pool.report() == Report {
          readers: [
            Holder { seat: a_seat, held: 1000, held_alone: 0 },
            Holder { seat: b_seat, held: 1600, held_alone: 600 },
          ],
          freeable: 30,
        }

        expect Buffered.words == words
        expect pool.census() == Census { live: 0, retired: 1630, free: 370 }
      })

      expect pool.report() == Report {
        readers: [Holder { seat: a_seat, held: 1000, held_alone: 1000 }],
        freeable: 630,
      }

      expect c.full_sweep() == 630
    })
  })))
}

fn panic_in_read(pool: Pool<FakeWords>) {
  pool.join((edit member) => member.read((_, edit inside) => {
    inside.retire(inside.allocate([7]))
    panic("it stops here")
  }))
}

test "a member that panicked in a read is still to blame for what its span holds" {
  pool = Pool.new(fake_words, capacity: 1, fields: 1, threads: 2)
  sim.allow_panics(1)
  expect tasks.isolated(() => panic_in_read(pool)) fails StopReport { reason: :panic, .. }
  expect pool.join((edit member) => member.allocate([8])) fails Full {}
  expect pool.report()
    == Report { readers: [Holder { seat: 0, held: 1, held_alone: 1 }], freeable: 0 }
}

test "a report that's made while others work stays within the pool's size" (_order: u64) {
  pool = Pool.new(fake_words, capacity: 3, fields: 1, threads: 2, batch: 2)
  simulate(only: [], () => cores.each(3, thread => {
    for _ in 0..6 {
      if thread == 0 {
        report = pool.report()
        expect report.readers.map(reader => reader.seat) is [] | [0] | [1] | [0, 1]
        expect report.readers.all(reader => 0 <= reader.held_alone <= reader.held <= 3)
        expect 0 <= report.freeable <= 3 - report.readers.sum(reader => reader.held_alone)
      } else {
        pool.join((edit member) => member.read((_, edit inside) => {
          inside.retire(inside.allocate([7]) catch Full {} { return })
        }))
      }
    }
  }))
}
