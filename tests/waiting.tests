// What a slow or quiet thread does to the others. Time is simulated, so a sleep ends only once all
// the other threads have done what they can.
import heavykeys { Mailboxes, Plan, Reading, mailboxes }
import tasks
import ./harness { Published, Shelf, published_totals, run, run_with }

locked port Fed = Counter { add, total }

type Counter { count: Int = 0 }

fn Counter.add(edit self) { @count += 1 }

fn Counter.total(self) -> Int { @count }

const plan = Plan { window_length: 1, senders: 2, workers: 2, queue_size: 2, max_open_windows: 2 }

with Published = Shelf.new(), Fed = Counter {}, Mailboxes = mailboxes(plan)

test "a window waits for a quiet sender, and is published as soon as that one moves on" {
  simulate(only: [], () => run(plan, (edit sender) => {
    if sender.index == 0 {
      for time in 0..100 {
        sender.add(Reading { time, key: time, value: 1 })
        Fed.add()
      }
    } else {
      _ = tasks.sleep(1h)
      expect Published.all() == []

      // The other has sent two windows, and is holding a third.
      expect Fed.total() == 3

      sender.add(Reading { time: 0, key: 0, value: 5 })
      sender.advance_to(1)
      _ = tasks.sleep(1h)
      expect Published.all().map(window => window.rows[0].sum) == [6]
    }
  }))

  expect published_totals().size == 100
}

test "the windows that a grace keeps open don't count toward how far a sender can run ahead" {
  (grace, kept_open) = each((1, 1), (10, 1), (11, 2), (300, 30))
  patient = Plan { ..plan, window_length: 10, grace }
  with Mailboxes = mailboxes(patient) {
    simulate(only: [], () => run(patient, (edit sender) => {
      if sender.index == 0 {
        for time in 0..1000 by 10 {
          sender.add(Reading { time, key: time, value: 1 })
          Fed.add()
        }
      } else {
        _ = tasks.sleep(1h)
        expect Fed.total() == 3 + kept_open
      }
    }))
  }

  expect published_totals().size == 100
}

test "a sender doesn't wait for one that's in the same window, and still in the last one's grace" {
  tight = Plan { ..plan, window_length: 60, grace: 10, batch_size: 1, max_open_windows: 1 }
  with Mailboxes = mailboxes(tight) {
    simulate(only: [], () => run(tight, (edit sender) => {
      if sender.index == 0 {
        for time in 600..660 {
          sender.add(Reading { time, key: 1, value: 1 })
          Fed.add()
        }
      } else {
        sender.advance_to(600)
        _ = tasks.sleep(1h)
        expect Fed.total() == 60
      }
    }))
  }
}

test "a slow publisher holds stragglers back too" {
  patient = Plan { ..plan, senders: 1, grace: 20, batch_size: 2 }
  with Mailboxes = mailboxes(patient) {
    run_with(
      patient,
      (edit sender) => {
        for time in 0..500 {
          sender.advance_to(time + 20)
          sender.add(Reading { time, key: time, value: 1 })
          Fed.add()
        }
      },
      window => {
        if window.start == 0 {
          _ = tasks.sleep(1h)
          expect Fed.total() < 60
        }

        Published.put(window)
      },
    )
  }

  expect published_totals().size == 500
}

test "a sender with many batches isn't held up while it's within its windows" {
  roomy = Plan { window_length: 100, senders: 2, workers: 2, batch_size: 1 }
  with Mailboxes = mailboxes(roomy) {
    simulate(only: [], () => run(roomy, (edit sender) => {
      if sender.index == 0 {
        for time in 0..800 by 5 {
          sender.add(Reading { time, key: 1, value: 1 })
          Fed.add()
        }
      } else {
        _ = tasks.sleep(1h)
        expect Fed.total() == 160
      }
    }))
  }

  expect published_totals().map(((_, rows)) => rows[0].count) == List.filled(8, 20)
}

test "a slow publisher holds the senders back" {
  run_with(
    plan,
    (edit sender) => {
      for time in 0..500 {
        sender.add(Reading { time, key: time, value: 1 })
        Fed.add()
      }
    },
    window => {
      if window.start == 0 {
        _ = tasks.sleep(1h)
        expect Fed.total() < 60
      }

      Published.put(window)
    },
  )

  expect published_totals().size == 500
}
