// Examples of `publish_empty`, with their answers written out. Time is simulated, so a sleep ends
// only once all the other threads have done what they can.
import heavykeys { Mailboxes, Plan, Reading, TooEarly, Window, mailboxes }
import tasks
import ./harness { Published, Shelf, reading, run }

const plan = Plan { window_length: 60, publish_empty: true }

with Published = Shelf.new(), Mailboxes = mailboxes(plan)

// Each published window's start and sum. An empty one has no sum.
fn sums_or_empty() -> List<(Int, i128?)> {
  Published.all().map(window => {
    (Int(window.start), if window.rows.is_empty() { none } else { window.rows.sum(row => row.sum) })
  })
}

const far_apart: List<Reading> = [reading(65, 1, 10), reading(245, 2, 5)]

test "the empty windows between two readings are published, with nothing in them" {
  run(plan, (edit sender) => sender.add_all(far_apart))
  expect sums_or_empty() == [(60, 10), (120, none), (180, none), (240, 5)]
  expect Published.all()[1..3]
    == [120, 180].map(start => Window { start, rows: [], loads: [0, 0, 0, 0], duplicated_rows: 0 })
}

test "empty windows are left out unless the plan asks for them" {
  plain = Plan { window_length: 60 }
  with Mailboxes = mailboxes(plain) { run(plain, (edit sender) => sender.add_all(far_apart)) }
  expect sums_or_empty() == [(60, 10), (240, 5)]
}

test "each silent window comes out as it closes, without waiting for the next reading" {
  simulate(only: [], () => run(plan, (edit sender) => {
    sender.add(reading(5, 1, 10))
    sender.advance_to(180)
    _ = tasks.sleep(1h)
    expect sums_or_empty() == [(0, 10), (60, none), (120, none)]
  }))

  expect sums_or_empty() == [(0, 10), (60, none), (120, none)]
}

test "a window that hasn't ended isn't published as empty when the feed returns" {
  simulate(only: [], () => run(plan, (edit sender) => {
    sender.add(reading(5, 1, 10))
    sender.advance_to(179)
  }))

  expect sums_or_empty() == [(0, 10), (60, none)]
}

test "nothing is published before the first window that had readings" {
  has_reading = each(false, true)
  simulate(only: [], () => run(plan, (edit sender) => {
    sender.advance_to(0)
    sender.advance_to(600)
    if has_reading { sender.add(reading(610, 1, 1)) }
  }))

  expect sums_or_empty() == if has_reading { [(600, 1)] } else { [] }
}

test "an empty window waits out its grace, or is published when the feed returns if it has ended" {
  patient = Plan { ..plan, grace: 100 }
  with Mailboxes = mailboxes(patient) {
    simulate(only: [], () => run(patient, (edit sender) => {
      sender.add(reading(5, 1, 10))
      sender.advance_to(250)
      _ = tasks.sleep(1h)
      expect sums_or_empty() == [(0, 10), (60, none)]
      sender.add(reading(125, 1, 7))
    }))
  }

  expect sums_or_empty() == [(0, 10), (60, none), (120, 7), (180, none)]
}

test "the empty windows run to the latest time of any sender, whichever finishes first" {
  two = Plan { ..plan, senders: 2, mergers: 3 }
  slow_sender = each(none, some(0), some(1))
  with Mailboxes = mailboxes(two) {
    simulate(only: [], () => run(two, (edit sender) => {
      if sender.index == slow_sender { _ = tasks.sleep(1h) }
      if sender.index == 0 {
        sender.add(reading(5, 1, 10))
        sender.advance_to(360)
      } else {
        sender.add(reading(130, 1, 2))
      }
    }))
  }

  expect sums_or_empty() == [(0, 10), (60, none), (120, 2), (180, none), (240, none), (300, none)]
}

test "a reading that's too early leads to no empty windows" {
  limited = Plan { ..plan, max_jump: 2 }
  with Mailboxes = mailboxes(limited) {
    run(limited, (edit sender) => {
      sender.add(reading(5, 1, 1))
      expect sender.add(reading(600, 1, 9)) fails TooEarly { time: 600, position: 0 }
      sender.add(reading(125, 1, 2))
    })
  }

  expect sums_or_empty() == [(0, 1), (60, none), (120, 2)]
}

const largest = Int.max_value()

test "empty windows reach to the end of time" {
  shortest = Plan { ..plan, window_length: 1, grace: each(0, 1, largest) }
  ends_with_reading = each(false, true)
  with Mailboxes = mailboxes(shortest) {
    run(shortest, (edit sender) => {
      sender.add(reading(largest - 2, 1, 1))
      if ends_with_reading {
        sender.add(reading(largest, 1, 2))
      } else {
        sender.advance_to(largest)
      }
    })
  }

  expect sums_or_empty()[..2] == [(largest - 2, 1), (largest - 1, none)]
  expect sums_or_empty()[2..] == if ends_with_reading { [(largest, 2)] } else { [] }
}
