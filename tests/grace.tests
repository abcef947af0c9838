// With `grace`, a straggler is a reading like any other, and its window is published just when its
// grace is over.
import heavykeys { Late, Mailboxes, Plan, Reading, Row, Sender, TooEarly, mailboxes }
import tasks
import ./harness {
  Broken, Few, Published, Shelf, Short, plain_closed, published_sums, published_totals, reading,
  run,
}

const plan = Plan { window_length: 60, grace: 10 }

with Published = Shelf.new(), Mailboxes = mailboxes(plan)

// Adds the readings one at a time, and returns the times of those that were late.
fn add_each(edit sender: Sender, readings: [Reading]) -> List<Int> {
  var late = List<Int>()
  for one in readings {
    sender.add(one) catch Late(refusal) { late.push(refusal.time) }
  }

  late
}

const first_slice: List<Reading> = [
  reading(59, 1, 10),
  reading(61, 1, 1),
  reading(58, 1, 20),
  reading(69, 2, 5),
  reading(0, 1, 30),
]

test "a window takes stragglers of any age until its grace is over" {
  run(plan, (edit sender) => {
    sender.add_all(first_slice)
    expect sender.add_all([reading(70, 2, 6), reading(59, 1, 40)]) fails Late {
      time: 59,
      position: 1,
    }
  })

  expect published_totals() == [
    (0, [Row { key: 1, count: 3, sum: 60, min: 10, max: 30 }]),
    (
      60,
      [
        Row { key: 1, count: 1, sum: 1, min: 1, max: 1 },
        Row { key: 2, count: 2, sum: 11, min: 5, max: 6 },
      ],
    ),
  ]
}

test "there's no grace unless the plan has one" {
  strict = Plan { window_length: 60 }
  with Mailboxes = mailboxes(strict) {
    expect run(strict, (edit sender) => sender.add_all(first_slice)) fails Late {
      time: 58,
      position: 2,
    }
  }
}

test "a grace of several windows works with the tightest plan" {
  tight = Plan { ..plan, grace: 150, max_open_windows: 1, queue_size: 1, batch_size: 1 }
  times = [200, 10, 130, 70, 209, 59, 210, 58, 60, 270, 119, 120]
  with Mailboxes = mailboxes(tight) {
    simulate(only: [], () => run(tight, (edit sender) => {
      expect add_each(edit sender, times.map(time => reading(time, 1, 1))) == [58, 119]
    }))
  }

  expect published_sums() == [(0, 2, 2), (60, 2, 2), (120, 2, 2), (180, 3, 3), (240, 1, 1)]
}

test "each sender goes by its own latest time, and a window is published once both have closed it" {
  two = Plan { ..plan, senders: 2 }
  with Mailboxes = mailboxes(two) {
    simulate(only: [], () => run(two, (edit sender) => {
      if sender.index == 0 {
        expect add_each(edit sender, [reading(5, 1, 10), reading(100, 1, 1), reading(6, 1, 99)])
          == [6]
      } else {
        sender.add(reading(65, 1, 2))
        sender.advance_to(69)
        sender.add(reading(7, 1, 20))
        sender.advance_to(70)
        sender.advance_to(0)
        expect add_each(edit sender, [reading(8, 1, 99)]) == [8]
      }

      // The second sender still has window 60 open for an hour after the first has returned.
      _ = tasks.sleep(1h * (1 + sender.index))
      expect published_sums() == [(0, 2, 30)]
    }))
  }

  expect published_sums() == [(0, 2, 30), (60, 2, 3)]
}

test "max_jump counts from the window of the latest time, even after a straggler" {
  limited = Plan { ..plan, max_jump: 2 }
  with Mailboxes = mailboxes(limited) {
    run(limited, (edit sender) => {
      sender.add(reading(65, 1, 1))
      expect sender.add(reading(240, 1, 9)) fails TooEarly { time: 240, position: 0 }
      sender.add(reading(55, 1, 2))
      sender.add(reading(239, 1, 3))
      expect sender.add(reading(56, 1, 9)) fails Late { time: 56, position: 0 }
    })
  }

  expect published_sums() == [(0, 1, 2), (60, 1, 1), (180, 1, 3)]
}

const three_windows: List<Reading> = [reading(5, 1, 10), reading(61, 1, 1), reading(129, 1, 2)]

test "a window that's still in its grace isn't published after a failure" {
  expect simulate(only: [], () => run(plan, (edit sender) => {
    expect add_each(edit sender, three_windows) == []
    fail Broken {}
  })) fails Broken {}

  expect published_sums() == [(0, 1, 10)]
}

test "every window closes when the feed returns" {
  run(plan, (edit sender) => { expect add_each(edit sender, three_windows) == [] })
  expect published_sums() == [(0, 1, 10), (60, 1, 1), (120, 1, 2)]
}

const largest = Int.max_value()

test "the largest grace keeps every window open" {
  endless = Plan { window_length: 1, grace: largest }
  with Mailboxes = mailboxes(endless) {
    run(endless, (edit sender) => {
      expect add_each(edit sender, [reading(largest, 1, 1), reading(0, 1, 2), reading(5, 1, 3)])
        == []
    })
  }

  expect published_sums() == [(0, 1, 2), (5, 1, 3), (largest, 1, 1)]
}

test "a grace of one less lets the largest time close the first window" {
  shorter = Plan { window_length: 1, grace: largest - 1 }
  with Mailboxes = mailboxes(shorter) {
    run(shorter, (edit sender) => {
      expect add_each(edit sender, [reading(largest, 1, 1), reading(0, 1, 2), reading(1, 1, 3)])
        == [0]
    })
  }

  expect published_sums() == [(1, 1, 3), (largest, 1, 1)]
}

test "a longer grace loses fewer readings, and one as long as the delays loses none" {
  (grace, late) = each((0, 4725), (1000, 1090), (2000, 0))
  minutes = Plan { window_length: 60_000, grace }
  readings = List.filled_by(300_000, i => reading(2000 + 2 * i - 7919 * i % 2001, i % 500, 1))
  with Mailboxes = mailboxes(minutes) {
    run(minutes, (edit sender) => { expect add_each(edit sender, readings).size == late })
  }

  counts = published_sums().map(((_, count, _)) => count)
  expect counts.sum() == 300_000 - late
  if late > 0 { return }
  expect counts.size == 11 and counts[0] == 29_494 and counts[10] == 503

  totals = published_totals()
  strict = Plan { window_length: 60_000 }
  with Published = Shelf.new(), Mailboxes = mailboxes(strict) {
    run(strict, (edit sender) => sender.add_all(readings.sorted_by(one => one.time)))
    expect published_totals() == totals
  }
}

const spreading = Plan { ..plan, max_spread: 2, review_every: 100, batch_size: 10 }

fn many(count: Size, time: Int, key: Int) -> List<Reading> {
  List.filled(count, Reading { time, key, value: 1 })
}

test "a heavy key's stragglers are spread like its other readings" {
  with Mailboxes = mailboxes(spreading) {
    run(spreading, (edit sender) => {
      sender.add_all(List.filled_by(10_000, at => reading(59 + at % 2, 7, 1)))
      expect sender.heavy_keys() == [7]
    })
  }

  expect published_sums() == [(0, 5000, 5000), (60, 5000, 5000)]
  windows = Published.all()
  expect windows.all(window => window.loads.sum() == 5000)
  loads = List.filled_by(4, worker => windows.sum(window => window.loads[worker])).sorted()
  expect loads[..2] == [0, 0] and loads[2..].all(load => 4500 <= load <= 5500)
}

test "stragglers make their key heavy just when their review is due, and weren't spread before it" {
  with Mailboxes = mailboxes(spreading) {
    run(spreading, (edit sender) => {
      sender.advance_to(60)
      sender.add_all(many(99, 59, 7))
      expect sender.heavy_keys() == []
      sender.add_all(many(1, 59, 7))
      expect sender.heavy_keys() == [7]
    })
  }

  expect Published.all()[0].loads.sorted() == [0, 0, 0, 100]
}

test "stragglers are spread if their key was heavy, even if it cools before their window closes" {
  seldom = Plan { ..spreading, heavy_per_mille: 800, max_spread: 4 }
  with Mailboxes = mailboxes(seldom) {
    run(seldom, (edit sender) => {
      sender.add_all(many(100, 60, 7) + many(30, 59, 7) + many(70, 60, 8))
      expect sender.heavy_keys() == []
    })
  }

  // Their three batches go to the two workers that are neither key's home.
  expect Published.all()[0].loads.sorted() == [0, 0, 10, 20]
}

type Grace = Int where 0 <= it <= 10

data Step { pause: Short, delay: Grace, key: Few }

test "after each reading, just the windows whose grace is over have been published, in full" (
  length: Few,
  room: Few,
  grace: Grace,
  steps: List<Step>,
) {
  rules = Plan {
    window_length: length,
    grace,
    workers: 2,
    review_every: 5,
    batch_size: room,
    queue_size: room,
    max_open_windows: room,
  }

  var readings = List<Reading>(), now = 10
  for Step { pause, delay, key } in steps {
    now += pause
    readings.push(Reading { time: now - min(delay, grace), key, value: readings.size })
  }

  with Mailboxes = mailboxes(rules) {
    expect simulate(only: [], () => run(rules, (edit sender) => {
      var latest = 0
      for reading in readings {
        sender.add(reading)
        latest = max(latest, reading.time)
        _ = tasks.sleep(1h)
        expect published_totals() == plain_closed(rules, readings, latest)
      }

      fail Broken {}
    })) fails Broken {}
  }

  latest = readings.map(reading => Int(reading.time)).max() else 0
  expect published_totals() == plain_closed(rules, readings, latest)
}
