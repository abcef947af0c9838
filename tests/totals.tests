// Every window is published once, in order, with the totals that one thread would count.
import heavykeys { Late, Mailboxes, Plan, Reading, Row, mailboxes }
import ./harness { Few, Published, Shape, Shelf, Short, plain_totals, published_totals, run }

with Published = Shelf.new()

data Step { sender: Few, pause: Short, key: Few, value: Int }

test "any plan and any order of threads give the plain totals" (
  shape: Shape,
  review_every: Few,
  batch_size: Few,
  steps: List<Step>,
) {
  plan = Plan { ..shape.plan(3), window_length: shape.length * 3, review_every, batch_size }
  var feeds = List.filled(3, List<Reading>()), time = 0
  for Step { sender, pause, key, value } in steps {
    time += pause
    feeds[sender - 1].push(Reading { time, key, value })
  }

  with Mailboxes = mailboxes(plan) {
    simulate(only: [], () => run(plan, (edit sender) => sender.add_all(feeds[sender.index])))
  }

  expect published_totals() == plain_totals(plan.window_length, feeds.flatten())
}

test "times at both ends of the range work, and the empty windows between them are skipped" {
  plan = Plan { window_length: each(1, 1000, Int.max_value()), mergers: 2 }
  times = [0, 1 << 40, Int.max_value() - 1, Int.max_value()]
  readings = times.map(time => Reading { time, key: -time, value: time })
  with Mailboxes = mailboxes(plan) { run(plan, (edit sender) => sender.add_all(readings)) }
  expect published_totals() == plain_totals(plan.window_length, readings)
}

test "a late reading in a long slice is refused at its own position" {
  late = each(1, 7, 8, 63, 99)
  readings = List.filled_by(100, at => Reading {
    time: if at == late { 9 } else { 10 },
    key: at % 7,
    value: at,
  })

  plan = Plan { window_length: 10 }
  with Mailboxes = mailboxes(plan) {
    run(plan, (edit sender) => {
      expect sender.add_all(readings) fails Late { time: 9, position: late }
    })
  }

  expect published_totals() == plain_totals(10, readings[..late])
}

test "a late reading is refused, and the sender carries on" {
  readings = [15, 11, 9, 12].map(time => Reading { time, key: 1, value: time })
  plan = Plan { window_length: 10 }
  with Mailboxes = mailboxes(plan) {
    run(plan, (edit sender) => {
      expect sender.add_all(readings) fails Late { time: 9, position: 2 }
      sender.advance_to(0)
      sender.add(readings[3])
      sender.advance_to(20)
      expect sender.add(readings[0]) fails Late { time: 15, position: 0 }
    })
  }

  expect published_totals() == [(10, [Row { key: 1, count: 3, sum: 38, min: 11, max: 15 }])]
}

test "a window that's split between two stages is published short by each" {
  plan = Plan { window_length: 60 }
  for from in [0, 90] {
    with Mailboxes = mailboxes(plan) {
      run(plan, (edit sender) => {
        for time in from..from + 90 { sender.add(Reading { time, key: 1, value: 1 }) }
      })
    }
  }

  expect published_totals().map(((start, rows)) => (start, rows.sum(row => row.count)))
    == [(0, 60), (60, 30), (60, 30), (120, 60)]
}

expect "{Late { time: 59, position: 0 }}"
  == "a reading for time 59 came after its window had closed"
