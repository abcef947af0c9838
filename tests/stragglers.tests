// A straggler is a reading like any other, and its window is published just when its grace is over.
import heavykeys { Mailboxes, Plan, Reading, mailboxes }
import tasks
import ./harness { Broken, Few, Published, Shelf, Short, plain_closed, published_totals, run }

with Published = Shelf.new()

const plan = Plan { window_length: 60, grace: 10, max_spread: 2, review_every: 100, batch_size: 10 }

fn many(count: Size, time: Int, key: Int) -> List<Reading> {
  List.filled(count, Reading { time, key, value: 1 })
}

test "stragglers make their key heavy just when their review is due, and weren't spread before it" {
  with Mailboxes = mailboxes(plan) {
    run(plan, (edit sender) => {
      sender.advance_to(60)
      sender.add_all(many(99, 59, 7))
      expect sender.heavy_keys() == []
      sender.add_all(many(1, 59, 7))
      expect sender.heavy_keys() == [7]
    })
  }

  expect Published.all()[0].loads.sorted() == [0, 0, 0, 100]
}

test "stragglers are spread if their key was heavy, even if it cools before their window closes" {
  seldom = Plan { ..plan, heavy_per_mille: 800, max_spread: 4 }
  with Mailboxes = mailboxes(seldom) {
    run(seldom, (edit sender) => {
      sender.add_all(many(100, 60, 7) + many(30, 59, 7) + many(70, 60, 8))
      expect sender.heavy_keys() == []
    })
  }

  // Their three batches go to the two workers that are neither key's home.
  expect Published.all()[0].loads.sorted() == [0, 0, 10, 20]
}

type Grace = Int where 0 <= it <= 10

data Step { pause: Short, delay: Grace, key: Few }

test "after each reading, just the windows whose grace is over have been published, in full" (
  length: Few,
  room: Few,
  grace: Grace,
  steps: List<Step>,
) {
  rules = Plan {
    window_length: length,
    grace,
    workers: 2,
    review_every: 5,
    batch_size: room,
    queue_size: room,
    max_open_windows: room,
  }

  var readings = List<Reading>(), now = 10
  for Step { pause, delay, key } in steps {
    now += pause
    readings.push(Reading { time: now - min(delay, grace), key, value: readings.size })
  }

  with Mailboxes = mailboxes(rules) {
    expect simulate(only: [], () => run(rules, (edit sender) => {
      var latest = 0
      for reading in readings {
        sender.add(reading)
        latest = max(latest, reading.time)
        _ = tasks.sleep(1h)
        expect published_totals() == plain_closed(rules, readings, latest)
      }

      fail Broken {}
    })) fails Broken {}
  }

  latest = readings.map(reading => Int(reading.time)).max() else 0
  expect published_totals() == plain_closed(rules, readings, latest)
}
