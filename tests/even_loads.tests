// A heavy key's batches even out the workers' loads, however low `review_every` is.
import heavykeys { Mailboxes, Plan, Reading, mailboxes }
import random
import ./harness { Published, Shelf, run }

const stadium = 0

// Returns the busiest worker's load in each window. `key_at` is given a window and a place in it.
fn busiest_loads(
  plan: Plan,
  windows: Size,
  readings: Size,
  key_at: concurrent fn(Int, Int) -> Int,
) -> List<Int> {
  with Published = Shelf.new(), Mailboxes = mailboxes(plan) {
    run(plan, (edit sender) => {
      for window in 0..windows {
        time = window * plan.window_length
        sender.add_all(List.filled_by(readings, at => Reading {
          time,
          key: key_at(window, at),
          value: 100,
        }))
      }
    })

    expect Published.all().map(window => window.loads.sum()) == List.filled(windows, readings)
    Published.all().map(window => window.loads.max() else 0)
  }
}

fn seven_in_ten(at: Int, towers: Int) -> Int {
  if at % 10 < 7 { stadium } else { 1 + at / 10 % towers }
}

test "four workers share 20,000 readings a window" {
  plan = Plan { window_length: 60, review_every: each(100, 500, 1000) }
  loads = busiest_loads(plan, 60, 20_000, (_, at) => seven_in_ten(at, 50))
  expect (loads[2..].max() else 0) <= 6500
}

test "the loads of light traffic are these, as they fade at the end of each window" {
  plan = Plan { window_length: 60, review_every: 100 }
  with Published = Shelf.new(), Mailboxes = mailboxes(plan) {
    run(plan, (edit sender) => {
      for minute in 0..10 {
        sender.add_all(List.filled_by(2000, at => Reading {
          time: 60 * minute,
          key: seven_in_ten(at, 50),
          value: 100,
        }))
      }
    })

    expect Published.all().map(window => window.start) == List.filled_by(10, minute => 60 * minute)
    for window in Published.all() {
      expect window.duplicated_rows == 3
      expect window.loads
        == if window.start is 60 | 240 | 420 { [448, 506, 540, 506] } else { [518, 506, 470, 506] }
    }
  }
}

test "16 workers share 100,000 readings a window" {
  plan = Plan { window_length: 60, workers: 16, heavy_per_mille: 12, review_every: 1000 }
  loads = busiest_loads(plan, 15, 100_000, (_, at) => seven_in_ten(at, 100))
  expect (loads[2..].max() else 0) <= 10_000
}

type Workers = Int where 2 <= it <= 12
type Often = Int where 10 <= it <= 300
type Percent = Int where 60 <= it <= 95
type Towers = Int where 50 <= it <= 500
type Calm = Int where 0 <= it <= 12

// Before the match, a few towers may have kept some workers far busier than the others.
test "in each window of a match, no worker has much more than a fair share" (
  workers: Workers,
  review_every: Often,
  percent: Percent,
  towers: Towers,
  calm_windows: Calm,
  seed: u32,
) {
  var rng = random.new(seed)
  (size, batch_size) = (6000, [16, 500, 4096, 1_000_000][rng.below(4)])
  plan = Plan { window_length: 60, workers, review_every, batch_size }
  calm = List.filled_by(size, _ => 1 + rng.below(50))
  busy = List.filled_by(size, _ => if rng.below(100) < percent {
    stadium
  } else {
    1 + rng.below(towers)
  })

  loads = busiest_loads(plan, calm_windows + 8, size, (window, at) => {
    if window < calm_windows { calm[at] } else { busy[at] }
  })

  // Batches can't be split, so a worker may be over by one of the stadium's, and owed another.
  slack = 2 * min(review_every, batch_size)
  expect (loads[calm_windows + 2..].max() else 0) <= size / workers * 110 / 100 + slack
}
