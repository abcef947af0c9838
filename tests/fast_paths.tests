// The whole stage under simulated orders of threads, with enough readings for its fast paths:
// senders sift blocks, cells fill up, and workers rebuild their directories with windows open.
import heavykeys { Mailboxes, Plan, Reading, mailboxes }
import random
import ./harness { Published, Shelf, plain_totals, published_totals, run }

with Published = Shelf.new()

// A worker first rebuilds after about 1,200 readings, and three workers each get more than that.
const readings_per_sender = 3000

const stadium = 1 << 40

fn any_plan(edit rng: random.Rng) -> Plan {
  Plan {
    window_length: [150, 1000, readings_per_sender][rng.below(3)],
    senders: 2,
    workers: rng.between(1, 3),
    mergers: rng.between(1, 2),
    heavy_per_mille: [50, 200][rng.below(2)],
    max_spread: rng.between(1, 3),
    review_every: [100, 700][rng.below(2)],
    batch_size: [20, 100, 600][rng.below(3)],
    queue_size: [1, 4][rng.below(2)],
    max_open_windows: [1, 3, 20][rng.below(3)],
    grace: [0, 0, 40, 400][rng.below(4)],
  }
}

// The stadium is full for a while, which differs by sender. Some towers are far busier than
// others, new ones turn up all day, and now and then a value needs more than 16 bits. A few
// readings, or all of them, are up to `delay` behind.
fn any_feed(edit rng: random.Rng, delay: Int) -> List<Reading> {
  (kick_off, percent) = (rng.below(2000), rng.between(10, 80))
  delay_gap = [1, 30][rng.below(2)]
  List.filled_by(readings_per_sender, time => Reading {
    time: if rng.below(delay_gap) == 0 { max(time - rng.between(0, delay), 0) } else { time },
    key: if 0 <= time - kick_off < 1000 and rng.below(100) < percent {
      stadium
    } else {
      rng.below(1 << rng.below(5)) * 1009 - rng.below(2) * (time / 1000)
    },
    value: if rng.below(200) == 0 { Int.wrap(rng.next()) } else { rng.below(65_536) },
  })
}

fn run_feeds(plan: Plan, feeds: [List<Reading>], slice_size: Int) {
  with Mailboxes = mailboxes(plan) {
    run(plan, (edit sender) => {
      for slice in feeds[sender.index].chunks(slice_size) { sender.add_all(slice) }
    })
  }
}

test "a busy stage gives the plain totals, and the same loads, in any order of threads" (
  seed: u32,
) {
  var rng = random.new(seed)
  plan = any_plan(edit rng)
  feeds = [any_feed(edit rng, plan.grace), any_feed(edit rng, plan.grace)]
  slice_size = [50, 1000, readings_per_sender][rng.below(3)]
  simulate(only: [], () => run_feeds(plan, feeds, slice_size))

  expect published_totals() == plain_totals(plan.window_length, feeds.flatten())
  windows = Published.all()
  for window in windows {
    expect window.loads.sum() == window.rows.sum(row => row.count)
    expect 0 <= window.duplicated_rows <= (plan.max_spread - 1) * window.rows.size
  }

  // Slices this short never reach the sifter.
  with Published = Shelf.new() {
    run_feeds(plan, feeds, 7)
    expect Published.all() == windows
  }
}
