// A stadium fills and empties, as its published windows show it.
import heavykeys { Mailboxes, Plan, Reading, Window, mailboxes }
import random
import ./harness { Published, Shelf, plain_totals, published_totals, run }

with Published = Shelf.new()

const stadium = 1000

// The stadium's share of each window.
const percents = [0, 0, 70, 70, 70, 70, 1, 1, 1]

fn traffic(seed: Int) -> List<Reading> {
  var rng = random.new(seed)
  List.filled_by(percents.size * 1000, time => Reading {
    time,
    key: if rng.below(100) < percents[time / 1000] { stadium } else { rng.below(60) },
    value: rng.below(1500),
  })
}

// Returns the busiest worker's share of a window, as a percentage.
fn busiest(window: Window) -> Int { (window.loads.max() else 0) * 100 / window.loads.sum() }

fn run_match_day(max_spread: Int) -> List<Window> {
  plan = Plan {
    window_length: 1000,
    senders: 2,
    workers: 4,
    mergers: 2,
    max_spread,
    review_every: 1000,
    batch_size: 20,
  }

  with Mailboxes = mailboxes(plan) {
    run(plan, (edit sender) => {
      readings = traffic(sender.index)
      sender.add_all(readings[..5000])
      expect sender.heavy_keys() == if max_spread > 1 { [stadium][..] } else { [] }
      sender.add_all(readings[5000..])
      expect sender.heavy_keys() == []
    })
  }

  expect published_totals() == plain_totals(1000, traffic(0) + traffic(1))
  expect Published.all().all(window => window.loads.sum() == 2000)
  Published.all()
}

test "the stadium is spread while it's heavy, at the cost of a row on each extra worker" {
  windows = run_match_day(4)
  duplicated = windows.map(window => window.duplicated_rows)
  expect duplicated[..3] == [0, 0, 0] and duplicated[7..] == [0, 0]
  expect duplicated[5] == 3 and duplicated.all(rows => rows <= 3)
  expect busiest(windows[2]) >= 70 and busiest(windows[5]) <= 30
}

test "max_spread limits the duplicated rows" {
  max_spread = each(1, 2)
  windows = run_match_day(max_spread)
  expect windows.map(window => window.duplicated_rows).max() == max_spread - 1
}
