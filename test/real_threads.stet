// Runs large loads on real threads, which the other tests only simulate, and compares every window
// with a count on one thread.
import heavykeys { Plan, Reading }
import random
import ../bench/one_thread
import ../bench/threaded
import ../demo/traffic { Network, minute }
import ../tests/plain_rules { with_gaps_filled }

// The stadium's percentage of the traffic, minute by minute.
const crowd = [0, 70, 70, 10, 0]

data Mismatch { title: Text }

// Each reading is behind by as much as the plan's grace.
fn check(title: Str, plan: Plan, network: Network) {
  var rng = random.new(0)
  feeds = List.filled_by(plan.senders, gateway => {
    List
      .filled_by(crowd.size, number => network.packets(gateway, number, crowd[number]))
      .flatten()
      .map(reading => Reading {
        ..reading,
        time: max(reading.time - rng.between(0, plan.grace), 0),
      })
  })

  start = Clock.monotonic()
  windows = threaded.count(plan, feeds)
  Console.print("{title}: {windows.size} windows in {Clock.monotonic() - start}")
  latest = feeds.flat_map(feed => feed.map(reading => Int(reading.time))).max() else 0
  expected = with_gaps_filled(plan, one_thread.count(plan.window_length, feeds), latest)
  if windows.map(window => (Int(window.start), window.rows)) != expected { fail Mismatch { title } }
}

fn main() {
  plan = Plan { window_length: minute, senders: 2, workers: 4, mergers: 2 }
  small = Network { towers: 500, packets_per_minute: 20_000 }
  large = Network { towers: 300_000, packets_per_minute: 1_000_000 }
  check("a large carrier", plan, large)
  check("stragglers", Plan { ..plan, grace: 2000 }, large)
  check(
    "a grace of many windows",
    Plan { ..plan, window_length: 100, grace: 5000, queue_size: 1, max_open_windows: 1 },
    small,
  )
  check("short windows", Plan { ..plan, window_length: 10, review_every: 500 }, small)
  check(
    "many empty windows",
    Plan { ..plan, window_length: 2, grace: 5, publish_empty: true },
    Network { ..small, packets_per_minute: 5000 },
  )
  check("no slack", Plan { ..plan, batch_size: 1, queue_size: 1, max_open_windows: 1 }, small)
  check("every key heavy", Plan { ..plan, heavy_per_mille: 1, review_every: 5000 }, small)
  check(
    "the most threads",
    Plan { ..plan, senders: 50, workers: 200, mergers: 5, review_every: 5000 },
    small,
  )
}
