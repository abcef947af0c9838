// Runs large loads on real threads, which the other tests only simulate, and compares every window
// with a count on one thread.
import heavykeys { Plan }
import ../bench/one_thread
import ../bench/threaded
import ../demo/traffic { Network, minute }

// The stadium's percentage of the traffic, minute by minute.
const crowd = [0, 70, 70, 10, 0]

data Mismatch { title: Text }

fn check(title: Str, plan: Plan, network: Network) {
  feeds = List.filled_by(plan.senders, gateway => {
    List.filled_by(crowd.size, number => network.packets(gateway, number, crowd[number])).flatten()
  })

  start = Clock.monotonic()
  windows = threaded.count(plan, feeds)
  Console.print("{title}: {windows.size} windows in {Clock.monotonic() - start}")
  if windows.map(window => (Int(window.start), window.rows))
      != one_thread.count(plan.window_length, feeds) {
    fail Mismatch { title }
  }
}

fn main() {
  plan = Plan { window_length: minute, senders: 2, workers: 4, mergers: 2 }
  small = Network { towers: 500, packets_per_minute: 20_000 }
  check("a large carrier", plan, Network { towers: 300_000, packets_per_minute: 1_000_000 })
  check("short windows", Plan { ..plan, window_length: 10, review_every: 500 }, small)
  check("no slack", Plan { ..plan, batch_size: 1, queue_size: 1, max_open_windows: 1 }, small)
  check("every key heavy", Plan { ..plan, heavy_per_mille: 1, review_every: 5000 }, small)
  check(
    "the most threads",
    Plan { ..plan, senders: 50, workers: 200, mergers: 5, review_every: 5000 },
    small,
  )
}
