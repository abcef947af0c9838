// Times the stage against one thread, with and without spreading.
import heavykeys { Plan }
import ../demo/traffic { Network, minute }
import ./one_thread
import ./threaded

const minutes = 10
const packets_per_minute = 2_000_000

// Returns millions of readings a second, from the best of several runs.
fn rate<E>(run: fn() -> Int fails E) -> Text {
  var best = 1h
  for _ in 0..7 {
    start = Clock.monotonic()
    windows = run()
    best = min(best, Clock.monotonic() - start)
    if windows != minutes { panic("each minute has a window") }
  }

  "{minutes * packets_per_minute / best.micros()}".pad_start(12)
}

fn main() {
  plan = Plan { window_length: minute, senders: 1, workers: 3 }
  Console.print("Millions of readings a second, with 1 sender and 3 workers")
  Console.print("   towers  stadium  one thread  not spread      spread")
  for towers in [10_000, 300_000] {
    for percent in [0, 50, 90] {
      network = Network { towers, packets_per_minute }
      feeds = [List.filled_by(minutes, number => network.packets(0, number, percent)).flatten()]
      Console.print(
        towers.with_commas().pad_start(9)
          + "{percent}%".pad_start(9)
          + rate(() => one_thread.count(minute, feeds).size)
          + rate(() => threaded.count(Plan { ..plan, max_spread: 1 }, feeds).size)
          + rate(() => threaded.count(plan, feeds).size)
      )
    }
  }
}
