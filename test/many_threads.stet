// A backlog with many workers, or many senders, mustn't need a longer queue to be quick. This goes
// by processor time, since other scripts run beside it.
import heavykeys { Plan, Reading }
import ../bench/threaded
import ./usage { processor_time }

const most_times_longer = 4

data Miscounted { title: Text }
data Slow { title: Text }

fn time_backlog(title: Str, plan: Plan, minutes: Size, towers: Size) -> Duration {
  feed = List.filled_by(minutes * towers, at => Reading {
    time: at / towers * 60,
    key: at % towers,
    value: 100,
  })

  feeds = List.filled(plan.senders, feed)
  before = processor_time()
  windows = threaded.count(plan, feeds)
  taken = processor_time() - before
  if windows.size != minutes { fail Miscounted { title } }
  for minute, window in windows {
    is_right = window.rows.all(row => row.count == plan.senders and row.sum == 100 * plan.senders)
    if not is_right or window.start != 60 * minute or window.rows.size != towers {
      fail Miscounted { title }
    }
  }

  taken
}

fn check(title: Str, plan: Plan, minutes: Size, towers: Size) {
  roomy = time_backlog(title, Plan { ..plan, queue_size: 4096 }, minutes, towers)
  usual = time_backlog(title, plan, minutes, towers)
  Console.print("{title}: {usual} of processor time, and {roomy} with a long queue")
  if usual > roomy * most_times_longer { fail Slow { title } }
}

fn main() {
  check("many senders", Plan { window_length: 60, senders: 128 }, 1200, 100)
  check("many workers", Plan { window_length: 60, workers: 128 }, 10_080, 1000)
}
