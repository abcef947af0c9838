// A silence of millions of windows takes no memory, and one without end can be stopped, on real
// threads. By then the other threads have finished, and the publisher has nothing to wait for.
import cores
import heavykeys { Mailboxes, Plan, Reading, Stopped, Time, Window }
import tasks
import ./usage { expect_level_memory }

const plan = Plan { window_length: 1, publish_empty: true }
const megabytes_of_slack = 16

data OutOfTurn { start: Int }
data Miscounted { windows: Int }
data NotStopped { by: Text }

locked port Published = Counter { add, total }

type Counter { count: Int = 0 }

fn Counter.add(edit self, window: Window) fails OutOfTurn {
  if window.start != @count or window.rows.is_empty() != (@count > 0) {
    fail OutOfTurn { start: window.start }
  }

  @count += 1
}

fn Counter.total(self) -> Int { @count }

// There's one reading at time 0, and no other before `end`.
fn run_until(end: Time) {
  with Published = Counter {}, Mailboxes = heavykeys.mailboxes(plan) {
    cores.each(plan.threads(), thread => {
      heavykeys.run_thread(
        thread,
        (edit sender) => {
          sender.add(Reading { time: 0, key: 1, value: 1 })
          sender.advance_to(end)
        },
        window => Published.add(window),
      )
    })

    if Published.total() != end { fail Miscounted { windows: Published.total() } }
  }
}

fn is_endless_run_stopped() -> Bool {
  run_until(Int.max_value()) catch problem { return problem is Stopped(_) }
  false
}

fn main() {
  expect_level_memory(megabytes_of_slack, () => run_until(1000), () => run_until(10_000_000))

  if not tasks.limit_waits(200ms, is_endless_run_stopped) { fail NotStopped { by: "a deadline" } }
  (is_stopped, _) = tasks.race(is_endless_run_stopped, () => tasks.sleep(200ms))
  if not is_stopped { fail NotStopped { by: "a cancel" } }
}
