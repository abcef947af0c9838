// Ten times as many readings for two open windows mustn't take more memory, on real threads.
// Keeping the stragglers would take gigabytes.
import cores
import heavykeys { Mailboxes, Plan, Reading, Window }
import unix { Process }

const megabytes_of_slack = 16

data Miscounted { start: Int }
data Grew { from_megabytes: Int, to_megabytes: Int }

fn check(window: Window, count: Int) {
  if window.row(7)?.count != count or window.loads.sum() != count {
    fail Miscounted { start: window.start }
  }
}

// Returns the most memory that this process has had, once it has counted that many slices.
fn peak_megabytes(plan: Plan, slices: Int) -> Int {
  slice = List.filled_by(10_000, at => Reading { time: 59 + at % 2, key: 7, value: 1 })
  with Mailboxes = heavykeys.mailboxes(plan) {
    cores.each(plan.threads(), thread => {
      heavykeys.run_thread(
        thread,
        (edit sender) => {
          for _ in 0..slices { sender.add_all(slice) }
        },
        window => check(window, slices * 5000),
      )
    })
  }

  :ok(_, _, bytes) = Process.resource_usage() else panic("a process can read its own usage")
  bytes >> 20
}

fn main() {
  plan = Plan { window_length: 60, grace: 10, workers: 4, max_spread: 2 }
  few = peak_megabytes(plan, 2000)
  _ = peak_megabytes(plan, 20_000)

  // It isn't only a review that sends stragglers on.
  many = peak_megabytes(Plan { ..plan, review_every: Int.max_value() }, 2000)
  Console.print("{few} MB after a few slices, and {many} MB after many")
  if many > few + megabytes_of_slack { fail Grew { from_megabytes: few, to_megabytes: many } }
}
