// Ten times as many readings for two open windows mustn't take more memory, on real threads.
// Keeping the stragglers would take gigabytes.
import cores
import heavykeys { Mailboxes, Plan, Reading, Window }
import ./usage { expect_level_memory }

const megabytes_of_slack = 16

data Miscounted { start: Int }

fn check(window: Window, count: Int) {
  if window.row(7)?.count != count or window.loads.sum() != count {
    fail Miscounted { start: window.start }
  }
}

fn count_slices(plan: Plan, slices: Int) {
  slice = List.filled_by(10_000, at => Reading { time: 59 + at % 2, key: 7, value: 1 })
  with Mailboxes = heavykeys.mailboxes(plan) {
    cores.each(plan.threads(), thread => {
      heavykeys.run_thread(
        thread,
        (edit sender) => {
          for _ in 0..slices { sender.add_all(slice) }
        },
        window => check(window, slices * 5000),
      )
    })
  }
}

fn main() {
  plan = Plan { window_length: 60, grace: 10, workers: 4, max_spread: 2 }
  expect_level_memory(
    megabytes_of_slack,
    () => count_slices(plan, 2000),
    () => {
      count_slices(plan, 20_000)

      // It isn't only a review that sends stragglers on.
      count_slices(Plan { ..plan, review_every: Int.max_value() }, 2000)
    },
  )
}
