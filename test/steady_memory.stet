// A day that's twenty times as long mustn't take much more memory, on real threads. Keeping each
// batch, each window's totals or each key that has gone quiet would take hundreds of megabytes.
import ../bench/match_day { Day }
import ./usage { expect_level_memory }

// A longer day meets worse timing, in which more of the plan's windows and queues are full at once.
const megabytes_of_slack = 64

const days = [
  Day { minutes: 100, readings: 30_000, towers: 10_000 },
  Day { minutes: 100, readings: 20_000, towers: 10_000, turnover: 5000 },
  Day { minutes: 50, readings: 20_000, towers: 10_000, shift: 6 },
  Day { minutes: 50, readings: 20_000, towers: 10_000, delay: 150_000, grace: 150_000 },
]

fn run_days(times_longer: Int) {
  for day in days { _ = Day { ..day, minutes: day.minutes * times_longer }.run() }
}

fn main() {
  expect_level_memory(megabytes_of_slack, () => run_days(1), () => run_days(20))
}
