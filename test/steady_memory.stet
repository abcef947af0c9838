// A day that's twenty times as long mustn't take much more memory, on real threads. Keeping each
// batch, each window's totals or each key that has gone quiet would take hundreds of megabytes.
import unix { Process }
import ../bench/match_day { Day }

// A longer day meets worse timing, in which more of the plan's windows and queues are full at once.
const megabytes_of_slack = 64

const days = [
  Day { minutes: 100, readings: 30_000, towers: 10_000 },
  Day { minutes: 100, readings: 20_000, towers: 10_000, turnover: 5000 },
  Day { minutes: 50, readings: 20_000, towers: 10_000, shift: 6 },
  Day { minutes: 50, readings: 20_000, towers: 10_000, delay: 150_000, grace: 150_000 },
]

data Grew { from_megabytes: Int, to_megabytes: Int }

// Returns the most memory that this process has had, once it has run each day.
fn peak_megabytes(times_longer: Int) -> Int {
  for day in days { _ = Day { ..day, minutes: day.minutes * times_longer }.run() }
  :ok(_, _, bytes) = Process.resource_usage() else panic("a process can read its own usage")
  bytes >> 20
}

fn main() {
  short = peak_megabytes(1)
  long = peak_megabytes(20)
  Console.print("{short} MB after the short days, and {long} MB after the long ones")
  if long > short + megabytes_of_slack { fail Grew { from_megabytes: short, to_megabytes: long } }
}
