// What this process has used, for the scripts beside it.
import unix { Process }

pub data Grew { from_megabytes: Int, to_megabytes: Int }

// Runs `short` and then `long`, and fails if that raises the peak memory by more than the slack.
pub fn expect_level_memory<E>(megabytes_of_slack: Int, short: fn() fails E, long: fn() fails E) {
  short()
  from_megabytes = peak_megabytes()
  long()
  to_megabytes = peak_megabytes()
  Console.print("{from_megabytes} MB after the short run, and {to_megabytes} MB after the long one")
  if to_megabytes > from_megabytes + megabytes_of_slack {
    fail Grew { from_megabytes, to_megabytes }
  }
}

fn peak_megabytes() -> Int {
  :ok(_, _, bytes) = Process.resource_usage() else panic("a process can read its own usage")
  bytes >> 20
}

pub fn processor_time() -> Duration {
  :ok(user, system, _) = Process.resource_usage() else panic("a process can read its own usage")
  1us * (user + system)
}
