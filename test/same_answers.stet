// Runs the whole match day and some unusual ones on real threads. The checksums cover the loads as
// well as the rows, and came from the stage as it was before it was tuned, with a Map for
// everything.
import ../bench/match_day { Day }

data Mismatch { expected: Text, actual: Text }

fn check(day: Day, expected: Str) {
  actual = day.run()
  if actual != expected { fail Mismatch { expected, actual } }
}

fn main() {
  whole_day = "180 windows, 17868365 rows, 360000000 readings, checksum f16cfb7eec7f3f54"
  check(Day {}, whole_day)
  check(Day { max_jump: 1 }, whole_day)
  check(Day { grace: 2000 }, whole_day)
  check(Day { publish_empty: true }, whole_day)
  check(
    Day { minutes: 4, shift: 6 },
    "4 windows, 399548 rows, 8000000 readings, checksum 2ea2af684e977aea",
  )
  check(
    Day { minutes: 40, readings: 50_000, turnover: 20_000 },
    "40 windows, 1449750 rows, 4000000 readings, checksum a955d79e53bbc09f",
  )
  check(
    Day { minutes: 4, towers: 30, percent: 0, slice: 13 },
    "4 windows, 120 rows, 8000000 readings, checksum 7b38fbe34ad77145",
  )
}
