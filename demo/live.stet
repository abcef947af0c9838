// README.md's feed, for a link that gives readings as they happen.
import heavykeys { Late, Plan, Reading, Sender, Stopped, TooEarly }

pub const plan = Plan { window_length: 60, senders: 2, workers: 4, grace: 2, max_jump: 5 }

// `next_reading` waits for the link's next reading, and returns none if the link has ended.
pub fn live_feed<E>(edit sender: Sender, next_reading: fn(Int) -> Reading? fails E) {
  while next_reading(sender.index) is some(reading) {
    sender.add(reading) catch Late(_) | TooEarly(_) { Log.line("skipped: {reading}") }
  }
}
