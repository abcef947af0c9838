import cores
import heavykeys { Late, Plan, Reading, Sender, Stopped, TooEarly, Window }

// Each sender's thread calls this once. `sender.index` says which one it is.
fn feed(edit sender: Sender) {
  add_skipping(edit sender, [
    Reading { time: 5, key: 17, value: 1200 },
    Reading { time: 86_405, key: 23, value: 500 },  // This tower's clock is a day ahead.
    Reading { time: 9, key: 17, value: 300 + sender.index },
    Reading { time: 61, key: 4, value: 80 },
    Reading { time: 59, key: 17, value: 40 },  // Without the grace, this would be late.
  ])
}

// Skips each reading that's refused, and goes on with the rest of the slice.
fn add_skipping(edit sender: Sender, readings: [Reading]) {
  var rest = readings
  loop {
    sender.add_all(rest) catch problem {
      position = match problem {
        Late(late) => late.position
        TooEarly(early) => early.position
        Stopped(stopped) => fail stopped
      }

      Log.line("skipped: {problem}")
      rest = rest[position + 1..]
      continue
    }

    return
  }
}

// One thread calls this for each window that had readings, oldest first.
fn publish(window: Window) {
  for row in window.rows {
    Console.print("{window.start}: tower {row.key}, {row.count} packets, {row.sum} bytes")
  }
}

fn main() {
  plan = Plan { window_length: 60, senders: 2, workers: 4, grace: 2, max_jump: 5 }
  with heavykeys.Mailboxes = heavykeys.mailboxes(plan) {
    cores.each(plan.threads(), thread => heavykeys.run_thread(thread, feed, publish))
  }
}
