import cores
import heavykeys { Plan, Reading, Sender, Stopped, Window }
import tasks

pub const plan = Plan { window_length: 60, senders: 2, workers: 4, grace: 2, max_jump: 5 }

// `next_reading` waits for the next reading on the link with that number. It returns none if the
// link has ended, or if the wait is interrupted.
pub fn live_feed<E>(edit sender: Sender, next_reading: fn(Int) -> Reading? fails E) {
  var latest = Clock.now().seconds(), waited = 0s
  sender.advance_to(latest)
  loop {
    // The time limit is on the read alone. If it cut `add` short, that would stop the stage.
    asked_at = Clock.monotonic()
    outcome = tasks.within(1s, () => next_reading(sender.index))
    waited += Clock.monotonic() - asked_at
    now = Clock.now().seconds()
    match outcome {
      :whole(some(reading)) | :cut_short(some(reading)) => {
        if try_to_add(edit sender, reading, now) and reading.time > latest {
          latest = reading.time
          waited = 0s
        }
      }
      :whole(none) => return
      :cut_short(none) => if tasks.is_canceled() { fail Stopped {} }
    }

    // The link is quiet, or has only bad clocks. One with a backlog doesn't keep us waiting, so
    // this never makes its readings late.
    if waited >= 1s {
      sender.advance_to(now)
      latest = max(latest, now)
      waited = 0s
    }
  }
}

fn try_to_add(edit sender: Sender, reading: Reading, now: Int) -> Bool {
  if reading.time > now + plan.grace {
    Log.line("skipped: a reading for time {reading.time} is ahead of the clock")
    return false
  }

  // The clock vouches for this time, however long a silence came before it.
  sender.advance_to(reading.time)
  sender.add(reading) catch problem {
    if problem is Stopped(stopped) { fail stopped }
    Log.line("skipped: {problem}")
    return false
  }

  true
}

// Put your own link in place of this one, which has a reading every half second.
fn pretend_link(link: Int) -> Reading? {
  if tasks.sleep(500ms) is not :woke { return none }
  Reading { time: Clock.now().seconds(), key: link, value: 1200 }
}

fn publish(window: Window) { Console.print("{window.start}: {window.rows}") }

fn main() {
  with heavykeys.Mailboxes = heavykeys.mailboxes(plan) {
    cores.each(plan.threads(), thread => {
      heavykeys.run_thread(thread, (edit sender) => live_feed(edit sender, pretend_link), publish)
    })
  }
}
