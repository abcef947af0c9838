// A `feed` uses the mailboxes from where it's written. If a helper provides new ones around
// `run_thread`, those aren't the ones that the stage is running with.
import cores
import heavykeys { Mailboxes, Plan, Reading, Sender, Stopped, mailboxes, run_thread }
import sim
import tasks
import ./harness { Few, Published, Shelf, plain_totals, published_totals }

with Published = Shelf.new()

// A thread that panics fails with a `StopReport`.
fn run_contained<E: Copy>(plan: Plan, feed: concurrent fn(edit Sender) fails E | Stopped) {
  cores.each(plan.threads(), thread => {
    tasks.isolated(() => run_thread(thread, feed, Published.put))
  })
}

test "a feed that has another stage's mailboxes is refused, and no short count is published" {
  sim.allow_panics(1)
  plan = Plan { window_length: 60, batch_size: 4 }
  with Mailboxes = mailboxes(plan) {
    expect run_contained(plan, (edit sender) => {
      with Mailboxes = mailboxes(plan) {
        sender.add_all(List.filled(10, Reading { time: 0, key: 1, value: 1 }))
      }
    }) fails tasks.StopReport { reason: :panic, .. }
  }

  expect Published.all() == []
}

// A sender's call, which adds that many readings or else just lets time pass.
data Call { pause: Few, readings: Few?, is_astray: Bool }

fn Call.readings_at(self, time: Int) -> List<Reading> {
  List.filled_by(@readings else 0, key => Reading { time, key, value: time })
}

fn Call.make(self, edit sender: Sender, time: Int) {
  if @readings is none { sender.advance_to(time) } else { sender.add_all(@readings_at(time)) }
}

test "whichever calls go astray, the totals are exact or the caller is told" (
  workers: Few,
  other_workers: Few,
  batch_size: Few,
  calls: List<Call>,
) {
  sim.allow_panics(1)
  plan = Plan { window_length: 4, workers, batch_size }
  times = List.filled_by(calls.size, at => calls[..at + 1].sum(call => Int(call.pause)))
  readings = List.filled_by(calls.size, at => calls[at].readings_at(times[at])).flatten()
  plain = plain_totals(plan.window_length, readings)
  with Mailboxes = mailboxes(plan) {
    run_contained(plan, (edit sender) => {
      for at, call in calls {
        if call.is_astray {
          with Mailboxes = mailboxes(Plan { ..plan, workers: other_workers }) {
            call.make(edit sender, times[at])
          }
        } else {
          call.make(edit sender, times[at])
        }
      }
    }) catch tasks.StopReport(_) {
      expect calls.any(call => call.is_astray)
      expect published_totals() == plain.first_items(Published.all().size)
      return
    }
  }

  expect published_totals() == plain
}
