// A `feed` uses the mailboxes from where it's written. If a helper provides new ones around
// `run_thread`, those aren't the ones that the stage is running with.
import cores
import heavykeys { Mailboxes, Plan, Reading, Sender, Stopped, mailboxes, run_thread }
import sim
import tasks
import ./harness { Published, Shelf }

with Published = Shelf.new()

// A thread that panics fails with a `StopReport`.
fn run_contained<E: Copy>(plan: Plan, feed: concurrent fn(edit Sender) fails E | Stopped) {
  cores.each(plan.threads(), thread => {
    tasks.isolated(() => run_thread(thread, feed, Published.put))
  })
}

test "a feed that has another stage's mailboxes is refused, and no short count is published" {
  sim.allow_panics(1)
  plan = Plan { window_length: 60, batch_size: 4 }
  with Mailboxes = mailboxes(plan) {
    expect run_contained(plan, (edit sender) => {
      with Mailboxes = mailboxes(plan) {
        sender.add_all(List.filled(10, Reading { time: 0, key: 1, value: 1 }))
      }
    }) fails tasks.StopReport { reason: :panic, .. }
  }

  expect Published.all() == []
}
