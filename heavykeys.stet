// Totals readings by key and by time window on several threads, and spreads the few keys that
// would swamp one thread over several. README.md has an example.

pub module

part mail, outlet, roles, sender, sender_proofs, stopping

import sorted { SortedMap }
import tasks
import ./stage/batch { Batch, Entry, Spares }
import ./stage/exact { Totals, total }
import ./stage/inbox { Delivery, Inbox, Parcel, WindowCount, last_window, no_window }
import ./stage/ledger { Ledger, Report }
import ./stage/lineup { Lineup, Turn }
import ./stage/partial { Partial, in_partials }
import ./stage/plan as plans { first_merger, first_worker, grace_windows, publisher, queue_limit }
import ./stage/reading { as_entries }
import ./stage/router { Router }
import ./stage/totals { in_rows, is_in_order }

pub type Plan = plans.Plan
pub type PerMille = plans.PerMille
pub type Positive = plans.Positive
pub type ThreadCount = plans.ThreadCount
pub type Time = reading.Time
pub type Reading = reading.Reading
pub type Row = totals.Row

// The totals of one window. It has no rows only if the plan has `publish_empty`.
pub data Window {
  // The window's earliest time.
  start: Time,
  // One row for each key, in order of key.
  rows: List<Row>,
  // How many of the readings each worker counted.
  loads: List<Int>,
  // What spreading cost: how many more rows the workers held between them than `rows` has.
  duplicated_rows: Int,
}

// Returns a key's totals, or none if it had no readings in this window.
pub fn Window.row(self, key: Int) -> Row? {
  claim if result is some(row) { row.key == key and @rows.has(row) }
  claim if result is none and is_in_order(@rows) {
    every row in @rows { row.key != key }
  }

  found = try @rows.get(@rows.partition_point(row => row.key < key))
  if found.key == key { found } else { none }
}

// The stage was canceled or passed a deadline, or another of its threads failed.
pub data Stopped {}

Stopped is Shown {
  fn text(self) -> Text { "the stage was stopped before it had published every window" }
}

// Does the work of one of a stage's threads. Call it for each number below `plan.threads()`, all at
// once, as `cores.each` does.
//
// On each sender's thread it calls `feed` once, and that sender has finished when `feed` returns.
// On the last thread it calls `publish` for each window that had readings, oldest first. If the
// plan has `publish_empty`, the empty ones after the first of those take their turns too, as far as
// the last that has ended by some sender's latest time.
//
// If a `feed` fails, the windows that every sender had closed are still published, and then the
// threads stop. They stop at once if `publish` fails, or any thread panics or is canceled, even
// while those windows are going out. Just the first thread to fail reports it, and every window
// that was published is complete. A stop during the last call of `publish` is reported too, since
// that call may have been cut short.
pub fn run_thread<E>(
  thread: Int,
  feed: fn(edit Sender) fails E | Stopped,
  publish: fn(take Window) fails E,
) fails E | Stopped uses Mailboxes, tasks {
  plan = Mailboxes.occupy(thread)
  duty = Duty { threads: plan.threads() }
  run_role(plan, thread, feed, publish) catch problem {
    if stop_for_failure(plan, thread) { fail problem }
  }

  duty.cancel_cleanup()
}
