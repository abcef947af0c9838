// Totals readings by key and by time window on several threads, and spreads the few keys that
// would swamp one thread over several. README.md has an example.

pub module

part mail

import tasks
import ./stage/inbox { Delivery, Inbox, Parcel, last_window, no_window }
import ./stage/plan as plans
import ./stage/totals { Entry }

pub type Plan = plans.Plan
pub type PerMille = plans.PerMille
pub type Positive = plans.Positive
pub type ThreadCount = plans.ThreadCount
pub type Row = totals.Row

// The totals of one window that had readings.
pub data Window {
  // The window's earliest time.
  start: Int,
  // One row for each key, in order of key.
  rows: List<Row>,
  // How many of the readings each worker counted.
  loads: List<Int>,
  // What spreading cost: how many more rows the workers held between them than `rows` has.
  duplicated_rows: Int,
}

// The stage was canceled, or passed a deadline, before it had published every window.
pub data Stopped {}

Stopped is Shown {
  fn text(self) -> Text { "the stage was stopped before it had published every window" }
}
