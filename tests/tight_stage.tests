// A stage with no slack and a few windows for it, for the tests that stop one partway.
import heavykeys { Plan, Reading }
import ./harness { plain_totals, published_totals }

pub const plan = Plan {
  window_length: 2,
  senders: 2,
  workers: 2,
  mergers: 2,
  batch_size: 1,
  queue_size: 1,
  max_open_windows: 1,
}

// Each sender has these, for four windows.
pub const readings: List<Reading> = List.filled_by(8, time => Reading { time, key: time, value: 1 })

// Returns how many windows were published, and expects them to be the first ones, in full.
pub fn complete_windows() -> Int {
  published = published_totals()
  expect published == plain_totals(2, readings + readings).first_items(published.size)
  published.size
}
