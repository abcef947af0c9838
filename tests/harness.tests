// What the tests here share. It runs a whole stage as a user would, and keeps what it publishes.
import cores
import heavykeys { Plan, Reading, Row, Sender, Stopped, ThreadCount, Time, Window }
import ../stage/plain { plain_rows }
import ./plain_rules { Windows, is_closed, with_gaps_filled }

pub locked port Published = Shelf { put, all }

pub type Shelf { windows: List<Window> = [] }

pub fn Shelf.new() -> Shelf { Shelf {} }

fn Shelf.put(edit self, take window: Window) { @windows.push(window) }

fn Shelf.all(self) -> List<Window> { @windows }

// The test provides Mailboxes, since `feed` uses the providers from where it's written.
pub fn run<E: Copy>(plan: Plan, feed: concurrent fn(edit Sender) fails E | Stopped) {
  run_with(plan, feed, Published.put)
}

pub fn run_with<E: Copy>(
  plan: Plan,
  feed: concurrent fn(edit Sender) fails E | Stopped,
  publish: concurrent fn(take Window) fails E,
) {
  cores.each(plan.threads(), thread => heavykeys.run_thread(thread, feed, publish))
}

pub fn published_totals() -> Windows {
  Published.all().map(window => (Int(window.start), window.rows))
}

// Each published window's start, count and sum.
pub fn published_sums() -> List<(Int, Int, i128)> {
  published_totals().map(((start, rows)) => {
    (start, rows.sum(row => row.count), rows.sum(row => row.sum))
  })
}

// What one thread would count: each window's start and rows, in order.
pub fn plain_totals(window_length: Int, readings: [Reading]) -> Windows {
  starts = readings.map(reading => reading.time - reading.time % window_length)
  Set.of(starts).keys().sorted().map(start => {
    inside = readings.filter(reading => 0 <= reading.time - start < window_length)
    (start, plain_rows(inside.map(reading => (reading.key, reading.value))))
  })
}

// The windows that should be out once each sender's latest time has reached `latest`.
pub fn plain_closed(plan: Plan, readings: [Reading], latest: Int) -> Windows {
  windows = with_gaps_filled(plan, plain_totals(plan.window_length, readings), latest)
  windows.filter(((start, _)) => is_closed(plan, start, latest))
}

pub fn reading(time: Time, key: Int, value: Int) -> Reading { Reading { time, key, value } }

// The row of a key that had one reading.
pub fn only(key: Int, value: Int) -> Row {
  Row { key, count: 1, sum: value, min: value, max: value }
}

// The failure of a caller's `feed` or `publish`.
pub data Broken {}

// Generated numbers are small, so that they often coincide.
pub type Few = Int where 1 <= it <= 3
pub type UpToFour = Int where 1 <= it <= 4
pub type Short = Int where 0 <= it <= 4

// A tiny stage. `room` is the size of its batches and queues, and how many windows can be open.
pub data Shape { length: Few, workers: Few, mergers: Few, room: Few }

pub fn Shape.plan(self, senders: ThreadCount) -> Plan {
  Plan {
    window_length: @length,
    senders,
    workers: @workers,
    mergers: @mergers,
    review_every: 3,
    batch_size: @room,
    queue_size: @room,
    max_open_windows: @room,
  }
}
