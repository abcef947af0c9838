// Runs a whole stage as a user would, and keeps what it publishes.
import cores
import heavykeys { Plan, Reading, Row, Sender, Stopped, Window }
import ../stage/plain { plain_rows }

pub locked port Published = Shelf { put, all }

pub type Shelf { windows: List<Window> = [] }

pub fn Shelf.new() -> Shelf { Shelf {} }

fn Shelf.put(edit self, take window: Window) { @windows.push(window) }

fn Shelf.all(self) -> List<Window> { @windows }

// The test provides Mailboxes, since `feed` uses the providers from where it's written.
pub fn run<E: Copy>(plan: Plan, feed: concurrent fn(edit Sender) fails E | Stopped) {
  run_with(plan, feed, Published.put)
}

pub fn run_with<E: Copy>(
  plan: Plan,
  feed: concurrent fn(edit Sender) fails E | Stopped,
  publish: concurrent fn(take Window) fails E,
) {
  cores.each(plan.threads(), thread => heavykeys.run_thread(thread, feed, publish))
}

pub fn published_totals() -> List<(Int, List<Row>)> {
  Published.all().map(window => (Int(window.start), window.rows))
}

// What one thread would count: each window's start and rows, in order.
pub fn plain_totals(window_length: Int, readings: [Reading]) -> List<(Int, List<Row>)> {
  starts = readings.map(reading => reading.time - reading.time % window_length)
  Set.of(starts).keys().sorted().map(start => {
    inside = readings.filter(reading => 0 <= reading.time - start < window_length)
    (start, plain_rows(inside.map(reading => (reading.key, reading.value))))
  })
}
