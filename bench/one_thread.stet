// The plain way to do the stage's job, to compare its answers and its speed with.
import heavykeys { Reading, Row }

pub type Totals = List<(Int, List<Row>)>

// Returns each window's start and rows, in order.
pub fn count(window_length: Int, feeds: [List<Reading>]) -> Totals {
  var windows = Map<Int, Map<Int, Row>>()
  for feed in feeds {
    var at = 0
    while at < feed.size {
      start = feed[at].time - feed[at].time % window_length
      edit rows = windows.get_or_insert(start, Map())
      while at < feed.size and 0 <= feed[at].time - start < window_length {
        Reading { key, value, .. } = feed[at]
        edit row = rows.get_or_insert(key, Row { key, count: 0, sum: 0, min: value, max: value })
        row.count += 1
        row.sum += value
        row.min = min(row.min, value)
        row.max = max(row.max, value)
        at += 1
      }
    }
  }

  windows.keys().sorted().map(start => (start, windows[start].values().sorted_by(row => row.key)))
}
