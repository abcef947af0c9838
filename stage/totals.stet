// The arithmetic of the stage: a worker's running totals, and the merging of several workers'.

// A reading on its way to a worker. Its batch says which window it belongs to.
pub data Entry { key: Int, value: Int }

// The totals of one key. The sum has 128 bits, so that it's exact whatever the values are.
pub data Row { key: Int, count: Int, sum: i128, min: Int, max: Int }

// One worker's totals for one window. An open-addressed table was no faster than a Map, up to tens
// of thousands of keys for each worker.
pub type Tally { rows: Map<Int, Row> = Map() }

pub fn Tally.new() -> Tally { Tally {} }

pub fn Tally.add(edit self, entries: [Entry]) {
  for Entry { key, value } in entries {
    edit row = @rows.get_or_insert(key, Row { key, count: 0, sum: 0, min: value, max: value })
    row.count += 1
    row.sum += value
    row.min = min(row.min, value)
    row.max = max(row.max, value)
  }
}

// Workers do the sorting, since there are more of them than there are mergers.
pub fn Tally.sorted_rows(self) -> List<Row> {
  var rows = @rows.values()
  rows.sort_by_int(row => row.key)
  rows
}

// Merges lists that are each sorted by key into one, with a single row for each key.
pub fn merge_all(take partials: List<List<Row>>) -> List<Row> {
  // Taking pairs from the front and adding at the back copies each row only log(n) times.
  var waiting = Deque<List<Row>>()
  for partial in take partials { waiting.push_back(partial) }
  loop {
    first = waiting.pop_front() else return []
    second = waiting.pop_front() else return first
    waiting.push_back(merge(first, second))
  }
}

fn merge(left: [Row], right: [Row]) -> List<Row> {
  var merged = List<Row>(), i = 0, j = 0
  merged.reserve(left.size + right.size)
  while i < left.size and j < right.size {
    if left[i].key < right[j].key {
      merged.push(left[i])
      i += 1
    } else if right[j].key < left[i].key {
      merged.push(right[j])
      j += 1
    } else {
      merged.push(combine(left[i], right[j]))
      i += 1
      j += 1
    }
  }

  merged.extend(left[i..])
  merged.extend(right[j..])
  merged
}

fn combine(a: Row, b: Row) -> Row {
  Row {
    key: a.key,
    count: a.count + b.count,
    sum: a.sum + b.sum,
    min: min(a.min, b.min),
    max: max(a.max, b.max),
  }
}
