// The arithmetic of the stage: a worker's running totals, and the merging of several workers'.
import ./batch { Entry }

// The totals of one key. The sum has 128 bits, so that it's exact whatever the values are.
pub data Row { key: Int, count: Int, sum: i128, min: Int, max: Int }

// One worker's totals for one window. An open-addressed table was no faster than a Map, up to tens
// of thousands of keys for each worker.
pub type Tally { rows: Map<Int, Row> = Map() }
  claim every key, row in @rows { row.key == key }

pub fn Tally.new() -> Tally { Tally {} }

spec fn Tally.count_of(self, key: Int) -> Int {
  if @rows.get(key) is some(row) { row.count } else { 0 }
}

spec fn Tally.sum_of(self, key: Int) -> Int {
  if @rows.get(key) is some(row) { row.sum } else { 0 }
}

pub fn Tally.add(edit self, entries: [Entry]) {
  claim every key: Int {
    @count_of(key) == (old self).count_of(key) + entries.count(e => e.key == key)
  }

  claim every key: Int {
    @sum_of(key)
      == (old self).sum_of(key) + entries.sum(e => if e.key == key { e.value } else { 0 })
  }

  for Entry { key, value } in entries {
    edit row = @rows.get_or_insert(key, Row { key, count: 0, sum: 0, min: value, max: value })
    row.count += 1
    row.sum += value
    row.min = min(row.min, value)
    row.max = max(row.max, value)
  }
}

// Adds totals that were counted some other way.
pub fn Tally.add_row(edit self, more: Row) {
  claim every key: Int {
    @count_of(key) == (old self).count_of(key) + if key == more.key { more.count } else { 0 }
  }

  claim every key: Int {
    @sum_of(key) == (old self).sum_of(key) + if key == more.key { more.sum } else { 0 }
  }

  if edit @rows.get(more.key) is some(row) {
    row = combine(row, more)
  } else {
    @rows[more.key] = more
  }
}

// Returns the totals of one key's values.
pub simd fn row_of(key: Int, values: [u16]) -> Row {
  require not values.is_empty()

  var sum: i128 = 0, least = values[0], greatest = values[0]

  // This many values can't overflow 32 bits, and a vector holds twice as many of those as of Ints.
  for chunk in values.chunks(65_536) {
    var chunk_sum: u32 = 0
    for value in chunk {
      chunk_sum +%= u32(value)
      least = min(least, value)
      greatest = max(greatest, value)
    }

    sum += chunk_sum
  }

  Row { key, count: values.size, sum, min: least, max: greatest }
}

// Workers do the sorting, since there are more of them than there are mergers.
pub fn Tally.sorted_rows(self) -> List<Row> {
  var rows = @rows.values()
  rows.sort_by_int(row => row.key)
  rows
}

// Merges two lists that are sorted by key into one, with a single row for each key.
pub fn merge(left: [Row], right: [Row]) -> List<Row> {
  claim every key: Int {
    count_in(result, key) == count_in(left, key) + count_in(right, key)
  }

  claim every key: Int {
    sum_in(result, key) == sum_in(left, key) + sum_in(right, key)
  }

  claim if is_in_order(left) and is_in_order(right) { is_in_order(result) }

  var merged = List<Row>(), i = 0, j = 0
  merged.reserve(left.size + right.size)
  while i < left.size and j < right.size {
    invariant every key: Int {
      count_in(merged, key) == count_in(left[..i], key) + count_in(right[..j], key)
    }

    invariant every key: Int {
      sum_in(merged, key) == sum_in(left[..i], key) + sum_in(right[..j], key)
    }

    invariant if is_in_order(left) and is_in_order(right) {
      is_in_order(merged) and every row in merged {
        (i == left.size or row.key < left[i].key) and (j == right.size or row.key < right[j].key)
      }
    }

    if left[i].key < right[j].key {
      merged.push(left[i])
      i += 1
    } else if right[j].key < left[i].key {
      merged.push(right[j])
      j += 1
    } else {
      merged.push(combine(left[i], right[j]))
      i += 1
      j += 1
    }
  }

  merged.extend(left[i..])
  merged.extend(right[j..])
  merged
}

pub fn combine(a: Row, b: Row) -> Row {
  Row {
    key: a.key,
    count: a.count + b.count,
    sum: a.sum + b.sum,
    min: min(a.min, b.min),
    max: max(a.max, b.max),
  }
}

spec fn count_in(rows: [Row], key: Int) -> Int {
  rows.sum(row => if row.key == key { row.count } else { 0 })
}

spec fn sum_in(rows: [Row], key: Int) -> Int {
  rows.sum(row => if row.key == key { row.sum } else { 0 })
}

// No key has two rows, either.
spec fn is_in_order(rows: [Row]) -> Bool {
  every at in 1..rows.size { rows[at - 1].key < rows[at].key }
}
