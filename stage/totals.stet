// The arithmetic of rows. A tally adds up what a worker keeps outside its cells, and `merge` joins
// the rows of several workers.
import ./batch { Entry }
import ./exact { Totals, counted, one, plus, total, total_of_both }

// The totals of one key. The sum has 128 bits, so that it's exact whatever the values are.
pub data Row { key: Int, count: Int, sum: i128, min: Int, max: Int }

// What this row adds to a key's totals.
pub spec fn part_of(row: Row, key: Int) -> Totals? {
  if row.key != key { return none }
  Totals { count: row.count, sum: row.sum, min: row.min, max: row.max }
}

// The part of a worker's totals for one window that isn't in its cells. That's values too wide for
// a cell, cells that filled up, heavy keys' batches, and all of a window that has no cells. An
// open-addressed table was no faster than a Map, up to tens of thousands of keys for each worker.
pub type Tally { rows: Map<Int, Row> = Map() }
  claim every key, row in @rows { row.key == key }

pub fn Tally.new() -> Tally { Tally {} }

pub spec fn Tally.totals(self, key: Int) -> Totals? { part_of(try @rows.get(key), key) }

pub fn Tally.add(edit self, entries: [Entry]) {
  claim every key: Int {
    @totals(key) == plus((old self).totals(key), counted(entries, key))
  }

  for at, Entry { key, value } in entries {
    invariant every other: Int {
      @totals(other) == plus((old self).totals(other), counted(entries[..at], other))
    }

    edit row = @rows.get_or_insert(key, Row { key, count: 0, sum: 0, min: value, max: value })
    row.count += 1
    row.sum += value
    row.min = min(row.min, value)
    row.max = max(row.max, value)
  }
}

// Adds totals that were counted some other way.
pub fn Tally.add_row(edit self, more: Row) {
  claim every key: Int {
    @totals(key) == plus((old self).totals(key), part_of(more, key))
  }

  if edit @rows.get(more.key) is some(row) {
    row = combine(row, more)
  } else {
    @rows[more.key] = more
  }
}

// Returns the totals of one key's values.
pub simd fn row_of(key: Int, values: [u16]) -> Row {
  require not values.is_empty()

  claim result.key == key and result.count == values.size and result.sum == values.sum()
  claim every value in values { result.min <= value <= result.max }
  claim (any value in values { value == result.min })
    and any value in values { value == result.max }

  var sum: i128 = 0, least = values[0], greatest = values[0]

  // This many values can't overflow 32 bits, and a vector holds twice as many of those as of Ints.
  for from in 0..values.size by 65_536 {
    chunk = values[from..].first_items(65_536)
    var chunk_sum: u32 = 0
    for at, value in chunk {
      invariant chunk_sum == chunk[..at].sum() and chunk_sum <= 65_535 * at
      invariant every earlier in 0..from + at { least <= values[earlier] <= greatest }

      chunk_sum +%= u32(value)
      least = min(least, value)
      greatest = max(greatest, value)
    }

    sum += chunk_sum
  }

  Row { key, count: values.size, sum, min: least, max: greatest }
}

// Workers do the sorting, since there are more of them than there are mergers.
pub fn Tally.sorted_rows(self) -> List<Row> {
  claim is_in_order(result)
  claim every key: Int { in_rows(result, key) == @totals(key) }

  var rows = @rows.values()
  rows.sort_by_int(row => row.key)
  prove every key: Int { in_rows(rows, key) == @totals(key) } by { one_row_each(rows, key) }
  rows
}

// Merges two lists that are sorted by key into one, with a single row for each key.
pub fn merge(left: [Row], right: [Row]) -> List<Row> {
  claim every key: Int {
    in_rows(result, key) == plus(in_rows(left, key), in_rows(right, key))
  }

  claim if is_in_order(left) and is_in_order(right) { is_in_order(result) }

  var merged = List<Row>(), i = 0, j = 0
  merged.reserve(left.size + right.size)
  while i < left.size and j < right.size {
    invariant every key: Int {
      in_rows(merged, key) == plus(in_rows(left[..i], key), in_rows(right[..j], key))
    }

    // What's merged comes before all that's left on either side.
    invariant if is_in_order(left) and is_in_order(right) {
      is_in_order(merged) and every row in merged {
        (i == left.size or row.key < left[i].key) and (j == right.size or row.key < right[j].key)
      }
    }

    if left[i].key < right[j].key {
      merged.push(left[i])
      i += 1
    } else if right[j].key < left[i].key {
      merged.push(right[j])
      j += 1
    } else {
      merged.push(combine(left[i], right[j]))
      i += 1
      j += 1
    }
  }

  proof rows_join(merged, left[i..])
  proof rows_join(merged + left[i..], right[j..])
  proof rows_join(left[..i], left[i..])
  proof rows_join(right[..j], right[j..])
  merged.extend(left[i..])
  merged.extend(right[j..])
  merged
}

pub fn combine(a: Row, b: Row) -> Row {
  Row {
    key: a.key,
    count: a.count + b.count,
    sum: a.sum + b.sum,
    min: min(a.min, b.min),
    max: max(a.max, b.max),
  }
}

// One key's totals in a list of rows.
pub spec fn in_rows(rows: [Row], key: Int) -> Totals? { total(rows, row => part_of(row, key)) }

// No key has two rows, either.
pub spec fn is_in_order(rows: [Row]) -> Bool {
  every later in 0..rows.size {
    every earlier in 0..later { rows[earlier].key < rows[later].key }
  }
}

pub proof fn rows_join(left: [Row], right: [Row]) {
  claim every key: Int {
    in_rows(left + right, key) == plus(in_rows(left, key), in_rows(right, key))
  }
}

// In a list that's in order, a key's row has all of its totals, and only a key with none has no
// row.
pub proof fn one_row_each(rows: [Row], key: Int) {
  require is_in_order(rows)

  claim every row in rows { row.key != key or in_rows(rows, key) == part_of(row, key) }
  claim (in_rows(rows, key) is none) == every row in rows { row.key != key }

  if not rows.is_empty() { one_row_each(rows[..rows.size - 1], key) }
}
