// A closed window's totals on their way to the publisher. They stay in cells until it's about to
// hand them over, since rows take three times the memory.
import ./cell { Cell }
import ./totals { Row, combine }

pub data PackedRow { key: Int, cell: Cell }

// Each list is in order of key, and has no key twice. A key's totals may be split between the two.
pub data Partial { packed: List<PackedRow> = [], rows: List<Row> = [] }

// Returns how many different keys there are.
pub fn Partial.key_count(self) -> Int {
  var count = @packed.size, at = 0
  for row in @rows {
    at += count_before(@packed[at..], row.key)
    count += Int(@packed.get(at)?.key != row.key)
  }

  count
}

// Returns one row for each key, in order.
pub fn Partial.into_rows(take self) -> List<Row> {
  if @packed.is_empty() { return take @rows }

  var all = List<Row>(), at = 0
  all.reserve_exact(@key_count())
  for row in @rows {
    end = at + count_before(@packed[at..], row.key)
    unpack(@packed[at..end], edit all)
    at = end
    if @packed.get(at) is some(packed) and packed.key == row.key {
      all.push(combine(row, packed.cell.row(row.key)))
      at += 1
    } else {
      all.push(row)
    }
  }

  unpack(@packed[at..], edit all)
  all
}

fn unpack(packed: [PackedRow], edit rows: List<Row>) {
  for PackedRow { key, cell } in packed { rows.push(cell.row(key)) }
}

// Searches from the front in growing steps, so it's quick whether the answer is small or large.
fn count_before(packed: [PackedRow], key: Int) -> Size {
  var end = 1
  while end < packed.size and packed[end].key < key { end *= 2 }
  packed.first_items(end).partition_point(row => row.key < key)
}

// Merges the workers' totals. Only a key's home has a cell for it, so no key is packed in two.
pub fn merge_all(take partials: List<Partial>) -> Partial {
  // Taking pairs from the front and adding at the back copies each row only log(n) times.
  var waiting = Deque<Partial>()
  for partial in take partials { waiting.push_back(partial) }
  loop {
    first = waiting.pop_front() else return Partial {}
    second = waiting.pop_front() else return first
    waiting.push_back(Partial {
      packed: interleave(first.packed, second.packed),
      rows: totals.merge(first.rows, second.rows),
    })
  }
}

// Merges two lists that have no key in common.
fn interleave(left: [PackedRow], right: [PackedRow]) -> List<PackedRow> {
  claim every row: PackedRow {
    result.count(r => r == row) == left.count(r => r == row) + right.count(r => r == row)
  }

  claim if is_in_order(left) and is_in_order(right) { is_in_order(result) }

  var merged = List<PackedRow>(), i = 0, j = 0
  merged.reserve_exact(left.size + right.size)
  while i < left.size and j < right.size {
    invariant every row: PackedRow {
      merged.count(r => r == row)
        == left[..i].count(r => r == row) + right[..j].count(r => r == row)
    }

    // Which side comes next is a toss-up, so this indexes by it instead of branching.
    is_right = Int(right[j].key < left[i].key)
    merged.push([left[i], right[j]][is_right])
    i += 1 - is_right
    j += is_right
  }

  merged.extend(left[i..])
  merged.extend(right[j..])
  merged
}

spec fn is_in_order(packed: [PackedRow]) -> Bool {
  every at in 1..packed.size { packed[at - 1].key <= packed[at].key }
}
