// A closed window's totals on their way to the publisher. They stay in cells until it's about to
// hand them over, since rows take three times the memory.
import ./cell { Cell }
import ./exact { Totals, plus, total, total_of_both }
import ./totals { Row, combine, in_rows, is_in_order, one_row_each, rows_join }

pub data PackedRow { key: Int, cell: Cell }

// Each list is in order of key, and has no key twice. A key's totals may be split between the two.
pub type Partial { pub readonly packed: List<PackedRow> = [], rows: List<Row> = [] }
  claim is_in_order(unpacked(@packed)) and is_in_order(@rows)

pub spec fn unpacked(packed: [PackedRow]) -> [Row] { packed.map(row => row.cell.row(row.key)) }

pub spec fn Partial.totals(self, key: Int) -> Totals? {
  opaque

  plus(in_rows(unpacked(@packed), key), in_rows(@rows, key))
}

pub fn Partial.new(take packed: List<PackedRow>, take rows: List<Row>) -> Partial {
  proved require is_in_order(unpacked(packed)) and is_in_order(rows)

  Partial { packed, rows }
}

// Returns how many different keys there are.
pub fn Partial.key_count(self) -> Int {
  var count = @packed.size, at = 0
  for row in @rows {
    at += count_before(@packed[at..], row.key)
    count += Int(@packed.get(at)?.key != row.key)
  }

  count
}

// Returns one row for each key, in order.
pub fn Partial.into_rows(take self) -> List<Row> {
  claim is_in_order(result)
  claim every key: Int { in_rows(result, key) == (old self).totals(key) }

  if @packed.is_empty() { return take @rows }

  var all = List<Row>(), at = 0
  all.reserve_exact(@key_count())
  for done, row in @rows {
    invariant every earlier in all {
      (at == @packed.size or earlier.key < @packed[at].key)
        and (done == @rows.size or earlier.key < @rows[done].key)
    }

    invariant every key: Int {
      in_rows(all, key) == plus(in_rows(unpacked(@packed[..at]), key), in_rows(@rows[..done], key))
    }

    end = at + count_before(@packed[at..], row.key)
    proof rows_join(all, unpacked(@packed[at..end]))
    proof packed_join(@packed[..at], @packed[at..end])
    unpack(@packed[at..end], edit all)
    prove is_in_order(all) and every earlier in all { earlier.key < row.key }
    prove every key: Int {
      in_rows(all, key) == plus(in_rows(unpacked(@packed[..end]), key), in_rows(@rows[..done], key))
    }

    at = end
    if @packed.get(at) is some(packed) and packed.key == row.key {
      all.push(combine(row, packed.cell.row(row.key)))
      at += 1
    } else {
      all.push(row)
    }
  }

  proof rows_join(all, unpacked(@packed[at..]))
  proof packed_join(@packed[..at], @packed[at..])
  unpack(@packed[at..], edit all)
  all
}

fn unpack(packed: [PackedRow], edit rows: List<Row>) {
  claim rows == old rows + unpacked(packed)

  for PackedRow { key, cell } in packed { rows.push(cell.row(key)) }
}

// Searches from the front in growing steps, so it's quick whether the answer is small or large.
fn count_before(packed: [PackedRow], key: Int) -> Size {
  proved require is_in_order(unpacked(packed))

  claim result <= packed.size
  claim every at, row in packed { (row.key < key) == (at < result) }

  var end = 1
  while end < packed.size and packed[end].key < key { end *= 2 }
  packed.first_items(end).partition_point(row => row.key < key)
}

// Merges the workers' totals. Only a key's home has a cell for it, so no key is packed in two.
pub fn merge_all(take partials: List<Partial>) -> Partial {
  claim every key: Int { result.totals(key) == in_partials(old partials, key) }

  // Taking pairs from the front and adding at the back copies each row only log(n) times.
  var waiting = Deque<Partial>()
  for at, partial in take partials {
    invariant waiting.items() == (old partials)[..at]

    waiting.push_back(partial)
  }

  loop {
    invariant every key: Int {
      in_partials(waiting.items(), key) == in_partials(old partials, key)
    }

    spec before = waiting.items()
    first = waiting.pop_front() else return Partial {}
    second = waiting.pop_front() else return first
    prove before == [first, second] + waiting.items()
    prove every key: Int {
      in_partials(before, key)
        == plus(plus(first.totals(key), second.totals(key)), in_partials(waiting.items(), key))
    } by {
      total_of_both([first, second], waiting.items(), partial => partial.totals(key))
    }

    waiting.push_back(merge_two(first, second))
  }
}

fn merge_two(first: Partial, second: Partial) -> Partial {
  claim every key: Int {
    result.totals(key) == plus(first.totals(key), second.totals(key))
  }

  Partial {
    packed: interleave(first.packed, second.packed),
    rows: totals.merge(first.rows, second.rows),
  }
}

pub spec fn in_partials(partials: [Partial], key: Int) -> Totals? {
  total(partials, partial => partial.totals(key))
}

// Merges two lists that have no key in common.
fn interleave(left: [PackedRow], right: [PackedRow]) -> List<PackedRow> {
  proved require is_in_order(unpacked(left)) and is_in_order(unpacked(right))

  claim every row: PackedRow {
    result.count(r => r == row) == left.count(r => r == row) + right.count(r => r == row)
  }

  claim is_in_order(unpacked(result))
  claim every key: Int {
    in_rows(unpacked(result), key)
      == plus(in_rows(unpacked(left), key), in_rows(unpacked(right), key))
  }

  var merged = List<PackedRow>(), i = 0, j = 0
  merged.reserve_exact(left.size + right.size)
  while i < left.size and j < right.size {
    invariant every row: PackedRow {
      merged.count(r => r == row)
        == left[..i].count(r => r == row) + right[..j].count(r => r == row)
    }

    invariant is_in_order(unpacked(merged)) and every row in merged {
      (i == left.size or row.key < left[i].key) and (j == right.size or row.key < right[j].key)
    }

    invariant every key: Int {
      in_rows(unpacked(merged), key)
        == plus(in_rows(unpacked(left[..i]), key), in_rows(unpacked(right[..j]), key))
    }

    // The key would be published in two rows, each with a part of its totals.
    if left[i].key == right[j].key { panic("only a key's home has a cell for it") }

    // Which side comes next is a toss-up, so this indexes by it instead of branching.
    is_right = Int(right[j].key < left[i].key)
    merged.push([left[i], right[j]][is_right])
    i += 1 - is_right
    j += is_right
  }

  proof packed_join(merged, left[i..])
  proof packed_join(merged + left[i..], right[j..])
  proof packed_join(left[..i], left[i..])
  proof packed_join(right[..j], right[j..])
  merged.extend(left[i..])
  merged.extend(right[j..])
  merged
}

proof fn packed_join(left: [PackedRow], right: [PackedRow]) {
  claim every key: Int {
    in_rows(unpacked(left + right), key)
      == plus(in_rows(unpacked(left), key), in_rows(unpacked(right), key))
  }

  rows_join(unpacked(left), unpacked(right))
}
