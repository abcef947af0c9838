// A key's totals in 8 bytes, for up to 255 values that each fit in 16 bits. A worker's cells fit in
// its core's cache, where its rows, at 48 bytes each, wouldn't.
import ./exact { Totals, one, plus }
import ./totals { Row, part_of }

// `count_and_sum` has the count above this bit. The sum of 255 values can't reach it.
const count_shift = 24

pub type Cell { count_and_sum: u32, min: u16, max: u16 }
  claim @count_and_sum % (1 << count_shift) <= (@count_and_sum >> count_shift) * 65_535
  claim if @count_and_sum == 0 { @min == 65_535 and @max == 0 }

pub const empty_cell = Cell { count_and_sum: 0, min: 65_535, max: 0 }

pub inline fn Cell.is_empty(self) -> Bool { @count_and_sum == 0 }

pub spec fn Cell.totals(self) -> Totals? {
  if @is_empty() { none } else { part_of(@row(0), 0) }
}

// Returns false, and changes nothing, if the cell is full.
pub inline fn Cell.add(edit self, value: u16) -> Bool {
  spec before = (old self).row(0)

  claim result == (before.count < 255)
  claim if result { @totals() == plus((old self).totals(), one(value)) }
  claim if result {
    @row(0) == Row {
      key: 0,
      count: before.count + 1,
      sum: before.sum + value,
      min: min(before.min, value),
      max: max(before.max, value),
    }
  } else {
    self == old self
  }

  @count_and_sum = @count_and_sum.checked_add((1 << count_shift) + u32(value)) else return false
  @min = min(@min, value)
  @max = max(@max, value)
  true
}

pub inline fn Cell.row(self, key: Int) -> Row {
  Row {
    key,
    count: @count_and_sum >> count_shift,
    sum: @count_and_sum % (1 << count_shift),
    min: @min,
    max: @max,
  }
}
