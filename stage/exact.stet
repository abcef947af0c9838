// What one thread would count, for claims to compare the stage with. None of this is built, and it
// calls none of the stage's code.
import ./batch { Entry }

// A key's totals. Where a key has had no readings, its totals are none.
pub spec data Totals { count: Int, sum: Int, min: Int, max: Int }

// The totals of two sets of readings together.
pub spec fn plus(left: Totals?, right: Totals?) -> Totals? {
  a = left else return right
  b = right else return left
  Totals {
    count: a.count + b.count,
    sum: a.sum + b.sum,
    min: min(a.min, b.min),
    max: max(a.max, b.max),
  }
}

pub spec fn one(value: Int) -> Totals? { Totals { count: 1, sum: value, min: value, max: value } }

pub spec fn total<T: Exact>(items: [T], part: fn(T) -> Totals?) -> Totals? {
  last = items.last() else return none
  plus(total(items[..items.size - 1], part), part(last))
}

// One key's totals in a list of readings.
pub spec fn counted(entries: [Entry], key: Int) -> Totals? {
  total(entries, entry => if entry.key == key { one(entry.value) } else { none })
}

// Says what `counted` means without `plus`, so that a slip there can't go unnoticed.
pub proof fn counted_is_plain(entries: [Entry], key: Int) {
  claim (counted(entries, key) is none) == every entry in entries { entry.key != key }
  claim if counted(entries, key) is some(totals) {
    totals.count == entries.count(entry => entry.key == key)
      and totals.sum == entries.sum(entry => if entry.key == key { entry.value } else { 0 })
      and (every entry in entries { entry.key != key or totals.min <= entry.value <= totals.max })
      and (any entry in entries { entry.key == key and entry.value == totals.min })
      and (any entry in entries { entry.key == key and entry.value == totals.max })
  }

  if not entries.is_empty() { counted_is_plain(entries[..entries.size - 1], key) }
}

pub proof fn total_of_both<T: Exact>(left: [T], right: [T], part: fn(T) -> Totals?) {
  claim total(left + right, part) == plus(total(left, part), total(right, part))

  if not right.is_empty() { total_of_both(left, right[..right.size - 1], part) }
}

pub proof fn counted_join(left: [Entry], right: [Entry]) {
  claim every key: Int {
    counted(left + right, key) == plus(counted(left, key), counted(right, key))
  }
}
