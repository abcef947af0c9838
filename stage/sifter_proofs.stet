// Why shuffling by `partitions` sorts a group of readings.
part of sifter

spec fn is_set(mask: u8, k: Int) -> Bool { 0 <= k < group and (mask >> k) & 1 == 1 }

// How many of the bits below `k` are set.
spec fn rank(mask: u8, k: Int) -> Int {
  if k <= 0 { 0 } else { rank(mask, k - 1) + Int(is_set(mask, k - 1)) }
}

// A group, in the order that `partitions` gives for this mask.
spec fn shuffled(entries: [Entry], mask: u8) -> [Entry] {
  range_list(0, group)
    .map(k => entries.get(partitions[mask][k] % group) else Entry { key: 0, value: 0 })
}

// Where item `k` of a group has to go.
fn destination(mask: u8, k: Int) -> Int {
  below = (mask & ((u8(1) << (k & 7)) - 1)).count_ones()
  if (mask >> (k & 7)) & 1 == 1 { below } else { mask.count_ones() + (k & 7) - below }
}

fn is_partitioned(table: [[u16; group]]) -> Bool {
  claim if result {
    every mask in 0..256 {
      every k in 0..group { table.get(mask)?.get(destination(u8(mask), k)) == u16(k) }
    }
  }

  for mask in 0..256 {
    for k in 0..group {
      if table.get(mask)?.get(destination(u8(mask), k)) != u16(k) { return false }
    }
  }

  true
}

// The build tries every mask.
const are_partitions_right: Bool = is_partitioned(partitions)

proof fn rank_by_bits(mask: u8, k: Int) {
  require 0 <= k < group

  claim rank(mask, k) == (mask & ((u8(1) << k) - 1)).count_ones()
  claim rank(mask, group) == mask.count_ones()
}

proof fn shuffle_moves(entries: [Entry], mask: u8, k: Int) {
  require entries.size == group, 0 <= k < group

  spec to = if is_set(mask, k) { rank(mask, k) } else { mask.count_ones() + k - rank(mask, k) }

  claim 0 <= to < group and shuffled(entries, mask)[to] == entries[k]
  claim rank(mask, group) == mask.count_ones()

  prove are_partitions_right
  rank_by_bits(mask, k)
  prove to == destination(mask, k)
  prove partitions.get(Int(mask))?.get(destination(u8(Int(mask)), k)) == u16(k)
}

proof fn shuffle_splits(entries: [Entry], top_key: Int?, mask: u8, k: Int) {
  require entries.size == group, 0 <= k <= group
  require every at in 0..group { is_set(mask, at) == (entries[at].key != top_key) }

  spec ones = Int(mask.count_ones())

  claim 0 <= rank(mask, k) <= k and ones + k - rank(mask, k) <= group
  claim shuffled(entries, mask)[..rank(mask, k)] == without_key(entries[..k], top_key)
  claim shuffled(entries, mask)[ones..ones + k - rank(mask, k)]
    == entries[..k].filter(entry => entry.key == top_key)

  if k > 0 {
    shuffle_splits(entries, top_key, mask, k - 1)
    shuffle_moves(entries, mask, k - 1)
  }
}

// Whether these are the values of the top key's entries, in any order.
spec fn has_top(values: [u16], entries: [Entry], top_key: Int?) -> Bool {
  key = top_key else return true
  every entry: Entry {
    all_for(key, values).count_of(entry)
      == if entry.key == key { entries.count_of(entry) } else { 0 }
  }
}

// `tops` has the top key's values from this group, and then those from the `earlier` ones.
proof fn sift_group(earlier: [Entry], entries: [Entry], top_key: Int?, mask: u8, tops: [u16]) {
  spec ones = Int(mask.count_ones())

  require entries.size == group, tops.size >= group - ones
  require every at in 0..group { is_set(mask, at) == (entries[at].key != top_key) }
  require every at in ones..group { tops[at - ones] == shuffled(entries, mask)[at].value }
  require has_top(tops[group - ones..], earlier, top_key)

  claim without_key(earlier + entries, top_key)
    == without_key(earlier, top_key) + shuffled(entries, mask)[..ones]
  claim has_top(tops, earlier + entries, top_key)

  shuffle_splits(entries, top_key, mask, group)
  if top_key is some(key) {
    back = shuffled(entries, mask)[ones..]
    prove all_for(key, tops) == back + all_for(key, tops[group - ones..])
  }
}

proof fn pick_group(entries: [Entry], lanes: [u8], lane: Int, at: Int, mask: u8, k: Int) {
  require 0 <= at, at + group <= entries.size, entries.size == lanes.size, 0 <= k <= group
  require every bit in 0..group { is_set(mask, bit) == (lanes[at + bit] == lane) }

  claim 0 <= rank(mask, k) <= k and rank(mask, group) == mask.count_ones()
  claim in_lane(entries[..at + k], lanes, lane)
    == in_lane(entries[..at], lanes, lane)
      + shuffled(entries[at..at + group], mask)[..rank(mask, k)]

  if k > 0 {
    pick_group(entries, lanes, lane, at, mask, k - 1)
    shuffle_moves(entries[at..at + group], mask, k - 1)
  }
}

proof fn padding_is_ignored(entries: [Entry], lanes: [u8], lane: Int, count: Int, end: Int) {
  require 0 <= count <= end <= entries.size, entries.size == lanes.size

  claim if every at in count..end { lanes[at] != lane } {
    in_lane(entries[..end], lanes, lane) == in_lane(entries[..count], lanes, lane)
  }

  if end > count { padding_is_ignored(entries, lanes, lane, count, end - 1) }
}
