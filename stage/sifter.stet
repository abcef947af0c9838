// Sorts a block of readings into their lanes with vector instructions. `sift` checks the readings,
// and sets aside the values of the heaviest key, which then need no more work. `find_homes` and
// `divert` give the rest their lanes, and `pick` copies out one lane's. None of them branches on a
// reading's key.
part sifter_proofs

import masks
import ./batch { Entry, all_for, paired }
import ./lanes { home_of }
import ./plan { ThreadCount }
import ./reading { Reading, Time, are_within, as_entries }

// Readings are taken this many at a time.
pub const group = 8

// With the readings themselves, a block of this size just fits in a core's fastest cache.
const block_size = 1024

// Picking makes a pass for each lane, so with more than this it's quicker to take each reading
// alone.
pub const max_lanes = 24

// This fills up the last group.
const no_lane = 255

// How many readings ahead a sender asks the processor for, in case they aren't in its cache.
const prefetch_distance = 256

type Count = Int where 0 <= it <= block_size

// The arrays have room past their ends for the whole of a last vector.
pub type Sifter {
  // The heaviest key's values are at the end of this.
  top_values: [u16; block_size + group] = [0; block_size + group],
  top_count: Count = 0,
  // The other readings.
  keys: [Int; block_size + group] = [0; block_size + group],
  values: [u16; block_size + group] = [0; block_size + group],
  lanes: [u8; block_size + group] = [0; block_size + group],
  count: Count = 0,
  // One lane's readings from among those.
  picked_keys: [Int; block_size + group] = [0; block_size + group],
  picked_values: [u16; block_size + group] = [0; block_size + group],
  picked_count: Count = 0,
}

// For each mask of eight bits, the positions of its set bits and then those of the others.
const partitions: List<[u16; group]> = List.filled_by(256, mask => {
  var positions = [u16(0); group], size = 0
  for bit in [1, 0] {
    for k in 0..group {
      if (mask >> k) & 1 == bit {
        positions[size] = u16(k)
        size += 1
      }
    }
  }

  positions
})

pub fn Sifter.new() -> Sifter { Sifter {} }

// The readings that were taken, apart from the top key's.
pub spec fn Sifter.others(self) -> [Entry] { paired(@keys[..@count], @values[..@count]) }

// Takes whole groups from the front of the readings, and returns how many readings that was. It
// stops before a group that has a value of over 16 bits or a time outside the window, or that might
// make more than `top_room` readings of `top_key`, or more than `room` of the others.
pub simd fn Sifter.sift(
  edit self,
  readings: [Reading],
  start: Time,
  length: Int,
  top_key: Int?,
  top_room: Int,
  room: Int,
) -> Size {
  require length > 0

  claim result <= readings.size and are_within(readings[..result], start, length)
  claim @top_values().size <= max(top_room, 0) and @others().size <= max(room, 0)

  // Each reading that's taken is set aside just once, on the right side.
  claim @others() == without_key(as_entries(readings[..result]), top_key)
  claim if top_key is some(key) {
    every entry: Entry {
      all_for(key, @top_values()).count_of(entry)
        == if entry.key == key { as_entries(readings[..result]).count_of(entry) } else { 0 }
    }
  }

  (top, without_top) = if top_key is some(key) { (key, u8(0)) } else { (0, u8(255)) }
  (top_limit, limit) = (min(top_room, block_size) - group, min(room, block_size) - group)
  table = partitions[..256]
  var at: Size = 0, count: Size = 0
  while at + group <= readings.size and count <= limit and at - count <= top_limit {
    // Each reading so far is in the window.
    invariant count <= at <= readings.size and are_within(readings[..at], start, length)

    // The readings so far are split in two. The other keys' are at the front of `keys`.
    invariant paired(@keys[..count], @values[..count])
      == without_key(as_entries(readings[..at]), top_key)

    // The top key's are at the back of `top_values`.
    invariant has_top(
      @top_values[block_size + group - (at - count)..],
      as_entries(readings[..at]),
      top_key,
    )

    for half in 0..2 { readings.prefetch(at + prefetch_distance + half * group / 2) }
    var times = [0; group], keys = [0; group], values = [0; group], misfits: u8 = 0, others: u8 = 0
    for k in 0..group { times[k] = readings[at + k].time }
    for k in 0..group { keys[k] = readings[at + k].key }
    for k in 0..group { values[k] = readings[at + k].value }
    for k in 0..group {
      // As unsigned numbers, those below the start of a range are above its end.
      is_misfit = (u64.wrap(times[k] -% start) >= u64(length)) | (u64.wrap(values[k]) > 65_535)
      misfits |= if is_misfit { u8(1) << k } else { 0 }
    }

    if misfits != 0 { break }
    prove every k in 0..group {
      start <= times[k] < start + length and 0 <= values[k] <= 65_535
    }

    for k in 0..group {
      others |= if keys[k] != top { u8(1) << k } else { 0 }
    }

    others |= without_top
    spec entries = as_entries(readings[at..at + group])
    prove every k in 0..group { entries[k] == Entry { key: keys[k], value: values[k] } }
    prove every k in 0..group { is_set(others, k) == (keys[k] != top_key) }
    spec (keys_before, values_before, tops_before) = (@keys, @values, @top_values)

    // The other keys go to the front and the top key to the back, and all eight are stored on both
    // sides. What doesn't belong on a side is overwritten by the next group.
    var order = [u64(0); group], moved_keys = [0; group], moved = [0; group]
    for k in 0..group { order[k] = u64(table[others][k]) }
    for k in 0..group { moved_keys[k] = keys[Int(order[k] % group)] }
    for k in 0..group { moved[k] = values[Int(order[k] % group)] }
    for k in 0..group { @keys[count + k] = moved_keys[k] }
    for k in 0..group { @values[count + k] = u16.wrap(moved[k]) }
    for k in 0..group {
      @top_values[block_size - (at - count) + k] = u16.wrap(moved[k])
    }

    prove every k in 0..group {
      moved_keys[k] == shuffled(entries, others)[k].key
        and moved[k] == shuffled(entries, others)[k].value
    }

    prove every k in 0..group { 0 <= moved[k] <= 65_535 }
    spec ones = Int(others.count_ones())
    spec back = block_size + group - (at - count)
    prove every k in 0..count {
      @keys[k] == keys_before[k] and @values[k] == values_before[k]
    }

    prove paired(@keys[..count + ones], @values[..count + ones])
      == paired(keys_before[..count], values_before[..count]) + shuffled(entries, others)[..ones]
    prove as_entries(readings[..at + group]) == as_entries(readings[..at]) + entries
    proof sift_group(
      as_entries(readings[..at]),
      entries,
      top_key,
      others,
      @top_values[back - group + ones..],
    )
    count += others.count_ones()
    at += group
  }

  @count = count
  @top_count = at - count
  at
}

pub fn Sifter.top_values(self) -> [u16] { @top_values.last_items(@top_count) }

// The lane of each of the other readings, and then some that fill up the last group.
pub spec fn Sifter.lanes_given(self) -> [u8] { @lanes[..@count + group] }

pub spec fn Sifter.is_padded(self) -> Bool {
  every at in @count..@count + group { @lanes[at] == no_lane }
}

// Gives each of the other readings its home's lane.
pub simd fn Sifter.find_homes(edit self, workers: ThreadCount) {
  claim @is_padded()
    and every at, entry in @others() { @lanes_given()[at] == home_of(entry.key, workers) }

  for at in 0..@count by group {
    invariant every done in 0..min(at, @count) { @lanes[done] == home_of(@keys[done], workers) }

    var homes = [0; group]
    for k in 0..group { homes[k] = home_of(@keys[at + k], workers) }
    for k in 0..group { @lanes[at + k] = u8.wrap(homes[k]) }
  }

  for k in 0..group { @lanes[@count + k] = no_lane }
}

// Moves a heavy key's readings to another lane.
pub simd fn Sifter.divert(edit self, key: Int, lane: u8) {
  claim @is_padded() == (old self).is_padded()
  claim every at, entry in @others() {
    @lanes_given()[at] == if entry.key == key { lane } else { (old self).lanes_given()[at] }
  }

  for at in 0..@count {
    @lanes[at] = if @keys[at] == key { lane } else { @lanes[at] }
  }
}

// Copies out one lane's readings, for `picked_keys` and `picked_values`.
pub simd fn Sifter.pick(edit self, lane: u8) {
  claim if @is_padded() and lane < max_lanes {
    @picked() == in_lane(@others(), @lanes_given(), lane)
  }

  var is_wanted = [u8(0); block_size / group]
  for at in 0..@count by 64 {
    invariant every done in 0..min(at, block_size) {
      is_set(is_wanted[done / group], done % group) == (@lanes[done] == lane)
    }

    is_wanted.store_le64(at / group, masks.bitmask_x64(k => @lanes[at + k] == lane))
  }

  table = partitions[..256]
  var count: Size = 0
  for number in 0..@count.ceil_div(group) {
    // This is why the stores below need no guards, which would keep them from being vectors.
    invariant count <= number * group
    invariant paired(@picked_keys[..count], @picked_values[..count])
      == in_lane(paired(@keys, @values)[..number * group], @lanes, lane)

    at = number * group
    wanted = is_wanted[number]
    spec entries = paired(@keys, @values)[at..at + group]
    prove every k in 0..group { is_set(wanted, k) == (@lanes[at + k] == lane) }
    var keys = [0; group], values = [u16(0); group], order = [u64(0); group]
    var moved_keys = [0; group], moved = [u16(0); group]
    for k in 0..group { keys[k] = @keys[at + k] }
    for k in 0..group { values[k] = @values[at + k] }
    for k in 0..group { order[k] = u64(table[wanted][k]) }
    for k in 0..group { moved_keys[k] = keys[Int(order[k] % group)] }
    for k in 0..group { moved[k] = values[Int(table[wanted][k] % group)] }
    for k in 0..group { @picked_keys[count + k] = moved_keys[k] }
    for k in 0..group { @picked_values[count + k] = moved[k] }
    prove every k in 0..group {
      moved_keys[k] == shuffled(entries, wanted)[k].key
        and moved[k] == shuffled(entries, wanted)[k].value
    }

    proof pick_group(paired(@keys, @values), @lanes, lane, at, wanted, group)
    count += wanted.count_ones()
  }

  proof padding_is_ignored(
    paired(@keys, @values),
    @lanes,
    lane,
    @count,
    @count.ceil_div(group) * group,
  )
  prove @others() == paired(@keys, @values)[..@count]
  @picked_count = count
}

pub fn Sifter.picked_keys(self) -> [Int] { @picked_keys[..@picked_count] }

pub fn Sifter.picked_values(self) -> [u16] { @picked_values[..@picked_count] }

pub spec fn Sifter.picked(self) -> [Entry] { paired(@picked_keys(), @picked_values()) }

pub spec fn without_key(entries: [Entry], key: Int?) -> [Entry] {
  entries.filter(entry => entry.key != key)
}

// Those of the entries that `lanes` puts in this lane.
pub spec fn in_lane(entries: [Entry], lanes: [u8], lane: Int) -> [Entry] {
  last = entries.last() else return []
  earlier = in_lane(entries[..entries.size - 1], lanes, lane)
  if lanes.get(entries.size - 1) is some(its) and its == lane { earlier + [last] } else { earlier }
}
