// Sorts a block of readings into their lanes with vector instructions. `sift` checks the readings,
// and sets aside the values of the heaviest key, which then need no more work. `find_homes` and
// `divert` give the rest their lanes, and `pick` copies out one lane's. None of them branches on a
// reading's key.
import masks
import ./lanes { home_of }
import ./plan { ThreadCount }
import ./reading { Reading, Time }

// Readings are taken this many at a time.
pub const group = 8

// With the readings themselves, a block of this size just fits in a core's fastest cache.
const block_size = 1024

// Picking makes a pass for each lane, so with more than this it's quicker to take each reading
// alone.
pub const max_lanes = 24

// This fills up the last group.
const no_lane = 255

// How many readings ahead a sender asks the processor for, in case they aren't in its cache.
const prefetch_distance = 256

type Count = Int where 0 <= it <= block_size

// The arrays have room past their ends for the whole of a last vector.
pub type Sifter {
  // The heaviest key's values are at the end of this.
  top_values: [u16; block_size + group] = [0; block_size + group],
  top_count: Count = 0,
  // The other readings.
  keys: [Int; block_size + group] = [0; block_size + group],
  values: [u16; block_size + group] = [0; block_size + group],
  lanes: [u8; block_size + group] = [0; block_size + group],
  count: Count = 0,
  // One lane's readings from among those.
  picked_keys: [Int; block_size + group] = [0; block_size + group],
  picked_values: [u16; block_size + group] = [0; block_size + group],
  picked_count: Count = 0,
}

// For each mask of eight bits, the positions of its set bits and then those of the others.
const partitions: List<[u16; group]> = List.filled_by(256, mask => {
  var positions = [u16(0); group], size = 0
  for bit in [1, 0] {
    for k in 0..group {
      if (mask >> k) & 1 == bit {
        positions[size] = u16(k)
        size += 1
      }
    }
  }

  positions
})

pub fn Sifter.new() -> Sifter { Sifter {} }

// Takes whole groups from the front of the readings, and returns how many readings that was. It
// stops before a group that has a value of over 16 bits or a time outside the window, or that might
// make more than `top_room` readings of `top_key`, or more than `room` of the others.
pub simd fn Sifter.sift(
  edit self,
  readings: [Reading],
  start: Time,
  length: Int,
  top_key: Int?,
  top_room: Int,
  room: Int,
) -> Size {
  require length > 0

  (top, without_top) = if top_key is some(key) { (key, u8(0)) } else { (0, u8(255)) }
  (top_limit, limit) = (min(top_room, block_size) - group, min(room, block_size) - group)
  table = partitions[..256]
  var at: Size = 0, count: Size = 0
  while at + group <= readings.size and count <= limit and at - count <= top_limit {
    for half in 0..2 { readings.prefetch(at + prefetch_distance + half * group / 2) }
    var times = [0; group], keys = [0; group], values = [0; group], misfits: u8 = 0, others: u8 = 0
    for k in 0..group { times[k] = readings[at + k].time }
    for k in 0..group { keys[k] = readings[at + k].key }
    for k in 0..group { values[k] = readings[at + k].value }
    for k in 0..group {
      // As unsigned numbers, those below the start of a range are above its end.
      is_misfit = (u64.wrap(times[k] -% start) >= u64(length)) | (u64.wrap(values[k]) > 65_535)
      misfits |= if is_misfit { u8(1) << k } else { 0 }
    }

    if misfits != 0 { break }
    for k in 0..group {
      others |= if keys[k] != top { u8(1) << k } else { 0 }
    }

    others |= without_top

    // The other keys go to the front and the top key to the back, and all eight are stored on both
    // sides. What doesn't belong on a side is overwritten by the next group.
    var order = [u64(0); group], moved_keys = [0; group], moved = [0; group]
    for k in 0..group { order[k] = u64(table[others][k]) }
    for k in 0..group { moved_keys[k] = keys[Int(order[k] % group)] }
    for k in 0..group { moved[k] = values[Int(order[k] % group)] }
    for k in 0..group { @keys[count + k] = moved_keys[k] }
    for k in 0..group { @values[count + k] = u16.wrap(moved[k]) }
    for k in 0..group {
      @top_values[block_size - (at - count) + k] = u16.wrap(moved[k])
    }

    count += others.count_ones()
    at += group
  }

  @count = count
  @top_count = at - count
  at
}

pub fn Sifter.top_values(self) -> [u16] { @top_values.last_items(@top_count) }

// Gives each of the other readings its home's lane.
pub simd fn Sifter.find_homes(edit self, workers: ThreadCount) {
  for at in 0..@count by group {
    var homes = [0; group]
    for k in 0..group { homes[k] = home_of(@keys[at + k], workers) }
    for k in 0..group { @lanes[at + k] = u8.wrap(homes[k]) }
  }

  for k in 0..group { @lanes[@count + k] = no_lane }
}

// Moves a heavy key's readings to another lane.
pub simd fn Sifter.divert(edit self, key: Int, lane: u8) {
  for at in 0..@count {
    @lanes[at] = if @keys[at] == key { lane } else { @lanes[at] }
  }
}

// Copies out one lane's readings, for `picked_keys` and `picked_values`.
pub simd fn Sifter.pick(edit self, lane: u8) {
  var is_wanted = [u8(0); block_size / group]
  for at in 0..@count by 64 {
    is_wanted.store_le64(at / group, masks.bitmask_x64(k => @lanes[at + k] == lane))
  }

  table = partitions[..256]
  var count: Size = 0
  for number in 0..@count.ceil_div(group) {
    // This is why the stores below need no guards, which would keep them from being vectors.
    invariant count <= number * group

    at = number * group
    wanted = is_wanted[number]
    var keys = [0; group], values = [u16(0); group], order = [u64(0); group]
    var moved_keys = [0; group], moved = [u16(0); group]
    for k in 0..group { keys[k] = @keys[at + k] }
    for k in 0..group { values[k] = @values[at + k] }
    for k in 0..group { order[k] = u64(table[wanted][k]) }
    for k in 0..group { moved_keys[k] = keys[Int(order[k] % group)] }
    for k in 0..group { moved[k] = values[Int(table[wanted][k] % group)] }
    for k in 0..group { @picked_keys[count + k] = moved_keys[k] }
    for k in 0..group { @picked_values[count + k] = moved[k] }
    count += wanted.count_ones()
  }

  @picked_count = count
}

pub fn Sifter.picked_keys(self) -> [Int] { @picked_keys[..@picked_count] }

pub fn Sifter.picked_values(self) -> [u16] { @picked_values[..@picked_count] }
