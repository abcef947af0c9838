// Picks the lane that a reading waits in until its batch is sent. There's a lane for each worker,
// which holds the ordinary keys that live there, and after those there's one for each heavy key.
import ./plan { ThreadCount }

const slot_count = 512

// The lane of a slot that has no heavy key, and of one that has several.
const vacant = -1
const crowded = -2

data Slot { key: Int = 0, lane: Int = vacant }

// `slots` caches `heavy`, so that a lookup needs no branch on whether the key is heavy. That branch
// would be at its least predictable just when a stadium has half of the traffic.
pub type LaneMap { workers: ThreadCount, heavy: Map<Int, Int>, slots: [Slot; slot_count] }
  claim is_cached(@workers, @heavy, @slots)

// The lane that a key should get.
pub spec fn LaneMap.lane_for(self, key: Int) -> Int { @heavy.get(key) else home_of(key, @workers) }

spec fn is_cached(workers: Int, heavy: Map<Int, Int>, slots: [Slot]) -> Bool {
  slots.size == slot_count and every key: Int {
    slot = slots[slot_of(key)]
    if slot.lane != crowded {
      if heavy.get(key) is some(lane) {
        slot.key == key and slot.lane == lane and lane >= workers
      } else {
        slot.lane == vacant or slot.key != key
      }
    }
  }
}

// `heavy_keys[i]` gets lane `workers + i`.
pub fn LaneMap.new(workers: ThreadCount, heavy_keys: [Int]) -> LaneMap {
  claim every key: Int {
    if heavy_keys.has(key) {
      heavy_keys.get(result.lane_for(key) - workers) == key
    } else {
      result.lane_for(key) == home_of(key, workers)
    }
  }

  var heavy = Map<Int, Int>(), slots = [Slot {}; slot_count]
  for index, key in heavy_keys {
    invariant is_cached(workers, heavy, slots)
    invariant every other: Int {
      if heavy.get(other) is some(lane) {
        heavy_keys.get(lane - workers) == other
      } else {
        not heavy_keys[..index].has(other)
      }
    }

    heavy[key] = workers + index
    edit slot = slots[slot_of(key)]
    slot = Slot { key, lane: if slot.lane == vacant { workers + index } else { crowded } }
  }

  LaneMap { workers, heavy, slots }
}

pub inline fn LaneMap.lane_of(self, key: Int) -> Int {
  claim result == @lane_for(key)

  slot = @slots[slot_of(key)]
  home = home_of(key, @workers)
  if slot.lane == crowded { return @heavy.get(key) else home }

  // A heavy key's lane is above every home, and a vacant slot's is below.
  max(home, slot.lane * Int(slot.key == key))
}

// Returns the worker that holds a key while it isn't heavy. All senders agree on it.
pub inline fn home_of(key: Int, workers: ThreadCount) -> Int {
  claim 0 <= result < workers

  Int(((hash(key) >> 32) * u64(workers)) >> 32)
}

fn slot_of(key: Int) -> Int { Int((hash(key) >> 23) % slot_count) }

// One multiplication alone would send keys with certain strides to the same worker.
inline fn hash(key: Int) -> u64 {
  mixed = u64.wrap(key) *% 0x9e37_79b9_7f4a_7c15
  (mixed ^ (mixed >> 32)) *% 0xd6e8_feb8_6659_fd93
}
