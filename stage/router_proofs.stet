// Terms and lemmas for the router's proofs.
part of router

// Each worker has a lane for the keys that live on it, and each heavy key has one with as many
// candidates as `heavy` says. `lane_map` gives a key its heavy lane, or else its home's.
spec fn are_laid_out(lanes: [Lane], lane_map: LaneMap, heavy: Map<Int, Int>, plan: Plan) -> Bool {
  lanes.size >= plan.workers
    and (every at, lane in lanes {
      lane.batch.size() <= plan.batch_size
        and is_all_for(lane.batch, at, plan.workers)
        and if lane.batch.heavy_key is some(key) {
          at >= plan.workers
            and lane_map.lane_for(key) == at
            and lane.candidates.first == home_of(key, plan.workers)
            and lane.candidates.count == heavy.get(key)
        } else {
          at < plan.workers and lane.candidates.first == at and lane.candidates.count == 1
        }
    })
    and every key: Int {
      if heavy.has(key) {
        lanes.get(lane_map.lane_for(key)) is some(lane) and lane.batch.heavy_key == key
      } else {
        lane_map.lane_for(key) == home_of(key, plan.workers)
      }
    }
}

spec fn in_lanes(lanes: [Lane], entry: Entry, as_heavy: Bool) -> Int {
  lanes.sum(lane => in_batch(lane.batch, entry, as_heavy))
}

spec fn keeps_others(after: [Lane], before: [Lane], changed: Int) -> Bool {
  after.size == before.size and every at, lane in after { at == changed or lane == before[at] }
}

spec fn lanes_have_gained(
  after: [Lane],
  before: [Lane],
  heavy: Map<Int, Int>,
  entries: [Entry],
) -> Bool {
  every entry: Entry {
    every as_heavy: Bool {
      in_lanes(after, entry, as_heavy)
        == in_lanes(before, entry, as_heavy)
          + if as_heavy == heavy.has(entry.key) { entries.count_of(entry) } else { 0 }
    }
  }
}

pub spec fn holds_the_same(after: Router, before: Router) -> Bool {
  every entry: Entry {
    every as_heavy: Bool { after.held(entry, as_heavy) == before.held(entry, as_heavy) }
  }
}

// Whether these have been added to ordinary batches.
spec fn has_ordinary(after: Router, before: Router, entries: [Entry]) -> Bool {
  every entry: Entry {
    every as_heavy: Bool {
      after.held(entry, as_heavy)
        == before.held(entry, as_heavy) + if as_heavy { 0 } else { entries.count_of(entry) }
    }
  }
}

// Like `has_gained`, for just the entries whose lanes are in `from..to`.
spec fn has_dealt(after: Router, before: Router, entries: [Entry], from: Int, to: Int) -> Bool {
  every entry: Entry {
    every as_heavy: Bool {
      is_dealt =
        as_heavy == before.is_heavy(entry.key) and from <= before.lane_map.lane_for(entry.key) < to
      after.held(entry, as_heavy)
        == before.held(entry, as_heavy) + if is_dealt { entries.count_of(entry) } else { 0 }
    }
  }
}

spec fn Router.has_room_for_block(self, lane: Int) -> Bool {
  most = if lane == @top_lane { @sifter.top_values().size } else { @sifter.others().size }
  @lanes.get(lane) is some(its) and its.batch.size() + most <= @plan.batch_size
}

// Whether the sifter has just these entries.
spec fn is_split(sifted: Sifter, block: [Entry], top_key: Int?) -> Bool {
  every entry: Entry {
    if entry.key == top_key {
      all_for(entry.key, sifted.top_values()).count_of(entry) == block.count_of(entry)
    } else {
      sifted.others().count_of(entry) == block.count_of(entry)
        and if top_key is some(key) { all_for(key, sifted.top_values()).count_of(entry) == 0 }
    }
  }
}

spec fn is_same_block(after: Sifter, before: Sifter) -> Bool {
  after.others() == before.others() and after.top_values() == before.top_values()
}

spec fn has_lanes(sifted: Sifter, lane_map: LaneMap) -> Bool {
  sifted.is_padded() and every at, entry in sifted.others() {
    sifted.lanes_given()[at] == lane_map.lane_for(entry.key)
  }
}

proof fn picks_own_lane(entries: [Entry], lanes: [u8], lane: Int, lane_map: LaneMap) {
  require entries.size <= lanes.size
  require every at, entry in entries { lanes[at] == lane_map.lane_for(entry.key) }

  claim in_lane(entries, lanes, lane).size <= entries.size
  claim every entry: Entry {
    in_lane(entries, lanes, lane).count_of(entry)
      == if lane_map.lane_for(entry.key) == lane { entries.count_of(entry) } else { 0 }
  }

  if not entries.is_empty() {
    picks_own_lane(entries[..entries.size - 1], lanes, lane, lane_map)
  }
}

proof fn empty_lanes_hold_nothing(lanes: [Lane], from: Int) {
  require 0 <= from <= lanes.size, every at in from..lanes.size { lanes[at].batch.size() == 0 }

  claim every entry: Entry {
    every as_heavy: Bool {
      in_lanes(lanes, entry, as_heavy) == in_lanes(lanes[..from], entry, as_heavy)
    }
  }

  if lanes.size > from { empty_lanes_hold_nothing(lanes[..lanes.size - 1], from) }
}
