// The router's fast path. The sifter sorts a block of readings, and this deals them to their lanes.
part of router

// Does what `fill_lanes` would, for as many readings as the sifter takes. A heavy key's worker is
// chosen by the loads as its batch fills, so a block has to end there, or before.
fn Router.route_block(edit self, readings: [Reading], start: Time, length: Int) -> Size {
  proved require @has_room() and @lanes.size <= sifter.max_lanes

  claim result <= readings.size and are_within(readings[..result], start, length)
  claim has_gained(self, old self, as_entries(readings[..result])) and @has_room()

  var top_room = Int.max_value(), room = Int.max_value()
  for lane in @plan.workers..@lanes.size {
    invariant room >= 0 and top_room >= 0 and every other in @plan.workers..lane {
      (if other == @top_lane { top_room } else { room })
        <= @plan.batch_size - @lanes[other].batch.size()
    }

    if lane == @top_lane { top_room = @room_in(lane) } else { room = min(room, @room_in(lane)) }
  }

  taken = @sifter.sift(readings, start, length, @top_key(), top_room, room)
  if taken == 0 { return 0 }

  @find_lanes()
  @deal(proof_only(as_entries(readings[..taken])))
  @dispatch_full()
  taken
}

inline fn Router.top_key(self) -> Int? { @lanes[try @top_lane].batch.heavy_key }

// Has the sifter give each of its other readings the lane that `lane_map` would.
fn Router.find_lanes(edit self) {
  proved require @lanes.size <= sifter.max_lanes
  proved require every entry in @sifter.others() { entry.key != @top_key() }

  claim has_lanes(@sifter, @lane_map) and is_same_block(@sifter, old @sifter)

  @sifter.find_homes(@plan.workers)
  for lane in @plan.workers..@lanes.size {
    invariant every at, entry in @sifter.others() {
      @sifter.lanes_given()[at]
        == if @lane_map.lane_for(entry.key) < lane {
          @lane_map.lane_for(entry.key)
        } else {
          home_of(entry.key, @plan.workers)
        }
    }

    if lane != @top_lane and @lanes[lane].batch.heavy_key is some(key) {
      @sifter.divert(key, u8(lane))
    }
  }
}

// Moves the sifter's readings, which are `block`, to their lanes.
fn Router.deal(edit self, block: ProofOnly<List<Entry>>) {
  proved require @has_room() and @lanes.size <= sifter.max_lanes
  proved require has_lanes(@sifter, @lane_map) and is_split(@sifter, block, @top_key())
  proved require every lane in @plan.workers..@lanes.size { @has_room_for_block(lane) }

  claim has_gained(self, old self, block)
  claim every lane in 0..@plan.workers { @lanes[lane].batch.size() < @plan.batch_size }

  for lane in 0..@lanes.size {
    invariant @lanes.size == old @lanes.size
    invariant has_lanes(@sifter, @lane_map) and is_same_block(@sifter, old @sifter)
    invariant every later in lane..@lanes.size { @lanes[later] == (old @lanes)[later] }
    invariant every done in 0..@plan.workers { @lanes[done].batch.size() < @plan.batch_size }
    invariant has_dealt(self, old self, block, 0, lane)

    spec before = self
    if lane == @top_lane { @deal_top(lane, block) } else { @deal_to(lane) }
    prove has_dealt(self, before, block, lane, lane + 1)
  }
}

inline fn Router.deal_top(edit self, lane: Int, block: ProofOnly<List<Entry>>) {
  proved require lane == @top_lane and @has_room_for_block(lane)
  proved require is_split(@sifter, block, @top_key())

  claim has_dealt(self, old self, block, lane, lane + 1) and keeps_others(@lanes, old @lanes, lane)

  @lanes[lane].batch.extend_heavy(@sifter.top_values())
}

fn Router.deal_to(edit self, lane: Int) {
  proved require 0 <= lane < @lanes.size <= sifter.max_lanes and lane != @top_lane
  proved require has_lanes(@sifter, @lane_map) and @lanes[lane].batch.size() < @plan.batch_size
  proved require lane < @plan.workers or @has_room_for_block(lane)

  claim has_dealt(self, old self, (old @sifter).others(), lane, lane + 1)
  claim has_lanes(@sifter, @lane_map) and is_same_block(@sifter, old @sifter)
  claim keeps_others(@lanes, old @lanes, lane)
  claim lane >= @plan.workers or @lanes[lane].batch.size() < @plan.batch_size

  @sifter.pick(u8(lane))
  proof picks_own_lane(@sifter.others(), @sifter.lanes_given(), lane, @lane_map)
  if lane >= @plan.workers {
    spec key = @lanes[lane].batch.heavy_key else 0
    prove every entry in @sifter.picked() {
      @sifter.picked().count_of(entry) > 0 and entry.key == key
    }

    prove all_for(key, @sifter.picked_values()) == @sifter.picked()
    @lanes[lane].batch.extend_heavy(@sifter.picked_values())
  } else {
    @deal_home(lane)
  }
}

// Moves the picked readings to an ordinary lane, which may fill any number of batches.
inline fn Router.deal_home(edit self, lane: Int) {
  proved require 0 <= lane < @plan.workers and @lanes[lane].batch.size() < @plan.batch_size
  proved require every entry: Entry {
    @sifter.picked().count_of(entry) == 0 or home_of(entry.key, @plan.workers) == lane
  }

  claim has_ordinary(self, old self, @sifter.picked())
  claim keeps_others(@lanes, old @lanes, lane) and @lanes[lane].batch.size() < @plan.batch_size

  count = @sifter.picked_values().size
  var from = 0
  while from < count {
    invariant 0 <= from <= count and has_ordinary(self, old self, @sifter.picked()[..from])

    to = from + min(count - from, @room_in(lane))
    spec part = paired(@sifter.picked_keys()[from..to], @sifter.picked_values()[from..to])
    prove part == @sifter.picked()[from..to]
    @lanes[lane].batch.extend(@sifter.picked_keys()[from..to], @sifter.picked_values()[from..to])
    prove has_ordinary(self, old self, @sifter.picked()[..to])
    if @room_in(lane) == 0 { @dispatch(lane) }
    from = to
  }
}

fn Router.dispatch_full(edit self) {
  proved require every lane in 0..@plan.workers { @lanes[lane].batch.size() < @plan.batch_size }

  claim holds_the_same(self, old self) and @has_room()

  for lane in @plan.workers..@lanes.size {
    invariant @lanes.size == old @lanes.size and holds_the_same(self, old self)
    invariant every done in 0..lane { @lanes[done].batch.size() < @plan.batch_size }

    if @room_in(lane) == 0 { @dispatch(lane) }
  }
}

fn Router.room_in(self, lane: Int) -> Int { @plan.batch_size - @lanes[lane].batch.size() }
