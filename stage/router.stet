// The pure half of a sender. It gathers readings into batches, and picks a worker for each batch.
import ./batch { Batch, Spares }
import ./lanes { LaneMap, home_of }
import ./plan { Plan }
import ./reading { Reading, Time }
import ./sifter { Sifter }
import ./spotter { Spotter }

// How many readings ahead a sender asks the processor for, in case they aren't in its cache.
const prefetch_distance = 128

// When the sifter is stuck, this many readings are taken one at a time before it's tried again.
const plain_run = 32

pub data Shipment { worker: Int, batch: Batch }

// The `count` workers from `first` on, wrapping round. An ordinary lane has just one. A heavy key's
// always start at its home, so senders that disagree about its share still pick the same workers.
data Candidates { first: Int, count: Int }

type Lane { candidates: Candidates, batch: Batch = Batch.new(none) }

pub type Router {
  plan: Plan,
  spotter: Spotter,
  lane_map: LaneMap,
  lanes: List<Lane>,
  // The readings that each worker has been sent. They're halved at each review, so that a worker
  // that was swamped an hour ago isn't avoided now.
  sent: List<Int>,
  // The lane of the heaviest key.
  top_lane: Int? = none,
  sifter: Sifter = Sifter.new(),
  pub spares: Spares = Spares.new(),
  ready: Deque<Shipment> = Deque(),
}

pub fn Router.new(plan: Plan, seed: Int) -> Router {
  Router {
    plan,
    spotter: Spotter.new(plan, seed),
    lane_map: LaneMap.new(plan.workers, []),
    lanes: List.filled_by(plan.workers, first => Lane {
      candidates: Candidates { first, count: 1 },
    }),
    sent: List.filled(plan.workers, 0),
  }
}

// Takes readings from the front, and returns how many. It stops before one that's outside the
// window of that `start` and `length`, and may stop sooner, so that few batches are ever waiting.
pub fn Router.route(edit self, readings: [Reading], start: Time, length: Int) -> Size {
  before_review = readings.first_items(@spotter.until_review)
  can_sift = before_review.size >= sifter.group and @lanes.size <= sifter.max_lanes
  var taken = if can_sift { @route_block(before_review, start, length) } else { 0 }
  if taken == 0 {
    run = if can_sift { before_review.first_items(plain_run) } else { before_review }
    (count, full_lane) = fill_lanes(edit @lanes, @lane_map, @plan.batch_size, run, start, length)
    if full_lane is some(lane) { @dispatch(lane) }
    taken = count
  }

  @spotter.observe(taken, at => readings[at].key)
  if @spotter.until_review == 0 { @review() }
  taken
}

// Does what `fill_lanes` would, for as many readings as the sifter takes. A heavy key's worker is
// chosen by the loads as its batch fills, so a block has to end there, or before.
fn Router.route_block(edit self, readings: [Reading], start: Time, length: Int) -> Size {
  workers = @plan.workers
  var top_key: Int? = none, top_room = Int.max_value(), room = Int.max_value()
  for lane in workers..@lanes.size {
    if lane == @top_lane {
      (top_key, top_room) = (@lanes[lane].batch.heavy_key, @room_in(lane))
    } else {
      room = min(room, @room_in(lane))
    }
  }

  taken = @sifter.sift(readings, start, length, top_key, top_room, room)
  if taken == 0 { return 0 }

  @sifter.find_homes(workers)
  for lane in workers..@lanes.size {
    if lane != @top_lane and @lanes[lane].batch.heavy_key is some(key) {
      @sifter.divert(key, u8(lane))
    }
  }

  for lane in 0..@lanes.size {
    if lane == @top_lane {
      @lanes[lane].batch.extend_heavy(@sifter.top_values())
    } else {
      @deal_to(lane)
    }
  }

  for lane in workers..@lanes.size {
    if @room_in(lane) == 0 { @dispatch(lane) }
  }

  taken
}

fn Router.deal_to(edit self, lane: Int) {
  @sifter.pick(u8(lane))
  count = @sifter.picked_values().size
  if lane >= @plan.workers {
    @lanes[lane].batch.extend_heavy(@sifter.picked_values())
    return
  }

  var from = 0
  while from < count {
    to = from + min(count - from, @room_in(lane))
    @lanes[lane].batch.extend(@sifter.picked_keys()[from..to], @sifter.picked_values()[from..to])
    if @room_in(lane) == 0 { @dispatch(lane) }
    from = to
  }
}

fn Router.room_in(self, lane: Int) -> Int { @plan.batch_size - @lanes[lane].batch.size() }

// Makes batches of all the readings that are still waiting.
pub fn Router.flush(edit self) {
  for lane in 0..@lanes.size { @dispatch(lane) }
}

pub fn Router.next_shipment(edit self) -> Shipment? { @ready.pop_front() }

pub fn Router.heavy_keys(self) -> List<Int> { @spotter.heavy.keys().sorted() }

// Takes readings one at a time, until a lane is full. Returns how many, and that lane, if any.
fn fill_lanes(
  edit lanes: [Lane],
  lane_map: LaneMap,
  batch_size: Int,
  readings: [Reading],
  start: Time,
  length: Int,
) -> (Size, Int?) {
  for at, Reading { time, key, value } in readings {
    readings.prefetch(at + prefetch_distance)
    if not 0 <= time - start < length { return (at, none) }
    lane = lane_map.lane_of(key)
    edit batch = lanes[lane].batch
    batch.push(key, value)
    if batch.size() == batch_size { return (at + 1, lane) }
  }

  (readings.size, none)
}

fn Router.dispatch(edit self, lane: Int) {
  if @lanes[lane].batch.size() == 0 { return }
  candidates = @lanes[lane].candidates
  worker = if candidates.count == 1 { candidates.first } else { least_loaded(candidates, @loads()) }
  successor = @spares.successor(@lanes[lane].batch)
  batch = replace(edit @lanes[lane].batch, successor)
  @sent[worker] += batch.size()
  @ready.push_back(Shipment { worker, batch })
}

// The readings that wait in a worker's own lane count too, since they can't go anywhere else.
fn Router.loads(self) -> List<Int> {
  List.filled_by(@plan.workers, worker => @sent[worker] + @lanes[worker].batch.size())
}

// A tie goes to the worker nearest the key's home.
fn least_loaded(candidates: Candidates, loads: [Int]) -> Int {
  require 0 <= candidates.first < loads.size, candidates.count >= 1

  claim any step in 0..candidates.count { result == (candidates.first + step) % loads.size }
  claim every step in 0..candidates.count {
    loads[result] <= loads[(candidates.first + step) % loads.size]
  }

  var best = candidates.first
  for step in 1..candidates.count {
    worker = (candidates.first + step) % loads.size
    if loads[worker] < loads[best] { best = worker }
  }

  best
}

// Empties the heavy keys' lanes, and makes new ones for the keys that are heavy now.
fn Router.review(edit self) {
  workers = @plan.workers
  for lane in workers..@lanes.size { @dispatch(lane) }
  @lanes.truncate(workers)

  @spotter.review()
  for key, count in @spotter.heavy {
    @lanes.push(Lane {
      candidates: Candidates { first: home_of(key, workers), count },
      batch: Batch.new(key),
    })
  }

  @lane_map = LaneMap.new(workers, @spotter.heavy.keys())
  @top_lane = @spotter.heaviest.map(key => @lane_map.lane_of(key))
  for edit sent in @sent { sent /= 2 }
}
