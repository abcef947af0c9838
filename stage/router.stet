// The pure half of a sender. It gathers readings into batches, each in a lane that says which
// workers it may go to, and has the balancer choose among those.
part router_blocks, router_proofs

import ./balancer { Balancer, Candidates, steps }
import ./batch { Batch, Entry, Spares, all_for, paired }
import ./lanes { LaneMap, home_of }
import ./plan { Plan, ThreadCount }
import ./reading { Reading, Time, are_within, as_entries }
import ./sifter { Sifter, in_lane, without_key }
import ./spotter { Spotter }

// How many readings ahead a sender asks the processor for, in case they aren't in its cache.
const prefetch_distance = 128

// When the sifter is stuck, this many readings are taken one at a time before it's tried again.
const plain_run = 32

pub data Shipment { worker: Int, batch: Batch }

// An ordinary batch goes to the home of all of its keys. A heavy key's goes to one of the first
// `max_spread` workers from its home on, whichever sender it's from.
pub spec fn may_go_to(batch: Batch, worker: Int, plan: Plan) -> Bool {
  0 <= worker < plan.workers
    and 1 <= batch.size() <= plan.batch_size
    and is_all_for(batch, worker, plan.workers)
    and if batch.heavy_key is some(key) {
      steps(home_of(key, plan.workers), worker, plan.workers) < plan.max_spread
    }
}

// Whether a batch has only its heavy key, or else only keys whose home is this worker.
pub spec fn is_all_for(batch: Batch, worker: Int, workers: ThreadCount) -> Bool {
  every entry: Entry {
    batch.count_of(entry) == 0
      or if batch.heavy_key is some(key) {
        entry.key == key
      } else {
        home_of(entry.key, workers) == worker
      }
  }
}

// A ledger packs only keys that were in a batch's `keys`, so no two workers pack the same one.
pub proof fn only_home_packs(batch: Batch, worker: Int, plan: Plan) {
  require may_go_to(batch, worker, plan)

  claim every key in batch.keys { home_of(key, plan.workers) == worker }

  prove every at, key in batch.keys { home_of(key, plan.workers) == worker } by {
    prove batch.entries()[at] == Entry { key, value: batch.values[at] }
  }
}

// How many times a batch holds a reading, if it's of that kind: a heavy key's, or ordinary.
pub spec fn in_batch(batch: Batch, entry: Entry, as_heavy: Bool) -> Int {
  if (batch.heavy_key is not none) == as_heavy { batch.count_of(entry) } else { 0 }
}

type Lane { candidates: Candidates, batch: Batch = Batch.new(none) }

pub type Router {
  pub readonly plan: Plan,
  spotter: Spotter,
  lane_map: LaneMap,
  lanes: List<Lane>,
  balancer: Balancer,
  // The lane of the heaviest key.
  top_lane: Int? = none,
  sifter: Sifter = Sifter.new(),
  pub spares: Spares = Spares.new(),
  ready: Deque<Shipment> = Deque(),
}
  claim @spotter.plan == @plan and @balancer.sent.size == @plan.workers
  // The lanes are those of the spotter's last review.
  claim are_laid_out(@lanes, @lane_map, @spotter.heavy, @plan)
  claim if @top_lane is some(lane) { @plan.workers <= lane < @lanes.size }
  claim every shipment in @ready.items() { may_go_to(shipment.batch, shipment.worker, @plan) }

// How many times a reading is here, waiting or ready, in that kind of batch.
pub spec fn Router.held(self, entry: Entry, as_heavy: Bool) -> Int {
  in_lanes(@lanes, entry, as_heavy)
    + @ready.items().sum(shipment => in_batch(shipment.batch, entry, as_heavy))
}

pub spec fn Router.is_heavy(self, key: Int) -> Bool { @spotter.heavy.has(key) }

// No lane is full, which is so between calls.
pub spec fn Router.has_room(self) -> Bool {
  every lane in @lanes { lane.batch.size() < @plan.batch_size }
}

pub spec fn Router.is_flushed(self) -> Bool {
  every lane in @lanes { lane.batch.size() == 0 }
}

// Whether `after` holds what `before` did, and each of these readings once more. Only those of a
// key that was heavy are in a batch that can leave its home.
pub spec fn has_gained(after: Router, before: Router, entries: [Entry]) -> Bool {
  every entry: Entry {
    every as_heavy: Bool {
      after.held(entry, as_heavy)
        == before.held(entry, as_heavy)
          + if as_heavy == before.is_heavy(entry.key) { entries.count_of(entry) } else { 0 }
    }
  }
}

pub fn Router.new(plan: Plan, seed: Int) -> Router {
  claim result.plan == plan and result.has_room()
  claim every entry: Entry {
    every as_heavy: Bool { result.held(entry, as_heavy) == 0 }
  }

  Router {
    plan,
    spotter: Spotter.new(plan, seed),
    lane_map: LaneMap.new(plan.workers, []),
    lanes: List.filled_by(plan.workers, first => Lane {
      candidates: Candidates { first, count: 1 },
    }),
    balancer: Balancer.new(plan.workers),
  }
}

// Takes readings from the front, and returns how many. It stops before one that's outside the
// window of that `start` and `length`, and may stop sooner, so that few batches are ever waiting.
pub inline fn Router.route(edit self, readings: [Reading], start: Time, length: Int) -> Size {
  proved require @has_room()

  claim result <= readings.size and are_within(readings[..result], start, length)
  claim has_gained(self, old self, as_entries(readings[..result])) and @has_room()

  can_sift = readings.size >= sifter.group and @lanes.size <= sifter.max_lanes
  var taken = if can_sift { @route_block(readings, start, length) } else { 0 }
  if taken == 0 {
    run = if can_sift { readings.first_items(plain_run) } else { readings }
    taken = @route_each(run, start, length)
    prove run[..taken] == readings[..taken]
  }

  prove has_gained(self, old self, as_entries(readings[..taken]))
  taken
}

// How many more readings can be observed before it's time to call `review`.
pub fn Router.until_review(self) -> Int { @spotter.until_review }

// Counts these readings toward the next review.
pub fn Router.observe(edit self, readings: [Reading]) {
  require readings.size <= @until_review()

  claim @until_review() == (old self).until_review() - readings.size

  @spotter.observe(readings.size, at => readings[at].key)
}

// Takes readings one at a time, up to the first that fills a batch.
inline fn Router.route_each(edit self, readings: [Reading], start: Time, length: Int) -> Size {
  proved require @has_room()

  claim result <= readings.size and are_within(readings[..result], start, length)
  claim has_gained(self, old self, as_entries(readings[..result])) and @has_room()

  (count, full_lane) =
    fill_lanes(edit @lanes, @lane_map, proof_only(@spotter.heavy), @plan, readings, start, length)
  prove as_entries(readings[..count]) == as_entries(readings)[..count]
  prove has_gained(self, old self, as_entries(readings[..count]))
  if full_lane is some(lane) { @dispatch(lane) }
  count
}

// Makes batches of all the readings that are still waiting.
pub fn Router.flush(edit self) {
  claim holds_the_same(self, old self) and @is_flushed()

  for lane in 0..@lanes.size { @dispatch(lane) }
}

pub fn Router.next_shipment(edit self) -> Shipment? {
  claim @has_room() == (old self).has_room() and @is_flushed() == (old self).is_flushed()
  claim if result is some(shipment) { may_go_to(shipment.batch, shipment.worker, @plan) }
  claim every entry: Entry {
    every as_heavy: Bool {
      (old self).held(entry, as_heavy)
        == @held(entry, as_heavy)
          + if result is some(shipment) { in_batch(shipment.batch, entry, as_heavy) } else { 0 }
    }
  }

  claim if result is none and @is_flushed() {
    every entry: Entry {
      every as_heavy: Bool { @held(entry, as_heavy) == 0 }
    }
  }

  @ready.pop_front()
}

pub fn Router.heavy_keys(self) -> List<Int> { @spotter.heavy.keys().sorted() }

// Takes readings one at a time, until a lane is full. Returns how many, and that lane, if any.
inline fn fill_lanes(
  edit lanes: [Lane],
  lane_map: LaneMap,
  heavy: ProofOnly<Map<Int, Int>>,
  plan: Plan,
  readings: [Reading],
  start: Time,
  length: Int,
) -> (Size, Int?) {
  proved require are_laid_out(lanes, lane_map, heavy, plan)
  proved require every lane in lanes { lane.batch.size() < plan.batch_size }

  claim result.0 <= readings.size and are_within(readings[..result.0], start, length)
  claim are_laid_out(lanes, lane_map, heavy, plan)
  claim lanes_have_gained(lanes, old lanes, heavy, as_entries(readings)[..result.0])
  claim every at, lane in lanes { at == result.1 or lane.batch.size() < plan.batch_size }

  batch_size = plan.batch_size
  for at, Reading { time, key, value } in readings {
    invariant are_within(readings[..at], start, length)
    invariant are_laid_out(lanes, lane_map, heavy, plan)
    invariant lanes_have_gained(lanes, old lanes, heavy, as_entries(readings)[..at])
    invariant every lane in lanes { lane.batch.size() < batch_size }

    readings.prefetch(at + prefetch_distance)
    if not 0 <= time - start < length { return (at, none) }
    lane = lane_map.lane_of(key)
    lanes[lane].batch.push(key, value)
    prove as_entries(readings)[..at + 1] == as_entries(readings)[..at] + [Entry { key, value }]
    prove are_laid_out(lanes, lane_map, heavy, plan)
    prove lanes_have_gained(lanes, old lanes, heavy, as_entries(readings)[..at + 1])
    if lanes[lane].batch.size() == batch_size { return (at + 1, lane) }
  }

  (readings.size, none)
}

fn Router.dispatch(edit self, lane: Int) {
  require 0 <= lane < @lanes.size

  spec before = (old @lanes)[lane]

  claim holds_the_same(self, old self) and keeps_others(@lanes, old @lanes, lane)
  claim @lanes[lane].batch.size() == 0

  // The batch goes to the least loaded of its candidates, and adds to that one's load alone.
  claim if before.batch.size() > 0 {
    @ready.items().last() is some(shipment)
      and @ready.items() == (old @ready).items() + [shipment]
      and shipment.batch == before.batch
      and before.candidates.has(shipment.worker, @plan.workers)
      and every worker in 0..@plan.workers {
        @balancer.sent[worker]
            == (old @balancer).sent[worker]
              + (if worker == shipment.worker { before.batch.size() } else { 0 })
          and if before.candidates.has(worker, @plan.workers) {
            (old self).load(shipment.worker) <= (old self).load(worker)
          }
      }
  }

  if @lanes[lane].batch.size() == 0 { return }
  worker = @balancer.assign(
    @lanes[lane].candidates,
    @lanes[lane].batch.size(),
    home => @lanes[home].batch.size(),
  )
  successor = @spares.successor(@lanes[lane].batch)
  batch = replace(edit @lanes[lane].batch, successor)
  @ready.push_back(Shipment { worker, batch })
}

// The readings that wait in a worker's own lane count too, since they can't go anywhere else.
spec fn Router.load(self, worker: Int) -> Int {
  (@balancer.sent.get(worker) else 0) + (@lanes.get(worker)?.batch.size() else 0)
}

// Empties the heavy keys' lanes, and makes new ones for the keys that are heavy now. It also lets
// the workers' loads fade.
pub fn Router.review(edit self) {
  proved require @has_room()

  claim holds_the_same(self, old self) and @has_room()
  claim @until_review() == @plan.review_every

  workers = @plan.workers
  for lane in workers..@lanes.size {
    invariant @lanes.size == old @lanes.size and holds_the_same(self, old self) and @has_room()
    invariant every done in workers..lane { @lanes[done].batch.size() == 0 }

    @dispatch(lane)
  }

  spec emptied = self
  proof empty_lanes_hold_nothing(@lanes, workers)
  @lanes.truncate(workers)

  @spotter.review()
  keys = @spotter.heavy.keys()
  @lanes.append(keys.map(key => Lane {
    candidates: Candidates { first: home_of(key, workers), count: @spotter.heavy[key] },
    batch: Batch.new(key),
  }))

  proof empty_lanes_hold_nothing(@lanes, workers)
  prove @lanes[..workers] == emptied.lanes[..workers]
  prove every entry: Entry {
    every as_heavy: Bool {
      in_lanes(@lanes, entry, as_heavy) == in_lanes(emptied.lanes, entry, as_heavy)
    }
  }

  @lane_map = LaneMap.new(workers, keys)
  prove every at, key in keys { @lane_map.lane_for(key) == workers + at }
  prove every key: Int { keys.has(key) == @spotter.heavy.has(key) }
  prove are_laid_out(@lanes, @lane_map, @spotter.heavy, @plan)
  @top_lane = @spotter.heaviest.map(key => @lane_map.lane_of(key))
  @balancer.fade_after_review(@plan)
  prove holds_the_same(self, emptied)
}

// Call this once a window's readings have been flushed. It lets the workers' loads fade.
pub fn Router.end_window(edit self) { @balancer.fade_after_window(@plan) }
