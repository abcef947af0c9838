import random
import ./batch { Entry, entries_of }
import ./plain_router { PlainBatch, plain_batches }

const stadium = 7

type FewKeys = Int where 0 <= it < 5
type Small = Int where 1 <= it <= 6

// Routes readings of these keys, with their positions as values, and returns all the batches.
fn Router.batches_for(edit self, keys: [Int]) -> List<PlainBatch> {
  readings = List.filled_by(keys.size, at => Reading { time: 0, key: keys[at], value: at })
  @route_all(readings, max(readings.size, 1))
}

// Hands the readings over in slices of that size, and returns all the batches.
fn Router.route_all(edit self, readings: [Reading], slice_size: Int) -> List<PlainBatch> {
  for slice in readings.chunks(slice_size) {
    var at = 0
    while at < slice.size {
      count = @route(slice[at..].first_items(@until_review()), 0, 1)
      @observe(slice[at..at + count])
      if @until_review() == 0 { @review() }
      at += count
    }
  }

  @flush()
  var batches = List<PlainBatch>()
  while @next_shipment() is some(shipment) {
    batches.push(PlainBatch { worker: shipment.worker, entries: entries_of(shipment.batch) })
  }

  batches
}

fn traffic(size: Size, stadium_percent: Int) -> List<Int> {
  var rng = random.new(size)
  List.filled_by(size, _ => if rng.below(100) < stadium_percent { stadium } else { rng.below(999) })
}

fn holders(batches: [PlainBatch], key: Int) -> Set<Int> {
  Set.of(batches.filter(batch => batch.entries.any(e => e.key == key)).map(batch => batch.worker))
}

fn busiest_load(batches: [PlainBatch]) -> Int {
  var loads = Map<Int, Int>()
  for batch in batches { loads.get_or_insert(batch.worker, 0) += batch.entries.size }
  loads.values().max() else 0
}

const eight = Plan { window_length: 1, workers: 8, review_every: 2000, batch_size: 50 }

test "each reading is in one batch, and no key has more holders than the plan allows" (
  keys: List<FewKeys>,
  workers: Small,
  max_spread: Small,
  review_every: Small,
  batch_size: Small,
) {
  var router =
    Router.new(Plan { window_length: 1, workers, max_spread, review_every, batch_size }, 0)
  batches = router.batches_for(keys.map(key => Int(key)))
  entries = batches.flat_map(batch => batch.entries).sorted_by(entry => entry.value)
  expect entries == List.filled_by(keys.size, at => Entry { key: keys[at], value: at })
  expect batches.all(batch => 1 <= batch.entries.size <= batch_size and batch.worker < workers)
  for key in keys { expect holders(batches, key).size <= max_spread }
}

// Neither the order of the batches nor the order within one makes any difference to a worker.
fn in_order(batches: [PlainBatch]) -> List<(Int, List<(Int, Int)>)> {
  batches.map(batch => (batch.worker, batch.entries.map(e => (e.key, e.value)).sorted())).sorted()
}

test "the batches and their workers are those of the plain router" (seed: u32) {
  var rng = random.new(seed)
  plan = Plan {
    window_length: 1,
    workers: [1, 2, 4, 7, 40][rng.below(5)],
    heavy_per_mille: [5, 50, 200][rng.below(3)],
    review_every: [7, 500, 1500][rng.below(3)],
    batch_size: [1, 9, 100, 1100][rng.below(4)],
  }

  // The stadium comes and goes, a few other towers are busy, and now and then a value is wide.
  (percent, wide_gap) = (rng.below(101), [1, 3, 200, 5000][rng.below(4)])
  readings = List.filled_by(5000, at => Reading {
    time: 0,
    key: if at < 3500 and rng.below(100) < percent { 0 } else { rng.below(1 << rng.below(12)) },
    value: if rng.below(wide_gap) == 0 { [-1, 65_536][at % 2] } else { rng.below(65_536) },
  })

  var router = Router.new(plan, 0)
  batches = router.route_all(readings, [3, 100, 1003, 5000][rng.below(4)])
  entries = readings.map(reading => Entry { key: reading.key, value: reading.value })
  expect in_order(batches) == in_order(plain_batches(plan, entries))
}

test "they're the same in a window that's long enough for loads to fade" {
  plan = Plan { window_length: 1, review_every: each(700, 65_536) }
  keys = traffic(200_000, 70)
  var router = Router.new(plan, 0)
  entries = List.filled_by(keys.size, at => Entry { key: keys[at], value: at })
  expect in_order(router.batches_for(keys)) == in_order(plain_batches(plan, entries))
}

test "only the stadium is spread, and it goes home after cooling" {
  var router = Router.new(eight, 0)
  home = Set.of([home_of(stadium, 8)])
  expect holders(router.batches_for(traffic(2000, 60)), stadium) == home

  match_day = router.batches_for(traffic(4000, 60))
  expect router.heavy_keys() == [stadium]

  // Its home took all of it until the review, and is still the most loaded.
  expect holders(match_day, stadium) == Set.of([0, 1, 2, 3, 4, 5, 6, 7]).difference(home)
  for batch in match_day {
    expect batch.entries.all(e => e.key == stadium or home_of(e.key, 8) == batch.worker)
  }

  _ = router.batches_for(traffic(2000, 1))
  expect router.heavy_keys() == []
  expect holders(router.batches_for(traffic(4000, 1)), stadium) == home
}

test "spreading keeps the busiest worker near a fair share" {
  percent = each(10, 30, 60, 100)
  var router = Router.new(eight, 0)
  _ = router.batches_for(traffic(16_000, percent))
  expect busiest_load(router.batches_for(traffic(16_000, percent))) <= 2000 * 125 / 100
}

test "a heavy key's batches avoid the worker that has the other keys" {
  var router = Router.new(Plan { ..eight, workers: 2 }, 0)
  home = home_of(stadium, 2)
  neighbors = traffic(4000, 0).filter(key => key != stadium and home_of(key, 2) == home)
  keys = List.filled_by(2000, at => if at % 4 == 0 { stadium } else { neighbors[at / 2] })
  _ = router.batches_for(keys)
  expect holders(router.batches_for(keys), stadium) == Set.of([1 - home])
}

test "routing stops at a reading from another window" {
  var router = Router.new(eight, 0)
  readings = [10, 19, each(9, 20), 15].map(time => Reading { time, key: 1, value: 1 })
  expect router.route(readings, 10, 10) == 2
}
