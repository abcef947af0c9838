// Decides which of a sender's keys are heavy, and how many workers each of them gets.
import random
import ./plan { Plan }
import ./sketch { Counter, Sketch }

// Readings are sampled so that a key at the threshold is seen about this often between reviews.
// That estimates its share to within a tenth or so, and keeps the sketch out of the hot loop.
const samples_at_threshold = 128

// With this many counters for each key that could be heavy, the sketch loses less than an eighth
// of the threshold from any share.
const counters_per_heavy_key = 8

// A heavy key gets enough candidates that each needs to take only a quarter of a fair load.
const candidates_per_fair_share = 4

// The sketch is quicker if it's given many keys in a row.
const samples_at_once = 512

pub type Spotter {
  plan: Plan,
  sketch: Sketch,
  rng: random.Rng,
  mean_gap: Int,
  until_sample: Int = 0,
  // Sampled keys that the sketch hasn't seen yet.
  samples: List<Int> = [],
  pub readonly until_review: Int,
  // The number of candidate workers of each heavy key.
  pub readonly heavy: Map<Int, Int> = Map(),
  // The one of those with the largest share.
  pub readonly heaviest: Int? = none,
}

pub fn Spotter.new(plan: Plan, seed: Int) -> Spotter {
  samples = (samples_at_threshold * 1000).ceil_div(plan.heavy_per_mille)
  counters = (counters_per_heavy_key * 1000).ceil_div(plan.heavy_per_mille)
  Spotter {
    plan,
    // More counters than there are readings would only take longer to clear.
    sketch: Sketch.new(min(counters, plan.review_every)),
    rng: random.new(seed),
    mean_gap: max(plan.review_every / samples, 1),
    until_review: plan.review_every,
  }
}

// Takes note of `count` more readings, and asks only for the keys of those that it samples.
pub fn Spotter.observe(edit self, count: Size, key_at: fn(Int) -> Int) {
  require count <= @until_review

  var rng = @rng, at = @until_sample
  while at < count {
    @samples.push(key_at(at))

    // A fixed gap could fall in step with towers that report in turn.
    at += rng.between(1, 2 * @mean_gap - 1)
  }

  @rng = rng
  @until_sample = at - count
  @until_review -= count
  if @samples.size >= samples_at_once { @update_sketch() }
}

fn Spotter.update_sketch(edit self) {
  @sketch.add_all(@samples)
  @samples.clear()
}

// Decides again which keys are heavy, from the readings since the last review.
pub fn Spotter.review(edit self) {
  @update_sketch()
  var heavy = Map<Int, Int>()
  for Counter { key, count } in @sketch.counts() {
    spread = spread_for(@plan, count, @sketch.seen, @heavy.has(key))
    if spread > 1 { heavy[key] = spread }
  }

  heavy_counters = @sketch.counts().filter(counter => heavy.has(counter.key))
  @heaviest = heavy_counters.max_by(counter => counter.count)?.key
  @heavy = heavy
  @sketch.clear()
  @until_review = @plan.review_every
}

// Returns how many workers a key gets, if it was counted `count` times in `seen` samples.
fn spread_for(plan: Plan, count: Int, seen: Int, was_heavy: Bool) -> Int {
  require 0 <= count <= seen

  spec is_over = count * 1000 > plan.heavy_per_mille * seen
  spec has_cooled = count * 2000 <= plan.heavy_per_mille * seen
  spec can_spread = plan.workers > 1 and plan.max_spread > 1

  claim (result > 1) == (can_spread and (is_over or (was_heavy and not has_cooled)))
  claim 1 <= result <= plan.workers and result <= plan.max_spread

  weight = if was_heavy { 2 * count } else { count }
  if weight * 1000 <= plan.heavy_per_mille * seen { return 1 }
  wanted = (candidates_per_fair_share * plan.workers * count).ceil_div(seen)
  min(max(wanted, 2), min(plan.workers, plan.max_spread))
}
