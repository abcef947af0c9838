// Decides which of a sender's keys are heavy, and how many workers each of them gets.
import random
import ./plan { Plan }
import ./sketch { Counter, Sketch, estimate_is_close }

// Readings are sampled so that a key at the threshold is seen about this often between reviews.
// That estimates its share to within a tenth or so, and keeps the sketch out of the hot loop.
const samples_at_threshold = 128

// With this many counters for each key that could be heavy, the sketch loses less than an eighth
// of the threshold from any share.
const counters_per_heavy_key = 8

// A heavy key gets enough candidates that each needs to take only a quarter of a fair load.
const candidates_per_fair_share = 4

// The sketch is quicker if it's given many keys in a row.
const samples_at_once = 512

pub type Spotter {
  pub readonly plan: Plan,
  sketch: Sketch,
  rng: random.Rng,
  mean_gap: Int,
  until_sample: Int = 0,
  // Sampled keys that the sketch hasn't seen yet.
  samples: List<Int> = [],
  pub readonly until_review: Int,
  // The number of candidate workers of each heavy key.
  pub readonly heavy: Map<Int, Int> = Map(),
  // The one of those with the largest share.
  pub readonly heaviest: Int? = none,
}
  claim every _, count in @heavy { 2 <= count <= @plan.workers and count <= @plan.max_spread }
  claim if @heaviest is some(key) { @heavy.has(key) }
  // No reading is sampled twice, and the sketch is large enough for the threshold.
  claim @until_sample >= 0 and @until_review >= 0
  claim @sketch.seen + @samples.size + @until_review <= @plan.review_every
  claim @sketch.capacity * @plan.heavy_per_mille >= 8000 or @sketch.capacity >= @plan.review_every

// The keys that have been sampled since the last review.
pub spec fn Spotter.sampled(self) -> [Int] { @sketch.given + @samples }

pub fn Spotter.new(plan: Plan, seed: Int) -> Spotter {
  claim result.plan == plan and result.heavy.is_empty() and result.until_review == plan.review_every

  samples = (samples_at_threshold * 1000).ceil_div(plan.heavy_per_mille)
  counters = (counters_per_heavy_key * 1000).ceil_div(plan.heavy_per_mille)
  Spotter {
    plan,
    // More counters than there are readings would only take longer to clear.
    sketch: Sketch.new(min(counters, plan.review_every)),
    rng: random.new(seed),
    mean_gap: max(plan.review_every / samples, 1),
    until_review: plan.review_every,
  }
}

// Takes note of `count` more readings, and asks only for the keys of those that it samples.
pub fn Spotter.observe(edit self, count: Size, key_at: fn(Int) -> Int) {
  require count <= @until_review

  claim @until_review == old @until_review - count

  var rng = @rng, at = @until_sample
  while at < count {
    invariant 0 <= at and @samples.size <= old @samples.size + min(at, count)

    @samples.push(key_at(at))

    // A fixed gap could fall in step with towers that report in turn.
    at += rng.between(1, 2 * @mean_gap - 1)
  }

  @rng = rng
  @until_sample = at - count
  @until_review -= count
  if @samples.size >= samples_at_once { @update_sketch() }
}

fn Spotter.update_sketch(edit self) {
  claim @sketch.given == (old self).sampled() and @samples.is_empty()

  @sketch.add_all(@samples)
  @samples.clear()
}

// Decides again which keys are heavy, from the readings since the last review.
pub fn Spotter.review(edit self) {
  spec sampled = (old self).sampled()
  spec can_spread = (old @plan).workers > 1 and (old @plan).max_spread > 1

  // A key is heavy only if its share of the samples is over the threshold, or over half of that if
  // it was heavy already.
  claim every key: Int {
    if @heavy.has(key) {
      is_over(sampled, key, @plan, if (old @heavy).has(key) { 4 } else { 8 })
    }
  }

  // It's sure to be heavy if its share is an eighth of the threshold more than that.
  claim every key: Int {
    if can_spread and is_over(sampled, key, @plan, if (old @heavy).has(key) { 5 } else { 9 }) {
      @heavy.has(key)
    }
  }

  claim @sampled().is_empty() and @until_review == @plan.review_every

  @update_sketch()
  var heavy = Map<Int, Int>()
  counters = @sketch.counts()
  for at, Counter { key, count } in counters {
    invariant every _, spread in heavy {
      2 <= spread <= @plan.workers and spread <= @plan.max_spread
    }

    invariant every other: Int {
      heavy.has(other)
        == ((any counter in counters[..at] { counter.key == other })
          and can_spread
          and is_heavy_by(@sketch, other, @plan, @heavy.has(other)))
    }

    spread = spread_for(@plan, count, @sketch.seen, @heavy.has(key))
    if spread > 1 { heavy[key] = spread }
  }

  prove every key: Int {
    heavy.has(key) == (can_spread and is_heavy_by(@sketch, key, @plan, @heavy.has(key)))
  }

  prove every key: Int { agrees_with_samples(@sketch, key, @plan, @heavy.has(key)) } by {
    sketch_is_large_enough(@sketch, key, @plan, @heavy.has(key))
  }

  heavy_counters = counters.filter(counter => heavy.has(counter.key))
  @heaviest = heavy_counters.max_by(counter => counter.count)?.key
  @heavy = heavy
  @sketch.clear()
  @until_review = @plan.review_every
}

// Whether a key's share of the samples is over so many eighths of the threshold.
pub spec fn is_over(sampled: [Int], key: Int, plan: Plan, eighths: Int) -> Bool {
  sampled.count_of(key) * 8000 > eighths * (plan.heavy_per_mille * sampled.size)
}

spec fn is_heavy_by(sketch: Sketch, key: Int, plan: Plan, was_heavy: Bool) -> Bool {
  sketch.estimate(key) * (if was_heavy { 2000 } else { 1000 }) > plan.heavy_per_mille * sketch.seen
}

spec fn agrees_with_samples(sketch: Sketch, key: Int, plan: Plan, was_heavy: Bool) -> Bool {
  if is_heavy_by(sketch, key, plan, was_heavy) {
    is_over(sketch.given, key, plan, if was_heavy { 4 } else { 8 })
  } else {
    not is_over(sketch.given, key, plan, if was_heavy { 5 } else { 9 })
  }
}

proof fn sketch_is_large_enough(sketch: Sketch, key: Int, plan: Plan, was_heavy: Bool) {
  require sketch.capacity * plan.heavy_per_mille >= 8000 or sketch.capacity >= sketch.seen

  claim agrees_with_samples(sketch, key, plan, was_heavy)

  estimate_is_close(sketch, key)
  missed = sketch.given.count_of(key) - sketch.estimate(key)
  if sketch.capacity < sketch.seen {
    prove missed * 8000 <= missed * (sketch.capacity * plan.heavy_per_mille)
  }
}

// Returns how many workers a key gets, if it was counted `count` times in `seen` samples.
fn spread_for(plan: Plan, count: Int, seen: Int, was_heavy: Bool) -> Int {
  require 0 <= count <= seen

  spec is_over = count * 1000 > plan.heavy_per_mille * seen
  spec has_cooled = count * 2000 <= plan.heavy_per_mille * seen
  spec can_spread = plan.workers > 1 and plan.max_spread > 1

  claim (result > 1) == (can_spread and (is_over or (was_heavy and not has_cooled)))
  claim 1 <= result <= plan.workers and result <= plan.max_spread

  weight = if was_heavy { 2 * count } else { count }
  if weight * 1000 <= plan.heavy_per_mille * seen { return 1 }
  wanted = (candidates_per_fair_share * plan.workers * count).ceil_div(seen)
  min(max(wanted, 2), min(plan.workers, plan.max_spread))
}
