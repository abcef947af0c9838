// Chooses the worker for each of a sender's batches, by that sender's own count of their loads.
//
// The counts fade, so that a worker that was swamped an hour ago isn't avoided now. But only what
// has been sent can fade. If that happened at every review, a low `review_every` would leave just
// the waiting readings to choose by.
import ./plan { Plan, ThreadCount }

// The `count` workers from `first` on, wrapping round. An ordinary lane has just one. A heavy key's
// always start at its home, so senders that disagree about its share still pick the same workers.
pub data Candidates { first: Int, count: Int }

pub spec fn Candidates.has(self, worker: Int, workers: Int) -> Bool {
  0 <= worker < workers and steps(@first, worker, workers) < @count
}

// How far it is from one worker to another, wrapping round.
pub spec fn steps(from: Int, to: Int, workers: Int) -> Int {
  if from <= to { to - from } else { to + workers - from }
}

pub type Balancer {
  // The readings that each worker has been sent, halved at each fade.
  pub readonly sent: List<Int>,
  reviewed_since_fade: Int = 0,
}

pub fn Balancer.new(workers: ThreadCount) -> Balancer { Balancer { sent: List.filled(workers, 0) } }

// Returns the least loaded candidate, and counts a batch of that size as sent to it. `waiting` says
// how many more readings a worker is sure to get.
pub inline fn Balancer.assign(
  edit self,
  candidates: Candidates,
  size: Int,
  waiting: pure fn(Int) -> Int,
) -> Int {
  chosen = if candidates.count == 1 {
    candidates.first
  } else {
    least_loaded(candidates, List.filled_by(@sent.size, worker => @sent[worker] + waiting(worker)))
  }

  @sent[chosen] += size
  chosen
}

// A tie goes to the worker nearest the key's home.
fn least_loaded(candidates: Candidates, loads: [Int]) -> Int {
  require 0 <= candidates.first < loads.size, candidates.count >= 1

  claim any step in 0..candidates.count { result == (candidates.first + step) % loads.size }
  claim every step in 0..candidates.count {
    loads[result] <= loads[(candidates.first + step) % loads.size]
  }

  claim if candidates.count <= loads.size {
    candidates.has(result, loads.size) and every worker, load in loads {
      if candidates.has(worker, loads.size) { loads[result] <= load }
    }
  }

  prove every worker in 0..loads.size {
    worker == (candidates.first + steps(candidates.first, worker, loads.size)) % loads.size
  }

  var best = candidates.first
  for step in 1..candidates.count {
    worker = (candidates.first + step) % loads.size
    if loads[worker] < loads[best] { best = worker }
  }

  best
}

// Within a window, the loads fade once this many readings have been reviewed.
const readings_per_fade = 65_536

pub fn Balancer.fade_after_review(edit self, plan: Plan) {
  @reviewed_since_fade += plan.review_every
  if @reviewed_since_fade >= readings_per_fade { @fade() }
}

// Nothing is waiting at a window's end, so light traffic's loads can fade sooner there. They only
// have to last until there's been time for each worker to get this many of a heavy key's batches.
const turns_per_fade = 2

pub fn Balancer.fade_after_window(edit self, plan: Plan) {
  // A review sends a heavy key's batch, full or not.
  largest_batch = min(plan.batch_size, plan.review_every)
  if @reviewed_since_fade / (turns_per_fade * plan.workers) >= largest_batch { @fade() }
}

inline fn Balancer.fade(edit self) {
  for edit sent in @sent { sent /= 2 }
  @reviewed_since_fade = 0
}
