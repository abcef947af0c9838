// The settings that all of a stage's threads share.
import ./reading { Time }

// This is the most that `cores.each` starts.
const max_threads = 256

// `queue_size` is for up to this many sources, and each further one adds some room of its own.
const sources_in_queue_size = 4
const room_per_source = 4

pub type Positive = Int where it >= 1
pub type ThreadCount = Int where 1 <= it <= max_threads
pub type PerMille = Int where 1 <= it < 1000

pub data Plan {
  // In the unit of the readings' times. Windows start at multiples of it.
  window_length: Positive,
  senders: ThreadCount = 1,
  workers: ThreadCount = 4,
  mergers: ThreadCount = 1,
  // A key is heavy once its estimated share of a sender's readings is over this many thousandths.
  // It has cooled when the share is half of that or less.
  heavy_per_mille: PerMille = 50,
  // The most workers that one key is spread over. 1 turns spreading off.
  max_spread: ThreadCount = max_threads,
  // A sender decides which keys are heavy each time that it has taken this many readings.
  review_every: Positive = 65_536,
  // The most readings that go to a worker at once.
  batch_size: Positive = 4096,
  // The most batches or partial totals that queue for a thread before their sources have to wait.
  // A thread with more than four sources has room for four more from each of the others.
  queue_size: Positive = 16,
  // A thread waits instead of getting this many windows ahead of the slowest one of its kind.
  // The windows that `grace` keeps open don't count.
  max_open_windows: Positive = 8,
  // The most windows that one reading can move its sender on by. With none, there's no limit.
  max_jump: Positive? = none,
  // How long after a window's end a sender still takes readings for it, in the unit of their times.
  grace: Time = 0,
  // Whether to publish the windows that have ended without readings, after the first that had some.
  publish_empty: Bool = false,
} where senders + workers + mergers < max_threads

// Returns how many threads to start. That's one more than the plan lists, for the publisher.
pub fn Plan.threads(self) -> Int { publisher(self) + 1 }

// The most windows that a sender has open behind the one that its latest time is in.
pub fn grace_windows(plan: Plan) -> Int { plan.grace.ceil_div(plan.window_length) }

// How many parcels can queue for a thread. Every source that's refused is woken whenever there's
// room, which costs the square of their number if most are. So by default even the quarter of a
// queue that's open to sources that are ahead can take one from each.
pub fn queue_limit(plan: Plan, sources: Size) -> Positive {
  claim plan.queue_size <= result <= plan.queue_size + 4 * max(sources - 4, 0)

  plan.queue_size.saturating_add(room_per_source * max(sources - sources_in_queue_size, 0))
}

// Threads are numbered in the order that data flows: senders, workers, mergers and the publisher.
pub fn first_worker(plan: Plan) -> Int { plan.senders }

pub fn first_merger(plan: Plan) -> Int { first_worker(plan) + plan.workers }

pub fn publisher(plan: Plan) -> Int { first_merger(plan) + plan.mergers }
