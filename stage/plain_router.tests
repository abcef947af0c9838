// The slow and obvious router that the real one is compared with. It takes one reading at a time.
// It shares the spotter and the keys' homes, which have tests of their own.
import ./batch { Entry }
import ./lanes { home_of }
import ./plan { Plan }
import ./spotter { Spotter }

pub data PlainBatch { worker: Int, entries: List<Entry> }

type PlainLane { candidates: List<Int>, entries: List<Entry> = [] }

type PlainRouter { lanes: List<PlainLane>, sent: List<Int>, batches: List<PlainBatch> = [] }

fn PlainRouter.dispatch(edit self, lane: Int) {
  if @lanes[lane].entries.is_empty() { return }
  loads = List.filled_by(@sent.size, worker => @sent[worker] + @lanes[worker].entries.size)
  worker = @lanes[lane].candidates.sorted_by(candidate => loads[candidate])[0]
  entries = @lanes[lane].entries.take()
  @sent[worker] += entries.size
  @batches.push(PlainBatch { worker, entries })
}

// Returns the batches that a first sender makes of one window.
pub fn plain_batches(plan: Plan, entries: [Entry]) -> List<PlainBatch> {
  workers = plan.workers
  var spotter = Spotter.new(plan, 0), faded_at = 0
  var router = PlainRouter {
    lanes: List.filled_by(workers, worker => PlainLane { candidates: [worker] }),
    sent: List.filled(workers, 0),
  }

  for at, entry in entries {
    heavy_lane = spotter.heavy.keys().find(entry.key).map(index => workers + index)
    lane = heavy_lane else home_of(entry.key, workers)
    router.lanes[lane].entries.push(entry)
    if router.lanes[lane].entries.size == plan.batch_size { router.dispatch(lane) }

    spotter.observe(1, _ => entry.key)
    if spotter.until_review > 0 { continue }
    for old_lane in workers..router.lanes.size { router.dispatch(old_lane) }
    router.lanes.truncate(workers)
    spotter.review()
    for key, count in spotter.heavy {
      candidates = List.filled_by(count, step => (home_of(key, workers) + step) % workers)
      router.lanes.push(PlainLane { candidates })
    }

    if at + 1 - faded_at < 65_536 { continue }
    for edit sent in router.sent { sent /= 2 }
    faded_at = at + 1
  }

  for lane in 0..router.lanes.size { router.dispatch(lane) }
  router.batches
}
