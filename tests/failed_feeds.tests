// Whenever a feed fails, and whatever the others are doing, every window that all of them had
// closed is published in full, no open one is, and the failure is reported as soon as that's done.
import heavykeys { Mailboxes, Plan, Reading, Sender, mailboxes }
import tasks
import ./harness { Few, Published, Shape, Shelf, Short, plain_closed, published_totals, run_with }

const senders = 3

// A feed that has returned has closed every window, as if this were its latest time.
const end_of_time = Int.max_value()

// The latest time that each feed has asked for, and the latest that a call has returned from.
locked port Progress = Times { ask, reach, least_asked, least_reached }

type Times { asked: [Int; senders] = [0; senders], reached: [Int; senders] = [0; senders] }

fn Times.ask(edit self, sender: Int, time: Int) { @asked[sender] = time }

fn Times.reach(edit self, sender: Int) { @reached[sender] = @asked[sender] }

fn Times.least_asked(self) -> Int { @asked.min() else 0 }

fn Times.least_reached(self) -> Int { @reached.min() else 0 }

with Published = Shelf.new(), Progress = Times {}

type Ending = returns | stays_quiet | breaks

// A step with no key just lets time pass. A reading is `delay` behind, as far as the grace allows.
data Step { pause: Short, delay: Short, key: Few? }
data Feed { steps: List<Step>, ending: Ending }

// `reached` is a time that every feed had got to before this one failed.
data Breakdown { reached: Int, at: MonotonicTime }

fn Feed.time_at(self, at: Int) -> Int { @steps[..at + 1].sum(step => Int(step.pause)) }

fn Feed.reading_at(self, at: Int, grace: Int) -> Reading? {
  step = @steps[at]
  Reading { time: max(@time_at(at) - min(step.delay, grace), 0), key: try step.key, value: at }
}

fn Feed.readings(self, grace: Int) -> List<Reading> {
  List.filled_by(@steps.size, at => at).filter_map(at => @reading_at(at, grace))
}

// A feed that's sudden fails at once, so it can't tell whether another has quite returned.
fn Feed.run(self, edit sender: Sender, grace: Int, is_sudden: Bool) {
  for at in 0..@steps.size {
    Progress.ask(sender.index, @time_at(at))
    sender.advance_to(@time_at(at))
    Progress.reach(sender.index)
    if @reading_at(at, grace) is some(reading) { sender.add(reading) }
  }

  if @ending is :breaks {
    if not is_sudden { _ = tasks.sleep(90s) }
    reached = Progress.least_reached()
    if not is_sudden { _ = tasks.sleep(1s) }
    fail Breakdown { reached, at: Clock.monotonic() }
  }

  if @ending is :stays_quiet { _ = tasks.sleep(1000h) }
  if tasks.is_canceled() { return }
  Progress.ask(sender.index, end_of_time)
  if not is_sudden { Progress.reach(sender.index) }
}

test "a failed feed loses no closed window, publishes no open one and cancels no save" (
  shape: Shape,
  grace: Short,
  publish_empty: Bool,
  steps: List<Step>,
  others: (Feed, Feed),
  culprit: Few,
  is_sudden: Bool,
) {
  plan = Plan { ..shape.plan(senders), grace, publish_empty }
  var feeds: List<Feed> = [others.0, others.1]
  feeds.insert(culprit - 1, Feed { steps, ending: :breaks })
  readings = feeds.flat_map(feed => feed.readings(plan.grace))
  with Mailboxes = mailboxes(plan) {
    simulate(
      only: [],
      () => run_with(
        plan,
        (edit sender) => feeds[sender.index].run(edit sender, plan.grace, is_sudden),
        window => {
          expect tasks.sleep(1m) is :woke
          Published.put(window)
        },
      ),
    ) catch Breakdown(broken) {
      published = published_totals()
      expect published.size >= plain_closed(plan, readings, broken.reached).size
      expect published
        == plain_closed(plan, readings, Progress.least_asked()).first_items(published.size)

      expect Clock.monotonic() - broken.at < 1m * (published.size + 1)
      return
    }
  }

  panic("a feed's failure is always reported")
}
