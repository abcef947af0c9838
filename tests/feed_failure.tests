// Whenever a feed fails, and whatever the others are doing, every window that all of them had
// closed is published in full, no open one is, and the failure is reported as soon as that's done.
import heavykeys { Late, Mailboxes, Plan, Reading, Row, Sender, Stopped, Window, mailboxes }
import sim
import tasks
import ./harness {
  Broken, Few, Published, Shape, Shelf, Short, only, plain_closed, plain_totals, published_totals,
  reading, run, run_with,
}
import ./tight_stage

const plan = Plan { window_length: 60 }

locked port Diary = Pages { write, lines }

type Pages { written: List<Text> = [] }

fn Pages.write(edit self, take line: Text) { @written.push(line) }

fn Pages.lines(self) -> List<Text> { @written }

with Published = Shelf.new(), Diary = Pages {}, Mailboxes = mailboxes(plan)

fn ten_minutes_and_a_late_one(edit sender: Sender) {
  for minute in 0..10 { sender.add(reading(60 * minute, 1, 1)) }
  sender.add(reading(0, 1, 1))
}

fn save_in_a_second(take window: Window) {
  Diary.write("saving {window.start}")
  if tasks.sleep(1s) is :woke { Published.put(window) }
}

test "the windows that a feed closed before it failed are published, and its open one isn't" {
  expect simulate(only: [], () => run(plan, ten_minutes_and_a_late_one)) fails Late { time: 0, .. }
  expect published_totals() == plain_totals(60, List.filled_by(9, at => reading(60 * at, 1, 1)))
}

test "so are the empty windows that it had closed, but not those in its grace" {
  filled = Plan { ..plan, grace: 100, publish_empty: true }
  with Mailboxes = mailboxes(filled) {
    expect simulate(only: [], () => run(filled, (edit sender) => {
      sender.add(reading(5, 1, 10))
      sender.advance_to(250)
      fail Broken {}
    })) fails Broken {}
  }

  expect published_totals() == [(0, [only(1, 10)]), (60, [])]
}

test "a feed's failure is the one reported, and its open window is never published" {
  count = each(0, 3, 8)
  with Mailboxes = mailboxes(tight_stage.plan) {
    expect simulate(only: [], () => run(tight_stage.plan, (edit sender) => {
      sender.add_all(
        if sender.index == 0 { tight_stage.readings[..] } else { tight_stage.readings[..count] }
      )
      if sender.index == 1 { fail Broken {} }
    })) fails Broken {}
  }

  expect tight_stage.complete_windows() <= max(count - 1, 0) / 2
}

test "a failure doesn't publish an empty window that has ended, if a sender still has it open" {
  filled = Plan { ..tight_stage.plan, grace: 4, publish_empty: true }
  first = tight_stage.readings[0]
  with Mailboxes = mailboxes(filled) {
    expect simulate(only: [], () => run(filled, (edit sender) => {
      sender.add(first)
      sender.advance_to(if sender.index == 0 { 100 } else { 10 })
      if sender.index == 1 {
        _ = tasks.sleep(1h)
        fail Broken {}
      }
    })) fails Broken {}
  }

  expect published_totals() == plain_totals(2, [first, first]) + [(2, []), (4, [])]
}

test "just the windows that both senders had closed are published, and a quiet one isn't awaited" {
  two = Plan { ..plan, senders: 2, mergers: 3 }
  began = Clock.monotonic()
  with Mailboxes = mailboxes(two) {
    expect simulate(
      only: [],
      () => run_with(two, (edit sender) => {
        if sender.index == 0 {
          sender.add_all([
            reading(5, 1, 10),
            reading(65, 1, 1),
            reading(125, 1, 1),
            reading(185, 1, 1),
          ])
          Diary.write("added")
          _ = tasks.sleep(1h)
        } else {
          sender.add(reading(5, 1, 2))
          sender.advance_to(120)
          while not Diary.lines().has("added") { _ = tasks.sleep(1ms) }
          fail Broken {}
        }
      }, save_in_a_second),
    ) fails Broken {}
  }

  expect published_totals().map(((start, rows)) => (start, rows[0].sum)) == [(0, 12), (60, 1)]
  expect Clock.monotonic() - began < 1m
}

test "a deadline cuts the last windows short, and the feed's failure is still the one reported" {
  sim.set_max_delay(0ms)
  expect simulate(only: [], () => tasks.limit_waits(2500ms, () => {
    run_with(plan, ten_minutes_and_a_late_one, save_in_a_second)
  })) fails Late { time: 0, .. }

  expect Diary.lines() == ["saving 0", "saving 60", "saving 120"]
  expect published_totals() == [(0, [only(1, 1)]), (60, [only(1, 1)])]
}

test "so does a failure to publish one of them" {
  expect simulate(only: [], () => run_with(plan, ten_minutes_and_a_late_one, window => {
    save_in_a_second(window)
    if window.start == 120 { fail Broken {} }
  })) fails Late { time: 0, .. }

  expect Diary.lines() == ["saving 0", "saving 60", "saving 120"]
}

test "a feed's failure lets a save that's under way write all of its rows" {
  expect simulate(
    only: [],
    () => run_with(
      plan,
      (edit sender) => {
        sender.add_all(List.filled_by(100, key => reading(5, key, 1)))
        sender.add(reading(65, 1, 1))
        _ = tasks.sleep(50ms)
        sender.add(reading(6, 1, 1))
      },
      window => {
        for row in window.rows {
          Diary.write(
            if tasks.sleep(2ms) is :woke { "{window.start}: {row.key}" } else { "canceled" }
          )
        }
      },
    ),
  ) fails Late { time: 6, .. }

  expect Diary.lines() == List.filled_by(100, key => "0: {key}")
}

test "a feed that has returned has closed its windows, even if they're still waiting to be sent" {
  tight = Plan { ..plan, senders: 2, workers: 1, queue_size: 1, max_open_windows: 1 }

  // Some number of windows just fills the stage behind the slow `publish`, and leaves one to send.
  readings = List.filled_by(each(1..12), minute => reading(60 * minute, 1, 1))
  with Mailboxes = mailboxes(tight) {
    expect simulate(
      only: [],
      () => run_with(
        tight,
        (edit sender) => {
          if sender.index == 0 {
            sender.add_all(readings)
            Diary.write("returned")
          } else {
            sender.advance_to(10_000)
            _ = tasks.sleep(1m)
            fail Broken {}
          }
        },
        window => {
          _ = tasks.sleep(1h)
          Published.put(window)
        },
      ),
    ) fails Broken {}
  }

  if Diary.lines().has("returned") { expect published_totals() == plain_totals(60, readings) }
}

test "the other feeds hear of a failure while the last windows are still going out" {
  two = Plan { ..plan, senders: 2 }
  with Mailboxes = mailboxes(two) {
    expect simulate(
      only: [],
      () => run_with(
        two,
        (edit sender) => {
          sender.add(reading(5, 1, 1))
          sender.advance_to(if sender.index == 0 { 60 } else { 600 })
          _ = tasks.sleep(if sender.index == 0 { 2m } else { 1m })
          if sender.index == 0 {
            sender.add(reading(65, 1, 1))
            expect sender.advance_to(600) fails Stopped {}
            expect Published.all() == []
          }

          fail Broken {}
        },
        window => {
          if tasks.sleep(1h) is :woke { Published.put(window) }
        },
      ),
    ) fails Broken {}
  }

  expect Published.all().map(window => window.start) == [0]
}

test "a feed's own time limit that cuts `add` short is that feed's failure" {
  expect simulate(only: [], () => run(plan, (edit sender) => {
    sender.add(reading(5, 1, 10))
    sender.add(reading(65, 1, 1))
    tasks.limit_waits(1s, () => {
      _ = tasks.sleep(2s)
      sender.add(reading(125, 1, 1))
    })
  })) fails Stopped {}

  expect published_totals() == [(0, [only(1, 10)])]
}

data AlsoBroken {}

test "when two feeds fail, the first is reported, and the second doesn't cut a save short" {
  sim.set_max_delay(0ms)
  two = Plan { ..plan, senders: 2 }
  with Mailboxes = mailboxes(two) {
    expect simulate(
      only: [],
      () => run_with(
        two,
        (edit sender) => {
          sender.add(reading(5, 1, 10))
          if sender.index == 0 {
            sender.advance_to(120)
            _ = tasks.sleep(2s)
            fail AlsoBroken {}
          }

          sender.advance_to(60)
          _ = tasks.sleep(1s)
          fail Broken {}
        },
        window => {
          expect tasks.sleep(3s) is :woke
          Published.put(window)
        },
      ),
    ) fails Broken {}
  }

  expect published_totals() == [(0, [Row { key: 1, count: 2, sum: 20, min: 10, max: 10 }])]
}

const senders = 3

// A feed that has returned has closed every window, as if this were its latest time.
const end_of_time = Int.max_value()

// The latest time that each feed has asked for, and the latest that a call has returned from.
locked port Progress = Times { ask, reach, least_asked, least_reached }

type Times { asked: [Int; senders] = [0; senders], reached: [Int; senders] = [0; senders] }

fn Times.ask(edit self, sender: Int, time: Int) { @asked[sender] = time }

fn Times.reach(edit self, sender: Int) { @reached[sender] = @asked[sender] }

fn Times.least_asked(self) -> Int { @asked.min() else 0 }

fn Times.least_reached(self) -> Int { @reached.min() else 0 }

type Ending = returns | stays_quiet | breaks

// A step with no key just lets time pass. A reading is `delay` behind, as far as the grace allows.
data Step { pause: Short, delay: Short, key: Few? }
data Feed { steps: List<Step>, ending: Ending }

// `reached` is a time that every feed had got to before this one failed.
data Breakdown { reached: Int, at: MonotonicTime }

fn Feed.time_at(self, at: Int) -> Int { @steps[..at + 1].sum(step => Int(step.pause)) }

fn Feed.reading_at(self, at: Int, grace: Int) -> Reading? {
  step = @steps[at]
  Reading { time: max(@time_at(at) - min(step.delay, grace), 0), key: try step.key, value: at }
}

fn Feed.readings(self, grace: Int) -> List<Reading> {
  List.filled_by(@steps.size, at => at).filter_map(at => @reading_at(at, grace))
}

// A feed that's sudden fails at once, so it can't tell whether another has quite returned.
fn Feed.run(self, edit sender: Sender, grace: Int, is_sudden: Bool) {
  for at in 0..@steps.size {
    Progress.ask(sender.index, @time_at(at))
    sender.advance_to(@time_at(at))
    Progress.reach(sender.index)
    if @reading_at(at, grace) is some(reading) { sender.add(reading) }
  }

  if @ending is :breaks {
    if not is_sudden { _ = tasks.sleep(90s) }
    reached = Progress.least_reached()
    if not is_sudden { _ = tasks.sleep(1s) }
    fail Breakdown { reached, at: Clock.monotonic() }
  }

  if @ending is :stays_quiet { _ = tasks.sleep(1000h) }
  if tasks.is_canceled() { return }
  Progress.ask(sender.index, end_of_time)
  if not is_sudden { Progress.reach(sender.index) }
}

test "a failed feed loses no closed window, publishes no open one and cancels no save" (
  shape: Shape,
  grace: Short,
  publish_empty: Bool,
  steps: List<Step>,
  others: (Feed, Feed),
  culprit: Few,
  is_sudden: Bool,
) with Progress = Times {} {
  rules = Plan { ..shape.plan(senders), grace, publish_empty }
  var feeds: List<Feed> = [others.0, others.1]
  feeds.insert(culprit - 1, Feed { steps, ending: :breaks })
  readings = feeds.flat_map(feed => feed.readings(rules.grace))
  with Mailboxes = mailboxes(rules) {
    simulate(
      only: [],
      () => run_with(
        rules,
        (edit sender) => feeds[sender.index].run(edit sender, rules.grace, is_sudden),
        window => {
          expect tasks.sleep(1m) is :woke
          Published.put(window)
        },
      ),
    ) catch Breakdown(broken) {
      published = published_totals()
      expect published.size >= plain_closed(rules, readings, broken.reached).size
      expect published
        == plain_closed(rules, readings, Progress.least_asked()).first_items(published.size)

      expect Clock.monotonic() - broken.at < 1m * (published.size + 1)
      return
    }
  }

  panic("a feed's failure is always reported")
}
