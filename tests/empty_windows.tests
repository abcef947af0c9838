// With `publish_empty`, just the plain rules' empty windows come out, each as soon as it closes,
// and the other windows don't change. Time is simulated, so a sleep ends only once all the other
// threads have done what they can.
import heavykeys { Late, Mailboxes, Plan, Reading, Sender, TooEarly, Window, mailboxes }
import tasks
import ./harness { Few, Published, Shape, Shelf, plain_totals, published_totals, reading, run }
import ./plain_rules { PlainSender, Windows, with_gaps_filled }

const filled = Plan { window_length: 60, publish_empty: true }

with Published = Shelf.new(), Mailboxes = mailboxes(filled)

// Each published window's start and sum. An empty one has no sum.
fn sums_or_empty() -> List<(Int, i128?)> {
  Published.all().map(window => {
    (Int(window.start), if window.rows.is_empty() { none } else { window.rows.sum(row => row.sum) })
  })
}

const far_apart: List<Reading> = [reading(65, 1, 10), reading(245, 2, 5)]

test "the empty windows between two readings are published, with nothing in them" {
  run(filled, (edit sender) => sender.add_all(far_apart))
  expect sums_or_empty() == [(60, 10), (120, none), (180, none), (240, 5)]
  expect Published.all()[1..3]
    == [120, 180].map(start => Window { start, rows: [], loads: [0, 0, 0, 0], duplicated_rows: 0 })
}

test "empty windows are left out unless the plan asks for them" {
  plain = Plan { window_length: 60 }
  with Mailboxes = mailboxes(plain) { run(plain, (edit sender) => sender.add_all(far_apart)) }
  expect sums_or_empty() == [(60, 10), (240, 5)]
}

test "each silent window comes out as it closes, without waiting for the next reading" {
  simulate(only: [], () => run(filled, (edit sender) => {
    sender.add(reading(5, 1, 10))
    sender.advance_to(180)
    _ = tasks.sleep(1h)
    expect sums_or_empty() == [(0, 10), (60, none), (120, none)]
  }))

  expect sums_or_empty() == [(0, 10), (60, none), (120, none)]
}

test "a window that hasn't ended isn't published as empty when the feed returns" {
  simulate(only: [], () => run(filled, (edit sender) => {
    sender.add(reading(5, 1, 10))
    sender.advance_to(179)
  }))

  expect sums_or_empty() == [(0, 10), (60, none)]
}

test "nothing is published before the first window that had readings" {
  has_reading = each(false, true)
  simulate(only: [], () => run(filled, (edit sender) => {
    sender.advance_to(0)
    sender.advance_to(600)
    if has_reading { sender.add(reading(610, 1, 1)) }
  }))

  expect sums_or_empty() == if has_reading { [(600, 1)] } else { [] }
}

test "an empty window waits out its grace, or is published when the feed returns if it has ended" {
  patient = Plan { ..filled, grace: 100 }
  with Mailboxes = mailboxes(patient) {
    simulate(only: [], () => run(patient, (edit sender) => {
      sender.add(reading(5, 1, 10))
      sender.advance_to(250)
      _ = tasks.sleep(1h)
      expect sums_or_empty() == [(0, 10), (60, none)]
      sender.add(reading(125, 1, 7))
    }))
  }

  expect sums_or_empty() == [(0, 10), (60, none), (120, 7), (180, none)]
}

test "the empty windows run to the latest time of any sender, whichever finishes first" {
  two = Plan { ..filled, senders: 2, mergers: 3 }
  slow_sender = each(none, some(0), some(1))
  with Mailboxes = mailboxes(two) {
    simulate(only: [], () => run(two, (edit sender) => {
      if sender.index == slow_sender { _ = tasks.sleep(1h) }
      if sender.index == 0 {
        sender.add(reading(5, 1, 10))
        sender.advance_to(360)
      } else {
        sender.add(reading(130, 1, 2))
      }
    }))
  }

  expect sums_or_empty() == [(0, 10), (60, none), (120, 2), (180, none), (240, none), (300, none)]
}

test "a reading that's too early leads to no empty windows" {
  limited = Plan { ..filled, max_jump: 2 }
  with Mailboxes = mailboxes(limited) {
    run(limited, (edit sender) => {
      sender.add(reading(5, 1, 1))
      expect sender.add(reading(600, 1, 9)) fails TooEarly { time: 600, position: 0 }
      sender.add(reading(125, 1, 2))
    })
  }

  expect sums_or_empty() == [(0, 1), (60, none), (120, 2)]
}

const largest = Int.max_value()

test "empty windows reach to the end of time" {
  shortest = Plan { ..filled, window_length: 1, grace: each(0, 1, largest) }
  ends_with_reading = each(false, true)
  with Mailboxes = mailboxes(shortest) {
    run(shortest, (edit sender) => {
      sender.add(reading(largest - 2, 1, 1))
      if ends_with_reading {
        sender.add(reading(largest, 1, 2))
      } else {
        sender.advance_to(largest)
      }
    })
  }

  expect sums_or_empty()[..2] == [(largest - 2, 1), (largest - 1, none)]
  expect sums_or_empty()[2..] == if ends_with_reading { [(largest, 2)] } else { [] }
}

const senders = 2

type Grace = Int where 0 <= it <= 8
type Pause = Int where 0 <= it <= 6

// A reading is `delay` behind the step's time. A sender ignores its steps after a `finish`.
type Action = add(Grace, Few) | advance | finish

data Step { is_second: Bool, pause: Pause, action: Action }
data Setup { shape: Shape, grace: Grace, max_jump: Few? }

fn Step.sender(self) -> Int {
  if @is_second { 1 } else { 0 }
}

fn time_of(steps: [Step], at: Int) -> Int { steps[..at + 1].sum(step => Int(step.pause)) }

fn reading_at(time: Int, delay: Int, key: Int) -> Reading {
  Reading { time: max(time - delay, 0), key, value: time }
}

fn Setup.plan(self) -> Plan {
  Plan { ..@shape.plan(senders), max_jump: @max_jump, grace: @grace, publish_empty: true }
}

// Takes this sender's steps, skipping the readings that are refused. It calls `before` for each
// step of either sender, until it has finished.
fn take_steps(edit sender: Sender, steps: [Step], before: fn(Int)) {
  for at, step in steps {
    before(at)
    if step.sender() != sender.index { continue }
    time = time_of(steps, at)
    match step.action {
      :add(delay, key) => sender.add(reading_at(time, delay, key)) catch Late(_) | TooEarly(_) {}
      :advance => sender.advance_to(time)
      :finish => return
    }
  }
}

// What should have been published after these steps.
fn plain_published(plan: Plan, steps: [Step], have_all_returned: Bool) -> Windows {
  var models = List.filled(senders, PlainSender { plan })
  for at, step in steps {
    edit model = models[step.sender()]
    if model.has_returned { continue }
    time = time_of(steps, at)
    match step.action {
      :add(delay, key) => model.add(reading_at(time, delay, key))
      :advance => model.advance_to(time)
      :finish => model.has_returned = true
    }
  }

  counted = plain_totals(plan.window_length, models.flat_map(model => model.taken))
  latest = models.map(model => model.latest else 0).max() else 0
  with_gaps_filled(plan, counted, latest)
    .filter(((start, _)) => have_all_returned or models.all(model => model.has_closed(start)))
}

test "after each step of either sender, just the plain rules' windows have been published" (
  setup: Setup,
  steps: List<Step>,
) {
  // The steps are an hour apart, and would fall out of order if one sender waited for the other.
  plan = Plan { ..setup.plan(), max_open_windows: Int.max_value() }
  with Mailboxes = mailboxes(plan) {
    simulate(only: [], () => run(plan, (edit sender) => {
      take_steps(edit sender, steps, at => {
        _ = tasks.sleep(30m)
        expect published_totals() == plain_published(plan, steps[..at], false)
        _ = tasks.sleep(30m)
      })
    }))
  }

  expect published_totals() == plain_published(plan, steps, true)
}

fn publish_all(plan: Plan, steps: [Step]) -> List<Window> {
  with Published = Shelf.new(), Mailboxes = mailboxes(plan) {
    run(plan, (edit sender) => take_steps(edit sender, steps, _ => {}))
    Published.all()
  }
}

test "however the threads are timed, there are no gaps, and the other windows are as without it" (
  setup: Setup,
  steps: List<Step>,
) {
  plan = setup.plan()
  windows = simulate(only: [], () => publish_all(plan, steps))
  expect windows.map(window => (Int(window.start), window.rows))
    == plain_published(plan, steps, true)

  for at in 1..windows.size {
    expect windows[at].start == windows[at - 1].start + plan.window_length
  }

  for window in windows.filter(window => window.rows.is_empty()) {
    expect window.loads == List.filled(plan.workers, 0) and window.duplicated_rows == 0
  }

  expect windows.filter(window => not window.rows.is_empty())
    == publish_all(Plan { ..plan, publish_empty: false }, steps)
}
