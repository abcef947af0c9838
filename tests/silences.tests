// With `publish_empty`, just the plain rules' empty windows come out, each as soon as it closes,
// and the other windows don't change.
import heavykeys { Late, Mailboxes, Plan, Reading, Row, Sender, TooEarly, Window, mailboxes }
import tasks
import ./harness { Few, Published, Shape, Shelf, plain_totals, published_totals, run }

with Published = Shelf.new()

const senders = 2

type Grace = Int where 0 <= it <= 8
type Pause = Int where 0 <= it <= 6

// A reading is `delay` behind the step's time. A sender ignores its steps after a `finish`.
type Action = add(Grace, Few) | advance | finish

data Step { is_second: Bool, pause: Pause, action: Action }
data Setup { shape: Shape, grace: Grace, max_jump: Few? }

fn Step.sender(self) -> Int {
  if @is_second { 1 } else { 0 }
}

fn time_of(steps: [Step], at: Int) -> Int { steps[..at + 1].sum(step => Int(step.pause)) }

fn reading_at(time: Int, delay: Int, key: Int) -> Reading {
  Reading { time: max(time - delay, 0), key, value: time }
}

fn Setup.plan(self) -> Plan {
  Plan { ..@shape.plan(senders), max_jump: @max_jump, grace: @grace, publish_empty: true }
}

// Takes this sender's steps, skipping the readings that are refused. It calls `before` for each
// step of either sender, until it has finished.
fn take_steps(edit sender: Sender, steps: [Step], before: fn(Int)) {
  for at, step in steps {
    before(at)
    if step.sender() != sender.index { continue }
    time = time_of(steps, at)
    match step.action {
      :add(delay, key) => sender.add(reading_at(time, delay, key)) catch Late(_) | TooEarly(_) {}
      :advance => sender.advance_to(time)
      :finish => return
    }
  }
}

data PlainSender { latest: Int? = none, has_returned: Bool = false }

fn PlainSender.has_closed(self, plan: Plan, start: Int) -> Bool {
  @has_returned or (@latest else 0) >= start + plan.window_length + plan.grace
}

// What should have been published after these steps, going by README.md's rules.
fn plain_published(plan: Plan, steps: [Step], have_all_returned: Bool) -> List<(Int, List<Row>)> {
  length = plan.window_length
  var all = List.filled(senders, PlainSender {}), taken = List<Reading>()
  for at, step in steps {
    edit sender = all[step.sender()]
    if sender.has_returned { continue }
    time = time_of(steps, at)
    match step.action {
      :add(delay, key) => {
        reading = reading_at(time, delay, key)
        jump = reading.time / length - (sender.latest else reading.time) / length
        if plan.max_jump is some(limit) and jump > limit { continue }
        if sender.has_closed(plan, reading.time / length * length) { continue }
        taken.push(reading)
        sender.latest = max(sender.latest else 0, reading.time)
      }
      :advance => sender.latest = max(sender.latest else 0, time)
      :finish => sender.has_returned = true
    }
  }

  var windows = plain_totals(length, taken)
  first = windows.first()?.0 else return []
  latest = all.map(sender => sender.latest else 0).max() else 0
  for start in first..=latest - length by length {
    if not windows.any(window => window.0 == start) { windows.push((start, [])) }
  }

  windows
    .sorted_by(window => window.0)
    .filter(((start, _)) => have_all_returned or all.all(sender => sender.has_closed(plan, start)))
}

test "after each step of either sender, just the plain rules' windows have been published" (
  setup: Setup,
  steps: List<Step>,
) {
  // The steps are an hour apart, and would fall out of order if one sender waited for the other.
  plan = Plan { ..setup.plan(), max_open_windows: Int.max_value() }
  with Mailboxes = mailboxes(plan) {
    simulate(only: [], () => run(plan, (edit sender) => {
      take_steps(edit sender, steps, at => {
        _ = tasks.sleep(30m)
        expect published_totals() == plain_published(plan, steps[..at], false)
        _ = tasks.sleep(30m)
      })
    }))
  }

  expect published_totals() == plain_published(plan, steps, true)
}

fn publish_all(plan: Plan, steps: [Step]) -> List<Window> {
  with Published = Shelf.new(), Mailboxes = mailboxes(plan) {
    run(plan, (edit sender) => take_steps(edit sender, steps, _ => {}))
    Published.all()
  }
}

test "however the threads are timed, there are no gaps, and the other windows are as without it" (
  setup: Setup,
  steps: List<Step>,
) {
  plan = setup.plan()
  windows = simulate(only: [], () => publish_all(plan, steps))
  expect windows.map(window => (Int(window.start), window.rows))
    == plain_published(plan, steps, true)

  for at in 1..windows.size {
    expect windows[at].start == windows[at - 1].start + plan.window_length
  }

  for window in windows.filter(window => window.rows.is_empty()) {
    expect window.loads == List.filled(plan.workers, 0) and window.duplicated_rows == 0
  }

  expect windows.filter(window => not window.rows.is_empty())
    == publish_all(Plan { ..plan, publish_empty: false }, steps)
}
