// With `publish_empty`, just the plain rules' empty windows come out, each as soon as it closes,
// and the other windows don't change.
import heavykeys { Late, Mailboxes, Plan, Reading, Sender, TooEarly, Window, mailboxes }
import tasks
import ./harness { Few, Published, Shape, Shelf, plain_totals, published_totals, run }
import ./plain_rules { PlainSender, Windows, with_gaps_filled }

with Published = Shelf.new()

const senders = 2

type Grace = Int where 0 <= it <= 8
type Pause = Int where 0 <= it <= 6

// A reading is `delay` behind the step's time. A sender ignores its steps after a `finish`.
type Action = add(Grace, Few) | advance | finish

data Step { is_second: Bool, pause: Pause, action: Action }
data Setup { shape: Shape, grace: Grace, max_jump: Few? }

fn Step.sender(self) -> Int {
  if @is_second { 1 } else { 0 }
}

fn time_of(steps: [Step], at: Int) -> Int { steps[..at + 1].sum(step => Int(step.pause)) }

fn reading_at(time: Int, delay: Int, key: Int) -> Reading {
  Reading { time: max(time - delay, 0), key, value: time }
}

fn Setup.plan(self) -> Plan {
  Plan { ..@shape.plan(senders), max_jump: @max_jump, grace: @grace, publish_empty: true }
}

// Takes this sender's steps, skipping the readings that are refused. It calls `before` for each
// step of either sender, until it has finished.
fn take_steps(edit sender: Sender, steps: [Step], before: fn(Int)) {
  for at, step in steps {
    before(at)
    if step.sender() != sender.index { continue }
    time = time_of(steps, at)
    match step.action {
      :add(delay, key) => sender.add(reading_at(time, delay, key)) catch Late(_) | TooEarly(_) {}
      :advance => sender.advance_to(time)
      :finish => return
    }
  }
}

// What should have been published after these steps.
fn plain_published(plan: Plan, steps: [Step], have_all_returned: Bool) -> Windows {
  var models = List.filled(senders, PlainSender { plan })
  for at, step in steps {
    edit model = models[step.sender()]
    if model.has_returned { continue }
    time = time_of(steps, at)
    match step.action {
      :add(delay, key) => model.add(reading_at(time, delay, key))
      :advance => model.advance_to(time)
      :finish => model.has_returned = true
    }
  }

  counted = plain_totals(plan.window_length, models.flat_map(model => model.taken))
  latest = models.map(model => model.latest else 0).max() else 0
  with_gaps_filled(plan, counted, latest)
    .filter(((start, _)) => have_all_returned or models.all(model => model.has_closed(start)))
}

test "after each step of either sender, just the plain rules' windows have been published" (
  setup: Setup,
  steps: List<Step>,
) {
  // The steps are an hour apart, and would fall out of order if one sender waited for the other.
  plan = Plan { ..setup.plan(), max_open_windows: Int.max_value() }
  with Mailboxes = mailboxes(plan) {
    simulate(only: [], () => run(plan, (edit sender) => {
      take_steps(edit sender, steps, at => {
        _ = tasks.sleep(30m)
        expect published_totals() == plain_published(plan, steps[..at], false)
        _ = tasks.sleep(30m)
      })
    }))
  }

  expect published_totals() == plain_published(plan, steps, true)
}

fn publish_all(plan: Plan, steps: [Step]) -> List<Window> {
  with Published = Shelf.new(), Mailboxes = mailboxes(plan) {
    run(plan, (edit sender) => take_steps(edit sender, steps, _ => {}))
    Published.all()
  }
}

test "however the threads are timed, there are no gaps, and the other windows are as without it" (
  setup: Setup,
  steps: List<Step>,
) {
  plan = setup.plan()
  windows = simulate(only: [], () => publish_all(plan, steps))
  expect windows.map(window => (Int(window.start), window.rows))
    == plain_published(plan, steps, true)

  for at in 1..windows.size {
    expect windows[at].start == windows[at - 1].start + plan.window_length
  }

  for window in windows.filter(window => window.rows.is_empty()) {
    expect window.loads == List.filled(plan.workers, 0) and window.duplicated_rows == 0
  }

  expect windows.filter(window => not window.rows.is_empty())
    == publish_all(Plan { ..plan, publish_empty: false }, steps)
}
