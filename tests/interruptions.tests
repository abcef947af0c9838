// After a cancel, a time limit, a panic or a failure to publish, the caller is told, and what was
// published is complete.
import cores
import heavykeys { Mailboxes, Plan, Row, Stopped, Time, mailboxes, run_thread }
import sim
import tasks
import ./harness {
  Broken, Published, Shelf, UpToFour, plain_totals, published_totals, run, run_with,
}
import ./tight_stage { complete_windows, plan, readings }

with Published = Shelf.new(), Mailboxes = mailboxes(plan)

test "a failure to publish stops the stage, even if it's caught on its own thread" {
  simulate(only: [], () => cores.each(plan.threads(), thread => {
    run_thread(
      thread,
      (edit sender) => sender.add_all(readings),
      window => {
        if window.start == 2 { fail Broken {} }
        Published.put(window)
      },
    ) catch Broken(_) {}
  }))

  expect complete_windows() == 1
}

test "a deadline is reported, even if the feed takes it for the end of its input" {
  limit = 10ms * each(0..8) + 5ms
  expect simulate(only: [], () => tasks.limit_waits(limit, () => run(plan, (edit sender) => {
    for reading in readings {
      if tasks.sleep(10ms) is not :woke { return }
      sender.add(reading)
    }
  }))) fails Stopped {}

  expect complete_windows() < 4
}

test "a canceled sender doesn't close its window" {
  expect cores.each(plan.threads(), thread => {
    _ = tasks.limit_waits(
      if thread == 1 { 1s } else { 1h },
      () => run_thread(thread, (edit sender) => {
        sender.add(readings[0])
        if sender.index == 1 and tasks.sleep(2s) is :woke { sender.add(readings[1]) }
      }, Published.put),
    )
  }) fails Stopped {}

  expect Published.all() == []
}

test "a sender that gave up on a batch can't go on as if it hadn't" {
  expect run(plan, (edit sender) => {
    if sender.index == 0 {
      _ = tasks.sleep(2s)
    } else {
      // This has to wait for the other sender, since it's more than a window ahead.
      expect tasks.limit_waits(1s, () => sender.add_all(readings)) fails Stopped {}
    }
  }) fails Stopped {}

  expect Published.all().all(window => window.start == 0)
}

test "a sender that gave up on its stragglers closes no window, even if it goes on" {
  patient = Plan { ..plan, grace: 4, batch_size: each(1, 4), review_every: each(1, 3, 100) }
  with Mailboxes = mailboxes(patient) {
    expect run(patient, (edit sender) => {
      sender.advance_to(5)
      if sender.index == 1 {
        sender.add(readings[0])
        tasks.limit_waits(1s, () => {
          _ = tasks.sleep(2s)
          expect sender.add_all(readings[1..]) fails Stopped {}
        })

        for reading in readings[..6] {
          sender.add(reading) catch Stopped(_) {}
        }

        expect sender.advance_to(100) fails Stopped {}
      }
    }) fails Stopped {}
  }

  expect Published.all() == []
}

test "a batch that's dropped after a deadline has passed isn't forgotten" {
  expect run(plan, (edit sender) => {
    sender.add(readings[0])
    tasks.limit_waits(1s, () => {
      _ = tasks.sleep(2s)
      expect sender.add(readings[1]) fails Stopped {}
    })
  }) fails Stopped {}

  expect Published.all() == []
}

test "a deadline that passes while the last windows are being saved is reported" {
  roomy = Plan { window_length: 2, senders: 2 }
  with Mailboxes = mailboxes(roomy) {
    expect tasks.limit_waits(3500ms, () => {
      run_with(
        roomy,
        (edit sender) => sender.add_all(readings),
        window => {
          if tasks.sleep(1s) is :woke { Published.put(window) }
        },
      )
    }) fails Stopped {}
  }

  expect complete_windows() == 3
}

type Deadline = for_all | for_publisher

// If the feeds fail, that's half a minute before the deadline, which still stops the stage at once.
data Cause { deadline: Deadline, do_feeds_fail: Bool }

// Each window takes two minutes to publish, and the stop comes halfway through number `last`.
fn stop_while_publishing(shape: Plan, cause: Cause, last: Int, end: Time = readings.size) {
  stop = 2m * last - 1m
  cores.each(shape.threads(), thread => {
    has_deadline = cause.deadline is :for_all or thread == shape.threads() - 1
    tasks.limit_waits(
      if has_deadline { stop } else { forever },
      () => run_thread(
        thread,
        (edit sender) => {
          sender.add_all(readings)
          sender.advance_to(end)
          if cause.do_feeds_fail and tasks.sleep(stop - 30s) is :woke { fail Broken {} }
        },
        window => {
          Published.put(window)
          _ = tasks.sleep(2m)
        },
      ),
    ) catch problem {
      // The others have to stop before `cores.each` would cancel them.
      _ = tasks.sleep(1h)
      fail problem
    }
  })
}

test "a stop during any window is reported, and no later window is published" (
  cause: Cause,
  last: UpToFour,
  mergers: UpToFour,
  room: UpToFour,
) {
  shape = Plan { ..plan, mergers, queue_size: room, max_open_windows: room }
  with Mailboxes = mailboxes(shape) {
    if cause.do_feeds_fail {
      expect simulate(only: [], () => stop_while_publishing(shape, cause, last)) fails Broken {}
    } else {
      expect simulate(only: [], () => stop_while_publishing(shape, cause, last)) fails Stopped {}
    }
  }

  expect complete_windows() == last
}

test "a stop during an empty window ends a silence of any length" (cause: Cause, last: UpToFour) {
  filled = Plan { ..plan, publish_empty: true }
  end = Int.max_value()
  with Mailboxes = mailboxes(filled) {
    if cause.do_feeds_fail {
      expect simulate(
        only: [],
        () => stop_while_publishing(filled, cause, 4 + last, end),
      ) fails Broken {}
    } else {
      expect simulate(
        only: [],
        () => stop_while_publishing(filled, cause, 4 + last, end),
      ) fails Stopped {}
    }
  }

  expect published_totals()
    == plain_totals(2, readings + readings) + List.filled_by(last, at => (8 + 2 * at, List<Row>()))
}

test "a feed's panic stops the stage, even if it's contained on its own thread" {
  sim.allow_panics(1)
  cores.each(plan.threads(), thread => {
    tasks.isolated(
      () => run_thread(thread, (edit sender) => {
        if sender.index == 1 { panic("a bug in the feed") }
        sender.add_all(readings)
      }, Published.put)
    ) catch tasks.StopReport(_) {
      expect thread == 1
    }
  })

  expect Published.all() == []
}

type Mishap = failure | crash

fn Mishap.happen(self) fails Broken {
  if self is :crash { panic("a bug in the caller's code") }
  fail Broken {}
}

test "however a thread ends early, the others end too, and only that one reports it" (
  mishap: Mishap,
  is_in_feed: Bool,
  last: UpToFour,
) {
  sim.allow_panics(1)
  windows_before = last - 1
  culprit = if is_in_feed { 1 } else { plan.threads() - 1 }
  simulate(only: [], () => cores.each(plan.threads(), thread => {
    var has_reported = false
    tasks.isolated(
      () => run_thread(
        thread,
        (edit sender) => {
          for reading in readings {
            sender.add(reading)
            if thread == culprit and reading.time / 2 == windows_before { mishap.happen() }
          }
        },
        window => {
          if thread == culprit and window.start / 2 == windows_before { mishap.happen() }
          Published.put(window)
        },
      )
    ) catch _ {
      has_reported = true
    }

    expect has_reported == (thread == culprit)
  }))

  expect if is_in_feed {
    complete_windows() <= windows_before
  } else {
    complete_windows() == windows_before
  }
}

type Setback = publish_fails | publish_panics | feed_panics | feed_deadline | cancel

// Each window takes two minutes to publish. Sender 1 fails halfway through the first, and the
// setback comes halfway through the second.
fn Setback.run_thread(self, thread: Int) {
  limit = if self is :feed_deadline and thread == 0 { 3m } else { forever }
  tasks.limit_waits(
    limit,
    () => run_thread(
      thread,
      (edit sender) => {
        sender.add_all(readings)
        _ = tasks.sleep(1m)
        if thread == 1 { fail Broken {} }
        _ = tasks.sleep(2m)
        if self is :feed_panics { Mishap.crash.happen() }
        _ = tasks.sleep(1h)
      },
      window => {
        Published.put(window)
        _ = tasks.sleep(1m)
        if window.start == 2 and self is :publish_fails { Mishap.failure.happen() }
        if window.start == 2 and self is :publish_panics { Mishap.crash.happen() }
        _ = tasks.sleep(1m)
      },
    ),
  )
}

test "after a feed has failed, any other stop ends the last windows at once, and isn't reported" (
  setback: Setback,
) {
  sim.allow_panics(1)
  roomy = Plan { window_length: 2, senders: 2 }
  cancel_after = if setback is :cancel { 3m } else { 10h }
  with Mailboxes = mailboxes(roomy) {
    _ = simulate(
      only: [],
      () => tasks.race(
        () => cores.each(roomy.threads(), thread => {
          var has_reported = false
          tasks.isolated(() => setback.run_thread(thread)) catch problem {
            // A panic is reported by whatever contains it, and not by the stage.
            has_reported = problem is not tasks.StopReport(_)
          }

          expect has_reported == (thread == 1)
        }),
        () => tasks.sleep(cancel_after),
      ),
    )
  }

  expect complete_windows() == 2
}

expect "{Stopped {}}" == "the stage was stopped before it had published every window"
