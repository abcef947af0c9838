// How a stage stops early. The thread that fails changes the mailboxes' phases, and each of the
// others fails with `Stopped` when a mailbox next refuses it.
part of heavykeys

// Stops the stage for a thread that has failed, and returns whether it should report that. Just the
// first does, since the other threads' failures follow from it, and could hide it.
fn stop_for_failure(plan: Plan, thread: Int) -> Bool {
  is_from_feed = thread < first_worker(plan) and not tasks.is_canceled()
  if not is_from_feed { return stop_at_once(plan.threads()) }

  // A later feed mustn't shut anything, since the first may be waiting for its last windows.
  if not record_failure() { return false }
  wait_for_closed_windows(plan, thread)
  _ = stop_at_once(plan.threads())
  true
}

// The stage has no lock of its own, so one mailbox's lock decides which thread failed first. This
// one is a sender's in every plan. Nothing is sent to it, so winding it down stops no thread.
const referee = 0

// Returns true to just the first thread that calls it. A thread calls this before it stops any
// other, so one that fails only because it was stopped is never the first.
fn record_failure() -> Bool { Mailboxes.stop(referee, :winding_down) }

// Stops the other feeds, and waits until the windows that all had closed have been published, or
// the stage is stopped. Reporting a failure any sooner would have the caller cancel `publish`.
fn wait_for_closed_windows(plan: Plan, thread: Int) {
  // A sender may have told only some workers of a window. That one can't close now.
  var closed = last_window
  for worker in first_worker(plan)..first_merger(plan) {
    _ = Mailboxes.stop(worker, :winding_down)
    closed = min(closed, Mailboxes.closed_by_feeds(worker))
  }

  // After those windows, the publisher fails with `Stopped`, and shuts every mailbox.
  _ = Mailboxes.stop(publisher(plan), :ending_after(closed))
  _ = Mailboxes.address_of(thread).has_mail.wait_until(forever, () => Mailboxes.is_shut(thread))
}

// Shuts every mailbox, and returns whether this was the first failure. A later one shuts them all
// too, since the first may be a feed's that's still waiting, or a limit may have ended it partway.
fn stop_at_once(threads: Int) -> Bool {
  is_first = record_failure()
  for thread in 0..threads { _ = Mailboxes.stop(thread, :shut) }
  is_first
}

// A thread holds this until its work is done. If a panic or a limit ends just that thread, as in
// `tasks.isolated`, no `catch` runs, and the others would wait for it forever.
unique type Duty { threads: Int } cleanup stop_at_once(threads)

// A thread hears of a stop whenever it sends or collects. This is for work that does neither.
// It yields, since a cancel only arrives at a wait, and a run of empty windows may have no other.
fn fail_if_stopped(thread: Int) fails Stopped {
  if not tasks.yield_now() or Mailboxes.is_shut(thread) { fail Stopped {} }
}

// What a mailbox still lets through. Once it has stopped running, it can only go on to be shut.
type Phase =
  | running
  // A worker's hears only from the senders whose feeds have returned.
  | winding_down
  // The publisher's delivers nothing after this window.
  | ending_after(Int)
  | shut

fn Mailbox.hears(self, source: Size) -> Bool {
  match @phase {
    :running | :ending_after(_) => true
    :winding_down => @returned.has(source)
    :shut => false
  }
}

fn Mailbox.delivers(self) -> Bool {
  match @phase {
    :running | :winding_down => true
    :ending_after(window) => @inbox.delivered_through < window
    :shut => false
  }
}
