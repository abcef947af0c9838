// How the threads reach each other. Each has a mailbox with a lock of its own.
part of heavykeys

// Provide this with `mailboxes(plan)`, around the call that starts the threads.
pub port Mailboxes {
  // In each operation, `thread` picks the mailbox from the list.
  internal occupy(thread: Int) -> Plan
  internal address_of(thread: Int) -> Address
  internal offer(thread: Int, take parcel: Parcel<Contents>) -> Parcel<Contents>? fails Stopped

  // The callers of these two wake the threads that wait, once the lock is free. Those would
  // otherwise spin on it while its holder waited for a core. `mark` says whether a window closed.
  internal mark(thread: Int, source: Size, through: Int) -> Bool fails Stopped
  internal collect(thread: Int) -> Delivery<Contents>? fails Stopped

  // A worker's batches go back to the senders through its own mailbox.
  internal give_back(thread: Int, take batch: Batch)
  internal take_spare(thread: Int, heavy_key: Int?) -> Batch?

  // Tells a worker's mailbox that a sender's feed has returned, and which windows had ended by its
  // latest time. `ended_through` gives the most that any sender has said.
  internal note_returned(thread: Int, source: Size, ended_through: Int) fails Stopped
  internal ended_through(thread: Int) -> Int

  // Makes `offer` and `mark` fail from now on, except for senders whose feeds have returned.
  // Returns false if the mailbox was already winding down or shut.
  internal wind_down(thread: Int) -> Bool
  internal closed_by_feeds(thread: Int) -> Int

  // Makes `collect` fail once the windows up to `through` have been delivered.
  internal stop_after(thread: Int, through: Int)

  // Makes `offer`, `mark` and `collect` fail from now on. It returns what `wind_down` would.
  internal shut(thread: Int) -> Bool
  internal is_shut(thread: Int) -> Bool
}

pub locked type Mailbox {
  plan: Plan,
  inbox: Inbox<Contents>,
  address: Address,
  spares: Spares = Spares.new(),
  last_ended: Int = no_window,
  is_occupied: Bool = false,
  returned: Set<Int> = Set(),
  last_wanted: Int = last_window,
  phase: Phase = :running,
}

type Phase = running | winding_down | shut

fn Mailbox.hears(self, source: Size) -> Bool {
  match @phase {
    :running => true
    :winding_down => @returned.has(source)
    :shut => false
  }
}

type Contents = readings(Batch) | partial(Report) | whole(Merged)

// What a thread needs in order to wait on a mailbox.
data Address { thread: Int, has_mail: tasks.Notify, has_room: tasks.Notify }

// Returns the number to reach this mailbox by. A `feed` brings the mailboxes from where it's
// written, and if those are another stage's, that number would take its readings there.
fn Address.checked_thread(self) -> Int {
  if Mailboxes.address_of(@thread) != self {
    panic("write `feed` inside the same `with Mailboxes` that its stage runs in")
  }

  @thread
}

// Returns the mailboxes for one run of a stage.
pub fn mailboxes(plan: Plan) -> List<Mailbox> uses tasks {
  var all = List<Mailbox>()
  layers = [plan.senders, plan.workers, plan.mergers, 1]
  for layer, threads in layers {
    sources = if layer == 0 { 0 } else { layers[layer - 1] }

    // Only senders have a grace. Workers and mergers send their windows in order.
    kept_open = if layer == 1 { grace_windows(plan) } else { 0 }
    for _ in 0..threads {
      all.push(Mailbox {
        plan,
        inbox: Inbox.new(sources, queue_limit(plan, sources), plan.max_open_windows, kept_open),
        address: Address {
          thread: all.size,
          has_mail: tasks.Notify.new(),
          has_room: tasks.Notify.new(),
        },
      })
    }
  }

  all
}

pub Mailbox is Mailboxes {
  fn occupy(edit self, thread: Int) -> Plan {
    // Two threads in one role would count readings twice, or each see half of a window.
    if thread != @address.thread { panic("a thread's number must be below plan.threads()") }
    if @is_occupied {
      panic("each thread can run once, so make new mailboxes for each run")
    }

    @is_occupied = true
    @plan
  }

  fn address_of(self, _thread: Int) -> Address { @address }

  fn offer(edit self, _thread: Int, take parcel: Parcel<Contents>) -> Parcel<Contents>?
      fails Stopped uses tasks {
    if not @hears(parcel.source) { fail Stopped {} }
    refused = @inbox.offer(parcel)
    if refused is not none or @inbox.is_worth_collecting() { @address.has_mail.wake_all() }
    refused
  }

  fn mark(edit self, _thread: Int, source: Size, through: Int) -> Bool fails Stopped {
    if not @hears(source) { fail Stopped {} }
    closed_before = @inbox.closed_through
    @inbox.mark(source, through)
    @inbox.closed_through > closed_before
  }

  fn collect(edit self, _thread: Int) -> Delivery<Contents>? fails Stopped {
    if @phase is :shut or @inbox.delivered_through >= @last_wanted { fail Stopped {} }
    @inbox.collect()
  }

  fn give_back(edit self, _thread: Int, take batch: Batch) { @spares.put(batch) }

  fn take_spare(edit self, _thread: Int, heavy_key: Int?) -> Batch? { @spares.take_for(heavy_key) }

  fn note_returned(edit self, _thread: Int, source: Size, ended_through: Int) fails Stopped {
    if not @hears(source) { fail Stopped {} }
    @returned.add(source)
    @last_ended = max(@last_ended, ended_through)
  }

  fn ended_through(self, _thread: Int) -> Int { @last_ended }

  fn wind_down(edit self, _thread: Int) -> Bool uses tasks {
    if @phase is not :running { return false }
    @phase = :winding_down
    @address.has_room.wake_all()
    true
  }

  fn closed_by_feeds(self, _thread: Int) -> Int { @inbox.closed_without(@returned) }

  fn stop_after(edit self, _thread: Int, through: Int) uses tasks {
    @last_wanted = through
    @address.has_mail.wake_all()
  }

  fn shut(edit self, _thread: Int) -> Bool uses tasks {
    @address.has_mail.wake_all()
    @address.has_room.wake_all()
    replace(edit @phase, :shut) is :running
  }

  fn is_shut(self, _thread: Int) -> Bool { @phase is :shut }
}

// Stops all of a stage's threads. Of those that call this or `wind_down`, just the first gets true.
// Each of them shuts every mailbox, since a limit may have stopped the first one partway.
fn shut_all(threads: Int) -> Bool {
  is_first = Mailboxes.shut(0)
  for thread in 1..threads { _ = Mailboxes.shut(thread) }
  is_first
}

// Stops the other feeds, and waits until the windows that all had closed have been published, or
// the stage is stopped. Reporting a failure any sooner would have the caller cancel `publish`.
fn wind_down(plan: Plan, thread: Int) -> Bool {
  if not Mailboxes.wind_down(0) { return false }

  // A sender may have told only some workers of a window. That one can't close now.
  var closed = last_window
  for worker in first_worker(plan)..first_merger(plan) {
    _ = Mailboxes.wind_down(worker)
    closed = min(closed, Mailboxes.closed_by_feeds(worker))
  }

  // The publisher then fails with `Stopped`, and shuts every mailbox as any thread would.
  Mailboxes.stop_after(publisher(plan), closed)
  _ = Mailboxes.address_of(thread).has_mail.wait_until(forever, () => Mailboxes.is_shut(thread))
  _ = shut_all(plan.threads())
  true
}

// A thread holds this until its work is done. If a panic or a limit ends just that thread, as in
// `tasks.isolated`, no `catch` runs, and the others would wait for it forever.
unique type Duty { threads: Int } cleanup shut_all(threads)

// A thread hears of a stop whenever it sends or collects. This is for work that does neither.
// It yields, since a cancel only arrives at a wait, and a run of empty windows may have no other.
fn fail_if_stopped(thread: Int) fails Stopped {
  if not tasks.yield_now() or Mailboxes.is_shut(thread) { fail Stopped {} }
}

// Passes each of a thread's deliveries to `handle`, until the last window has closed.
fn receive_all<E>(thread: Int, handle: fn(take Delivery<Contents>) fails E) fails E | Stopped {
  address = Mailboxes.address_of(thread)
  loop {
    outcome = address.has_mail.wait_for_item(() => Mailboxes.collect(thread))
    :ok(delivery) = take outcome else fail Stopped {}
    address.has_room.wake_all()
    is_last = delivery.closed_through == last_window
    handle(delivery)
    if is_last { return }
  }
}
