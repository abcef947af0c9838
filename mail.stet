// How the threads reach each other. Each has a mailbox with a lock of its own.
part of heavykeys

// Provide this with `mailboxes(plan)`, around the call that starts the threads.
pub port Mailboxes {
  // In each operation, `thread` picks the mailbox from the list.
  internal occupy(thread: Int) -> Plan
  internal address_of(thread: Int) -> Address
  internal offer(thread: Int, take parcel: Parcel<Contents>) -> Parcel<Contents>? fails Stopped

  // The callers of these two wake the threads that wait, once the lock is free. Those would
  // otherwise spin on it while its holder waited for a core. `mark` says whether a window closed.
  internal mark(thread: Int, source: Size, through: Int) -> Bool fails Stopped
  internal collect(thread: Int) -> Delivery<Contents>? fails Stopped

  // A worker's batches go back to the senders through its own mailbox.
  internal give_back(thread: Int, take batch: Batch)
  internal take_spare(thread: Int, heavy_key: Int?) -> Batch?

  // Tells a worker's mailbox that a sender's feed has returned, and which windows had ended by its
  // latest time. `ended_through` gives the most that any sender has said.
  internal note_returned(thread: Int, source: Size, ended_through: Int) fails Stopped
  internal ended_through(thread: Int) -> Int

  // These are for stopping.stet. `stop` returns whether the mailbox was still running.
  internal stop(thread: Int, phase: Phase) -> Bool
  internal closed_by_feeds(thread: Int) -> Int
  internal is_shut(thread: Int) -> Bool
}

pub locked type Mailbox {
  plan: Plan,
  inbox: Inbox<Contents>,
  address: Address,
  spares: Spares = Spares.new(),
  is_occupied: Bool = false,
  // The senders whose feeds have returned, and the last window that had ended for any of them.
  returned: Set<Int> = Set(),
  last_ended: Int = no_window,
  phase: Phase = :running,
}

type Contents = readings(Batch) | partial(Report) | whole(Merged)

// What a thread needs in order to wait on a mailbox.
data Address { thread: Int, has_mail: tasks.Notify, has_room: tasks.Notify }

// Returns the number to reach this mailbox by. A `feed` brings the mailboxes from where it's
// written, and if those are another stage's, that number would take its readings there.
fn Address.checked_thread(self) -> Int {
  if Mailboxes.address_of(@thread) != self {
    panic("write `feed` inside the same `with Mailboxes` that its stage runs in")
  }

  @thread
}

// Returns the mailboxes for one run of a stage.
pub fn mailboxes(plan: Plan) -> List<Mailbox> uses tasks {
  var all = List<Mailbox>()
  layers = [plan.senders, plan.workers, plan.mergers, 1]
  for layer, threads in layers {
    sources = if layer == 0 { 0 } else { layers[layer - 1] }

    // Only senders have a grace. Workers and mergers send their windows in order.
    kept_open = if layer == 1 { grace_windows(plan) } else { 0 }
    for _ in 0..threads {
      all.push(Mailbox {
        plan,
        inbox: Inbox.new(sources, queue_limit(plan, sources), plan.max_open_windows, kept_open),
        address: Address {
          thread: all.size,
          has_mail: tasks.Notify.new(),
          has_room: tasks.Notify.new(),
        },
      })
    }
  }

  all
}

pub Mailbox is Mailboxes {
  fn occupy(edit self, thread: Int) -> Plan {
    // Two threads in one role would count readings twice, or each see half of a window.
    if thread != @address.thread { panic("a thread's number must be below plan.threads()") }
    if @is_occupied {
      panic("each thread can run once, so make new mailboxes for each run")
    }

    @is_occupied = true
    @plan
  }

  fn address_of(self, _thread: Int) -> Address { @address }

  fn offer(edit self, _thread: Int, take parcel: Parcel<Contents>) -> Parcel<Contents>?
      fails Stopped uses tasks {
    if not @hears(parcel.source) { fail Stopped {} }
    refused = @inbox.offer(parcel)
    if refused is not none or @inbox.is_worth_collecting() { @address.has_mail.wake_all() }
    refused
  }

  fn mark(edit self, _thread: Int, source: Size, through: Int) -> Bool fails Stopped {
    if not @hears(source) { fail Stopped {} }
    closed_before = @inbox.closed_through
    @inbox.mark(source, through)
    @inbox.closed_through > closed_before
  }

  fn collect(edit self, _thread: Int) -> Delivery<Contents>? fails Stopped {
    if not @delivers() { fail Stopped {} }
    @inbox.collect()
  }

  fn give_back(edit self, _thread: Int, take batch: Batch) { @spares.put(batch) }

  fn take_spare(edit self, _thread: Int, heavy_key: Int?) -> Batch? { @spares.take_for(heavy_key) }

  fn note_returned(edit self, _thread: Int, source: Size, ended_through: Int) fails Stopped {
    if not @hears(source) { fail Stopped {} }
    @returned.add(source)
    @last_ended = max(@last_ended, ended_through)
  }

  fn ended_through(self, _thread: Int) -> Int { @last_ended }

  fn stop(edit self, _thread: Int, phase: Phase) -> Bool uses tasks {
    was_running = @phase is :running
    if was_running or phase is :shut { @phase = phase }
    @address.has_mail.wake_all()
    @address.has_room.wake_all()
    was_running
  }

  fn closed_by_feeds(self, _thread: Int) -> Int { @inbox.closed_without(@returned) }

  fn is_shut(self, _thread: Int) -> Bool { @phase is :shut }
}

// Passes each of a thread's deliveries to `handle`, until the last window has closed.
fn receive_all<E>(thread: Int, handle: fn(take Delivery<Contents>) fails E) fails E | Stopped {
  address = Mailboxes.address_of(thread)
  loop {
    outcome = address.has_mail.wait_for_item(() => Mailboxes.collect(thread))
    :ok(delivery) = take outcome else fail Stopped {}
    address.has_room.wake_all()
    is_last = delivery.closed_through == last_window
    handle(delivery)
    if is_last { return }
  }
}
