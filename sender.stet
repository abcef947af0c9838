// What a caller's `feed` puts its readings into.
part of heavykeys

// A sender has one window open at a time. Its readings can come in any order within that window,
// and the first one from a later window closes it.
pub unique type Sender {
  // Which of the plan's senders this is, from 0.
  pub readonly index: Size,
  window_length: Positive,
  max_jump: Positive?,
  window: Int = 0,
  // Until it has taken a reading or been advanced, `window` says nothing about what the time is.
  knows_time: Bool = false,
  router: Router,
  outlet: Outlet,
}
  claim @router.has_room() and @window >= 0
  // Each batch went to its keys' home, or to a worker that its heavy key may be spread over.
  claim every sent in @outlet.sent { is_allowed(sent, @router.plan) }

// A reading was refused, because its sender had already moved on to a later window. `position` is
// its place in the slice that was given to `add_all`.
pub data Late { time: Time, position: Size }

Late is Shown {
  fn text(self) -> Text {
    "a reading for time {@time} came after its window had closed"
  }
}

// A reading was refused, because its window is more than the plan's `max_jump` after its sender's.
// `position` is its place in the slice that was given to `add_all`.
pub data TooEarly { time: Time, position: Size }

TooEarly is Shown {
  fn text(self) -> Text {
    "a reading for time {@time} was more than max_jump windows ahead of its sender"
  }
}

// Counts one reading. `add_all` is several times faster.
pub fn Sender.add(edit self, reading: Reading) fails Late | TooEarly | Stopped
    uses Mailboxes, tasks {
  // A bad clock can't move the sender far, and a reading that's too early leaves no trace.
  claim if old @knows_time and (old @max_jump) is some(limit) { @window <= old @window + limit }
  claim if fails TooEarly(_) { identical(self, old self) }

  @add_all([reading])
}

// Counts the readings in order, and waits whenever the workers can't keep up. If one is late or too
// early, those before it have been counted and the rest haven't, and the sender can still be used.
pub fn Sender.add_all(edit self, readings: [Reading]) fails Late | TooEarly | Stopped
    uses Mailboxes, tasks {
  // Each reading is taken once, for its own window, and one is late only if that has closed.
  claim if succeeds { has_taken(self, old self, readings) }
  claim if fails Late(late) {
    late.position < readings.size
      and has_taken(self, old self, readings[..late.position])
      and late.time == readings[late.position].time
      and late.time / @window_length < @window
  }

  claim if fails TooEarly(early) {
    early.position < readings.size
      and has_taken(self, old self, readings[..early.position])
      and early.time == readings[early.position].time
      and jumps_too_far(old self, readings, early.position)
  }

  // It moves on only for the readings that it takes, and by no more than `max_jump` for each.
  claim if succeeds { has_followed(self, old self, readings) }
  claim if fails Late(late) {
    has_followed(self, old self, readings.first_items(late.position))
  }

  claim if fails TooEarly(early) {
    has_followed(self, old self, readings.first_items(early.position))
      and if early.position == 0 { identical(self, old self) }
  }

  claim if fails Stopped(_) and (old @knows_time or @window != old @window) {
    any reached in 0..=readings.size { has_followed(self, old self, readings[..reached]) }
  }

  claim @outlet.is_broken == (old @outlet.is_broken or fails Stopped)

  var position = 0
  spec var reached = 0
  while position < readings.size {
    // Each pass takes readings of just one window, after moving on to it.
    invariant 0 <= position <= readings.size and has_taken(self, old self, readings[..position])

    // A pass may move on to a reading's window, and leave the reading itself to the next pass.
    invariant position <= reached <= min(position + 1, readings.size)
    invariant has_followed(self, old self, readings[..reached])

    time = readings[position].time
    if time < @window_start() { fail Late { time, position } }
    if @is_too_early(time) { fail TooEarly { time, position } }
    @advance_to(time)
    count = @take_some(readings[position..])
    spec routed = readings[position..][..count]

    // With this pass, the readings that have been taken reach to the new position.
    prove readings[..position + count] == readings[..position] + routed
    spec reached = position + max(count, 1)
    position += count
    @send_batches()
  }
}

// Takes readings from the front, as long as they don't move the sender on, and returns how many.
inline fn Sender.take_some(edit self, readings: [Reading]) -> Size {
  claim result <= readings.size and has_taken(self, old self, readings[..result])
  claim reading.are_within(readings[..result], @window_start(), @window_length)

  // What's heavy is decided again after each run of `review_every` readings.
  claim result <= (old @router).until_review()
  claim @router.until_review()
    == if result < (old @router).until_review() {
      (old @router).until_review() - result
    } else {
      @router.plan.review_every
    }

  before_review = readings.first_items(@router.until_review())
  count = @router.route(before_review, @window_start(), @window_length)
  proof all_in_one_window(readings[..count], @window_length, @window)
  @router.observe(readings[..count])
  if @router.until_review() == 0 { @router.review() }
  count
}

// Closes this sender's windows before the one that `time` is in, if they're still open. A window
// waits for every sender, so one that has no readings for a while has to call this as time passes.
// `max_jump` doesn't limit it, so it's also how a feed gets past a long silence.
pub fn Sender.advance_to(edit self, time: Time) fails Stopped uses Mailboxes, tasks {
  claim if succeeds {
    has_taken(self, old self, []) and @window == max(old @window, time / @window_length)
  }

  claim if fails { @window == old @window }
  claim @knows_time and @outlet.is_broken == (old @outlet.is_broken or fails)

  @knows_time = true
  if time - @window_start() < @window_length { return }
  window = time / @window_length
  @close_through(window - 1)
  @window = window
}

// Returns the keys that this sender is spreading now, in order.
pub fn Sender.heavy_keys(self) -> List<Int> { @router.heavy_keys() }

fn Sender.window_start(self) -> Time { @window * @window_length }

fn Sender.is_too_early(self, time: Time) -> Bool {
  @knows_time and @max_jump is some(limit) and time / @window_length - @window > limit
}

fn Sender.close_through(edit self, window: Int) {
  claim if succeeds { has_taken(self, old self, []) and @has_sent_all() }
  claim @outlet.is_broken == (old @outlet.is_broken or fails)

  @router.flush()
  @send_batches()
  @outlet.mark(window)
}

fn Sender.send_batches(edit self) {
  claim if succeeds {
    has_taken(self, old self, []) and if (old @router).is_flushed() { @has_sent_all() }
  }

  claim @outlet.is_broken == (old @outlet.is_broken or fails)

  // A worker keeps each batch that it has counted, so a sender has to ask for one back for each.
  claim if succeeds { Mailboxes.take_spare.calls.size == Outlet.send.calls.size }

  while take @router.next_shipment() is some(shipment) {
    invariant @router.has_room() and @router.is_flushed() == (old @router).is_flushed()
    invariant every sent in @outlet.sent { is_allowed(sent, @router.plan) }

    heavy_key = shipment.batch.heavy_key
    @outlet.send(shipment.worker, @window, :readings(take shipment.batch))

    // Trading one for one keeps a worker's batches to the most that it has had at once.
    thread = @outlet.targets[shipment.worker].thread
    if take Mailboxes.take_spare(thread, heavy_key) is some(spare) { @router.spares.put(spare) }
  }
}
