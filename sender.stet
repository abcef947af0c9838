// What a caller's `feed` puts its readings into.
part of heavykeys

// A sender's latest time is the greatest that it has taken or been advanced to. It closes a window
// once that's the plan's `grace` past the window's end, and until then takes its readings in any
// order.
pub unique type Sender {
  // Which of the plan's senders this is, from 0.
  pub readonly index: Size,
  window_length: Positive,
  grace: Time,
  max_jump: Positive?,
  // The code needs only the two windows that follow from this, so it needn't look for the greatest
  // time in each block of readings.
  latest: ProofOnly<Int> = proof_only(0),
  window: Int = 0,
  oldest_open: Int = 0,
  // Until it has taken a reading or been advanced, `window` says nothing about what the time is.
  knows_time: Bool = false,
  // This has the readings of `window`. Those of earlier ones gather in `stragglers`, so that they
  // too can be sent in large batches.
  router: Router,
  stragglers: List<Reading> = [],
  outlet: Outlet,
}
  claim @router.has_room()
  claim @latest >= 0 and @window == @latest / @window_length
  claim @oldest_open == max(@latest - @grace, 0) / @window_length
  // Each batch went to its keys' home, or to a worker that its heavy key may be spread over.
  claim every sent in @outlet.sent { is_allowed(sent, @router.plan) }

// A reading was refused, because its sender had already closed its window. `position` is its place
// in the slice that was given to `add_all`.
pub data Late { time: Time, position: Size }

Late is Shown {
  fn text(self) -> Text {
    "a reading for time {@time} came after its window had closed"
  }
}

// A reading was refused, because its window is more than the plan's `max_jump` after its sender's.
// `position` is its place in the slice that was given to `add_all`.
pub data TooEarly { time: Time, position: Size }

TooEarly is Shown {
  fn text(self) -> Text {
    "a reading for time {@time} was more than max_jump windows ahead of its sender"
  }
}

// Counts one reading. `add_all` is several times faster.
pub fn Sender.add(edit self, reading: Reading) fails Late | TooEarly | Stopped
    uses Mailboxes, tasks {
  // A bad clock can't move the sender far, and a reading that's too early leaves no trace.
  claim if old @knows_time and (old @max_jump) is some(limit) { @window <= old @window + limit }
  claim if fails TooEarly(_) { identical(self, old self) }

  @add_all([reading])
}

// Counts the readings in order, and waits whenever the workers can't keep up. If one is late or too
// early, those before it have been counted and the rest haven't, and the sender can still be used.
pub fn Sender.add_all(edit self, readings: [Reading]) fails Late | TooEarly | Stopped
    uses Mailboxes, tasks {
  // Each reading is taken once, for its own window, and one is late only if that has closed.
  claim if succeeds { has_taken(self, old self, readings) }
  claim if fails Late(late) {
    late.position < readings.size
      and has_taken(self, old self, readings[..late.position])
      and late.time == readings[late.position].time
      and @has_closed(late.time / @window_length)
  }

  claim if fails TooEarly(early) {
    early.position < readings.size
      and has_taken(self, old self, readings[..early.position])
      and early.time == readings[early.position].time
      and jumps_too_far(old self, readings, early.position)
  }

  // So a reading that's within the grace never is.
  claim if fails Late(late) { late.time < @latest - @grace }

  // It moves on only for the readings that it takes, and by no more than `max_jump` for each.
  claim if succeeds { has_followed(self, old self, readings) }
  claim if fails Late(late) {
    has_followed(self, old self, readings.first_items(late.position))
  }

  claim if fails TooEarly(early) {
    has_followed(self, old self, readings.first_items(early.position))
      and if early.position == 0 { identical(self, old self) }
  }

  claim if fails Stopped(_) and (old @knows_time or @latest != old @latest) {
    any reached in 0..=readings.size { has_followed(self, old self, readings[..reached]) }
  }

  claim @outlet.is_broken == (old @outlet.is_broken or fails Stopped)

  var position = 0
  spec var reached = 0
  while position < readings.size {
    // Each pass moves on to a reading's time, and takes those that don't move it any further.
    invariant 0 <= position <= readings.size and has_taken(self, old self, readings[..position])

    // A pass may move on to a reading's window, and leave the reading itself to the next pass.
    invariant position <= reached <= min(position + 1, readings.size)
    invariant has_followed(self, old self, readings[..reached])

    time = readings[position].time
    if time < @open_from() { fail Late { time, position } }
    if @is_too_early(time) { fail TooEarly { time, position } }
    @advance_to(time)
    count = @take_some(readings[position..])
    spec routed = readings[position..][..count]

    // With this pass, the readings that have been taken reach to the new position.
    prove readings[..position + count] == readings[..position] + routed
    spec reached = position + max(count, 1)
    position += count
    @send_batches(@window)
  }
}

// Takes readings from the front, as long as they don't move the sender on, and returns how many.
inline fn Sender.take_some(edit self, readings: [Reading]) -> Size {
  require not readings.is_empty()

  spec until_review = (old @router).until_review()

  claim if succeeds {
    result <= readings.size and has_taken(self, old self, readings[..result])
  }

  // What's heavy is decided again after each run of `review_every` readings.
  claim if succeeds {
    result <= until_review
      and @router.until_review()
        == if result < until_review { until_review - result } else { @router.plan.review_every }
  }

  claim @outlet.is_broken == (old @outlet.is_broken or fails)

  before_review = readings.first_items(@router.until_review())
  count = if readings[0].time < @window_start() {
    @hold_stragglers(before_review)
  } else {
    @router.route(before_review, @window_start(), @span())
  }

  @router.observe(readings[..count])
  is_review_due = @router.until_review() == 0
  if is_review_due or @straggler_room() == 0 { @send_stragglers() }
  if is_review_due { @router.review() }
  count
}

// Holds back the stragglers at the front of the readings, and returns how many.
fn Sender.hold_stragglers(edit self, readings: [Reading]) -> Size {
  most = readings.first_items(@straggler_room())
  count =
    most.find_where(reading => not @open_from() <= reading.time < @window_start()) else most.size
  @stragglers.extend(most[..count])
  count
}

// A sender holds back no more stragglers than would fill a batch for each worker.
fn Sender.straggler_room(self) -> Int {
  @router.plan.batch_size.saturating_mul(@router.plan.workers) - @stragglers.size
}

// Closes the windows that a reading of this time would, which are those that ended `grace` or more
// before it. A window waits for every sender, so one that has no readings for a while has to call
// this as time passes. `max_jump` doesn't limit it, so it's also how a feed gets past a long
// silence.
pub fn Sender.advance_to(edit self, time: Time) fails Stopped uses Mailboxes, tasks {
  claim if succeeds {
    has_taken(self, old self, []) and @latest == max(old @latest, time)
  }

  claim if fails { @latest == old @latest }
  claim @knows_time and @outlet.is_broken == (old @outlet.is_broken or fails)

  @knows_time = true
  if time - @window_start() >= @span() {
    window = time / @window_length
    oldest_open = max(time - @grace, 0) / @window_length
    if window > @window { @send_waiting() }
    if oldest_open > @oldest_open { @send_stragglers() }
    @outlet.mark(oldest_open - 1)
    @window = window
    @oldest_open = oldest_open
  }

  @latest = proof_only(max(@latest, time))
}

// Returns the keys that this sender is spreading now, in order.
pub fn Sender.heavy_keys(self) -> List<Int> { @router.heavy_keys() }

fn Sender.window_start(self) -> Time { @window * @window_length }

fn Sender.open_from(self) -> Time { @oldest_open * @window_length }

// How long it is from `window_start` until that window ends or the oldest one closes.
fn Sender.span(self) -> Int {
  @window_length + min(@grace - (@window_start() - @open_from()), 0)
}

fn Sender.is_too_early(self, time: Time) -> Bool {
  @knows_time and @max_jump is some(limit) and time / @window_length - @window > limit
}

// Closes every window.
fn Sender.finish(take self) {
  var sender = self
  sender.send_waiting()
  sender.send_stragglers()
  prove sender.has_sent_all() and sender.stragglers.is_empty()
  var outlet = take sender.outlet
  outlet.mark(last_window)
}

// The router has one window's readings at a time, so it's emptied before and after each of theirs.
fn Sender.send_stragglers(edit self) {
  claim @outlet.is_broken == (old @outlet.is_broken or fails)

  if @stragglers.is_empty() { return }
  @send_waiting()
  length = @window_length
  @stragglers.sort_by_int(reading => reading.time / length)
  var at = 0
  while at < @stragglers.size {
    window = @stragglers[at].time / length
    at += @router.route(@stragglers[at..], window * length, length)
    if at == @stragglers.size or @stragglers[at].time / length != window { @router.flush() }
    @send_batches(window)
  }

  @stragglers.clear()
}

// Sends all that the router has.
fn Sender.send_waiting(edit self) {
  claim if succeeds { has_taken(self, old self, []) and @has_sent_all() }
  claim @outlet.is_broken == (old @outlet.is_broken or fails)

  @router.flush()
  @send_batches(@window)
}

fn Sender.send_batches(edit self, window: Int) {
  claim if succeeds {
    has_taken(self, old self, []) and if (old @router).is_flushed() { @has_sent_all() }
  }

  claim @outlet.is_broken == (old @outlet.is_broken or fails)

  // A worker keeps each batch that it has counted, so a sender has to ask for one back for each.
  claim if succeeds { Mailboxes.take_spare.calls.size == Outlet.send.calls.size }

  while take @router.next_shipment() is some(shipment) {
    invariant @router.has_room() and @router.is_flushed() == (old @router).is_flushed()
    invariant every sent in @outlet.sent { is_allowed(sent, @router.plan) }

    heavy_key = shipment.batch.heavy_key
    @outlet.send(shipment.worker, window, :readings(take shipment.batch))

    // Trading one for one keeps a worker's batches to the most that it has had at once.
    thread = @outlet.targets[shipment.worker].thread
    if take Mailboxes.take_spare(thread, heavy_key) is some(spare) { @router.spares.put(spare) }
  }
}
