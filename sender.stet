// What a caller's `feed` puts its readings into.
part of heavykeys

// A sender's latest time is the greatest that it has taken or been advanced to. It closes a window
// once that's the plan's `grace` past the window's end, and until then takes its readings in any
// order.
pub unique type Sender {
  // Which of the plan's senders this is, from 0.
  pub readonly index: Size,
  window_length: Positive,
  grace: Time,
  max_jump: Positive?,
  // The code needs only the two windows that follow from this, so it needn't look for the greatest
  // time in each block of readings.
  latest: ProofOnly<Int> = proof_only(0),
  window: Int = 0,
  oldest_open: Int = 0,
  // Until it has taken a reading or been advanced, `window` says nothing about what the time is.
  knows_time: Bool = false,
  // This has the readings of `window`. Those of earlier ones gather in `stragglers`, so that they
  // too can be sent in large batches.
  router: Router,
  stragglers: List<Reading> = [],
  outlet: Outlet,
}
  claim @router.has_room()
  claim @latest >= 0 and @window == @latest / @window_length
  claim @oldest_open == max(@latest - @grace, 0) / @window_length
  // It tells the workers of a window just when it closes that, and then has none of its readings.
  claim @outlet.is_broken or @outlet.marked_through == @oldest_open - 1
  claim every reading in @stragglers { @oldest_open <= reading.time / @window_length < @window }
  // Its open windows are never enough to make it count as ahead of itself.
  claim @outlet.grace_windows * @window_length >= @grace
  claim @oldest_open <= @window <= @oldest_open + @outlet.grace_windows
  // Stragglers don't pile up.
  claim @stragglers.size <= @router.plan.batch_size * @router.plan.workers
  // Each batch went to its keys' home, or to a worker that its heavy key may be spread over.
  claim every sent in @outlet.sent { went_to_right_worker(sent, @router.plan) }

// A reading was refused, because its sender had already closed its window. `position` is its place
// in the slice that was given to `add_all`.
pub data Late { time: Time, position: Size }

Late is Shown {
  fn text(self) -> Text {
    "a reading for time {@time} came after its window had closed"
  }
}

// A reading was refused, because its window is more than the plan's `max_jump` after its sender's.
// `position` is its place in the slice that was given to `add_all`.
pub data TooEarly { time: Time, position: Size }

TooEarly is Shown {
  fn text(self) -> Text {
    "a reading for time {@time} was more than max_jump windows ahead of its sender"
  }
}

// Counts one reading. `add_all` is several times faster.
pub fn Sender.add(edit self, reading: Reading) fails Late | TooEarly | Stopped
    uses Mailboxes, tasks {
  // A bad clock can't move the sender far, and a reading that's too early leaves no trace.
  claim if old @knows_time and (old @max_jump) is some(limit) { @window <= old @window + limit }
  claim if fails TooEarly(_) { identical(self, old self) }

  @add_all([reading])
}

// Counts the readings in order, and waits whenever the workers can't keep up. If one is late or too
// early, those before it have been counted and the rest haven't, and the sender can still be used.
pub fn Sender.add_all(edit self, readings: [Reading]) fails Late | TooEarly | Stopped
    uses Mailboxes, tasks {
  // Each reading is taken once, for its own window, and one is late only if that has closed.
  claim if succeeds { has_taken(self, old self, readings) }
  claim if fails Late(late) {
    late.position < readings.size
      and has_taken(self, old self, readings[..late.position])
      and late.time == readings[late.position].time
      and @has_closed(late.time / @window_length)
  }

  claim if fails TooEarly(early) {
    early.position < readings.size
      and has_taken(self, old self, readings[..early.position])
      and early.time == readings[early.position].time
      and jumps_too_far(old self, readings, early.position)
  }

  // A reading that's within the grace is never late.
  claim if fails Late(late) { late.time < @latest - @grace }

  // It moves on only for the readings that it takes, and by no more than `max_jump` for each. It
  // takes none for a window that it has closed.
  claim if succeeds { has_followed(self, old self, readings) }
  claim if fails Late(late) {
    has_followed(self, old self, readings.first_items(late.position))
  }

  claim if fails TooEarly(early) {
    has_followed(self, old self, readings.first_items(early.position))
      and if early.position == 0 { identical(self, old self) }
  }

  claim if fails Stopped(_) and (old @knows_time or @latest != old @latest) {
    any reached in 0..=readings.size { has_followed(self, old self, readings[..reached]) }
  }

  claim @outlet.is_broken == (old @outlet.is_broken or fails Stopped)

  var position = 0
  spec var reached = 0
  while position < readings.size {
    // Each pass moves on to a reading's time, and takes those that don't move it any further.
    invariant 0 <= position <= readings.size and has_taken(self, old self, readings[..position])

    // A pass may move on to a reading's time, and leave the reading itself to the next pass.
    invariant position <= reached <= min(position + 1, readings.size)
    invariant has_followed(self, old self, readings[..reached])

    time = readings[position].time
    if time < @open_from() { fail Late { time, position } }
    if @is_too_early(time) { fail TooEarly { time, position } }
    @advance_to(time)
    count = @take_some(readings[position..])
    spec routed = readings[position..][..count]

    // With this pass, the readings that have been taken reach to the new position.
    prove readings[..position + count] == readings[..position] + routed
    proof stays_put(self, old self, readings, position + 1, position + max(count, 1))
    spec reached = position + max(count, 1)
    @latest = proof_only(latest_after((old self).latest, readings[..reached]))
    position += count
    @send_ready_batches(@window)
  }
}

// Takes readings from the front, as long as they don't move the sender on, and returns how many.
inline fn Sender.take_some(edit self, readings: [Reading]) -> Size {
  require not readings.is_empty()

  spec until_review = (old @router).until_review()

  // A reading is spread just if its key is heavy now, even if it's held back until a review is due.
  claim if succeeds {
    result <= readings.size
      and has_taken_as(self, old self, readings[..result])
      and @is_unmoved_by(readings[..result])
  }

  // What's heavy is decided again after each run of `review_every` readings.
  claim if succeeds {
    result <= until_review
      and @router.until_review()
        == if result < until_review { until_review - result } else { @router.plan.review_every }
  }

  claim @outlet.is_broken == (old @outlet.is_broken or fails)

  before_review = readings.first_items(@router.until_review())
  count = if readings[0].time < @window_start() {
    @hold_stragglers(before_review)
  } else {
    @route(before_review, @window, @next_move_offset())
  }

  prove before_review[..count] == readings[..count]
  prove has_taken_as(self, old self, readings[..count])
  @router.observe(readings[..count])
  spec observed = self
  prove has_taken_as(self, old self, readings[..count])
  is_review_due = @router.until_review() == 0
  if is_review_due or @straggler_room() == 0 { @send_stragglers() }
  prove has_taken_as(self, observed, [])
  if is_review_due { @router.review() }
  prove has_taken_as(self, observed, [])
  count
}

// Holds back the stragglers at the front of the readings, and returns how many.
fn Sender.hold_stragglers(edit self, readings: [Reading]) -> Size {
  claim result <= readings.size and has_taken_as(self, old self, readings[..result])
  claim @is_unmoved_by(readings[..result])

  most = readings.first_items(@straggler_room())
  count =
    most.find_where(reading => not @open_from() <= reading.time < @window_start()) else most.size
  @stragglers.extend(most[..count])
  count
}

// Gives the router readings from the first `length` of a window, and returns how many it took.
inline fn Sender.route(edit self, readings: [Reading], window: Int, length: Int) -> Size {
  proved require length <= @window_length

  claim result <= readings.size
    and reading.are_within(readings[..result], window * @window_length, length)
  claim has_routed(self, window, old self, window, readings[..result])

  count = @router.route(readings, window * @window_length, length)
  proof all_in_one_window(readings[..count], @window_length, window)
  count
}

// A sender holds back no more stragglers than would fill a batch for each worker. `batch_size` may
// be the largest Int.
fn Sender.straggler_room(self) -> Int {
  @router.plan.batch_size.saturating_mul(@router.plan.workers) - @stragglers.size
}

// Closes the windows that a reading of this time would, which are those that ended `grace` or more
// before it. A window waits for every sender, so one that has no readings for a while has to call
// this as time passes. `max_jump` doesn't limit it, so it's also how a feed gets past a long
// silence.
pub fn Sender.advance_to(edit self, time: Time) fails Stopped uses Mailboxes, tasks {
  claim if succeeds {
    has_taken_as(self, old self, []) and @latest == max(old @latest, time)
  }

  claim if fails { @latest == old @latest }
  claim @knows_time and @outlet.is_broken == (old @outlet.is_broken or fails)

  @knows_time = true
  if time - @window_start() >= @next_move_offset() {
    window = time / @window_length
    oldest_open = max(time - @grace, 0) / @window_length
    if window > @window {
      @empty_router(@window)
      @router.end_window()
    }

    prove has_taken_as(self, old self, [])
    if oldest_open > @oldest_open { @send_stragglers() }
    prove has_taken_as(self, old self, [])
    spec sent = self
    @outlet.mark(oldest_open - 1)
    prove has_taken_as(self, sent, [])
    @window = window
    @oldest_open = oldest_open
    prove has_taken_as(self, sent, [])
  }

  @latest = proof_only(max(@latest, time))
}

// Returns the keys that this sender is spreading now, in order.
pub fn Sender.heavy_keys(self) -> List<Int> { @router.heavy_keys() }

// Returns the last window whose end the latest time has reached, whatever the grace.
fn Sender.ended_through(self) -> Int {
  claim every window: Int {
    (window <= result) == (@latest >= window * @window_length + @window_length)
  }

  @window - 1
}

fn Sender.window_start(self) -> Time { @window * @window_length }

fn Sender.open_from(self) -> Time { @oldest_open * @window_length }

// How long after `window_start` a time has to be to move the sender on, which is when that window
// ends or the oldest open one closes.
fn Sender.next_move_offset(self) -> Int {
  @window_length + min(@grace - (@window_start() - @open_from()), 0)
}

fn Sender.is_too_early(self, time: Time) -> Bool {
  @knows_time and @max_jump is some(limit) and time / @window_length - @window > limit
}

// Closes every window, once `feed` has returned. The workers hear of that first, so that they'll
// take the rest of this sender's readings even if another feed fails while those wait for room.
fn Sender.finish(take self) {
  @outlet.note_returned(@ended_through())
  @send_everything_held()

  // A sender claims that it has closed just the windows that its latest time has passed. The last
  // marker goes beyond those, so the outlet has to leave the sender before it sends that.
  var outlet = take @outlet
  outlet.mark(last_window)
}

fn Sender.send_everything_held(edit self) {
  claim if succeeds {
    has_taken_as(self, old self, []) and @is_router_empty() and @stragglers.is_empty()
  }

  claim @outlet.is_broken == (old @outlet.is_broken or fails)

  @empty_router(@window)
  @send_stragglers()
}

// The router has one window's readings at a time, so it's emptied before and after each of theirs.
fn Sender.send_stragglers(edit self) {
  claim if succeeds { has_taken_as(self, old self, []) and @stragglers.is_empty() }
  claim if succeeds and (old self).is_router_empty() { @is_router_empty() }
  claim @outlet.is_broken == (old @outlet.is_broken or fails)

  if @stragglers.is_empty() { return }
  @empty_router(@window)
  length = @window_length
  var held = @stragglers.take()
  held.sort_by_int(reading => reading.time / length)
  spec before = self
  var at = 0
  while at < held.size {
    invariant 0 <= at <= held.size
      and @is_router_empty()
      and @outlet.is_broken == before.outlet.is_broken
    invariant has_routed(self, @window, before, @window, held[..at])

    at += @send_stragglers_of_one_window(held[at..])
  }

  // The list keeps its room for the next ones.
  held.clear()
  @stragglers = held
}

// Sends the readings at the front that are in the same window as the first, and returns how many.
fn Sender.send_stragglers_of_one_window(edit self, readings: [Reading]) -> Size {
  proved require @is_router_empty() and not readings.is_empty()
  proved require readings[0].time / @window_length <= @window

  claim if succeeds {
    result <= readings.size
      and @is_router_empty()
      and has_routed(self, @window, old self, @window, readings[..result])
  }

  claim @outlet.is_broken == (old @outlet.is_broken or fails)

  window = readings[0].time / @window_length
  var at = 0
  while at < readings.size and readings[at].time / @window_length == window {
    invariant 0 <= at <= readings.size
      and has_routed(self, window, old self, @window, readings[..at])

    at += @route(readings[at..], window, @window_length)
    @send_ready_batches(window)
  }

  @empty_router(window)
  at
}

// Sends all that the router has, in full batches or not. Those are that window's readings.
fn Sender.empty_router(edit self, window: Int) {
  proved require window <= @window

  claim if succeeds {
    has_routed(self, window, old self, window, []) and @is_router_empty()
  }

  claim @outlet.is_broken == (old @outlet.is_broken or fails)

  @router.flush()
  @send_ready_batches(window)
}

// Sends the batches that the router has finished, and leaves those that it's still filling.
fn Sender.send_ready_batches(edit self, window: Int) {
  proved require window <= @window

  claim if succeeds {
    has_routed(self, window, old self, window, [])
      and if (old @router).is_flushed() { @is_router_empty() }
  }

  claim @outlet.is_broken == (old @outlet.is_broken or fails)

  // A worker keeps each batch that it has counted, so a sender has to ask for one back for each.
  claim if succeeds { Mailboxes.take_spare.calls.size == Outlet.send.calls.size }

  while take @router.next_shipment() is some(shipment) {
    invariant @router.has_room() and @router.is_flushed() == (old @router).is_flushed()
    invariant every sent in @outlet.sent { went_to_right_worker(sent, @router.plan) }

    heavy_key = shipment.batch.heavy_key
    @outlet.send(shipment.worker, window, :readings(take shipment.batch))

    // Trading one for one keeps a worker's batches to the most that it has had at once.
    thread = @outlet.targets[shipment.worker].thread
    if take Mailboxes.take_spare(thread, heavy_key) is some(spare) { @router.spares.put(spare) }
  }
}
