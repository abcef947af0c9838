// What a caller's `feed` puts its readings into.
part of heavykeys

// A sender has one window open at a time. Its readings can come in any order within that window,
// and the first one from a later window closes it.
pub unique type Sender {
  // Which of the plan's senders this is, from 0.
  pub readonly index: Size,
  window_length: Positive,
  window: Int = 0,
  router: Router,
  outlet: Outlet,
}
  claim @router.has_room()

// A reading was refused, because its sender had already moved on to a later window. `position` is
// its place in the slice that was given to `add_all`.
pub data Late { time: Time, position: Size }

Late is Shown {
  fn text(self) -> Text {
    "a reading for time {@time} came after its window had closed"
  }
}

// Counts one reading. `add_all` is several times faster.
pub fn Sender.add(edit self, reading: Reading) fails Late | Stopped uses Mailboxes, tasks {
  @add_all([reading])
}

// Counts the readings in order, and waits whenever the workers can't keep up. If one is late, those
// before it have been counted and the rest haven't, and the sender can still be used.
pub fn Sender.add_all(edit self, readings: [Reading]) fails Late | Stopped uses Mailboxes, tasks {
  var position = 0
  while position < readings.size {
    time = readings[position].time
    if time < @window_start() { fail Late { time, position } }
    @advance_to(time)
    position += @router.route(readings[position..], @window_start(), @window_length)
    @send_batches()
  }
}

// Closes this sender's windows before the one that `time` is in, if they're still open. A window
// waits for every sender, so one that has no readings for a while has to call this as time passes.
pub fn Sender.advance_to(edit self, time: Time) fails Stopped uses Mailboxes, tasks {
  if time - @window_start() < @window_length { return }
  window = time / @window_length
  @close_through(window - 1)
  @window = window
}

// Returns the keys that this sender is spreading now, in order.
pub fn Sender.heavy_keys(self) -> List<Int> { @router.heavy_keys() }

fn Sender.window_start(self) -> Time { @window * @window_length }

fn Sender.close_through(edit self, window: Int) {
  @router.flush()
  @send_batches()
  @outlet.mark(window)
}

fn Sender.send_batches(edit self) {
  while take @router.next_shipment() is some(shipment) {
    heavy_key = shipment.batch.heavy_key
    @outlet.send(shipment.worker, @window, :readings(take shipment.batch))

    // Trading one for one keeps a worker's batches to the most that it has had at once.
    thread = @outlet.targets[shipment.worker].thread
    if take Mailboxes.take_spare(thread, heavy_key) is some(spare) { @router.spares.put(spare) }
  }
}
