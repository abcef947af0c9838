// Terms and lemmas for the sender's proofs.
part of heavykeys

spec fn went_to_right_worker(sent: Sent, plan: Plan) -> Bool {
  sent.contents is :readings(batch) and router.may_go_to(batch, sent.target, plan)
}

// The rule for closing a window, as the README gives it.
spec fn is_closed(window: Int, latest: Int, length: Int, grace: Int) -> Bool {
  latest >= window * length + length + grace
}

spec fn Sender.has_closed(self, window: Int) -> Bool {
  is_closed(window, @latest, @window_length, @grace)
}

// How many times a reading has been sent for a window or is waiting to be, in either kind of batch.
spec fn Sender.taken(self, window: Int, entry: Entry) -> Int {
  @taken_as(window, entry, false) + @taken_as(window, entry, true)
}

// The same for one kind: a heavy key's, or ordinary. A straggler's is decided by what's heavy now.
spec fn Sender.taken_as(self, window: Int, entry: Entry, as_heavy: Bool) -> Int {
  @routed(@window, window, entry, as_heavy) + @in_readings(@stragglers, window, entry, as_heavy)
}

// Leaves out the stragglers. `routing` is the window whose readings the router has.
spec fn Sender.routed(self, routing: Int, window: Int, entry: Entry, as_heavy: Bool) -> Int {
  @outlet.sent.sum(sent => in_parcel(sent, window, entry, as_heavy))
    + if window == routing { @router.held(entry, as_heavy) } else { 0 }
}

spec fn Sender.in_readings(
  self,
  readings: [Reading],
  window: Int,
  entry: Entry,
  as_heavy: Bool,
) -> Int {
  if as_heavy == @router.is_heavy(entry.key) {
    count_in_window(readings, @window_length, window, entry)
  } else {
    0
  }
}

spec fn in_parcel(sent: Sent, window: Int, entry: Entry, as_heavy: Bool) -> Int {
  if sent.window == window and sent.contents is :readings(batch) {
    router.in_batch(batch, entry, as_heavy)
  } else {
    0
  }
}

// Whether `after` has taken what `before` had, and each of these readings once, for its own window.
spec fn has_taken(after: Sender, before: Sender, readings: [Reading]) -> Bool {
  every window: Int {
    every entry: Entry {
      after.taken(window, entry)
        == before.taken(window, entry)
          + count_in_window(readings, before.window_length, window, entry)
    }
  }
}

// The same, and each goes in a heavy key's batch just if its key was heavy for `before`.
spec fn has_taken_as(after: Sender, before: Sender, readings: [Reading]) -> Bool {
  every window: Int {
    every entry: Entry {
      every as_heavy: Bool {
        after.taken_as(window, entry, as_heavy)
          == before.taken_as(window, entry, as_heavy)
            + before.in_readings(readings, window, entry, as_heavy)
      }
    }
  }
}

// Whether these readings have been routed, while the router went from one window to another.
spec fn has_routed(after: Sender, to: Int, before: Sender, from: Int, readings: [Reading]) -> Bool {
  every window: Int {
    every entry: Entry {
      every as_heavy: Bool {
        after.routed(to, window, entry, as_heavy)
          == before.routed(from, window, entry, as_heavy)
            + before.in_readings(readings, window, entry, as_heavy)
      }
    }
  }
}

// Whether `after` is where these readings lead from `before`, and none of them should be refused.
spec fn has_followed(after: Sender, before: Sender, readings: [Reading]) -> Bool {
  after.latest == latest_after(before.latest, readings)
    and after.knows_time == (before.knows_time or not readings.is_empty())
    and refuses_none(before, readings)
}

spec fn refuses_none(before: Sender, readings: [Reading]) -> Bool {
  every at in 0..readings.size {
    not jumps_too_far(before, readings, at) and not comes_late(before, readings, at)
  }
}

// A sender's latest time once it has taken these readings.
spec fn latest_after(latest: Int, readings: [Reading]) -> Int {
  claim result >= latest

  last = readings.last() else return latest
  max(latest_after(latest, readings[..readings.size - 1]), last.time)
}

// Whether the reading at `at` is over the limit, for a sender that has taken those before it.
spec fn jumps_too_far(before: Sender, readings: [Reading], at: Int) -> Bool {
  limit = before.max_jump else return false
  reading = readings.get(at) else return false
  (before.knows_time or at > 0)
    and reading.time / before.window_length
      > latest_after(before.latest, readings[..at]) / before.window_length + limit
}

// Whether that sender has closed the window of the reading at `at`.
spec fn comes_late(before: Sender, readings: [Reading], at: Int) -> Bool {
  reading = readings.get(at) else return false
  length = before.window_length
  is_closed(
    reading.time / length,
    latest_after(before.latest, readings[..at]),
    length,
    before.grace,
  )
}

// Whether these readings are all for open windows, and too early to open or close any.
spec fn Sender.is_unmoved_by(self, readings: [Reading]) -> Bool {
  every reading in readings {
    @open_from() <= reading.time < @window_start() + @next_move_offset()
  }
}

spec fn count_in_window(readings: [Reading], length: Positive, window: Int, entry: Entry) -> Int {
  readings.count(
    reading => reading.time / length == window
      and reading.key == entry.key
      and reading.value == entry.value
  )
}

// There may still be stragglers, which wait outside the router.
spec fn Sender.is_router_empty(self) -> Bool {
  every entry: Entry {
    every as_heavy: Bool { @router.held(entry, as_heavy) == 0 }
  }
}

proof fn all_in_one_window(readings: [Reading], length: Positive, window: Int) {
  require reading.are_within(readings, window * length, length)

  claim every other: Int {
    every entry: Entry {
      count_in_window(readings, length, other, entry)
        == if other == window { as_entries(readings).count_of(entry) } else { 0 }
    }
  }

  if readings.last() is some(last) {
    all_in_one_window(readings[..readings.size - 1], length, window)
  }
}

// Readings that don't move a sender on are never refused, and leave it in the same windows.
proof fn stays_put(now: Sender, before: Sender, readings: [Reading], from: Int, to: Int) {
  require 1 <= from <= to <= readings.size and has_followed(now, before, readings[..from])
  require now.window_length == before.window_length and now.grace == before.grace
  require now.is_unmoved_by(readings[from..to])

  spec latest = latest_after(before.latest, readings[..to])

  claim refuses_none(before, readings[..to])
  claim now.latest <= latest < now.window_start() + now.next_move_offset()
    and latest <= Int.max_value()
  claim latest / now.window_length == now.window
  claim max(latest - now.grace, 0) / now.window_length == now.oldest_open

  if to > from { stays_put(now, before, readings, from, to - 1) }
}
