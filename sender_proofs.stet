// Terms and lemmas for the sender's proofs.
part of heavykeys

spec fn is_allowed(sent: Sent, plan: Plan) -> Bool {
  sent.contents is :readings(batch) and router.is_allowed(batch, sent.target, plan)
}

// The rule for closing a window, as the README gives it.
spec fn Sender.has_closed(self, window: Int) -> Bool {
  @latest >= window * @window_length + @window_length + @grace
}

// How many times a reading has been sent for a window, or is waiting to be.
spec fn Sender.taken(self, window: Int, entry: Entry) -> Int {
  waiting = @router.held(entry, false) + @router.held(entry, true)
  @outlet.sent.sum(sent => in_parcel(sent, window, entry))
    + count_in_window(@stragglers, @window_length, window, entry)
    + if window == @window { waiting } else { 0 }
}

spec fn in_parcel(sent: Sent, window: Int, entry: Entry) -> Int {
  if sent.window == window and sent.contents is :readings(batch) {
    batch.count_of(entry)
  } else {
    0
  }
}

// Whether `after` has taken what `before` had, and each of these readings once, for its own window.
spec fn has_taken(after: Sender, before: Sender, readings: [Reading]) -> Bool {
  every window: Int {
    every entry: Entry {
      after.taken(window, entry)
        == before.taken(window, entry)
          + count_in_window(readings, before.window_length, window, entry)
    }
  }
}

// Whether `after` is where these readings lead from `before`, with none of them jumping too far.
spec fn has_followed(after: Sender, before: Sender, readings: [Reading]) -> Bool {
  after.latest == latest_after(before, readings)
    and after.knows_time == (before.knows_time or not readings.is_empty())
    and every at in 0..readings.size { not jumps_too_far(before, readings, at) }
}

// A sender's latest time once it has taken these readings.
spec fn latest_after(before: Sender, readings: [Reading]) -> Int {
  last = readings.last() else return before.latest
  max(latest_after(before, readings[..readings.size - 1]), last.time)
}

// Whether the reading at `at` is over the limit, for a sender that has taken those before it.
spec fn jumps_too_far(before: Sender, readings: [Reading], at: Int) -> Bool {
  limit = before.max_jump else return false
  reading = readings.get(at) else return false
  (before.knows_time or at > 0)
    and reading.time / before.window_length
      > latest_after(before, readings[..at]) / before.window_length + limit
}

spec fn count_in_window(readings: [Reading], length: Positive, window: Int, entry: Entry) -> Int {
  readings.count(
    reading => reading.time / length == window
      and reading.key == entry.key
      and reading.value == entry.value
  )
}

spec fn Sender.has_sent_all(self) -> Bool {
  every entry: Entry {
    every as_heavy: Bool { @router.held(entry, as_heavy) == 0 }
  }
}

proof fn all_in_one_window(readings: [Reading], length: Positive, window: Int) {
  require reading.are_within(readings, window * length, length)

  claim every other: Int {
    every entry: Entry {
      count_in_window(readings, length, other, entry)
        == if other == window { as_entries(readings).count_of(entry) } else { 0 }
    }
  }

  if readings.last() is some(last) {
    all_in_one_window(readings[..readings.size - 1], length, window)
  }
}
