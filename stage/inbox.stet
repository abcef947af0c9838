// What waits for one thread, from the sources that feed it. Each source sends parcels, and markers
// that say it will send nothing more for the windows up to some number. A window is closed once
// every source's marker has reached it. Workers, mergers and the publisher all go by this one rule.
import ./plan { Positive }

// Windows are numbered from 0, so these are the markers for none of them and for all of them.
pub const no_window = -1
pub const last_window = Int.max_value()

// Each open window takes memory. So a source that's further ahead than this gets only a quarter of
// the queue, which lets the others catch up if they're only short of turns on a core.
const windows_at_full_speed = 2

pub type WindowCount = Int where it >= 0

pub data Parcel<T: Owned> { source: Size, window: Int, contents: T } where window >= 0

// With these parcels, the receiver has all that it will ever get for windows to `closed_through`.
pub data Delivery<T: Owned> { parcels: List<Parcel<T>>, closed_through: Int }

pub type Inbox<T: Owned> {
  capacity: Positive,
  max_open_windows: Positive,
  // How many windows a source may keep open behind its newest. They don't count as being ahead.
  grace_windows: WindowCount,
  markers: List<Int>,
  parcels: List<Parcel<T>> = [],
  pub readonly closed_through: Int = no_window,
  pub readonly delivered_through: Int = no_window,
}
  // No window closes before every source has reported on it.
  claim every marker in @markers { @closed_through <= marker }
  // Nothing turns up for a window after the receiver has been told that it's closed.
  claim @delivered_through <= @closed_through
  claim every parcel in @parcels { parcel.window > @delivered_through }
  claim @parcels.size <= @capacity

pub fn Inbox.new(
  sources: Size,
  capacity: Positive,
  max_open_windows: Positive,
  grace_windows: WindowCount = 0,
) -> Inbox<T> {
  Inbox { capacity, max_open_windows, grace_windows, markers: List.filled(sources, no_window) }
}

// Adds a parcel, or hands it back if its source has to wait. That's when the inbox is full, or the
// parcel is too far ahead of the slowest source.
pub fn Inbox.offer(edit self, take parcel: Parcel<T>) -> Parcel<T>? {
  require parcel.source < @markers.size, parcel.window > @markers[parcel.source]

  // A parcel is either queued or handed back, and an empty inbox always takes the slowest source's.
  claim if result is none {
    identical(@parcels, old @parcels + [old parcel])
  } else {
    identical(result, some(old parcel)) and identical(@parcels, old @parcels)
  }

  claim if (old @parcels).is_empty()
      and (old parcel).window <= @closed_through + 1 + @grace_windows {
    result is none
  }

  claim if result is none {
    (old parcel).window <= @closed_through + @grace_windows + @max_open_windows
  }

  claim @markers == old @markers and @delivered_through == old @delivered_through

  // In this order, the subtractions can't overflow.
  lead = parcel.window - 1 - @closed_through - @grace_windows
  is_well_ahead = lead >= windows_at_full_speed
  if @parcels.size >= if is_well_ahead { @capacity.ceil_div(4) } else { @capacity } {
    return parcel
  }

  if lead >= @max_open_windows { return parcel }
  @parcels.push(parcel)
  none
}

// Whether enough parcels have gathered to be worth waking the receiver for. Nothing is held up by
// those that wait until their window closes.
pub fn Inbox.is_worth_collecting(self) -> Bool {
  // A full inbox always is.
  claim if @parcels.size >= @capacity { result }

  @parcels.size >= @capacity - @capacity / 4
}

// A marker takes no room, so it never has to wait. That's what keeps the stage from deadlocking:
// a source that's held up has already told everyone how far it has got.
pub fn Inbox.mark(edit self, source: Size, through: Int) {
  require source < @markers.size, through >= @markers[source]

  claim @markers.size == old @markers.size
  claim every at, marker in @markers {
    marker == if at == source { through } else { (old @markers)[at] }
  }

  // No window stays open once every source has reported on it.
  claim @markers.has(@closed_through)
  claim identical(@parcels, old @parcels) and @delivered_through == old @delivered_through

  @markers[source] = through
  var slowest = through
  for marker in @markers { slowest = min(slowest, marker) }
  @closed_through = slowest
}

// Returns what `closed_through` will be once the `finishing` sources have closed every window, if
// the others close no more.
pub fn Inbox.closed_without(self, finishing: Set<Int>) -> Int {
  // It leaves out no window that has closed, and takes in none that one of the others has open.
  claim result >= @closed_through
  claim every source, marker in @markers { finishing.has(source) or result <= marker }
  claim result == last_window
    or any source, marker in @markers { not finishing.has(source) and result == marker }

  var slowest = last_window
  for source, marker in @markers {
    if not finishing.has(source) { slowest = min(slowest, marker) }
  }

  slowest
}

// Takes everything that has arrived, or returns none if there's nothing new.
pub fn Inbox.collect(edit self) -> Delivery<T>? {
  claim @parcels.is_empty() and @delivered_through == @closed_through
  claim @markers == old @markers and @closed_through == old @closed_through
  claim if result is some(delivery) {
    identical(delivery.parcels, old @parcels) and delivery.closed_through == @closed_through
  } else {
    (old @parcels).is_empty() and old @delivered_through == @closed_through
  }

  if @parcels.is_empty() and @delivered_through == @closed_through { return none }
  @delivered_through = @closed_through
  Delivery { parcels: replace(edit @parcels, []), closed_through: @closed_through }
}
