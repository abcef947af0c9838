// A Misra-Gries frequency sketch. It never counts a key too often, so unlike a sketch of hashed
// counters it can't make a quiet key look heavy. It misses at most seen / (capacity + 1) of a
// key's appearances.

// The table is kept this empty so that a key is nearly always in the first slot that's tried.
const slots_per_counter = 16

// The lowest threshold needs 8,000 counters.
pub type Capacity = Int where 0 <= it <= 60_000

pub data Counter { key: Int = 0, count: Int = 0 }

pub type Sketch {
  capacity: Capacity,
  pub readonly seen: Int = 0,
  // Those from 1 to `size` are in use, oldest first. There's room for one too many.
  counters: List<Counter>,
  size: Size = 0,
  // A hash table of the counters' numbers, in which 0 is a free slot.
  slots: List<u16>,
}
  claim @size <= @capacity and @counters.size == @capacity + 2
  claim are_positive(@counters, @size)

pub fn Sketch.new(capacity: Capacity) -> Sketch {
  Sketch {
    capacity,
    counters: List.filled(capacity + 2, Counter {}),
    slots: List.filled(slots_per_counter * (capacity + 2), 0),
  }
}

pub fn Sketch.counts(self) -> [Counter] { @counters[1..@size + 1] }

spec fn Sketch.estimate(self, key: Int) -> Int { count_in(@counters, @size, key) }

spec fn count_in(counters: [Counter], size: Int, key: Int) -> Int {
  counters[1..size + 1].sum(counter => if counter.key == key { counter.count } else { 0 })
}

spec fn are_positive(counters: [Counter], size: Int) -> Bool {
  every at in 1..size + 1 { counters[at].count > 0 }
}

pub fn Sketch.add_all(edit self, keys: [Int]) {
  // Only the keys that appeared can gain, and only by one each time.
  claim every other: Int {
    @estimate(other) <= (old self).estimate(other) + keys.count(key => key == other)
  }

  claim @seen == old @seen + keys.size

  var at = 0
  while at < keys.size {
    invariant every other: Int {
      count_in(@counters, @size, other)
        <= (old self).estimate(other) + keys[..at].count(key => key == other)
    }

    (taken, size) = count_until_overfull(edit @counters, edit @slots, @size, keys[at..])
    at += taken
    @size = if size > @capacity { cancel_one_each(edit @counters, edit @slots) } else { size }
  }

  @seen += keys.size
}

// Returns how many keys it took, and how many counters are then in use. Whether a key is new is as
// hard to predict as whether it's the stadium's, so nothing here branches on that.
fn count_until_overfull(
  edit counters: [Counter],
  edit slots: [u16],
  in_use: Size,
  keys: [Int],
) -> (Size, Size) {
  require in_use < counters.size - 1
  proved require are_positive(counters, in_use)

  claim result.0 <= keys.size and result.1 < counters.size and are_positive(counters, result.1)
  claim every other: Int {
    count_in(counters, result.1, other)
      <= count_in(old counters, in_use, other) + keys[..result.0].count(key => key == other)
  }

  var size = in_use
  for at, key in keys {
    invariant 0 <= size < counters.size - 1 and are_positive(counters, size)
    invariant every other: Int {
      count_in(counters, size, other)
        <= count_in(old counters, in_use, other) + keys[..at].count(k => k == other)
    }

    slot = find_slot(counters, slots, key)
    is_new = Int(slots[slot] == 0)
    size += is_new
    number = slots[slot] + is_new * size
    slots[slot] = u16(number)
    counters[number] = Counter { key, count: counters[number].count * (1 - is_new) + 1 }
    if size == counters.size - 1 { return (at + 1, size) }
  }

  (keys.size, size)
}

// Returns the slot that has the key's counter, or else the free one where that would go.
inline fn find_slot(counters: [Counter], slots: [u16], key: Int) -> Int {
  claim slots[result] == 0 or counters[slots[result]].key == key

  var slot = Int((u64.wrap(key) *% 0xd6e8_feb8_6659_fd93).mul_high(u64(slots.size)))
  while (slots[slot] != 0) & (counters[slots[slot]].key != key) { slot = (slot + 1) % slots.size }
  slot
}

// The newest key cancels one appearance of every other. Each of those was added earlier, so this
// takes constant time on average. Returns how many counters are left.
fn cancel_one_each(edit counters: [Counter], edit slots: [u16]) -> Size {
  require counters.size >= 2
  proved require are_positive(counters, counters.size - 1)

  claim result < counters.size - 1 and are_positive(counters, result)
  claim every other: Int {
    count_in(counters, result, other) <= count_in(old counters, counters.size - 1, other)
  }

  slots.fill(0)
  var size = 0
  for number in 1..counters.size - 1 {
    invariant 0 <= size < number and are_positive(counters, size)
    invariant every at in number..counters.size { counters[at] == (old counters)[at] }
    invariant every other: Int {
      count_in(counters, size, other) <= count_in(old counters, number - 1, other)
    }

    Counter { key, count } = counters[number]
    if count > 1 {
      size += 1
      slots[find_slot(counters, slots, key)] = u16(size)
      counters[size] = Counter { key, count: count - 1 }
    }
  }

  size
}

pub fn Sketch.clear(edit self) {
  @seen = 0
  @size = 0
  @slots.fill(0)
}
