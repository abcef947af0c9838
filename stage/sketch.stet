// A Misra-Gries frequency sketch. It never counts a key too often, so unlike a sketch of hashed
// counters it can't make a quiet key look heavy. It misses at most seen / (capacity + 1) of a
// key's appearances.

part sketch_proofs

// The table is kept this empty so that a key is nearly always in the first slot that's tried.
const slots_per_counter = 16

// The lowest threshold needs 8,000 counters.
pub type Capacity = Int where 0 <= it <= 60_000

pub data Counter { key: Int = 0, count: Int = 0 }

pub type Sketch {
  pub readonly capacity: Capacity,
  pub readonly seen: Int = 0,
  // Those from 1 to `size` are in use, oldest first. There's room for one too many.
  counters: List<Counter>,
  size: Size = 0,
  // A hash table of the counters' numbers, in which 0 is a free slot.
  slots: List<u16>,
  // The keys that it has been given, and how often it has cancelled one of each.
  pub readonly given: ProofOnly<List<Int>> = proof_only([]),
  cancels: ProofOnly<Cancels> = proof_only(Cancels { count: 0 }),
}
  claim @size <= @capacity and @counters.size == @capacity + 2
  claim are_positive(@counters, @size) and is_indexed(@counters, @slots, @size)
  claim @seen == @given.size and is_estimate(@counters, @size, @given, @cancels.count, @capacity)

pub fn Sketch.new(capacity: Capacity) -> Sketch {
  Sketch {
    capacity,
    counters: List.filled(capacity + 2, Counter {}),
    slots: List.filled(slots_per_counter * (capacity + 2), 0),
  }
}

pub fn Sketch.counts(self) -> [Counter] {
  claim result.size <= @capacity
  claim every counter in result { counter.count == @estimate(counter.key) }
  claim every key: Int {
    @estimate(key) == 0 or any counter in result { counter.key == key }
  }

  @counters[1..@size + 1]
}

pub spec fn Sketch.estimate(self, key: Int) -> Int { count_in(@counters, @size, key) }

// An estimate is never too high, and is low by at most seen / (capacity + 1).
pub proof fn estimate_is_close(sketch: Sketch, key: Int) {
  spec missed = sketch.given.count_of(key) - sketch.estimate(key)

  claim 0 <= missed and missed * (sketch.capacity + 1) <= sketch.seen
  claim 0 <= sketch.estimate(key) <= sketch.seen and sketch.seen == sketch.given.size
}

spec fn count_in(counters: [Counter], size: Int, key: Int) -> Int {
  counters[1..size + 1].sum(counter => if counter.key == key { counter.count } else { 0 })
}

spec fn are_positive(counters: [Counter], size: Int) -> Bool {
  every at in 1..size + 1 { counters[at].count > 0 }
}

pub fn Sketch.add_all(edit self, keys: [Int]) {
  // Only the keys that appeared can gain, and only by one each time.
  claim every other: Int {
    @estimate(other) <= (old self).estimate(other) + keys.count(key => key == other)
  }

  claim @seen == old @seen + keys.size and @given == old @given + keys

  var at = 0
  spec var cancels = @cancels.count
  while at < keys.size {
    invariant is_estimate(@counters, @size, @given + keys[..at], cancels, @capacity)

    (taken, size) = count_until_overfull(edit @counters, edit @slots, @size, keys[at..])
    prove keys[..at + taken] == keys[..at] + keys[at..][..taken]
    at += taken
    prove is_estimate(@counters, size, @given + keys[..at], cancels, @capacity)
    spec cancels += Int(size > @capacity)
    @size = if size > @capacity { cancel_one_each(edit @counters, edit @slots) } else { size }
  }

  @seen += keys.size
  @given = proof_only(@given + keys)
  @cancels = proof_only(Cancels { count: cancels })
}

// Returns how many keys it took, and how many counters are then in use. Whether a key is new is as
// hard to predict as whether it's the stadium's, so nothing here branches on that.
fn count_until_overfull(
  edit counters: [Counter],
  edit slots: [u16],
  in_use: Size,
  keys: [Int],
) -> (Size, Size) {
  require in_use < counters.size - 1
  proved require are_positive(counters, in_use) and is_indexed(counters, slots, in_use)

  claim result.0 <= keys.size and result.1 < counters.size and are_positive(counters, result.1)
  claim is_indexed(counters, slots, result.1)
  claim if result.1 == counters.size - 1 { counters[result.1].count == 1 }
  claim all_counts(counters, result.1) == all_counts(old counters, in_use) + result.0
  claim every other: Int {
    count_in(counters, result.1, other)
      == count_in(old counters, in_use, other) + keys[..result.0].count(key => key == other)
  }

  var size = in_use
  for at, key in keys {
    // There's a counter to spare, and none of those in use is at zero.
    invariant 0 <= size < counters.size - 1 and are_positive(counters, size)

    // Each key so far has added one to some counter.
    invariant all_counts(counters, size) == all_counts(old counters, in_use) + at

    slot = find_slot(counters, slots, key)
    spec (counters_before, slots_before, size_before) = (counters, slots, size)
    is_new = Int(slots[slot] == 0)
    size += is_new
    number = slots[slot] + is_new * size
    slots[slot] = u16(number)
    counters[number] = Counter { key, count: counters[number].count * (1 - is_new) + 1 }
    proof stays_indexed(
      counters_before, slots_before, size_before, counters, slots, size, key, slot,
    )
    if size == counters.size - 1 { return (at + 1, size) }
  }

  (keys.size, size)
}

// Returns the slot that has the key's counter, or else the free one where that would go.
inline fn find_slot(counters: [Counter], slots: [u16], key: Int) -> Int {
  claim slots[result] == 0 or counters[slots[result]].key == key
  claim has_passed_others(counters, slots, key, result)

  var slot = first_slot(key, slots.size)
  while (slots[slot] != 0) & (counters[slots[slot]].key != key) { slot = (slot + 1) % slots.size }

  slot
}

inline fn first_slot(key: Int, slot_count: Size) -> Int {
  Int((u64.wrap(key) *% 0xd6e8_feb8_6659_fd93).mul_high(u64(slot_count)))
}

// The newest key cancels one appearance of every other. Each of those was added earlier, so this
// takes constant time on average. Returns how many counters are left.
fn cancel_one_each(edit counters: [Counter], edit slots: [u16]) -> Size {
  require counters.size >= 2
  proved require are_positive(counters, counters.size - 1)
    and counters[counters.size - 1].count == 1
  proved require are_distinct(counters, counters.size - 1)

  spec full = counters.size - 1

  claim result < full and are_positive(counters, result) and is_indexed(counters, slots, result)
  claim all_counts(counters, result) == all_counts(old counters, full) - full
  claim every other: Int {
    count_in(counters, result, other) == max(count_in(old counters, full, other) - 1, 0)
  }

  slots.fill(0)
  var size = 0
  for number in 1..counters.size - 1 {
    invariant 0 <= size < number
      and are_positive(counters, size)
      and is_indexed(counters, slots, size)
    invariant every at in number..counters.size { counters[at] == (old counters)[at] }
    invariant every at in number..counters.size {
      every kept in 1..size + 1 { counters[kept].key != counters[at].key }
    }

    invariant all_counts(counters, size) == all_counts(old counters, number - 1) - (number - 1)
    invariant every other: Int {
      count_in(counters, size, other) == max(count_in(old counters, number - 1, other) - 1, 0)
    }

    Counter { key, count } = counters[number]
    proof one_counter_each(old counters, number - 1, key)
    if count > 1 {
      size += 1
      slot = find_slot(counters, slots, key)
      slots[slot] = u16(size)
      counters[size] = Counter { key, count: count - 1 }
    }
  }

  size
}

pub fn Sketch.clear(edit self) {
  claim @given.is_empty()

  @given = proof_only([])
  @cancels = proof_only(Cancels { count: 0 })
  @seen = 0
  @size = 0
  @slots.fill(0)
}
