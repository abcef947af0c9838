// Why a key has one counter, and why that can't fall far behind.
part of sketch

spec data Cancels { count: Int }

spec fn all_counts(counters: [Counter], size: Int) -> Int {
  counters[1..size + 1].sum(counter => counter.count)
}

// Each cancel takes at most one from a key, and capacity + 1 from the keys together.
spec fn is_estimate(
  counters: [Counter],
  size: Int,
  given: [Int],
  cancels: Int,
  capacity: Int,
) -> Bool {
  all_counts(counters, size) + cancels * (capacity + 1) == given.size and every key: Int {
    0 <= given.count_of(key) - count_in(counters, size, key) <= cancels
  }
}

spec fn are_distinct(counters: [Counter], size: Int) -> Bool {
  every later in 1..size + 1 {
    every earlier in 1..later { counters[earlier].key != counters[later].key }
  }
}

// Whether a search for the key tries `slot` before it gets to `end`.
spec fn is_on_the_way(key: Int, slot_count: Int, slot: Int, end: Int) -> Bool {
  // A proof has numbers of any size, and code takes only these.
  from = first_slot(key.clamp(Int.min_value(), Int.max_value()), slot_count.clamp(0, 1 << 48))
  if from <= end { from <= slot < end } else { slot < end or from <= slot }
}

spec fn has_passed_others(counters: [Counter], slots: [u16], key: Int, end: Int) -> Bool {
  every slot, number in slots {
    if is_on_the_way(key, slots.size, slot, end) {
      0 < number < counters.size and counters[number].key != key
    }
  }
}

// Each counter has a slot, and a search for its key meets no free one on the way there.
spec fn is_indexed(counters: [Counter], slots: [u16], size: Int) -> Bool {
  0 <= size < counters.size
    and are_distinct(counters, size)
    and (every number in 1..size + 1 {
      any held in slots { held == number }
    })
    and every end, number in slots {
      number <= size and every slot, held in slots {
        if number != 0 and is_on_the_way(counters[number].key, slots.size, slot, end) { held != 0 }
      }
    }
}

// A search ended at `slot`. The key's counter was changed, or if it was free, a new one was added.
proof fn stays_indexed(
  counters: [Counter],
  slots: [u16],
  size: Int,
  new_counters: [Counter],
  new_slots: [u16],
  new_size: Int,
  key: Int,
  slot: Int,
) {
  require is_indexed(counters, slots, size), 0 <= slot < slots.size
  require has_passed_others(counters, slots, key, slot)
  require new_size == size + Int(slots[slot] == 0), new_size < new_counters.size
  require new_slots.size == slots.size,
    every at, number in slots {
      new_slots[at] == if at == slot and number == 0 { new_size } else { Int(number) }
    }

  require every number in 1..new_size + 1 {
    new_counters[number].key == if number > size { key } else { counters[number].key }
  }

  claim is_indexed(new_counters, new_slots, new_size)

  if slots[slot] == 0 {
    prove every end, number in slots { number == 0 or counters[number].key != key }
  }
}

spec fn is_only_counter(counters: [Counter], size: Int, key: Int) -> Bool {
  (every at in 1..size + 1 {
    counters[at].key != key or count_in(counters, size, key) == counters[at].count
  }) and (count_in(counters, size, key) == 0 or any at in 1..size + 1 { counters[at].key == key })
}

proof fn one_counter_each(counters: [Counter], size: Int, key: Int) {
  require 0 <= size < counters.size, are_distinct(counters, size)

  claim is_only_counter(counters, size, key)

  if size > 0 { one_counter_each(counters, size - 1, key) }
}
