// A Misra-Gries frequency sketch. It never counts a key too often, so unlike a sketch of hashed
// counters it can't make a quiet key look heavy. It misses at most seen / (capacity + 1) of a
// key's appearances.

pub type Sketch {
  capacity: Size,
  pub readonly seen: Int = 0,
  pub readonly counts: Map<Int, Int> = Map(),
}
  claim @counts.size <= @capacity
  claim every _, count in @counts { count > 0 }

pub fn Sketch.new(capacity: Size) -> Sketch { Sketch { capacity } }

spec fn Sketch.estimate(self, key: Int) -> Int { @counts.get(key) else 0 }

pub fn Sketch.add(edit self, key: Int) {
  // Only the key that appeared can gain, and only by one.
  claim every other: Int {
    @estimate(other) <= (old self).estimate(other) + Int(other == key)
  }

  claim @seen == old @seen + 1

  @seen += 1
  if edit @counts.get(key) is some(count) {
    count += 1
  } else if @counts.size < @capacity {
    @counts[key] = 1
  } else {
    // The new key cancels one appearance of every other. Each of those was added by an earlier
    // call, so this takes constant time on average.
    for _, edit count in @counts { count -= 1 }
    @counts.retain((_, count) => count > 0)
  }
}

pub fn Sketch.clear(edit self) {
  @seen = 0
  @counts.clear()
}
