// Readings on their way to a worker. Moving them between cores is much of what the stage costs, so
// a value that fits in 16 bits, as a packet's size does, takes only that, and a heavy key is sent
// once for its whole batch.

pub data Entry { key: Int, value: Int }

// The readings are in no particular order. Its parcel says which window they belong to.
pub type Batch {
  // The key of every reading, if there's just one.
  pub readonly heavy_key: Int? = none,
  // Otherwise, the key of each of `values`.
  pub readonly keys: List<Int> = [],
  pub readonly values: List<u16> = [],
  // The readings whose values don't fit in `values`.
  pub readonly wide: List<Entry> = [],
}
  claim @keys.size == if @heavy_key is none { @values.size } else { 0 }

// An empty batch for that heavy key, or for ordinary keys.
pub fn Batch.new(heavy_key: Int?) -> Batch { Batch { heavy_key } }

// The readings that it holds.
pub spec fn Batch.entries(self) -> [Entry] { @narrow() + @wide }

// How many times it holds this reading.
pub spec fn Batch.count_of(self, entry: Entry) -> Int {
  opaque

  claim 0 <= result <= @size()

  @entries().count_of(entry)
}

pub spec fn Batch.narrow(self) -> [Entry] {
  if @heavy_key is some(key) { all_for(key, @values) } else { paired(@keys, @values) }
}

pub spec fn all_for(key: Int, values: [u16]) -> [Entry] {
  values.map(value => Entry { key, value })
}

pub spec fn paired(keys: [Int], values: [u16]) -> [Entry] {
  range_list(0, min(keys.size, values.size)).map(at => Entry { key: keys[at], value: values[at] })
}

pub fn Batch.size(self) -> Int { @values.size + @wide.size }

pub inline fn Batch.push(edit self, key: Int, value: Int) {
  proved require @heavy_key is none or @heavy_key == key

  claim @size() == (old self).size() + 1
  claim every entry: Entry {
    @count_of(entry) == (old self).count_of(entry) + Int(entry == Entry { key, value })
  }

  if u16.of(value) is some(narrow) {
    // Taking the key back is quicker than a branch on which kind of batch this is.
    @keys.push(key)
    @keys.truncate(@keys.size - Int(@heavy_key is not none))
    @values.push(narrow)
    prove @narrow() == (old self).narrow() + [Entry { key, value }]
  } else {
    @wide.push(Entry { key, value })
  }
}

// Adds readings of ordinary keys.
pub inline fn Batch.extend(edit self, keys: [Int], values: [u16]) {
  require @heavy_key is none, keys.size == values.size

  claim @size() == (old self).size() + values.size
  claim every entry: Entry {
    @count_of(entry) == (old self).count_of(entry) + paired(keys, values).count_of(entry)
  }

  @keys.extend(keys)
  @values.extend(values)
  prove @narrow() == (old self).narrow() + paired(keys, values)
}

// Adds readings of the heavy key.
pub inline fn Batch.extend_heavy(edit self, values: [u16]) {
  require @heavy_key is not none

  spec added = all_for((old @heavy_key) else 0, values)

  claim @size() == (old self).size() + values.size
  claim every entry: Entry {
    @count_of(entry) == (old self).count_of(entry) + added.count_of(entry)
  }

  @values.extend(values)
}

// Batches that have been counted, and can be filled again. That takes far less memory than freeing
// them, since each thread's allocator would hoard a few megabytes.
pub type Spares { ordinary: List<Batch> = [], heavy: List<Batch> = [] }

pub fn Spares.new() -> Spares { Spares {} }

pub fn Spares.put(edit self, take batch: Batch) {
  if batch.heavy_key is none { @ordinary.push(batch) } else { @heavy.push(batch) }
}

// Returns an empty batch for that heavy key, or for ordinary keys, if there's one to spare.
pub fn Spares.take_for(edit self, heavy_key: Int?) -> Batch? {
  claim if result is some(batch) { batch.size() == 0 and batch.heavy_key == heavy_key }

  var batch = try if heavy_key is none { @ordinary.pop() } else { @heavy.pop() }
  batch.heavy_key = heavy_key
  batch.keys.clear()
  batch.values.clear()
  batch.wide.clear()
  batch
}

// Returns an empty batch for the same keys as `last`, with room for the same readings again.
pub fn Spares.successor(edit self, last: Batch) -> Batch {
  claim result.size() == 0 and result.heavy_key == last.heavy_key

  var next = @take_for(last.heavy_key) else Batch { heavy_key: last.heavy_key }
  next.keys.reserve_exact(last.keys.size)
  next.values.reserve_exact(last.values.size)
  next.wide.reserve_exact(last.wide.size)
  next
}
