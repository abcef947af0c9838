// Gives each of a worker's keys a place, which is a small number. It lasts from one window to the
// next, so a key that keeps appearing is only inserted and sorted once.
//
// Most keys are found by a perfect hash, which needs no probing and so no unpredictable branch. A
// key's hash picks a bucket, and that bucket's pilot was chosen to send its keys to free places.
// Keys that came since the last `rebuild`, or that no pilot suited, are in a Map.

pub type Place = u32

// The most keys that `guess` takes at once.
pub const most_guesses = 256

// A rebuild costs about as much for each key as this many lookups in the Map. Waiting until that
// much has been lost keeps rebuilds from ever costing more than the lookups did.
const misses_per_key = 3
const misses_per_rebuild = 1000

pub type Directory {
  hash: PerfectHash = PerfectHash {},
  keys: List<Int> = [],
  overflow: Map<Int, Place> = Map(),
  // The places that are in use. The first `sorted` of them are in order of key.
  in_use: List<Place> = [],
  sorted: Size = 0,
  misses: Int = 0,
}
  // Each key that's found has a place of its own, and those are just the places in use.
  claim every key: Int {
    if @find(key) is some(place) { @in_use.has(place) and @keys.get(place) == key }
  }
  claim every place in @in_use { place < @keys.size and @find(@keys[place]) == place }
  claim @in_use.all_distinct(place => place)
  claim @sorted <= @in_use.size and is_in_order(@keys, @in_use[..@sorted])

type PerfectHash {
  multiplier: u64 = 1,
  bucket_shift: Int where 32 <= it <= 63 = 63,
  pilots: List<u8> = [0, 0],
  places: u32 = 0,
}

pub fn Directory.new() -> Directory { Directory {} }

// A key's place, or none if it hasn't been given one.
pub spec fn Directory.find(self, key: Int) -> Place? { look_up(@hash, @keys, @overflow, key) }

pub spec fn Directory.places_in_use(self) -> [Place] { @in_use }

// The place that `guess` gives for a key.
pub spec fn Directory.guess_for(self, key: Int) -> Place { @hash.guess_for(key) }

spec fn look_up(hash: PerfectHash, keys: [Int], overflow: Map<Int, Place>, key: Int) -> Place? {
  if keys.get(hash.guess_for(key)) == key { hash.guess_for(key) } else { overflow.get(key) }
}

pub spec fn is_in_order(keys: [Int], places: [Place]) -> Bool {
  (every place in places { place < keys.size }) and every later in 0..places.size {
    every earlier in 0..later { keys[places[earlier]] < keys[places[later]] }
  }
}

// Every place is below this.
pub fn Directory.places(self) -> Size { @keys.size }

pub fn Directory.key_count(self) -> Size { @in_use.size }

// The key at each place. A free place has a key that `guess` sends elsewhere, so it never matches.
pub fn Directory.keys(self) -> [Int] { @keys }

// Works out where the perfect hash puts each key. A guess is right if `keys()` has that key there.
// It goes in passes, so that all but the reading of the pilots is done by vector instructions.
// Between them, `places` holds each key's bucket and then its pilot.
pub simd fn Directory.guess(self, keys: [Int], edit places: [Place]) {
  require places.size == keys.size, keys.size <= most_guesses

  claim every at, key in keys { places[at] == @guess_for(key) }

  whole = keys.size / 16 * 16
  var folded = [u32(0); most_guesses]
  for at in 0..whole by 8 {
    invariant every done in 0..at {
      places[done] == @hash.bucket_of(@hash.mix(keys[done]))
        and folded[done] == fold(@hash.mix(keys[done]))
    }

    var mixed = [u64(0); 8]
    for k in 0..8 { mixed[k] = @hash.mix(keys[at + k]) }
    for k in 0..8 { places[at + k] = @hash.bucket_of(mixed[k]) }
    for k in 0..8 { folded[at + k] = fold(mixed[k]) }
  }

  // Written out four times, this spends less on the loop itself.
  pilots = @hash.pilots[..]
  for at in 0..whole by 4 {
    invariant every done in 0..at { places[done] == @hash.pilot_for(keys[done]) }
    invariant every left in at..whole { places[left] == @hash.bucket_of(@hash.mix(keys[left])) }

    places[at] = u32(pilots[places[at]])
    places[at + 1] = u32(pilots[places[at + 1]])
    places[at + 2] = u32(pilots[places[at + 2]])
    places[at + 3] = u32(pilots[places[at + 3]])
  }

  for at in 0..whole by 16 {
    invariant every done in 0..at { places[done] == @guess_for(keys[done]) }
    invariant every left in at..whole { places[left] == @hash.pilot_for(keys[left]) }

    var row = [Place(0); 16]
    for k in 0..16 { row[k] = @hash.place_of(folded[at + k], places[at + k]) }
    for k in 0..16 { places[at + k] = row[k] }
  }

  for at in whole..keys.size { places[at] = @hash.guess(keys[at]) }
}

// Returns the place of a key whose guess was wrong, and gives it one if it's new.
pub fn Directory.find_or_add(edit self, key: Int) -> Place {
  proved require @keys.get(@guess_for(key)) != key

  claim @find(key) == result
  claim every other: Int { other == key or @find(other) == (old self).find(other) }
  claim every other: Int { @guess_for(other) == (old self).guess_for(other) }
  claim if (old self).find(key) is some(place) {
    result == place and @places() == (old self).places()
  } else {
    result == (old self).places() and @places() == result + 1
  }

  @misses += 1
  @overflow.get_or_insert_by(key, () => {
    @in_use.push(Place(@keys.size))
    @keys.push(key)
    Place(@keys.size - 1)
  })
}

// Returns the places that are in use, in order of key.
pub fn Directory.in_order(self) -> [Place] {
  claim result == @places_in_use() and is_in_order(@keys(), result)
  claim every place in result { @find(@keys()[place]) == place }
  claim every key: Int {
    if @find(key) is some(place) { result.has(place) }
  }

  if @sorted < @in_use.size { panic("the directory is sorted after it gets new keys") }
  @in_use
}

// Call this before `in_order`.
pub fn Directory.sort(edit self) {
  claim @sorted == @in_use.size and @keys == old @keys
  claim every key: Int { @find(key) == (old self).find(key) }

  var newcomers = @in_use.split_off(@sorted)
  newcomers.sort_by_int(place => @keys[place])
  merge_into(edit @in_use, newcomers, @keys)
  @sorted = @in_use.size
}

// Merging from the back needs no second list.
fn merge_into(edit places: List<Place>, newcomers: [Place], keys: [Int]) {
  proved require is_in_order(keys, places) and is_in_order(keys, newcomers)
  proved require every place in places {
    every newcomer in newcomers { keys[place] != keys[newcomer] }
  }

  claim is_in_order(keys, places)
  claim every place: Place {
    places.has(place) == ((old places).has(place) or newcomers.has(place))
  }

  spec before = places
  var older = places.size
  places.extend(newcomers)
  for earlier in reverse 0..newcomers.size {
    invariant is_merged_from(places, before, older, newcomers, earlier, keys)

    while older > 0 and keys[places[older - 1]] > keys[newcomers[earlier]] {
      invariant is_merged_from(places, before, older, newcomers, earlier + 1, keys)

      places[older + earlier] = places[older - 1]
      older -= 1
    }

    places[older + earlier] = newcomers[earlier]
  }
}

// The back of `places` is done. It has those of `left` from `i` on, and of `right` from `j` on.
spec fn is_merged_from(
  places: [Place],
  left: [Place],
  i: Int,
  right: [Place],
  j: Int,
  keys: [Int],
) -> Bool {
  0 <= i <= left.size
    and 0 <= j <= right.size
    and places.size == left.size + right.size
    and (every place in places { place < keys.size })
    and (every at in 0..i { places[at] == left[at] })
    and (every later in i + j..places.size {
      (every at in i + j..later { keys[places[at]] < keys[places[later]] })
        and (every at in 0..i {
          keys.get(left[at]) is some(key) and key < keys[places[later]]
        })
        and (every at in 0..j {
          keys.get(right[at]) is some(key) and key < keys[places[later]]
        })
    })
    and every place: Place {
      places[i + j..].count_of(place) == left[i..].count_of(place) + right[j..].count_of(place)
    }
}

pub fn Directory.is_worth_rebuilding(self) -> Bool {
  @misses > misses_per_key * @key_count() + misses_per_rebuild
}

// Makes a perfect hash of all the keys. Returns where each was, in order of key, and `in_order`
// says where they are now.
pub fn Directory.rebuild(edit self) -> List<Place> {
  claim every key: Int { (@find(key) is none) == ((old self).find(key) is none) }
  claim result.size == @key_count()
  claim every rank, place in @places_in_use() { (old self).find(@keys()[place]) == result[rank] }

  @sort()
  before = @in_use.take()
  keys = before.map(place => @keys[place])

  // Keys that one multiplier crowds into a few buckets get another the next time.
  multiplier = @hash.multiplier *% 0x9e37_79b9_7f4a_7c15
  self = Directory {}
  @hash = PerfectHash.new(keys, multiplier)
  @fill(keys)
  before
}

// Gives places to these keys, which are in order.
fn Directory.fill(edit self, keys: [Int]) {
  proved require @keys.is_empty() and @overflow.is_empty() and @in_use.is_empty()
  proved require every later in 0..keys.size {
    every earlier in 0..later { keys[earlier] < keys[later] }
  }

  claim @in_use.size == keys.size
  claim every rank, key in keys { @keys[@in_use[rank]] == key }

  first = keys.first() else return

  // The first key marks the free places, as well as its own.
  @keys = List.filled(@hash.places, first)
  @in_use = List.filled(keys.size, 0)
  @sorted = keys.size
  for rank, key in keys {
    invariant @in_use.size == keys.size
    invariant if rank > 0 { @in_use[0] == @hash.guess_for(first) }
    invariant every done in 0..rank {
      @keys.get(@in_use[done]) == keys[done]
        and look_up(@hash, @keys, @overflow, keys[done]) == @in_use[done]
    }

    invariant every held in @keys {
      held == first or any done in 0..rank { keys[done] == held }
    }

    invariant every held, _ in @overflow {
      any done in 0..rank { keys[done] == held }
    }

    var place = @hash.guess(key)
    is_taken = rank > 0 and (place == @in_use[0] or @keys[place] != first)
    if is_taken {
      place = Place(@keys.size)
      @keys.push(key)
      @overflow[key] = place
    }

    @keys[place] = key
    @in_use[rank] = place
  }
}

spec fn PerfectHash.guess_for(self, key: Int) -> Place {
  opaque

  @place_of(fold(@mix(key)), @pilot_for(key))
}

spec fn PerfectHash.pilot_for(self, key: Int) -> u32 {
  u32(@pilots.get(@bucket_of(@mix(key))) else 0)
}

inline fn PerfectHash.guess(self, key: Int) -> Place {
  claim result == @guess_for(key)

  mixed = @mix(key)
  @place_of(fold(mixed), @pilots[@bucket_of(mixed)])
}

inline fn PerfectHash.mix(self, key: Int) -> u64 { u64.wrap(key) *% @multiplier }

inline fn PerfectHash.bucket_of(self, mixed: u64) -> u32 { u32.wrap(mixed >> @bucket_shift) }

inline fn fold(mixed: u64) -> u32 { u32.wrap(mixed ^ (mixed >> 32)) }

inline fn PerfectHash.place_of(self, folded: u32, pilot: u32) -> Place {
  piloted = folded *% ((pilot <<% 1) | 1)
  Place((u64(piloted) * u64(@places)) >> 32)
}

// Picks pilots that keep these keys apart. That's only for speed, and may fail for a few of them.
fn PerfectHash.new(keys: [Int], multiplier: u64) -> PerfectHash {
  // With about two keys in a bucket and a ninth of the places free, a pilot takes a few tries.
  bucket_bits = u64(keys.size * 2 / 5).bit_width().clamp(1, 32)
  var hash = PerfectHash {
    multiplier,
    bucket_shift: 64 - bucket_bits,
    pilots: List.filled(1 << bucket_bits, 0),
    places: u32(keys.size + keys.size / 8),
  }

  // A counting sort brings each bucket's keys together, from `starts[bucket]` on.
  var starts = List.filled(hash.pilots.size + 1, u32(0)), folded = List.filled(keys.size, u32(0))
  for key in keys { starts[hash.bucket_of(hash.mix(key))] += 1 }
  for bucket in 1..starts.size { starts[bucket] += starts[bucket - 1] }
  for key in keys {
    edit start = starts[hash.bucket_of(hash.mix(key))]
    start -= 1
    folded[start] = fold(hash.mix(key))
  }

  // The fullest buckets go first, while most places are free.
  var buckets = List.filled_by(hash.pilots.size, bucket => u32(bucket))
  buckets.sort_by_int(bucket => Int(starts[bucket]) - starts[bucket + 1])
  var is_taken = List.filled(hash.places, false)
  for bucket in buckets {
    hash.pilots[bucket] =
      hash.take_places(folded[starts[bucket]..starts[bucket + 1]], edit is_taken)
  }

  hash
}

// Returns a pilot that sends all of a bucket's keys to free places, and takes those, if there is
// one.
fn PerfectHash.take_places(self, bucket: [u32], edit is_taken: [Bool]) -> u8 {
  for number in 0..256 {
    pilot = u8(number)
    var clashes = 0
    for folded in bucket { clashes += Int(is_taken[@place_of(folded, pilot)]) }
    if clashes > 0 { continue }

    // They may still clash with each other.
    for folded in bucket {
      clashes += Int(replace(edit is_taken[@place_of(folded, pilot)], true))
    }

    if clashes == 0 { return pilot }
    for folded in bucket { is_taken[@place_of(folded, pilot)] = false }
  }

  0
}
