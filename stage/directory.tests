import random

type Step = look_up(List<Int>) | rebuild

fn Directory.places_of(edit self, keys: [Int]) -> List<Place> {
  keys.map(key => {
    var guess = [Place(0)]
    @guess([key], edit guess)
    if @keys().get(guess[0]) == key { guess[0] } else { @find_or_add(key) }
  })
}

test "each key keeps a place of its own, and the places are listed in order of key" (
  steps: List<Step>,
) {
  var directory = Directory.new(), model = Map<Int, Place>()
  for step in steps {
    if step is :look_up(keys) {
      for at, place in directory.places_of(keys) {
        expect model.get_or_insert(keys[at], place) == place
      }
    } else {
      kept = model.keys().sorted()
      before = kept.map(key => model[key])
      expect directory.rebuild() == before
      model = Map.of(kept, key => (key, directory.places_of([key])[0]))
    }

    directory.sort()
    expect directory.in_order() == model.keys().sorted().map(key => model[key])
    expect model.all((key, place) => directory.keys()[place] == key)
  }
}

test "after a rebuild, the perfect hash finds nearly every key" {
  var rng = random.new(1), directory = Directory.new()
  stride = each(0, 1, 1000, 1 << 32, 1 << 48)
  keys = List.filled_by(each(5000, 8000), at => if stride == 0 {
    Int.wrap(rng.next())
  } else {
    at * stride
  })

  for _ in 0..4 { _ = directory.places_of(keys) }
  expect directory.is_worth_rebuilding()

  _ = directory.rebuild()
  expect directory.places_of(keys).map(place => directory.keys()[place]) == keys
  expect directory.misses <= keys.size / 100
}

test "guessing many keys at once gives the places that guessing each alone does" (seed: u8) {
  var rng = random.new(seed), directory = Directory.new()
  keys = List.filled_by(Int(seed) + 1, _ => Int.wrap(rng.next()))
  _ = directory.places_of(keys)
  _ = directory.rebuild()
  var guesses = List.filled(keys.size, Place(0))
  directory.guess(keys, edit guesses)
  expect guesses == keys.map(key => directory.hash.guess(key))
}

test "keys that all fall in one bucket are still told apart" {
  // The first rebuild's multiplier turns these into 1, 2, 3 and so on.
  keys = List.filled_by(500, at => Int.wrap(u64(at + 1) *% 0xf1de_83e1_9937_733d))
  var directory = Directory.new()
  _ = directory.places_of(keys)
  _ = directory.rebuild()
  expect directory.overflow.size == 499
  expect directory.places_of(keys).map(place => directory.keys()[place]) == keys
  expect directory.key_count() == 500
}
