import random

type FewKeys = Int where 0 <= it < 8
type SmallCapacity = Int where 0 <= it <= 4

fn Sketch.add(edit self, key: Int) { @add_all([key]) }

fn Sketch.count_of(self, key: Int) -> Int {
  @counts().first_where(counter => counter.key == key)?.count else 0
}

// The sketch as a textbook has it.
fn plain_counts(capacity: Size, keys: [Int]) -> List<Counter> {
  var counts = Map<Int, Int>()
  for key in keys {
    if counts.has(key) or counts.size < capacity {
      counts.increment(key)
    } else {
      for _, edit count in counts { count -= 1 }
      counts.retain((_, count) => count > 0)
    }
  }

  counts.map((key, count) => Counter { key, count })
}

test "the counts and their order are the plain sketch's, before and after clearing" (seed: u32) {
  var rng = random.new(seed)
  capacity = [0, 1, 5, 160][rng.below(4)]
  var sketch = Sketch.new(capacity)
  for _ in 0..2 {
    towers = List.filled_by(1 << 10, _ => Int.wrap(rng.next()))
    keys = List.filled_by(1000, _ => if rng.below(9) == 0 {
      0
    } else {
      towers[rng.below(1 << rng.below(11))]
    })

    for chunk in keys.chunks(rng.between(1, 700)) { sketch.add_all(chunk) }
    expect sketch.counts() == plain_counts(capacity, keys)
    sketch.clear()
  }
}

test "an estimate is never too high, and is low by no more than the bound" (
  capacity: SmallCapacity,
  keys: List<FewKeys>,
) {
  var sketch = Sketch.new(capacity)
  for key in keys { sketch.add(key) }
  expect sketch.seen == keys.size and sketch.counts().size <= capacity
  for key in 0..8 {
    missed = keys.count(other => other == key) - sketch.count_of(key)
    expect 0 <= missed <= keys.size / (capacity + 1)
  }
}

test "a heavy key is found after the sketch has filled with others" {
  var sketch = Sketch.new(9)
  for key in 100..1000 { sketch.add(key) }
  for _ in 0..300 { sketch.add(7) }
  expect sketch.count_of(7) >= 300 - 120

  sketch.clear()
  expect sketch.seen == 0 and sketch.counts().is_empty()
}
