type FewKeys = Int where 0 <= it < 8
type Capacity = Int where 0 <= it <= 4

test "an estimate is never too high, and is low by no more than the bound" (
  capacity: Capacity,
  keys: List<FewKeys>,
) {
  var sketch = Sketch.new(capacity)
  for key in keys { sketch.add(key) }
  expect sketch.seen == keys.size and sketch.counts.size <= capacity
  for key in 0..8 {
    missed = keys.count(other => other == key) - (sketch.counts.get(key) else 0)
    expect 0 <= missed <= keys.size / (capacity + 1)
  }
}

test "a heavy key is found after the sketch has filled with others" {
  var sketch = Sketch.new(9)
  for key in 100..1000 { sketch.add(key) }
  for _ in 0..300 { sketch.add(7) }
  expect sketch.counts[7] >= 300 - 120

  sketch.clear()
  expect sketch.seen == 0 and sketch.counts.is_empty()
}
