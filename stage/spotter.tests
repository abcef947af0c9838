const sixteen = Plan { window_length: 1, workers: 16 }

test spread_for {
  sixteen, 50, 1000, false                            => 1
  sixteen, 51, 1000, false                            => 4
  sixteen, 26, 1000, true                             => 2
  sixteen, 25, 1000, true                             => 1
  sixteen, 125, 1000, false                           => 8
  sixteen, 1000, 1000, false                          => 16
  sixteen, 0, 0, true                                 => 1
  Plan { ..sixteen, max_spread: 3 }, 900, 1000, false => 3
  Plan { ..sixteen, workers: 2 }, 60, 1000, false     => 2
  Plan { ..sixteen, workers: 1 }, 900, 1000, false    => 1
}

// Runs up to the next review, with key 7 taking that many of every 100 readings, and with every
// other key appearing once.
fn Spotter.heavy_after(edit self, percent: Int) -> List<Int> {
  @observe(@until_review, at => if at % 100 < percent { 7 } else { 100 + at })
  @review()
  @heavy.keys()
}

test "a key is heavy from when it crosses the threshold until it cools" (seed: u8) {
  var spotter = Spotter.new(sixteen, seed)
  expect spotter.heavy_after(3) == []
  expect spotter.heavy_after(9) == [7]
  expect spotter.heavy_after(5) == [7]
  expect spotter.heavy_after(1) == []
  expect spotter.heavy_after(3) == []
  expect spotter.heavy_after(100) == [7]
  expect spotter.heavy_after(0) == []
}

test "towers that report in turn aren't taken for heavy ones" {
  var spotter = Spotter.new(sixteen, 0)
  towers = 2 * spotter.mean_gap
  spotter.observe(spotter.until_review, at => at % towers)
  spotter.review()
  expect spotter.heavy.is_empty()
}

test "the samples don't depend on how the readings were divided into calls" (cut: u16) {
  var whole = Spotter.new(sixteen, 0), pieces = Spotter.new(sixteen, 0)
  whole.observe(65_536, at => at % 7)
  pieces.observe(cut, at => at % 7)
  pieces.observe(65_536 - Int(cut), at => (at + cut) % 7)
  whole.update_sketch()
  pieces.update_sketch()
  expect whole.sketch.counts() == pieces.sketch.counts()
}
