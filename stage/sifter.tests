import random

fn readings_of(size: Size, seed: Int) -> List<Reading> {
  var rng = random.new(seed)
  List.filled_by(size, _ => {
    Reading {
      time: 10 + rng.below(10),
      key: rng.below(1 << rng.below(8)),
      value: rng.below(65_536),
    }
  })
}

test "each reading that's taken ends up in its own lane, or with the top key" (seed: u8) {
  readings = readings_of([0, 7, 100, 3000][seed % 4], seed)
  top_key: Int? = [none, 0, 500][seed % 3]
  var sifter = Sifter.new()
  taken = readings[..sifter.sift(readings, 10, 10, top_key, 5000, 5000)]
  expect taken.size >= min(readings.size, block_size) / group * group

  top = taken.filter(reading => reading.key == top_key)
  expect sifter.top_values().sorted() == top.map(reading => u16(reading.value)).sorted()

  sifter.find_homes(3)
  sifter.divert(1, 3)
  for lane in 0..4 {
    expected = taken.filter(reading => {
      reading.key != top_key and lane == if reading.key == 1 { 3 } else { home_of(reading.key, 3) }
    })

    sifter.pick(u8(lane))
    expect sifter.picked_keys() == expected.map(reading => reading.key)
    expect sifter.picked_values() == expected.map(reading => u16(reading.value))
  }
}

test "sifting stops at the group with a time outside the window, or a wide value" {
  var readings = readings_of(40, 0), sifter = Sifter.new()
  at = each(0, 7, 8, 39)
  (time, value) = each((9, 0), (20, 0), (Int.max_value(), 0), (10, -1), (10, 65_536))
  readings[at] = Reading { time, key: 1, value }
  expect sifter.sift(readings, 10, 10, none, 100, 100) == at / group * group
}

test "sifting never takes more than there's room for" {
  readings = List.filled(2000, Reading { time: 0, key: 1, value: 1 })
  room = each(1, 7, 8, 20, Int.max_value())
  var sifter = Sifter.new()
  expect sifter.sift(readings, 0, 1, 1, room, 5000) == min(room, block_size) / group * group
  expect sifter.sift(readings, 0, 1, 2, 5000, room) == min(room, block_size) / group * group
}

test "an early time isn't taken for one in a window that runs past the greatest time" {
  readings = List.filled(group, Reading { time: each(0, 1 << 62), key: 1, value: 1 })
  var sifter = Sifter.new()
  expect sifter.sift(readings, Int.max_value(), Int.max_value(), none, 100, 100) == 0
}
