test "heavy keys get their own lanes and others their homes, even where slots are crowded" {
  workers = each(1, 3, 8)
  heavy_keys = List.filled_by(each(0, 1, 40, 2000), index => 3 * index - 60)
  lanes = LaneMap.new(workers, heavy_keys)
  for key in -100..6000 {
    if heavy_keys.find(key) is some(index) {
      expect lanes.lane_of(key) == workers + index
    } else {
      expect lanes.lane_of(key) == home_of(key, workers) < workers
    }
  }
}

test "evenly spaced keys are shared evenly among the workers" {
  stride = each(1, 6, 256, 1000, 832_040, 1 << 32, 1 << 48)
  var homes = [0; 6]
  for index in 0..6000 { homes[home_of(index * stride, 6)] += 1 }
  expect homes.all(keys => 880 <= keys <= 1120)
}
