fn after_opening(key_counts: [Size]) -> Churn {
  var churn = Churn.new()
  for key_count in key_counts { churn.window_opened(key_count) }
  churn
}

test "a steady set of keys isn't stale, even after a short first window" {
  expect not after_opening([0, 10, 900, 990, 1000, 1000]).is_stale
}

test "three windows of new keys are stale, and there's no new try for a while" {
  var churn = after_opening([0, 100, 200, 300])
  for _ in 4..32 {
    expect churn.is_stale and not churn.is_time_to_retry()
    churn.window_opened(0)
  }

  expect churn.is_time_to_retry()
}

test "a busy window can afford more quiet keys, but not any number of them" {
  (load, most_keys) = each((100, 464), (4000, 1064), (1_000_000, 1664))
  var churn = Churn.new()
  churn.window_closed(most_keys, 100, load)
  expect not churn.is_stale
  churn.window_closed(most_keys + 1, 100, load)
  expect churn.is_stale
}
