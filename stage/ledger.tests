import random
import ./plain { plain_rows }

fn batch_of(heavy_key: Int?, pairs: [(Int, Int)]) -> Batch {
  var batch = Batch.new(heavy_key)
  for (key, value) in pairs { batch.push(key, value) }
  batch
}

test "each window's rows are the plain ones, as keys come and go" (seed: u32) {
  var rng = random.new(seed), ledger = Ledger.new(), model = Map<Int, List<(Int, Int)>>()
  var closed_through = -1
  for step in 0..30 {
    // The keys are few enough to fill their cells, or many, and they drift.
    (keys, first_key) = ([1, 3, 20, 150][rng.below(4)], rng.below(step + 1) / 4 * 100 - 200)
    pairs = List.filled_by([1, 30, 600][rng.below(3)], _ => {
      value = if rng.below(50) == 0 { Int.wrap(rng.next()) } else { rng.below(65_536) }
      (first_key + rng.below(keys), value)
    })

    window = closed_through + [1, 1, 2, 3, 10][rng.below(5)]
    heavy_key = if keys == 1 and rng.below(2) == 0 { first_key } else { none }
    ledger.add(window, batch_of(heavy_key, pairs), closed_through)
    model.get_or_insert(window, []).extend(pairs)

    closed_through += if step == 29 { 10 } else { rng.below(3) / 2 }
    for closed in model.keys().sorted().filter(open => open <= closed_through) {
      report = ledger.close_next(closed_through) else panic("a window with readings is reported")
      expect report.window == closed and report.load == model[closed].size
      expect report.totals.into_rows() == plain_rows(model[closed])
      _ = model.swap_remove(closed)
    }

    expect ledger.close_next(closed_through) is none
  }
}

test "keys that have gone quiet are forgotten, but not those of an open window" {
  var ledger = Ledger.new()
  ledger.add(0, batch_of(none, [(0, 0)]), -1)
  for window in 1..200 {
    ledger.add(window, batch_of(none, List.filled_by(50, at => (window * 50 + at, 1))), window - 2)
    report = ledger.close_next(window - 1) else panic("each window has readings")
    expect report.totals.key_count() == if window == 1 { 1 } else { 50 }
    expect ledger.directory.places() <= 600
  }
}

test "keys that turn over slowly keep their cells, and the old ones are forgotten" {
  var ledger = Ledger.new()
  for window in 0..200 {
    pairs = List.filled_by(50, at => (window * 5 + at, 1))
    ledger.add(window, batch_of(none, pairs), window - 1)
    report = ledger.close_next(window) else panic("each window has readings")
    expect report.totals.packed.size == 50 and report.totals.into_rows() == plain_rows(pairs)
    expect ledger.directory.key_count() <= 300
  }
}

test "windows that are far ahead take no more room than their own keys need" {
  var ledger = Ledger.new()
  for window in 0..100 { ledger.add(window, batch_of(none, [(7, 1)]), -1) }
  expect ledger.cells.size == 8
}
