import ./plain { plain_rows }

type FewKeys = Int where -3 <= it <= 3

fn rows_of(entries: [Entry]) -> List<Row> {
  var tally = Tally.new()
  tally.add(entries)
  tally.sorted_rows()
}

test "however readings are shared out, the merged totals are the plain ones" (
  shares: List<List<(FewKeys, Int)>>,
) {
  partials = shares.map(share => rows_of(share.map(((key, value)) => Entry { key, value })))
  pairs = shares.flatten().map(((key, value)) => (Int(key), value))
  expect merge_all(partials) == plain_rows(pairs)
}

test "extreme keys keep their order, and extreme values their exact sum" {
  (low, high) = (Int.min_value(), Int.max_value())
  partial = rows_of([Entry { key: high, value: high }, Entry { key: low, value: low }])
  expect merge_all([partial, partial, partial]) == [
    Row { key: low, count: 3, sum: i128(low) * 3, min: low, max: low },
    Row { key: high, count: 3, sum: i128(high) * 3, min: high, max: high },
  ]
}

expect merge_all([]) == []
