import ./plain { plain_rows }

type FewKeys = Int where -3 <= it <= 3

fn rows_of(entries: [Entry]) -> List<Row> {
  var tally = Tally.new()
  tally.add(entries)
  tally.sorted_rows()
}

test "however readings are shared out, the merged totals are the plain ones" (
  shares: List<List<(FewKeys, Int)>>,
) {
  partials = shares.map(share => rows_of(share.map(((key, value)) => Entry { key, value })))
  pairs = shares.flatten().map(((key, value)) => (Int(key), value))
  var merged = List<Row>()
  for partial in partials { merged = merge(merged, partial) }
  expect merged == plain_rows(pairs)
}

test "extreme keys keep their order, and extreme values their exact sum" {
  (low, high) = (Int.min_value(), Int.max_value())
  partial = rows_of([Entry { key: high, value: high }, Entry { key: low, value: low }])
  expect merge(merge(partial, partial), partial) == [
    Row { key: low, count: 3, sum: i128(low) * 3, min: low, max: low },
    Row { key: high, count: 3, sum: i128(high) * 3, min: high, max: high },
  ]
}

test "one key's values give its plain row, in one part or two" (first: u16, rest: List<u16>) {
  values = [first] + rest
  var tally = Tally.new()
  tally.add_row(row_of(7, [first]))
  if not rest.is_empty() { tally.add_row(row_of(7, rest)) }
  expect tally.sorted_rows() == [row_of(7, values)]
  expect tally.sorted_rows() == plain_rows(values.map(value => (7, Int(value))))
}

expect row_of(7, List.filled(140_000, u16(65_535))).sum == 140_000 * 65_535
expect merge([], []) == []
