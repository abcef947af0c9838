// The slow and obvious count that the tests compare against. It calls none of the stage's code.
import ./totals { Row }

// Totals (key, value) pairs, and returns the rows in order of key.
pub fn plain_rows(pairs: [(Int, Int)]) -> List<Row> {
  Set.of(pairs.map(pair => pair.0)).keys().sorted().map(key => {
    values = pairs.filter(pair => pair.0 == key).map(pair => pair.1)
    var sum: i128 = 0
    for value in values { sum += value }
    in_order = values.sorted()
    Row { key, count: values.size, sum, min: in_order[0], max: in_order[values.size - 1] }
  })
}
