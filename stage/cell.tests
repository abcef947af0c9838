test "a cell is full after 255 values, and holds even the largest exactly" {
  value = u16(each(0, 1, 65_535))
  var cell = empty_cell
  for count in 0..255 {
    expect cell.is_empty() == (count == 0)
    expect cell.add(value)
  }

  expect not cell.add(5)
  expect cell.row(7) == Row { key: 7, count: 255, sum: 255 * Int(value), min: value, max: value }
}
