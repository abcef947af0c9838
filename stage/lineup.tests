// Takes every turn that has come.
fn turns(edit lineup: Lineup<Char>, closed_through: Int) -> List<(Int, Char)> {
  var all = List<(Int, Char)>()
  while lineup.next(closed_through) is some(turn) { all.push((turn.window, turn.contents)) }
  all
}

test "windows come out oldest first, once they have closed" {
  var lineup = Lineup<Char>.new()
  lineup.add(7, 'c')
  lineup.add(2, 'a')
  expect turns(edit lineup, 1) == []
  lineup.add(4, 'b')
  expect turns(edit lineup, 6) == [(2, 'a'), (4, 'b')]
  expect turns(edit lineup, 9) == [(7, 'c')]
}
