import ./inbox { last_window, no_window }

// Takes every turn that has come. An empty window's is shown as a dash.
fn turns(edit lineup: Lineup<Char>, closed_through: Int, ended_through: Int) -> List<(Int, Char)> {
  var all = List<(Int, Char)>()
  while lineup.next(closed_through, ended_through) is some(turn) {
    all.push((turn.window, turn.contents else '-'))
  }

  all
}

test "windows come out oldest first, once they have closed" {
  var lineup = Lineup<Char>.new(false)
  lineup.add(7, 'c')
  lineup.add(2, 'a')
  expect turns(edit lineup, 1, 9) == []
  lineup.add(4, 'b')
  expect turns(edit lineup, 6, 9) == [(2, 'a'), (4, 'b')]
  expect turns(edit lineup, 9, 9) == [(7, 'c')]
}

test "an empty window gets a turn after the first with contents, once it has closed and ended" {
  var lineup = Lineup<Char>.new(true)
  expect turns(edit lineup, 0, 9) == []
  lineup.add(2, 'a')
  lineup.add(6, 'b')
  expect turns(edit lineup, 3, 9) == [(2, 'a'), (3, '-')]
  expect turns(edit lineup, 5, 4) == [(4, '-')]
  expect turns(edit lineup, 6, no_window) == [(5, '-'), (6, 'b')]
  expect turns(edit lineup, last_window, 8) == [(7, '-'), (8, '-')]
}

test "no window follows the last" {
  var lineup = Lineup<Char>.new(true)
  lineup.add(last_window - 2, 'a')
  lineup.add(last_window, 'b')
  expect turns(edit lineup, last_window, last_window)
    == [(last_window - 2, 'a'), (last_window - 1, '-'), (last_window, 'b')]
}
