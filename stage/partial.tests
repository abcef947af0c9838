import sim
import tasks
import ./cell { empty_cell }
import ./plain { plain_rows }

type FewKeys = Int where -9 <= it <= 9

data Share { packed: List<(FewKeys, u16)>, wide: List<(FewKeys, Int)> }

test "however readings are shared out and packed, the merged totals are the plain ones" (
  shares: List<Share>,
) {
  var partials = List<Partial>(), all = List<(Int, Int)>()
  for worker, share in shares {
    // A worker packs only the keys that live on it.
    narrow =
      share.packed.filter(((key, _)) => key.floor_mod(shares.size) == worker).first_items(255)
    packed = Set.of(narrow.map(pair => pair.0)).keys().sorted().map(key => {
      var cell = empty_cell
      for (other, value) in narrow { expect other != key or cell.add(value) }
      PackedRow { key, cell }
    })

    wide = share.wide.map(((key, value)) => (Int(key), value))
    pairs = narrow.map(((key, value)) => (Int(key), Int(value))) + wide
    partial = Partial { packed, rows: plain_rows(wide) }
    expect partial.key_count() == plain_rows(pairs).size
    partials.push(partial)
    all += pairs
  }

  expect merge_all(partials).into_rows() == plain_rows(all)
}

test "a search finds every position" {
  packed = List.filled_by(each(0..20), at => PackedRow { key: 2 * at, cell: empty_cell })
  for key in -1..42 {
    expect count_before(packed, key) == packed.count(row => row.key < key)
  }
}

expect merge_all([]).into_rows() == []

test "a key that two workers have packed is never published in two rows" {
  var cell = empty_cell
  expect cell.add(1)
  homes: List<List<Int>> = [[1, 5], [3], [5, 8]]
  partials = homes.map(keys => Partial { packed: keys.map(key => PackedRow { key, cell }) })
  sim.allow_panics(1)
  expect tasks.isolated(() => merge_all(partials).into_rows()) fails tasks.StopReport { .. }
}
