// The pure half of a worker: its running totals for each window that's open.
//
// Most readings are added to a cell, at the place that the directory gives their key. Whatever a
// cell can't hold goes into a plain tally, and a window's report has both.
part ledger_proofs

import sorted { SortedMap }
import ./batch { Batch, Entry, all_for, paired }
import ./cell { Cell, empty_cell }
import ./churn { Churn }
import ./directory { Directory, Place, most_guesses }
import ./exact { Totals, counted, counted_is_plain, counted_join, plus }
import ./partial { PackedRow, Partial, unpacked }
import ./totals { Tally, in_rows, is_in_order, part_of, row_of }

// A window has a cell for every key in the directory, even those of other windows. So one that's
// further ahead than this gets none, or memory could grow with the square of `max_open_windows`.
const windows_with_cells = 8

// How many readings ahead a worker asks the processor for things. A batch starts out in the cache
// of its sender's core, and the cells may have been left in another's.
const key_prefetch_distance = 2 * most_guesses
const cell_prefetch_distance = 24

pub type Ledger {
  directory: Directory = Directory.new(),
  churn: Churn = Churn.new(),
  open: SortedMap<Int, Page> = SortedMap.new(),
  // A window's cells are fewer than the directory's places if keys have been added since.
  cells: Map<Int, List<Cell>> = Map(),
}
  claim @open.is_valid()
  claim every window, cells in @cells { @open.has(window) and cells.size <= @directory.places() }

// What each open window has, whether or not it has cells.
type Page { load: Int = 0, tally: Tally = Tally.new() }

// What a worker has to say about a window. `load` is how many readings it counted.
pub data Report { window: Int, load: Int, totals: Partial }

pub fn Ledger.new() -> Ledger {
  claim every window: Int { not result.is_open(window) }
  claim every key: Int { not result.may_pack(key) }

  Ledger {}
}

pub spec fn Ledger.is_open(self, window: Int) -> Bool { @open.has(window) }

// A key's totals so far in a window.
pub spec fn Ledger.totals(self, window: Int, key: Int) -> Totals? {
  page = try @open.get(window)
  cells = @cells.get(window) else return page.tally.totals(key)
  plus(page.tally.totals(key), in_cells(@directory, cells, key))
}

pub spec fn Ledger.load(self, window: Int) -> Int { @open.get(window)?.load else 0 }

// Whether a report could have a cell for this key.
pub spec fn Ledger.may_pack(self, key: Int) -> Bool { @directory.find(key) is not none }

spec fn in_cells(directory: Directory, cells: [Cell], key: Int) -> Totals? {
  (try cells.get(try directory.find(key))).totals()
}

// `closed_through` is the last window that's known to have closed.
pub fn Ledger.add(edit self, window: Int, batch: Batch, closed_through: Int) {
  // The batch is counted exactly, in its own window, and nothing else changes.
  claim every key: Int {
    @totals(window, key) == plus((old self).totals(window, key), counted(batch.entries(), key))
  }

  claim @is_open(window) and @load(window) == (old self).load(window) + batch.size()
  claim every other: Int { other == window or keeps(self, old self, other) }

  // Only an ordinary batch gives a key a cell, and those go only to the key's home.
  claim every key: Int {
    if @may_pack(key) { (old self).may_pack(key) or batch.keys.has(key) }
  }

  if not @open.has(window) { @open_window(window, closed_through) }
  @count(window, batch)
  if @directory.is_worth_rebuilding() { @rebuild() }
}

fn Ledger.count(edit self, window: Int, batch: Batch) {
  proved require @is_open(window)

  claim every key: Int {
    @totals(window, key) == plus((old self).totals(window, key), counted(batch.entries(), key))
  }

  claim @is_open(window) and @load(window) == (old self).load(window) + batch.size()
  claim every other: Int { other == window or keeps(self, old self, other) }
  claim every key: Int {
    if @may_pack(key) { (old self).may_pack(key) or batch.keys.has(key) }
  }

  edit page = @open.get(window) else panic("the window is open")
  page.load += batch.size()
  if batch.heavy_key is none and edit @cells.get(window) is some(cells) {
    page.tally.add(batch.wide)
    add_to_cells(edit @directory, edit cells, edit page.tally, batch.keys, batch.values)
    proof counted_join(batch.narrow(), batch.wide)
  } else {
    add_to_tally(edit page.tally, batch)
  }
}

// Whether two ledgers say the same of a window.
pub spec fn keeps(after: Ledger, before: Ledger, window: Int) -> Bool {
  after.is_open(window) == before.is_open(window)
    and after.load(window) == before.load(window)
    and every key: Int { after.totals(window, key) == before.totals(window, key) }
}

// A stale directory is dropped once the windows that use it have closed, and no more join them.
fn Ledger.open_window(edit self, window: Int, closed_through: Int) {
  proved require not @is_open(window)

  claim @is_open(window) and @load(window) == 0 and every key: Int { @totals(window, key) is none }
  claim every other: Int { other == window or keeps(self, old self, other) }
  claim every key: Int {
    if @may_pack(key) { (old self).may_pack(key) }
  }

  _ = @open.put(window, Page {})
  if @churn.is_time_to_retry() and @cells.is_empty() { @churn = Churn.new() }
  @churn.window_opened(@directory.key_count())
  if @churn.is_stale and @cells.is_empty() { @directory = Directory.new() }
  if not @churn.is_stale and window - windows_with_cells <= closed_through { @cells[window] = [] }
}

fn add_to_tally(edit tally: Tally, batch: Batch) {
  claim every key: Int {
    tally.totals(key) == plus((old tally).totals(key), counted(batch.entries(), key))
  }

  proof counted_join(batch.narrow(), batch.wide)
  tally.add(batch.wide)
  spec before = tally
  if batch.heavy_key is some(key) and not batch.values.is_empty() {
    row = row_of(key, batch.values)
    prove every other: Int {
      part_of(row, other) == counted(all_for(key, batch.values), other)
    } by {
      counted_is_plain(all_for(key, batch.values), other)
    }

    tally.add_row(row)
    return
  }

  for at, key in batch.keys {
    invariant every other: Int {
      tally.totals(other) == plus(before.totals(other), counted(batch.narrow()[..at], other))
    }

    tally.add([Entry { key, value: batch.values[at] }])
  }
}

fn add_to_cells(
  edit directory: Directory,
  edit cells: List<Cell>,
  edit tally: Tally,
  keys: [Int],
  values: [u16],
) {
  spec start = Books { directory: old directory, cells: old cells, tally: old tally }

  proved require keys.size == values.size and cells.size <= directory.places()

  claim has_added(Books { directory, cells, tally }, start, paired(keys, values))
  claim every key: Int {
    directory.find(key) == (old directory).find(key) or keys.has(key)
  }

  var places = [Place(0); most_guesses]
  for from in 0..keys.size by most_guesses {
    spec before = Books { directory, cells, tally }
    to = min(from + most_guesses, keys.size)
    directory.guess(keys[from..to], edit places[..to - from])
    add_all(
      edit directory,
      edit cells,
      edit tally,
      places[..to - from],
      keys[from..to],
      values[from..to],
    )
    proof paired_slice(keys, values, from, to)
    proof added_both(
      start,
      before,
      Books { directory, cells, tally },
      paired(keys, values),
      from,
      to,
    )
  }

  prove every key: Int { counted(paired(keys, values), key) is none or keys.has(key) } by {
    counted_is_plain(paired(keys, values), key)
  }
}

// Adds each value to its key's cell.
fn add_all(
  edit directory: Directory,
  edit cells: List<Cell>,
  edit tally: Tally,
  guesses: [Place],
  keys: [Int],
  values: [u16],
) {
  spec start = Books { directory: old directory, cells: old cells, tally: old tally }

  proved require keys.size == values.size and keys.size == guesses.size
  proved require cells.size <= directory.places()
  proved require every at, key in keys { guesses[at] == directory.guess_for(key) }

  claim has_added(Books { directory, cells, tally }, start, paired(keys, values))

  cells.grow_to(directory.places(), empty_cell)
  var at = 0
  while at < keys.size {
    invariant has_added(Books { directory, cells, tally }, start, paired(keys, values)[..at])

    spec before = Books { directory, cells, tally }
    spec from = at
    at += add_until_stuck(edit cells, directory, guesses[at..], keys[at..], values[at..])
    spec stuck = Books { directory, cells, tally }
    proof paired_slice(keys, values, from, keys.size)
    proof added_both(start, before, stuck, paired(keys, values), from, at)
    if at == keys.size { return }

    add_one(edit directory, edit cells, edit tally, guesses[at], keys[at], values[at])
    prove paired(keys, values)[at..at + 1] == [Entry { key: keys[at], value: values[at] }]
    proof added_both(
      start,
      stuck,
      Books { directory, cells, tally },
      paired(keys, values),
      at,
      at + 1,
    )
    at += 1
  }
}

// Gives the key a cell if it's new, and moves a cell that has filled up to the tally.
inline fn add_one(
  edit directory: Directory,
  edit cells: List<Cell>,
  edit tally: Tally,
  guess: Place,
  key: Int,
  value: u16,
) {
  spec start = Books { directory: old directory, cells: old cells, tally: old tally }

  proved require cells.size == directory.places() and guess == directory.guess_for(key)

  claim cells.size == directory.places()
  claim has_added(Books { directory, cells, tally }, start, [Entry { key, value }])

  is_right = directory.keys().get(guess) == key
  place = if is_right { guess } else { directory.find_or_add(key) }
  if place == cells.size { cells.push(empty_cell) }
  prove directory.find(key) == place
  prove every other: Int { other == key or directory.find(other) != place }
  prove every other: Int {
    in_cells(directory, cells, other) == in_cells(old directory, old cells, other)
  }

  if not cells[place].add(value) {
    tally.add_row(replace(edit cells[place], empty_cell).row(key))
    tally.add([Entry { key, value }])
  }
}

// The worker's hot loop. It stops at a wrong guess or a full cell, and returns how many it added.
fn add_until_stuck(
  edit cells: [Cell],
  directory: Directory,
  guesses: [Place],
  keys: [Int],
  values: [u16],
) -> Size {
  require directory.places() == cells.size, keys.size == guesses.size, values.size == guesses.size
  proved require every at, key in keys { guesses[at] == directory.guess_for(key) }

  claim result <= keys.size and cells.size == old cells.size
  claim every key: Int {
    in_cells(directory, cells, key)
      == plus(in_cells(directory, old cells, key), counted(paired(keys, values)[..result], key))
  }

  known = directory.keys()
  for at, place in guesses {
    invariant every key: Int {
      in_cells(directory, cells, key)
        == plus(in_cells(directory, old cells, key), counted(paired(keys, values)[..at], key))
    }

    keys.prefetch(at + key_prefetch_distance)
    if guesses.get(at + cell_prefetch_distance) is some(later) {
      known.prefetch(later)
      cells.prefetch(later)
    }

    if place >= known.size or known[place] != keys[at] { return at }
    prove every key: Int { (directory.find(key) == place) == (key == keys[at]) }
    if not cells[place].add(values[at]) { return at }
  }

  guesses.size
}

// Removes the oldest window and reports on it, if it has closed.
pub fn Ledger.close_next(edit self, closed_through: Int) -> Report? {
  // A window is reported just when it has closed, and the oldest goes first.
  claim if result is some(report) {
    report.window <= closed_through and (old self).is_open(report.window) and every window: Int {
      if @is_open(window) { window > report.window }
    }
  } else {
    every window: Int {
      if @is_open(window) { window > closed_through }
    }
  }

  // The report has all that was counted in it, and the other windows are left alone.
  claim if result is some(report) {
    report.load == (old self).load(report.window) and every key: Int {
      report.totals.totals(key) == (old self).totals(report.window, key)
    }
  }

  claim every other: Int { other == result?.window or keeps(self, old self, other) }
  claim every key: Int {
    if @may_pack(key) { (old self).may_pack(key) }
  }

  claim if result is some(report) {
    every row in report.totals.packed { (old self).may_pack(row.key) }
  }

  if (try @open.first()).key > closed_through { return none }
  oldest = try @open.pop_first()
  var packed = List<PackedRow>()
  if take @cells.swap_remove(oldest.key) is some(cells) {
    @directory.sort()
    packed = pack(@directory, cells)
    @churn.window_closed(@directory.key_count(), packed.size, oldest.value.load)
    if @churn.is_stale and @cells.is_empty() { @directory = Directory.new() }
  }

  totals = Partial.new(packed, oldest.value.tally.sorted_rows())
  Report { window: oldest.key, load: oldest.value.load, totals }
}

// Returns the cells that aren't empty, in order of key.
fn pack(directory: Directory, cells: [Cell]) -> List<PackedRow> {
  claim is_in_order(unpacked(result))
  claim every key: Int {
    in_rows(unpacked(result), key) == in_cells(directory, cells, key)
  }

  claim every row in result { directory.find(row.key) is not none }

  keys = directory.keys()
  var packed = List<PackedRow>()
  packed.reserve_exact(directory.key_count())
  places = directory.in_order()
  for rank, place in places {
    invariant is_in_order(unpacked(packed))
    invariant every row in packed {
      directory.find(row.key) is not none and (rank == places.size or row.key < keys[places[rank]])
    }

    invariant every key: Int {
      in_rows(unpacked(packed), key)
        == if rank == places.size or key < keys[places[rank]] {
          in_cells(directory, cells, key)
        } else {
          none
        }
    }

    prove every key: Int {
      if keys[place] < key and (rank + 1 == places.size or key < keys[places[rank + 1]]) {
        directory.find(key) is none
      }
    }

    cell = cells.get(place) else continue

    // Which towers were quiet is too hard to predict for a branch.
    packed.push(PackedRow { key: keys[place], cell })
    packed.truncate(packed.size - Int(cell.is_empty()))
  }

  packed
}

// Rebuilds the directory, and moves each open window's cells to their keys' new places.
fn Ledger.rebuild(edit self) {
  claim every window: Int { keeps(self, old self, window) }
  claim every key: Int { @may_pack(key) == (old self).may_pack(key) }

  spec earlier = @directory
  before = @directory.rebuild()
  for _, edit cells in @cells {
    cells = moved(cells, before, @directory, proof_only(earlier))
  }
}

// `before` has the place that each key had in `earlier`, in order of key.
fn moved(
  cells: [Cell],
  before: [Place],
  directory: Directory,
  earlier: ProofOnly<Directory>,
) -> List<Cell> {
  proved require before.size == directory.key_count()
  proved require every key: Int { (directory.find(key) is none) == (earlier.find(key) is none) }
  proved require every rank, place in directory.places_in_use() {
    earlier.find(directory.keys()[place]) == before[rank]
  }

  claim result.size == directory.places()
  claim every key: Int {
    in_cells(directory, result, key) == in_cells(earlier, cells, key)
  }

  var all = List.filled(directory.places(), empty_cell)
  places = directory.in_order()
  for rank, place in places {
    invariant every at in 0..places.size {
      all[places[at]] == if at < rank { cells.get(before[at]) else empty_cell } else { empty_cell }
    }

    if cells.get(before[rank]) is some(cell) { all[place] = cell }
  }

  all
}
