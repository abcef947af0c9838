// The pure half of a worker: its running totals for each window that's open.
//
// Most readings are added to a cell, at the place that the directory gives their key. Whatever a
// cell can't hold goes into a plain tally, and the two are put together when the window closes.
import sorted { SortedMap }
import ./batch { Batch, Entry }
import ./cell { Cell, empty_cell }
import ./directory { Directory, Place }
import ./totals { Row, Tally, merge_all, row_of }

// A window has a cell for every key in the directory, even those of other windows. So one that's
// further ahead than this gets none, or memory could grow with the square of `max_open_windows`.
const windows_with_cells = 8

// Keys that have gone quiet are forgotten once there are this many keys for each active one.
const keys_per_active_key = 4
const spare_keys = 64

pub type Ledger {
  directory: Directory = Directory.new(),
  // Each open window has a tally.
  tallies: SortedMap<Int, Tally> = SortedMap.new(),
  // A window's cells are fewer than the directory's places if keys have been added since.
  cells: Map<Int, List<Cell>> = Map(),
  // Scratch space for a batch's places.
  places: List<Place> = [],
}

pub fn Ledger.new() -> Ledger { Ledger {} }

// `closed_through` is the last window that's known to have closed.
pub fn Ledger.add(edit self, window: Int, batch: Batch, closed_through: Int) {
  edit tally = @tallies.get_or_insert(window, Tally.new())
  tally.add(batch.wide)
  if batch.values.is_empty() { return }
  if batch.heavy_key is some(key) {
    tally.add_row(row_of(key, batch.values))
  } else if window - windows_with_cells > closed_through {
    for at, key in batch.keys { tally.add([Entry { key, value: batch.values[at] }]) }
  } else {
    @places.grow_to(batch.keys.size, 0)
    @directory.look_up(batch.keys, edit @places[..batch.keys.size])
    edit cells = @cells.get_or_insert(window, [])
    cells.grow_to(@directory.places(), empty_cell)
    add_values(edit cells, edit tally, @places[..batch.keys.size], batch)
    if @directory.is_worth_rebuilding() { @rebuild(_ => true) }
  }
}

fn add_values(edit cells: [Cell], edit tally: Tally, places: [Place], batch: Batch) {
  var at = 0
  loop {
    at += add_until_full(edit cells, places[at..], batch.values[at..])
    if at == places.size { return }
    tally.add_row(replace(edit cells[places[at]], empty_cell).row(batch.keys[at]))
  }
}

// Stops at the first value whose cell is full, and returns how many it added.
fn add_until_full(edit cells: [Cell], places: [Place], values: [u16]) -> Size {
  require values.size == places.size

  for at, place in places {
    edit cell = cells[place]
    if cell.is_full() { return at }
    cell.add(values[at])
  }

  places.size
}

// Removes the oldest window if it has closed, and returns its number and its rows, in order of key.
pub fn Ledger.close_next(edit self, closed_through: Int) -> (Int, List<Row>)? {
  if (try @tallies.first()).key > closed_through { return none }
  oldest = try @tallies.pop_first()
  var rows = List<Row>()
  if @cells.swap_remove(oldest.key) is some(cells) {
    @directory.sort()
    for place in @directory.in_order() {
      if cells.get(place) is some(cell) and not cell.is_empty() {
        rows.push(cell.row(@directory.key_at(place)))
      }
    }

    if is_mostly_quiet(@directory.key_count(), rows.size) { @forget_quiet_keys(cells) }
  }

  (oldest.key, merge_all([rows, oldest.value.sorted_rows()]))
}

fn is_mostly_quiet(keys: Size, active: Size) -> Bool {
  keys > keys_per_active_key * active + spare_keys
}

// A key is active if it has readings in an open window, or in the one that has just closed.
fn Ledger.forget_quiet_keys(edit self, just_closed: [Cell]) {
  var is_active = List.filled(@directory.places(), false)
  for place, cell in just_closed { is_active[place] = not cell.is_empty() }
  for _, cells in @cells {
    for place, cell in cells { is_active[place] |= not cell.is_empty() }
  }

  if is_mostly_quiet(@directory.key_count(), is_active.count(active => active)) {
    @rebuild(place => is_active[place])
  }
}

// Rebuilds the directory, and moves each open window's cells to their keys' new places.
fn Ledger.rebuild(edit self, is_wanted: fn(Place) -> Bool) {
  before = @directory.rebuild(is_wanted)
  for _, edit cells in @cells {
    var moved = List.filled(@directory.places(), empty_cell)
    for rank, place in @directory.in_order() {
      if cells.get(before[rank]) is some(cell) { moved[place] = cell }
    }

    cells = moved
  }
}
