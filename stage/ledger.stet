// The pure half of a worker: its running totals for each window that's open.
//
// Most readings are added to a cell, at the place that the directory gives their key. Whatever a
// cell can't hold goes into a plain tally, and a window's report has both.
import sorted { SortedMap }
import ./batch { Batch, Entry }
import ./cell { Cell, empty_cell }
import ./churn { Churn }
import ./directory { Directory, Place, most_guesses }
import ./partial { PackedRow, Partial }
import ./totals { Tally, row_of }

// A window has a cell for every key in the directory, even those of other windows. So one that's
// further ahead than this gets none, or memory could grow with the square of `max_open_windows`.
const windows_with_cells = 8

// How many readings ahead a worker asks the processor for things. A batch starts out in the cache
// of its sender's core, and the cells may have been left in another's.
const key_prefetch_distance = 2 * most_guesses
const cell_prefetch_distance = 24

pub type Ledger {
  directory: Directory = Directory.new(),
  churn: Churn = Churn.new(),
  open: SortedMap<Int, Page> = SortedMap.new(),
  // A window's cells are fewer than the directory's places if keys have been added since.
  cells: Map<Int, List<Cell>> = Map(),
}

// What each open window has, whether or not it has cells.
type Page { load: Int = 0, tally: Tally = Tally.new() }

// What a worker has to say about a window. `load` is how many readings it counted.
pub data Report { window: Int, load: Int, totals: Partial }

pub fn Ledger.new() -> Ledger { Ledger {} }

// `closed_through` is the last window that's known to have closed.
pub fn Ledger.add(edit self, window: Int, batch: Batch, closed_through: Int) {
  if not @open.has(window) { @open_window(window, closed_through) }
  edit page = @open.get_or_insert(window, Page {})
  page.load += batch.size()
  edit tally = page.tally
  tally.add(batch.wide)
  if batch.values.is_empty() { return }
  if batch.heavy_key is some(key) {
    tally.add_row(row_of(key, batch.values))
  } else if edit @cells.get(window) is some(cells) {
    var places = [Place(0); most_guesses]
    for from in 0..batch.keys.size by most_guesses {
      keys = batch.keys[from..].first_items(most_guesses)
      @directory.guess(keys, edit places[..keys.size])
      add_all(
        edit @directory,
        edit cells,
        edit tally,
        places[..keys.size],
        keys,
        batch.values[from..from + keys.size],
      )
    }

    if @directory.is_worth_rebuilding() { @rebuild() }
  } else {
    for at, key in batch.keys { tally.add([Entry { key, value: batch.values[at] }]) }
  }
}

// A stale directory is dropped once the windows that use it have closed, and no more join them.
fn Ledger.open_window(edit self, window: Int, closed_through: Int) {
  if @churn.is_time_to_retry() and @cells.is_empty() { @churn = Churn.new() }
  @churn.window_opened(@directory.key_count())
  if @churn.is_stale and @cells.is_empty() { @directory = Directory.new() }
  if not @churn.is_stale and window - windows_with_cells <= closed_through { @cells[window] = [] }
}

// Adds each value to its key's cell, and moves a cell that has filled up to the tally.
fn add_all(
  edit directory: Directory,
  edit cells: List<Cell>,
  edit tally: Tally,
  guesses: [Place],
  keys: [Int],
  values: [u16],
) {
  cells.grow_to(directory.places(), empty_cell)
  var at = 0
  while at < keys.size {
    at += add_until_stuck(edit cells, directory.keys(), guesses[at..], keys[at..], values[at..])
    if at == keys.size { return }

    is_right = directory.keys().get(guesses[at]) == keys[at]
    place = if is_right { guesses[at] } else { directory.find_or_add(keys[at]) }
    if place == cells.size { cells.push(empty_cell) }
    if not cells[place].add(values[at]) {
      tally.add_row(replace(edit cells[place], empty_cell).row(keys[at]))
      tally.add([Entry { key: keys[at], value: values[at] }])
    }

    at += 1
  }
}

// The worker's hot loop. It stops at a wrong guess or a full cell, and returns how many it added.
fn add_until_stuck(
  edit cells: [Cell],
  known: [Int],
  guesses: [Place],
  keys: [Int],
  values: [u16],
) -> Size {
  require known.size == cells.size, keys.size == guesses.size, values.size == guesses.size

  for at, place in guesses {
    keys.prefetch(at + key_prefetch_distance)
    if guesses.get(at + cell_prefetch_distance) is some(later) {
      known.prefetch(later)
      cells.prefetch(later)
    }

    if place >= known.size or known[place] != keys[at] { return at }
    if not cells[place].add(values[at]) { return at }
  }

  guesses.size
}

// Removes the oldest window and reports on it, if it has closed.
pub fn Ledger.close_next(edit self, closed_through: Int) -> Report? {
  if (try @open.first()).key > closed_through { return none }
  oldest = try @open.pop_first()
  var packed = List<PackedRow>()
  if take @cells.swap_remove(oldest.key) is some(cells) {
    @directory.sort()
    packed = pack(@directory, cells)
    @churn.window_closed(@directory.key_count(), packed.size, oldest.value.load)
    if @churn.is_stale and @cells.is_empty() { @directory = Directory.new() }
  }

  totals = Partial.new(packed, oldest.value.tally.sorted_rows())
  Report { window: oldest.key, load: oldest.value.load, totals }
}

// Returns the cells that aren't empty, in order of key.
fn pack(directory: Directory, cells: [Cell]) -> List<PackedRow> {
  keys = directory.keys()
  var packed = List<PackedRow>()
  packed.reserve_exact(directory.key_count())
  for place in directory.in_order() {
    cell = cells.get(place) else continue

    // Which towers were quiet is too hard to predict for a branch.
    packed.push(PackedRow { key: keys[place], cell })
    packed.truncate(packed.size - Int(cell.is_empty()))
  }

  packed
}

// Rebuilds the directory, and moves each open window's cells to their keys' new places.
fn Ledger.rebuild(edit self) {
  before = @directory.rebuild()
  for _, edit cells in @cells {
    var moved = List.filled(@directory.places(), empty_cell)
    for rank, place in @directory.in_order() {
      if cells.get(before[rank]) is some(cell) { moved[place] = cell }
    }

    cells = moved
  }
}
