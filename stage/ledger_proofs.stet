// Terms and lemmas for the ledger's proofs.
part of ledger

// One window's part of a ledger.
spec data Books { directory: Directory, cells: List<Cell>, tally: Tally }

spec fn Books.totals(self, key: Int) -> Totals? {
  plus(@tally.totals(key), in_cells(@directory, @cells, key))
}

// Whether `after` is `before` with these readings added. Keys keep their places, since other
// windows have cells there, and a new key's place is past all of those.
spec fn has_added(after: Books, before: Books, entries: [Entry]) -> Bool {
  after.cells.size <= after.directory.places()
    and before.directory.places() <= after.directory.places()
    and (every key: Int {
      after.totals(key) == plus(before.totals(key), counted(entries, key))
    })
    and (every key: Int {
      after.directory.guess_for(key) == before.directory.guess_for(key)
    })
    and every key: Int {
      after.directory.find(key) == before.directory.find(key)
        or (before.directory.find(key) is none
          and counted(entries, key) is not none
          and after.directory.find(key) is some(place)
          and place >= before.directory.places())
    }
}

proof fn added_both(
  first: Books,
  second: Books,
  third: Books,
  entries: [Entry],
  from: Int,
  to: Int,
) {
  require 0 <= from <= to <= entries.size
  require has_added(second, first, entries[..from]), has_added(third, second, entries[from..to])

  claim has_added(third, first, entries[..to])

  counted_join(entries[..from], entries[from..to])
}

proof fn paired_slice(keys: [Int], values: [u16], from: Int, to: Int) {
  require 0 <= from <= to <= keys.size, keys.size == values.size

  claim paired(keys[from..to], values[from..to]) == paired(keys, values)[from..to]
}
