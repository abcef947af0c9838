// The pure half of the publisher. It puts the mergers' windows back in order, and says whose turn
// it is.
import sorted { SortedMap }

pub type Lineup<T: Owned> { waiting: SortedMap<Int, T> = SortedMap.new() }

pub data Turn<T: Owned> { window: Int, contents: T }

pub fn Lineup.new() -> Lineup<T> { Lineup {} }

pub fn Lineup.add(edit self, window: Int, take contents: T) {
  if @waiting.put(window, contents) is not none { panic("a window is merged only once") }
}

// Takes the window whose turn it is, or returns none if that hasn't closed.
pub fn Lineup.next(edit self, closed_through: Int) -> Turn<T>? {
  if (try @waiting.first()).key > closed_through { return none }
  oldest = try @waiting.pop_first()
  Turn { window: oldest.key, contents: take oldest.value }
}
