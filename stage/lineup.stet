// The pure half of the publisher. It puts the mergers' windows back in order, and says whose turn
// it is. Nothing is sent or kept for an empty window, so a silence of any length takes no memory.
import sorted { SortedMap }

pub type Lineup<T: Owned> {
  // Whether the empty windows after the first with contents get a turn too.
  fills_gaps: Bool,
  waiting: SortedMap<Int, T> = SortedMap.new(),
  last_turn: Int? = none,
}

// An empty window has no contents.
pub data Turn<T: Owned> { window: Int, contents: T? }

pub fn Lineup.new(fills_gaps: Bool) -> Lineup<T> { Lineup { fills_gaps } }

pub fn Lineup.add(edit self, window: Int, take contents: T) {
  if @last_turn is some(last) and window <= last { panic("a window never arrives after its turn") }
  if @waiting.put(window, contents) is not none { panic("a window is merged only once") }
}

// Takes the window whose turn it is, or returns none if that hasn't closed. An empty one also has
// to have ended, as those up to `ended_through` have, and those before a closed one with contents.
pub fn Lineup.next(edit self, closed_through: Int, ended_through: Int) -> Turn<T>? {
  if @waiting.first() is some(oldest) and oldest.key <= closed_through {
    if @next_empty(oldest.key - 1) is some(window) { return Turn { window, contents: none } }
    entry = @waiting.pop_first() else panic("the oldest window was just seen")
    @last_turn = entry.key
    return Turn { window: entry.key, contents: take entry.value }
  }

  Turn { window: try @next_empty(min(closed_through, ended_through)), contents: none }
}

// Gives the next window its turn, if it's one of those up to `through`, which are all empty.
fn Lineup.next_empty(edit self, through: Int) -> Int? {
  last = try @last_turn
  if not @fills_gaps or last >= through { return none }
  @last_turn = last + 1
  last + 1
}
