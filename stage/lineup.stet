// The pure half of the publisher. It puts the mergers' windows back in order, and says whose turn
// it is. Nothing is sent or kept for an empty window, so a silence of any length takes no memory.
import sorted { SortedMap }

pub type Lineup<T: Owned> {
  // Whether the empty windows after the first with contents get a turn too.
  fills_gaps: Bool,
  waiting: SortedMap<Int, T> = SortedMap.new(),
  last_turn: Int? = none,
}
  claim @waiting.is_valid()
  // No window with contents is passed over.
  claim every window: Int {
    if @waiting.has(window) and @last_turn is some(last) { window > last }
  }

// An empty window has no contents.
pub data Turn<T: Owned> { window: Int, contents: T? }

pub fn Lineup.new(fills_gaps: Bool) -> Lineup<T> {
  claim result.fills_gaps == fills_gaps and result.last_turn is none
  claim every window: Int { not result.waiting.has(window) }

  Lineup { fills_gaps }
}

pub fn Lineup.add(edit self, window: Int, take contents: T) {
  claim every other: Int {
    identical(
      @waiting.get(other),
      if other == window { some(old contents) } else { (old @waiting).get(other) },
    )
  }

  claim @fills_gaps == old @fills_gaps and @last_turn == old @last_turn

  if @last_turn is some(last) and window <= last { panic("a window never arrives after its turn") }
  if @waiting.put(window, contents) is not none { panic("a window is merged only once") }
}

// Takes the window whose turn it is, or returns none if that hasn't closed. An empty one also has
// to have ended, as those up to `ended_through` have, and those before a closed one with contents.
pub fn Lineup.next(edit self, closed_through: Int, ended_through: Int) -> Turn<T>? {
  // Turns go forward, only to windows that have closed, and with no gaps if those are filled.
  claim @fills_gaps == old @fills_gaps and @last_turn == (result?.window else old @last_turn)
  claim if result is some(turn) {
    turn.window <= closed_through
      and if (old @last_turn) is some(last) {
        turn.window > last and if @fills_gaps { turn.window == last + 1 }
      }
  }

  // A window that has contents is never called empty, and the others keep theirs.
  claim if result is some(turn) { identical(turn.contents, (old @waiting).get(turn.window)) }
  claim every other: Int {
    other == result?.window or identical(@waiting.get(other), (old @waiting).get(other))
  }

  // An empty window is one that was asked for, isn't the first, and has ended.
  claim if result is some(turn) and turn.contents is none {
    @fills_gaps
      and (old @last_turn) is not none
      and (turn.window <= ended_through or any later: Int {
        turn.window < later <= closed_through and @waiting.has(later)
      })
  }

  // No window is kept waiting once its turn has come.
  claim every window: Int {
    if result is none and @waiting.has(window) { window > closed_through }
  }

  claim if result is none and @fills_gaps and @last_turn is some(last) {
    last >= min(closed_through, ended_through)
  }

  if @waiting.first() is some(oldest) and oldest.key <= closed_through {
    // This is the `later` window of the claim, which shows that the ones before it have ended.
    prove @waiting.has(oldest.key)
    if @next_empty(oldest.key - 1) is some(window) { return Turn { window, contents: none } }
    entry = @waiting.pop_first() else panic("the oldest window was just seen")
    @last_turn = entry.key
    return Turn { window: entry.key, contents: take entry.value }
  }

  Turn { window: try @next_empty(min(closed_through, ended_through)), contents: none }
}

// Gives the next window its turn, if it's one of those up to `through`, which are all empty.
fn Lineup.next_empty(edit self, through: Int) -> Int? {
  proved require every window: Int {
    if @waiting.has(window) { window > through }
  }

  last = try @last_turn
  if not @fills_gaps or last >= through { return none }
  @last_turn = last + 1
  last + 1
}
