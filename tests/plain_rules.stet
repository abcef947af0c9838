// README.md's rules for closing windows, refusing readings and filling gaps, the slow and obvious
// way. It calls none of the stage's code. It isn't a .tests file, since a script uses it too.
import heavykeys { Plan, Reading, Row }

// Each window's start and rows, in order.
pub type Windows = List<(Int, List<Row>)>

// Each has the time of the reading that was refused.
pub type Refusal = late(Int) | too_early(Int)

// Whether a sender with that latest time has closed the window at `start`.
pub fn is_closed(plan: Plan, start: Int, latest: Int) -> Bool {
  latest >= i128(start) + plan.window_length + plan.grace
}

pub data PlainSender {
  plan: Plan,
  latest: Int? = none,
  has_returned: Bool = false,
  taken: List<Reading> = [],
  refusals: List<Refusal> = [],
}

pub fn PlainSender.has_closed(self, start: Int) -> Bool {
  @has_returned or is_closed(@plan, start, @latest else 0)
}

pub fn PlainSender.advance_to(edit self, time: Int) { @latest = max(@latest else 0, time) }

pub fn PlainSender.add(edit self, reading: Reading) {
  length = @plan.window_length
  jump = reading.time / length - (@latest else reading.time) / length
  if @has_closed(reading.time / length * length) {
    @refusals.push(:late(reading.time))
  } else if @plan.max_jump is some(limit) and jump > limit {
    @refusals.push(:too_early(reading.time))
  } else {
    @taken.push(reading)
    @advance_to(reading.time)
  }
}

// Adds the empty windows that the plan asks for, from the first of these to the last that has ended
// by `latest`.
pub fn with_gaps_filled(plan: Plan, take windows: Windows, latest: Int) -> Windows {
  if plan.publish_empty and windows.first()?.0 is some(first) {
    with_readings = Set.of(windows.map(window => window.0))
    for start in first..=latest - plan.window_length by plan.window_length {
      if not with_readings.has(start) { windows.push((start, [])) }
    }
  }

  windows.sorted_by(window => window.0)
}
