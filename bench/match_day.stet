// Times a carrier's match day, with two senders and four workers. The senders make up their
// readings as they go, so nearly all of the memory that a run takes is the stage's.
//
// Settings such as `minutes=20 towers=5000000` change the day. `Day` lists them.
import cores
import heavykeys { Mailboxes, Plan, Positive, Reading, Time, Window }
import random

const minute = 60_000

// Readings are made up this many at a time.
const group = 128

pub data Day {
  minutes: Int = 180,
  // How many readings each sender has in a minute, and how many it hands over at once.
  readings: Int = 1_000_000,
  slice: Int = 1000,
  towers: Int = 100_000,
  // How many of the towers are replaced by new ones each minute.
  turnover: Int = 0,
  // The stadium's share of the readings during the match.
  percent: Int = 70,
  // Values are shifted left by this many bits.
  shift: Int = 0,
  // With none, a run only makes up one sender's readings, which shows what that costs.
  workers: Int = 4,
  max_jump: Positive? = none,
  // Each reading comes up to this many milliseconds after its time.
  delay: Int = 0,
  grace: Time = 0,
  // On the command line, 1 turns this on.
  publish_empty: Bool = false,
}

data BadSetting { setting: Text }

fn Day.set(edit self, setting: Str) {
  (name, digits) = setting.cut('=')
  number = digits?.to_int() else fail BadSetting { setting }
  match name {
    "minutes" => @minutes = number
    "readings" => @readings = number
    "slice" => @slice = number
    "towers" => @towers = number
    "turnover" => @turnover = number
    "percent" => @percent = number
    "shift" => @shift = number
    "workers" => @workers = number
    "max_jump" => @max_jump = Positive.of(number) else fail BadSetting { setting }
    "delay" => @delay = number
    "grace" => @grace = Time.of(number) else fail BadSetting { setting }
    "publish_empty" => @publish_empty = number != 0
    else => fail BadSetting { setting }
  }
}

// The stadium fills for a third of the day, is full for a third, and empties in the last.
fn Day.stadium_in_65536(self, number: Int) -> u32 {
  thirds = min(3 * min(number, @minutes - 1 - number), @minutes)
  u32(65_536 * @percent * thirds / (100 * @minutes))
}

inline fn times(a: u64, b: u32) -> u64 { u64(u32.wrap(a)) * u64(b) }

// Each tower gets a different number, of up to 63 bits.
inline fn number_of(tower: u64) -> Int {
  mixed = times(tower, 0x9e37_79b1)
  Int.wrap((times(mixed >> 13, 0x735a_2d97) & 0x7fff_ffff_0000_0000) | (mixed & 0xffff_ffff))
}

// Runs eight xorshift generators side by side, so that a run measures the stage more than it does
// this.
simd fn Day.make_up(self, edit readings: [Reading], edit seeds: [u64; 8], time: Time) {
  number = time / minute
  stadium = u64(@stadium_in_65536(number))
  (towers, first_tower) = (u32(@towers), u64(2 + number * @turnover))
  shift = @shift & 63
  delays = u32(min(@delay, time) + 1)
  var state = seeds, keys = [0; group], values = [0; group]
  for at in 0..readings.size - group + 1 by group {
    for from in 0..group by 8 {
      for k in 0..8 {
        state[k] ^= state[k] <<% 13
        state[k] ^= state[k] >> 7
        state[k] ^= state[k] <<% 17

        // Squaring gives the busiest tenth of the towers about a third of the traffic.
        rank = times(times(state[k], u32.wrap(state[k])) >> 32, towers) >> 32
        keys[from + k] = number_of(if (state[k] >> 48) < stadium { 1 } else { first_tower +% rank })
        values[from + k] = Int(40 + (times(state[k] >> 16, 1461) >> 32)) <<% shift
      }
    }

    for k in 0..group {
      // The key and the value are random, and so will do to draw a delay from.
      delay = times(times(u64.wrap(keys[k] ^ values[k]), 0x9e37_79b1), delays) >> 32
      readings[at + k] = Reading {
        time: max(time -% Int.wrap(delay), 0),
        key: keys[k],
        value: values[k],
      }
    }
  }

  seeds = state
}

fn Day.feed<E>(self, sender: Int, hand_over: fn([Reading]) fails E) {
  var rng = random.new(sender), seeds = [u64(0); 8]
  for edit seed in seeds { seed = rng.next() }

  at_once = max(@slice, 1000)
  var readings = List.filled(at_once.round_up(group), Reading { time: 0, key: 0, value: 0 })
  for number in 0..@minutes {
    for at in 0..@readings by at_once {
      @make_up(edit readings, edit seeds, number * minute + at * minute / @readings)
      for slice in readings[..min(at_once, @readings - at)].chunks(@slice) { hand_over(slice) }
    }
  }
}

locked port Report = Summary { add, text }

// `checksum` covers every field of every window, so that two builds can be compared by it.
type Summary { windows: Int = 0, rows: Int = 0, readings: Int = 0, checksum: u64 = 0 }

fn Summary.add(edit self, window: Window) {
  var checksum = @checksum +% u64(window.start) +% u64(window.duplicated_rows)
  for load in window.loads { checksum = checksum *% 31 +% u64(load) }
  for row in window.rows {
    extremes = u64.wrap(row.min) *% 5 +% u64.wrap(row.max) *% 9
    totals = u64(row.count) *% 3 +% u64.wrap(row.sum) +% extremes
    checksum = checksum.rotate_left(7) +% (u64.wrap(row.key) ^ totals)
  }

  @windows += 1
  @rows += window.rows.size
  @readings += window.loads.sum()
  @checksum = checksum
}

fn Summary.text(self) -> Text {
  "{@windows} windows, {@rows} rows, {@readings} readings, checksum {@checksum.hex(16)}"
}

// Returns a line that sums up what was published.
pub fn Day.run(self) -> Text {
  plan = Plan {
    window_length: minute,
    senders: 2,
    workers: @workers,
    max_jump: @max_jump,
    grace: @grace,
    publish_empty: @publish_empty,
  }

  with Report = Summary {}, Mailboxes = heavykeys.mailboxes(plan) {
    cores.each(plan.threads(), thread => {
      heavykeys.run_thread(
        thread,
        (edit sender) => @feed(sender.index, readings => sender.add_all(readings)),
        window => Report.add(window),
      )
    })

    Report.text()
  }
}

fn Day.run_without_stage(self) -> Text {
  var checksum = 0
  @feed(0, readings => { checksum ^= readings[0].key })
  "one sender's readings, checksum {checksum.hex(16)}"
}

fn main() {
  var day = Day {}
  for setting in Env.args() { day.set(setting.utf8_lossy()) }

  start = Clock.monotonic()
  Console.print(if day.workers == 0 { day.run_without_stage() } else { day.run() })
  Log.line("in {Clock.monotonic() - start}")
}
