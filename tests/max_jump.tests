// With `max_jump`, a reading from far in the future is refused, and costs no other reading.
import heavykeys {
  Late, Mailboxes, Plan, Reading, Row, Sender, Stopped, Time, TooEarly, Window, mailboxes,
}
import random
import ./harness { Few, Published, Shelf, only, plain_totals, published_totals, reading, run }
import ./plain_rules { PlainSender, Refusal }

const plan = Plan { window_length: 60, max_jump: 5 }

with Published = Shelf.new(), Mailboxes = mailboxes(plan)

const bad_slice: List<Reading> = [reading(5, 1, 10), reading(86_405, 2, 20), reading(6, 1, 30)]

test "a reading that's too early is refused, and the sender carries on" {
  run(plan, (edit sender) => {
    expect sender.add_all(bad_slice) fails TooEarly { time: 86_405, position: 1 }
    sender.add_all([reading(6, 1, 30), reading(61, 1, 1)])
  })

  expect published_totals()
    == [(0, [Row { key: 1, count: 2, sum: 40, min: 10, max: 30 }]), (60, [only(1, 1)])]
}

test "the limit is in whole windows, from the one that the last reading was in" {
  taken = [reading(5, 1, 10), reading(359, 1, 2), reading(659, 1, 3)]
  is_one_slice = each(false, true)
  run(plan, (edit sender) => if is_one_slice {
    sender.add_all(taken)
  } else {
    sender.add(taken[0])
    expect sender.add(reading(360, 1, 1)) fails TooEarly { time: 360, position: 0 }
    sender.add(taken[1])
    sender.add(taken[2])
    expect sender.add(reading(960, 1, 4)) fails TooEarly { time: 960, position: 0 }
  })

  expect published_totals() == [(0, [only(1, 10)]), (300, [only(1, 2)]), (600, [only(1, 3)])]
}

test "a first reading may have any time, even after an empty slice" {
  run(plan, (edit sender) => {
    sender.add_all([])
    sender.add(reading(1_800_000_000, 1, 10))
  })

  expect published_totals() == [(1_800_000_000, [only(1, 10)])]
}

test "a sender that has been advanced knows the time, even if that's 0" {
  run(plan, (edit sender) => {
    sender.advance_to(0)
    expect sender.add(reading(1_800_000_000, 1, 10)) fails TooEarly {
      time: 1_800_000_000,
      position: 0,
    }
  })

  expect published_totals() == []
}

test "advance_to gets a sender past a real silence" {
  run(plan, (edit sender) => {
    sender.add(reading(5, 1, 10))
    expect sender.add(reading(86_405, 2, 20)) fails TooEarly { time: 86_405, position: 0 }
    sender.advance_to(86_405)
    sender.add(reading(86_405, 2, 20))
    expect sender.add(reading(6, 1, 30)) fails Late { time: 6, position: 0 }
  })

  expect published_totals() == [(0, [only(1, 10)]), (86_400, [only(2, 20)])]
}

test "each sender goes by its own window alone" {
  two = Plan { ..plan, senders: 2 }
  with Mailboxes = mailboxes(two) {
    simulate(only: [], () => run(two, (edit sender) => if sender.index == 0 {
      sender.add(reading(5, 1, 10))
      expect sender.add(reading(86_405, 1, 20)) fails TooEarly { time: 86_405, position: 0 }
    } else {
      sender.add(reading(86_405, 1, 7))
    }))
  }

  expect published_totals() == [(0, [only(1, 10)]), (86_400, [only(1, 7)])]
}

test "a refusal that isn't caught stops the stage, and closes no window" {
  expect simulate(only: [], () => run(plan, (edit sender) => {
    sender.add_all([reading(5, 1, 10), reading(61, 1, 1), reading(86_405, 2, 20)])
  })) fails TooEarly { time: 86_405, position: 2 }

  expect published_totals() == [(0, [only(1, 10)])]
}

test "a reading that's too early in a long slice is refused at its own position" {
  readings = List.filled_by(10_000, at => reading(if at == 7001 { 86_405 } else { 5 }, 7, 1))
  run(plan, (edit sender) => {
    expect sender.add_all(readings) fails TooEarly { time: 86_405, position: 7001 }
    sender.add_all(readings[7002..])
  })

  expect published_totals() == [(0, [Row { key: 7, count: 9999, sum: 9999, min: 1, max: 1 }])]
}

test "a clock that runs fast stays within the limit, and makes the good readings late" {
  run(plan, (edit sender) => {
    sender.add(reading(0, 1, 1))
    for time in 1..=3 {
      sender.add(reading(240 * time, 1, 1))
      expect sender.add(reading(time, 1, 1)) fails Late { time, position: 0 }
    }
  })

  expect published_totals() == [0, 240, 480, 720].map(start => (start, List.filled(1, only(1, 1))))
}

test "there's no limit unless the plan has one" {
  unlimited = Plan { window_length: 60 }
  with Mailboxes = mailboxes(unlimited) {
    run(unlimited, (edit sender) => {
      expect sender.add_all(bad_slice) fails Late { time: 6, position: 2 }
    })
  }

  expect published_totals() == [(0, [only(1, 10)]), (86_400, [only(2, 20)])]
}

test "the largest limit lets a sender jump to the largest time" {
  largest = Int.max_value()
  widest = Plan { window_length: 1, max_jump: largest }
  with Mailboxes = mailboxes(widest) {
    run(widest, (edit sender) => sender.add_all([reading(1, 1, 1), reading(largest, 1, 2)]))
  }

  expect published_totals() == [(1, [only(1, 1)]), (largest, [only(1, 2)])]
}

expect "{TooEarly { time: 86_405, position: 1 }}"
  == "a reading for time 86405 was more than max_jump windows ahead of its sender"

// Adds the readings, skipping each one that's refused. Returns the refusals, with their times.
fn add_skipping(edit sender: Sender, readings: [Reading]) -> List<Refusal> {
  var refusals = List<Refusal>(), rest = readings
  loop {
    sender.add_all(rest) catch problem {
      (refusal, position) = match problem {
        Late(late) => (Refusal.late(late.time), late.position)
        TooEarly(early) => (Refusal.too_early(early.time), early.position)
        Stopped(stopped) => fail stopped
      }

      refusals.push(refusal)
      rest = rest[position + 1..]
      continue
    }

    return refusals
  }
}

test "a tower whose clock is a day ahead costs just its own reading" {
  good = List.filled_by(19_999, at => Reading { time: at * 600 / 20_000, key: at % 7, value: at })
  readings = good[..1000] + [Reading { time: 86_430, key: 9, value: 1 }] + good[1000..]
  run(plan, (edit sender) => {
    refusals = add_skipping(edit sender, readings)
    expect refusals.size == 1
    expect refusals[0] == :too_early(86_430)
  })

  expect published_totals() == plain_totals(60, good)
}

type Call = add(List<Reading>) | advance(Time)

fn make_calls(edit sender: Sender, calls: [Call]) -> List<Refusal> {
  var refusals = List<Refusal>()
  for call in calls {
    match call {
      :add(readings) => refusals += add_skipping(edit sender, readings)
      :advance(time) => sender.advance_to(time)
    }
  }

  refusals
}

fn plain_sender_after(rules: Plan, calls: [Call]) -> PlainSender {
  var sender = PlainSender { plan: rules }
  for call in calls {
    match call {
      :add(readings) => for reading in readings { sender.add(reading) }
      :advance(time) => sender.advance_to(time)
    }
  }

  sender
}

type Soon = Int where 0 <= it <= 20

// Small times often fall on either side of a limit, and a bad clock may say anything.
type Stamp = soon(Soon) | wild(Time)
type Step = add(List<Stamp>) | advance(Stamp)

fn Stamp.time(self) -> Time {
  match self {
    :soon(time) => time
    :wild(time) => time
  }
}

fn Step.call(self) -> Call {
  match self {
    :add(stamps) => :add(stamps.map(stamp => Reading { time: stamp.time(), key: 1, value: 1 }))
    :advance(stamp) => :advance(stamp.time())
  }
}

test "whatever the clocks say, each sender refuses just what the plain rules do" (
  length: Few,
  max_jump: Few?,
  grace: Stamp?,
  room: Few?,
  first: List<Step>,
  second: List<Step>,
) {
  var rules = Plan {
    window_length: length,
    senders: 2,
    workers: 2,
    max_jump,
    grace: grace?.time() else 0,
  }

  if room is some(size) {
    rules = Plan { ..rules, batch_size: size, queue_size: size, max_open_windows: size }
  }

  feeds = [first, second].map(steps => steps.map(step => step.call()))
  models = feeds.map(calls => plain_sender_after(rules, calls))
  with Mailboxes = mailboxes(rules) {
    simulate(only: [], () => run(rules, (edit sender) => {
      expect make_calls(edit sender, feeds[sender.index]) == models[sender.index].refusals
    }))
  }

  expect published_totals() == plain_totals(length, models.flat_map(model => model.taken))
}

const bad_tower = 99

// Six windows, with a new heavy key in each, and bad clocks from just over the limit to far beyond.
// The good readings are up to `delay` behind.
fn busy_feed(edit rng: random.Rng, delay: Int) -> List<Reading> {
  bad_gap = [3, 40, 500][rng.below(3)]
  List.filled_by(1800, at => if at > 0 and rng.below(bad_gap) == 0 {
    Reading { time: at / 5 + (360 << rng.below(50)), key: bad_tower, value: 1 }
  } else {
    key = if rng.below(2) == 0 { at / 300 } else { rng.below(50) }
    Reading { time: max(at / 5 - rng.between(0, delay), 0), key, value: rng.below(1500) }
  })
}

test "totals, loads and heavy keys are those of the same feed without its bad clocks" (seed: u32) {
  var rng = random.new(seed)
  busy = Plan {
    ..plan,
    heavy_per_mille: 200,
    review_every: [7, 100][rng.below(2)],
    batch_size: [3, 50][rng.below(2)],
    grace: [0, 0, 20, 100][rng.below(4)],
  }

  slices =
    busy_feed(edit rng, busy.grace).chunks([5, 150, 1800][rng.below(3)]).map(slice => copy slice)
  good = slices.map(slice => slice.filter(reading => reading.key != bad_tower))
  expect outcome(busy, slices) == outcome(Plan { ..busy, max_jump: none }, good)
}

locked port Heavy = HeavyLog { put, all }

type HeavyLog { keys: List<List<Int>> = [] }

fn HeavyLog.put(edit self, take keys: List<Int>) { @keys.push(keys) }

fn HeavyLog.all(self) -> List<List<Int>> { @keys }

// Returns the windows that are published, and the keys that were heavy after each slice.
fn outcome(rules: Plan, slices: [List<Reading>]) -> (List<Window>, List<List<Int>>) {
  with Published = Shelf.new(), Heavy = HeavyLog {}, Mailboxes = mailboxes(rules) {
    run(rules, (edit sender) => {
      for slice in slices {
        _ = add_skipping(edit sender, slice)
        Heavy.put(sender.heavy_keys())
      }
    })

    (Published.all(), Heavy.all())
  }
}
