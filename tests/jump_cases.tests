// Examples of `max_jump`, with their answers written out.
import heavykeys { Late, Mailboxes, Plan, Reading, Row, TooEarly, mailboxes }
import ./harness { Published, Shelf, only, published_totals, reading, run }

const plan = Plan { window_length: 60, max_jump: 5 }

with Published = Shelf.new(), Mailboxes = mailboxes(plan)

const bad_slice: List<Reading> = [reading(5, 1, 10), reading(86_405, 2, 20), reading(6, 1, 30)]

test "a reading that's too early is refused, and the sender carries on" {
  run(plan, (edit sender) => {
    expect sender.add_all(bad_slice) fails TooEarly { time: 86_405, position: 1 }
    sender.add_all([reading(6, 1, 30), reading(61, 1, 1)])
  })

  expect published_totals()
    == [(0, [Row { key: 1, count: 2, sum: 40, min: 10, max: 30 }]), (60, [only(1, 1)])]
}

test "the limit is in whole windows, from the one that the last reading was in" {
  taken = [reading(5, 1, 10), reading(359, 1, 2), reading(659, 1, 3)]
  is_one_slice = each(false, true)
  run(plan, (edit sender) => if is_one_slice {
    sender.add_all(taken)
  } else {
    sender.add(taken[0])
    expect sender.add(reading(360, 1, 1)) fails TooEarly { time: 360, position: 0 }
    sender.add(taken[1])
    sender.add(taken[2])
    expect sender.add(reading(960, 1, 4)) fails TooEarly { time: 960, position: 0 }
  })

  expect published_totals() == [(0, [only(1, 10)]), (300, [only(1, 2)]), (600, [only(1, 3)])]
}

test "a first reading may have any time, even after an empty slice" {
  run(plan, (edit sender) => {
    sender.add_all([])
    sender.add(reading(1_800_000_000, 1, 10))
  })

  expect published_totals() == [(1_800_000_000, [only(1, 10)])]
}

test "a sender that has been advanced knows the time, even if that's 0" {
  run(plan, (edit sender) => {
    sender.advance_to(0)
    expect sender.add(reading(1_800_000_000, 1, 10)) fails TooEarly {
      time: 1_800_000_000,
      position: 0,
    }
  })

  expect published_totals() == []
}

test "advance_to gets a sender past a real silence" {
  run(plan, (edit sender) => {
    sender.add(reading(5, 1, 10))
    expect sender.add(reading(86_405, 2, 20)) fails TooEarly { time: 86_405, position: 0 }
    sender.advance_to(86_405)
    sender.add(reading(86_405, 2, 20))
    expect sender.add(reading(6, 1, 30)) fails Late { time: 6, position: 0 }
  })

  expect published_totals() == [(0, [only(1, 10)]), (86_400, [only(2, 20)])]
}

test "each sender goes by its own window alone" {
  two = Plan { ..plan, senders: 2 }
  with Mailboxes = mailboxes(two) {
    simulate(only: [], () => run(two, (edit sender) => if sender.index == 0 {
      sender.add(reading(5, 1, 10))
      expect sender.add(reading(86_405, 1, 20)) fails TooEarly { time: 86_405, position: 0 }
    } else {
      sender.add(reading(86_405, 1, 7))
    }))
  }

  expect published_totals() == [(0, [only(1, 10)]), (86_400, [only(1, 7)])]
}

test "a refusal that isn't caught stops the stage, and closes no window" {
  expect simulate(only: [], () => run(plan, (edit sender) => {
    sender.add_all([reading(5, 1, 10), reading(61, 1, 1), reading(86_405, 2, 20)])
  })) fails TooEarly { time: 86_405, position: 2 }

  expect published_totals() == [(0, [only(1, 10)])]
}

test "a reading that's too early in a long slice is refused at its own position" {
  readings = List.filled_by(10_000, at => reading(if at == 7001 { 86_405 } else { 5 }, 7, 1))
  run(plan, (edit sender) => {
    expect sender.add_all(readings) fails TooEarly { time: 86_405, position: 7001 }
    sender.add_all(readings[7002..])
  })

  expect published_totals() == [(0, [Row { key: 7, count: 9999, sum: 9999, min: 1, max: 1 }])]
}

test "a clock that runs fast stays within the limit, and makes the good readings late" {
  run(plan, (edit sender) => {
    sender.add(reading(0, 1, 1))
    for time in 1..=3 {
      sender.add(reading(240 * time, 1, 1))
      expect sender.add(reading(time, 1, 1)) fails Late { time, position: 0 }
    }
  })

  expect published_totals() == [0, 240, 480, 720].map(start => (start, List.filled(1, only(1, 1))))
}

test "there's no limit unless the plan has one" {
  unlimited = Plan { window_length: 60 }
  with Mailboxes = mailboxes(unlimited) {
    run(unlimited, (edit sender) => {
      expect sender.add_all(bad_slice) fails Late { time: 6, position: 2 }
    })
  }

  expect published_totals() == [(0, [only(1, 10)]), (86_400, [only(2, 20)])]
}

test "the largest limit lets a sender jump to the largest time" {
  largest = Int.max_value()
  widest = Plan { window_length: 1, max_jump: largest }
  with Mailboxes = mailboxes(widest) {
    run(widest, (edit sender) => sender.add_all([reading(1, 1, 1), reading(largest, 1, 2)]))
  }

  expect published_totals() == [(1, [only(1, 1)]), (largest, [only(1, 2)])]
}

expect "{TooEarly { time: 86_405, position: 1 }}"
  == "a reading for time 86405 was more than max_jump windows ahead of its sender"
