// With `max_jump`, a reading from far in the future is refused, and costs no other reading.
import heavykeys { Late, Mailboxes, Plan, Reading, Sender, Stopped, TooEarly, mailboxes }
import ./harness { Published, Shelf, plain_totals, published_totals, run }

const plan = Plan { window_length: 60, max_jump: 5 }

with Published = Shelf.new(), Mailboxes = mailboxes(plan)

type Refusal = late(Int) | too_early(Int)

// Adds the readings, skipping each one that's refused. Returns the refusals, with their times.
fn add_skipping(edit sender: Sender, readings: [Reading]) -> List<Refusal> {
  var refusals = List<Refusal>(), rest = readings
  loop {
    sender.add_all(rest) catch problem {
      (refusal, position) = match problem {
        Late(late) => (Refusal.late(late.time), late.position)
        TooEarly(early) => (Refusal.too_early(early.time), early.position)
        Stopped(stopped) => fail stopped
      }

      refusals.push(refusal)
      rest = rest[position + 1..]
      continue
    }

    return refusals
  }
}

test "a tower whose clock is a day ahead costs just its own reading" {
  good = List.filled_by(19_999, at => Reading { time: at * 600 / 20_000, key: at % 7, value: at })
  readings = good[..1000] + [Reading { time: 86_430, key: 9, value: 1 }] + good[1000..]
  run(plan, (edit sender) => {
    refusals = add_skipping(edit sender, readings)
    expect refusals.size == 1
    expect refusals[0] == :too_early(86_430)
  })

  expect published_totals() == plain_totals(60, good)
}
