// A thread that finds a queue full sleeps, and each time that there's room, all who wait try again.
// However many threads there are, a backlog mustn't spend its time on that.
import heavykeys { Mailboxes, Plan, Reading, mailboxes }
import ./harness { Published, Shelf, UpToFour, run }

with Published = Shelf.new()

type Crowd = Int where 1 <= it <= 120
type Layer = senders | workers | mergers

test "whichever kind of thread there are many of, most of what they send goes at the first try" (
  crowded: Layer,
  crowd: Crowd,
  few: UpToFour,
) {
  plan = Plan {
    window_length: 1,
    senders: if crowded is :senders { crowd } else { few },
    workers: if crowded is :workers { crowd } else { few },
    mergers: if crowded is :mergers { crowd } else { few },
  }

  (windows, towers) = (20, 4 * plan.workers)
  readings = List.filled_by(windows * towers, at => Reading {
    time: at / towers,
    key: at % towers,
    value: 1,
  })

  with Mailboxes = mailboxes(plan) {
    run(plan, (edit sender) => sender.add_all(readings))

    // Each busy worker gets a batch from each sender and sends a report, and a merger sends a
    // window.
    busy_workers = Published.all().sum(window => window.loads.count(load => load > 0))
    parcels = busy_workers * (plan.senders + 1) + windows
    expect parcels <= Mailboxes.offer.calls.size <= parcels * 3 / 2
  }
}
