import cores

test "parcels from two threads all arrive through a small mailbox, before their windows close" {
  plan = Plan { window_length: 1, senders: 2, workers: 1, queue_size: 1, max_open_windows: 1 }
  simulate(only: [], () => with Mailboxes = mailboxes(plan) {
    cores.each(3, thread => {
      if thread < 2 {
        var outlet = Outlet.new(thread, 2, 1)
        for window in [0, 0, 1, 5 + thread] { outlet.send(0, window, :readings(Batch.new(none))) }
        outlet.mark(last_window)
        return
      }

      var windows = List<Int>(), closed_through = no_window
      receive_all(thread, delivery => {
        expect delivery.parcels.size <= 1
        expect delivery.parcels.all(parcel => parcel.window > closed_through)
        windows += delivery.parcels.map(parcel => parcel.window)
        closed_through = delivery.closed_through
      })

      expect windows == [0, 0, 0, 0, 1, 1, 5, 6]
    })
  })
}

test "an outlet with a grace leaves that many windows open behind the one that it sends" {
  with Mailboxes = mailboxes(Plan { window_length: 1, workers: 1 }) {
    var outlet = Outlet.new(0, 1, 1, grace_windows: 2)
    for window in [5, 3, 4] { outlet.send(0, window, :readings(Batch.new(none))) }
    expect Mailboxes.collect(1)?.closed_through == 2
  }
}

test "a window finds each key's row, and none for the keys around them" {
  rows = [2, 4].map(key => Row { key, count: 1, sum: 0, min: 0, max: 0 })
  window = Window { start: 0, rows, loads: [2], duplicated_rows: 0 }
  expect [1, 2, 3, 4, 5].map(key => window.row(key)) == [none, rows[0], none, rows[1], none]
}

test "an outlet that has met a shut mailbox closes no window in the others" {
  plan = Plan { window_length: 1, senders: 1, workers: 2 }
  with Mailboxes = mailboxes(plan) {
    var outlet = Outlet.new(0, 1, 2)
    expect Mailboxes.stop(2, :shut)
    expect outlet.send(1, 0, :readings(Batch.new(none))) fails Stopped {}
    expect outlet.mark(0) fails Stopped {}
    expect Mailboxes.collect(1) is none
  }
}

// Takes spare batches until there are none, and returns how many there were of both kinds.
fn count_spares(take_one: fn(Int?) -> Batch?) -> Int {
  var count = 0
  for heavy_key in [none, some(0)] {
    while take_one(heavy_key) is not none { count += 1 }
  }

  count
}

test "spare batches don't pile up, with a worker or with a sender" {
  plan = Plan {
    window_length: 100,
    senders: 2,
    workers: 2,
    heavy_per_mille: 200,
    review_every: 50,
    batch_size: 2,
    queue_size: 2,
  }

  // Each sender makes about 300 batches, and half of them are a heavy key's.
  readings = List.filled_by(600, time => Reading { time, key: time % 2 * time, value: 1 })
  with Mailboxes = mailboxes(plan) {
    simulate(
      only: [],
      () => cores.each(
        plan.threads(),
        thread => run_thread(
          thread,
          (edit sender) => {
            for reading in readings { sender.add(reading) }
            expect sender.heavy_keys() == [0]

            // It has no more than it has sent at once, which is a batch from each lane.
            expect count_spares(key => sender.router.spares.take_for(key)) <= plan.workers + 1
          },
          _ => {},
        ),
      ),
    )

    // A worker has no more of each kind than it has had at once: those in its queue, those that
    // it's counting, and one that each sender is about to trade for.
    for worker in first_worker(plan)..first_merger(plan) {
      spares = count_spares(key => Mailboxes.take_spare(worker, key))
      expect 1 <= spares <= 2 * (2 * plan.queue_size + plan.senders)
    }
  }
}
