// What each kind of thread does.
part of heavykeys

fn run_role<E>(
  plan: Plan,
  thread: Int,
  feed: fn(edit Sender) fails E | Stopped,
  publish: fn(take Window) fails E,
) {
  if thread < first_worker(plan) {
    run_sender(plan, thread, feed)
  } else if thread < first_merger(plan) {
    run_worker(plan, thread)
  } else if thread < publisher(plan) {
    run_merger(plan, thread)
  } else {
    run_publisher(plan, thread, publish)
  }
}

fn run_sender<E>(plan: Plan, index: Size, feed: fn(edit Sender) fails E | Stopped) {
  var sender = Sender {
    index,
    window_length: plan.window_length,
    grace: plan.grace,
    max_jump: plan.max_jump,
    router: Router.new(plan, index),
    outlet: Outlet.new(index, first_worker(plan), plan.workers, grace_windows(plan)),
  }

  feed(edit sender)
  sender.finish()
}

// Totals batches, and sends each window's partial totals to that window's merger when it closes. A
// worker that had nothing for a window reports on it by its marker alone.
fn run_worker(plan: Plan, thread: Int) {
  var outlet = Outlet.new(thread - first_worker(plan), first_merger(plan), plan.mergers)
  var ledger = Ledger.new()
  receive_all(thread, delivery => {
    for parcel in take delivery.parcels {
      :readings(batch) = take parcel.contents else panic("senders send only readings")
      ledger.add(parcel.window, batch, delivery.closed_through)
      Mailboxes.give_back(thread, batch)
    }

    while take ledger.close_next(delivery.closed_through) is some(report) {
      outlet.send(report.window % plan.mergers, report.window, :partial(report))
    }

    outlet.mark(delivery.closed_through)
  })
}

fn run_merger(plan: Plan, thread: Int) {
  var outlet = Outlet.new(thread - first_merger(plan), publisher(plan), 1)
  var open = SortedMap<Int, List<Report?>>.new()
  receive_all(thread, delivery => {
    for parcel in take delivery.parcels {
      :partial(report) = take parcel.contents else panic("workers send only partial totals")
      open.get_or_insert(parcel.window, List.filled(plan.workers, none))[parcel.source] = report
    }

    while open.first() is some(oldest) and oldest.key <= delivery.closed_through {
      entry = open.pop_first() else panic("the oldest window was just seen")
      outlet.send(0, entry.key, :whole(merge(entry.key * plan.window_length, take entry.value)))
    }

    outlet.mark(delivery.closed_through)
  })
}

// A whole window, before its rows are unpacked. `worker_rows` is how many the workers held in all.
data Merged { start: Time, loads: List<Int>, worker_rows: Int, totals: Partial }

// `reports` has a place for each worker.
fn merge(start: Time, take reports: List<Report?>) -> Merged {
  claim result.start == start
  claim every key: Int { result.totals.totals(key) == in_reports(old reports, key) }

  loads = reports.map(report => report?.load else 0)
  var partials = List<Partial>()
  for report in take reports {
    if take report is some(sent) { partials.push(take sent.totals) }
  }

  worker_rows = partials.sum(totals => totals.key_count())
  Merged { start, loads, worker_rows, totals: partial.merge_all(partials) }
}

spec fn in_reports(reports: [Report?], key: Int) -> Totals? {
  total(reports, report => if report is some(sent) { sent.totals.totals(key) } else { none })
}

fn Merged.into_window(take self) -> Window {
  claim result.start == old @start and is_in_order(result.rows)
  claim every key: Int { in_rows(result.rows, key) == (old @totals).totals(key) }

  rows = (take @totals).into_rows()
  Window { start: @start, loads: take @loads, duplicated_rows: @worker_rows - rows.size, rows }
}

fn turn_into_window(plan: Plan, take turn: Turn<Merged>) -> Window {
  claim if (old turn).contents is some(merged) {
    result.start == merged.start
      and is_in_order(result.rows)
      and every key: Int { in_rows(result.rows, key) == merged.totals.totals(key) }
  } else {
    result.start == (old turn).window * plan.window_length
      and result.rows.is_empty()
      and result.duplicated_rows == 0
      and result.loads.size == plan.workers
      and every load in result.loads { load == 0 }
  }

  if take turn.contents is some(merged) { return merged.into_window() }
  Window {
    start: turn.window * plan.window_length,
    rows: [],
    loads: List.filled(plan.workers, 0),
    duplicated_rows: 0,
  }
}

// Puts the mergers' windows back in order, and adds the empty ones if the plan asks for them.
fn run_publisher<E>(plan: Plan, thread: Int, publish: fn(take Window) fails E) {
  var lineup = Lineup<Merged>.new(plan.publish_empty)
  receive_all(thread, delivery => {
    for parcel in take delivery.parcels {
      :whole(merged) = take parcel.contents else panic("mergers send only whole windows")
      lineup.add(parcel.window, merged)
    }

    // Until its feed returns, a sender closes only windows that have ended. By the time that the
    // last window closes, every feed has returned and told each worker's mailbox which had.
    closed = delivery.closed_through
    ended = if closed == last_window { Mailboxes.ended_through(first_worker(plan)) } else { closed }
    while take lineup.next(closed, ended) is some(turn) {
      window = turn_into_window(plan, turn)
      fail_if_stopped(thread)
      publish(window)
    }
  })

  // A canceled `publish` may have returned early, without saving the last window.
  fail_if_stopped(thread)
}
