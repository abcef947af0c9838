# heavykeys
A threaded aggregation stage. It gives each key's count, sum, minimum and maximum for each time
window, such as a mobile carrier's traffic for each tower in each minute. A key normally lives on
one worker. If it gets heavy, as a stadium's tower does, it's spread over several until it cools.

    senders ──batches──▶ workers ──partial totals──▶ mergers ──windows──▶ publisher

## Using it
Add it with `stet add DIR acme/heavykeys`, and write `may use tasks` under its entry in
package.stet. Your program starts the threads, so the package needs no other rights.

This example counts readings that are already at hand. **For a link that gives them as they happen,
copy [A live feed](#a-live-feed) instead,** since this `feed` would never get past a silence.

```stet
import cores
import acme/heavykeys { Late, Plan, Reading, Sender, Stopped, TooEarly, Window }

// Each sender's thread calls this once. `sender.index` says which one it is.
fn feed(edit sender: Sender) {
  add_skipping(edit sender, [
    Reading { time: 5, key: 17, value: 1200 },
    Reading { time: 86_405, key: 23, value: 500 },  // This tower's clock is a day ahead.
    Reading { time: 9, key: 17, value: 300 + sender.index },
    Reading { time: 61, key: 4, value: 80 },
    Reading { time: 59, key: 17, value: 40 },  // Without the grace, this would be late.
  ])
}

// Skips each reading that's refused, and goes on with the rest of the slice.
fn add_skipping(edit sender: Sender, readings: [Reading]) {
  var rest = readings
  loop {
    sender.add_all(rest) catch problem {
      position = match problem {
        Late(late) => late.position
        TooEarly(early) => early.position
        Stopped(stopped) => fail stopped
      }

      Log.line("skipped: {problem}")
      rest = rest[position + 1..]
      continue
    }

    return
  }
}

// One thread calls this for each window that had readings, oldest first.
fn publish(window: Window) {
  for row in window.rows {
    Console.print("{window.start}: tower {row.key}, {row.count} packets, {row.sum} bytes")
  }
}

fn main() {
  plan = Plan { window_length: 60, senders: 2, workers: 4, grace: 2, max_jump: 5 }
  with heavykeys.Mailboxes = heavykeys.mailboxes(plan) {
    cores.each(plan.threads(), thread => heavykeys.run_thread(thread, feed, publish))
  }
}
```
```text
0: tower 17, 6 packets, 3081 bytes
60: tower 4, 2 packets, 160 bytes
```

- **Each sender's windows go forward,** by the readings' times and not by the clock. A window takes
  readings in any order, until one comes that's `grace` or more past its end. One for a closed
  window fails with `Late`, which `feed` may catch.
- **Set `grace` if readings can come out of order,** or each window loses its last few. See below.
- **Set `max_jump`,** or one reading from a bad clock can make all the rest `Late`. See below.
- **Set `publish_empty` to be told of silent windows,** which are otherwise left out. See below.
- **A window waits for every sender,** for as long as it takes. One that has nothing to send has to
  call `sender.advance_to(time)` as time passes, as the live feed does, or the others will wait too.
- **One `with` has to cover both `feed` and `run_thread`,** as it does above. A `feed` uses the
  mailboxes from where you write or name it, and it's a panic if it sends with another stage's.
- **The first failure stops the stage,** and is the one that's reported. If it's a feed's, the
  windows that had closed are published first. See Stopping.
- **"Least loaded" is by the sender's own count** of what it has sent, so that loads repeat. Senders
  with only a batch or so in each window tend to pick the same worker, and a lower `batch_size`
  cures that. With 16 senders of 5,000 readings a window, 70% of them one tower's, the busiest of
  four workers had 71% of a window on average. With a `batch_size` of 256 it had 25%.
- **Keys are trusted.** Ones that are chosen to collide are counted exactly, but slowly.
- To see the spreading, look at a window's `loads` and `duplicated_rows`, or `sender.heavy_keys()`.

| In `Plan` | Default | Meaning |
|-|-|-|
| `window_length` | | In the unit of your times, which can't be negative |
| `senders`, `workers`, `mergers` | 1, 4, 1 | Threads of each kind, up to 255 in all |
| `heavy_per_mille` | 50 | A key is heavy above this many thousandths of one sender's readings, and has cooled at half of that. Senders don't pool their counts. With many workers, set it to about `200 / workers` |
| `max_spread` | all | The most workers that hold one key. 1 turns spreading off |
| `review_every` | 65,536 | A sender decides what's heavy after each run of this many readings, however long that takes, so lower it for light traffic. With only a handful, chance decides what's heavy |
| `batch_size` | 4,096 | The most readings that go to a worker at once |
| `queue_size` | 16 | The most batches that queue for a thread. One that more than four threads send to has room for four more from each beyond the fourth, so with 128 senders a worker's limit is 512 |
| `max_open_windows` | 8 | How many windows a thread can send ahead of the slowest of its kind, besides those that `grace` keeps open |
| `grace` | 0 | How long after a window's end it still takes readings, in the unit of your times |
| `max_jump` | no limit | The most windows that one reading can move its sender on by |
| `publish_empty` | false | Whether windows that had no readings are published too |

### A live feed
This is demo/live.stet, which is tested as it's shown here. Times are in seconds since 1970. It
trusts the machine's clock, at the start and whenever a link has nothing new for a second, so
windows keep coming out through a silence, and the link is counted again when it comes back.

```stet
import cores
import acme/heavykeys { Plan, Reading, Sender, Stopped, Window }
import tasks

pub const plan = Plan { window_length: 60, senders: 2, workers: 4, grace: 2, max_jump: 5 }

// `next_reading` waits for the next reading on the link with that number. It returns none if the
// link has ended, or if the wait is interrupted.
pub fn live_feed<E>(edit sender: Sender, next_reading: fn(Int) -> Reading? fails E) {
  var latest = Clock.now().seconds(), waited = 0s
  sender.advance_to(latest)
  loop {
    // The time limit is on the read alone. If it cut `add` short, that would stop the stage.
    asked_at = Clock.monotonic()
    outcome = tasks.within(1s, () => next_reading(sender.index))
    waited += Clock.monotonic() - asked_at
    now = Clock.now().seconds()
    match outcome {
      :whole(some(reading)) | :cut_short(some(reading)) => {
        if try_to_add(edit sender, reading, now) and reading.time > latest {
          latest = reading.time
          waited = 0s
        }
      }
      :whole(none) => return
      :cut_short(none) => if tasks.is_canceled() { fail Stopped {} }
    }

    // The link is quiet, or has only bad clocks. One with a backlog doesn't keep us waiting, so
    // this never makes its readings late.
    if waited >= 1s {
      sender.advance_to(now)
      latest = max(latest, now)
      waited = 0s
    }
  }
}

fn try_to_add(edit sender: Sender, reading: Reading, now: Int) -> Bool {
  if reading.time > now + plan.grace {
    Log.line("skipped: a reading for time {reading.time} is ahead of the clock")
    return false
  }

  // The clock vouches for this time, however long a silence came before it.
  sender.advance_to(reading.time)
  sender.add(reading) catch problem {
    if problem is Stopped(stopped) { fail stopped }
    Log.line("skipped: {problem}")
    return false
  }

  true
}

// Put your own link in place of this one, which has a reading every half second.
fn pretend_link(link: Int) -> Reading? {
  if tasks.sleep(500ms) is not :woke { return none }
  Reading { time: Clock.now().seconds(), key: link, value: 1200 }
}

fn publish(window: Window) { Console.print("{window.start}: {window.rows}") }

fn main() {
  with heavykeys.Mailboxes = heavykeys.mailboxes(plan) {
    cores.each(plan.threads(), thread => {
      heavykeys.run_thread(thread, (edit sender) => live_feed(edit sender, pretend_link), publish)
    })
  }
}
```

The machine's clock has to be right, and `grace` has to cover how long a reading takes to arrive.
While it works through a backlog, this feed can't notice a clock that's ahead by less than that.

### Readings out of order
A sender's *latest time* is the greatest among the readings that it has taken and its calls of
`advance_to`. It closes a window once that's at least the window's start plus `window_length` plus
`grace`, and closes them all when `feed` returns. A reading is `Late` just when its sender has
closed its window. So one that's no more than `grace` behind is always taken, and an older one may
be. A straggler counts toward a review, and is spread, like any other reading.

**Choose the most that a reading can be behind one that came before it.** If each comes up to two
seconds after its time, that's two seconds. Add the most that two towers' clocks differ by. If you
don't know, run a sample of the feed, and raise the grace until few enough readings are `Late`. It
can be longer than a window, or than many, but it has costs:
- **Each window is published that much later.** `advance_to` leaves the grace open too, so to close
  a window, pass a time that's `grace` past its end.
- **More windows are open at once,** by `grace / window_length`, rounded up. Each takes memory for
  its keys, but not for its readings, and a failure or a stop loses all that are open.
- **A grace of many windows is slower,** and so are many stragglers. See Speed.

### Bad clocks
A reading whose window is more than `max_jump` windows after that of its sender's latest time fails
with `TooEarly`, whatever the grace. Like `Late`, that has the reading's `time` and its `position`
in the slice. The readings before it have been counted and the rest haven't, and `feed` may catch it
and carry on. The refused reading closes no window, and doesn't count toward a review. Each sender
goes by its own time alone, and `advance_to` is never limited.

Readings can't tell a bad clock from a long silence, so the rule has limits:
- **A clock that's wrong by less than the limit still gets through.** If it's ahead, good readings
  are `Late` until they catch up with a window that it has left open.
- **So does a bad first reading.** A sender doesn't know the time until it has taken a reading or
  called `advance_to`, with any time, even 0. If you know the time, start by calling that.
- **After a real silence, every reading is refused until the feed calls `advance_to`.** The first
  example would skip them all. The live feed calls it, with a time that it trusts.

### Silent windows
With `publish_empty`, a window that had no readings is published too, if both of these hold:
- **It's later than the first window that had readings.** If none had any, nothing is published.
- **Some sender's latest time is at or past its end,** which is its start plus `window_length`. So
  the window that the latest time of all is in is published only if it had readings.

An empty window has its `start`, no rows, a load of 0 for each worker and a `duplicated_rows` of 0.
Each published window then starts exactly `window_length` after the one before it, and those that
had readings are the same as without the setting, loads included.

An empty window is published in its turn, as soon as every sender has closed it, so it waits out the
grace like any other. While every feed calls `advance_to` through an outage, each silent window
comes out as it closes. If one feed doesn't, they all wait for it.

**Every window of a gap is published, however many there are.** They take no memory, and a stop is
heard between any two, but each is a call of `publish`. With minute windows, one reading from a
clock that's a year ahead gives half a million. So set `max_jump`, start each feed by calling
`advance_to` with the real time, and never pass that a far-off time just to close the windows.
`max_jump` doesn't limit the gap between one sender's time and another's, and a feed's failure
doesn't cut short a gap that had closed.

### Stopping
However a stage stops, each window that it published is complete, and none before it was left out.

| What happens | What's still published | A call of `publish` that's under way |
|-|-|-|
| Every `feed` returns | Every window | Finishes |
| A `feed` fails | Each window that every sender had closed, in turn, empty ones included | Finishes |
| `publish` fails | Nothing more | Has ended |
| A cancel or a deadline | Nothing more | Is canceled |
| A panic | Nothing more | May be cut short |

A feed's failure is reported only once those last windows are out, so it waits for a slow `publish`,
but never for another feed to close more. Any window that a sender still had open is lost. The other
feeds get `Stopped` when they next send a batch or close a window, and `cores.each` cancels their
waits when the failure is reported.

The last three kinds stop everything at once, even while those windows are going out, and closed
ones may be lost. A cancel or a deadline is reported as `Stopped`, unless a failure came first. A
panic ends the program, unless you contain it, and then `tasks.isolated` reports it in any case.

## The demo
`stet build demo/main.stet -o tmp/demo && tmp/demo` simulates a match day, without spreading and
then with it. This is its fifth minute both ways:

    minute    packets       bytes     sizes    workers' loads  extra rows
         4  1,400,477  1078543049  40..1500   77%  8%  7%  7%           0
         4  1,400,477  1078543049  40..1500   25% 24% 25% 25%           3

## Speed
`stet build bench/match_day.stet -o tmp/match_day && tmp/match_day` runs a carrier's match day: 360
million readings from 100,000 towers, with two senders and four workers. On a shared four-core
machine, where runs differ by a third or more, it takes about 1 s and 31 MB. That's with AVX-512,
and it takes about 1.6 s with only AVX2. It's as fast with a limit on jumps, which you can set with
`tmp/match_day max_jump=5`, and with `publish_empty=1`. With each reading up to two seconds behind,
as in `tmp/match_day delay=2000 grace=2000`, it takes about 15% longer.

The stage is at its fastest when:
- **Values are from 0 to 65,535,** as packets' sizes are.
- **Most keys come back in each window.**
- **`add_all` gets hundreds of readings at a time.**
- **Most readings are in the window of their sender's latest time.**
- **`grace` is no more than about five windows.**

Anything else is counted just as exactly, but takes three or four times as long, and up to about
four times the memory for each open window. Stragglers that are scattered over thousands of windows
go to the workers almost one at a time, and take about a microsecond each.

Each window costs a little for each thread, so threads beyond the cores only slow a backlog down. A
week of minutes for 1,000 towers takes 0.2 s with four workers, and about 9 s with 128.

`stet build bench/main.stet -o tmp/bench && tmp/bench` counts 20 million readings that are already
in memory, with one sender and three workers. These are millions of readings a second.

| Towers | Stadium's share | One plain thread | Not spread | Spread |
|-:|-:|-:|-:|-:|
| 10,000 | 0% | 103 | 218 | 209 |
| 10,000 | 90% | 82 | 209 | 250 |
| 300,000 | 0% | 12 | 110 | 103 |
| 300,000 | 90% | 38 | 106 | 171 |

Spreading helps only while a worker is the slowest part.

## What's proved and what's tested
The routing, counting and merging within each thread are proved, fast paths included. Passing things
from one thread to the next is only tested, and so is every rule about the stage as a whole. The
proofs hold for every input, and are about calls that return, so they don't rule out a panic, a hang
or a needless `Stopped`.

### Proved
What's said of a sender is proved of `add_all` and `advance_to`. `add` just calls `add_all`.

**Each thread's part of the totals is exact.** That's each key's count, sum, minimum and maximum.
- A sender takes each reading once, for the window that its time is in.
- Until its `feed` returns or it's stopped, a sender closes a window just when its latest time is
  `grace` past that window's end. It then has none of that window's readings left to send.
- It takes no reading for a window that it has closed, and calls only such a reading `Late`, so
  never one that's within `grace` of its latest time.
- No reading moves a sender that knows the time on by more than `max_jump` windows, and only one
  that would is refused as `TooEarly`. If that's first in its slice, the sender doesn't change.
- After `Late` or `TooEarly`, the sender has taken just the readings before that one, and has the
  latest time that they led to.
- A worker adds each batch to its window's totals exactly, and changes no other window's. Its report
  on a window has just those totals.
- Merging the workers' reports adds them up exactly. The window's rows are in order of key, with one
  for each key that's in a report, and `Window.row` finds it.

**Only keys that are heavy in a sender's samples are spread.** A key's *home* is the one worker that
holds it otherwise.
- A sender reviews its samples after each `review_every` readings, and then routes by that review.
- A review finds a key heavy only if its share of the samples is over the threshold, or over half of
  that if it was heavy already. Where the plan lets keys spread, it's sure to if the share is over
  nine eighths of the threshold, or five eighths for one that was heavy.
- The sketch that counts the samples never counts a key too often. With n counters, it's short by
  at most `samples / (n + 1)`.
- A reading, straggler or not, goes in a heavy key's batch just if its key is heavy when it's taken.
  Any other is routed to its key's home.
- A heavy key's batch is routed to the least loaded of the workers that it's spread over, by that
  sender's own count. For every sender, those are among the first `max_spread` from its home on.
- A worker makes a *cell*, its compact form of a key's totals, only for a key that came in an
  ordinary batch, and those are routed only to the key's home.

**A thread closes a window only when all of its sources have.** A worker's sources are the senders,
a merger's are the workers, and the publisher's are the mergers.
- A thread's queue closes a window just when it has heard from every source that it's closed. It
  doesn't lose or repeat what it accepts, or deliver anything for a window after closing it.
- Asked for the windows that have closed, a worker reports on each that it has readings for, oldest
  first, and forgets it.
- Once a sender has failed with `Stopped`, it sends nothing more and closes no more windows.

**Empty windows fill just the gaps,** if the publisher is rightly told which have closed and ended.
- Windows get their turns oldest first, each once, and only when closed. None is held back whose
  turn has come. With `publish_empty`, each is the very next window after the one before.
- A window whose totals have reached the publisher is never passed over, or called empty.
- An empty window gets a turn only with `publish_empty`, never as the first, and only if it has
  ended or a later one with totals has closed.
- An empty window has its own start, no rows, a load of 0 for each worker and no duplicated rows.
- The windows that a sender counts as ended are just those whose end its latest time has reached.

**Some of the limits on memory.**
- A queue never holds more than its limit, which is at most `queue_size` plus four for each source
  beyond the fourth. It takes nothing from more than `max_open_windows` ahead, besides the windows
  that it allows for the grace.
- A batch never has more than `batch_size` readings, and the sketch never outgrows its size.
- A sender holds back no more stragglers than would fill a batch for each worker. For each batch
  that it sends, it asks for a used one back.

### Checked on every call
The proofs rely on these never happening. Each would be a bug in the stage, and is a panic:
- A thread sends something for a window that it has said is closed.
- Two workers' reports have a cell for the same key.
- The publisher gets a window twice, or after that window's turn.

### Only tested
- **That the whole stage publishes each window once, with the plain totals.** It's compared with a
  plain count under many simulated orders of threads, both on tiny loads and on ones that reach the
  fast paths, and on up to 256 real threads. The proofs leave out these joins:
  - that each thread is set up from the plan
  - that what a thread sends arrives, at the right thread, and that all of the threads after it hear
    when it closes a window
  - that each thread passes on what arrives
  - that a sender sends all that it still holds when its `feed` returns, before it closes its last
    windows
- **Stopping and waiting:** that a failure, a panic or a cancel is reported and stops every thread,
  that a `feed` with another stage's mailboxes loses nothing silently, and that nothing deadlocks,
  whatever the grace. That a window is published as soon as every sender has closed it, and that a
  feed's failure loses no closed window and cancels no call of `publish`.
- **That the publisher is rightly told which windows have ended,** and so that the whole stage
  publishes just the empty windows that it should, each as soon as it closes. That's compared with
  the plain rules after each step of two senders. That `publish_empty` changes no other window.
- **That a `TooEarly` in the middle of a slice leaves no trace** in loads, heavy keys or which
  windows have closed, and that a new sender doesn't know the time.
- **That memory stays level.** A simulated test counts the spare batches, and
  test/steady_memory.stet compares the peak memory of short and long days.
  test/many_stragglers.stet does so for few and many readings in two open windows, and
  test/long_silence.stet for a short and a long silence.
- **That many threads don't spend their time on full queues.** A simulated test counts their tries,
  and test/many_threads.stet times 128 senders and 128 workers.
- **How well it balances:** that the samples are a fair draw from the readings, how many workers a
  heavy key is spread over, that old loads fade, and that homes are even. That the published loads
  are near a fair share with a low `review_every`, whatever came before the match. The router and
  the sketch are also compared with plain versions of themselves.
- **The live feed,** on simulated links with silences, bad clocks and a backlog.
- The `loads` and `duplicated_rows` of a window that had readings.
