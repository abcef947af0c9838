# heavykeys
This Stet package totals a stream of readings on several threads. A reading has a time, a key and a
value, and for each window of time you get each key's count, sum, minimum and maximum. A mobile
carrier might use it to total the traffic of each tower in each minute.

    senders ──batches──▶ workers ──partial totals──▶ mergers ──windows──▶ publisher

Together these threads are called a *stage*. Each key normally lives on one worker, its *home*, so a
tower at a full stadium could swamp that thread. The senders sample their readings to notice such
*heavy* keys, and spread just those over several workers until they cool. The totals are exact
either way.

## Getting started
In your program's folder, run `stet add DIR acme/heavykeys`, where DIR is this folder. Then write
`may use tasks` under the package's entry in package.stet.

You write a `Plan` with the settings, a `feed` that gives readings to a sender, and a `publish` that
gets each finished window. Your program then starts the threads. Save this as src/main.stet and run
`stet run src/main.stet`, or try it in this folder with `stet run demo/first.stet`.

```stet
import cores
import acme/heavykeys { Late, Plan, Reading, Sender, Stopped, TooEarly, Window }

// Each sender's thread calls this once. `sender.index` says which one it is.
fn feed(edit sender: Sender) {
  add_skipping(edit sender, [
    Reading { time: 5, key: 17, value: 1200 },
    Reading { time: 86_405, key: 23, value: 500 },  // This tower's clock is a day ahead.
    Reading { time: 9, key: 17, value: 300 + sender.index },
    Reading { time: 61, key: 4, value: 80 },
    Reading { time: 59, key: 17, value: 40 },  // Without the grace, this would be late.
  ])
}

// Skips each reading that's refused, and goes on with the rest of the slice.
fn add_skipping(edit sender: Sender, readings: [Reading]) {
  var rest = readings
  loop {
    sender.add_all(rest) catch problem {
      position = match problem {
        Late(late) => late.position
        TooEarly(early) => early.position
        Stopped(stopped) => fail stopped
      }

      Log.line("skipped: {problem}")
      rest = rest[position + 1..]
      continue
    }

    return
  }
}

// One thread calls this for each window that had readings, oldest first.
fn publish(window: Window) {
  for row in window.rows {
    Console.print("{window.start}: tower {row.key}, {row.count} packets, {row.sum} bytes")
  }
}

fn main() {
  plan = Plan { window_length: 60, senders: 2, workers: 4, grace: 2, max_jump: 5 }
  with heavykeys.Mailboxes = heavykeys.mailboxes(plan) {
    cores.each(plan.threads(), thread => heavykeys.run_thread(thread, feed, publish))
  }
}
```
```text
0: tower 17, 6 packets, 3081 bytes
60: tower 4, 2 packets, 160 bytes
```

Both senders add the same readings here, and each logs that it skipped the one from the bad clock.
This `feed` is for readings that are already at hand, and would never get past a silence. For
readings that come as they happen, copy [the live feed](#a-live-feed).

## What's proved and what's only tested
The routing, counting and merging within each thread are proved, fast paths included. Passing things
between threads is only tested, and so is every rule about the stage as a whole. The proofs hold for
every input, but don't rule out a panic, a hang or a needless `Stopped`.

These things are proved:
- **Each thread's part of the totals is exact.** A sender takes each reading once, for its own
  window. A worker adds each batch exactly, and merging adds up the workers' reports exactly.
- **A sender closes windows and refuses readings by the rules below,** until its `feed` returns or
  it's stopped. Once it has failed with `Stopped`, it sends nothing more and closes no more windows,
  even if `feed` catches that.
- **Only keys that are heavy in a sender's samples are spread,** and any other is routed to its
  home. Where the plan lets keys spread, one that's over nine eighths of the threshold in those
  samples is sure to be found. Its batches are routed to the least loaded of at most `max_spread`
  workers, by that sender's own count.
- **A thread's queue closes a window just when it has heard that from each thread that sends to
  it.** It never loses or repeats what it accepts, or delivers anything for a window after closing
  it.
- **The publisher takes windows in order, each once, and fills just the gaps with empty ones,** if
  it's rightly told which windows have closed and ended.
- **Queues, batches, the sketch that counts the samples, and a sender's store of readings for
  earlier windows stay within their limits.**

These things are only tested, under many simulated orders of threads or on up to 256 real ones:
- **The whole stage publishes each window once, as soon as it closes, with the totals of a plain
  count.** The proofs leave out that each thread is set up from the plan, that what it sends arrives
  and is passed on, and that a sender sends all that it holds when its `feed` returns.
- **It publishes just the empty windows that it should,** and changes no other window for them.
- **It stops as described below, and never deadlocks.**
- **The samples are fair, and the loads come out even.** The `loads` and `duplicated_rows` of a
  window that had readings are right.
- **A `TooEarly` in the middle of a slice leaves no trace,** and a new sender doesn't know the time.
- **Memory stays level on a long run,** and many threads don't spend their time on full queues.
- **The first example prints what's shown,** and the live feed gets through silences, bad clocks and
  a backlog.

The proofs also rely on three things that are checked on every call, and would be panics. No thread
sends anything for a window that it has closed, no two workers hold the same key in their compact
form, and the publisher never gets a window twice or after its turn.

## A live feed
This is demo/live.stet, whose times are in seconds since 1970. It trusts the machine's clock at the
start, and whenever a link has nothing new for a second. So windows keep coming out through a
silence, and the link is counted again when it comes back.

```stet
import cores
import acme/heavykeys { Plan, Reading, Sender, Stopped, Window }
import tasks

pub const plan = Plan { window_length: 60, senders: 2, workers: 4, grace: 2, max_jump: 5 }

// `next_reading` waits for the next reading on the link with that number. It returns none if the
// link has ended, or if the wait is interrupted.
pub fn live_feed<E>(edit sender: Sender, next_reading: fn(Int) -> Reading? fails E) {
  var latest = Clock.now().seconds(), waited = 0s
  sender.advance_to(latest)
  loop {
    // The time limit is on the read alone. If it cut `add` short, that would stop the stage.
    asked_at = Clock.monotonic()
    outcome = tasks.within(1s, () => next_reading(sender.index))
    waited += Clock.monotonic() - asked_at
    now = Clock.now().seconds()
    match outcome {
      :whole(some(reading)) | :cut_short(some(reading)) => {
        if try_to_add(edit sender, reading, now) and reading.time > latest {
          latest = reading.time
          waited = 0s
        }
      }
      :whole(none) => return
      :cut_short(none) => if tasks.is_canceled() { fail Stopped {} }
    }

    // The link is quiet, or has only bad clocks. One with a backlog doesn't keep us waiting, so
    // this never makes its readings late.
    if waited >= 1s {
      sender.advance_to(now)
      latest = max(latest, now)
      waited = 0s
    }
  }
}

fn try_to_add(edit sender: Sender, reading: Reading, now: Int) -> Bool {
  if reading.time > now + plan.grace {
    Log.line("skipped: a reading for time {reading.time} is ahead of the clock")
    return false
  }

  // The clock vouches for this time, however long a silence came before it.
  sender.advance_to(reading.time)
  sender.add(reading) catch problem {
    if problem is Stopped(stopped) { fail stopped }
    Log.line("skipped: {problem}")
    return false
  }

  true
}

// Put your own link in place of this one, which has a reading every half second.
fn pretend_link(link: Int) -> Reading? {
  if tasks.sleep(500ms) is not :woke { return none }
  Reading { time: Clock.now().seconds(), key: link, value: 1200 }
}

fn publish(window: Window) { Console.print("{window.start}: {window.rows}") }

fn main() {
  with heavykeys.Mailboxes = heavykeys.mailboxes(plan) {
    cores.each(plan.threads(), thread => {
      heavykeys.run_thread(thread, (edit sender) => live_feed(edit sender, pretend_link), publish)
    })
  }
}
```

The machine's clock has to be right, and `grace` has to cover how long a reading takes to arrive.
While it works through a backlog, this feed can't notice a clock that's ahead by less than that.

**Put a feed's own time limit around its read alone.** If one cuts `add` or `add_all` short, that
feed has failed with `Stopped`, which stops the whole stage.

## The plan
| Setting | Default | Meaning |
|-|-|-|
| `window_length` | | The length of a window, in the unit of your times, which can't be negative |
| `senders`, `workers`, `mergers` | 1, 4, 1 | The threads of each kind, up to 255 in all |
| `grace` | 0 | How long after a window's end it still takes readings |
| `max_jump` | no limit | The most windows that one reading can move its sender on by |
| `publish_empty` | false | Whether windows that had no readings are published too |
| `heavy_per_mille` | 50 | The share of readings, in thousandths, above which a key is heavy |
| `max_spread` | all | The most workers that hold one key. 1 turns spreading off |
| `review_every` | 65,536 | How many readings a sender takes between decisions on what's heavy |
| `batch_size` | 4,096 | The most readings that go to a worker at once |
| `queue_size` | 16 | The most batches that queue for a thread, which gets four more places for each of its sources beyond the fourth |
| `max_open_windows` | 8 | How many windows a thread can send ahead of the slowest of its kind, besides those that `grace` keeps open |

One `with` has to cover both `feed` and `run_thread`, as it does in the examples. A `feed` uses the
mailboxes from where you write or name it, and it's a panic if it sends with another stage's.

## Details

### When a window closes
A sender goes by its *latest time*, which is the greatest among the readings that it has taken and
its calls of `advance_to`. It closes a window once that's `grace` or more past the window's end, and
closes them all when `feed` returns. Until then, the window takes readings in any order.

A window is published when every sender has closed it, however long that takes. So a sender with
nothing to send has to call `advance_to` as time passes, or the others will soon wait too.

A feed that returns in the middle of a window publishes it short. If you start another stage for the
rest, that publishes the same window again, also short. Nothing marks either one, so a `publish`
that saves by `start` has to add the two together.

Set `grace` to the most that a reading can be behind one that came before it, including how much the
towers' clocks differ. It can be longer than many windows. But each window is published that much
later, and more are open at once, each of which takes memory for its keys.

### Refused readings
A reading fails with `Late` just when its sender has closed its window, so one that's no more than
`grace` behind never does. It fails with `TooEarly` if its window is more than `max_jump` windows
after that of its sender's latest time. Both failures give the reading's `time` and its `position`
in the slice. The readings before it have been counted and the rest haven't, and `feed` may catch
the failure and carry on.

Without `max_jump`, one reading from a bad clock can make all the rest `Late`. But readings can't
tell a bad clock from a long silence, so it has limits:
- A clock that's ahead by less than the limit gets through, and can make good readings `Late`. If it
  runs fast, each of its readings moves the sender further on, and the good ones may never catch up.
- A bad first reading gets through, since a sender doesn't know the time until it has taken one or
  called `advance_to`. If you know the time, start by calling that.
- After a real silence that's over the limit, every reading is refused until the feed calls
  `advance_to`, which is never limited.

### Empty windows
With `publish_empty`, a window without readings is published in its turn if an earlier window had
readings, and some sender's latest time is at or past its end. It has its `start`, no rows, a load
of 0 for each worker and no duplicated rows.

Every window of a gap is published, however many there are. They take no memory, and a cancel is
heard between any two, but each is a call of `publish`. With minute windows, a time that's a year
ahead gives half a million. So never pass `advance_to` a far-off time just to close the windows, and
start every feed at the real time, since `max_jump` doesn't limit the gap between two senders.

### Spreading
Each sender judges by its own readings alone, and a heavy key has cooled when its share falls to
half of `heavy_per_mille`. With many workers, set that to about `200 / workers`. Lower
`review_every` for light traffic, though not to a handful, where chance decides what's heavy.

A sender also goes by its own count of the workers' loads. So senders with only a batch or so in
each window tend to pick the same worker, and a lower `batch_size` cures that.

A window's `loads` says how many readings each worker counted, and its `duplicated_rows` says how
many extra rows spreading cost. `sender.heavy_keys()` lists the keys that are heavy now. To see a
match day without spreading and then with it, run
`stet build demo/main.stet -o tmp/demo && tmp/demo`. This is its fifth minute both ways:

    minute    packets       bytes     sizes    workers' loads  extra rows
         4  1,400,477  1078543049  40..1500   77%  8%  7%  7%           0
         4  1,400,477  1078543049  40..1500   25% 24% 25% 25%           3

### Stopping
The first failure stops the stage, and is the one that's reported. A cancel or a deadline is
reported as `Stopped`. Each window that was published is complete, none before it was left out, and
any that a sender still had open is lost.

| What happens | What's still published | A call of `publish` that's under way |
|-|-|-|
| A `feed` fails | Each window that every sender had closed, in turn, empty ones included | Finishes |
| `publish` fails | Nothing more | Has ended |
| A cancel or a deadline | Nothing more | Is canceled |
| A panic | Nothing more | May be cut short |

A feed's failure is reported only once those last windows are out. So it waits for a slow `publish`
or a long gap, but never for another feed to close more. The other feeds get `Stopped` when they
next send a batch or close a window, and `cores.each` cancels their waits after the report.

The other three stop everything at once, even while those windows are going out. A panic ends the
program, unless you contain it with `tasks.isolated`, which then reports it in any case.

### Speed
`stet build bench/match_day.stet -o tmp/match_day && tmp/match_day` counts 360 million readings from
100,000 towers, with two senders and four workers. On a shared four-core machine, where runs differ
by a third or more, it takes about 1 s and 31 MB with AVX-512, and about 1.6 s with only AVX2.
Neither `max_jump` nor `publish_empty` slows it down. With each reading up to two seconds behind, as
in `tmp/match_day delay=2000 grace=2000`, it takes about 15% longer.

The stage is fastest when values are from 0 to 65,535, most keys come back in each window, and
`add_all` gets hundreds of readings at a time. Most of those should be in the window of their
sender's latest time, and `grace` should be no more than about five windows. Missing one of these
usually takes three or four times as long, and up to about four times the memory for each open
window. Some cases are far slower, though they're counted just as exactly:
- **Most keys are heavy.** With 900 equal towers and one reading each in 20,000 windows, a
  `heavy_per_mille` of 1 took 12 s, and the default took 0.4 s.
- **Readings are scattered over thousands of open windows.** Each takes a microsecond or more.
- **There are many more threads than cores.** A week of minutes for 1,000 towers takes 0.2 s with
  four workers, and about 9 s with 128.
- **Keys are chosen to collide.** The stage trusts its keys, and has no defense against that.

Spreading helps only while a worker is the slowest part. These are millions of readings a second,
with one sender and three workers, from `stet build bench/main.stet -o tmp/bench && tmp/bench`.

| Towers | Stadium's share | One plain thread | Not spread | Spread |
|-:|-:|-:|-:|-:|
| 10,000 | 0% | 103 | 218 | 209 |
| 10,000 | 90% | 82 | 209 | 250 |
| 300,000 | 0% | 12 | 110 | 103 |
| 300,000 | 90% | 38 | 106 | 171 |
