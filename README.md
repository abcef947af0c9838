# heavykeys
A threaded aggregation stage. It gives each key's count, sum, minimum and maximum for each time
window, such as a mobile carrier's traffic for each tower in each minute. A key normally lives on
one worker. If it gets heavy, as a stadium's tower does, it's spread over several until it cools.

    senders ──batches──▶ workers ──partial totals──▶ mergers ──windows──▶ publisher

## Using it
Add it with `stet add DIR acme/heavykeys`, and write `may use tasks` under its entry in
package.stet. Your program starts the threads, so the package needs no other rights.

```stet
import acme/heavykeys { Plan, Reading, Sender, Window }
import cores

// Each sender's thread calls this once. `sender.index` says which one it is.
fn feed(edit sender: Sender) {
  sender.add_all([
    Reading { time: 5, key: 17, value: 1200 },
    Reading { time: 9, key: 17, value: 300 + sender.index },
    Reading { time: 61, key: 4, value: 80 },
  ])
}

// One thread calls this for each window that had readings, oldest first.
fn publish(window: Window) {
  for row in window.rows {
    Console.print("{window.start}: tower {row.key}, {row.count} packets, {row.sum} bytes")
  }
}

fn main() {
  plan = Plan { window_length: 60, senders: 2, workers: 4 }
  with heavykeys.Mailboxes = heavykeys.mailboxes(plan) {
    cores.each(plan.threads(), thread => heavykeys.run_thread(thread, feed, publish))
  }
}
```
```text
0: tower 17, 4 packets, 3001 bytes
60: tower 4, 2 packets, 160 bytes
```

- **Each sender's windows go forward.** Readings can come in any order within a window, and the
  first one from a later window closes it. One for a closed window fails with `Late`, which `feed`
  may catch.
- **A window waits for every sender.** One that has nothing to send has to call
  `sender.advance_to(time)` as time passes, or the others will wait for it too.
- **The first failure stops every thread,** and is the one that's reported. A cancel or a deadline
  is reported as `Stopped`. The windows that were published by then are complete.
- To see the spreading, look at a window's `loads` and `duplicated_rows`, or `sender.heavy_keys()`.

| In `Plan` | Default | Meaning |
|-|-|-|
| `window_length` | | In the unit of your times, which can't be negative |
| `senders`, `workers`, `mergers` | 1, 4, 1 | Threads of each kind, up to 255 in all |
| `heavy_per_mille` | 50 | A key is heavy above this many thousandths of a sender's readings, and has cooled at half of that. With many workers, set it to about `200 / workers` |
| `max_spread` | all | The most workers that hold one key. 1 turns spreading off |
| `review_every` | 65,536 | A sender decides what's heavy after each run of this many readings, so lower it for light traffic |
| `batch_size` | 4,096 | The most readings that go to a worker at once |
| `queue_size` | 16 | The most batches that queue for a thread |
| `max_open_windows` | 8 | How many windows a thread can send ahead of the slowest of its kind |

## The demo
`stet build demo/main.stet -o tmp/demo && tmp/demo` simulates a match day, without spreading and
then with it. This is its fifth minute both ways:

    minute    packets       bytes     sizes    workers' loads  extra rows
         4  1,400,477  1078543049  40..1500   77%  8%  7%  7%           0
         4  1,400,477  1078543049  40..1500   25% 24% 25% 25%           3

## Speed
`stet build bench/match_day.stet -o tmp/match_day && tmp/match_day` runs a carrier's match day: 360
million readings from 100,000 towers, with two senders and four workers. On a shared four-core
machine, where runs differ by a third or more, it takes about 1 s and 31 MB. That's with AVX-512,
and it takes about 1.6 s with only AVX2.

The stage is at its fastest when:
- **Values are from 0 to 65,535,** as packets' sizes are.
- **Most keys come back in each window.**
- **`add_all` gets hundreds of readings at a time.**

Anything else is counted just as exactly, but takes about three times as long.

`stet build bench/main.stet -o tmp/bench && tmp/bench` counts 20 million readings that are already
in memory, with one sender and three workers. These are millions of readings a second.

| Towers | Stadium's share | One plain thread | Not spread | Spread |
|-:|-:|-:|-:|-:|
| 10,000 | 0% | 103 | 218 | 209 |
| 10,000 | 90% | 82 | 209 | 250 |
| 300,000 | 0% | 12 | 110 | 103 |
| 300,000 | 90% | 38 | 106 | 171 |

Spreading helps only while a worker is the slowest part.

## What's proved and what's tested
A worker keeps most totals in small packed cells, and the rest in a plain tally. These are proved of
the parts, for every input:
- Adding a value to a cell keeps its count, sum, minimum and maximum exact. A cell refuses a value
  only when it's full, and is then unchanged.
- Adding readings or totals to a tally, and merging two lists of a tally's rows, keep each key's
  count and sum exact. Merging two sorted lists gives a sorted one, with one row for each key.
- Merging two lists of cells loses and repeats none of them, and keeps them in order of key.
- A thread's inbox closes a window exactly when every source has reported on it. It doesn't lose or
  repeat what it accepts, deliver anything for a window that it has already reported closed, or hold
  more than its limit. That a source sends nothing behind its own marker is checked on every call.
- Given an estimate, a key gets several workers only if its share is over the threshold, or it was
  heavy and hasn't cooled. It never gets more than the plan allows.
- The worker that's picked from a key's candidates has the least load of any of them.
- Adding keys to the sketch raises no key's estimate by more than the times that it was among them.
  The sketch never outgrows its size.

The rest is only tested. That's finding a key's cell, putting cells and tallies together, adding up
a heavy key's batch, a tally's minimums and maximums, sampling, how low an estimate can be, keeping
track of loads, routing, and the threads that join the parts, including stopping and not
deadlocking. The router and the sketch are compared with plain versions of themselves. The whole
stage is compared with a plain count under many simulated orders of threads, and on up to 256 real
ones.
