# Reviews

## 2027-01-09, of 8d1ba67
No wrong total was found. There's one bug, which is about time. All of this ran on real threads, on
four cores, from callers that aren't committed.

### Bug: with many workers, a few thousand windows take minutes
**Input.** `Plan { window_length: 60, workers: 128 }`, with the rest left out. The one sender calls
`add_all` once, with `Reading { time: minute * 60, key, value: 100 }` for each `key` in `0..1000` of
each `minute` in `0..10_080`. That's a week's backlog for 1,000 towers. `threaded.count` in bench/
runs it.

**Right answer.** The totals, in seconds. One plain thread counts them in under a second. README.md
allows up to 255 threads and gives advice for "many workers", and this input meets all five of its
conditions for being fastest.

**What it did.** It gave the right totals after 209 s, with 580 s of processor time. Each doubling
of the workers takes about four times as long, and more than that beyond 64.

| Workers | A day (1,440 windows) | With `queue_size: 4096` | A week | With `queue_size: 4096` |
|-:|-:|-:|-:|-:|
| 4 | 0.04 s | | 0.2 s | |
| 16 | 0.24 s | | | |
| 32 | 1.0 s | 0.2 s | | |
| 64 | 3.6 s | 0.5 s | 23 s | 3.9 s |
| 128 | 36 s, and 94 s in another run | 1.6 s | 209 s | 11 s |
| 250 | stopped after 560 s | 48 s | | |

There are far more threads than cores here, and a larger machine wasn't tried. But that isn't all of
it, since the same threads are many times as quick with a longer queue, which README.md doesn't
suggest. Many senders do the like: 128 of them, with 16 million readings in 1,200 windows and four
workers, took 20 s, and 2.6 s with the longer queue.

### Gaps for the owner to decide
README.md or NOTES.md allows each of these, but a user could be hurt.
1. **A failure loses windows that had closed, too.** A feed added one reading in each of ten minutes
   and then didn't catch a `Late`. None of the nine closed windows was published, in five runs of
   five. The failure is reported, but README.md speaks only of losing the open ones. Should closed
   windows still be published when it's a feed that failed?
2. **A first reading from a clock that was reset costs all the rest.** With `max_jump: 5`, a reading
   at time 3 made all 1,000 good ones after it, from 1,800,000,000 on, `TooEarly`. The example's
   feed doesn't start with `advance_to`, so it would skip them all and succeed. It would also do so
   after a real silence, where one of ten minutes cost all 900 later readings. Should the example
   call `advance_to`, since callers will copy it?
3. **Nothing limits the empty windows.** With `publish_empty` and `max_jump: 5`, two senders whose
   times were 57 years apart, as after a reset to 1970, gave 30 million calls of `publish`. Without
   `max_jump`, one reading a year ahead gave 525,599 empty windows. Should a gap have a limit?
4. **A clock that's wrong by less than `max_jump` can cost nearly everything.** With `max_jump: 5`
   and one reading in 1,000 four minutes ahead, 18,981 of 20,000 were `Late`. That's as many as with
   no limit. With `publish_empty`, a minute whose readings were all lost that way is published as
   empty, so it looks like an outage. Should a window say how many readings were refused?
5. **Two kinds of outage still look like a stuck stage.** With `publish_empty`, nothing is published
   if the link is down from the start, even though the feed calls `advance_to` each minute, as after
   a restart during an outage. Nor is anything while one feed of two doesn't call it.
6. **Speed can be much worse than "three or four times as long".** With `heavy_per_mille: 1`, 900
   equal towers and 1,000 readings a window, 20 million readings took 7.6 s, and 0.5 s with the
   default. Stragglers over 5,000 open windows took 1.5 µs each with 4 workers, and 7 µs with 16.

Two gaps that the owner has settled are still as described. A stadium stayed heavy for over 200
windows once traffic fell to 300 readings a window. With 16 senders of 5,000 readings a window, the
busiest of four workers had 43% to 66% of them.

### What else was tried, and was right
- **6,000 random plans and feeds,** with 250 million readings, against a plain count that was
  written for this review. They mixed grace, `max_jump`, `publish_empty`, `advance_to`, silences,
  heavy keys that change, keys that churn, and the least and greatest times, keys, values and
  limits. Every row, empty window, `Late` and `TooEarly` matched.
- **Each of those again** without its refused readings, in other slices, with other queues and
  mergers, and with `publish_empty` flipped. The windows with readings were the same, loads too.
- **3,000 stops** by a failing feed, a failing `publish` or a deadline, with feeds that ignore
  `Stopped`. Each was reported as the right failure, and no window was short or out of turn.
- **Times and memory, changing one setting at a time,** with strided keys, a million keys, wide
  values, a slow `publish` and a million open windows. Memory didn't grow with a longer run behind a
  slow `publish`. The match day takes about 1 s with each of README.md's settings.
- **README.md's example,** added to a new program. It prints what's shown.

## 2027-01-09, of b843ca2
This one looked where the first didn't: at how well loads balance, at live feeds, and at the stage
inside a larger program. No wrong total was found. There's one new bug, which is about balance. The
code hasn't changed, so the bug and the gaps above still stand. The callers aren't committed.

### Bug: with a low `review_every`, a heavy key keeps going to the busiest worker
**Input.** `Plan { window_length: 60_000, review_every: 100 }`, so one sender and four workers.
The feed is an hour of demo/traffic.stet's `Network { towers: 50, packets_per_minute: 20_000 }`,
as `packets(0, minute, 70)` for each minute. `threaded.count` in bench/ runs it. README.md says to
lower `review_every` for light traffic, and gives no least value.

**Right answer.** About 5,000 readings on each worker in each window. SPEC.md and rule 4 of NOTES.md
send each of a heavy key's batches to the least loaded candidate, and README.md says that's by the
sender's count of what it has sent. All four workers are candidates. README.md's warning is about
senders with a batch or so in a window, and this one sends some 200 of the stadium's.

**What it did.** The last window's loads were 1,750, 1,963, 14,322 and 1,965. The stadium was heavy
and the totals were right, but one worker had 69% to 74% of every window from the third on, which is
nearly as much as with spreading off. Milder settings do it too. This is the busiest worker's share
of a window, on average, with the same traffic at other sizes:

| Towers | Readings a minute | Workers | `review_every` | Busiest | With the default | With `max_spread: 1` |
|-:|-:|-:|-:|-:|-:|-:|
| 50 | 20,000 | 4 | 100 | 72% | 30% | 79% |
| 50 | 20,000 | 4 | 500 | 54% | 30% | 79% |
| 50 | 20,000 | 4 | 1,000 | 40% | 30% | 79% |
| 100 | 100,000 | 16 | 1,000 | 39% | 9% | 72% |
| 2,000 | 100,000 | 16 | 1,000 | 18% | 10% | 72% |
| 100 | 1,000,000 | 32 | 5,000 | 22% | 5% | 71% |

`heavy_per_mille` was `200 / workers`, as README.md advises. With `batch_size: 256` as well, the
rows came down to 29%, 26%, 26%, 7%, 7% and 5%.

### More gaps for the owner to decide
README.md or NOTES.md allows each of these, but a user could be hurt.

7. **A restart publishes one window twice, each time short, with nothing to show it.** A feed of one
   reading a second returned at 90 s, and a new stage took the rest. Both published window 60, with
   a count of 30. A `publish` that saves by `start` would keep half of that minute. Should a window
   say that it was cut short, or should README.md warn of this?
8. **One quiet link can hold up the healthy one indefinitely.** With the example's plan and
   `add_skipping`, one of two links was silent for ten minutes and then came back. Its 4,800 later
   readings were skipped, as in gap 2. But the other sender also stuck in `add_all` at minute 19,
   and only nine of 100 windows came out, until my deadline. With no `max_jump`, a thread that dealt
   one stream to two senders by short queues deadlocked when one's towers were quiet for 30 minutes.
   README.md says that the others wait, but not that they may never resume. Should the example call
   `advance_to`, or a long wait be reported?
9. **A feed's own timeout can stop the whole stage, at random.** A feed has to call `advance_to` as
   time passes. Mine added readings inside `tasks.within(100ms, …)`, and called it between those.
   Four of 15 ten-second runs ended with `Stopped`, though the stage was nearly idle and nobody had
   canceled it. Should README.md say to put a timeout around the read alone, and never around `add`?
10. **A feed's failure can cut a call of `publish` short.** One wrote a closed window row by row, and
    an uncaught `Late` canceled it after 23 or 24 of 100 rows, in six runs of six. Only `Late` was
    reported. README.md warns of this for "a cancel", which reads as the caller's own. Should that
    call be let finish?
11. **`max_jump` doesn't limit a clock that runs fast.** With `max_jump: 5`, one tower's clock gained
    three minutes each minute. It led the sender 266 windows ahead, and 5,339 of 6,090 readings were
    refused. README.md says that good readings are `Late` "until they catch up", and here they never
    do. Should a feed be able to give a trusted time that the limit counts from?

### What else was tried, and was right
- **One stage fed by another,** minutes into hours, with both running at once. The sums matched.
- **All of a stage's roles as tasks on one thread.** The windows were the same, loads included.
- **A real clock,** with 50 ms windows, a grace, two senders and silences, for 20 s. All 401 windows
  came, none more than 2 ms after it closed, and the process used 2% of a core.
- **10,000 stages in a row** in one process. Each gave the same windows, and memory stayed at 14 MB.
- **Five billion readings in one window,** 4.5 billion of them one key's. Its totals were exact.
- **One to 30 stadiums among towers of uneven sizes,** on 4 to 16 workers, with and without a grace,
  and with the default `review_every`. The totals matched. The busiest worker had at most 1.2 times
  a fair share with up to five stadiums, and 1.6 times with 30. With each minute's readings sorted by
  tower, one stadium left the busiest of four with 25% to 36% on average.
- **A build without AVX-512,** of test/same_answers.stet and test/real_threads.stet, and the demo,
  which prints what README.md shows.
