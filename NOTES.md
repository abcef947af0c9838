# Notes

## Open questions about the spec
- **What a window is.** The spec says only "time window". Here windows have one length, don't
  overlap, and go by the time on each reading, not by the clock. So one reading with a time far in
  the future makes the rest of its sender's `Late`, and a sender that goes quiet without calling
  `advance_to` holds up the whole stage. Should the plan limit a jump, or how long a window waits?
- **What "least loaded" measures.** Here it's the readings that this sender has lately sent to each
  worker. That needs no lock and makes routing repeatable, but it doesn't notice a worker that's
  slow for some other reason, which then holds up the senders. And senders with only a batch or so
  in each window tend to pick the same worker: with 16 of them, one of four workers had up to 78% of
  a window. Should it be the length of each worker's queue, though loads would then vary by run?
- **Whose "share" it is.** Here it's a share of one sender's readings. If each sender has just a few
  towers of its own, they're all heavy: 120 towers with under 1% each, over eight senders, cost up
  to 71 duplicated rows. Should senders pool their counts?
- **What "cooling" is.** Here a heavy key has cooled once its estimated share is half the threshold
  or less, so that a key near the threshold doesn't flap. That's judged at reviews, which go by
  readings. So when traffic fell to 300 readings a window, a stadium that had emptied stayed heavy
  for 223 windows. Should a review also come after some number of windows?
- **Whether keys can be hostile.** Here they're trusted, and the hashes are fixed. Keys that were
  chosen to collide in the sketch were counted exactly, but about 250 times as slowly, with
  `heavy_per_mille: 1`. Should the hashes take a secret seed?

## Rules that must always hold
1. Each window's counts, sums and extremes are exactly what one thread would have counted.
2. A key stays on one worker unless its estimated share crosses the threshold, and it goes back to
   that worker after it cools.
3. A window is published once, and only after every worker has reported on it.
4. A heavy key's batch goes to the least loaded of its candidates, and no key is ever held by more
   workers than the plan allows.
5. If the stage is stopped or something fails, the caller is told, and no incomplete window is
   published.
6. A slow thread makes the others wait. It doesn't make memory grow without limit, or hang them.
7. No reading moves a sender that knows the time on by more than `max_jump` windows, and one within
   the limit is never refused as `TooEarly`.
8. A reading that's refused as `TooEarly` leaves no trace: totals, loads and heavy keys are those of
   the same feed without it.
9. The match day is as fast with `max_jump` as without it.

## Other rules
- Each sender decides for itself which keys are heavy, from a sample of its readings since its last
  review. So a key near the threshold may fall on either side, and a change can take two reviews to
  be noticed. Reviews go by readings and not by time.
- A heavy key's candidates are its home worker and the ones after it. There are four times its share
  of the workers, rounded up, and at least two, as far as `workers` and `max_spread` allow.
- The same readings and plan always give the same totals and loads, however the threads are timed.
- A thread that's more than two windows ahead of the slowest of its kind can fill only a quarter of
  `queue_size`, rounded up, before it waits for the queue to be emptied.
- Once a sender has failed with `Stopped`, it closes no more windows, even if `feed` catches that.
- A cancel or a deadline during the last call of `publish` is reported as `Stopped`, even if that
  call did all of its work.
- It's a panic to run a thread twice with one set of mailboxes, or with a number outside the plan.
  If fewer than `plan.threads()` are started, they wait forever.
