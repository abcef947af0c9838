# Notes

## Open questions about the spec
- **What a window is.** The spec says only "time window". Here windows have one length, don't
  overlap, and go by the time on each reading, not by the clock.
- **What "least loaded" measures.** Here it's the readings that this sender has lately sent to each
  worker. That needs no lock and makes routing repeatable, but it doesn't notice a worker that's
  slow for some other reason.
- **What "cooling" is.** Here a heavy key has cooled once its estimated share is half the threshold
  or less, so that a key near the threshold doesn't flap.

## Rules that must always hold
1. Each window's counts, sums and extremes are exactly what one thread would have counted.
2. A key stays on one worker unless its estimated share crosses the threshold, and it goes back to
   that worker after it cools.
3. A window is published once, and only after every worker has reported on it.
4. A heavy key's batch goes to the least loaded of its candidates, and no key is ever held by more
   workers than the plan allows.
5. If the stage is stopped or something fails, the caller is told, and no incomplete window is
   published.
6. A slow thread makes the others wait. It doesn't make memory grow without limit, or hang them.

## Other rules
- Each sender decides for itself which keys are heavy, from a sample of its readings since its last
  review. So a key near the threshold may fall on either side, and a change can take two reviews to
  be noticed. Reviews go by readings and not by time.
- A heavy key's candidates are its home worker and the ones after it. There are four times its share
  of the workers, rounded up, and at least two, as far as `workers` and `max_spread` allow.
- The same readings and plan always give the same totals and loads, however the threads are timed.
- A thread that's more than two windows ahead of the slowest of its kind can fill only a quarter of
  `queue_size`, rounded up, before it waits for the queue to be emptied.
- Once a sender has failed with `Stopped`, it closes no more windows, even if `feed` catches that.
- It's a panic to run a thread twice with one set of mailboxes, or with a number outside the plan.
  If fewer than `plan.threads()` are started, they wait forever.
