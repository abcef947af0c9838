# Notes

## Open questions about the spec
None.

## Rules that must always hold
1. Each window's counts, sums and extremes are exactly what one thread would have counted. A
   straggler is counted once, in its own window.
2. A key stays on one worker unless its estimated share crosses the threshold, and it goes back to
   that worker after it cools. A straggler counts toward a review when it's taken, and is spread if
   its key is heavy then.
3. A heavy key's batch goes to the least loaded of its candidates, which evens out the loads however
   low `review_every` is. No key is ever held by more workers than the plan allows.
4. A sender closes a window just when its latest time is `grace` past that window's end, or its
   `feed` returns. A reading is `Late` just when its window has closed, so one that's no more than
   `grace` behind never is.
5. A window is published once, and only after every sender has closed it and every worker has
   reported on it.
6. If the stage is stopped or something fails, the caller is told, and no open or incomplete window
   is published. A feed's failure loses no window that every sender had closed, empty or not,
   cancels no call of `publish`, and never waits for a feed to close more.
7. A slow thread makes the others wait. Neither that nor any grace hangs the stage or makes its
   memory grow without limit, and more readings of the same windows and keys take no more memory.
8. No reading moves a sender that knows the time on by more than `max_jump` windows from that of its
   latest time, and one within the limit is never refused as `TooEarly`. One that is refused leaves
   no trace: totals, loads and heavy keys are those of the same feed without it.
9. A window without readings is published just if the plan has `publish_empty`, an earlier window
   had readings, and some sender's latest time is at or past its end. It comes out as soon as every
   sender has closed it, with no rows and a load of 0 for each worker. So with that setting, each
   window starts exactly `window_length` after the one before, and those that had readings are the
   same as without it, loads included.
10. With each reading up to two seconds behind and a grace of two seconds, the match day takes at
    most half as long again as it does in order.

## Other rules
- A sender judges shares from a sample of its readings since its last review. So a key near the
  threshold may fall on either side, and a change can take two reviews to be noticed.
- A heavy key's candidates are its home worker and the ones after it. There are four times its share
  of the workers, rounded up, and at least two, as far as `workers` and `max_spread` allow.
- A sender's count of each worker's load is halved at a review, once 65,536 readings have been
  reviewed since it last was. It's halved at a window's end if those would fill two batches for each
  worker, where a batch is `batch_size` or `review_every`, whichever is less.
- The same readings and plan always give the same totals and loads, however the threads are timed.
- A thread that's more than two windows ahead of the slowest of its kind can fill only a quarter of
  a queue's limit, rounded up, before it waits for the queue to be emptied.
- For that rule and for `max_open_windows`, a sender gets `grace / window_length` more windows,
  rounded up, since that's the most that a grace keeps open.
- A cancel or a deadline during the last call of `publish` is reported as `Stopped`, even if that
  call did all of its work.
- It's a panic to run a thread twice with one set of mailboxes, or with a number outside the plan,
  and `tasks.isolated` can't contain either. If fewer than `plan.threads()` are started, they wait
  forever.
