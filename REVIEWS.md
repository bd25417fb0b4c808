# Reviews

## 2027-01-09, of 3b3b170
One bug, and five gaps for the owner to decide. All were seen on real threads.

### Bug: canceling `serve` loses the requests that take over 5 s to drain
**Input.** Three threads serve with README.md's `tasks.isolated` loop, as it's written there. The table
has no rows, and no limit is set. Each slice calls `tasks.yield_now()` once, and computes for 100 us.
3,000 calls of 64 slices come at 0, with deadlines of 20 s. At 20 ms each thread's loop is canceled, by
`tasks.cancel_when`, as at a shutdown.

**Right answer.** 3,000 whole replies, in about 6.4 s. README.md says that when `serve` is canceled, "the
requests are still finished, unless a pause is keeping them waiting". That's what happens without the
`yield_now`, or without `tasks.isolated`.

**What it did.** At 5.1 s each thread logged "task stopped: Canceled: a task kept trying to wait after it
was canceled", and its loop returned. 2,392 calls got replies, and 3 failed `stopped`, though no slice
had panicked. The other 605 never started, and waited the whole 20 s to fail `withdrawn`.

One long request is enough. With one thread and one call of 60,000 such slices, the call failed `stopped`
at 5.1 s. The cancel then never closed the pool either: a later call waited to its deadline, and should
have failed `closed` at once. The thread is also stopped if the slice calls `tasks.sleep` or
`Timer.sleep` instead, or puts its `yield_now` inside `tasks.uncanceled`.

### For the owner to decide
README.md or NOTES.md names each of these, and each could hurt a user.

1. **One canceled thread spoils nearly every waiting request, even if others could serve them.** Its
   waits in `process` end at once, so it races through the queue. Each slice here took a semaphore's
   permit, and gave an empty part if it couldn't. One of three threads was canceled at 20 ms, with 100
   calls of 64 slices in the pool. Within 4 ms, 94 got replies in which every part was empty, and 3 more
   had some empty parts. None of the calls failed. Should a canceled thread take new work while another
   is serving?
2. **The count of running requests reads 0 while a stopped slice's cleanup is still running.** A slice
   held a value whose `cleanup` takes 300 ms, and panicked at 20 ms, in a pause. The count read 0 at
   24 ms, and the cleanup ran until 320 ms. If that cleanup touches the scan, it overlaps the swap. Does
   it count as a slice that's under way (NOTES.md's rule 13)?
3. **One waiting call takes away every helper for the rest of a pause.** This is NOTES.md's open question.
   With three threads and rows `[[1ms, 1ms], [1ms, 1ms]]`, a request of 3,000 slices of 1 ms let the swap
   begin at 1.0 s. With one small call at 20 ms, that took 3.0 s, while two threads slept. A pool with
   any traffic will nearly always be in this case, and the ticket asked for "helpers as usual".
4. **A cancel during a pause strands the waiting requests.** All three threads were canceled at 20 ms,
   and the pool was resumed at 50 ms. The waiting call never started, and was told nothing until its own
   deadline. So a shutdown during a swap hangs any caller that has no deadline or wait limit, and isn't
   canceled too. The ticket says that a pause loses no request.
5. **Requests that are over still take up room behind an earlier one that's waiting,** as in a long pause.
   With a load limit of 3, one request had no wait limit, and two behind it had limits of 10 ms and callers
   that were stopped. A second later the load was still 3, and a new call failed `full`. And 2,000,000
   calls that expired behind one request raised the peak memory by about 40 MB, under a load limit of 101.

### Also tried, with nothing wrong
- Eight runs of 20 s, with 1 to 12 threads and 2 to 60 callers, about 2 million calls in all. They had 22,000
  swaps, random tables and limits (up to `forever`), and callers that gave up or asked to be cut short.
  Five runs also had panics in slices, neighbors and callers, and CPU limits on the threads. Every reply
  was whole, no slice began twice or ran in a swap, and no call took over a second.
- Memory limits that stop a thread in a request, replies of 200 MB, and 3 million calls with no growth.
- 1,500 random demands and goals, against a separate model. No row was over its budget, and a random search
  found no better row. Also ties, zeros, `forever`, extreme speedups, and a million samples for 256 threads.
- README.md's first example and its swap, built, run and proved as an importer, and the demo.

## 2027-01-09, a second review, of 5014c09
The code is as it was above, so that review's findings still stand. This one adds two bugs, and five
things for the owner to decide. All were seen on real threads, in programs that import the package.

### Bug 1: after one reply that's too large for memory, no later call is answered
**Input.** `STET_MEMORY=512M`. Three threads call `serve` directly, as in README.md's first example, and
the table has no rows. A part is `List.filled(job, u8(1))`. Each call is in its own `tasks.isolated`, as a
server's request would be. One call has a job of 65,536 and 8,000 slices, so its reply is 500 MB. Then come
1,000 calls with a job of 16 and one slice, 3 ms apart.

**Right answer.** The limit stops the large call's caller, and the small calls are then answered. NOTES.md
says that a stopped caller's reply "is freed as later requests come, after about as many as the pool was
holding", and it was holding one. With 440 MB that caller is stopped too, and all 1,000 are answered.

**What it did.** All 1,000 later callers were stopped: "there isn't enough memory left to copy its data".
The process still had 532 MB in use, with the load and the running count both 0. Sizes from 460 to 600 MB
did the same, and under a limit of 64 MB, 4 million callers in a row were stopped. The pool recovered only
after a call from outside any `tasks.isolated`.

It's worse behind `http.serve`, with a route that makes the call. After one such request, the server
answered nothing for the minute that I watched it, even on a route that doesn't use the pool. That was with
`cut_short: true`, and also with `Frozen` parts, which README.md advises for large replies. It didn't happen
when the threads used README.md's `tasks.isolated` loop: the large call then failed `stopped`.

### Bug 2: bad scans in the queue at a cancel strand the good requests behind them
**Input.** Three threads serve with README.md's `tasks.isolated` loop, as it's written there. The table has
no rows, and no limit is set. 200 calls of 64 slices come at 0, with deadlines of 10 s. A slice computes for
100 us, and never waits. Every 20th job panics in its slice 5. At 20 ms each thread's loop is canceled, by
`tasks.cancel_when`.

**Right answer.** 190 whole replies and 10 `stopped`, in about 0.4 s, as with `close` in place of the cancel.
README.md says that after a cancel "the requests are still finished", and NOTES.md's rule 7 says that a
stopped thread fails only the request that it was on.

**What it did.** By 0.25 s all three loops had returned. 57 calls got replies, and 3 failed `stopped`. The
other 140 never started, and waited the whole 10 s to fail `withdrawn`. All three runs gave those counts.
Unlike the first review's bug, this needs neither a wait in a slice nor a long drain.

With one thread, and one request of 1,000 slices that panics in its slice 500, the cancel never closed the
pool either. A later call waited to its deadline, and should have failed `closed` at once.

### For the owner to decide
1. **A swap whose task is stopped leaves the pool paused for good.** I ran README.md's `swap_scan` in a unit
   of work, and a neighboring task panicked while it waited. The pool stayed paused, and a later call waited
   to its deadline. Only resuming ends a pause, as the ticket asks, but README.md doesn't warn of this.
2. **Of two swaps that overlap, one waits for as long as the pool is busy.** With 16 steady callers, and two
   `swap_scan`s 1 ms apart, one took 3 ms. The other took 9.9 s, and ended only when the traffic did.
   README.md says to swap one at a time, but nothing tells a program that hasn't.
3. **If a thread shares its core, a request can wait while other threads sleep.** Three cores each served two
   pools, by `tasks.all`. With one 500 ms request in the first pool, a small call to the second waited
   490 ms to start, six times out of six, while two cores were idle. `serve`'s comment says that it should
   have its core to itself, but README.md and NOTES.md don't, and rule 5 has no exception.
4. **Threads in README.md's `tasks.isolated` loop hold up the whole pool with a large reply.** With a reply
   of 200 MB to a plain caller, `load` took 20 to 75 ms, against at most 0.25 ms with plain threads. That's
   as long as the wait limit that README.md suggests. It gives this cost only for callers.
5. **A slice that calls its own pool hangs it, with no error.** Three such requests took all three threads.
   Their callers gave up, but the load stayed at 6, and a later call never started. README.md forbids it.

### Also tried, with nothing wrong
- Ten pairs of job and part types, each built, run and proved as an importer. They included floats with NaN,
  `()`, optionals, Maps, arrays, trees, `Frozen` and `unique` types. A part whose cleanup calls a locked port
  doesn't compile.
- Over 80,000 stops of threads and callers, by CPU and memory limits of their own and by the process's limit,
  aimed at the moment between a method and its wakes. No wake was lost.
- A call from a stopped unit's cleanup, a stop of the unit around a thread's loop, and a slice that calls a
  second pool.
- 100,000 polling calls inside `tasks.within`, none wrongly marked as cut short, and 50,000 calls that went on
  past their deadline. 400,000 callers waited through a pause, in a time that grew in step with their number.
- `measure` on jobs whose speedups are known to be 2 and 3, which gave 2.00 and 2.98. Other traffic lowered
  them as far as 1.11 and 1.36, as README.md warns, but the plan kept its helpers.
- The demo on one core, and with a file that can't be saved.
