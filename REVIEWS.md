# Reviews

## 2027-01-09, of 3b3b170
One bug, and five gaps for the owner to decide. All were seen on real threads.

### Bug: canceling `serve` loses the requests that take over 5 s to drain
**Input.** Three threads serve with README.md's `tasks.isolated` loop, as it's written there. The table
has no rows, and no limit is set. Each slice calls `tasks.yield_now()` once, and computes for 100 us.
3,000 calls of 64 slices come at 0, with deadlines of 20 s. At 20 ms each thread's loop is canceled, by
`tasks.cancel_when`, as at a shutdown.

**Right answer.** 3,000 whole replies, in about 6.4 s. README.md says that when `serve` is canceled, "the
requests are still finished, unless a pause is keeping them waiting". That's what happens without the
`yield_now`, or without `tasks.isolated`.

**What it did.** At 5.1 s each thread logged "task stopped: Canceled: a task kept trying to wait after it
was canceled", and its loop returned. 2,392 calls got replies, and 3 failed `stopped`, though no slice
had panicked. The other 605 never started, and waited the whole 20 s to fail `withdrawn`.

One long request is enough. With one thread and one call of 60,000 such slices, the call failed `stopped`
at 5.1 s. The cancel then never closed the pool either: a later call waited to its deadline, and should
have failed `closed` at once. The thread is also stopped if the slice calls `tasks.sleep` or
`Timer.sleep` instead, or puts its `yield_now` inside `tasks.uncanceled`.

### For the owner to decide
README.md or NOTES.md names each of these, and each could hurt a user.

1. **One canceled thread spoils nearly every waiting request, even if others could serve them.** Its
   waits in `process` end at once, so it races through the queue. Each slice here took a semaphore's
   permit, and gave an empty part if it couldn't. One of three threads was canceled at 20 ms, with 100
   calls of 64 slices in the pool. Within 4 ms, 94 got replies in which every part was empty, and 3 more
   had some empty parts. None of the calls failed. Should a canceled thread take new work while another
   is serving?
2. **The count of running requests reads 0 while a stopped slice's cleanup is still running.** A slice
   held a value whose `cleanup` takes 300 ms, and panicked at 20 ms, in a pause. The count read 0 at
   24 ms, and the cleanup ran until 320 ms. If that cleanup touches the scan, it overlaps the swap. Does
   it count as a slice that's under way (NOTES.md's rule 13)?
3. **One waiting call takes away every helper for the rest of a pause.** This is NOTES.md's open question.
   With three threads and rows `[[1ms, 1ms], [1ms, 1ms]]`, a request of 3,000 slices of 1 ms let the swap
   begin at 1.0 s. With one small call at 20 ms, that took 3.0 s, while two threads slept. A pool with
   any traffic will nearly always be in this case, and the ticket asked for "helpers as usual".
4. **A cancel during a pause strands the waiting requests.** All three threads were canceled at 20 ms,
   and the pool was resumed at 50 ms. The waiting call never started, and was told nothing until its own
   deadline. So a shutdown during a swap hangs any caller that has no deadline or wait limit, and isn't
   canceled too. The ticket says that a pause loses no request.
5. **Requests that are over still take up room behind an earlier one that's waiting,** as in a long pause.
   With a load limit of 3, one request had no wait limit, and two behind it had limits of 10 ms and callers
   that were stopped. A second later the load was still 3, and a new call failed `full`. And 2,000,000
   calls that expired behind one request raised the peak memory by about 40 MB, under a load limit of 101.

### Also tried, with nothing wrong
- Eight runs of 20 s, with 1 to 12 threads and 2 to 60 callers, about 2 million calls in all. They had 22,000
  swaps, random tables and limits (up to `forever`), and callers that gave up or asked to be cut short.
  Five runs also had panics in slices, neighbors and callers, and CPU limits on the threads. Every reply
  was whole, no slice began twice or ran in a swap, and no call took over a second.
- Memory limits that stop a thread in a request, replies of 200 MB, and 3 million calls with no growth.
- 1,500 random demands and goals, against a separate model. No row was over its budget, and a random search
  found no better row. Also ties, zeros, `forever`, extreme speedups, and a million samples for 256 threads.
- README.md's first example and its swap, built, run and proved as an importer, and the demo.
