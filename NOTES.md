# Notes

## Rules that must always hold
1. My request starts on one thread, and never gains helpers beyond what the table allows for its age
   and the load. Only `measure`'s own jobs may, while they're alone in the pool.
2. Nobody gains a helper while my new request lacks its first thread, even in a pause, and requests
   start in the order that they came.
3. I get a failure or my whole reply, which waits for all of my slices and holds their results in order,
   and nobody else's. Each of its slices was processed once, and no slice is ever begun twice.
4. No thread sleeps through work that it could do for me.
5. A planned table never expects more threads, on the sample demand, than I gave it.
6. A stopped thread fails only the request that it was on, and leaves nobody waiting for it.
7. Closing the pool costs my request none of the helpers that the table allows it.
8. If my call fails `full`, `expired` or `closed`, none of its slices was begun, and none ever will be.
9. The pool takes no request beyond my load limit, and starts none that has reached its wait limit.
10. My request is cut short only if I asked for that and gave up.
11. Once I've paused the pool, no request starts until I resume it. If I then read that none is running,
    no slice is under way, and none begins until I resume.
12. A pause loses no request, except by rule 15. After I resume, each one that's still waiting is served
    as usual.
13. Once a stopped caller's request has ended, its reply, however large, doesn't keep later calls from
    being answered.
14. Canceling threads that restart as README.md shows costs no request in the pool its whole reply.
15. A last thread that returns on a cancel leaves no call waiting.

## Other rules
- A request of no slices is answered at once, with no parts, even by a full or paused pool.
- While no thread serves the pool, even a closed one, a request waits until its wait limit, if any, unless
  rule 15 fails it. For that rule, a thread that has been stopped doesn't count until it has started again.
- A caller that gives up just as its wait limit is reached, or later, gets `expired` and not `withdrawn`.
  One that gives up just as the last thread returns gets what the other waiting calls get.
- If an expired request's caller is stopped or slow to wake, the request stays in the load only while
  an earlier one is still waiting.
- A thread is on a request from when it's given a slice until it has handed in its parts. If it's stopped
  then, the pool notices within 100 ms. The request then leaves the load and is freed once its other threads
  have ended their slices, even if its caller had given up.
- A thread that's stopped in its sleep holds up neither a start nor a helper for more than 100 ms. A thread
  may serve again after any number of stops without the pool growing.
- A stopped caller's request can still expire. Its reply is freed within 100 ms of the stop or of the
  request's end, whichever is later, if a thread is idle or ends a slice by then. Otherwise it's freed when
  one does, or at the next `serve` or request.
- A new pool isn't paused, and resuming one that isn't paused changes nothing. A closed pool can be paused
  and resumed, and its threads return when its last request has gone, paused or not.
- During a pause, running requests have helpers by the table whenever no request is waiting, as when the
  last one has just expired or been withdrawn. On resuming, the waiting requests start at once, on all the
  threads that are free.
- A lone caller starts to poll only if a thread is left asleep and the pool isn't paused, and stops when a
  helper is due. Where replies mostly come too late for that, callers stop polling, but for a rare retry.
  An idle thread polls for up to 55 us before a helper is due.
- At a load of n, a plan lets each request average 1/n of the threads, or of `Goal.busy`'s share of
  them. It allows no helper before 250 us unless `Goal.earliest` says so. A helper that it can't afford is
  still allowed to a request that outlasts every sample.
- `plan` fails if there are no durations, one is negative, or a speedup isn't a finite number above zero.
- `measure` takes its speedups from the slowest tenth of the jobs, by the best of three runs, so it
  processes those jobs many times. Its jobs are never cut short, and it fails `stopped` if one of them does.
