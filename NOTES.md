# Notes

## Open questions about the spec
None.

## Rules that must always hold
1. My request starts on one thread, and never gains helpers beyond what the table allows for its age
   and the load. Only `measure`'s own jobs may, while they're alone in the pool.
2. Nobody gains a helper while my new request lacks its first thread, even in a pause, and requests
   start in the order that they came.
3. I get my whole reply, with each slice processed once, or a failure. No slice is ever begun twice.
4. My reply waits for all of my slices, and holds their results in order, and nobody else's.
5. No thread sleeps through work that it could do for me.
6. A planned table never expects more threads, on the sample demand, than I gave it.
7. A stopped thread fails only the request that it was on, and leaves nobody waiting for it.
8. Closing the pool costs my request none of the helpers that the table allows it.
9. If my call fails `full`, `expired` or `closed`, none of its slices was begun, and none ever will be.
10. The pool takes no request beyond my load limit, and starts none that has reached its wait limit.
11. My request is cut short only if I asked for that and gave up.
12. Once I've paused the pool, no request starts until I resume it.
13. If the pool is paused and I read that none is running, no slice is under way, and none begins until
    I resume.
14. A pause loses no request, except by rule 17. After I resume, each one that's still waiting is served
    as usual.
15. Once a stopped caller's request has ended, its reply, however large, doesn't keep later calls from
    being answered.
16. Canceling threads that restart as README.md shows costs no request in the pool its whole reply.
17. A last thread that returns on a cancel leaves no call waiting.

## Other rules
- A request's age counts from when its first thread starts on it.
- The load is the number of requests in the pool, waiting or running, including the one that would
  gain the helper.
- If a caller gives up, a request that hasn't started is withdrawn, and none of its slices is
  processed. One that has started runs to its end, and its reply is dropped, unless its call asked to
  be cut short.
- A request that's cut short fails `abandoned` at once, and gives out no more slices. It counts in the
  load until those under way have ended, and is then freed.
- The queue has no limit but the load limit and the wait limit. Each is off until it's set, and a
  change applies only to later calls.
- A call that would take the load above the load limit fails `full` at once, and never counts in the
  load. A closed pool says `closed` instead.
- A request may start only while it has waited less than the wait limit that it came with. Then it
  leaves the load and fails `expired`, even if no thread is free or the pool is closed. Its caller
  wakes for that within about a millisecond. A request that has started never expires.
- A caller that gives up just as its wait limit is reached, or later, gets `expired` and not `withdrawn`.
- If an expired request's caller is stopped or slow to wake, the request stays in the load only while
  an earlier one is still waiting.
- `measure` goes by both limits, and passes `full` and `expired` on. Its jobs are never cut short.
- `process` may not call its own pool.
- A free thread helps the oldest request that may gain a helper.
- If the load rises or the table changes, a helper that's no longer allowed leaves when its slice ends.
- A lone caller starts to poll only if a thread is left asleep, and stops when a helper is due. Where
  replies mostly come too late for that, callers stop polling, but for a rare retry.
- An idle thread polls for up to 55 us before a helper is due.
- If a panic or a limit stops a thread that's on a request, the pool notices within 100 ms, and gives
  out no more of its slices. The call fails `stopped`, with no parts, once the request's other threads
  have ended the slices that they're in. `measure` passes that on. A thread is on a request from when
  it's given a slice until it has handed in its parts.
- A stop leaves the pool open, and a thread may serve it again any number of times without it growing.
- A stopped request leaves the load and is freed, even if its caller had given up. If no thread is left
  either, it's freed at the next `serve`, `load`, `running_count` or request, since none of the pool's
  code runs till then.
- A thread that's stopped in its sleep holds up neither a start nor a helper for more than 100 ms.
- If a panic or a limit stops a caller, that isn't giving up, so its request still runs in full, or
  expires. Its reply is freed within 100 ms of the stop or of the request's end, whichever is later, if
  a thread is idle or ends a slice by then. Otherwise it's freed when one does, or at the next `serve` or
  request.
- A request of no slices is answered at once, with no parts, even by a full or paused pool.
- A closed pool refuses new requests. It keeps its threads, and gives helpers by the table, until its
  last request ends, expires or is withdrawn. Then every `serve` returns, paused or not.
- Canceling a restarting thread closes the pool, between slices or at a wait in one, and does nothing
  else. A deadline counts as a cancel.
- Canceling a direct thread closes the pool once that thread is idle or leaves its request. It returns as
  soon as it's idle, even if a pause is keeping requests waiting, and the others carry on without it.
- When a cancel makes the last thread return, each waiting request leaves the load and fails `closed`, or
  `expired` if it has reached its wait limit. A caller that gives up just then gets the same. A thread that
  has been stopped doesn't count as left until it has started again.
- Otherwise, while no thread serves the pool, even a closed one, a request waits until its wait limit, if any.
- A new pool isn't paused, and only resuming ends a pause. Pausing a paused pool changes nothing, and
  neither does resuming one that isn't paused. A closed pool can be paused and resumed.
- A call during a pause waits like any other, and so does `measure`. It counts in the load, both limits
  apply, its caller can give up, and the pause counts in its queue time and toward its wait limit.
- During a pause, running requests have helpers by the table whenever no request is waiting. That
  includes when the last one that was waiting has just expired or been withdrawn.
- During a pause, idle threads sleep and callers don't poll. On resuming, the waiting requests start at
  once, on all the threads that are free.
- The count of running requests is of those that have started and are still in the load, even if their
  callers have gone.
- At a load of n, a plan lets each request average 1/n of the threads, or of `Goal.busy`'s share of
  them. It allows no helper before 250 us unless `Goal.earliest` says so.
- A helper that the plan can't afford is still allowed to a request that outlasts every sample.
- `plan` fails if there are no durations, one is negative, or a speedup isn't a finite number above zero.
- `measure` takes its speedups from the slowest tenth of the jobs, by the best of three runs, so it
  processes those jobs many times.
