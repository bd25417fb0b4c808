# Notes

## Open questions about the spec
- **When does a request's age begin?** When its first thread starts on it. Time in the queue says
  nothing about how long a request is, and counting from the start never adds a helper sooner than
  counting from its arrival would.
- **What is the load?** The number of requests in the pool, waiting or running, including the one
  that would gain the helper.
- **What if a caller gives up?** The spec doesn't say. A request that hasn't started is withdrawn,
  and none of its slices is processed. One that has started runs to its end, and its reply is dropped.

## Rules that must always hold
1. My request starts on one thread, and never gains helpers beyond what the table allows for its age
   and the load.
2. Nobody gains a helper while my new request lacks its first thread, and requests start in the
   order that they came.
3. Every slice of my request is processed once.
4. My reply waits for all of my slices, and holds their results in order, and nobody else's.
5. No thread sleeps through work that it could do for me.
6. A planned table never expects more threads, on the sample demand, than I gave it.
