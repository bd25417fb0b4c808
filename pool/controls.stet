// The methods that a program calls itself, on its port.

part of few_to_many

// Returns the number of requests that are waiting or running.
pub fn Pool.load(edit self) -> Int uses tasks, Clock {
  claim result == @scheduler.load()
    and (Pool<Job, Part>.drop_thread called
      or Pool<Job, Part>.expire called
      or identical(self, old self))

  @drop_stopped_threads()
  now = Clock.monotonic()
  if @scheduler.overdue_front(now) is not none {
    @expire_front(now)
    @wake_if_paused(now)
  }

  @scheduler.load()
}

// Returns the number of requests that have started and are still in the load, even if their callers
// have gone. If that's 0 in a pause, no slice is under way, and none begins until `resume`.
pub fn Pool.running_count(edit self) -> Int uses tasks, Clock {
  claim result == @scheduler.running.size
    and (Pool<Job, Part>.drop_thread called or identical(self, old self))

  // It's 0 only if no thread has a slice.
  claim every works: List<Work<Job, Part>> {
    if result == 0 and @agrees_with(works) { works.is_empty() }
  }

  @drop_stopped_threads()
  @scheduler.running.size
}

pub fn Pool.table(self) -> Table uses nothing { @scheduler.table }

// Puts a new table in force at once, for running requests too.
pub fn Pool.set_table(edit self, take table: Table) uses tasks, Clock {
  claim any Wakes.ring_under_lock(wakes) returned _ { @rings_for(old self, wakes) }
  claim @scheduler.table == table

  @scheduler.table = table
  @threads_to_wake(Clock.monotonic()).ring_under_lock()
}

pub fn Pool.load_limit(self) -> Load? uses nothing { @limits.load }

// From now on, a call that would take the load above `limit` fails `full`. `none` removes the
// limit. The requests that are in the pool stay.
pub fn Pool.set_load_limit(edit self, limit: Load?) uses nothing {
  claim @load_limit() == limit
  claim identical(self, Pool { ..old self, limits: @limits })

  @limits.load = limit
}

pub fn Pool.wait_limit(self) -> WaitLimit? uses nothing { @limits.wait }

// A request that comes from now on fails `expired` if it has waited this long for its first thread.
// `none` removes the limit. The requests that are in the pool keep the one that they came with.
pub fn Pool.set_wait_limit(edit self, limit: WaitLimit?) uses nothing {
  claim @wait_limit() == limit
  claim identical(self, Pool { ..old self, limits: @limits })

  @limits.wait = limit
}

pub fn Pool.is_paused(self) -> Bool uses nothing { @scheduler.is_paused }

// Starts no request until `resume`. Those that have started run on to their end, and new calls
// wait. As at any time, nobody has a helper for another slice while a request is waiting.
pub fn Pool.pause(edit self) uses nothing {
  claim @is_paused() and @scheduler.is_same_but_for_pause(old @scheduler)
  claim identical(self, Pool { ..old self, scheduler: @scheduler })

  @scheduler.is_paused = true
}

// Ends any number of pauses. The requests that are waiting start on all the threads that are free.
pub fn Pool.resume(edit self) uses tasks, Clock {
  claim not @is_paused() and @scheduler.is_same_but_for_pause(old @scheduler)
  claim identical(@requests, old @requests)
  claim if (old self).is_paused() {
    any Wakes.ring_under_lock(wakes) returned _ { @rings_for(old self, wakes) }
  } else {
    identical(self, old self)
  }

  if not @scheduler.is_paused { return }
  @scheduler.is_paused = false
  @threads_to_wake(Clock.monotonic()).ring_under_lock()
}

// Refuses new requests. Those in the pool still run to their end, with helpers by the table, and
// then each call of `serve` returns.
pub fn Pool.close(edit self) uses tasks, Clock {
  claim any Wakes.ring_under_lock(wakes) returned _ { @rings_for(old self, wakes) }
  claim not @is_open and identical(@scheduler, old @scheduler)

  @is_open = false
  @threads_to_wake(Clock.monotonic()).ring_under_lock()
}
