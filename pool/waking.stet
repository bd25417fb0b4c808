// Picks the sleeping threads that a change gives something to do.

part of few_to_many

// Call this after any change that may open a place, bring a helper's time forward, take a thread
// away or finish the pool.
fn Pool.threads_to_wake(edit self, now: MonotonicTime) -> Wakes {
  claim @goes_on_from(old self) and @spares_requests(old self)
  claim @misses_no_work()

  if @sleepers.is_empty() { return Wakes.new() }
  if @is_finished() { return @wake(Int.max_value(), no_alarm) }
  @wake(@scheduler.openings(now), @next_alarm())
}

// Call this after a request has left the queue unstarted, which may allow a helper or finish the
// pool. Outside a pause nobody needs waking: while a request waits, no thread sleeps unless another
// is on its way.
fn Pool.wake_if_paused(edit self, now: MonotonicTime) {
  claim @goes_on_from(old self) and @spares_requests(old self)
  claim if (old self).is_paused() {
    @misses_no_work()
      and any Wakes.ring_under_lock(wakes) returned _ { @rings_for(old self, wakes) }
  } else {
    identical(self, old self)
  }

  if @scheduler.is_paused { @threads_to_wake(now).ring_under_lock() }
}

fn Pool.wake(edit self, openings: Int, due: MonotonicTime) -> Wakes {
  claim @goes_on_from(old self) and @spares_requests(old self)
  claim @sleepers.are_enough_awake(openings, due) and @rings_for(old self, result)
  claim if (old @sleepers).is_empty() { @sleepers.is_empty() }
  claim every thread: Thread {
    (old @sleepers).counts_on(thread) or not @sleepers.counts_on(thread)
  }

  var wakes = Wakes.new()
  while @sleepers.next_to_wake(openings, due) is some(thread) { wakes.add(@bells[thread]) }

  wakes
}

// Returns when the clock alone may next give an idle thread something to do.
fn Pool.next_alarm(self) -> MonotonicTime {
  if not @scheduler.is_held() { return @scheduler.next_helper_time() }

  // An expiry may let a running request have helpers, or finish a closed pool. The caller can't be
  // counted on to notice it, since it may have been stopped.
  if @is_open and @scheduler.running.is_empty() { return no_alarm }
  @scheduler.front_expiry() else no_alarm
}

// Whether the pool is closed and its last request has ended, so that it needs no threads.
fn Pool.is_finished(self) -> Bool { not @is_open and @scheduler.load() == 0 }
