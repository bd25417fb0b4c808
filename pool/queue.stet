// Ends the requests that will never start, because they've reached their wait limits or no thread
// is left for them.

part of few_to_many

internal fn Pool.expire_if_overdue(edit self, id: RequestId) uses Clock, tasks {
  claim @has_same_requests_but(id, old self)
  claim last Clock.monotonic returned now
    and if (old @scheduler).is_too_late_for(id, now) {
      @scheduler.queued(id) is none and @has_expired(id, old self)
    } else {
      identical(self, old self)
    }

  now = Clock.monotonic()
  if not @scheduler.is_overdue(id, now) { return }
  @expire(id, now)
  @wake_if_paused(now)
}

// Expires the requests that a free thread would come to too late.
fn Pool.expire_front(edit self, now: MonotonicTime) {
  claim @goes_on_from(old self) and @spares_requests(old self)
  claim @scheduler.front_may_start(now) and @has_same_requests_but_expired(old self)
  claim if (old self).misses_no_work() and not @is_paused() { @misses_no_work() }
  claim Pool<Job, Part>.expire called or identical(self, old self)
  claim @scheduler.next_id == old @scheduler.next_id

  while @scheduler.overdue_front(now) is some(id) {
    // Only requests that were waiting have changed so far, and each of those has expired.
    invariant @has_same_requests_but_expired(old self) and @expires_only_from_queue(old self)
    invariant every other: RequestId {
      @scheduler.queued(other) is none
        or (@scheduler.queued(other) == (old @scheduler).queued(other)
          and identical(@requests.get(other), (old @requests).get(other)))
    }

    @expire(id, now)
  }
}

// The request's caller needs no waking, since it has an alarm of its own. In a pause, a thread may.
fn Pool.expire(edit self, id: RequestId, now: MonotonicTime) {
  proved require @scheduler.is_too_late_for(id, now)
  claim @goes_on_from(old self) and @spares_requests(old self)
  claim @has_same_requests_but(id, old self) and @has_expired(id, old self)
  claim if (old self).misses_no_work() and not @is_paused() { @misses_no_work() }
  claim every other: RequestId {
    @scheduler.queued(other) == if other == id { none } else { (old @scheduler).queued(other) }
  }

  _ = @scheduler.withdraw(id)
  _ = @end_request(id, :failed(:expired))
}

// A thread calls this as it returns. A canceled one doesn't stay for the requests that a pause
// holds, so if it was the last, nobody would ever start them.
internal fn Pool.turn_away_if_unserved(edit self) uses Clock, tasks {
  claim if not @is_open and @crew.is_empty() {
    @scheduler.waiting == 0
  } else {
    @turns_none_away(old self)
      and every id: RequestId { @scheduler.queued(id) == (old @scheduler).queued(id) }
  }

  @drop_stopped_threads()
  if not @is_open and @crew.is_empty() { @turn_away_all().ring_under_lock() }
}

fn Pool.turn_away_all(edit self) -> Wakes {
  require @sleepers.is_empty()
  claim if (old self).misses_no_work() { @misses_no_work() }
  claim @goes_on_from(old self) and @keeps_requests(old self) and @expires_only_from_queue(old self)
  claim @scheduler.waiting == 0 and @scheduler.next_id == old @scheduler.next_id
  claim last Clock.monotonic returned now and @has_turned_away(old self, now, result)

  now = Clock.monotonic()
  var wakes = Wakes.new()
  while @scheduler.front() is some(id) {
    invariant @has_turned_away(old self, now, wakes)
    invariant every other: RequestId {
      @scheduler.queued(other) is none or @scheduler.queued(other) == (old @scheduler).queued(other)
    }

    if @scheduler.is_overdue(id, now) {
      @expire(id, now)
    } else if @turn_away(id) is some(bell) {
      wakes.add(bell)
    }
  }

  wakes
}

// Returns the caller's bell, unless that has gone.
fn Pool.turn_away(edit self, id: RequestId) -> tasks.Notify? {
  proved require @scheduler.queued(id) is not none
  claim @goes_on_from(old self) and @keeps_requests(old self) and @expires_only_from_queue(old self)
  claim @has_same_requests_but(id, old self)
  claim every other: RequestId {
    @scheduler.queued(other) == if other == id { none } else { (old @scheduler).queued(other) }
  }

  claim if @requests.get(id) is some(request) {
    (old @requests).get(id) is some(was)
      and request.is_ended_from(was, :failed(:closed))
      and result == request.caller.answered
  }

  _ = @scheduler.withdraw(id)
  @end_request(id, :failed(:closed))
}
