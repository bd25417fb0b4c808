// Clears up after the threads and callers that a panic or a limit has stopped.
//
// `clear_up_after_stops` is the usual way. It drops stopped threads and frees stopped callers'
// replies, but only if the stop bell has rung since it last did, so it's cheap enough for `submit`
// to call for every request. Threads and callers reach it through `look_for_stops`.
//
// `drop_stopped_threads` is for `load`, `running_count` and `turn_away_if_unserved`, whose answers
// depend on which threads are left. It asks each thread every time, so they needn't rely on the
// bell. It leaves the replies alone, since a request that has ended changes none of those answers.

part of few_to_many

// Takes the pool's lock only if there's news, so it's cheap enough to call after every slice.
// Don't put another wait between this and one that a stop should end, or its wake could be missed.
fn look_for_stops<Job: Owned, Part: Owned>(pool: port Pool<Job, Part>, edit lookout: Lookout) {
  if lookout.has_news() { pool.clear_up_after_stops() }
}

// Everyone who hears of a stop calls this, and only the first has anything to do.
internal fn Pool.clear_up_after_stops(edit self) uses Clock, tasks {
  claim Pool<Job, Part>.drop_thread called or @sleepers == old @sleepers
  claim @scheduler.next_id == old @scheduler.next_id
  claim every id: RequestId { @scheduler.queued(id) == (old @scheduler).queued(id) }
  claim every id, request in @requests {
    (old @requests).get(id) is some(was) and request.is_same_as(was)
  }

  if not @stop_bell.has_news() { return }
  @drop_stopped_threads()
  @drop_unwanted_replies()
}

// A stop may have left no thread or caller to hear the bell.
fn Pool.drop_stopped_threads(edit self) {
  claim if (old self).misses_no_work() { @misses_no_work() }
  claim @spares_requests(old self)
  claim Pool<Job, Part>.drop_thread called or identical(self, old self)
  claim every id: RequestId { @scheduler.queued(id) == (old @scheduler).queued(id) }
  claim every id, request in @requests {
    (old @requests).get(id) is some(was) and request.is_same_as(was)
  }

  for thread in 0..@bells.size {
    invariant @keeps_requests(old self) and @turns_none_away(old self)
    invariant if (old self).lists_ended_requests() { @lists_ended_requests() }
    invariant every id, request in @requests {
      (old @requests).get(id) is some(was) and request.is_same_as(was)
    }

    if @crew.is_stopped(thread) { @drop_thread(thread).ring_under_lock() }
  }
}

// Forgets a thread that has been stopped, and fails the request that it was on. Another thread is
// woken for whatever this one was counted on to do.
fn Pool.drop_thread(edit self, thread: Thread) -> Wakes {
  spec lost = (old @crew).place(thread)

  claim if (old self).misses_no_work() { @misses_no_work() }
  claim @spares_requests(old self)
  claim @has_moved(thread, none, old self) and not @sleepers.counts_on(thread)
  claim @rings_for(old self, result) and @scheduler.next_id == old @scheduler.next_id

  // It stops the request that the thread was on, if any, and changes no other.
  claim if lost is some(place) {
    @has_stopped(place.request, old self)
  } else {
    identical(@requests, old @requests) and @keeps_account(old self)
  }

  // If that ends the request, its caller is woken.
  claim if lost is some(place)
      and @requests.get(place.request) is some(request)
      and request.is_over()
      and request.state != (old @requests)[place.request].state {
    result.bells.has(request.caller.answered)
  }

  claim every works: List<Work<Job, Part>> {
    every work: Work<Job, Part> {
      if lost == work.turn.place() and (old self).agrees_with(works + [work]) {
        @agrees_with(works)
      }
    }
  }

  now = Clock.monotonic()
  answered = if @crew.place(thread) is some(place) { @stop_request(place) } else { none }
  @crew.remove(thread)
  @sleepers.get_up(thread)
  var wakes = @threads_to_wake(now)
  if answered is some(bell) { wakes.add(bell) }
  wakes
}

// Returns the caller's bell, if the request has no other thread to wait for.
fn Pool.stop_request(edit self, place: Place) -> tasks.Notify? {
  claim @spares_requests(old self)
  claim @has_stopped(place.request, old self)
  claim if @requests.get(place.request) is some(request) and request.is_over() {
    result == request.caller.answered
  }

  claim every works: List<Work<Job, Part>> {
    every work: Work<Job, Part> {
      if place == work.turn.place() and (old self).agrees_with(works + [work]) {
        @agrees_with(works)
      }
    }
  }

  @requests[place.request].state = :stopping
  ended = @scheduler.lose_thread(place)
  proof stopping_loses_nothing(old self, self, place)
  if ended is none { return none }
  @end_request(place.request, :failed(:stopped))
}

// A caller that's stopped by a panic or a limit never collects its reply, or gives up. That can't
// be left for a later call to see to, since the reply may leave no memory for one.
fn Pool.drop_unwanted_replies(edit self) {
  claim if (old self).misses_no_work() { @misses_no_work() }
  claim @goes_on_from(old self) and @spares_requests(old self)
  claim every id, request in @requests {
    (old @requests).get(id) is some(was) and identical(request, was)
  }

  claim every id, was in old @requests { was.is_over() or @requests.has(id) }

  // It keeps a request that has ended only if it has just found that its caller is still there.
  claim if (old self).lists_ended_requests() {
    every _, request in @requests {
      not request.is_over() or has_ended(request.caller.unit) returned false
    }
  }

  ids = @uncollected.keys()
  for at, id in ids {
    invariant every other, request in @requests {
      (old @requests).get(other) is some(was) and identical(request, was)
    }

    invariant every other, request in @requests {
      not ids[..at].has(other)
        or not request.is_over()
        or has_ended(request.caller.unit) returned false
    }

    if has_ended(@requests[id].caller.unit) { _ = @remove_ended(id) }
  }
}
