// The methods that `call` and `measure` use, to bring a request and to take it away.

part of few_to_many

// What a caller gets for its request. It may poll for the reply until `poll_end`. It has to wake
// when the request `expires`, since there may be no thread free to notice that.
type Receipt { id: RequestId, wakes: Wakes, poll_end: MonotonicTime?, expires: MonotonicTime? }

internal fn Pool.accepts_requests(self) -> Bool uses nothing { @is_open }

internal fn Pool.submit(
  edit self,
  take job: Frozen<Job>,
  terms: Terms,
  cut_short: Bool,
  answered: tasks.Notify,
) -> Receipt fails Unanswered uses Clock, tasks {
  // A call is refused only by a pool that's closed or full, and then no request is added.
  claim fails Unanswered.closed == not old @is_open
  claim if fails and @is_open {
    fails Unanswered.full and @limits.load is some(limit) and @scheduler.load() >= limit
  }

  claim @scheduler.next_id == old @scheduler.next_id + Int(succeeds)
  claim if succeeds and @limits.load is some(limit) { @scheduler.load() <= limit }
  claim if succeeds { @has_new_request(result, job, terms, cut_short, answered) }
  claim before Pool.admit(now: now) { last Clock.monotonic returned time and time == now }
  claim if succeeds {
    Pool<Job, Part>.drop_thread called or @rings_for(old self, result.wakes)
  }

  // A request that's over mustn't fill the pool, even if nobody else has noticed yet.
  @clear_up_after_stops()
  now = Clock.monotonic()
  @expire_front(now)

  // The pool's claims hold so far, and `admit` carries them on.
  prove @keeps_requests(old self)
  prove every id, request in @requests {
    (old @requests).get(id) is some(was) and request.caller.unit == was.caller.unit
  }

  prove @expires_only_from_queue(old self)
  prove @turns_none_away(old self)
  prove if (old self).misses_no_work() and not @is_paused() { @misses_no_work() }
  @admit(job, terms, cut_short, answered, now) catch why {
    @wake_if_paused(now)
    fail why
  }
}

fn Pool.admit(
  edit self,
  take job: Frozen<Job>,
  terms: Terms,
  cut_short: Bool,
  answered: tasks.Notify,
  now: MonotonicTime,
) -> Receipt fails Unanswered {
  claim @goes_on_from(old self) and @spares_requests(old self)
  claim if not old @is_open {
    fails Unanswered.closed
  } else if old @limits.load is some(limit) and (old @scheduler).load() + 1 > limit {
    fails Unanswered.full
  } else {
    succeeds
  }

  claim if succeeds { @rings_for(old self, result.wakes) } else { identical(self, old self) }
  claim if succeeds { @misses_no_work() }
  claim every id, was in old @requests {
    @requests.get(id) is some(request)
      and (was.caller.has_given_up or not request.caller.has_given_up)
  }

  // It adds this request under a new id, and changes no other.
  claim if succeeds {
    result.id == old @scheduler.next_id
      and @scheduler.next_id == result.id + 1
      and @has_new_request(result, job, terms, cut_short, answered)
      and @requests[result.id].arrived == now
      and every id, request in @requests {
        id == result.id or ((old @requests).get(id) is some(was) and identical(request, was))
      }
  }

  if not @is_open { fail :closed }
  if @limits.load is some(limit) and @scheduler.load() >= limit { fail :full }
  expires = @limits.wait.map(limit => now + limit)
  id = @scheduler.add(terms, expires)
  @requests[id] = Request {
    job,
    slices: terms.slices,
    arrived: now,
    caller: Caller { unit: tasks.current_unit(), at_stop: @stop_bell.watch(), answered, cut_short },
    done: Batch.for_request(terms.slices),
  }

  wakes = @threads_to_wake(now)
  Receipt { id, wakes, poll_end: @poll_end(terms.allowance, now), expires }
}

// A caller polls only if its request is alone and a thread sleeps on, so that there's a core to
// spare. It stops when a helper may need that core. In a pause, no reply would come.
fn Pool.poll_end(edit self, allowance: Allowance, now: MonotonicTime) -> MonotonicTime? {
  claim if (old self).misses_no_work() { @misses_no_work() }
  claim @goes_on_from(old self) and @spares_requests(old self)

  if @scheduler.load() > 1 or @sleepers.is_empty() or @scheduler.is_paused { return none }
  time = min(allowance.next_helper_age(@scheduler.table, 1, 0) else poll_time, poll_time)
  if time > 0s and @polls.should_poll() { now + time } else { none }
}

internal fn Pool.is_waiting(self, id: RequestId) -> Bool uses nothing { @scheduler.is_waiting(id) }

// Removes and returns a request once it has ended.
internal fn Pool.collect(edit self, id: RequestId, has_poll_paid: Bool?) -> Request<Job, Part>?
    uses tasks {
  claim (result is not none) == (old @requests)[id].is_over()
  claim if result is none { identical(@requests, old @requests) }
  claim @has_same_requests_but(id, old self)

  if has_poll_paid is some(has_paid) { @polls.note(has_paid) }
  request = try @remove_ended(id)
  request.caller.at_stop.cancel()
  request
}

internal fn Pool.give_up(edit self, id: RequestId) -> Unanswered uses Clock, tasks {
  claim @goes_on_from(old self)
  claim result
    == if (old @scheduler).is_waiting(id) {
      :withdrawn
    } else if (old @requests)[id].state is :failed(:expired) {
      :expired
    } else if (old @requests)[id].state is :failed(:closed) {
      :closed
    } else {
      :abandoned
    }

  claim @has_same_requests_but(id, old self)
  claim if @requests.get(id) is some(request) { request.caller.has_given_up }

  @requests[id].caller.at_stop.cancel()
  if @scheduler.withdraw(id) {
    _ = @requests.swap_remove(id)
    @wake_if_paused(Clock.monotonic())
    return :withdrawn
  }

  // Any request that had started is `abandoned`, however it ended.
  if @remove_ended(id) is some(ended) {
    return if ended.state is :failed(why) and why is not :stopped { why } else { :abandoned }
  }

  edit request = @requests[id]
  request.caller.has_given_up = true
  if request.caller.cut_short { @scheduler.cut_short(id) }
  :abandoned
}
