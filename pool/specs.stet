// The terms that the pool's claims are written in. Some look like copies of the code, and are kept
// apart from it so that one slip can't change both.

part of few_to_many

// While any thread sleeps, one is on its way to each waiting request. And by the time that a helper
// is allowed, a thread is on its way or an alarm has rung. Once a closed pool is empty, one is on
// its way too, and it wakes the rest.
//
// While a pause keeps a request waiting there's no work, but an expiry may change that.
spec fn Pool.misses_no_work(self) -> Bool {
  @sleepers.is_empty()
    or if @scheduler.is_paused and @scheduler.waiting > 0 {
      @misses_no_expiry()
    } else {
      @sleepers.woken.size >= max(@scheduler.waiting, Int(not @needs_threads()))
        and every time: MonotonicTime {
          if @scheduler.wants_helper(time) {
            @sleepers.woken.size > 0 or @sleepers.has_alarm_by(time)
          }
        }
    }
}

// By the time that the earliest waiting request reaches its wait limit, a thread is on its way or
// an alarm has rung. An open pool with no running request has no need of that.
spec fn Pool.misses_no_expiry(self) -> Bool {
  (@is_open and @scheduler.running.is_empty()) or every time: MonotonicTime {
    @scheduler.front_may_start(time) or @sleepers.woken.size > 0 or @sleepers.has_alarm_by(time)
  }
}

spec fn Pool.needs_threads(self) -> Bool { @is_open or @scheduler.load() > 0 }

// A request that has no reply yet is waiting or running, so the last thread out gives it one.
spec fn Pool.forgets_no_request(self) -> Bool { @forgets_no_request_but(none) }

spec fn Pool.forgets_no_request_but(self, ending: RequestId?) -> Bool {
  every id, request in @requests {
    id == ending
      or request.is_over()
      or @scheduler.queued(id) is not none
      or any seat in @scheduler.running { @scheduler.seats[seat].id == id }
  }
}

spec fn Pool.lists_ended_requests(self) -> Bool {
  every id, request in @requests { not request.is_over() or @uncollected.has(id) }
}

// Whether each request is as wanted as it was `before`. One may go only if its caller has given up
// or been stopped.
spec fn Pool.keeps_requests(self, before: Pool<Job, Part>) -> Bool {
  every id, was in before.requests {
    if @requests.get(id) is some(request) {
      was.caller.has_given_up or not request.caller.has_given_up
    } else {
      was.caller.has_given_up or has_ended(was.caller.unit) returned true
    }
  }
}

spec fn Pool.stops_no_request(self, before: Pool<Job, Part>) -> Bool {
  every id, request in @requests {
    not request.is_stopped() or (before.requests.get(id) is some(was) and was.is_stopped())
  }
}

spec fn Pool.turns_none_away(self, before: Pool<Job, Part>) -> Bool {
  every id, request in @requests {
    if request.state is :failed(:closed) {
      before.requests.get(id) is some(was) and was.state is :failed(:closed)
    }
  }
}

spec fn Pool.expires_only_from_queue(self, before: Pool<Job, Part>) -> Bool {
  every id, request in @requests {
    if request.state is :failed(:expired) {
      (before.requests.get(id) is some(was) and was.state is :failed(:expired))
        or (before.scheduler.queued(id) is some(waiting) and waiting.expires is not none)
    }
  }
}

// Whether each request is as it was `before`, apart from those that have expired from the queue.
spec fn Pool.has_same_requests_but_expired(self, before: Pool<Job, Part>) -> Bool {
  every id: RequestId {
    identical(@requests.get(id), before.requests.get(id))
      or (before.scheduler.queued(id) is not none and @has_expired(id, before))
  }
}

// Whether this request has expired since `before`. It's gone if its caller had been stopped.
spec fn Pool.has_expired(self, id: RequestId, before: Pool<Job, Part>) -> Bool {
  if @requests.get(id) is some(request) {
    before.requests.get(id) is some(was) and request.is_ended_from(was, :failed(:expired))
  } else {
    true
  }
}

// Whether each request that has left the queue since `before` has expired if it was overdue, and
// otherwise is closed and has its caller's bell in `wakes`. No other has changed.
spec fn Pool.has_turned_away(
  self,
  before: Pool<Job, Part>,
  now: MonotonicTime,
  wakes: Wakes,
) -> Bool {
  every id, request in @requests {
    before.requests.get(id) is some(was)
      and if before.scheduler.queued(id) is none or @scheduler.queued(id) is not none {
        identical(request, was)
      } else if before.scheduler.is_too_late_for(id, now) {
        request.is_ended_from(was, :failed(:expired))
      } else {
        request.is_ended_from(was, :failed(:closed)) and wakes.bells.has(request.caller.answered)
      }
  }
}

// Whether the pool has lost no slice, moved no thread and stopped no request since `before`.
spec fn Pool.goes_on_from(self, before: Pool<Job, Part>) -> Bool {
  @keeps_account(before) and @has_same_places(before) and @stops_no_request(before)
}

// Whether no request has been taken from its caller or turned away since `before`, and none has
// expired but from the queue.
spec fn Pool.spares_requests(self, before: Pool<Job, Part>) -> Bool {
  @keeps_requests(before) and @turns_none_away(before) and @expires_only_from_queue(before)
}

// Whether the receipt is for a request that's waiting as its caller asked, with the wait limit
// that's now in force.
spec fn Pool.has_new_request(
  self,
  receipt: Receipt,
  job: Frozen<Job>,
  terms: Terms,
  cut_short: Bool,
  answered: tasks.Notify,
) -> Bool {
  @requests.get(receipt.id) is some(request)
    and identical(request.job, job)
    and request.slices == terms.slices
    and request.caller.answered == answered
    and request.caller.cut_short == cut_short
    and request.done.is_empty()
    and not request.caller.has_given_up
    and request.state is :live
    and @scheduler.queued(receipt.id) == Waiting { terms, expires: receipt.expires }
    and if @limits.wait is some(limit) {
      receipt.expires == request.arrived + limit
    } else {
      receipt.expires is none
    }
}

spec fn Pool.has_same_places(self, before: Pool<Job, Part>) -> Bool {
  every thread: Thread { @crew.place(thread) == before.crew.place(thread) }
}

// Whether this thread is now down as at `place`, and the others are where they were `before`.
spec fn Pool.has_moved(self, moved: Thread, place: Place?, before: Pool<Job, Part>) -> Bool {
  every thread: Thread {
    @crew.place(thread) == if thread == moved { place } else { before.crew.place(thread) }
  }
}

spec fn Order.place(self) -> Place? {
  if self is :process(work) { work.turn.place() } else { none }
}

spec fn Pool.has_same_requests_but(self, changed: RequestId, before: Pool<Job, Part>) -> Bool {
  every id: RequestId {
    id == changed or identical(@requests.get(id), before.requests.get(id))
  }
}

// Whether the work's parts have gone to its own request, and no other's have changed since
// `before`. A stopped request's parts don't matter, since nobody gets them.
spec fn Pool.has_parts_of(self, work: Work<Job, Part>, before: Pool<Job, Part>) -> Bool {
  every id, request in @requests {
    before.requests.get(id) is some(was)
      and request.is_same_as(was)
      and request.is_stopped() == was.is_stopped()
      and (request.is_stopped() or every slice: Int {
        every part: Part {
          request.done.holds(slice, part)
            == (was.done.holds(slice, part)
              or (id == work.turn.request and work.batch.holds(slice, part)))
        }
      })
  }
}

// Whether the work's request is still held, unless its caller had gone, this was its last thread
// and it had no slice left.
spec fn Pool.drops_only_at_end(self, work: Work<Job, Part>, before: Pool<Job, Part>) -> Bool {
  @requests.has(work.turn.request)
    or (before.requests.get(work.turn.request) is some(was)
      and before.scheduler.seats.get(work.turn.seat) is some(running)
      and (was.caller.has_given_up or has_ended(was.caller.unit) returned true)
      and Int(running.has_first) + running.helpers == 1
      and running.claimed == running.slices)
}

// Whether this request has been stopped since `before`, and no other has changed.
spec fn Pool.has_stopped(self, id: RequestId, before: Pool<Job, Part>) -> Bool {
  @has_same_requests_but(id, before)
    and if @requests.get(id) is some(request) {
      request.is_stopped() and before.requests.get(id) is some(was) and request.is_same_as(was)
    } else {
      true
    }
}

// Whether `wakes` has the bell of each thread that has been counted as on its way since `before`.
spec fn Pool.rings_for(self, before: Pool<Job, Part>, wakes: Wakes) -> Bool {
  every thread in @sleepers.woken {
    before.sleepers.woken.has(thread) or (thread < @bells.size and wakes.bells.has(@bells[thread]))
  }
}

// Whether a thread that's told to sleep is given the bell and the alarm that the pool counts on. An
// idle one is told to stop just when the pool is closed and empty, or that thread was canceled.
spec fn Pool.is_recorded(
  self,
  thread: Thread,
  order: Order<Job, Part>,
  before: Pool<Job, Part>,
) -> Bool {
  may_stop = not @needs_threads() or before.crew.is_canceled(thread)
  match order {
    :process(work) => work.thread == thread
    :sleep(bell, alarm) =>
      not may_stop and @bells.get(thread) == bell and @sleepers.sleeps_until(thread, alarm)
    :stop => may_stop
  }
}

spec fn Request.is_over(self) -> Bool { @state is :ran(_, _) | :failed(_) }

spec fn Request.is_stopped(self) -> Bool { @state is :stopping | :failed(:stopped) }

// Whether its slices may be left unprocessed. It was stopped, or its caller asked for it to be cut
// short and then gave up.
spec fn Request.is_cut_off(self) -> Bool {
  @is_stopped() or (@caller.cut_short and @caller.has_given_up)
}

spec fn Request.is_same_as(self, other: Request<Job, Part>) -> Bool {
  identical(@job, other.job)
    and @slices == other.slices
    and @caller.answered == other.caller.answered
    and @caller.unit == other.caller.unit
    and @caller.cut_short == other.caller.cut_short
}

// Whether it's as it `was`, but for having ended with this outcome. A request that was stopped
// fails `stopped` instead, and keeps none of its parts.
spec fn Request.is_ended_from(self, was: Request<Job, Part>, outcome: State) -> Bool {
  if was.is_stopped() {
    identical(self, Request { ..was, state: :failed(:stopped), done: @done }) and @done.is_empty()
  } else {
    identical(self, Request { ..was, state: outcome })
  }
}
