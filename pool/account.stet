// What it means for the pool to account for every slice and every thread. The methods claim to keep
// this account, and any_order.stet draws the rules about replies from it.

part of few_to_many

// Whether the pool accounts for every slice and every thread, when the threads hold these works.
spec fn Pool.agrees_with(self, works: [Work<Job, Part>]) -> Bool {
  opaque
  @has_waiting_requests()
    and @has_running_requests(works)
    and @has_whole_replies()
    and @knows_threads(works)
}

// Whether the pool still agrees with any works that it did `before`.
spec fn Pool.keeps_account(self, before: Pool<Job, Part>) -> Bool {
  every works: List<Work<Job, Part>> {
    if before.agrees_with(works) { @agrees_with(works) }
  }
}

// Of a request that's waiting, no slice has been processed.
spec fn Pool.has_waiting_requests(self) -> Bool {
  every id: RequestId {
    if @scheduler.queued(id) is some(waiting) {
      @requests.get(id) is some(request)
        and request.slices == waiting.terms.slices
        and request.state is :live
        and request.done.is_empty()
        and not request.caller.has_given_up
    }
  }
}

// A running request has no reply yet. Each slice that it has claimed was given out once, and its
// part has been handed in or is still with that thread. If it was stopped or cut short, it has none
// to give out.
spec fn Pool.has_running_requests(self, works: [Work<Job, Part>]) -> Bool {
  every seat in @scheduler.running {
    running = @scheduler.seats[seat]
    @requests.get(running.id) is some(request)
      and request.slices == running.slices
      and not request.is_over()
      and if request.is_cut_off() {
        running.claimed == running.slices
      } else {
        every slice: Int {
          request.done.count(slice) + times_held(works, seat, slice)
            == Int(0 <= slice < running.claimed)
        }
      }
  }
}

// A request that has its reply has had each of its slices processed once, and no others. One that
// has expired or been turned away has had none.
spec fn Pool.has_whole_replies(self) -> Bool {
  every _, request in @requests {
    if request.state is :failed(:expired | :closed) {
      request.done.is_empty()
    } else {
      request.state is not :ran(_, _) or every slice: Int {
        request.done.count(slice) == Int(0 <= slice < request.slices)
      }
    }
  }
}

// Whether a request has left the load, with the slices processed that this outcome would say.
spec fn Pool.may_end(self, id: RequestId, outcome: State) -> Bool {
  if outcome is :ran(_, _) {
    @has_run(id)
  } else {
    @has_left_load(id)
      and @requests.get(id) is some(request)
      and if outcome is :failed(:stopped) {
        request.is_stopped()
      } else {
        request.done.is_empty() and not request.is_stopped()
      }
  }
}

// Whether a request has left the load with each slice processed once, unless it was cut off.
spec fn Pool.has_run(self, id: RequestId) -> Bool {
  @has_left_load(id)
    and @requests.get(id) is some(request)
    and (request.is_cut_off() or every slice: Int {
      request.done.count(slice) == Int(0 <= slice < request.slices)
    })
}

spec fn Pool.has_left_load(self, id: RequestId) -> Bool {
  @scheduler.queued(id) is none
    and every seat in @scheduler.running { @scheduler.seats[seat].id != id }
}

// The scheduler's count of a request's threads is the true one. A thread's request stays in its
// seat, and the thread works on that request's job.
spec fn Pool.knows_threads(self, works: [Work<Job, Part>]) -> Bool {
  (every seat in @scheduler.running {
    running = @scheduler.seats[seat]
    threads_in(works, seat, :first) == Int(running.has_first)
      and threads_in(works, seat, :helper) == running.helpers
  })
    and every work in works {
      @scheduler.running.has(work.turn.seat)
        and @scheduler.seats[work.turn.seat].id == work.turn.request
        and @requests.get(work.turn.request) is some(request)
        and identical(request.job, work.job)
    }
}

spec fn times_held<Job: Owned, Part: Owned>(
  works: [Work<Job, Part>],
  seat: Int,
  slice: Int,
) -> Int {
  opaque

  claim if every work in works { work.turn.seat != seat } { result == 0 }

  works.sum(work => if work.turn.seat == seat { work.turn.times_given(slice) } else { 0 })
}

spec fn threads_in<Job: Owned, Part: Owned>(
  works: [Work<Job, Part>],
  seat: Int,
  role: scheduler.Role,
) -> Int {
  opaque

  claim result >= 0
  claim (result > 0) == any work in works { work.turn.seat == seat and work.turn.role == role }

  works.count(work => work.turn.seat == seat and work.turn.role == role)
}

// Whether the pool agrees with these works, and with the one that an order adds to them.
spec fn Pool.agrees_after(self, order: Order<Job, Part>, works: [Work<Job, Part>]) -> Bool {
  if order is :process(work) { @agrees_with_new(work, works) } else { @agrees_with(works) }
}

// No new work is on a request that was stopped or cut short.
spec fn Pool.agrees_with_new(self, work: Work<Job, Part>, works: [Work<Job, Part>]) -> Bool {
  work.batch.is_empty()
    and @agrees_with(works + [work])
    and @requests.get(work.turn.request) is some(request)
    and not request.is_cut_off()
}
