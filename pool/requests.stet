// What the pool keeps of a request, and how a request ends.

part of few_to_many

// A request stays until its caller collects it, or until it has ended and its caller has gone.
type Request<Job: Owned, Part: Owned> {
  job: Frozen<Job>,
  slices: SliceCount,
  arrived: MonotonicTime,
  caller: tasks.UnitId,
  // A stop of its caller wakes a thread, which frees the request if it has ended.
  at_stop: tasks.EndWake,
  answered: tasks.Notify,
  // Whether its caller asked for it to be cut short, if it's abandoned.
  cut_short: Bool,
  is_abandoned: Bool = false,
  is_stopped: Bool = false,
  done: Batch<Part>,
  outcome: Outcome? = none,
}

// A request that ran has the time at which it ended.
type Outcome = ran(Run, MonotonicTime) | expired | closed

fn Pool.request(self, id: RequestId) -> edit Request<Job, Part> {
  @requests.get(id) else panic("a request stays until it has ended and been collected")
}

// Returns the number of requests that the pool holds memory for.
internal fn Pool.held_count(self) -> Int uses nothing { @requests.size }

// Settles a request that has left the load. Returns its caller's bell, unless that has gone.
fn Pool.end_request(edit self, id: RequestId, outcome: Outcome) -> tasks.Notify? {
  proved require outcome is not :expired
  spec was = (old @requests)[id]

  claim if (old self).forgets_no_request_but(id) { @forgets_no_request() }
  claim (old @requests).has(id) and @has_same_requests_but(id, old self)
  claim every works: List<Work<Job, Part>> {
    if (old self).agrees_with(works) and (old self).may_end(id, outcome) { @agrees_with(works) }
  }

  // It's kept just if its caller is still there. A stopped request keeps none of its parts.
  claim if @requests.get(id) is some(request) {
    not was.is_abandoned
      and has_ended(was.caller) returned false
      and result == was.answered
      and identical(request, Request { ..was, outcome, done: request.done })
      and if was.is_stopped { request.done.is_empty() } else { identical(request.done, was.done) }
  } else {
    was.is_abandoned or has_ended(was.caller) returned true
  }

  edit request = @request(id)
  if request.is_abandoned or has_ended(request.caller) {
    _ = @requests.swap_remove(id)
    return none
  }

  if request.is_stopped { request.done = Batch.new() }
  request.outcome = outcome
  @uncollected.add(id)
  request.answered
}

fn Pool.remove_ended(edit self, id: RequestId) -> Request<Job, Part>? {
  if @request(id).outcome is none { return none }
  _ = @uncollected.swap_remove(id)
  @requests.swap_remove(id)
}

fn reply_to<Job: Owned, Part: Owned>(take request: Request<Job, Part>) -> Reply<Part>
    fails Unanswered {
  if request.is_stopped { fail :stopped }
  outcome = copy request.outcome else panic("only an ended request is collected")
  :ran(run, ended) = outcome else fail if outcome is :expired { :expired } else { :closed }
  Reply {
    parts: (take request.done).into_parts(request.slices),
    queue_time: run.started - request.arrived,
    run_time: ended - run.started,
    thread_time: run.thread_time,
    most_threads: run.most_threads,
  }
}

// A claim can't name the calls of std's tasks, so they go through this one.
fn has_ended(caller: tasks.UnitId) -> Bool { caller.has_ended() }

spec fn Request.is_same_as(self, other: Request<Job, Part>) -> Bool {
  identical(@job, other.job)
    and @slices == other.slices
    and @answered == other.answered
    and @caller == other.caller
    and @cut_short == other.cut_short
}

// A stopped request's parts don't matter, since nobody gets them.
spec fn Request.is_closed_from(self, was: Request<Job, Part>) -> Bool {
  identical(self, Request { ..was, outcome: :closed, done: @done })
    and (@is_stopped or identical(@done, was.done))
}

// Whether its slices may be left unprocessed. It was stopped, or its caller asked for it to be cut
// short and then gave up.
spec fn Request.is_cut_off(self) -> Bool { @is_stopped or (@cut_short and @is_abandoned) }
