// What the pool keeps of a request, and how a request ends.

part of few_to_many

// A request stays until its caller collects it, or until it has ended and its caller has gone.
type Request<Job: Owned, Part: Owned> {
  job: Frozen<Job>,
  slices: SliceCount,
  arrived: MonotonicTime,
  caller: Caller,
  done: Batch<Part>,
  state: State = :live,
}

type Caller {
  unit: tasks.UnitId,
  // A stop of that unit wakes a thread, which frees the request if it has ended.
  at_stop: tasks.EndWake,
  answered: tasks.Notify,
  // Whether it asked for the request to be cut short if it gives up.
  cut_short: Bool,
  // Giving up doesn't end a request that has started. It only leaves nobody to take the reply.
  has_given_up: Bool = false,
}

// A request is `live` while it waits or runs. Once a thread that's on it has been stopped, it's
// `stopping` until the others have ended their slices. One that `ran` has the time that it ended.
type State = live | stopping | ran(Run, MonotonicTime) | failed(Failure)

// The states of a request that has ended, and so has left the load.
type Outcome = State where it is :ran(_, _) | :failed(_)

type Failure = Unanswered where it is :stopped | :expired | :closed

// Returns the number of requests that the pool holds memory for.
internal fn Pool.held_count(self) -> Int uses nothing { @requests.size }

// Settles a request that has left the load, however it ends. Returns its caller's bell, unless that
// caller has gone.
fn Pool.end_request(edit self, id: RequestId, outcome: Outcome) -> tasks.Notify? {
  spec was = (old @requests)[id]

  claim if (old self).misses_no_work() { @misses_no_work() }
  claim @keeps_requests(old self)
  claim if (old self).forgets_no_request_but(id) { @forgets_no_request() }
  claim (old @requests).has(id) and @has_same_requests_but(id, old self)
  claim outcome is :failed(:expired) or @expires_only_from_queue(old self)
  claim outcome is :failed(:stopped) or @stops_no_request(old self)
  claim every works: List<Work<Job, Part>> {
    if (old self).agrees_with(works) and (old self).may_end(id, outcome) { @agrees_with(works) }
  }

  // It's kept just if its caller is still there.
  claim if @requests.get(id) is some(request) {
    not was.caller.has_given_up
      and has_ended(was.caller.unit) returned false
      and result == was.caller.answered
      and request.is_ended_from(was, outcome)
  } else {
    was.caller.has_given_up or has_ended(was.caller.unit) returned true
  }

  edit request = @requests[id]
  if request.caller.has_given_up or has_ended(request.caller.unit) {
    _ = @requests.swap_remove(id)
    return none
  }

  // Whichever thread is the last to leave a stopped request, nobody gets its parts.
  if request.state is :stopping | :failed(:stopped) {
    request.done = Batch.new()
    request.state = :failed(:stopped)
  } else {
    request.state = outcome
  }

  @uncollected.add(id)
  request.caller.answered
}

fn Pool.remove_ended(edit self, id: RequestId) -> Request<Job, Part>? {
  claim if (old self).misses_no_work() { @misses_no_work() }
  claim @goes_on_from(old self)
    and @turns_none_away(old self)
    and @expires_only_from_queue(old self)

  if @requests[id].state is :live | :stopping { return none }
  _ = @uncollected.swap_remove(id)
  @requests.swap_remove(id)
}

fn reply_to<Job: Owned, Part: Owned>(take request: Request<Job, Part>) -> Reply<Part>
    fails Unanswered {
  match copy request.state {
    :live | :stopping => panic("only an ended request is collected")
    :failed(why) => fail why
    :ran(run, ended) => Reply {
      parts: (take request.done).into_parts(request.slices),
      queue_time: run.started - request.arrived,
      run_time: ended - run.started,
      thread_time: run.thread_time,
      most_threads: run.most_threads,
    }
  }
}

// A claim can't name the calls of std's tasks, so they go through this one.
fn has_ended(caller: tasks.UnitId) -> Bool { caller.has_ended() }
