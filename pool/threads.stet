// The methods that `serve` uses, to give each thread its work and to take its parts.

part of few_to_many

// What the pool tells a thread to do next.
type Order<Job: Owned, Part: Owned> =
  | process(Work<Job, Part>)
  | sleep(tasks.Notify, MonotonicTime)
  | stop

// Returns the calling thread's number, and the bell that's rung when a thread or a caller is
// stopped.
internal fn Pool.enlist(edit self) -> (Thread, tasks.Notify) uses tasks {
  thread = @crew.join(@stop_bell.watch())
  if thread == @bells.size { @bells.push(tasks.Notify.new()) }
  (thread, @stop_bell.bell())
}

internal fn Pool.note_cancel(edit self, thread: Thread) uses Clock, tasks {
  claim not @is_open and every other: Thread {
    @crew.is_canceled(other) == (other == thread or (old @crew).is_canceled(other))
  }

  @crew.note_cancel(thread)
  @close()
}

// Takes in a thread that has just started or woken.
internal fn Pool.report(edit self, thread: Thread) -> (Order<Job, Part>, Wakes) uses Clock, tasks {
  require @crew.place(thread) is none
  claim @rings_for(old self, result.1) and @is_recorded(thread, result.0, old self)
  claim @has_moved(thread, result.0.place(), old self)
  claim @has_same_requests_but_expired(old self) and @scheduler.next_id == old @scheduler.next_id
  claim every works: List<Work<Job, Part>> {
    if (old self).agrees_with(works) { @agrees_after(result.0, works) }
  }

  // The pool stops counting on this thread to come, and unless it sleeps, to be there to wake.
  claim not @sleepers.woken.has(thread)
  claim result.0 is :sleep(_, _) or not @sleepers.counts_on(thread)

  now = Clock.monotonic()
  @expire_front(now)
  @sleepers.get_up(thread)
  @order_for(thread, Batch.new(), now)
}

// This opens no place for another thread, so there's nobody to wake. It takes only the turn, since
// a thread that's in a unit of work copies all that it passes to the pool.
internal fn Pool.next_slice(edit self, turn: Turn) -> NextSlice? uses Clock {
  claim before Scheduler.next_helper_slice(_, _, now) {
    last Clock.monotonic returned time and time == now
  }

  match turn.role {
    :first => @scheduler.next_slice(turn)
    :helper => @scheduler.next_helper_slice(turn, Clock.monotonic())
  }
}

// Ends a thread's turn, and gives it its next order.
internal fn Pool.hand_in(edit self, take work: Work<Job, Part>) -> (Order<Job, Part>, Wakes)
    uses Clock, tasks {
  claim @rings_for(old self, result.1) and @is_recorded(work.thread, result.0, old self)
  claim if (old @crew).place(work.thread) == work.turn.place() {
    @has_moved(work.thread, result.0.place(), old self)
  }

  // If this completes the request, its caller is woken too.
  claim if @requests.get(work.turn.request) is some(request)
      and request.state != (old @requests)[work.turn.request].state {
    result.1.bells.has(request.caller.answered)
  }

  claim @scheduler.next_id == old @scheduler.next_id
  claim @has_parts_of(work, old self)
  claim @drops_only_at_end(work, old self)
  claim every works: List<Work<Job, Part>> {
    if (old self).agrees_with(works + [work]) { @agrees_after(result.0, works) }
  }

  now = Clock.monotonic()
  thread = work.thread
  match take @end_turn(work, now) {
    :stays(next) => (:process(next), Wakes.new())
    :is_free(batch, answered) => {
      @crew.end_turn(thread)
      @expire_front(now)
      var next = @order_for(thread, batch, now)
      if answered is some(bell) { next.1.add(bell) }
      next
    }
  }
}

// A thread that's free has its emptied batch, and the caller's bell if the reply is now ready.
type AfterTurn<Job: Owned, Part: Owned> =
  | stays(Work<Job, Part>)
  | is_free(Batch<Part>, tasks.Notify?)

fn Pool.end_turn(
  edit self,
  take work: Work<Job, Part>,
  now: MonotonicTime,
) -> AfterTurn<Job, Part> {
  claim @stops_no_request(old self) and @spares_requests(old self)
  claim @scheduler.queued(work.turn.request) is none
  claim if result is :stays(_) and (old self).misses_no_work() { @misses_no_work() }
  claim @has_parts_of(work, old self)
  claim @drops_only_at_end(work, old self)
  claim if @requests.get(work.turn.request) is some(request)
      and request.state != (old @requests)[work.turn.request].state {
    result is :is_free(_, some(bell)) and bell == request.caller.answered
  }

  claim if result is :stays(next) {
    next.thread == work.thread
      and next.turn.place() == work.turn.place()
      and every works: List<Work<Job, Part>> {
        if (old self).agrees_with(works + [work]) { @agrees_with_new(next, works) }
      }
  }

  claim if result is :is_free(batch, _) { batch.is_empty() }
  claim if result is :is_free(_, _) {
    every works: List<Work<Job, Part>> {
      if (old self).agrees_with(works + [work]) { @agrees_with(works) }
    }
  }

  spec handed = work
  (thread, id) = (work.thread, work.turn.request)
  (turn, batch) = work.finish(edit @requests[id].done)
  exit = @scheduler.leave(turn, now)
  proof if exit is not :continues(_) { handing_in_loses_nothing(old self, self, handed) }
  match take exit {
    :continues(next) => :stays(@work_for(thread, next, batch))
    :leaves => :is_free(batch, none)
    :completes(run) => :is_free(batch, @end_request(id, :ran(run, now)))
  }
}

fn Pool.order_for(
  edit self,
  thread: Thread,
  take batch: Batch<Part>,
  now: MonotonicTime,
) -> (Order<Job, Part>, Wakes) {
  proved require batch.is_empty() and @crew.place(thread) is none
  proved require @scheduler.front_may_start(now)
  claim @stops_no_request(old self) and @spares_requests(old self)
  claim @misses_no_work() and @rings_for(old self, result.1)
  claim @is_recorded(thread, result.0, old self) and @has_moved(thread, result.0.place(), old self)
  claim if not (old @sleepers).counts_on(thread) {
    not @sleepers.woken.has(thread)
      and (result.0 is :sleep(_, _) or not @sleepers.counts_on(thread))
  }

  // Whether the pool is open or closed, a thread is left idle only if there's nothing for it to do.
  claim result.0 is :process(_)
    or if @scheduler.waiting > 0 { @is_paused() } else { not @scheduler.wants_helper(now) }
  claim identical(@requests, old @requests) and @scheduler.next_id == old @scheduler.next_id
  claim every works: List<Work<Job, Part>> {
    if (old self).agrees_with(works) { @agrees_after(result.0, works) }
  }

  match @scheduler.assign(now) {
    some(turn) => {
      @crew.begin_turn(thread, turn.place(), @requests[turn.request].caller.answered)
      (:process(@work_for(thread, turn, batch)), @threads_to_wake(now))
    }
    none if not @is_finished() and not @crew.is_canceled(thread) => {
      alarm = @sleepers.lie_down(thread, @next_alarm())
      (:sleep(@bells[thread], alarm), Wakes.new())
    }
    none => {
      @crew.remove(thread)
      (:stop, @threads_to_wake(now))
    }
  }
}

fn Pool.work_for(
  self,
  thread: Thread,
  take turn: Turn,
  take batch: Batch<Part>,
) -> Work<Job, Part> {
  proved require turn.dealt == [turn.slice] and batch.is_empty()

  request = @requests[turn.request]
  Work.new(thread, turn, request.job, request.slices, batch)
}
