// What a pool holds, and the rules that its methods keep.
//
// Each method runs alone, under the pool's lock. It reads the clock there too, so that the
// scheduler never sees time go backward.

part of few_to_many

// A Job is what a caller asks for, and a Part is the result of one of its slices. Make a `locked
// port` from this type, and pass the port to `serve` and `call`.
pub port type Pool<Job: Owned, Part: Owned> {
  scheduler: Scheduler,
  crew: Crew,
  sleepers: Sleepers,
  // Each thread has its own, so that a wake disturbs no other.
  bells: List<tasks.Notify> = [],
  requests: Map<RequestId, Request<Job, Part>> = Map(),
  // The requests that have ended, so that a stop needn't cost a search of the whole queue.
  uncollected: Set<RequestId> = Set(),
  is_open: Bool = true,
  limits: Limits = Limits {},
  stop_bell: StopBell = StopBell.new(),
  polls: polling.Record = polling.Record.new(),
}
  // No thread sleeps through work. The exceptions are helpers that the other methods call.
  claim every method except [
    end_turn,
    stop_request,
    expire_front,
    expire,
    turn_away,
    order_for,
    wake,
    request,
  ] {
    if (old self).misses_no_work() { @misses_no_work() }
  }

  claim every method except [request] {
    if (old self).forgets_no_request() { @forgets_no_request() }
  }

  // So the search for replies that nobody will collect misses none.
  claim every method except [request] {
    if (old self).lists_ended_requests() { @lists_ended_requests() }
  }

  // No method loses or repeats a slice. Those that move one to or from a thread, or drop a thread,
  // say so in their own terms, and have steps in any_order.stet.
  claim every method except [
    report,
    next_slice,
    hand_in,
    end_turn,
    order_for,
    load,
    running_count,
    submit,
    clear_up_after_stops,
    turn_away_if_unserved,
    drop_stopped_threads,
    drop_thread,
    stop_request,
    end_request,
    request,
  ] { @keeps_account(old self) and @has_same_places(old self) }

  // A request is stopped only by dropping a thread, and a thread is dropped only if it was stopped.
  claim every method except [
    load,
    running_count,
    submit,
    clear_up_after_stops,
    turn_away_if_unserved,
    drop_stopped_threads,
    drop_thread,
    stop_request,
    end_request,
    request,
  ] { @stops_no_request(old self) }

  claim every method except [request] {
    before Pool.drop_thread(_, thread) {
      last Crew.is_stopped(_, asked) returned true and asked == thread
    }
  }

  // A request expires only from the queue, and only if it came with a wait limit.
  claim every method except [end_request, request] { @expires_only_from_queue(old self) }

  // And only if it has just been found to have reached that limit.
  claim every method except [expire, request] {
    before Pool.end_request(_, id, outcome) {
      outcome is not :failed(:expired)
        or (last Scheduler.is_overdue(_, asked, _) returned true and asked == id)
    }
  }

  // A request that got in fails `closed` only if the pool is closed and has no thread.
  claim every method except [
    turn_away_if_unserved,
    turn_away_all,
    turn_away,
    end_request,
    request,
  ] { @turns_none_away(old self) }

  // A thread counts as canceled only once it has said so, which closes the pool.
  claim every method except [note_cancel, request] {
    every thread: Thread {
      (old @crew).is_canceled(thread) or not @crew.is_canceled(thread)
    }
  }

  // Nobody else can cost a waiting caller its reply.
  claim every method except [collect, give_up, remove_ended, request] { @keeps_requests(old self) }

  // Only a caller or a cancel closes the pool, and only a caller changes the table.
  claim every method except [close, note_cancel, request] { @is_open == old @is_open }
  claim every method except [set_table, request] { @scheduler.table == old @scheduler.table }

  // Only a caller begins or ends a pause, and no request starts during one.
  claim every method except [pause, resume, request] {
    @scheduler.is_paused == old @scheduler.is_paused
  }
  claim every method except [request] {
    if old @scheduler.is_paused { @scheduler.has_started_none_since(old @scheduler) }
  }

  // Only a caller changes a limit, and the load never rises beyond the one that's in force.
  claim every method except [set_wait_limit, request] { @limits.wait == old @limits.wait }
  claim every method except [set_load_limit, request] { @limits.load == old @limits.load }
  claim every method except [request] {
    if @limits.load is some(limit) { @scheduler.load() <= max(limit, (old @scheduler).load()) }
  }

  // A request's age goes by the clock, as it was just read under the lock.
  claim every method except [order_for, request] {
    before Scheduler.assign(_, now) { last Clock.monotonic returned time and time == now }
  }

  // So does its wait.
  claim every method except [expire_front, request] {
    before Pool.expire(_, _, now) { last Clock.monotonic returned time and time == now }
  }

// Whatever picks a thread to wake gets its bell, and so has to ring it.
claim never uses Sleepers.next_to_wake except [Pool.wake]

type Limits { load: Load? = none, wait: WaitLimit? = none }

pub fn Pool.new(take table: Table) -> Pool<Job, Part> uses nothing {
  claim result.misses_no_work() and result.forgets_no_request() and not result.is_paused()

  Pool { scheduler: Scheduler.new(table), crew: Crew.new(), sleepers: Sleepers.new() }
}
