// What a pool holds, and the rules that its methods keep.
//
// Each method runs alone, under the pool's lock. It reads the clock there too, so that the
// scheduler never sees time go backward.
//
// The `pub` and `internal` methods are the port's operations, and a claim on `every pub method` is
// about those. Only operations are ever excepted. A private helper may break such a rule on the way
// to restoring it, so each helper claims the ones that it keeps.

part of few_to_many

// A Job is what a caller asks for, and a Part is the result of one of its slices. Make a `locked
// port` from this type, and pass the port to `serve` and `call`.
pub port type Pool<Job: Owned, Part: Owned> {
  scheduler: Scheduler,
  crew: Crew,
  sleepers: Sleepers,
  // Each thread has its own, so that a wake disturbs no other.
  bells: List<tasks.Notify> = [],
  requests: Map<RequestId, Request<Job, Part>> = Map(),
  // The requests that have ended, so that a stop needn't cost a search of the whole queue.
  uncollected: Set<RequestId> = Set(),
  is_open: Bool = true,
  limits: Limits = Limits {},
  stop_bell: StopBell = StopBell.new(),
  polls: polling.Record = polling.Record.new(),
}
  // A request that has no reply yet is waiting or running, and one that has is in `uncollected`.
  claim every method {
    if (old self).forgets_no_request() { @forgets_no_request() }
  }

  claim every method {
    if (old self).lists_ended_requests() { @lists_ended_requests() }
  }

  // No thread sleeps through work.
  claim every pub method {
    if (old self).misses_no_work() { @misses_no_work() }
  }

  // No operation loses or repeats a slice. Those that move one to or from a thread say so in their
  // own terms, and so does `drop_thread`.
  claim every pub method except [report, next_slice, hand_in] {
    Pool.drop_thread called or @goes_on_from(old self)
  }

  // A request is stopped only by dropping a thread, and a thread is dropped only if it was stopped.
  claim every pub method { Pool.drop_thread called or @stops_no_request(old self) }
  claim every method {
    before Pool.drop_thread(_, thread) {
      last Crew.is_stopped(_, asked) returned true and asked == thread
    }
  }

  // Only these operations look for stopped threads.
  claim every pub method except [
    load,
    running_count,
    submit,
    clear_up_after_stops,
    turn_away_if_unserved,
  ] { Pool.drop_thread never called }

  // A request expires only from the queue, and only if it came with a wait limit, which it has just
  // been found to have reached.
  claim every pub method { @expires_only_from_queue(old self) }
  claim every pub method {
    before Pool.end_request(_, id, outcome) {
      outcome is not :failed(:expired)
        or (last Scheduler.is_overdue(_, asked, _) returned true and asked == id)
    }
  }

  // A request that got in fails `closed` only if the pool is closed and has no thread.
  claim every pub method except [turn_away_if_unserved] { @turns_none_away(old self) }

  // Nobody else can cost a waiting caller its reply.
  claim every pub method except [collect, give_up] { @keeps_requests(old self) }

  // A thread counts as canceled only once it has said so, which closes the pool.
  claim every method except [note_cancel] {
    every thread: Thread {
      (old @crew).is_canceled(thread) or not @crew.is_canceled(thread)
    }
  }

  // Only a caller or a cancel closes the pool, and only a caller changes the table.
  claim every method except [close, note_cancel] { @is_open == old @is_open }
  claim every method except [set_table] { @scheduler.table == old @scheduler.table }

  // Only a caller begins or ends a pause, and no request starts during one.
  claim every method except [pause, resume] { @scheduler.is_paused == old @scheduler.is_paused }
  claim every method {
    if old @scheduler.is_paused { @scheduler.has_started_none_since(old @scheduler) }
  }

  // Only a caller changes a limit, and the load never rises beyond the one that's in force.
  claim every method except [set_wait_limit] { @limits.wait == old @limits.wait }
  claim every method except [set_load_limit] { @limits.load == old @limits.load }
  claim every method {
    if @limits.load is some(limit) { @scheduler.load() <= max(limit, (old @scheduler).load()) }
  }

  // A request's age and its wait go by the clock, as it was just read under the lock.
  claim every pub method {
    before Scheduler.assign(_, now) { last Clock.monotonic returned time and time == now }
  }

  claim every pub method {
    before Pool.expire(_, _, now) { last Clock.monotonic returned time and time == now }
  }

// Whatever picks a thread to wake gets its bell, and so has to ring it.
claim never uses Sleepers.next_to_wake except [Pool.wake]

type Limits { load: Load? = none, wait: WaitLimit? = none }

pub fn Pool.new(take table: Table) -> Pool<Job, Part> uses nothing {
  claim result.misses_no_work() and result.forgets_no_request() and not result.is_paused()

  Pool { scheduler: Scheduler.new(table), crew: Crew.new(), sleepers: Sleepers.new() }
}
