// Proves the rules that span many calls. Each of the pool's methods runs alone, under its lock, so
// a run of the pool is some order of those calls and of the slices between them. A `Scene` has a
// step for each, which calls the real code, and its claims hold after any steps in any order.
//
// Here a job is a number, and a slice's part is that job and that slice. Only proofs and tests
// make a Scene. Give it a step for any new operation that edits the pool. One that has none still
// has to keep the pool's account of slices, by a claim on Pool.

part of few_to_many

type Label = (Int, Int)
type LabelPool = Pool<Int, Label>
type LabelWork = Work<Int, Label>

fn label(job: Int, slice: Int) -> Label { (job, slice) }

type Asked { job: Int, slices: SliceCount, cut_short: Bool }

type Scene {
  pool: LabelPool,
  // What each caller asked for, by its request's id.
  asked: List<Asked>,
  // What the threads that are on a request have with them.
  works: List<LabelWork>,
}
  claim @pool.agrees_with(@works)
  claim @pool.knows_places(@works)

  // Each request is what its caller asked for, and has no part of anybody else's.
  claim @asked.size == @pool.scheduler.next_id
  claim every id, request in @pool.requests {
    0 <= id < @asked.size
      and @asked[id].job == request.job.value
      and @asked[id].slices == request.slices
      and @asked[id].cut_short == request.cut_short
      and (request.is_stopped or has_labels_of(request.job.value, request.done))
  }
  claim every work in @works { has_labels_of(work.job.value, work.batch) }

  // Once no request is running in a pause, no thread is given a slice until the pool is resumed.
  claim every method except [resume] {
    if (old self).is_safe_to_swap() { @is_safe_to_swap() and @works.is_empty() }
  }

spec fn Scene.is_safe_to_swap(self) -> Bool {
  @pool.scheduler.is_paused and @pool.scheduler.running.is_empty()
}

// Whether the pool accounts for every slice and every thread, when the threads hold these works.
spec fn Pool.agrees_with(self, works: [Work<Job, Part>]) -> Bool {
  opaque
  @has_waiting_requests()
    and @has_running_requests(works)
    and @has_whole_replies()
    and @knows_threads(works)
}

// Whether the pool still agrees with any works that it did `before`.
spec fn Pool.keeps_account(self, before: Pool<Job, Part>) -> Bool {
  every works: List<Work<Job, Part>> {
    if before.agrees_with(works) { @agrees_with(works) }
  }
}

// Of a request that's waiting, no slice has been processed.
spec fn Pool.has_waiting_requests(self) -> Bool {
  every id: RequestId {
    if @scheduler.queued(id) is some(waiting) {
      @requests.get(id) is some(request)
        and request.slices == waiting.terms.slices
        and request.outcome is none
        and request.done.is_empty()
        and not request.is_stopped
        and not request.is_abandoned
    }
  }
}

// A running request has no reply yet. Each slice that it has claimed was given out once, and its
// part has been handed in or is still with that thread. If it was stopped or cut short, it has none
// to give out.
spec fn Pool.has_running_requests(self, works: [Work<Job, Part>]) -> Bool {
  every seat in @scheduler.running {
    running = @scheduler.seats[seat]
    @requests.get(running.id) is some(request)
      and request.slices == running.slices
      and request.outcome is none
      and if request.is_cut_off() {
        running.claimed == running.slices
      } else {
        every slice: Int {
          request.done.count(slice) + times_held(works, seat, slice)
            == Int(0 <= slice < running.claimed)
        }
      }
  }
}

// A request that has its reply has had each of its slices processed once, and no others. One that
// has expired or been turned away has had none.
spec fn Pool.has_whole_replies(self) -> Bool {
  every _, request in @requests {
    if request.outcome is some(:expired | :closed) {
      request.done.is_empty() and not request.is_stopped
    } else {
      request.outcome is none or request.is_stopped or every slice: Int {
        request.done.count(slice) == Int(0 <= slice < request.slices)
      }
    }
  }
}

// Whether a request has left the load, with the slices processed that this outcome would say.
spec fn Pool.may_end(self, id: RequestId, outcome: Outcome) -> Bool {
  @scheduler.queued(id) is none
    and (every seat in @scheduler.running { @scheduler.seats[seat].id != id })
    and @requests.get(id) is some(request)
    and if outcome is :ran(_, _) {
      request.is_cut_off() or every slice: Int {
        request.done.count(slice) == Int(0 <= slice < request.slices)
      }
    } else {
      request.done.is_empty() and not request.is_stopped
    }
}

// The scheduler's count of a request's threads is the true one. A thread's request stays in its
// seat, and the thread works on that request's job.
spec fn Pool.knows_threads(self, works: [Work<Job, Part>]) -> Bool {
  (every seat in @scheduler.running {
    running = @scheduler.seats[seat]
    threads_in(works, seat, :first) == Int(running.has_first)
      and threads_in(works, seat, :helper) == running.helpers
  })
    and every work in works {
      @scheduler.running.has(work.turn.seat)
        and @scheduler.seats[work.turn.seat].id == work.turn.request
        and @requests.get(work.turn.request) is some(request)
        and identical(request.job, work.job)
    }
}

// The pool has each thread down as at the place where it really is, so a stop hits the right
// request.
spec fn Pool.knows_places(self, works: [Work<Job, Part>]) -> Bool {
  (every at, work in works {
    @crew.place(work.thread) == work.turn.place()
      and every other in 0..at { works[other].thread != work.thread }
  })
    and every thread: Thread {
      @crew.place(thread) is none or any work in works { work.thread == thread }
    }
}

spec fn has_labels_of(job: Int, batch: Batch<Label>) -> Bool {
  every slice: Int {
    every part: Label {
      if batch.holds(slice, part) { part == (job, slice) }
    }
  }
}

spec fn times_held<Job: Owned, Part: Owned>(
  works: [Work<Job, Part>],
  seat: Int,
  slice: Int,
) -> Int {
  opaque

  claim if every work in works { work.turn.seat != seat } { result == 0 }

  works.sum(work => if work.turn.seat == seat { work.turn.times_given(slice) } else { 0 })
}

spec fn threads_in<Job: Owned, Part: Owned>(
  works: [Work<Job, Part>],
  seat: Int,
  role: scheduler.Role,
) -> Int {
  opaque

  claim result >= 0
  claim (result > 0) == any work in works { work.turn.seat == seat and work.turn.role == role }

  works.count(work => work.turn.seat == seat and work.turn.role == role)
}

// Whether the pool agrees with these works, and with the one that an order adds to them.
spec fn Pool.agrees_after(self, order: Order<Job, Part>, works: [Work<Job, Part>]) -> Bool {
  if order is :process(work) { @agrees_with_new(work, works) } else { @agrees_with(works) }
}

// No new work is on a request that was stopped or cut short.
spec fn Pool.agrees_with_new(self, work: Work<Job, Part>, works: [Work<Job, Part>]) -> Bool {
  work.batch.is_empty()
    and @agrees_with(works + [work])
    and @requests.get(work.turn.request) is some(request)
    and not request.is_cut_off()
}

fn Scene.new(take table: Table) -> Scene { Scene { pool: Pool.new(table), asked: [], works: [] } }

fn Scene.set_table(edit self, take table: Table) { @pool.set_table(table) }

fn Scene.set_load_limit(edit self, limit: Load?) { @pool.set_load_limit(limit) }

fn Scene.set_wait_limit(edit self, limit: WaitLimit?) { @pool.set_wait_limit(limit) }

fn Scene.pause(edit self) { @pool.pause() }

fn Scene.resume(edit self) { @pool.resume() }

fn Scene.close(edit self) { @pool.close() }

fn Scene.enlist(edit self) -> Thread { @pool.enlist().0 }

fn Scene.note_cancel(edit self, thread: Thread) { @pool.note_cancel(thread) }

fn Scene.submit(
  edit self,
  job: Int,
  slices: SliceCount,
  allowance: Allowance = :by_table,
  cut_short: Bool = false,
) -> RequestId fails Unanswered {
  claim if succeeds { @asked.get(result) == Asked { job, slices, cut_short } }

  // A call that's refused leaves no trace, so none of its slices can ever be given out.
  claim if fails { identical(self, old self) }

  terms = Terms { slices, allowance }
  Receipt { id, wakes, .. } =
    @pool.admit(Frozen.of(job), terms, cut_short, tasks.Notify.new(), Clock.monotonic())
  wakes.ring()
  @asked.push(Asked { job, slices, cut_short })
  id
}

fn Scene.expire_if_overdue(edit self, id: RequestId) { @pool.expire_if_overdue(id) }

fn Scene.expire_front(edit self) { @pool.expire_front(Clock.monotonic()) }

fn Scene.turn_away_all(edit self) { @pool.turn_away_all().ring() }

fn Scene.drop_unwanted_replies(edit self) { @pool.drop_unwanted_replies() }

fn Scene.give_up(edit self, id: RequestId) -> Unanswered {
  // Unless it was abandoned, none of its slices was ever given out, and it's gone, so none will be.
  claim if result is :withdrawn | :expired | :closed {
    (old @pool.requests)[id].done.is_empty()
      and not @pool.requests.has(id)
      and every work in @works { work.turn.request != id }
  }

  @pool.give_up(id)
}

fn Scene.collect(edit self, id: RequestId, has_poll_paid: Bool?) -> List<Label>? {
  // A reply has each of its caller's slices in order, and nothing else.
  claim if succeeds and result is some(parts) {
    parts.size == @asked[id].slices
      and every slice, part in parts { part == (@asked[id].job, slice) }
  }

  // A call fails only if its request was stopped, expired or was turned away, and only once it's
  // gone and no thread is left on it. Unless it was stopped, none of its slices was ever given out.
  claim if fails {
    request = (old @pool.requests)[id]
    not @pool.requests.has(id)
      and (every work in @works { work.turn.request != id })
      and if request.is_stopped {
        fails Unanswered.stopped
      } else if request.outcome is some(:closed) {
        fails Unanswered.closed and request.done.is_empty()
      } else {
        fails Unanswered.expired and request.outcome is some(:expired) and request.done.is_empty()
      }
  }

  reply_to(try @pool.collect(id, has_poll_paid)).parts
}

fn Scene.report(edit self, thread: Thread) {
  prove every work in @works { @pool.crew.place(work.thread) is not none }
  next = @pool.report(thread)

  // Without this step, the threads' places take a long search to prove.
  prove every other in @works {
    other.thread != thread and @pool.crew.place(other.thread) == other.turn.place()
  }

  follow(next, edit @works)
}

fn Scene.process_slice(edit self, at: Size) {
  require at < @works.size and @works[at].has_slice

  @works[at].process_slice(label)
}

fn Scene.next_slice(edit self, at: Size) {
  require at < @works.size and not @works[at].has_slice

  // No thread is given another slice of a request that was stopped or cut short.
  claim not (@works[at].has_slice and @pool.requests[@works[at].turn.request].is_cut_off())

  next = @pool.next_slice(@works[at].turn) else return
  @works[at].move_to(next)
}

fn Scene.hand_in(edit self, at: Size) {
  spec turn = (old @works)[at].turn
  spec request = (old @pool.requests)[turn.request]

  // A request whose caller has gone is dropped only once each of its slices has been processed,
  // unless it was stopped or cut short.
  claim if not @pool.requests.has(turn.request) {
    (request.is_abandoned or has_ended(request.caller) returned true)
      and (request.is_cut_off() or every slice: Int {
        request.done.count(slice) + turn.times_given(slice) == Int(0 <= slice < request.slices)
      })
  }

  spec all = @works
  work = @works.remove(at)
  proof any_work_may_be_last(@pool, all, at)

  // Without these, the claim above takes a long search to prove.
  prove @pool.scheduler.seats[turn.seat].slices == request.slices
  proof only_thread(@pool, @works, work)

  spec before = @pool
  spec handed = work
  next = @pool.hand_in(work)

  // The other threads are where they were, with the slices that they had.
  prove @pool.agrees_after(next.0, @works)
  prove every other in @works {
    other.thread != handed.thread and @pool.crew.place(other.thread) == other.turn.place()
  }

  // Without this step, the parts' labels take a long search to prove.
  proof labels_stay(before, @pool, handed)
  follow(next, edit @works)
}

// A thread may be stopped anywhere. This returns the work that's lost with it.
fn Scene.stop(edit self, thread: Thread) -> LabelWork? {
  // It stops the request that this thread was working on, if any, and changes no other.
  claim if result is some(work) {
    work.thread == thread and @pool.has_stopped(work.turn.request, old @pool)
  } else {
    identical(@pool.requests, old @pool.requests)
  }

  at = @works.find_where(work => work.thread == thread) else {
    @pool.drop_thread(thread).ring()
    return none
  }

  spec all = @works
  work = @works.remove(at)
  proof any_work_may_be_last(@pool, all, at)
  @pool.drop_thread(thread).ring()
  work
}

fn follow(take next: (Order<Int, Label>, Wakes), edit works: List<LabelWork>) {
  claim if next.0 is :process(work) {
    identical(works, old works + [work])
  } else {
    identical(works, old works)
  }

  claim every pool: LabelPool {
    if pool.agrees_after(next.0, old works) { pool.agrees_with(works) }
  }

  (order, wakes) = take next
  wakes.ring()
  match take order {
    :process(work) => works.push(work)
    :sleep(_, _) | :stop => {}
  }
}
