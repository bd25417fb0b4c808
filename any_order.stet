// Proves the rules that span many calls. Each of the pool's operations runs alone, under its lock,
// so a run of the pool is some order of those calls and of the slices between them. A `Scene`'s
// steps call the real code, and its claims hold after any steps in any order.
//
// Most operations that edit the pool have a step of the same name. The five that look for stopped
// threads have none, since what they find is up to the runtime: `load`, `running_count`, `submit`,
// `clear_up_after_stops` and `turn_away_if_unserved`. Their pieces have steps instead, which are
// `stop`, `drop_unwanted_replies`, `expire_front`, `admit` and `turn_away_all`. Give any new
// operation a step. One that has none still has to keep the account of slices, by a claim on Pool.
//
// Here a job is a number, and a slice's part is that job and that slice. Only proofs and tests
// make a Scene, so its steps are `internal`. If they were private, a build would warn of each.

part of few_to_many

type Label = (Int, Int)
type LabelPool = Pool<Int, Label>
type LabelWork = Work<Int, Label>

fn label(job: Int, slice: Int) -> Label { (job, slice) }

type Asked { job: Int, slices: SliceCount, cut_short: Bool }

internal type Scene {
  pool: LabelPool,
  // What each caller asked for, by its request's id.
  asked: List<Asked>,
  // What the threads that are on a request have with them.
  works: List<LabelWork>,
}
  claim @pool.agrees_with(@works)
  claim @pool.knows_places(@works)

  // Each request is what its caller asked for, and has no part of anybody else's.
  claim @asked.size == @pool.scheduler.next_id
  claim every id, request in @pool.requests {
    0 <= id < @asked.size
      and @asked[id].job == request.job.value
      and @asked[id].slices == request.slices
      and @asked[id].cut_short == request.caller.cut_short
      and (request.is_stopped() or has_labels_of(request.job.value, request.done))
  }
  claim every work in @works { has_labels_of(work.job.value, work.batch) }

  // Once no request is running in a pause, no thread is given a slice until the pool is resumed.
  claim every method except [resume] {
    if (old self).is_safe_to_swap() { @is_safe_to_swap() and @works.is_empty() }
  }

spec fn Scene.is_safe_to_swap(self) -> Bool {
  @pool.scheduler.is_paused and @pool.scheduler.running.is_empty()
}

// The pool has each thread down as at the place where it really is, so a stop hits the right
// request.
spec fn Pool.knows_places(self, works: [Work<Job, Part>]) -> Bool {
  (every at, work in works {
    @crew.place(work.thread) == work.turn.place()
      and every other in 0..at { works[other].thread != work.thread }
  })
    and every thread: Thread {
      @crew.place(thread) is none or any work in works { work.thread == thread }
    }
}

spec fn has_labels_of(job: Int, batch: Batch<Label>) -> Bool {
  every slice: Int {
    every part: Label {
      if batch.holds(slice, part) { part == (job, slice) }
    }
  }
}

internal fn Scene.new(take table: Table) -> Scene {
  Scene { pool: Pool.new(table), asked: [], works: [] }
}

internal fn Scene.set_table(edit self, take table: Table) { @pool.set_table(table) }

internal fn Scene.set_load_limit(edit self, limit: Load?) { @pool.set_load_limit(limit) }

internal fn Scene.set_wait_limit(edit self, limit: WaitLimit?) { @pool.set_wait_limit(limit) }

internal fn Scene.pause(edit self) { @pool.pause() }

internal fn Scene.resume(edit self) { @pool.resume() }

internal fn Scene.close(edit self) { @pool.close() }

internal fn Scene.enlist(edit self) -> Thread { @pool.enlist().0 }

internal fn Scene.note_cancel(edit self, thread: Thread) { @pool.note_cancel(thread) }

internal fn Scene.admit(
  edit self,
  job: Int,
  slices: SliceCount,
  allowance: Allowance = :by_table,
  cut_short: Bool = false,
) -> RequestId fails Unanswered {
  claim if succeeds { @asked.get(result) == Asked { job, slices, cut_short } }

  // A call that's refused leaves no trace, so none of its slices can ever be given out.
  claim if fails { identical(self, old self) }

  terms = Terms { slices, allowance }
  Receipt { id, wakes, .. } =
    @pool.admit(Frozen.of(job), terms, cut_short, tasks.Notify.new(), Clock.monotonic())
  wakes.ring()
  @asked.push(Asked { job, slices, cut_short })
  id
}

internal fn Scene.expire_if_overdue(edit self, id: RequestId) { @pool.expire_if_overdue(id) }

internal fn Scene.expire_front(edit self) { @pool.expire_front(Clock.monotonic()) }

internal fn Scene.turn_away_all(edit self) { @pool.turn_away_all().ring() }

internal fn Scene.drop_unwanted_replies(edit self) { @pool.drop_unwanted_replies() }

internal fn Scene.give_up(edit self, id: RequestId) -> Unanswered {
  // Unless it was abandoned, none of its slices was ever given out, and it's gone, so none will be.
  claim if result is :withdrawn | :expired | :closed {
    (old @pool.requests)[id].done.is_empty()
      and not @pool.requests.has(id)
      and every work in @works { work.turn.request != id }
  }

  // Without this step, the rule about a swap takes a long search to prove.
  prove if @is_safe_to_swap() { @works.is_empty() }
  @pool.give_up(id)
}

internal fn Scene.collect(edit self, id: RequestId, has_poll_paid: Bool?) -> List<Label>? {
  // A reply has each of its caller's slices in order, and nothing else.
  claim if succeeds and result is some(parts) {
    parts.size == @asked[id].slices
      and every slice, part in parts { part == (@asked[id].job, slice) }
  }

  // A call fails only if its request was stopped, expired or was turned away, and only once it's
  // gone and no thread is left on it. Unless it was stopped, none of its slices was ever given out.
  claim if fails {
    request = (old @pool.requests)[id]
    not @pool.requests.has(id)
      and (every work in @works { work.turn.request != id })
      and if request.state is :failed(:stopped) {
        fails Unanswered.stopped
      } else if request.state is :failed(:closed) {
        fails Unanswered.closed and request.done.is_empty()
      } else {
        fails Unanswered.expired and request.state is :failed(:expired) and request.done.is_empty()
      }
  }

  reply_to(try @pool.collect(id, has_poll_paid)).parts
}

internal fn Scene.report(edit self, thread: Thread) {
  prove every work in @works { @pool.crew.place(work.thread) is not none }
  next = @pool.report(thread)

  // Without this step, the threads' places take a long search to prove.
  prove every other in @works {
    other.thread != thread and @pool.crew.place(other.thread) == other.turn.place()
  }

  follow(next, edit @works)
}

internal fn Scene.process_slice(edit self, at: Size) {
  require at < @works.size and @works[at].has_slice

  @works[at].process_slice(label)
}

internal fn Scene.next_slice(edit self, at: Size) {
  require at < @works.size and not @works[at].has_slice

  // No thread is given another slice of a request that was stopped or cut short.
  claim not (@works[at].has_slice and @pool.requests[@works[at].turn.request].is_cut_off())

  next = @pool.next_slice(@works[at].turn) else return
  @works[at].move_to(next)
}

internal fn Scene.hand_in(edit self, at: Size) {
  spec turn = (old @works)[at].turn
  spec request = (old @pool.requests)[turn.request]

  // A request whose caller has gone is dropped only once each of its slices has been processed,
  // unless it was stopped or cut short.
  claim if not @pool.requests.has(turn.request) {
    (request.caller.has_given_up or has_ended(request.caller.unit) returned true)
      and (request.is_cut_off() or every slice: Int {
        request.done.count(slice) + turn.times_given(slice) == Int(0 <= slice < request.slices)
      })
  }

  spec all = @works
  work = @works.remove(at)
  proof any_work_may_be_last(@pool, all, at)

  // Without this step, the claim above takes a long search to prove.
  prove @pool.scheduler.seats[turn.seat].slices == request.slices

  spec before = @pool
  spec handed = work
  next = @pool.hand_in(work)

  // The other threads are where they were, with the slices that they had.
  prove @pool.agrees_after(next.0, @works)
  prove every other in @works {
    other.thread != handed.thread and @pool.crew.place(other.thread) == other.turn.place()
  }

  // Without this step, the parts' labels take a long search to prove.
  proof labels_stay(before, @pool, handed)
  follow(next, edit @works)
}

// A thread may be stopped anywhere. This returns the work that's lost with it.
internal fn Scene.stop(edit self, thread: Thread) -> LabelWork? {
  // It stops the request that this thread was working on, if any, and changes no other.
  claim if result is some(work) {
    work.thread == thread and @pool.has_stopped(work.turn.request, old @pool)
  } else {
    identical(@pool.requests, old @pool.requests)
  }

  at = @works.find_where(work => work.thread == thread) else {
    @pool.drop_thread(thread).ring()
    return none
  }

  spec all = @works
  work = @works.remove(at)
  proof any_work_may_be_last(@pool, all, at)
  @pool.drop_thread(thread).ring()
  work
}

fn follow(take next: (Order<Int, Label>, Wakes), edit works: List<LabelWork>) {
  claim if next.0 is :process(work) {
    identical(works, old works + [work])
  } else {
    identical(works, old works)
  }

  claim every pool: LabelPool {
    if pool.agrees_after(next.0, old works) { pool.agrees_with(works) }
  }

  (order, wakes) = take next
  wakes.ring()
  match take order {
    :process(work) => works.push(work)
    :sleep(_, _) | :stop => {}
  }
}
