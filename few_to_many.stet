// A request pool that starts every job on one thread, and adds helpers as it proves long.
//
//     locked port Renders = few_to_many.Pool<View, Band>
//
//     with Renders = few_to_many.Pool<View, Band>.new(table) {
//       cores.each(threads + 1, core => {
//         if core > 0 { return few_to_many.serve(Renders, render_band) }
//         bands = few_to_many.call(Renders, view, 64).parts  // From any number of tasks.
//         Renders.close()
//       })
//     }
//
// The program starts the threads, since a package that did would have to be trusted.

pub module

import tasks
import ./allowance { Allowance }
import ./batches { Batch }
import ./crew { Crew }
import ./helper_table
import ./measuring
import ./planner
import ./polling
import ./scheduler { NextSlice, Place, RequestId, Run, Scheduler, SliceCount, Terms, Turn, Waiting }
import ./sleepers { Sleepers, Thread, no_alarm }
import ./stop_bell { Lookout, StopBell }
import ./wakes { Wakes }
import ./work { Work }

// The rest of `serve` and `call`, which runs outside the pool's lock.
part pool/serving, pool/calling

// The Pool, and its methods, which run under the lock.
part pool/state, pool/controls, pool/callers, pool/threads
part pool/requests, pool/queue, pool/stops, pool/waking

// What only the proofs and tests use.
part pool/specs, pool/account, any_order, proofs/any_order, proofs/turns

pub type Table = helper_table.Table
pub type Ages = helper_table.Ages
pub type Load = helper_table.Load
pub type ThreadCount = helper_table.ThreadCount
pub type Demand = planner.Demand
pub type Goal = planner.Goal
pub type Share = planner.Share
pub type BadDemand = planner.BadDemand
pub type WaitLimit = Duration where it > 0s

// Makes this thread one of the pool's, until the pool is closed and its last request has ended. It
// calls `process(job, slice)` for each slice that it's given, and should have its core to itself.
// A cancel closes the pool and ends the waits in `process`, and this then returns as soon as it's
// idle. If a panic or a limit stops it, the request that it's on fails, and the pool stays open.
pub fn serve<Job: Owned, Part: Owned>(pool: port Pool<Job, Part>, process: fn(Job, Int) -> Part)
    uses tasks, Clock, Timer {
  var lookout = Lookout.new()
  pool.clear_up_after_stops()
  (thread, stop_bell) = pool.enlist()
  var next = pool.report(thread)
  loop {
    (order, wakes) = take next
    wakes.ring()
    next = match take order {
      :process(work) => {
        done = take_turn(pool, work, process, edit lookout)

        // A cancel arrives only at a wait, and a busy thread has no other. Once it has arrived,
        // this mustn't yield again, since the runtime stops work that keeps ignoring one.
        if tasks.is_canceled() or not tasks.yield_now() { pool.note_cancel(thread) }
        look_for_stops(pool, edit lookout)
        pool.hand_in(done)
      }
      :sleep(bell, alarm) => {
        tasks.cancel_on_wake(stop_bell, () => sleep(bell, alarm))

        // A canceled thread can't sleep. Once the pool knows, it isn't asked to.
        if tasks.is_canceled() { pool.note_cancel(thread) }
        look_for_stops(pool, edit lookout)
        pool.report(thread)
      }
      :stop => return pool.turn_away_if_unserved()
    }
  }
}

// Serves in a unit of work with these limits, and starts again whenever that's stopped. A cancel
// only closes the pool, so this returns once the last request has gone, however long that takes.
//
//     few_to_many.serve_restarting(Renders, render_band, work => tasks.uncanceled(forever, work))
//
// `uncanceled` has to be that closure, since only a program may hold off a cancel for over 5 s.
pub fn serve_restarting<Job: Owned, Part: Owned>(
  pool: port Pool<Job, Part>,
  process: concurrent fn(Job, Int) -> Part,
  uncanceled: fn(fn()),
  limits: tasks.Limits = tasks.Limits {},
) uses tasks, Clock, Timer {
  tasks.cancel_when(
    () => uncanceled(() => serve_through_stops(pool, process, limits)),
    () => {
      _ = tasks.sleep(forever)
      pool.close()
    },
  )
}

// Has the pool process slices 0 to `slices - 1` of a job, and waits for all of them. If the caller
// gives up after the start, the rest are still processed, unless it passes `cut_short: true`. Then
// only those that are under way are.
pub fn call<Job: Owned, Part: Owned>(
  pool: port Pool<Job, Part>,
  take job: Job,
  slices: Size,
  cut_short: Bool = false,
) -> Reply<Part> fails Unanswered uses tasks, Clock {
  claim before send(allowance: given, cut_short: asked) {
    given is :by_table and asked == cut_short
  }

  send(pool, job, slices, :by_table, cut_short)
}

// Times each job on one thread, and then the slowest tenth of them on each number of threads up to
// `threads`. Call it while the pool is quiet, since a job that isn't alone gains no helpers.
pub fn measure<Job: Owned + Copy, Part: Owned>(
  pool: port Pool<Job, Part>,
  threads: ThreadCount,
  jobs: [Job],
  slices_of: fn(Job) -> Size,
) -> Demand fails Unanswered uses tasks, Clock {
  // The table is the program's, and other requests go by it.
  claim never uses Pool.set_table except [slices_of]

  measuring.measure(jobs.size, threads, (at, helpers) => {
    send(pool, jobs[at], slices_of(jobs[at]), :trial(helpers), cut_short: false).run_time
  })
}

// Builds the table that keeps the slowest of the sampled requests shortest, at each load.
pub fn plan(demand: Demand, threads: ThreadCount, goal: Goal = Goal {}) -> Table fails BadDemand
    uses nothing {
  planner.plan(demand, threads, goal)
}

pub data Reply<Part> {
  // Each slice's result, in the order of the slices.
  parts: List<Part>,
  // How long the request lacked its first thread.
  queue_time: Duration,
  // The time from then until its last slice ended.
  run_time: Duration,
  // The time that threads spent on it, added up.
  thread_time: Duration,
  // The most threads that were on it at once, counting the first.
  most_threads: Size,
}

// Why a call has no reply. If its caller is canceled or reaches a deadline, a request that hasn't
// started is `withdrawn`, and none of its slices is processed. One that has is `abandoned`, and all
// of them still are, unless it asked to be cut short. A request is `stopped` if a panic or a limit
// stops a thread that's on it. Some of its slices may then never be begun, and none is begun twice.
// A call fails `full` at the load limit, and `expired` at the wait limit. It fails `closed` if the
// pool is closed when it comes, or if it's still waiting when a cancel makes the last thread
// return. After any of those three, none of its slices is ever begun.
pub type Unanswered = closed | withdrawn | abandoned | stopped | full | expired

Unanswered is Shown {
  fn text(self) -> Text {
    match self {
      :closed => "the pool is closed"
      :withdrawn => "the caller gave up before the request started"
      :abandoned => "the caller gave up after the request started"
      :stopped => "a panic or a limit stopped a thread that was on the request"
      :full => "the pool is at its load limit"
      :expired => "the request reached its wait limit before it started"
    }
  }
}
