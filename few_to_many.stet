// A request pool that starts every job on one thread, and adds helpers as it proves long.
//
//     locked port Renders = few_to_many.Pool<View, Band>
//
//     with Renders = few_to_many.Pool<View, Band>.new(table) {
//       cores.each(threads + 1, core => {
//         if core > 0 { return few_to_many.serve(Renders, render_band) }
//         bands = few_to_many.call(Renders, view, 64).parts  // From any number of tasks.
//         Renders.close()
//       })
//     }
//
// The program starts the threads, since a package that did would have to be trusted.

pub module

import tasks
import ./allowance { Allowance }
import ./batches { Batch }
import ./crew { Crew, Lookout }
import ./helper_table
import ./measuring
import ./planner
import ./polling
import ./scheduler { NextSlice, Place, RequestId, Run, Scheduler, SliceCount, Terms, Turn, Waiting }
import ./sleepers { Sleepers, Thread, no_alarm }
import ./wakes { Wakes }
import ./work { Work }

part any_order, proofs/any_order

pub type Table = helper_table.Table
pub type Ages = helper_table.Ages
pub type Load = helper_table.Load
pub type ThreadCount = helper_table.ThreadCount
pub type Demand = planner.Demand
pub type Goal = planner.Goal
pub type Share = planner.Share
pub type BadDemand = planner.BadDemand
pub type WaitLimit = Duration where it > 0s

// Builds the table that keeps the slowest of the sampled requests shortest, at each load.
pub fn plan(demand: Demand, threads: ThreadCount, goal: Goal = Goal {}) -> Table fails BadDemand
    uses nothing {
  planner.plan(demand, threads, goal)
}

pub data Reply<Part> {
  // Each slice's result, in the order of the slices.
  parts: List<Part>,
  // How long the request lacked its first thread.
  queue_time: Duration,
  // The time from then until its last slice ended.
  run_time: Duration,
  // The time that threads spent on it, added up.
  thread_time: Duration,
  // The most threads that were on it at once, counting the first.
  most_threads: Size,
}

// Why a call has no reply. If its caller is canceled or reaches a deadline, a request that hasn't
// started is `withdrawn`, and none of its slices is processed. One that has is `abandoned`, and all
// of them still are, unless it asked to be cut short. A request is `stopped` if a panic or a limit
// stops a thread that's on it. Some of its slices may then never be begun, and none is begun twice.
// A call fails `full` at the load limit, and `expired` at the wait limit. It fails `closed` if the
// pool is closed when it comes, or if it's still waiting when a cancel makes the last thread
// return. After any of those three, none of its slices is ever begun.
pub type Unanswered = closed | withdrawn | abandoned | stopped | full | expired

Unanswered is Shown {
  fn text(self) -> Text {
    match self {
      :closed => "the pool is closed"
      :withdrawn => "the caller gave up before the request started"
      :abandoned => "the caller gave up after the request started"
      :stopped => "a panic or a limit stopped a thread that was on the request"
      :full => "the pool is at its load limit"
      :expired => "the request reached its wait limit before it started"
    }
  }
}

// A Job is what a caller asks for, and a Part is the result of one of its slices. Make a `locked
// port` from this type, and pass the port to `serve` and `call`.
pub port type Pool<Job: Owned, Part: Owned> {
  scheduler: Scheduler,
  crew: Crew,
  sleepers: Sleepers,
  // Each thread has its own, so that a wake disturbs no other.
  bells: List<tasks.Notify> = [],
  requests: Map<RequestId, Request<Job, Part>> = Map(),
  // The requests that have ended, so that a stop needn't cost a search of the whole queue.
  uncollected: Set<RequestId> = Set(),
  is_open: Bool = true,
  limits: Limits = Limits {},
  lookout: Lookout = Lookout.blank(),
  polls: polling.Record = polling.Record.new(),
}
  // No thread sleeps through work. The exceptions are helpers that the other methods call.
  claim every method except [
    end_turn,
    stop_request,
    expire_front,
    expire,
    turn_away,
    order_for,
    wake,
    request,
  ] {
    if (old self).misses_no_work() { @misses_no_work() }
  }

  claim every method except [request] {
    if (old self).forgets_no_request() { @forgets_no_request() }
  }

  // So the search for replies that nobody will collect misses none.
  claim every method except [request] {
    if (old self).lists_ended_requests() { @lists_ended_requests() }
  }

  // No method loses or repeats a slice. Those that move one to or from a thread, or drop a thread,
  // say so in their own terms, and have steps in any_order.stet.
  claim every method except [
    report,
    next_slice,
    hand_in,
    end_turn,
    order_for,
    load,
    running_count,
    submit,
    clear_up_after_stops,
    turn_away_if_unserved,
    drop_stopped_threads,
    drop_thread,
    stop_request,
    end_request,
    request,
  ] { @keeps_account(old self) and @has_same_places(old self) }

  // A request is stopped only by dropping a thread, and a thread is dropped only if it was stopped.
  claim every method except [
    load,
    running_count,
    submit,
    clear_up_after_stops,
    turn_away_if_unserved,
    drop_stopped_threads,
    drop_thread,
    stop_request,
    request,
  ] { @stops_no_request(old self) }

  claim every method except [request] {
    before Pool.drop_thread(_, thread) {
      last Crew.is_stopped(_, asked) returned true and asked == thread
    }
  }

  // A request expires only from the queue, and only if it came with a wait limit.
  claim every method except [request] { @expires_only_from_queue(old self) }

  // A request that got in fails `closed` only if the pool is closed and has no thread.
  claim every method except [
    turn_away_if_unserved,
    turn_away_all,
    turn_away,
    end_request,
    request,
  ] { @turns_none_away(old self) }

  // A thread counts as canceled only once it has said so, which closes the pool.
  claim every method except [note_cancel, request] {
    every thread: Thread {
      (old @crew).is_canceled(thread) or not @crew.is_canceled(thread)
    }
  }

  // Nobody else can cost a waiting caller its reply.
  claim every method except [collect, give_up, remove_ended, request] { @keeps_requests(old self) }

  // Only a caller or a cancel closes the pool, and only a caller changes the table.
  claim every method except [close, note_cancel, request] { @is_open == old @is_open }
  claim every method except [set_table, request] { @scheduler.table == old @scheduler.table }

  // Only a caller begins or ends a pause, and no request starts during one.
  claim every method except [pause, resume, request] {
    @scheduler.is_paused == old @scheduler.is_paused
  }
  claim every method except [request] {
    if old @scheduler.is_paused { @scheduler.has_started_none_since(old @scheduler) }
  }

  // Only a caller changes a limit, and the load never rises beyond the one that's in force.
  claim every method except [set_wait_limit, request] { @limits.wait == old @limits.wait }
  claim every method except [set_load_limit, request] { @limits.load == old @limits.load }
  claim every method except [request] {
    if @limits.load is some(limit) { @scheduler.load() <= max(limit, (old @scheduler).load()) }
  }

  // A request's age goes by the clock, as it was just read under the lock.
  claim every method except [order_for, request] {
    before Scheduler.assign(_, now) { last Clock.monotonic returned time and time == now }
  }

  // So does its wait.
  claim every method except [expire_front, request] {
    before Pool.expire(_, _, now) { last Clock.monotonic returned time and time == now }
  }

// Whatever picks a thread to wake gets its bell, and so has to ring it.
claim never uses Sleepers.next_to_wake except [Pool.wake]

// While any thread sleeps, one is on its way to each waiting request. And by the time that a helper
// is allowed, a thread is on its way or an alarm has rung. Once a closed pool is empty, one is on
// its way too, and it wakes the rest.
//
// While a pause keeps a request waiting there's no work, but an expiry may change that.
spec fn Pool.misses_no_work(self) -> Bool {
  @sleepers.is_empty()
    or if @scheduler.is_paused and @scheduler.waiting > 0 {
      @misses_no_expiry()
    } else {
      @sleepers.woken.size >= max(@scheduler.waiting, Int(not @needs_threads()))
        and every time: MonotonicTime {
          if @scheduler.wants_helper(time) {
            @sleepers.woken.size > 0 or @sleepers.has_alarm_by(time)
          }
        }
    }
}

// By the time that the earliest waiting request reaches its wait limit, a thread is on its way or
// an alarm has rung. An open pool with no running request has no need of that.
spec fn Pool.misses_no_expiry(self) -> Bool {
  (@is_open and @scheduler.running.is_empty()) or every time: MonotonicTime {
    @scheduler.front_may_start(time) or @sleepers.woken.size > 0 or @sleepers.has_alarm_by(time)
  }
}

spec fn Pool.needs_threads(self) -> Bool { @is_open or @scheduler.load() > 0 }

// A request that has no reply yet is waiting or running, so the last thread out gives it one.
spec fn Pool.forgets_no_request(self) -> Bool { @forgets_no_request_but(none) }

spec fn Pool.forgets_no_request_but(self, ending: RequestId?) -> Bool {
  every id, request in @requests {
    id == ending
      or request.outcome is not none
      or @scheduler.queued(id) is not none
      or any seat in @scheduler.running { @scheduler.seats[seat].id == id }
  }
}

spec fn Pool.lists_ended_requests(self) -> Bool {
  every id, request in @requests { request.outcome is none or @uncollected.has(id) }
}

// Whether each request is as wanted as it was `before`. One may go only if its caller has given up
// or been stopped.
spec fn Pool.keeps_requests(self, before: Pool<Job, Part>) -> Bool {
  every id, was in before.requests {
    if @requests.get(id) is some(request) {
      was.is_abandoned or not request.is_abandoned
    } else {
      was.is_abandoned or has_ended(was.caller) returned true
    }
  }
}

spec fn Pool.stops_no_request(self, before: Pool<Job, Part>) -> Bool {
  every id, request in @requests {
    not request.is_stopped or (before.requests.get(id) is some(was) and was.is_stopped)
  }
}

spec fn Pool.turns_none_away(self, before: Pool<Job, Part>) -> Bool {
  every id, request in @requests {
    if request.outcome is some(:closed) {
      before.requests.get(id) is some(was) and was.outcome is some(:closed)
    }
  }
}

spec fn Pool.expires_only_from_queue(self, before: Pool<Job, Part>) -> Bool {
  every id, request in @requests {
    if request.outcome is some(:expired) {
      (before.requests.get(id) is some(was) and was.outcome is some(:expired))
        or (before.scheduler.queued(id) is some(waiting) and waiting.expires is not none)
    }
  }
}

// Whether each request is as it was `before`, apart from those that have expired from the queue.
spec fn Pool.has_same_requests_but_expired(self, before: Pool<Job, Part>) -> Bool {
  every id: RequestId {
    identical(@requests.get(id), before.requests.get(id))
      or (before.scheduler.queued(id) is not none and @has_expired(id, before))
  }
}

// Whether this request has expired since `before`. It's gone if its caller had been stopped.
spec fn Pool.has_expired(self, id: RequestId, before: Pool<Job, Part>) -> Bool {
  if @requests.get(id) is some(request) {
    before.requests.get(id) is some(was)
      and identical(request, Request { ..was, outcome: :expired })
  } else {
    true
  }
}

// Whether each request that has left the queue since `before` has expired if it was overdue, and
// otherwise is closed and has its caller's bell in `wakes`. No other has changed.
spec fn Pool.has_turned_away(
  self,
  before: Pool<Job, Part>,
  now: MonotonicTime,
  wakes: Wakes,
) -> Bool {
  every id, request in @requests {
    before.requests.get(id) is some(was)
      and if before.scheduler.queued(id) is none or @scheduler.queued(id) is not none {
        identical(request, was)
      } else if before.scheduler.is_too_late_for(id, now) {
        identical(request, Request { ..was, outcome: :expired })
      } else {
        request.is_closed_from(was) and wakes.bells.has(request.answered)
      }
  }
}

// Whether the pool has lost no slice, moved no thread and stopped no request since `before`.
spec fn Pool.goes_on_from(self, before: Pool<Job, Part>) -> Bool {
  @keeps_account(before) and @has_same_places(before) and @stops_no_request(before)
}

// Whether the receipt is for a request that's waiting as its caller asked, with the wait limit
// that's now in force.
spec fn Pool.has_new_request(
  self,
  receipt: Receipt,
  job: Frozen<Job>,
  terms: Terms,
  cut_short: Bool,
  answered: tasks.Notify,
) -> Bool {
  @requests.get(receipt.id) is some(request)
    and identical(request.job, job)
    and request.slices == terms.slices
    and request.answered == answered
    and request.cut_short == cut_short
    and request.done.is_empty()
    and not request.is_abandoned
    and not request.is_stopped
    and @scheduler.queued(receipt.id) == Waiting { terms, expires: receipt.expires }
    and if @limits.wait is some(limit) {
      receipt.expires == request.arrived + limit
    } else {
      receipt.expires is none
    }
}

spec fn Pool.has_same_places(self, before: Pool<Job, Part>) -> Bool {
  every thread: Thread { @crew.place(thread) == before.crew.place(thread) }
}

// Whether this thread is now down as at `place`, and the others are where they were `before`.
spec fn Pool.has_moved(self, moved: Thread, place: Place?, before: Pool<Job, Part>) -> Bool {
  every thread: Thread {
    @crew.place(thread) == if thread == moved { place } else { before.crew.place(thread) }
  }
}

spec fn Order.place(self) -> Place? {
  if self is :process(work) { work.turn.place() } else { none }
}

spec fn Pool.has_same_requests_but(self, changed: RequestId, before: Pool<Job, Part>) -> Bool {
  every id: RequestId {
    id == changed or identical(@requests.get(id), before.requests.get(id))
  }
}

// Whether the work's parts have gone to its own request, and no other's have changed since
// `before`. A stopped request's parts don't matter, since nobody gets them.
spec fn Pool.has_parts_of(self, work: Work<Job, Part>, before: Pool<Job, Part>) -> Bool {
  every id, request in @requests {
    before.requests.get(id) is some(was)
      and request.is_same_as(was)
      and request.is_stopped == was.is_stopped
      and (request.is_stopped or every slice: Int {
        every part: Part {
          request.done.holds(slice, part)
            == (was.done.holds(slice, part)
              or (id == work.turn.request and work.batch.holds(slice, part)))
        }
      })
  }
}

// Whether the work's request is still held, unless its caller had gone, this was its last thread
// and it had no slice left.
spec fn Pool.drops_only_at_end(self, work: Work<Job, Part>, before: Pool<Job, Part>) -> Bool {
  @requests.has(work.turn.request)
    or (before.requests.get(work.turn.request) is some(was)
      and before.scheduler.seats.get(work.turn.seat) is some(running)
      and (was.is_abandoned or has_ended(was.caller) returned true)
      and Int(running.has_first) + running.helpers == 1
      and running.claimed == running.slices)
}

// Whether this request has been stopped since `before`, and no other has changed.
spec fn Pool.has_stopped(self, id: RequestId, before: Pool<Job, Part>) -> Bool {
  @has_same_requests_but(id, before)
    and if @requests.get(id) is some(request) {
      request.is_stopped and before.requests.get(id) is some(was) and request.is_same_as(was)
    } else {
      true
    }
}

// Whether `wakes` has the bell of each thread that has been counted as on its way since `before`.
spec fn Pool.rings_for(self, before: Pool<Job, Part>, wakes: Wakes) -> Bool {
  every thread in @sleepers.woken {
    before.sleepers.woken.has(thread) or (thread < @bells.size and wakes.bells.has(@bells[thread]))
  }
}

// Whether a thread that's told to sleep is given the bell and the alarm that the pool counts on. An
// idle one is told to stop just when the pool is closed and empty, or that thread was canceled.
spec fn Pool.is_recorded(
  self,
  thread: Thread,
  order: Order<Job, Part>,
  before: Pool<Job, Part>,
) -> Bool {
  may_stop = not @needs_threads() or before.crew.is_canceled(thread)
  match order {
    :process(work) => work.thread == thread
    :sleep(bell, alarm) =>
      not may_stop and @bells.get(thread) == bell and @sleepers.sleeps_until(thread, alarm)
    :stop => may_stop
  }
}

// How long a caller polls for its reply, and how soon its request has to start for it to go on.
const poll_time = 250us
const start_time = 25us

type Limits { load: Load? = none, wait: WaitLimit? = none }

// A request stays until its caller collects it, or until it has ended and its caller has gone.
type Request<Job: Owned, Part: Owned> {
  job: Frozen<Job>,
  slices: SliceCount,
  arrived: MonotonicTime,
  caller: tasks.UnitId,
  // A stop of its caller wakes a thread, which frees the request if it has ended.
  at_stop: tasks.EndWake,
  answered: tasks.Notify,
  // Whether its caller asked for it to be cut short, if it's abandoned.
  cut_short: Bool,
  is_abandoned: Bool = false,
  is_stopped: Bool = false,
  done: Batch<Part>,
  outcome: Outcome? = none,
}

spec fn Request.is_same_as(self, other: Request<Job, Part>) -> Bool {
  identical(@job, other.job)
    and @slices == other.slices
    and @answered == other.answered
    and @caller == other.caller
    and @cut_short == other.cut_short
}

// A stopped request's parts don't matter, since nobody gets them.
spec fn Request.is_closed_from(self, was: Request<Job, Part>) -> Bool {
  identical(self, Request { ..was, outcome: :closed, done: @done })
    and (@is_stopped or identical(@done, was.done))
}

// Whether its slices may be left unprocessed. It was stopped, or its caller asked for it to be cut
// short and then gave up.
spec fn Request.is_cut_off(self) -> Bool { @is_stopped or (@cut_short and @is_abandoned) }

// A request that ran has the time at which it ended.
type Outcome = ran(Run, MonotonicTime) | expired | closed

// What the pool tells a thread to do next.
type Order<Job: Owned, Part: Owned> =
  | process(Work<Job, Part>)
  | sleep(tasks.Notify, MonotonicTime)
  | stop

// What a caller gets for its request. It may poll for the reply until `poll_end`. It has to wake
// when the request `expires`, since there may be no thread free to notice that.
type Receipt { id: RequestId, wakes: Wakes, poll_end: MonotonicTime?, expires: MonotonicTime? }

pub fn Pool.new(take table: Table) -> Pool<Job, Part> uses nothing {
  claim result.misses_no_work() and result.forgets_no_request() and not result.is_paused()

  Pool { scheduler: Scheduler.new(table), crew: Crew.new(), sleepers: Sleepers.new() }
}

// Returns the number of requests that are waiting or running.
pub fn Pool.load(edit self) -> Int uses tasks, Clock {
  claim result == @scheduler.load()
    and (Pool<Job, Part>.drop_thread called
      or Pool<Job, Part>.expire called
      or identical(self, old self))
  claim Pool<Job, Part>.drop_thread called or @goes_on_from(old self)

  // A stop may have left no thread or caller to notice it.
  @drop_stopped_threads()
  now = Clock.monotonic()
  if @scheduler.overdue_front(now) is not none {
    @expire_front(now)
    @wake_if_paused(now)
  }

  @scheduler.load()
}

// Returns the number of requests that have started and are still in the load, even if their callers
// have gone. If that's 0 in a pause, no slice is under way, and none begins until `resume`.
pub fn Pool.running_count(edit self) -> Int uses tasks, Clock {
  claim result == @scheduler.running.size
    and (Pool<Job, Part>.drop_thread called or identical(self, old self))

  // It's 0 only if no thread has a slice.
  claim every works: List<Work<Job, Part>> {
    if result == 0 and @agrees_with(works) { works.is_empty() }
  }

  @drop_stopped_threads()
  @scheduler.running.size
}

pub fn Pool.table(self) -> Table uses nothing { @scheduler.table }

// Puts a new table in force at once, for running requests too.
pub fn Pool.set_table(edit self, take table: Table) uses tasks, Clock {
  claim any Wakes.ring_under_lock(wakes) returned _ { @rings_for(old self, wakes) }
  claim @scheduler.table == table

  @scheduler.table = table
  @threads_to_wake(Clock.monotonic()).ring_under_lock()
}

pub fn Pool.load_limit(self) -> Load? uses nothing { @limits.load }

// From now on, a call that would take the load above `limit` fails `full`. `none` removes the
// limit. The requests that are in the pool stay.
pub fn Pool.set_load_limit(edit self, limit: Load?) uses nothing {
  claim @load_limit() == limit
  claim identical(self, Pool { ..old self, limits: @limits })

  @limits.load = limit
}

pub fn Pool.wait_limit(self) -> WaitLimit? uses nothing { @limits.wait }

// A request that comes from now on fails `expired` if it has waited this long for its first thread.
// `none` removes the limit. The requests that are in the pool keep the one that they came with.
pub fn Pool.set_wait_limit(edit self, limit: WaitLimit?) uses nothing {
  claim @wait_limit() == limit
  claim identical(self, Pool { ..old self, limits: @limits })

  @limits.wait = limit
}

pub fn Pool.is_paused(self) -> Bool uses nothing { @scheduler.is_paused }

// Starts no request until `resume`. Those that have started run on to their end, and new calls
// wait. As at any time, nobody has a helper for another slice while a request is waiting.
pub fn Pool.pause(edit self) uses nothing {
  claim @is_paused() and @scheduler.is_same_but_for_pause(old @scheduler)
  claim identical(self, Pool { ..old self, scheduler: @scheduler })

  @scheduler.is_paused = true
}

// Ends any number of pauses. The requests that are waiting start on all the threads that are free.
pub fn Pool.resume(edit self) uses tasks, Clock {
  claim not @is_paused() and @scheduler.is_same_but_for_pause(old @scheduler)
  claim identical(@requests, old @requests)
  claim if (old self).is_paused() {
    any Wakes.ring_under_lock(wakes) returned _ { @rings_for(old self, wakes) }
  } else {
    identical(self, old self)
  }

  if not @scheduler.is_paused { return }
  @scheduler.is_paused = false
  @threads_to_wake(Clock.monotonic()).ring_under_lock()
}

// Refuses new requests. Those in the pool still run to their end, with helpers by the table, and
// then each call of `serve` returns.
pub fn Pool.close(edit self) uses tasks, Clock {
  claim any Wakes.ring_under_lock(wakes) returned _ { @rings_for(old self, wakes) }
  claim not @is_open and identical(@scheduler, old @scheduler)

  @is_open = false
  @threads_to_wake(Clock.monotonic()).ring_under_lock()
}

// Makes this thread one of the pool's, until the pool is closed and its last request has ended. It
// calls `process(job, slice)` for each slice that it's given, and should have its core to itself.
// A cancel closes the pool and ends the waits in `process`, and this then returns as soon as it's
// idle. If a panic or a limit stops it, the request that it's on fails, and the pool stays open.
pub fn serve<Job: Owned, Part: Owned>(pool: port Pool<Job, Part>, process: fn(Job, Int) -> Part)
    uses tasks, Clock, Timer {
  var lookout = Lookout.new()
  pool.clear_up_after_stops()
  (thread, stop_bell) = pool.enlist()
  var next = pool.report(thread)
  loop {
    (order, wakes) = take next
    wakes.ring()
    next = match take order {
      :process(work) => {
        done = take_turn(pool, work, process, edit lookout)

        // A cancel arrives only at a wait, and a busy thread has no other. Once it has arrived,
        // this mustn't yield again, since the runtime stops work that keeps ignoring one.
        if tasks.is_canceled() or not tasks.yield_now() { pool.note_cancel(thread) }
        look_for_stops(pool, edit lookout)
        pool.hand_in(done)
      }
      :sleep(bell, alarm) => {
        tasks.cancel_on_wake(stop_bell, () => sleep(bell, alarm))

        // A canceled thread can't sleep. Once the pool knows, it isn't asked to.
        if tasks.is_canceled() { pool.note_cancel(thread) }
        look_for_stops(pool, edit lookout)
        pool.report(thread)
      }
      :stop => return pool.turn_away_if_unserved()
    }
  }
}

// Serves in a unit of work with these limits, and starts again whenever that's stopped. A cancel
// only closes the pool, so this returns once the last request has gone, however long that takes.
//
//     few_to_many.serve_restarting(Renders, render_band, work => tasks.uncanceled(forever, work))
//
// `uncanceled` has to be that closure, since only a program may hold off a cancel for over 5 s.
pub fn serve_restarting<Job: Owned, Part: Owned>(
  pool: port Pool<Job, Part>,
  process: concurrent fn(Job, Int) -> Part,
  uncanceled: fn(fn()),
  limits: tasks.Limits = tasks.Limits {},
) uses tasks, Clock, Timer {
  tasks.cancel_when(
    () => uncanceled(() => serve_through_stops(pool, process, limits)),
    () => {
      _ = tasks.sleep(forever)
      pool.close()
    },
  )
}

fn serve_through_stops<Job: Owned, Part: Owned>(
  pool: port Pool<Job, Part>,
  process: concurrent fn(Job, Int) -> Part,
  limits: tasks.Limits,
) {
  // If a cancel does get through, no unit of work can start.
  while not tasks.is_canceled() {
    tasks.isolated(limits: limits, () => serve(pool, (job, slice) => {
      // The task that closes the pool shares this core, and mustn't wait for a whole request.
      _ = tasks.yield_now()
      process(job, slice)
    })) catch tasks.StopReport(_) {
      // If the pool holds too much memory, no unit of work can get in to free it.
      pool.clear_up_after_stops()
      continue
    }

    return
  }

  pool.close()
  pool.turn_away_if_unserved()
}

// Don't put another wait between this and one that a stop should end, or its wake could be missed.
fn look_for_stops<Job: Owned, Part: Owned>(pool: port Pool<Job, Part>, edit lookout: Lookout) {
  if lookout.has_news() { pool.clear_up_after_stops() }
}

// Processes slices of one request for as long as the pool gives this thread another.
fn take_turn<Job: Owned, Part: Owned>(
  pool: port Pool<Job, Part>,
  take work: Work<Job, Part>,
  process: fn(Job, Int) -> Part,
  edit lookout: Lookout,
) -> Work<Job, Part> {
  // It leaves no slice that it was given unprocessed.
  claim not result.has_slice

  while work.has_slice {
    work.process_slice(process)
    if work.is_at_last_slice() { break }
    look_for_stops(pool, edit lookout)
    work.move_to(pool.next_slice(work.turn) else break)
  }

  work
}

// Has the pool process slices 0 to `slices - 1` of a job, and waits for all of them. If the caller
// gives up after the start, the rest are still processed, unless it passes `cut_short: true`. Then
// only those that are under way are.
pub fn call<Job: Owned, Part: Owned>(
  pool: port Pool<Job, Part>,
  take job: Job,
  slices: Size,
  cut_short: Bool = false,
) -> Reply<Part> fails Unanswered uses tasks, Clock {
  claim before send(allowance: given, cut_short: asked) {
    given is :by_table and asked == cut_short
  }

  send(pool, job, slices, :by_table, cut_short)
}

fn send<Job: Owned, Part: Owned>(
  pool: port Pool<Job, Part>,
  take job: Job,
  slices: Size,
  allowance: Allowance,
  cut_short: Bool,
) -> Reply<Part> fails Unanswered {
  if slices == 0 {
    if not pool.accepts_requests() { fail :closed }
    return Reply { parts: [], queue_time: 0s, run_time: 0s, thread_time: 0s, most_threads: 0 }
  }

  if not tasks.may_wait() { fail :withdrawn }
  var lookout = Lookout.new()
  answered = tasks.Notify.new()
  terms = Terms { slices, allowance }
  Receipt { id, wakes, poll_end, expires } = pool.submit(Frozen.of(job), terms, cut_short, answered)
  wakes.ring()
  var has_poll_paid: Bool? = none, alarm = expires
  if poll_end is some(end) {
    has_poll_paid = poll_for_reply(pool, id, answered, end, alarm)
  } else {
    wait_for(answered, alarm)
  }

  loop {
    // The request has started by its wait limit, or it never will, so one look is enough.
    if alarm is some(time) and time <= Clock.monotonic() {
      pool.expire_if_overdue(id)
      alarm = none
    }

    if tasks.is_canceled() { fail pool.give_up(id) }
    look_for_stops(pool, edit lookout)
    match take pool.collect(id, has_poll_paid.take()) {
      some(request) => return reply_to(request)
      none => wait_for(answered, alarm)
    }
  }
}

// A Timer would be more exact, but every function that calls `call` would then use that port.
fn wait_for(answered: tasks.Notify, alarm: MonotonicTime?) {
  _ = answered.wait(if alarm is some(time) { time - Clock.monotonic() } else { forever })
}

// Waits for `answered` or the alarm, and returns whether it was answered while still polling.
fn poll_for_reply<Job: Owned, Part: Owned>(
  pool: port Pool<Job, Part>,
  id: RequestId,
  answered: tasks.Notify,
  end: MonotonicTime,
  alarm: MonotonicTime?,
) -> Bool {
  tasks.cancel_on_wake(answered, () => {
    if polling.poll_until(min(Clock.monotonic() + start_time, end)) { return true }

    // If the request hasn't started, its thread may be waiting for this very core.
    if pool.has_started(id) and polling.poll_until(end) { return true }
    wait_for(answered, alarm)
    false
  })
}

// Times each job on one thread, and then the slowest tenth of them on each number of threads up to
// `threads`. Call it while the pool is quiet, since a job that isn't alone gains no helpers.
pub fn measure<Job: Owned + Copy, Part: Owned>(
  pool: port Pool<Job, Part>,
  threads: ThreadCount,
  jobs: [Job],
  slices_of: fn(Job) -> Size,
) -> Demand fails Unanswered uses tasks, Clock {
  // The table is the program's, and other requests go by it.
  claim never uses Pool.set_table except [slices_of]

  measuring.measure(jobs.size, threads, (at, helpers) => {
    send(pool, jobs[at], slices_of(jobs[at]), :trial(helpers), cut_short: false).run_time
  })
}

fn reply_to<Job: Owned, Part: Owned>(take request: Request<Job, Part>) -> Reply<Part>
    fails Unanswered {
  if request.is_stopped { fail :stopped }
  outcome = copy request.outcome else panic("only an ended request is collected")
  :ran(run, ended) = outcome else fail if outcome is :expired { :expired } else { :closed }
  Reply {
    parts: (take request.done).into_parts(request.slices),
    queue_time: run.started - request.arrived,
    run_time: ended - run.started,
    thread_time: run.thread_time,
    most_threads: run.most_threads,
  }
}

fn sleep(bell: tasks.Notify, alarm: MonotonicTime) {
  if alarm == no_alarm {
    _ = bell.wait()
  } else {
    // `bell.wait` would round the time up to a millisecond, which is longer than many requests.
    tasks.cancel_on_wake(bell, () => polling.sleep_until(alarm))
  }
}

// The methods below run under the pool's lock. They read the clock there too, so that the scheduler
// never sees time go backward.

internal fn Pool.accepts_requests(self) -> Bool uses nothing { @is_open }

// Returns the calling thread's number, and the bell that's rung when any thread is stopped.
internal fn Pool.enlist(edit self) -> (Thread, tasks.Notify) uses tasks {
  (thread, stop_bell) = @crew.join()
  if thread == @bells.size { @bells.push(tasks.Notify.new()) }
  (thread, stop_bell)
}

internal fn Pool.note_cancel(edit self, thread: Thread) uses Clock, tasks {
  claim not @is_open and every other: Thread {
    @crew.is_canceled(other) == (other == thread or (old @crew).is_canceled(other))
  }

  @crew.note_cancel(thread)
  @close()
}

// Everyone who hears of a stop calls this, and only the first has anything to do.
internal fn Pool.clear_up_after_stops(edit self) uses Clock, tasks {
  claim Pool<Job, Part>.drop_thread called or @goes_on_from(old self)
  claim Pool<Job, Part>.drop_thread called or @sleepers == old @sleepers
  claim @scheduler.next_id == old @scheduler.next_id
  claim every id: RequestId { @scheduler.queued(id) == (old @scheduler).queued(id) }
  claim every id, request in @requests {
    (old @requests).get(id) is some(was) and request.is_same_as(was)
  }

  if not @lookout.has_news() { return }
  @drop_stopped_threads()
  @drop_unwanted_replies()
}

fn Pool.drop_stopped_threads(edit self) {
  claim Pool<Job, Part>.drop_thread called or identical(self, old self)
  claim every id: RequestId { @scheduler.queued(id) == (old @scheduler).queued(id) }
  claim every id, request in @requests {
    (old @requests).get(id) is some(was) and request.is_same_as(was)
  }

  for thread in 0..@bells.size {
    invariant @keeps_requests(old self) and @turns_none_away(old self)
    invariant if (old self).lists_ended_requests() { @lists_ended_requests() }
    invariant every id, request in @requests {
      (old @requests).get(id) is some(was) and request.is_same_as(was)
    }

    if @crew.is_stopped(thread) { @drop_thread(thread).ring_under_lock() }
  }
}

// Forgets a thread that has been stopped, and fails the request that it was on. Another thread is
// woken for whatever this one was counted on to do.
fn Pool.drop_thread(edit self, thread: Thread) -> Wakes {
  spec lost = (old @crew).place(thread)

  claim @has_moved(thread, none, old self) and not @sleepers.counts_on(thread)
  claim @rings_for(old self, result) and @scheduler.next_id == old @scheduler.next_id

  // It stops the request that the thread was on, if any, and changes no other.
  claim if lost is some(place) {
    @has_stopped(place.request, old self)
  } else {
    identical(@requests, old @requests) and @keeps_account(old self)
  }

  // If that ends the request, its caller is woken.
  claim if lost is some(place)
      and @requests.get(place.request) is some(request)
      and request.outcome != (old @requests)[place.request].outcome {
    result.bells.has(request.answered)
  }

  claim every works: List<Work<Job, Part>> {
    every work: Work<Job, Part> {
      if lost == work.turn.place() and (old self).agrees_with(works + [work]) {
        @agrees_with(works)
      }
    }
  }

  now = Clock.monotonic()
  answered = if @crew.place(thread) is some(place) { @stop_request(place, now) } else { none }
  @crew.remove(thread)
  @sleepers.get_up(thread)
  var wakes = @threads_to_wake(now)
  if answered is some(bell) { wakes.add(bell) }
  wakes
}

// Returns the caller's bell, if the request has no other thread to wait for.
fn Pool.stop_request(edit self, place: Place, now: MonotonicTime) -> tasks.Notify? {
  claim @has_stopped(place.request, old self)
  claim every works: List<Work<Job, Part>> {
    every work: Work<Job, Part> {
      if place == work.turn.place() and (old self).agrees_with(works + [work]) {
        @agrees_with(works)
      }
    }
  }

  @request(place.request).is_stopped = true
  ended = @scheduler.lose_thread(place)
  prove every works: List<Work<Job, Part>> {
    every work: Work<Job, Part> {
      if place == work.turn.place() and (old self).agrees_with(works + [work]) {
        @has_running_requests(works)
      }
    }
  }

  prove every works: List<Work<Job, Part>> {
    every work: Work<Job, Part> {
      if place == work.turn.place() and (old self).agrees_with(works + [work]) {
        @knows_threads(works)
      }
    }
  }

  prove every works: List<Work<Job, Part>> {
    every work: Work<Job, Part> {
      if place == work.turn.place() and (old self).agrees_with(works + [work]) {
        @agrees_with(works)
      }
    }
  }

  run = try ended

  // Every other request is still running, so none is forgotten.
  prove every seat in old @scheduler.running {
    @scheduler.seats[seat].id == (old @scheduler.seats)[seat].id
      and (@scheduler.running.has(seat) or @scheduler.seats[seat].id == place.request)
  }

  prove if (old self).forgets_no_request() { @forgets_no_request_but(place.request) }
  prove every works: List<Work<Job, Part>> {
    every work: Work<Job, Part> {
      if place == work.turn.place() and (old self).agrees_with(works + [work]) {
        @may_end(place.request, :ran(run, now))
      }
    }
  }

  @end_request(place.request, :ran(run, now))
}

internal fn Pool.submit(
  edit self,
  take job: Frozen<Job>,
  terms: Terms,
  cut_short: Bool,
  answered: tasks.Notify,
) -> Receipt fails Unanswered uses Clock, tasks {
  // A call is refused only by a pool that's closed or full, and then no request is added.
  claim fails Unanswered.closed == not old @is_open
  claim if fails and @is_open {
    fails Unanswered.full and @limits.load is some(limit) and @scheduler.load() >= limit
  }

  claim @scheduler.next_id == old @scheduler.next_id + Int(succeeds)
  claim if succeeds and @limits.load is some(limit) { @scheduler.load() <= limit }
  claim if succeeds { @has_new_request(result, job, terms, cut_short, answered) }
  claim before Pool.admit(now: now) { last Clock.monotonic returned time and time == now }
  claim Pool<Job, Part>.drop_thread called
    or (@goes_on_from(old self)
      and if succeeds { @rings_for(old self, result.wakes) } else { true })

  // A request that's over mustn't fill the pool, even if nobody else has noticed yet.
  @clear_up_after_stops()
  now = Clock.monotonic()
  @expire_front(now)

  // The pool's claims hold so far, and `admit` carries them on.
  prove @keeps_requests(old self)
  prove every id, request in @requests {
    (old @requests).get(id) is some(was) and request.caller == was.caller
  }

  prove @expires_only_from_queue(old self)
  prove @turns_none_away(old self)
  prove if (old self).misses_no_work() and not @is_paused() { @misses_no_work() }
  prove Pool<Job, Part>.drop_thread called or @goes_on_from(old self)
  @admit(job, terms, cut_short, answered, now) catch why {
    @wake_if_paused(now)
    fail why
  }
}

fn Pool.admit(
  edit self,
  take job: Frozen<Job>,
  terms: Terms,
  cut_short: Bool,
  answered: tasks.Notify,
  now: MonotonicTime,
) -> Receipt fails Unanswered {
  claim if not old @is_open {
    fails Unanswered.closed
  } else if old @limits.load is some(limit) and (old @scheduler).load() + 1 > limit {
    fails Unanswered.full
  } else {
    succeeds
  }

  claim if succeeds { @rings_for(old self, result.wakes) } else { identical(self, old self) }
  claim if succeeds { @misses_no_work() }
  claim every id, was in old @requests {
    @requests.get(id) is some(request) and (was.is_abandoned or not request.is_abandoned)
  }

  // It adds this request under a new id, and changes no other.
  claim if succeeds {
    result.id == old @scheduler.next_id
      and @scheduler.next_id == result.id + 1
      and @has_new_request(result, job, terms, cut_short, answered)
      and @requests[result.id].arrived == now
      and every id, request in @requests {
        id == result.id or ((old @requests).get(id) is some(was) and identical(request, was))
      }
  }

  if not @is_open { fail :closed }
  if @limits.load is some(limit) and @scheduler.load() >= limit { fail :full }
  expires = @limits.wait.map(limit => now + limit)
  id = @scheduler.add(terms, expires)
  @requests[id] = Request {
    job,
    slices: terms.slices,
    arrived: now,
    caller: tasks.current_unit(),
    at_stop: @crew.watch_caller(),
    answered,
    cut_short,
    done: Batch.for_request(terms.slices),
  }

  wakes = @threads_to_wake(now)
  Receipt { id, wakes, poll_end: @poll_end(terms.allowance, now), expires }
}

// A caller polls only if its request is alone and a thread sleeps on, so that there's a core to
// spare. It stops when a helper may need that core. In a pause, no reply would come.
fn Pool.poll_end(edit self, allowance: Allowance, now: MonotonicTime) -> MonotonicTime? {
  if @scheduler.load() > 1 or @sleepers.is_empty() or @scheduler.is_paused { return none }
  time = min(allowance.next_helper_age(@scheduler.table, 1, 0) else poll_time, poll_time)
  if time > 0s and @polls.should_poll() { now + time } else { none }
}

internal fn Pool.has_started(self, id: RequestId) -> Bool uses nothing {
  not @scheduler.is_waiting(id)
}

// A caller that's stopped by a panic or a limit never collects its reply, or gives up. That can't
// be left for a later call to see to, since the reply may leave no memory for one.
fn Pool.drop_unwanted_replies(edit self) {
  claim every id, request in @requests {
    (old @requests).get(id) is some(was) and identical(request, was)
  }

  claim every id, was in old @requests { was.outcome is not none or @requests.has(id) }

  // It keeps a request that has ended only if it has just found that its caller is still there.
  claim if (old self).lists_ended_requests() {
    every _, request in @requests {
      request.outcome is none or has_ended(request.caller) returned false
    }
  }

  ids = @uncollected.keys()
  for at, id in ids {
    invariant every other, request in @requests {
      (old @requests).get(other) is some(was) and identical(request, was)
    }

    invariant every other, request in @requests {
      not ids[..at].has(other)
        or request.outcome is none
        or has_ended(request.caller) returned false
    }

    if has_ended(@request(id).caller) { _ = @remove_ended(id) }
  }
}

// A claim can't name the calls of std's tasks, so they go through this one.
fn has_ended(caller: tasks.UnitId) -> Bool { caller.has_ended() }

internal fn Pool.expire_if_overdue(edit self, id: RequestId) uses Clock, tasks {
  claim @has_same_requests_but(id, old self)
  claim last Clock.monotonic returned now
    and if (old @scheduler).is_too_late_for(id, now) {
      @scheduler.queued(id) is none and @has_expired(id, old self)
    } else {
      identical(self, old self)
    }

  now = Clock.monotonic()
  if not @scheduler.is_overdue(id, now) { return }
  @expire(id, now)
  @wake_if_paused(now)
}

// Expires the requests that a free thread would come to too late.
fn Pool.expire_front(edit self, now: MonotonicTime) {
  claim @scheduler.front_may_start(now) and @has_same_requests_but_expired(old self)
  claim if (old self).misses_no_work() and not @is_paused() { @misses_no_work() }
  claim Pool<Job, Part>.expire called or identical(self, old self)
  claim @scheduler.next_id == old @scheduler.next_id

  while @scheduler.overdue_front(now) is some(id) {
    // Only requests that were waiting have changed so far, and each of those has expired.
    invariant @has_same_requests_but_expired(old self) and @expires_only_from_queue(old self)
    invariant every other: RequestId {
      @scheduler.queued(other) is none
        or (@scheduler.queued(other) == (old @scheduler).queued(other)
          and identical(@requests.get(other), (old @requests).get(other)))
    }

    @expire(id, now)
  }
}

// The request's caller needs no waking, since it has an alarm of its own. In a pause, a thread may.
fn Pool.expire(edit self, id: RequestId, now: MonotonicTime) {
  proved require @scheduler.is_too_late_for(id, now)
  claim @has_same_requests_but(id, old self) and @has_expired(id, old self)
  claim if (old self).misses_no_work() and not @is_paused() { @misses_no_work() }
  claim every other: RequestId {
    @scheduler.queued(other) == if other == id { none } else { (old @scheduler).queued(other) }
  }

  _ = @scheduler.withdraw(id)
  edit request = @request(id)
  if has_ended(request.caller) {
    _ = @requests.swap_remove(id)
  } else {
    request.outcome = :expired
    @uncollected.add(id)
  }
}

// A thread calls this as it returns. A canceled one doesn't stay for the requests that a pause
// holds, so if it was the last, nobody would ever start them.
internal fn Pool.turn_away_if_unserved(edit self) uses Clock, tasks {
  claim if not @is_open and @crew.is_empty() {
    @scheduler.waiting == 0
  } else {
    @turns_none_away(old self)
      and every id: RequestId { @scheduler.queued(id) == (old @scheduler).queued(id) }
  }

  @drop_stopped_threads()
  if not @is_open and @crew.is_empty() { @turn_away_all().ring_under_lock() }
}

fn Pool.turn_away_all(edit self) -> Wakes {
  require @sleepers.is_empty()
  claim @scheduler.waiting == 0 and @scheduler.next_id == old @scheduler.next_id
  claim last Clock.monotonic returned now and @has_turned_away(old self, now, result)

  now = Clock.monotonic()
  var wakes = Wakes.new()
  while @scheduler.front() is some(id) {
    invariant @has_turned_away(old self, now, wakes)
    invariant every other: RequestId {
      @scheduler.queued(other) is none or @scheduler.queued(other) == (old @scheduler).queued(other)
    }

    if @scheduler.is_overdue(id, now) {
      @expire(id, now)
    } else if @turn_away(id) is some(bell) {
      wakes.add(bell)
    }
  }

  wakes
}

// Returns the caller's bell, unless that has gone.
fn Pool.turn_away(edit self, id: RequestId) -> tasks.Notify? {
  proved require @scheduler.queued(id) is not none
  claim @has_same_requests_but(id, old self)
  claim every other: RequestId {
    @scheduler.queued(other) == if other == id { none } else { (old @scheduler).queued(other) }
  }

  claim if @requests.get(id) is some(request) {
    (old @requests).get(id) is some(was)
      and request.is_closed_from(was)
      and result == request.answered
  }

  _ = @scheduler.withdraw(id)
  @end_request(id, :closed)
}

internal fn Pool.give_up(edit self, id: RequestId) -> Unanswered uses Clock, tasks {
  claim result
    == if (old @scheduler).is_waiting(id) {
      :withdrawn
    } else if (old @requests)[id].outcome == :expired {
      :expired
    } else if (old @requests)[id].outcome == :closed {
      :closed
    } else {
      :abandoned
    }

  claim @has_same_requests_but(id, old self)
  claim if @requests.get(id) is some(request) { request.is_abandoned }

  @request(id).at_stop.cancel()
  if @scheduler.withdraw(id) {
    _ = @requests.swap_remove(id)
    @wake_if_paused(Clock.monotonic())
    return :withdrawn
  }

  if @remove_ended(id) is some(ended) {
    return match ended.outcome {
      some(:expired) => :expired
      some(:closed) => :closed
      else => :abandoned
    }
  }

  edit request = @request(id)
  request.is_abandoned = true
  if request.cut_short { @scheduler.cut_short(id) }
  :abandoned
}

// Returns the number of requests that the pool holds memory for.
internal fn Pool.held_count(self) -> Int uses nothing { @requests.size }

// Removes and returns a request once it has ended.
internal fn Pool.collect(edit self, id: RequestId, has_poll_paid: Bool?) -> Request<Job, Part>?
    uses tasks {
  claim (result is none) == ((old @requests)[id].outcome is none)
  claim if result is none { identical(@requests, old @requests) }
  claim @has_same_requests_but(id, old self)

  if has_poll_paid is some(has_paid) { @polls.note(has_paid) }
  request = try @remove_ended(id)
  request.at_stop.cancel()
  request
}

fn Pool.remove_ended(edit self, id: RequestId) -> Request<Job, Part>? {
  if @request(id).outcome is none { return none }
  _ = @uncollected.swap_remove(id)
  @requests.swap_remove(id)
}

// Takes in a thread that has just started or woken.
internal fn Pool.report(edit self, thread: Thread) -> (Order<Job, Part>, Wakes) uses Clock, tasks {
  require @crew.place(thread) is none
  claim @rings_for(old self, result.1) and @is_recorded(thread, result.0, old self)
  claim @has_moved(thread, result.0.place(), old self)
  claim @has_same_requests_but_expired(old self) and @scheduler.next_id == old @scheduler.next_id
  claim every works: List<Work<Job, Part>> {
    if (old self).agrees_with(works) { @agrees_after(result.0, works) }
  }

  // The pool stops counting on this thread to come, and unless it sleeps, to be there to wake.
  claim not @sleepers.woken.has(thread)
  claim result.0 is :sleep(_, _) or not @sleepers.counts_on(thread)

  now = Clock.monotonic()
  @expire_front(now)
  @sleepers.get_up(thread)
  @order_for(thread, Batch.new(), now)
}

// This opens no place for another thread, so there's nobody to wake. It takes only the turn, since
// a thread that's in a unit of work copies all that it passes to the pool.
internal fn Pool.next_slice(edit self, turn: Turn) -> NextSlice? uses Clock {
  claim before Scheduler.next_helper_slice(_, _, now) {
    last Clock.monotonic returned time and time == now
  }

  match turn.role {
    :first => @scheduler.next_slice(turn)
    :helper => @scheduler.next_helper_slice(turn, Clock.monotonic())
  }
}

// Ends a thread's turn, and gives it its next order.
internal fn Pool.hand_in(edit self, take work: Work<Job, Part>) -> (Order<Job, Part>, Wakes)
    uses Clock, tasks {
  claim @rings_for(old self, result.1) and @is_recorded(work.thread, result.0, old self)
  claim if (old @crew).place(work.thread) == work.turn.place() {
    @has_moved(work.thread, result.0.place(), old self)
  }

  // If this completes the request, its caller is woken too.
  claim if @requests.get(work.turn.request) is some(request)
      and request.outcome != (old @requests)[work.turn.request].outcome {
    result.1.bells.has(request.answered)
  }

  claim @scheduler.next_id == old @scheduler.next_id
  claim @has_parts_of(work, old self)
  claim @drops_only_at_end(work, old self)
  claim every works: List<Work<Job, Part>> {
    if (old self).agrees_with(works + [work]) { @agrees_after(result.0, works) }
  }

  now = Clock.monotonic()
  thread = work.thread
  match take @end_turn(work, now) {
    :stays(next) => (:process(next), Wakes.new())
    :is_free(batch, answered) => {
      @crew.end_turn(thread)
      @expire_front(now)
      var next = @order_for(thread, batch, now)
      if answered is some(bell) { next.1.add(bell) }
      next
    }
  }
}

// A thread that's free has its emptied batch, and the caller's bell if the reply is now ready.
type AfterTurn<Job: Owned, Part: Owned> =
  | stays(Work<Job, Part>)
  | is_free(Batch<Part>, tasks.Notify?)

fn Pool.end_turn(
  edit self,
  take work: Work<Job, Part>,
  now: MonotonicTime,
) -> AfterTurn<Job, Part> {
  claim @scheduler.queued(work.turn.request) is none
  claim if result is :stays(_) and (old self).misses_no_work() { @misses_no_work() }
  claim @has_parts_of(work, old self)
  claim @drops_only_at_end(work, old self)
  claim if @requests.get(work.turn.request) is some(request)
      and request.outcome != (old @requests)[work.turn.request].outcome {
    result is :is_free(_, some(bell)) and bell == request.answered
  }

  claim if result is :stays(next) {
    next.thread == work.thread
      and next.turn.place() == work.turn.place()
      and every works: List<Work<Job, Part>> {
        if (old self).agrees_with(works + [work]) { @agrees_with_new(next, works) }
      }
  }

  claim if result is :is_free(batch, _) {
    batch.is_empty() and every works: List<Work<Job, Part>> {
      if (old self).agrees_with(works + [work]) { @agrees_with(works) }
    }
  }

  spec handed = work
  (thread, id) = (work.thread, work.turn.request)
  (turn, batch) = work.finish(edit @request(id).done)
  exit = @scheduler.leave(turn, now)

  // Every other request is still running, so none is forgotten.
  prove every seat in old @scheduler.running {
    @scheduler.seats[seat].id == (old @scheduler.seats)[seat].id
      and (@scheduler.running.has(seat)
        or (exit is :completes(_) and @scheduler.seats[seat].id == id))
  }

  prove if (old self).forgets_no_request() {
    @forgets_no_request_but(if exit is :completes(_) { id } else { none })
  }

  // In one piece, this comes near the prover's limit, and each importer has to prove it again.
  prove every works: List<Work<Job, Part>> {
    if exit is not :continues(_) and (old self).agrees_with(works + [handed]) {
      @has_waiting_requests()
    }
  }

  prove every works: List<Work<Job, Part>> {
    if exit is not :continues(_) and (old self).agrees_with(works + [handed]) {
      @has_whole_replies()
    }
  }

  prove every works: List<Work<Job, Part>> {
    if exit is not :continues(_) and (old self).agrees_with(works + [handed]) {
      @has_running_requests(works)
    }
  }

  prove every works: List<Work<Job, Part>> {
    if exit is not :continues(_) and (old self).agrees_with(works + [handed]) {
      @knows_threads(works)
    }
  }

  prove every works: List<Work<Job, Part>> {
    if exit is not :continues(_) and (old self).agrees_with(works + [handed]) {
      @agrees_with(works)
    }
  }

  prove every works: List<Work<Job, Part>> {
    if exit is :completes(run) and (old self).agrees_with(works + [handed]) {
      @may_end(id, :ran(run, now))
    }
  } by {
    if (old self).agrees_with(works + [handed]) { only_thread(old self, works, handed) }
  }

  prove @has_parts_of(handed, old self)
  match take exit {
    :continues(next) => :stays(@work_for(thread, next, batch))
    :leaves => :is_free(batch, none)
    :completes(run) => :is_free(batch, @end_request(id, :ran(run, now)))
  }
}

// Settles a request that has left the load. Returns its caller's bell, unless that has gone.
fn Pool.end_request(edit self, id: RequestId, outcome: Outcome) -> tasks.Notify? {
  proved require outcome is not :expired
  spec was = (old @requests)[id]

  claim if (old self).forgets_no_request_but(id) { @forgets_no_request() }
  claim (old @requests).has(id) and @has_same_requests_but(id, old self)
  claim every works: List<Work<Job, Part>> {
    if (old self).agrees_with(works) and (old self).may_end(id, outcome) { @agrees_with(works) }
  }

  // It's kept just if its caller is still there. A stopped request keeps none of its parts.
  claim if @requests.get(id) is some(request) {
    not was.is_abandoned
      and has_ended(was.caller) returned false
      and result == was.answered
      and identical(request, Request { ..was, outcome, done: request.done })
      and if was.is_stopped { request.done.is_empty() } else { identical(request.done, was.done) }
  } else {
    was.is_abandoned or has_ended(was.caller) returned true
  }

  edit request = @request(id)
  if request.is_abandoned or has_ended(request.caller) {
    _ = @requests.swap_remove(id)
    return none
  }

  if request.is_stopped { request.done = Batch.new() }
  request.outcome = outcome
  @uncollected.add(id)
  request.answered
}

fn Pool.order_for(
  edit self,
  thread: Thread,
  take batch: Batch<Part>,
  now: MonotonicTime,
) -> (Order<Job, Part>, Wakes) {
  proved require batch.is_empty() and @crew.place(thread) is none
  proved require @scheduler.front_may_start(now)
  claim @misses_no_work() and @rings_for(old self, result.1)
  claim @is_recorded(thread, result.0, old self) and @has_moved(thread, result.0.place(), old self)
  claim if not (old @sleepers).counts_on(thread) {
    not @sleepers.woken.has(thread)
      and (result.0 is :sleep(_, _) or not @sleepers.counts_on(thread))
  }

  // Whether the pool is open or closed, a thread is left idle only if there's nothing for it to do.
  claim result.0 is :process(_)
    or if @scheduler.waiting > 0 { @is_paused() } else { not @scheduler.wants_helper(now) }
  claim identical(@requests, old @requests) and @scheduler.next_id == old @scheduler.next_id
  claim every works: List<Work<Job, Part>> {
    if (old self).agrees_with(works) { @agrees_after(result.0, works) }
  }

  match @scheduler.assign(now) {
    some(turn) => {
      @crew.begin_turn(thread, turn.place(), @request(turn.request).answered)
      (:process(@work_for(thread, turn, batch)), @threads_to_wake(now))
    }
    none if not @is_finished() and not @crew.is_canceled(thread) => {
      alarm = @sleepers.lie_down(thread, @next_alarm())
      (:sleep(@bells[thread], alarm), Wakes.new())
    }
    none => {
      @crew.remove(thread)
      (:stop, @threads_to_wake(now))
    }
  }
}

fn Pool.work_for(
  self,
  thread: Thread,
  take turn: Turn,
  take batch: Batch<Part>,
) -> Work<Job, Part> {
  proved require turn.dealt == [turn.slice] and batch.is_empty()

  request = @request(turn.request)
  Work.new(thread, turn, request.job, request.slices, batch)
}

// Whether the pool is closed and its last request has ended, so that it needs no threads.
fn Pool.is_finished(self) -> Bool { not @is_open and @scheduler.load() == 0 }

// Call this after a request has left the queue unstarted, which may allow a helper or finish the
// pool. Outside a pause nobody needs waking: while a request waits, no thread sleeps unless another
// is on its way.
fn Pool.wake_if_paused(edit self, now: MonotonicTime) {
  claim if (old self).is_paused() {
    @misses_no_work()
      and any Wakes.ring_under_lock(wakes) returned _ { @rings_for(old self, wakes) }
  } else {
    identical(self, old self)
  }

  if @scheduler.is_paused { @threads_to_wake(now).ring_under_lock() }
}

// Call this after any change that may open a place, bring a helper's time forward, take a thread
// away or finish the pool.
fn Pool.threads_to_wake(edit self, now: MonotonicTime) -> Wakes {
  claim @misses_no_work()

  if @sleepers.is_empty() { return Wakes.new() }
  if @is_finished() { return @wake(Int.max_value(), no_alarm) }
  @wake(@scheduler.openings(now), @next_alarm())
}

// Returns when the clock alone may next give an idle thread something to do.
fn Pool.next_alarm(self) -> MonotonicTime {
  if not @scheduler.is_held() { return @scheduler.next_helper_time() }

  // An expiry may let a running request have helpers, or finish a closed pool. The caller can't be
  // counted on to notice it, since it may have been stopped.
  if @is_open and @scheduler.running.is_empty() { return no_alarm }
  @scheduler.front_expiry() else no_alarm
}

fn Pool.wake(edit self, openings: Int, due: MonotonicTime) -> Wakes {
  claim @sleepers.are_enough_awake(openings, due) and @rings_for(old self, result)
  claim if (old @sleepers).is_empty() { @sleepers.is_empty() }
  claim every thread: Thread {
    (old @sleepers).counts_on(thread) or not @sleepers.counts_on(thread)
  }

  var wakes = Wakes.new()
  while @sleepers.next_to_wake(openings, due) is some(thread) { wakes.add(@bells[thread]) }

  wakes
}

fn Pool.request(self, id: RequestId) -> edit Request<Job, Part> {
  @requests.get(id) else panic("a request stays until it has ended and been collected")
}
